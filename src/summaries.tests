// The claims say that no segment is wrongly skipped. These tests show that segments are skipped.
import ./licenses { Entitlement }
import ./samples { courts, everything, new_year, on_day, version }

// A segment of ten entries, with tax cases of the high court that were released on days 10 and 20.
fn is_read(then: Entitlement, since: Size, now: Entitlement) -> Bool {
  var summary = Summary {}
  summary.add(Revision { id: "a", before: none, after: version("high", year: 1990, released: 10) })
  summary.add(Revision { id: "b", before: version("high", year: 1995, released: 20), after: none })
  summary.is_relevant(Ends(Span { then, since, now }), 10)
}

fn is_read_again(then: Grant, now: Grant) -> Bool {
  is_read(on_day(50, [then]), 10, on_day(60, [now]))
}

test "a new segment is read only if it's in one of the two licenses" {
  elsewhere = each(
    courts(["low"]),
    Grant { ..everything(), subjects: :only(["crime"]) },
    Grant { ..everything(), from: new_year(1996) },
    Grant { ..everything(), to: new_year(1989) },
    Grant { ..everything(), delay_days: 51 },
  )
  expect not is_read(on_day(50, [elsewhere]), 9, on_day(60, [elsewhere]))
  expect is_read(on_day(50, [everything()]), 9, on_day(60, [elsewhere]))
  expect is_read(on_day(50, [elsewhere]), 9, on_day(60, [everything()]))
}

test "an old segment is read only if the license has changed for what's in it" {
  expect not is_read_again(everything(), everything())
  expect not is_read_again(courts(["high"]), courts(["high", "low"]))
  expect not is_read_again(courts(["high"]), everything())
  expect is_read_again(courts(["low"]), courts(["high", "low"]))
  expect not is_read_again(everything(), Grant { ..everything(), from: new_year(1990) })
  expect is_read_again(everything(), Grant { ..everything(), from: new_year(1991) })
}

test "an old segment is read only while its delays are running out" {
  delayed = Grant { ..everything(), delay_days: 30 }
  expect not is_read(on_day(20, [delayed]), 10, on_day(39, [delayed]))
  expect is_read(on_day(39, [delayed]), 10, on_day(40, [delayed]))
  expect is_read(on_day(49, [delayed]), 10, on_day(50, [delayed]))
  expect not is_read(on_day(50, [delayed]), 10, on_day(51, [delayed]))
}

test "a segment with no documents is never read" {
  span = Span { then: on_day(0, []), since: 0, now: on_day(1, [everything()]) }
  expect not Summary {}.is_relevant(Ends(span), 10)
}

fn covering(court: Name?, subject: Name?) -> Grant {
  Grant {
    courts: if court is some(name) { :only(["appeal", name]) } else { :unlimited(:all) },
    subjects: if subject is some(name) { :only(["land", name]) } else { :unlimited(:all) },
  }
}

test "a rewritten grant is found among many others, however it's shelved" {
  court: Name? = each(none, "high")
  subject: Name? = each(none, "tax")
  grant = covering(court, subject)
  others = List.filled_by(12, number => match number % 3 {
    0 => covering("high", "subject {number}")
    1 => covering("court {number}", "tax")
    else => covering("court {number}", none)
  })

  var rewritten = copy others
  rewritten.insert(each(0..=others.size), Grant { ..grant, to: new_year(2030) })
  expect not is_read(on_day(50, others + [grant]), 10, on_day(60, rewritten))
  expect is_read(on_day(50, others), 10, on_day(60, rewritten))
}

import ./samples { courts, day, everything, new_year, on_day, version }

test "a license allows what any one of its grants allows" {
  high_tax = Grant { courts: :only(["high"]), subjects: :only(["tax"]) }
  low_crime = Grant { courts: :only(["low"]), subjects: :only(["crime"]) }
  license = on_day(0, [high_tax, low_crime])
  expect license.allows(version("high", ["land", "tax"]))
  expect license.allows(version("low", ["crime"]))
  expect not license.allows(version("high", ["crime"]))
  expect not license.allows(version("High", ["tax"]))
}

test "an empty list allows nothing, and only all subjects cover a document that has none" {
  expect not on_day(0, []).allows(version("high"))
  expect not courts([]).allows(version("high"), day(0))
  expect everything().allows(version("high", []), day(0))
  expect not Grant { ..everything(), subjects: :only(["tax"]) }.allows(version("high", []), day(0))
}

test "both ends of a range of dates are included" {
  grant = Grant { ..everything(), from: new_year(2000), to: new_year(2001) }
  year = each(1999..=2002)
  expect grant.allows(version("high", year: year), day(0)) == (year is 2000 | 2001)
}

test "a delay ends after exactly that many days" {
  grant = Grant { ..everything(), delay_days: 30 }
  expect not grant.allows(version("high", released: 5), Instant { seconds: day(35).seconds - 1 })
  expect grant.allows(version("high", released: 5), day(35))

  longest = Grant { ..everything(), delay_days: u32.max_value() }
  expect not longest.allows(version("high", released: -719_528), day(2_932_896))
}

test "a grant has to name its courts and subjects, and have its dates in order" {
  expect json.try_decode<Scope>(`"all"`) == :unlimited(:all)
  expect json.try_decode<Grant>(`{"courts":["high"],"subjects":"all"}`) == courts(["high"])
  wrong = each(
    `{"courts":"all"}`,
    `{"courts":"high","subjects":"all"}`,
    `{"courts":"all","subjects":"all","from":"2001-01-01","to":"2000-01-01"}`,
    `{"courts":"all","subjects":"all","delay_days":-1}`,
  )
  expect json.try_decode<Grant>(wrong) is none
}

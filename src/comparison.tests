import ./licenses { Grant }
import ./samples { courts, everything, on_day, version }

// What has to be done for one document that went through these versions in turn.
fn action_for(span: Span, versions: List<Version?>) -> Action? {
  var comparison = Comparison(span), before: Version? = none
  for position, after in versions {
    comparison.take_in(position, Revision { id: "a", before, after })
    before = after
  }

  comparison.changes().first()?.action
}

fn steady(since: Size) -> Span {
  Span { then: on_day(1, [courts(["high"])]), since, now: on_day(2, [courts(["high"])]) }
}

const high = version("high")
const corrected = version("high", wording: 1)
const low = version("low")

test "edits under one license" {
  expect action_for(steady(0), [high]) == :add(high)
  expect action_for(steady(1), [high]) is none
  expect action_for(steady(1), [high, corrected]) == :replace(high, corrected)
  expect action_for(steady(1), [high, corrected, none]) == :remove(high)
}

test "what's undone between two deliveries is never sent" {
  expect action_for(steady(0), [high, none]) is none
  expect action_for(steady(1), [high, corrected, low, none, high]) is none
}

test "a new classification moves a document into or out of a license" {
  expect action_for(steady(1), [low, high]) == :add(high)
  expect action_for(steady(1), [high, low]) == :remove(high)
}

test "a new license and a new classification are weighed together" {
  moved = Span { ..steady(1), now: on_day(2, [courts(["low"])]) }
  expect action_for(moved, [low]) == :add(low)
  expect action_for(moved, [high]) == :remove(high)
  expect action_for(moved, [high, corrected]) == :remove(high)
  expect action_for(moved, [high, low]) == :replace(high, low)
  expect action_for(moved, [low, high]) is none
  expect action_for(Span { ..moved, since: 2 }, [low, none]) is none
}

test "a delay runs out with no edit" {
  delayed = Grant { ..everything(), delay_days: 30 }
  early = Span { then: on_day(1, [delayed]), since: 1, now: on_day(29, [delayed]) }
  expect action_for(early, [high]) is none
  expect action_for(Span { ..early, now: on_day(30, [delayed]) }, [high]) == :add(high)
}

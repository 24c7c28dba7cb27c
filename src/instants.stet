// The history's times. They're whole seconds, so that sums with delays are exact, where a Moment's
// would be clamped.
import time

pub const seconds_per_day = 86_400

// From 1970, within the years 0 to 9999.
pub type Seconds = Int where -62_167_219_200 <= it <= 253_402_300_799

pub data Instant { seconds: Seconds }

pub fn Instant.of(moment: Moment) -> Instant { Instant { seconds: moment.seconds() } }

pub Instant is Shown, FromText {
  fn text(self) -> Text { "{time.Timestamp.of(Moment.from_seconds(@seconds))}" }

  misfit = "must be a date or a time, such as 2026-03-01 or 2026-03-01T08:00:00Z"

  // A date by itself means the start of that day in UTC.
  fn read(text: Str) -> Instant? {
    Instant.of(try (time.Date.parse(text)?.start_of_day() else time.parse(text)))
  }
}

pub Instant is StandIn {
  fn stand_in(self) -> Int { @seconds }
  fn from_stand_in(take seconds: Int) -> Instant? { Instant { seconds: try Seconds.of(seconds) } }
}

expect Instant.read("1970-01-02") == Instant { seconds: 86_400 }
expect Instant.read("2026-03-01T09:00:00.75+01:00")?.text() == "2026-03-01T08:00:00Z"
expect Instant.read("9999-12-31T23:59:59-01:00") is none
expect Instant.read("yesterday") is none

// Small values for the tests of several modules.
import format { Flat }
import time { Date }
import ./documents { Classification, Name, StoredText, Version }
import ./homes { Home, Layout }
import ./instants { Instant }
import ./licenses { Entitlement, Grant }
import ./packages { Header, Label, Record, Seal }

// The working folder, for a file that's in no store or copy.
pub fn here() -> Home { Home.create(".", Layout { key_file: "none" }) }

pub fn day(number: Int) -> Instant { Instant { seconds: number * 86_400 } }

pub fn new_year(year: time.Year) -> Date { Date { year, month: 1, day: 1 } }

pub fn version(
  court: Name,
  subjects: List<Name> = ["tax"],
  year: time.Year = 2000,
  released: Int = 0,
  wording: u8 = 0,
) -> Version {
  Version {
    classification: Classification { court, subjects, decided: new_year(year) },
    released: day(released),
    text: StoredText { file: 0, offset: 0, size: 1, digest: [wording; 32] },
  }
}

pub fn everything() -> Grant {
  Grant { courts: :unlimited(:all), subjects: :unlimited(:all) }
}

pub fn courts(names: List<Name>) -> Grant { Grant { ..everything(), courts: :only(names) } }

pub fn on_day(number: Int, grants: List<Grant>) -> Entitlement {
  Entitlement { grants, cutoff: day(number) }
}

pub fn label(id: Name, size: Size = 0) -> Label {
  Label { id, classification: Flat(version("high").classification), size }
}

// Seals any records and texts at all in the file "p", after a header if there is one.
pub fn forge(records: [(Record, List<u8>)], header: Header? = none) -> Seal {
  packages.save(here(), "p", add => {
    if header is some(line) { packages.write_line(line, add) }
    for (record, text) in records {
      packages.write_line(record, add)
      if record is not :remove(_) { packages.write_text(text, add) }
    }
  })
}

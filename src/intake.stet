// Turns the publisher's instructions, one JSON object to a line, into entries of the history.
import io
import json { Json }
import ./history { Entry, License }
import ./instants { Instant }
import ./problems { Refused }
import ./store { Store }

type Instruction = | license(License)

Instruction is Json { tag = :member("op") }

pub data Tally is Json { appended: Size = 0, unchanged: Size = 0 }

pub fn append(edit store: Store, take input: io.Reader, at: Instant) -> Tally {
  store.ledger().check_time(at)
  var tally = Tally {}, line_number = 0
  input.each_line(line => {
    line_number += 1
    if line.trim().is_empty() { return }
    :license(license) = parse(line)
    if store.ledger().accounts.get(license.customer)?.grants == license.grants {
      tally.unchanged += 1
    } else {
      store.append(Entry { at, event: :licensed(license) })
      tally.appended += 1
    }
  }) catch Refused(refusal) {
    fail Refused { reason: "line {line_number}: {refusal.reason}" }
  }

  tally
}

// It's strict, since a misspelled "delay_days" that was skipped would give text away.
fn parse(line: [u8]) -> Instruction {
  json.decode_strict<Instruction>(line) catch e {
    // The decoder sees one line at a time, so its own line number would mislead.
    fail Refused { reason: "{e}".replace_first("line 1: ", "") }
  }
}

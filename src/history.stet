// The entries of the one history, and what they add up to.
import bytes { Bytes }
import ./documents { Name, Revision }
import ./instants { Instant }
import ./licenses { Grant }
import ./problems { Refused }

// A license replaces the whole of the customer's last one.
pub data License { customer: Name, grants: List<Grant> }

pub type Event = revised(Revision) | licensed(License)
pub data Entry { at: Instant, event: Event }

pub data Account { grants: List<Grant> = [] }

pub type Ledger {
  pub readonly size: Size = 0,  // the number of entries, and so the position of the next
  pub readonly latest: Instant? = none,
  pub readonly text_files: Size = 0,
  pub readonly accounts: Map<Name, Account> = Map(),
}

pub Ledger is Bytes

pub fn Ledger.new() -> Ledger { Ledger {} }

pub fn Ledger.check_time(self, at: Instant) {
  if @latest is some(latest) and at.seconds < latest.seconds {
    fail Refused { reason: "{at} is before the history's latest entry, at {latest}" }
  }
}

pub fn Ledger.record(edit self, entry: Entry) {
  // Nothing can be dated before an earlier entry, such as a package's cutoff.
  claim if succeeds { @latest == entry.at }
  claim if succeeds and old @latest is some(latest) { latest.seconds <= entry.at.seconds }
  claim if fails { identical(self, old self) }

  @check_time(entry.at)
  match entry.event {
    :revised(revision) => if revision.after is some(version) {
      @text_files = max(@text_files, version.text.file + 1)
    }
    :licensed(license) =>
      @accounts.get_or_insert(license.customer, Account {}).grants = license.grants
  }

  @size += 1
  @latest = entry.at
}

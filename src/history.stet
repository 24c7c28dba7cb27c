// The entries of the one history, and what they add up to.
import bytes { Bytes }
import json
import ./documents { Name, Revision }
import ./erasures { Erasure, Erasures, Hold, PackageId }
import ./instants { Instant }
import ./licenses { Entitlement, Grant }
import ./meaning { has_no_text_from, last_confirmed, license_in, package_count, sealings }
import ./packages { Seal }
import ./problems { Refused }

// A license replaces the whole of the customer's last one.
pub data License { customer: Name, grants: List<Grant> }

// Totals over a customer's documents. `bytes` is what they'd take up in a full copy, which lets a
// cut weigh one against an update without reading the whole collection.
pub data Totals { documents: Size = 0, bytes: Size = 0 }

// A sealed package, with all that a later cut needs in order to start from it.
pub data Delivery {
  customer: Name,
  number: Size,    // counts the customer's packages from 1
  position: Size,  // the package reflects the entries before this one
  entitlement: Entitlement,
  totals: Totals,
  file: Size,
  seal: Seal,
}

// Stores have this field under its first name.
pub Delivery is Bytes { totals as "holdings" }

pub fn Delivery.package(self) -> PackageId { PackageId { customer: @customer, number: @number } }

// Makes an earlier package the customer's last confirmed one.
pub data Reversal {
  delivery: Delivery,
  holds: List<Hold>,  // all of theirs from that package on, which the ledger may have dropped
}

pub type Event =
  | revised(Revision)
  | licensed(License)
  | sealed(Delivery)
  | confirmed(Delivery)
  | erased(Erasure)
  | reversed(Reversal)

pub data Entry { at: Instant, event: Event }

pub data Account {
  grants: List<Grant> = [],
  deliveries: List<Size> = [],  // the position of each package's entry
  confirmed: Delivery? = none,
}

pub type Ledger {
  pub readonly size: Size = 0,  // the number of entries, and so the position of the next
  pub readonly latest: Instant? = none,
  pub readonly text_files: Size = 0,
  pub readonly package_files: Size = 0,
  pub readonly accounts: Map<Name, Account> = Map(),
  pub readonly erasures: Erasures = Erasures(),
}

pub Ledger is Bytes

pub spec fn Ledger.sums_up(self, history: [Entry]) -> Bool {
  @size == history.size
    and (every customer: Name {
      account = @accounts.get(customer) else Account {}
      account.grants == license_in(history, customer)
        and account.deliveries == sealings(history, customer)
        and account.confirmed == last_confirmed(history, customer)
    })
    and @package_files == package_count(history)
    and has_no_text_from(history, @text_files)
    and @erasures.sum_up(history)
}

// The customer that the event would make, if there is one.
pub spec fn Ledger.newcomers(self, event: Event) -> [Name] {
  if event is :licensed(license) and not @accounts.has(license.customer) {
    [license.customer]
  } else {
    []
  }
}

pub fn Ledger.new() -> Ledger { Ledger {} }

fn no_customer(name: Name) -> Refused {
  Refused { reason: "there's no customer {json.quote(name)}" }
}

pub fn Ledger.account(self, customer: Name) -> read Account {
  @accounts.get(customer) else fail no_customer(customer)
}

// It's 0 if the customer has confirmed no package.
pub fn Ledger.confirmed_number(self, customer: Name) -> Size {
  @accounts.get(customer)?.confirmed?.number else 0
}

// The customers who may still hold an erased text of the document.
pub fn Ledger.holders_of(self, id: Name) -> List<Name> {
  claim every customer: Name {
    result.has(customer) == (@accounts.has(customer) and @erasures.has_hold(customer, 0, id))
  }

  @accounts.keys().filter(customer => @erasures.held_by(customer).has(id))
}

pub fn Ledger.check_time(self, at: Instant) {
  if @latest is some(latest) and at.seconds < latest.seconds {
    fail Refused { reason: "{at} is before the history's latest entry, at {latest}" }
  }
}

pub fn Ledger.record(edit self, entry: Entry) {
  // Nothing can be dated before an earlier entry, such as a package's cutoff.
  claim if succeeds { @latest == entry.at }
  claim if succeeds and old @latest is some(latest) { latest.seconds <= entry.at.seconds }
  claim if fails { identical(self, old self) }
  claim if succeeds {
    @accounts.keys() == (old @accounts).keys() + (old self).newcomers(entry.event)
  }

  // Nothing but a reversal of their own takes a customer's confirmation back.
  claim every customer: Name {
    if @confirmed_number(customer) < (old self).confirmed_number(customer) {
      entry.event is :reversed(reversal) and reversal.delivery.customer == customer
    }
  }

  claim if succeeds { @erasures.follow(old self, entry.event) }

  @check_time(entry.at)
  match entry.event {
    :revised(revision) => if revision.after is some(version) {
      @text_files = max(@text_files, version.text.file + 1)
    }
    :licensed(license) =>
      @accounts.get_or_insert(license.customer, Account {}).grants = license.grants
    :sealed(delivery) => {
      edit account = @accounts.get(delivery.customer) else fail no_customer(delivery.customer)
      account.deliveries.push(@size)
      @package_files += 1
    }
    :confirmed(delivery) => {
      edit account = @accounts.get(delivery.customer) else fail no_customer(delivery.customer)
      if account.confirmed is some(last) and last.number >= delivery.number {
        fail Refused {
          reason: "package {last.number} has already been confirmed. To go back to an earlier one, give --back",
        }
      }

      account.confirmed = delivery
      @erasures.clear_holds_before(delivery.package())
    }
    :reversed(Reversal { delivery, holds }) => {
      edit account = @accounts.get(delivery.customer) else fail no_customer(delivery.customer)
      last = account.confirmed?.number
        else fail Refused { reason: "{json.quote(delivery.customer)} has confirmed no package" }
      if delivery.number >= last {
        fail Refused { reason: "can't go back from package {last} to package {delivery.number}" }
      }

      account.confirmed = delivery
      @erasures.set_holds(delivery.customer, holds)
    }
    :erased(erasure) => {
      @erasures.add(@size, erasure)
      uncleared = erasure.exposed.filter(last => last.number >= @confirmed_number(last.customer))
      @erasures.add_holds(erasure.id, uncleared)
    }
  }

  @size += 1
  @latest = entry.at
}

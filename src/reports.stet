// What `log` and `status` print, which is kept apart from how the history is stored.
import format { Flat }
import json { Json }
import ./documents { Classification, Name, Revision }
import ./erasures { Erasures, PackageId }
import ./history { Account, Delivery, Entry, License, Reversal }
import ./instants { Instant }
import ./licenses { Grant }
import ./packages { Seal }

pub data LoggedEntry is Json { position: Size, at: Instant, event: Flat<LoggedEvent> }

pub type LoggedEvent =
  | published(LoggedVersion)
  | revised(LoggedVersion)
  | withdrawn(LoggedWithdrawal)
  | licensed(License)
  | sealed(LoggedDelivery)
  | confirmed(LoggedDelivery)
  | erased(LoggedErasure)

pub LoggedEvent is Json { tag = :member("event") }

pub data LoggedVersion { id: Name, classification: Flat<Classification>, size: Size }
pub data LoggedWithdrawal { id: Name }
pub data LoggedDelivery { customer: Name, number: Size, seal: Seal }
pub data LoggedErasure { id: Name, texts: Size, recalled: List<PackageId> }

pub fn logged(position: Size, entry: Entry) -> LoggedEntry {
  event: LoggedEvent = match entry.event {
    :revised(revision) => logged_revision(revision)
    :licensed(license) => :licensed(license)
    :sealed(delivery) => :sealed(logged_delivery(delivery))
    :confirmed(delivery) | :reversed(Reversal { delivery, .. }) =>
      :confirmed(logged_delivery(delivery))
    :erased(erasure) =>
      :erased(LoggedErasure { id: erasure.id, texts: erasure.texts, recalled: erasure.recalled })
  }

  LoggedEntry { position, at: entry.at, event: Flat(event) }
}

fn logged_delivery(delivery: Delivery) -> LoggedDelivery {
  LoggedDelivery { customer: delivery.customer, number: delivery.number, seal: delivery.seal }
}

fn logged_revision(revision: Revision) -> LoggedEvent {
  after = revision.after else return :withdrawn(LoggedWithdrawal { id: revision.id })
  version = LoggedVersion {
    id: revision.id,
    classification: Flat(after.classification),
    size: after.text.size,
  }

  if revision.before is none { :published(version) } else { :revised(version) }
}

pub data Standing {
  customer: Name,
  packages: Size,
  confirmed: Size?,
  grants: List<Grant>,
  holds_erased: List<Name> = [],
}

pub Standing is Json {
  writes_null = true
  omits_defaults = true
}

pub fn standing(customer: Name, account: Account, erasures: Erasures) -> Standing {
  Standing {
    customer,
    packages: account.deliveries.size,
    confirmed: account.confirmed?.number,
    grants: account.grants,
    holds_erased: erasures.held_by(customer),
  }
}

// What a history means, in the plainest terms. Nothing here runs. These are the definitions that
// the claims measure the code against, so they look at the whole history and take no short cuts.
import ./documents { Digest, Name, Revision, Version }
import ./erasures { Erasure, PackageId }
import ./history { Delivery, Entry, Reversal }
import ./licenses { Entitlement, Grant }
import ./plans { are_totals }

// The document as the history leaves it, or none if it isn't in the collection.
pub spec fn version_after(history: [Entry], id: Name) -> Version? {
  claim result is none or revises(history, id)

  last = history.last() else return none
  if last.event is :revised(revision) and revision.id == id { return revision.after }
  version_after(history[..history.size - 1], id)
}

pub spec fn revises(entries: [Entry], id: Name) -> Bool {
  any entry in entries { entry.event is :revised(revision) and revision.id == id }
}

pub spec fn are_distinct(ids: [Name]) -> Bool {
  every later in 0..ids.size {
    every earlier in 0..later { ids[earlier] != ids[later] }
  }
}

// The id of every document that has ever been in the collection.
pub spec fn ids_in(history: [Entry]) -> [Name] {
  claim are_distinct(result)
  claim every id: Name { result.has(id) == revises(history, id) }

  last = history.last() else return []
  ids = ids_in(history[..history.size - 1])
  if last.event is :revised(revision) and not ids.has(revision.id) {
    ids + [revision.id]
  } else {
    ids
  }
}

// What a customer should hold of the document at the end of the history.
pub spec fn entitled_version(history: [Entry], entitlement: Entitlement, id: Name) -> Version? {
  entitlement.view(version_after(history, id))
}

// The customer's license at the end of the history.
pub spec fn license_in(history: [Entry], customer: Name) -> List<Grant> {
  last = history.last() else return []
  if last.event is :licensed(license) and license.customer == customer { return license.grants }
  license_in(history[..history.size - 1], customer)
}

pub spec fn last_confirmed(history: [Entry], customer: Name) -> Delivery? {
  last = history.last() else return none
  if last.event is :confirmed(delivery) | :reversed(Reversal { delivery, .. })
      and delivery.customer == customer {
    return delivery
  }

  last_confirmed(history[..history.size - 1], customer)
}

pub spec fn package_count(history: [Entry]) -> Int {
  history.count(entry => entry.event is :sealed(_))
}

// No version's text is in the file with this number, or in a later one.
pub spec fn has_no_text_from(history: [Entry], file: Size) -> Bool {
  every entry in history {
    if entry.event is :revised(revision) and revision.after is some(version) {
      version.text.file < file
    }
  }
}

// The positions of the entries that sealed the customer's packages.
pub spec fn sealings(history: [Entry], customer: Name) -> [Size] {
  position = Size.of(history.size - 1) else return []
  earlier = sealings(history[..position], customer)
  if history[position].event is :sealed(delivery) and delivery.customer == customer {
    return earlier + [position]
  }

  earlier
}

// The delivery has the customer's license as it was when it was cut, and the totals of what that
// allowed.
pub spec fn is_true_to(history: [Entry], delivery: Delivery) -> Bool {
  delivery.position <= history.size
    and delivery.entitlement.grants == license_in(history[..delivery.position], delivery.customer)
    and are_totals(delivery.totals, history[..delivery.position], delivery.entitlement)
}

// What a copy holds of the document once it has applied the package that's sealed at this position.
pub spec fn version_left_by(history: [Entry], position: Int, id: Name) -> Version? {
  some(:sealed(delivery)) = history.get(position)?.event else return none
  entitled_version(history[..position], delivery.entitlement, id)
}

// The same, for the package that the customer had last confirmed before this position.
pub spec fn version_confirmed(
  history: [Entry],
  position: Size,
  customer: Name,
  id: Name,
) -> Version? {
  base = last_confirmed(history.first_items(position), customer) else return none
  version_left_by(history, base.position, id)
}

// The text that the document had at this position has been erased since.
pub spec fn is_erased(history: [Entry], id: Name, position: Int, digest: Digest) -> Bool {
  any later, entry in history {
    later > position
      and entry.event is :erased(erasure)
      and erasure.id == id
      and erasure.kept != digest
  }
}

// The document has had a text with these bytes, and it was erased, whatever has happened since.
pub spec fn was_ever_erased(history: [Entry], id: Name, digest: Digest) -> Bool {
  any position, entry in history {
    entry.event is :revised(revision)
      and revision.id == id
      and revision.after?.text.digest == digest
      and is_erased(history, id, position, digest)
  }
}

// The revision changes its document's text to one that the history has erased from it.
pub spec fn brings_back_erased(history: [Entry], revision: Revision) -> Bool {
  revision.after is some(after)
    and revision.before?.text.digest != after.text.digest
    and was_ever_erased(history, revision.id, after.text.digest)
}

pub spec fn is_recalled(history: [Entry], package: PackageId) -> Bool {
  any entry in history {
    entry.event is :erased(erasure) and erasure.recalled.has(package)
  }
}

// It's 0 if the customer has confirmed no package.
pub spec fn confirmed_number(history: [Entry], customer: Name) -> Size {
  last_confirmed(history, customer)?.number else 0
}

spec fn seals_from(entry: Entry, customer: Name, first: Int) -> Bool {
  entry.event is :sealed(delivery) and delivery.customer == customer and delivery.number >= first
}

// One of the customer's packages, from the number `first` on, leaves their copy with a text of the
// document that was erased after it was cut.
spec fn leaves_erased(history: [Entry], customer: Name, first: Int, id: Name) -> Bool {
  any position, entry in history {
    seals_from(entry, customer, first)
      and version_left_by(history, position, id) is some(version)
      and is_erased(history, id, position, version.text.digest)
  }
}

pub spec fn is_holder(history: [Entry], customer: Name, id: Name) -> Bool {
  leaves_erased(history, customer, confirmed_number(history, customer), id)
}

// The erasure spares the document's current text, and accounts for every package that leaves a copy
// with another.
pub spec fn is_true_erasure(earlier: [Entry], erasure: Erasure) -> Bool {
  opaque

  erasure.kept == version_after(earlier, erasure.id)?.text.digest
    and every customer: Name, first: Size {
      erasure.exposes(customer, first) == any position, entry in earlier {
        seals_from(entry, customer, first)
          and version_left_by(earlier, position, erasure.id) is some(version)
          and version.text.digest != erasure.kept
      }
    }
}

pub spec fn is_exposed(history: [Entry], customer: Name, first: Int, id: Name) -> Bool {
  any entry in history {
    entry.event is :erased(erasure) and erasure.id == id and erasure.exposes(customer, first)
  }
}

// The reversal has just the holds that the erasures put on its package and the later ones.
pub spec fn is_true_reversal(earlier: [Entry], reversal: Reversal) -> Bool {
  opaque

  every first: Size, id: Name {
    (any hold in reversal.holds { hold.id == id and hold.number >= first })
      == is_exposed(earlier, reversal.delivery.customer, max(first, reversal.delivery.number), id)
  }
}

// The entry may come next after the earlier ones.
pub spec fn follows(earlier: [Entry], entry: Entry) -> Bool {
  match entry.event {
    // It starts from the document's last version. Only a document that's new to the collection gets
    // a new time of release, so a correction neither restarts a delay nor cuts one short.
    :revised(revision) => revision.before == version_after(earlier, revision.id)
      and if revision.after is some(after) {
        after.released == (revision.before?.released else entry.at)
      }
    :licensed(_) => true
    :sealed(delivery) => delivery.position == earlier.size
      and delivery.number == sealings(earlier, delivery.customer).size + 1
      and delivery.file == package_count(earlier)
      and delivery.entitlement.cutoff == entry.at
      and is_true_to(earlier, delivery)
    :confirmed(delivery) => any sealing in earlier { sealing.event == :sealed(delivery) }
    :reversed(reversal) => is_true_reversal(earlier, reversal)
      and any sealing in earlier { sealing.event == :sealed(reversal.delivery) }
    :erased(erasure) => is_true_erasure(earlier, erasure)
  }
}

pub spec fn is_well_formed(history: [Entry]) -> Bool {
  last = history.last() else return true
  earlier = history[..history.size - 1]
  is_well_formed(earlier) and follows(earlier, last)
}

// The later of two runs of entries decides a document's version, if it has anything to say of it.
pub proof fn later_entries_decide(history: [Entry], start: Int, end: Int, id: Name) {
  require 0 <= start <= end <= history.size
  claim version_after(history[..end], id)
    == if revises(history[start..end], id) {
      version_after(history[start..end], id)
    } else {
      version_after(history[..start], id)
    }

  decreases end

  if start < end { later_entries_decide(history, start, end - 1, id) }
}

pub proof fn sealed_stays_true(history: [Entry], position: Size, delivery: Delivery) {
  require is_well_formed(history), position < history.size
  require history[position].event == :sealed(delivery)
  claim is_true_to(history, delivery), delivery.file < package_count(history)

  if position < history.size - 1 {
    sealed_stays_true(history[..history.size - 1], position, delivery)
  }
}

// What a cut starts from is still what that package was cut from, whatever has happened since.
pub proof fn confirmed_is_true(history: [Entry], customer: Name) {
  require is_well_formed(history)
  claim if last_confirmed(history, customer) is some(delivery) {
    delivery.customer == customer and is_true_to(history, delivery)
  }

  if history.size > 0 {
    earlier = history[..history.size - 1]
    confirmed_is_true(earlier, customer)
    if history[history.size - 1].event is :confirmed(delivery)
        | :reversed(Reversal { delivery, .. }) {
      prove every position, sealing in earlier {
        if sealing.event == :sealed(delivery) { is_true_to(earlier, delivery) }
      }
    }
  }
}

// A customer's packages are numbered in order, so a number never comes to stand for another one.
pub proof fn numbers_are_in_order(history: [Entry], customer: Name) {
  require is_well_formed(history), history.size <= Size.largest()
  claim every index, position in sealings(history, customer) {
    history.get(position)?.event is some(:sealed(delivery))
      and delivery.customer == customer
      and delivery.number == index + 1
  }

  claim every position, entry in history {
    if entry.event is :sealed(delivery) and delivery.customer == customer {
      sealings(history, customer).get(delivery.number - 1) == position
    }
  }

  if history.size > 0 { numbers_are_in_order(history[..history.size - 1], customer) }
}

// No erasure has reached a text that the document has had from this position until now.
pub proof fn current_text_is_never_erased(
  history: [Entry],
  id: Name,
  position: Size,
  digest: Digest,
) {
  require is_well_formed(history)
  require every end in position + 1..history.size {
    version_after(history[..end], id)?.text.digest == digest
  }

  claim not is_erased(history, id, position, digest)

  if history.size > 0 {
    current_text_is_never_erased(history[..history.size - 1], id, position, digest)
  }
}

// The packages that the erasures list are enough to tell who's a holder, whatever is confirmed.
pub proof fn exposures_are_true(history: [Entry], customer: Name, first: Size, id: Name) {
  require is_well_formed(history)
  claim is_exposed(history, customer, first, id) == leaves_erased(history, customer, first, id)

  if history.size > 0 {
    exposures_are_true(history[..history.size - 1], customer, first, id)
  }
}

pub proof fn confirmations_look_back(history: [Entry]) {
  require is_well_formed(history)
  claim every position, entry in history {
    (if entry.event is :sealed(delivery) { delivery.position == position })
      and if entry.event is :confirmed(delivery) | :reversed(Reversal { delivery, .. }) {
        delivery.position < position
      }
  }

  if history.size > 0 { confirmations_look_back(history[..history.size - 1]) }
}

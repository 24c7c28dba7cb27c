// Erases a document's old texts, in two steps. The first records the erasure, after which no
// command needs what it erased. The second destroys that, and can be repeated until it's done.
import io
import json { Json }
import ./documents { Digest, Name }
import ./erasures { Erasure, PackageId, holds_are_true }
import ./file_names { Subfolder, is_leftover, path_of }
import ./history { Delivery, Entry }
import ./homes { Home }
import ./instants { Instant }
import ./meaning {
  is_erased, is_holder, is_recalled, is_true_erasure, version_after, version_left_by,
}
import ./packages { Base, Header }
import ./problems { Refused }
import ./store { Store, reads_agree }
import ./texts
import ./trails { Trail, Wording, is_change, is_wording }

pub data EraseReport is Json {
  id: Name,
  texts: Size,
  recalled: List<PackageId>,
  holders: List<Name>,
}

// Records nothing if there's nothing left to erase.
pub fn record(edit store: Store, id: Name, at: Instant) -> EraseReport {
  claim every saved: List<Entry> {
    if succeeds and (old store).is_opened_on(saved) and reads_agree(saved) { store.is_sound(saved) }
  }

  // It reports every customer who may still hold an erased text of the document, and no other.
  claim every saved: List<Entry>, customer: Name {
    if succeeds and (old store).is_opened_on(saved) and reads_agree(saved) {
      result.holders.has(customer)
        == (store.ledger().accounts.has(customer)
          and is_holder(saved + store.appended, customer, id))
    }
  } by {
    holds_are_true(store.ledger().erasures, saved + store.appended, customer, id)
  }

  trail = Trail.of(store, id)
  if trail.wordings.is_empty() {
    fail Refused { reason: "there has never been a document {json.quote(id)}" }
  }

  erasure = plan(store, trail)
  if erasure.texts > 0 { store.append(Entry { at, event: :erased(erasure) }) }
  holders = store.ledger().holders_of(id)
  EraseReport { id, texts: erasure.texts, recalled: erasure.recalled, holders }
}

fn plan(store: Store, trail: Trail) -> Erasure {
  claim every history: List<Entry> {
    if succeeds and trail.has_taken_in(history, history.size) { is_true_erasure(history, result) }
  }

  var doomed = Set<Digest>()
  for wording in trail.wordings {
    digest = wording.text.digest
    if is_left_to_erase(store, trail, wording.position, digest) { doomed.add(digest) }
  }

  var recalled = List<PackageId>()
  for position, shipment in trail.shipments {
    if must_recall(store, trail, position) { recalled.push(shipment.delivery.package()) }
  }

  Erasure {
    id: trail.id,
    kept: trail.current?.text.digest,
    texts: doomed.size,
    recalled,
    exposed: last_exposed(trail),
  }
}

fn is_left_to_erase(store: Store, trail: Trail, position: Size, digest: Digest) -> Bool {
  digest != trail.current?.text.digest
    and not store.ledger().erasures.has_text(trail.id, position, digest)
}

// The package that's sealed at this position hasn't been recalled, and leaves a copy with a text
// that's neither the document's current one nor erased yet.
spec fn is_suspect(history: [Entry], position: Size, id: Name) -> Bool {
  history.get(position)?.event is some(:sealed(delivery))
    and not is_recalled(history, delivery.package())
    and version_left_by(history, position, id) is some(version)
    and version.text.digest != version_after(history, id)?.text.digest
    and not is_erased(history, id, position, version.text.digest)
}

fn must_recall(store: Store, trail: Trail, position: Size) -> Bool {
  // It recalls just the suspects, except for a known update that leaves the document alone.
  claim every history: List<Entry> {
    if succeeds
        and store.is_opened_on(history)
        and trail.has_taken_in(history, history.size)
        and history.get(position)?.event is some(:sealed(delivery)) {
      is_spared =
        not is_change(history, position, trail.id) and may_be_full_copy(_, delivery) returned false
      result == (is_suspect(history, position, trail.id) and not is_spared)
    }
  }

  shipment = trail.shipments[position]
  is_left_to_erase(store, trail, position, shipment.version.text.digest)
    and not store.ledger().erasures.is_recalled(shipment.delivery.package())
    and (shipment.is_change or may_be_full_copy(store, shipment.delivery))
}

// The history doesn't say which kind a package is. This reads just its header, since checking the
// seal of every full copy would take minutes. If that's missing or damaged, it could be either.
fn may_be_full_copy(store: Store, delivery: Delivery) -> Bool {
  path = path_of(:packages, delivery.file)
  var input = store.home.open_file(path).into_reader() catch io.Error {
    reason: :missing | :is_folder,
    ..,
  } {
    return true
  }

  // A large file that has turned to zeros is all one line, which may not fit in memory.
  max_line_bytes = 2 * max_header_size(store, delivery)
  line = (input.read_line(max_line_bytes) catch io.Error { reason: :too_large, .. } { none })
    else return true
  header = json.decode_strict<Header>(line) catch _ { return true }
  header.customer != delivery.customer or header.number != delivery.number or header.base is none
}

// An update's header is the longer kind, and its base has a lower number than its own.
fn max_header_size(store: Store, delivery: Delivery) -> Int {
  packages.line_size(Header {
    store: store.name(),
    customer: delivery.customer,
    number: delivery.number,
    cutoff: delivery.entitlement.cutoff,
    documents: delivery.totals.documents,
    base: Base { number: delivery.number, seal: delivery.seal },
  })
}

// Each customer's last package that leaves their copy with a text other than the current one.
// They're a holder until they confirm a later package, so their earlier ones don't matter.
fn last_exposed(trail: Trail) -> List<PackageId> {
  claim every customer: Name, first: Size {
    (any package in result { package.customer == customer and package.number >= first })
      == any _, shipment in trail.shipments {
        shipment.delivery.customer == customer
          and shipment.delivery.number >= first
          and shipment.version.text.digest != trail.current?.text.digest
      }
  }

  kept = trail.current?.text.digest
  exposed = trail.shipments.values().filter(shipment => shipment.version.text.digest != kept)
  last_of_each_customer(exposed.map(shipment => shipment.delivery.package()))
}

fn last_of_each_customer(packages: [PackageId]) -> List<PackageId> {
  claim every last in result { packages.has(last) }
  claim every package in packages {
    any last in result {
      last.customer == package.customer and last.number >= package.number
    }
  }

  var lasts = Map<Name, PackageId>()
  for done, package in packages {
    invariant every customer, last in lasts { last.customer == customer and packages.has(last) }
    invariant every earlier in packages[..done] {
      lasts.get(earlier.customer) is some(last) and last.number >= earlier.number
    }

    if lasts.get(package.customer) is some(last) and last.number > package.number { continue }
    lasts[package.customer] = package
  }

  lasts.values()
}

spec fn is_erased_wording(history: [Entry], id: Name, wording: Wording) -> Bool {
  is_wording(history, id, wording) and is_erased(history, id, wording.position, wording.text.digest)
}

// Destroys whatever is left of the document's erased texts. Call it with the store locked.
pub fn destroy(store: Store, id: Name) {
  // The only sealed packages that it removes are those that have been recalled.
  claim before remove_package(_, delivery) {
    every saved: List<Entry> {
      if store.holds(saved) and reads_agree(saved) {
        is_recalled(saved, delivery.package())
          and any entry in saved { entry.event == :sealed(delivery) }
      }
    }
  }

  // It blanks each of this document's texts that the history has erased, and no other.
  claim if succeeds { texts.destroy returned _ }
  claim before texts.destroy(_, doomed) {
    every saved: List<Entry> {
      if store.holds(saved) and reads_agree(saved) {
        (every wording: Wording {
          if is_erased_wording(saved, id, wording) { doomed.has(wording.text) }
        })
          and every text in doomed {
            any wording: Wording {
              is_erased_wording(saved, id, wording) and wording.text == text
            }
          }
      }
    }
  }

  trail = Trail.of(store, id)
  erasures = store.ledger().erasures

  // These may have been recalled for another document, by an erase that didn't finish.
  for _, shipment in trail.shipments {
    if erasures.is_recalled(shipment.delivery.package()) {
      remove_package(store, shipment.delivery)
    }
  }

  remove_leftovers(store.home, :packages, store.ledger().package_files)
  remove_leftovers(store.home, :texts, store.ledger().text_files)

  erased =
    trail.wordings.filter(wording => erasures.has_text(id, wording.position, wording.text.digest))
  texts.destroy(store.home, erased.map(wording => wording.text))
}

// The caller has to sync packages/ afterward. A folder in the file's place is someone else's.
fn remove_package(store: Store, delivery: Delivery) {
  path = path_of(:packages, delivery.file)
  if store.home.kind_of(path) is not some(:folder) { store.home.remove(path) }
}

// A killed command can leave a file half saved, or saved and never committed. Either may have any
// document's text.
fn remove_leftovers(home: Home, subfolder: Subfolder, committed_files: Size) {
  names = home.list_names(subfolder.name) catch io.Error { reason: :missing, .. } { return }
  for name in names {
    path = "{subfolder.name}/{name}"
    if is_leftover(name, committed_files) and home.kind_of(path) is some(:file) {
      home.remove(path)
    }
  }

  // Even if there were none, a file that was removed or replaced earlier mustn't come back.
  home.sync(subfolder.name)
}

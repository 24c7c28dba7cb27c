// What the history records of an erase, and what its erasures add up to.
part erasures_proof

import bytes { Bytes }
import ./documents { Digest, Name }
import ./history { Entry, Event, Ledger, Reversal }
import ./meaning {
  confirmed_number, exposures_are_true, is_erased, is_exposed, is_holder, is_recalled,
  is_true_reversal, is_well_formed,
}

pub data PackageId { customer: Name, number: Size }

// Erases every text that the document has had so far, except those with the digest `kept`.
pub data Erasure {
  id: Name,
  kept: Digest?,              // the current text's, or none if the document is withdrawn
  texts: Size,                // how many different ones it's the first to erase
  recalled: List<PackageId>,  // those that it's the first to recall, in the order they were cut
  exposed: List<PackageId>,   // each customer's last that leaves their copy with such a text
}

pub spec fn Erasure.exposes(self, customer: Name, first: Int) -> Bool {
  any package in @exposed { package.customer == customer and package.number >= first }
}

// An erasure reaches only back from its position, so bytes that are published again are new.
data Mark { position: Size, kept: Digest? }

// The customer's package with this number leaves their copy with an erased text of the document.
pub data Hold { id: Name, number: Size }

// The holds that these erasures put on the package and on its customer's later ones.
pub fn holds_from(first: PackageId, erasures: [Erasure]) -> List<Hold> {
  claim every number: Size, id: Name {
    (any hold in result { hold.id == id and hold.number >= number }) == any erasure in erasures {
      erasure.id == id and erasure.exposes(first.customer, max(number, first.number))
    }
  }

  var holds = List<Hold>()
  for done, erasure in erasures {
    invariant every number: Size, id: Name {
      (any hold in holds { hold.id == id and hold.number >= number })
        == any earlier in erasures[..done] {
          earlier.id == id and earlier.exposes(first.customer, max(number, first.number))
        }
    }

    theirs = erasure.exposed.filter(
      last => last.customer == first.customer and last.number >= first.number
    )
    holds.extend(theirs.map(last => Hold { id: erasure.id, number: last.number }))
  }

  holds
}

// Every command reads this with the head, so it doesn't list the texts themselves.
pub type Erasures {
  marks: Map<Name, List<Mark>> = Map(),  // by document
  recalled: Set<PackageId> = Set(),
  holds: Map<Name, List<Hold>> = Map(),  // by customer, until they confirm a later package
}

pub Erasures is Bytes

pub fn Erasures.new() -> Erasures { Erasures {} }

pub fn Erasures.count(self) -> Int { @marks.values().sum(marks => marks.size) }

// Where their entries are in the history, in no particular order.
pub fn Erasures.positions(self) -> List<Size> {
  claim every id: Name, position: Size {
    if @has_mark(id, position) { result.has(position) }
  }

  @marks.values().flat_map(marks => marks.map(mark => mark.position))
}

pub fn Erasures.add(edit self, position: Size, erasure: Erasure) {
  @marks.get_or_insert(erasure.id, []).push(Mark { position, kept: erasure.kept })
  @recalled.extend(erasure.recalled)
}

// Returns true if the text that the document had at this position has been erased since.
pub fn Erasures.has_text(self, id: Name, position: Size, digest: Digest) -> Bool {
  marks = @marks.get(id) else return false
  marks.any(mark => mark.position > position and mark.kept != digest)
}

// The documents that have had an erase.
pub fn Erasures.documents(self) -> List<Name> { @marks.keys() }

pub fn Erasures.has_document(self, id: Name) -> Bool { @marks.has(id) }

pub fn Erasures.is_recalled(self, package: PackageId) -> Bool { @recalled.has(package) }

pub fn Erasures.add_holds(edit self, id: Name, packages: [PackageId]) {
  claim every customer: Name, first: Size, other: Name {
    is_added = other == id
      and any package in packages { package.customer == customer and package.number >= first }
    @has_hold(customer, first, other) == (is_added or (old self).has_hold(customer, first, other))
  }

  for package in packages {
    @holds.get_or_insert(package.customer, []).push(Hold { id, number: package.number })
  }
}

pub fn Erasures.clear_holds_before(edit self, confirmed: PackageId) {
  if edit @holds.get(confirmed.customer) is some(holds) {
    holds.retain(hold => hold.number >= confirmed.number)
  }
}

pub fn Erasures.set_holds(edit self, customer: Name, take holds: List<Hold>) {
  @holds[customer] = holds
}

// The documents of which the customer may still hold an erased text, in order of id.
pub fn Erasures.held_by(self, customer: Name) -> List<Name> {
  claim result.is_sorted()
  claim every id: Name { result.has(id) == @has_hold(customer, 0, id) }
  claim every history: List<Entry>, id: Name {
    if @sum_up(history) and is_well_formed(history) {
      result.has(id) == is_holder(history, customer, id)
    }
  } by {
    holds_are_true(self, history, customer, id)
  }

  holds = @holds.get(customer) else return []
  var ids = holds.map(hold => hold.id)
  ids.sort()
  ids.dedup()
  ids
}

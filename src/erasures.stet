// What the history records of an erase, and what its erasures add up to.
import bytes { Bytes }
import ./documents { Digest, Name }
import ./history { Entry, Event }
import ./meaning { is_erased, is_recalled }

pub data PackageId { customer: Name, number: Size }

// Erases every text that the document has had so far, except those with the digest `kept`.
pub data Erasure {
  id: Name,
  kept: Digest?,              // the current text's, or none if the document is withdrawn
  texts: Size,                // how many different ones it's the first to erase
  recalled: List<PackageId>,  // those that it's the first to recall, in the order they were cut
  exposed: List<PackageId>,   // each customer's last that leaves their copy with such a text
}

// An erasure reaches only back from its position, so bytes that are published again are new.
data Mark { position: Size, kept: Digest? }

// The customer's package with this number leaves their copy with an erased text of the document.
data Hold { id: Name, number: Size }

// Every command reads this with the head, so it doesn't list the texts themselves.
pub type Erasures {
  marks: Map<Name, List<Mark>> = Map(),  // by document
  recalled: Set<PackageId> = Set(),
  holds: Map<Name, List<Hold>> = Map(),  // by customer, until they confirm a later package
}

pub Erasures is Bytes

pub spec fn Erasures.sum_up(self, history: [Entry]) -> Bool {
  opaque

  (every id: Name, position: Size, digest: Digest {
    @has_text(id, position, digest) == is_erased(history, id, position, digest)
  }) and every package: PackageId { @is_recalled(package) == is_recalled(history, package) }
}

// These are the earlier ones, with the event at the position `latest` taken in.
pub spec fn Erasures.follow(self, earlier: Erasures, latest: Int, event: Event) -> Bool {
  opaque

  (every id: Name, position: Size, digest: Digest {
    is_reached = event is :erased(erasure) and erasure.id == id and erasure.kept != digest
    @has_text(id, position, digest)
      == (earlier.has_text(id, position, digest) or (position < latest and is_reached))
  })
    and every package: PackageId {
      @is_recalled(package)
        == (earlier.is_recalled(package)
          or (event is :erased(erasure) and erasure.recalled.has(package)))
    }
}

pub proof fn erasures_keep_up(earlier: Erasures, later: Erasures, history: [Entry], entry: Entry) {
  require earlier.sum_up(history), later.follow(earlier, history.size, entry.event)
  claim later.sum_up(history + [entry])
}

pub fn Erasures.new() -> Erasures { Erasures {} }

pub fn Erasures.count(self) -> Int { @marks.values().sum(marks => marks.size) }

pub fn Erasures.add(edit self, position: Size, erasure: Erasure) {
  @marks.get_or_insert(erasure.id, []).push(Mark { position, kept: erasure.kept })
  @recalled.extend(erasure.recalled)
}

// Returns true if the text that the document had at this position has been erased since.
pub fn Erasures.has_text(self, id: Name, position: Size, digest: Digest) -> Bool {
  marks = @marks.get(id) else return false
  marks.any(mark => mark.position > position and mark.kept != digest)
}

pub fn Erasures.is_recalled(self, package: PackageId) -> Bool { @recalled.has(package) }

pub fn Erasures.add_hold(edit self, id: Name, package: PackageId) {
  @holds.get_or_insert(package.customer, []).push(Hold { id, number: package.number })
}

pub fn Erasures.clear_holds_before(edit self, confirmed: PackageId) {
  if edit @holds.get(confirmed.customer) is some(holds) {
    holds.retain(hold => hold.number >= confirmed.number)
  }
}

// The documents of which the customer may still hold an erased text, in order of id.
pub fn Erasures.held_by(self, customer: Name) -> List<Name> {
  holds = @holds.get(customer) else return []
  var ids = holds.map(hold => hold.id)
  ids.sort()
  ids.dedup()
  ids
}

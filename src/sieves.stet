// An entitlement that has been indexed for a cut, which may ask about a million documents. It looks
// up a document's court and subjects, and tries only the grants that it finds there.
import ./documents { Name, Version }
import ./instants { Instant }
import ./licenses { Entitlement, Grant, Scope }

pub type IndexedScope { pub readonly scope: Scope, names: Set<Name> }
  claim every name: Name {
    @names.has(name) == (@scope is :only(listed) and listed.has(name))
  }

fn IndexedScope.new(scope: Scope) -> IndexedScope {
  IndexedScope { scope, names: if scope is :only(listed) { Set.of(listed) } else { Set() } }
}

fn IndexedScope.has(self, name: Name) -> Bool {
  claim result == @scope.has(name)

  @scope is :unlimited(_) or @names.has(name)
}

// Returns one of the names that it has, if there is one. It goes through the shorter of the two.
pub fn IndexedScope.find_among(self, present: Set<Name>) -> Name? {
  claim if result is some(name) { present.has(name) and @scope.has(name) }
  claim if result is none {
    every name in present { not @scope.has(name) }
  }

  if @scope is :only(listed) and listed.size < present.size {
    return listed.first_where(name => present.has(name))
  }

  for name in present {
    if @has(name) { return name }
  }

  none
}

// Returns true if the wide scope has each of the names that this one has.
pub fn IndexedScope.is_within(self, wide: IndexedScope, present: Set<Name>) -> Bool {
  claim result == every name in present {
    if @scope.has(name) { wide.scope.has(name) }
  }

  if wide.scope is :unlimited(_) { return true }
  if @scope is :only(listed) and listed.size < present.size {
    return listed.all(name => wide.has(name) or not present.has(name))
  }

  present.all(name => wide.has(name) or not @has(name))
}

pub type IndexedGrant {
  pub readonly grant: Grant,
  pub readonly courts: IndexedScope,
  pub readonly subjects: IndexedScope,
}
  claim @courts.scope == @grant.courts, @subjects.scope == @grant.subjects

fn IndexedGrant.new(grant: Grant) -> IndexedGrant {
  IndexedGrant { grant, courts: IndexedScope(grant.courts), subjects: IndexedScope(grant.subjects) }
}

fn IndexedGrant.allows(self, version: Version, cutoff: Instant) -> Bool {
  claim result == @grant.allows(version, cutoff)

  @grant.allows_dates(version, cutoff)
    and @courts.has(version.classification.court)
    and (@grant.subjects is :unlimited(_)
      or version.classification.subjects.any(subject => @subjects.has(subject)))
}

// For each name, the positions of some of the grants that list it.
type Shelves = Map<Name, List<Size>>

spec fn is_shelved(shelves: Shelves, scope: Scope, position: Size) -> Bool {
  scope is :only(names)
    and every name in names { shelves.get(name) is some(shelf) and shelf.has(position) }
}

fn shelve(edit shelves: Shelves, scope: IndexedScope, position: Size) {
  claim if scope.scope is :only(_) { is_shelved(shelves, scope.scope, position) }
  claim every other: Scope, earlier: Size {
    if is_shelved(old shelves, other, earlier) { is_shelved(shelves, other, earlier) }
  }

  for name in scope.names {
    invariant every done in scope.names {
      _rest.has(done) or (shelves.get(done) is some(shelf) and shelf.has(position))
    }

    shelves.get_or_insert(name, []).push(position)
  }
}

// The size of the fullest shelf that a grant would go on. None means that it can't be shelved.
fn crowding(shelves: Shelves, scope: Scope) -> Size? {
  :only(names) = scope else return none
  names.map(name => shelves.get(name)?.size else 0).max() else 0
}

// The most grants and names, counted together, that a license can have and still be short. Both
// ways give the same answers, so this only tunes speed. By a count of a cut's instructions, going
// through the lists is a little cheaper at a length of 8, and the shelves are cheaper at 12.
const max_short_length = 8

// Each grant is shelved under all of its courts or under all of its subjects, if it lists either.
pub type Sieve {
  pub readonly entitlement: Entitlement,
  pub readonly grants: List<IndexedGrant>,
  by_court: Shelves,
  by_subject: Shelves,
  unshelved: List<Size>,
  is_short: Bool,  // so that going through its lists is quicker than hashing a name
}
  claim @grants.size == @entitlement.grants.size
  claim every position, indexed in @grants { indexed.grant == @entitlement.grants[position] }
  claim every position, indexed in @grants {
    @unshelved.has(position)
      or is_shelved(@by_court, indexed.grant.courts, position)
      or is_shelved(@by_subject, indexed.grant.subjects, position)
  }

pub fn Sieve.new(entitlement: Entitlement) -> Sieve {
  claim result.entitlement == entitlement

  grants = entitlement.grants.map(grant => IndexedGrant(grant))
  var by_court: Shelves = Map(), by_subject: Shelves = Map(), unshelved = List<Size>()
  for position, indexed in grants {
    invariant every earlier in 0..position {
      unshelved.has(earlier)
        or is_shelved(by_court, grants[earlier].grant.courts, earlier)
        or is_shelved(by_subject, grants[earlier].grant.subjects, earlier)
    }

    // A document has to match both the courts and the subjects, so either shelf would find the
    // grant. But it tries every grant on its shelves, so the emptier ones are chosen. Then 80
    // grants for the same courts, with a subject each, don't all meet each document of those
    // courts.
    match (crowding(by_court, indexed.grant.courts), crowding(by_subject, indexed.grant.subjects)) {
      (none, none) => unshelved.push(position)
      (some(courts), some(subjects)) if subjects < courts =>
        shelve(edit by_subject, indexed.subjects, position)
      (some(_), _) => shelve(edit by_court, indexed.courts, position)
      (none, some(_)) => shelve(edit by_subject, indexed.subjects, position)
    }
  }

  length = grants.sum(indexed => 1 + indexed.courts.names.size + indexed.subjects.names.size)
  Sieve {
    entitlement,
    grants,
    by_court,
    by_subject,
    unshelved,
    is_short: length <= max_short_length,
  }
}

// Tries each grant that covers this court and one of these subjects, and seldom many others.
pub fn Sieve.any_candidate(
  self,
  court: Name,
  subjects: [Name],
  passes: fn(IndexedGrant) -> Bool,
) -> Bool {
  @unshelved.any(position => passes(@grants[position]))
    or (@by_court.get(court) is some(shelf) and shelf.any(position => passes(@grants[position])))
    or subjects.any(
      subject => @by_subject.get(subject) is some(shelf)
        and shelf.any(position => passes(@grants[position]))
    )
}

pub fn Sieve.allows(self, version: Version) -> Bool {
  claim result == @entitlement.allows(version)

  if @is_short { return @entitlement.allows(version) }
  @any_candidate(
    version.classification.court,
    version.classification.subjects,
    indexed => indexed.allows(version, @entitlement.cutoff),
  )
}

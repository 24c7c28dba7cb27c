// A segment's summary, from which a cut can tell that it has no need to read the segment.
part skipping

import time { Date }
import ./comparison { Span }
import ./documents { Name, Revision, Version }
import ./history { Entry }
import ./instants { Instant, Seconds }
import ./licenses { Entitlement, Grant, Scope, is_in_order }

// Bounds on a set of versions.
pub data Bounds {
  courts: Set<Name>,
  subjects: Set<Name>,
  first_decided: Date,
  last_decided: Date,
  first_released: Seconds,
  last_released: Seconds,
}

// The bounds take in both sides of each revision, since a customer has to hear of a document that
// leaves their license as well as of one that enters it. They're none if there are no revisions.
pub data Summary { bounds: Bounds? = none }

spec fn Bounds.hold(self, version: Version) -> Bool {
  @courts.has(version.classification.court)
    and (every subject in version.classification.subjects { @subjects.has(subject) })
    and @first_decided <= version.classification.decided <= @last_decided
    and @first_released <= version.released.seconds <= @last_released
}

pub spec fn Summary.holds(self, version: Version?) -> Bool {
  if version is some(present) { @bounds is some(bounds) and bounds.hold(present) } else { true }
}

pub spec fn Summary.covers(self, revision: Revision) -> Bool {
  @holds(revision.before) and @holds(revision.after)
}

// It covers the entries' revisions, and is no wider than they make it.
pub spec fn Summary.is_exact_for(self, entries: [Entry]) -> Bool {
  @is_tight_around(versions_in(entries)) and every entry in entries {
    if entry.event is :revised(revision) { @covers(revision) }
  }
}

pub fn Summary.of(entries: [Entry]) -> Summary {
  claim result.is_exact_for(entries)

  var summary = Summary {}
  for done, entry in entries {
    invariant summary.is_exact_for(entries[..done])

    if entry.event is :revised(revision) { summary.add(revision) }
  }

  summary
}

fn Summary.widen(edit self, version: Version) {
  claim @holds(version)
  claim every other: Version {
    if (old self).holds(other) { @holds(other) }
  }

  decided = version.classification.decided
  released = version.released.seconds
  var bounds = @bounds.take() else Bounds {
    courts: Set(),
    subjects: Set(),
    first_decided: decided,
    last_decided: decided,
    first_released: released,
    last_released: released,
  }

  bounds.courts.add(version.classification.court)
  bounds.subjects.extend(version.classification.subjects)
  if decided < bounds.first_decided { bounds.first_decided = decided }
  if decided > bounds.last_decided { bounds.last_decided = decided }
  bounds.first_released = min(bounds.first_released, released)
  bounds.last_released = max(bounds.last_released, released)
  @bounds = bounds
}

pub fn Summary.add(edit self, revision: Revision) {
  claim @covers(revision)
  claim every other: Revision {
    if (old self).covers(other) { @covers(other) }
  }

  if revision.before is some(version) { @widen(version) }
  if revision.after is some(version) { @widen(version) }
}

// Returns false only if the grant allows nothing within the bounds.
fn Bounds.may_meet(self, grant: Grant, cutoff: Instant) -> Bool {
  claim every version: Version {
    if @hold(version) and grant.allows(version, cutoff) { result }
  }

  overlaps(grant.courts, @courts)
    and overlaps(grant.subjects, @subjects)
    and is_in_order(grant.from, @last_decided)
    and is_in_order(@first_decided, grant.to)
    and @first_released <= grant.horizon(cutoff)
}

fn overlaps(scope: Scope, present: Set<Name>) -> Bool {
  if scope is :only(names) { names.any(name => present.has(name)) } else { true }
}

// Returns true only if, within the bounds, the wide grant allows all that the narrow one does.
fn Bounds.is_subsumed(
  self,
  narrow: Grant,
  narrow_cutoff: Instant,
  wide: Grant,
  wide_cutoff: Instant,
) -> Bool {
  claim every version: Version {
    if result and @hold(version) and narrow.allows(version, narrow_cutoff) {
      wide.allows(version, wide_cutoff)
    }
  }

  starts_within = is_in_order(wide.from, @first_decided)
    or (narrow.from is some(first) and is_in_order(wide.from, first))
  ends_within =
    is_in_order(@last_decided, wide.to) or (narrow.to is some(last) and is_in_order(last, wide.to))

  // A document may have no subjects, and then only a grant of all subjects allows it.
  covers_unclassified = narrow.subjects is :only(_) or wide.subjects is :unlimited(_)

  is_within(narrow.courts, wide.courts, @courts)
    and is_within(narrow.subjects, wide.subjects, @subjects)
    and covers_unclassified
    and starts_within
    and ends_within
    and min(@last_released, narrow.horizon(narrow_cutoff)) <= wide.horizon(wide_cutoff)
}

fn is_within(narrow: Scope, wide: Scope, present: Set<Name>) -> Bool {
  match narrow {
    :only(names) => names.all(name => not present.has(name) or wide.has(name))
    :unlimited(_) => present.all(name => wide.has(name))
  }
}

fn Bounds.may_be_allowed(self, entitlement: Entitlement) -> Bool {
  claim every version: Version {
    if @hold(version) and entitlement.allows(version) { result }
  }

  entitlement.grants.any(grant => @may_meet(grant, entitlement.cutoff))
}

// Returns false only if, within the bounds, `one` allows nothing that `other` doesn't.
fn Bounds.may_exceed(self, one: Entitlement, other: Entitlement) -> Bool {
  claim every version: Version {
    if @hold(version) and one.allows(version) and not other.allows(version) { result }
  }

  one.grants.any(grant => {
    @may_meet(grant, one.cutoff)
      and not other.grants.any(wide => @is_subsumed(grant, one.cutoff, wide, other.cutoff))
  })
}

// Returns true if a cut has to read this segment, whose entries come before the position `end`.
pub fn Summary.is_relevant(self, span: Span, end: Int) -> Bool {
  // A segment is never skipped if it has a revision that the comparison needs.
  claim every position: Int, revision: Revision {
    if position < end and @covers(revision) and span.needs(position, revision) { result }
  }

  // It's always skipped if its courts, subjects, dates or delays show that it has none.
  claim every entries: List<Entry> {
    if @is_exact_for(entries) and are_beside_the_point(entries, end, span) { not result }
  }

  bounds = @bounds else return false
  if end > span.since {
    bounds.may_be_allowed(span.then) or bounds.may_be_allowed(span.now)
  } else {
    bounds.may_exceed(span.then, span.now) or bounds.may_exceed(span.now, span.then)
  }
}

// A segment's summary, from which a cut can tell that it has no need to read the segment.
part skipping

import time { Date }
import ./comparison { Ends, Span, are_shared_flags }
import ./documents { Name, Revision, Version }
import ./history { Entry }
import ./instants { Instant, Seconds }
import ./licenses { Grant, is_in_order }
import ./sieves { IndexedGrant, Sieve }

// Bounds on a set of versions.
pub data Bounds {
  courts: Set<Name>,
  subjects: Set<Name>,
  first_decided: Date,
  last_decided: Date,
  first_released: Seconds,
  last_released: Seconds,
}

// The bounds take in both sides of each revision, since a customer has to hear of a document that
// leaves their license as well as of one that enters it. They're none if there are no revisions.
pub data Summary { bounds: Bounds? = none }

spec fn Bounds.hold(self, version: Version) -> Bool {
  @courts.has(version.classification.court)
    and (every subject in version.classification.subjects { @subjects.has(subject) })
    and @first_decided <= version.classification.decided <= @last_decided
    and @first_released <= version.released.seconds <= @last_released
}

pub spec fn Summary.holds(self, version: Version?) -> Bool {
  if version is some(present) { @bounds is some(bounds) and bounds.hold(present) } else { true }
}

pub spec fn Summary.covers(self, revision: Revision) -> Bool {
  @holds(revision.before) and @holds(revision.after)
}

// It covers the entries' revisions, and is no wider than they make it.
pub spec fn Summary.is_exact_for(self, entries: [Entry]) -> Bool {
  @is_tight_around(versions_touched_by(entries)) and every entry in entries {
    if entry.event is :revised(revision) { @covers(revision) }
  }
}

pub fn Summary.of(entries: [Entry]) -> Summary {
  claim result.is_exact_for(entries)

  var summary = Summary {}
  for done, entry in entries {
    invariant summary.is_exact_for(entries[..done])

    if entry.event is :revised(revision) { summary.add(revision) }
  }

  summary
}

fn Summary.widen(edit self, version: Version) {
  claim @holds(version)
  claim every other: Version {
    if (old self).holds(other) { @holds(other) }
  }

  decided = version.classification.decided
  released = version.released.seconds
  var bounds = @bounds.take() else Bounds {
    courts: Set(),
    subjects: Set(),
    first_decided: decided,
    last_decided: decided,
    first_released: released,
    last_released: released,
  }

  bounds.courts.add(version.classification.court)
  bounds.subjects.extend(version.classification.subjects)
  if decided < bounds.first_decided { bounds.first_decided = decided }
  if decided > bounds.last_decided { bounds.last_decided = decided }
  bounds.first_released = min(bounds.first_released, released)
  bounds.last_released = max(bounds.last_released, released)
  @bounds = bounds
}

pub fn Summary.add(edit self, revision: Revision) {
  claim @covers(revision)
  claim every other: Revision {
    if (old self).covers(other) { @covers(other) }
  }

  if revision.before is some(version) { @widen(version) }
  if revision.after is some(version) { @widen(version) }
}

// A court and the subjects of a document that a grant might allow, within some bounds. It has one
// subject, or none if the grant is for all of them.
data Sample { court: Name, subjects: List<Name> }

// Returns none only if the grant allows nothing within the bounds.
fn Bounds.sample(self, indexed: IndexedGrant, cutoff: Instant) -> Sample? {
  claim every version: Version {
    if @hold(version) and indexed.grant.allows(version, cutoff) { result is not none }
  }

  grant = indexed.grant
  is_in_time = is_in_order(grant.from, @last_decided)
    and is_in_order(@first_decided, grant.to)
    and @first_released <= grant.horizon(cutoff)
  if not is_in_time { return none }

  court = try indexed.courts.find_among(@courts)
  if grant.subjects is :unlimited(_) { return Sample { court, subjects: [] } }
  Sample { court, subjects: [try indexed.subjects.find_among(@subjects)] }
}

// Returns false only if nothing within the bounds was released after `start` and by `end`.
fn Bounds.may_be_released_between(self, start: Int, end: Int) -> Bool {
  start < min(@last_released, end)
}

// Returns true only if the wide grant's dates and delay let in all within the bounds that the
// narrow one's do.
fn Bounds.are_dates_subsumed(
  self,
  narrow: Grant,
  narrow_cutoff: Instant,
  wide: Grant,
  wide_cutoff: Instant,
) -> Bool {
  starts_within = is_in_order(wide.from, @first_decided)
    or (narrow.from is some(first) and is_in_order(wide.from, first))
  ends_within =
    is_in_order(@last_decided, wide.to) or (narrow.to is some(last) and is_in_order(last, wide.to))

  starts_within
    and ends_within
    and not @may_be_released_between(wide.horizon(wide_cutoff), narrow.horizon(narrow_cutoff))
}

// Returns true only if, within the bounds, the wide grant allows all that the narrow one does.
fn Bounds.is_subsumed(
  self,
  narrow: IndexedGrant,
  narrow_cutoff: Instant,
  wide: IndexedGrant,
  wide_cutoff: Instant,
) -> Bool {
  claim every version: Version {
    if result and @hold(version) and narrow.grant.allows(version, narrow_cutoff) {
      wide.grant.allows(version, wide_cutoff)
    }
  }

  // A document may have no subjects, and then only a grant of all subjects allows it.
  covers_unclassified = narrow.grant.subjects is :only(_) or wide.grant.subjects is :unlimited(_)

  covers_unclassified
    and @are_dates_subsumed(narrow.grant, narrow_cutoff, wide.grant, wide_cutoff)
    and narrow.courts.is_within(wide.courts, @courts)
    and narrow.subjects.is_within(wide.subjects, @subjects)
}

fn Bounds.may_be_allowed(self, sieve: Sieve) -> Bool {
  claim every version: Version {
    if @hold(version) and sieve.entitlement.allows(version) { result }
  }

  sieve.grants.any(grant => @sample(grant, sieve.entitlement.cutoff) is not none)
}

// Returns false only if, within the bounds, `one` allows nothing that `other` doesn't.
fn Bounds.may_exceed(self, one: Sieve, other: Sieve, shared_flags: [Bool]) -> Bool {
  proved require are_shared_flags(shared_flags, one.entitlement, other.entitlement)

  claim every version: Version {
    if @hold(version)
        and one.entitlement.allows(version)
        and not other.entitlement.allows(version) {
      result
    }
  }

  (one_cutoff, other_cutoff) = (one.entitlement.cutoff, other.entitlement.cutoff)
  for position, narrow in one.grants {
    // A grant that's in both licenses can differ only in which documents have served its delay.
    // That's the usual case, and then none of its names has to be looked at.
    (horizon, other_horizon) =
      (narrow.grant.horizon(one_cutoff), narrow.grant.horizon(other_cutoff))
    if shared_flags[position] and not @may_be_released_between(other_horizon, horizon) { continue }

    // A grant that subsumes this one has to cover its sample.
    sample = @sample(narrow, one_cutoff) else continue
    is_subsumed = other.any_candidate(
      sample.court,
      sample.subjects,
      wide => @is_subsumed(narrow, one_cutoff, wide, other_cutoff),
    )
    if not is_subsumed { return true }
  }

  false
}

// Returns true if a cut has to read this segment, whose entries come before the position `end`.
pub fn Summary.is_relevant(self, ends: Ends, end: Int) -> Bool {
  // A segment is never skipped if it has a revision that the comparison needs.
  claim every position: Int, revision: Revision {
    if position < end and @covers(revision) and ends.span.needs(position, revision) { result }
  }

  // It's always skipped if its courts, subjects, dates or delays show that it has none.
  claim every entries: List<Entry> {
    if @is_exact_for(entries) and are_beside_the_point(entries, end, ends.span) { not result }
  }

  bounds = @bounds else return false
  if end > ends.span.since {
    bounds.may_be_allowed(ends.then) or bounds.may_be_allowed(ends.now)
  } else {
    bounds.may_exceed(ends.then, ends.now, ends.kept_flags)
      or bounds.may_exceed(ends.now, ends.then, ends.old_flags)
  }
}

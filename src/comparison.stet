// Compares what a customer was entitled to at their last confirmed delivery with what they're
// entitled to now. Edits, new classifications, a new license and delays that have run out all go
// through this one comparison, so there's no separate rule for how they combine.
part exactness

import ./documents { Name, Revision, Version }
import ./history { Entry }
import ./licenses { Entitlement }
import ./meaning { entitled_version, is_well_formed }
import ./sieves { Sieve }

// The two ends of the comparison. Entries of the history before the position `since` had been
// written at the earlier end, and the rest are new.
pub data Span { then: Entitlement, since: Size, now: Entitlement }

// A span's two entitlements, indexed once for all the segments.
pub type Ends {
  pub readonly span: Span,
  pub readonly then: Sieve,
  pub readonly now: Sieve,
  pub readonly kept_flags: List<Bool>,  // for each grant then, whether the license has it now
  pub readonly old_flags: List<Bool>,   // for each grant now, whether the license had it then
}
  claim @then.entitlement == @span.then, @now.entitlement == @span.now
  claim are_shared_flags(@kept_flags, @span.then, @span.now)
  claim are_shared_flags(@old_flags, @span.now, @span.then)

pub spec fn are_shared_flags(flags: [Bool], one: Entitlement, other: Entitlement) -> Bool {
  flags.size == one.grants.size
    and every position, grant in one.grants { flags[position] == other.grants.has(grant) }
}

fn shared_flags(one: Entitlement, other: Entitlement) -> List<Bool> {
  claim are_shared_flags(result, one, other)

  others = Set.of(other.grants)
  one.grants.map(grant => others.has(grant))
}

pub fn Ends.new(span: Span) -> Ends {
  claim result.span == span

  Ends {
    span,
    then: Sieve(span.then),
    now: Sieve(span.now),
    kept_flags: shared_flags(span.then, span.now),
    old_flags: shared_flags(span.now, span.then),
  }
}

// Whether each end's license allows a version. Neither allows a document that isn't there.
data Allowed { then: Bool, now: Bool }

fn Allowed.is_ever(self) -> Bool { @then or @now }

fn Allowed.has_changed(self) -> Bool { @then != @now }

fn Ends.allow(self, version: Version?) -> Allowed {
  claim result.then == (@span.then.view(version) is not none)
  claim result.now == (@span.now.view(version) is not none)

  present = version else return Allowed { then: false, now: false }
  Allowed { then: @then.allows(present), now: @now.allows(present) }
}

pub type Action = add(Version) | replace(held: Version, due: Version) | remove(Version)
pub data Change { id: Name, action: Action }

// What the customer has of one document, and what they should have.
pub data Difference { held: Version?, due: Version? }

pub fn Difference.action(self) -> Action? {
  // Whatever is sent is what's due, and nothing is sent that the customer already has.
  claim match result {
    some(:add(due)) => @held is none and @due == due
    some(:replace(held, due)) => @held == held and @due == due and not held.reads_like(due)
    some(:remove(held)) => @held == held and @due is none
    none => if @held is some(held) {
      @due is some(due) and held.reads_like(due)
    } else {
      @due is none
    }
  }

  match (@held, @due) {
    (none, none) => none
    (none, some(due)) => :add(due)
    (some(held), none) => :remove(held)
    (some(held), some(due)) => if held.reads_like(due) { none } else { :replace(held, due) }
  }
}

pub type Comparison {
  pub readonly ends: Ends,
  pub readonly differences: Map<Name, Difference> = Map(),
}
  // Whatever it has been given to read, nothing is due that the license doesn't allow now.
  claim every _, difference in @differences {
    if difference.due is some(due) { @ends.span.now.allows(due) }
  }

pub fn Comparison.new(span: Span) -> Comparison { Comparison { ends: Ends(span) } }

// Takes in the history's revisions, oldest first.
pub fn Comparison.take_in(edit self, position: Int, revision: Revision) {
  // So it makes no difference whether a revision that isn't needed is read or skipped.
  claim if not (old @ends).span.needs(position, revision) { identical(self, old self) }
  claim identical(@ends, old @ends)
  claim every id: Name {
    known = (old @differences).get(id)
    @differences.get(id)
      == if id == revision.id and @ends.span.needs(position, revision) {
        @ends.span.advance(known, position, revision)
      } else {
        known
      }
  }

  if position >= @ends.span.since { @take_in_new(revision) } else { @take_in_old(revision) }
}

// The revision came after the last delivery, so it can change only what's due.
fn Comparison.take_in_new(edit self, revision: Revision) {
  (before, after) = (@ends.allow(revision.before), @ends.allow(revision.after))
  if not (before.is_ever() or after.is_ever()) { return }

  due = if after.now { revision.after } else { none }
  if edit @differences.get(revision.id) is some(known) {
    known.due = due
  } else {
    // Nothing has mattered for this document yet, so the last delivery went by the version that
    // this revision ends.
    held = if before.then { revision.before } else { none }
    @differences[revision.id] = Difference { held, due }
  }
}

// The last delivery has dealt with the revision, so it matters only where the two ends disagree, as
// they can after a new license or once a delay has run out.
fn Comparison.take_in_old(edit self, revision: Revision) {
  (before, after) = (@ends.allow(revision.before), @ends.allow(revision.after))
  if after.has_changed() {
    // The customer gains or loses this version, unless a later revision ends it.
    @differences[revision.id] = Difference {
      held: if after.then { revision.after } else { none },
      due: if after.now { revision.after } else { none },
    }
  } else if before.has_changed() {
    // It ends a version that they would have gained or lost, and the two ends agree about the next.
    _ = @differences.swap_remove(revision.id)
  }
}

// Takes in a run of entries, the first of which is at the position `start`.
pub fn Comparison.take_in_all(edit self, start: Size, entries: [Entry]) {
  claim identical(@ends, old @ends)
  claim every history: List<Entry> {
    if (old self).has_taken_in(history, start)
        and start + entries.size <= history.size
        and entries == history[start..start + entries.size] {
      @has_taken_in(history, start + entries.size)
    }
  }

  for offset, entry in entries {
    if entry.event is :revised(revision) { @take_in(start + offset, revision) }
  }
}

// The version whose text has to be sent, if any.
pub fn Action.due(self) -> Version? {
  match self {
    :add(due) | :replace(_, due) => due
    :remove(_) => none
  }
}

pub spec fn are_licensed(changes: [Change], entitlement: Entitlement) -> Bool {
  every change in changes {
    if change.action.due() is some(due) { entitlement.allows(due) }
  }
}

// Returns the changes, in order of id.
pub fn Comparison.changes(self) -> List<Change> {
  claim are_licensed(result, @ends.span.now), are_sorted_by_id(result)
  claim every change in result {
    @differences.get(change.id) is some(difference) and difference.action() == change.action
  }

  claim every id, difference in @differences {
    if difference.action() is some(action) { result.has(Change { id, action }) }
  }

  claim every history: List<Entry> {
    if is_well_formed(history) and @has_taken_in(history, history.size) {
      are_exact(result, @ends.span, history)
    }
  }

  prove every history: List<Entry>, id: Name {
    if is_well_formed(history) { is_tracked_rightly(@ends.span, history, history.size, id) }
  } by {
    tracking_is_right(@ends.span, history, history.size, id)
  }

  var changes = List<Change>()
  for id, difference in @differences {
    invariant every change in changes { not _rest.has(change.id) }
    invariant every later in 0..changes.size {
      every earlier in 0..later { changes[earlier].id != changes[later].id }
    }

    if difference.action() is some(action) { changes.push(Change { id, action }) }
  }

  changes.sort_by(change => change.id[..])
  changes
}

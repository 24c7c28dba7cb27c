// The proof that a comparison gives exactly the right changes. It's measured against the plain
// definition: look up each document at both ends, and ask each end's license about it.
part of comparison

pub spec fn true_difference(span: Span, history: [Entry], id: Name) -> Difference {
  Difference {
    held: entitled_version(history[..min(span.since, history.size)], span.then, id),
    due: entitled_version(history, span.now, id),
  }
}

// They're in order of id, and no id comes twice.
pub spec fn are_sorted_by_id(changes: [Change]) -> Bool {
  every later in 0..changes.size {
    every earlier in 0..later { changes[earlier].id < changes[later].id }
  }
}

// The list has each change that the customer needs, once, and no other.
pub spec fn are_exact(changes: [Change], span: Span, history: [Entry]) -> Bool {
  are_sorted_by_id(changes) and every change: Change {
    changes.has(change) == (true_difference(span, history, change.id).action() == change.action)
  }
}

// A version in a new entry matters if either end allows it. One in an old entry matters only if
// the ends disagree about it, since otherwise the last delivery has already dealt with it.
spec fn Span.concerns(self, version: Version?, is_new: Bool) -> Bool {
  present = version else return false
  was_allowed = @then.allows(present)
  is_allowed = @now.allows(present)
  if is_new { was_allowed or is_allowed } else { was_allowed != is_allowed }
}

pub spec fn Span.needs(self, position: Int, revision: Revision) -> Bool {
  @concerns(revision.before, position >= @since) or @concerns(revision.after, position >= @since)
}

// Returns a document's difference after one more revision that the span needs. None means that the
// customer needs nothing for it.
spec fn Span.advance(self, known: Difference?, position: Int, revision: Revision) -> Difference? {
  due = @now.view(revision.after)
  if position >= @since {
    held = if known is some(difference) { difference.held } else { @then.view(revision.before) }
    Difference { held, due }
  } else if @concerns(revision.after, is_new: false) {
    Difference { held: @then.view(revision.after), due }
  } else {
    none
  }
}

// What a Comparison holds for the document once it has taken in the first `count` entries.
spec fn tracked(span: Span, history: [Entry], count: Int, id: Name) -> Difference? {
  decreases count

  position = Size.of(count - 1) else return none
  known = tracked(span, history, position, id)
  if history.get(position)?.event is some(:revised(revision))
      and revision.id == id
      and span.needs(position, revision) {
    return span.advance(known, position, revision)
  }

  known
}

pub spec fn Comparison.has_taken_in(self, history: [Entry], count: Int) -> Bool {
  every id: Name {
    @differences.get(id) == tracked(@ends.span, history, count, id)
  }
}

// A document that isn't tracked is one that the customer already has right, under either license.
spec fn is_tracked_rightly(span: Span, history: [Entry], count: Int, id: Name) -> Bool {
  so_far = history.first_items(max(count, 0))
  truth = true_difference(span, so_far, id)
  if tracked(span, history, count, id) is some(difference) { return difference == truth }
  truth.held == truth.due and truth.held == entitled_version(so_far, span.then, id)
}

proof fn tracking_is_right(span: Span, history: [Entry], count: Size, id: Name) {
  require count <= history.size, is_well_formed(history[..count])
  claim is_tracked_rightly(span, history, count, id)
  decreases count

  if count > 0 { tracking_is_right(span, history, count - 1, id) }
}

// The span needs none of the history's revisions from `start` up to `end`.
pub spec fn Span.can_skip(self, history: [Entry], start: Int, end: Int) -> Bool {
  every position, entry in history {
    if start <= position < end and entry.event is :revised(revision) {
      not @needs(position, revision)
    }
  }
}

pub proof fn skipping_changes_nothing(
  comparison: Comparison,
  history: [Entry],
  start: Size,
  end: Size,
) {
  require start <= end, comparison.ends.span.can_skip(history, start, end)
  require comparison.has_taken_in(history, start)
  claim comparison.has_taken_in(history, end)
  decreases end

  if start < end {
    skipping_changes_nothing(comparison, history, start, end - 1)
  }
}

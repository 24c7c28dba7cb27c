// The proof that a comparison gives exactly the right changes. It's measured against the plain
// definition: look up each document at both ends, and ask each end's license about it.
part of comparison

// In these histories, an entry that isn't about a document is none.
spec fn version_after(history: [Revision?], id: Name) -> Version? {
  if history.size == 0 { return none }
  if history[history.size - 1] is some(revision) and revision.id == id { return revision.after }
  version_after(history[..history.size - 1], id)
}

// Each of the document's revisions starts from the version that the one before it left.
spec fn is_chained(history: [Revision?], id: Name) -> Bool {
  if history.size == 0 { return true }
  earlier = history[..history.size - 1]
  if history[history.size - 1] is some(revision) and revision.id == id {
    if revision.before != version_after(earlier, id) { return false }
  }

  is_chained(earlier, id)
}

spec fn true_difference(span: Span, history: [Revision?], id: Name) -> Difference {
  Difference {
    held: span.then.view(version_after(history[..min(span.since, history.size)], id)),
    due: span.now.view(version_after(history, id)),
  }
}

// What a Comparison holds for the document once it has taken in the history.
spec fn tracked(span: Span, history: [Revision?], id: Name) -> Difference? {
  if history.size == 0 { return none }
  position = history.size - 1
  known = tracked(span, history[..position], id)
  if history[position] is some(revision) and revision.id == id and span.needs(position, revision) {
    return span.advance(known, position, revision)
  }

  known
}

// A document that isn't tracked is one that the customer already has right, under either license.
spec fn is_tracked_rightly(span: Span, history: [Revision?], id: Name) -> Bool {
  truth = true_difference(span, history, id)
  if tracked(span, history, id) is some(difference) { return difference == truth }
  truth.held == truth.due and truth.held == span.then.view(version_after(history, id))
}

proof fn tracking_is_right(span: Span, history: [Revision?], id: Name) {
  claim if is_chained(history, id) { is_tracked_rightly(span, history, id) }

  if history.size > 0 { tracking_is_right(span, history[..history.size - 1], id) }
}

// Drives a Comparison as a cut does, but over a history in memory, so that a claim can speak of it.
pub fn compare_whole_history(span: Span, history: [Revision?]) -> List<Change> {
  claim every change: Change {
    if is_chained(history, change.id) {
      result.has(change) == (true_difference(span, history, change.id).action() == change.action)
    }
  }

  var comparison = Comparison(span)
  for position, entry in history {
    invariant identical(comparison.span, span)
    invariant every id: Name {
      comparison.differences.get(id) == tracked(span, history[..position], id)
    }

    if entry is some(revision) { comparison.take_in(position, revision) }
  }

  prove every id: Name {
    if is_chained(history, id) { is_tracked_rightly(span, history, id) }
  } by {
    tracking_is_right(span, history, id)
  }

  comparison.changes()
}

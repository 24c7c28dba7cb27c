// The proof that Totals, which each delivery works out from the one before, stay equal to what
// you'd get by going through the whole collection.
part of plans

pub type Measure = documents | bytes

// To a proof, these are none only if memory runs out.
fn record_size(record: Record) -> Int? { record.size() }
fn header_size(header: Header) -> Int? { line_size(header) }

// What one document counts for, if it's held.
spec fn weight(measure: Measure, id: Name, held: Version?) -> Int {
  opaque

  version = held else return 0
  match measure {
    :documents => 1
    :bytes => record_size(:add(label_of(id, version))) else 0
  }
}

spec fn total_over(
  ids: [Name],
  measure: Measure,
  history: [Entry],
  entitlement: Entitlement,
) -> Int {
  ids.sum(id => weight(measure, id, entitled_version(history, entitlement, id)))
}

// The total over all that the customer is entitled to at the end of the history.
pub spec fn total(measure: Measure, history: [Entry], entitlement: Entitlement) -> Int {
  total_over(ids_in(history), measure, history, entitlement)
}

pub spec fn are_totals(totals: Totals, history: [Entry], entitlement: Entitlement) -> Bool {
  totals.documents == total(:documents, history, entitlement)
    and totals.bytes == total(:bytes, history, entitlement)
}

// These two sizes leave out the seal, which is always as long.
pub spec fn Plan.size(self) -> Int {
  (header_size(@header) else 0) + @changes.sum(change => record_size(record_of(change)) else 0)
}

pub spec fn full_copy_size(header: Header, history: [Entry], entitlement: Entitlement) -> Int {
  (header_size(Header { ..header, base: none }) else 0) + total(:bytes, history, entitlement)
}

// How much a change adds to a total.
spec fn gain(measure: Measure, change: Change) -> Int {
  match change.action {
    :add(due) => weight(measure, change.id, due)
    :replace(held, due) => weight(measure, change.id, due) - weight(measure, change.id, held)
    :remove(held) => -weight(measure, change.id, held)
  }
}

spec fn true_gain(measure: Measure, span: Span, history: [Entry], id: Name) -> Int {
  difference = true_difference(span, history, id)
  weight(measure, id, difference.due) - weight(measure, id, difference.held)
}

spec fn gain_of(id: Name, measure: Measure, changes: [Change]) -> Int {
  changes.sum(change => if change.id == id { gain(measure, change) } else { 0 })
}

spec fn gain_among(ids: [Name], measure: Measure, changes: [Change]) -> Int {
  changes.sum(change => if ids.has(change.id) { gain(measure, change) } else { 0 })
}

proof fn gain_is_true(id: Name, measure: Measure, changes: [Change], span: Span, history: [Entry]) {
  require are_exact(changes, span, history)
  claim gain_of(id, measure, changes) == true_gain(measure, span, history, id)

  if true_difference(span, history, id).action() is some(action) {
    prove changes.has(Change { id, action })
  }
}

proof fn gains_add_up(
  ids: [Name],
  measure: Measure,
  changes: [Change],
  span: Span,
  history: [Entry],
) {
  require are_distinct(ids), are_exact(changes, span, history), span.since <= history.size
  claim total_over(ids, measure, history, span.now)
    == total_over(ids, measure, history[..span.since], span.then)
      + gain_among(ids, measure, changes)

  if ids.last() is some(id) {
    others = ids[..ids.size - 1]
    gains_add_up(others, measure, changes, span, history)
    gain_is_true(id, measure, changes, span, history)
  }
}

// Documents that came later count for nothing in an earlier total.
proof fn later_ids_add_nothing(measure: Measure, history: [Entry], since: Size, then: Entitlement) {
  require since <= history.size
  claim total_over(ids_in(history), measure, history[..since], then)
    == total(measure, history[..since], then)

  if since < history.size {
    later_ids_add_nothing(measure, history[..history.size - 1], since, then)
  }
}

proof fn changes_add_up(measure: Measure, changes: [Change], span: Span, history: [Entry]) {
  require are_exact(changes, span, history), span.since <= history.size
  claim total(measure, history, span.now)
    == total(measure, history[..span.since], span.then)
      + changes.sum(change => gain(measure, change))

  gains_add_up(ids_in(history), measure, changes, span, history)
  later_ids_add_nothing(measure, history, span.since, span.then)
}

// `full_copy_size` is the size of the full copy that a cut would really plan.
pub proof fn full_copy_has_that_size(plan: Plan, history: [Entry], now: Entitlement) {
  require plan.header.base is none, plan.is_exact(history, none, now)
  claim plan.size() == full_copy_size(plan.header, history, now)

  span = Span { then: Entitlement { ..now, grants: [] }, since: 0, now }
  changes_add_up(:bytes, plan.changes, span, history)
  prove every change in plan.changes { change.action is :add(_) }
}

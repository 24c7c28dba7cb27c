// What goes into a package, worked out without reading any text.
part totals

import format { Flat }
import ./comparison { Change, Span, are_exact, true_difference }
import ./documents { Name, Version }
import ./history { Delivery, Entry, Totals }
import ./licenses { Entitlement }
import ./meaning { are_distinct, entitled_version, ids_in }
import ./packages { Base, Header, Label, Record, Removal, line_size }

pub data Plan {
  header: Header,
  changes: List<Change>,
  totals: Totals,  // what the customer has once it's applied
}

// The plan has exactly the changes that lead to `now`: from the base if it's an update, and from
// nothing if it's a full copy.
pub spec fn Plan.is_exact(self, history: [Entry], base: Delivery?, now: Entitlement) -> Bool {
  named = @header.base else return are_exact(
    @changes,
    Span { then: Entitlement { ..now, grants: [] }, since: 0, now },
    history,
  )
  base is some(last)
    and named == Base { number: last.number, seal: last.seal }
    and are_exact(@changes, Span { then: last.entitlement, since: last.position, now }, history)
}

// `held` is what the customer has before the changes. The header's count is filled in here.
pub fn Plan.new(header: Header, held: Totals, take changes: List<Change>) -> Plan {
  claim result.changes == old changes
  claim result.header == Header { ..header, documents: result.totals.documents }

  // If the totals were right at one end of a span, they're right at the other.
  claim every span: Span, history: List<Entry> {
    if span.since <= history.size
        and are_totals(held, history[..span.since], span.then)
        and are_exact(result.changes, span, history) {
      are_totals(result.totals, history, span.now)
    }
  }

  prove every measure: Measure, span: Span, history: List<Entry> {
    if span.since <= history.size and are_exact(changes, span, history) {
      total(measure, history, span.now)
        == total(measure, history[..span.since], span.then)
          + changes.sum(change => gain(measure, change))
    }
  } by {
    changes_add_up(measure, changes, span, history)
  }

  var documents: Int = held.documents, bytes: Int = held.bytes
  for done, change in changes {
    invariant documents == held.documents + changes[..done].sum(each => gain(:documents, each))
    invariant bytes == held.bytes + changes[..done].sum(each => gain(:bytes, each))

    if change.action is :replace(version, _) | :remove(version) {
      documents -= 1
      bytes -= size_in_full_copy(change.id, version)
    }

    if change.action.due() is some(version) {
      documents += 1
      bytes += size_in_full_copy(change.id, version)
    }
  }

  Plan { header: Header { ..header, documents }, changes, totals: Totals { documents, bytes } }
}

// Compares the exact sizes of the two packages, whose seals are equally long.
pub fn Plan.is_larger_than_full_copy(self) -> Bool {
  claim every history: List<Entry>, now: Entitlement {
    if are_totals(@totals, history, now) {
      result == (@size() > full_copy_size(@header, history, now))
    }
  }

  own_size = line_size(@header) + @changes.sum(change => record_of(change).size())
  own_size > line_size(Header { ..@header, base: none }) + @totals.bytes
}

fn label_of(id: Name, version: Version) -> Label {
  Label { id, classification: Flat(version.classification), size: version.text.size }
}

fn size_in_full_copy(id: Name, version: Version) -> Int { Record.add(label_of(id, version)).size() }

// A removal has only the id, and so says nothing of what has become of the document.
pub fn record_of(change: Change) -> Record {
  match change.action {
    :add(due) => :add(label_of(change.id, due))
    :replace(_, due) => :replace(label_of(change.id, due))
    :remove(_) => :remove(Removal { id: change.id })
  }
}

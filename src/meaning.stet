// What a history means, in the plainest terms. Nothing here runs. These are the definitions that
// the claims measure the code against, so they look at the whole history and take no short cuts.
import ./documents { Name, Version }
import ./history { Entry }
import ./licenses { Entitlement }

// The document as the history leaves it, or none if it isn't in the collection.
pub spec fn version_after(history: [Entry], id: Name) -> Version? {
  last = history.last() else return none
  if last.event is :revised(revision) and revision.id == id { return revision.after }
  version_after(history[..history.size - 1], id)
}

pub spec fn revises(entries: [Entry], id: Name) -> Bool {
  any entry in entries { entry.event is :revised(revision) and revision.id == id }
}

// What a customer should hold of the document at the end of the history.
pub spec fn entitled_version(history: [Entry], entitlement: Entitlement, id: Name) -> Version? {
  entitlement.view(version_after(history, id))
}

// The entry may come next after the earlier ones.
pub spec fn follows(earlier: [Entry], entry: Entry) -> Bool {
  match entry.event {
    // It starts from the document's last version. Only a document that's new to the collection gets
    // a new time of release, so a correction neither restarts a delay nor cuts one short.
    :revised(revision) => revision.before == version_after(earlier, revision.id)
      and if revision.after is some(after) {
        after.released == (revision.before?.released else entry.at)
      }
    :licensed(_) | :sealed(_) | :confirmed(_) => true
  }
}

pub spec fn is_well_formed(history: [Entry]) -> Bool {
  last = history.last() else return true
  earlier = history[..history.size - 1]
  is_well_formed(earlier) and follows(earlier, last)
}

// The later of two runs of entries decides a document's version, if it has anything to say of it.
pub proof fn later_entries_decide(history: [Entry], start: Int, end: Int, id: Name) {
  require 0 <= start <= end <= history.size
  claim version_after(history[..end], id)
    == if revises(history[start..end], id) {
      version_after(history[start..end], id)
    } else {
      version_after(history[..start], id)
    }

  decreases end

  if start < end { later_entries_decide(history, start, end - 1, id) }
}

// What a history means, in the plainest terms. Nothing here runs. These are the definitions that
// the claims measure the code against, so they look at the whole history and take no short cuts.
import ./documents { Name, Version }
import ./history { Entry }
import ./licenses { Entitlement }

// The document as the history leaves it, or none if it isn't in the collection.
pub spec fn version_after(history: [Entry], id: Name) -> Version? {
  last = history.last() else return none
  if last.event is :revised(revision) and revision.id == id { return revision.after }
  version_after(history[..history.size - 1], id)
}

// What a customer should hold of the document at the end of the history.
pub spec fn entitled_version(history: [Entry], entitlement: Entitlement, id: Name) -> Version? {
  entitlement.view(version_after(history, id))
}

// The entry may come next after the earlier ones.
pub spec fn follows(earlier: [Entry], entry: Entry) -> Bool {
  match entry.event {
    :revised(revision) => revision.before == version_after(earlier, revision.id)
    :licensed(_) | :sealed(_) | :confirmed(_) => true
  }
}

pub spec fn is_well_formed(history: [Entry]) -> Bool {
  last = history.last() else return true
  earlier = history[..history.size - 1]
  is_well_formed(earlier) and follows(earlier, last)
}

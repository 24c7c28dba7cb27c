// Finds a document's current version by its id, which an append needs for each revision. It reads
// the small index of every closed segment, but only those segments that have a document it's asked
// about.
import ./documents { Name, Revision, Version }
import ./history { Entry }
import ./meaning { later_entries_decide, revises, version_after }
import ./store { Store, hash_id, reads_agree }

// Each document's last version in some run of entries, or none if it was withdrawn there.
type Versions = Map<Name, Version?>

pub type Catalog {
  newest_segments: Map<u64, Size>,  // for each hash of an id, the last closed segment that has it
  loaded: Map<Size, Versions> = Map(),
  recent: Versions,  // from the entries after those segments
}

// The document's version according to the catalog. Here `saved` is the history that it was opened
// on.
spec fn Catalog.version_of(self, saved: [Entry], id: Name) -> Version? {
  if @recent.get(id) is some(version) { version } else { version_after(saved, id) }
}

spec fn are_last_versions_in(versions: Versions, entries: [Entry]) -> Bool {
  every id: Name {
    if versions.get(id) is some(version) {
      revises(entries, id) and version == version_after(entries, id)
    } else {
      not revises(entries, id)
    }
  }
}

// The index leads to every revision that isn't recent, and the segments that it keeps are right.
spec fn Catalog.is_faithful(self, store: Store, saved: [Entry]) -> Bool {
  (every position, entry in saved {
    if entry.event is :revised(revision) and not @recent.has(revision.id) {
      @newest_segments.get(hash_id(revision.id)) is some(newest)
        and position < (newest + 1) * store.segment_size()
    }
  })
    and (every _, newest in @newest_segments { newest + 1 < store.segment_count() })
    and every number, versions in @loaded {
      are_last_versions_in(versions, store.segment_in(saved, number))
    }
}

// It has each document's version at the end of `history`, which carries on from `saved`.
pub spec fn Catalog.knows(self, store: Store, saved: [Entry], history: [Entry]) -> Bool {
  @is_faithful(store, saved)
    and every id: Name { @version_of(saved, id) == version_after(history, id) }
}

pub fn Catalog.open(store: Store) -> Catalog {
  claim every saved: List<Entry> {
    if succeeds and store.holds(saved) and reads_agree(saved) { result.knows(store, saved, saved) }
  }

  open_segment = store.segment_count() - 1
  var newest_segments = Map<u64, Size>()
  for number in 0..open_segment {
    invariant every _, newest in newest_segments { newest < number }
    invariant every saved: List<Entry> {
      if reads_agree(saved) {
        every position, entry in saved {
          if position < number * store.segment_size() and entry.event is :revised(revision) {
            newest_segments.get(hash_id(revision.id)) is some(newest)
              and position < (newest + 1) * store.segment_size()
          }
        }
      }
    }

    mark(edit newest_segments, store.id_hashes(number), number)
  }

  prove every saved: List<Entry>, id: Name {
    if store.holds(saved) and revises(store.segment_in(saved, open_segment), id) {
      version_after(store.segment_in(saved, open_segment), id) == version_after(saved, id)
    }
  } by {
    later_entries_decide(saved, open_segment * store.segment_size(), saved.size, id)
  }

  Catalog { newest_segments, recent: last_versions_in(store.entries_of(open_segment)) }
}

fn mark(edit newest_segments: Map<u64, Size>, id_hashes: [u64], number: Size) {
  claim every hash: u64 {
    newest_segments.get(hash)
      == if id_hashes.has(hash) { number } else { (old newest_segments).get(hash) }
  }

  for hash in id_hashes { newest_segments[hash] = number }
}

fn last_versions_in(entries: [Entry]) -> Versions {
  claim are_last_versions_in(result, entries)

  var versions: Versions = Map()
  for entry in entries {
    if entry.event is :revised(revision) { versions[revision.id] = revision.after }
  }

  versions
}

// The segments from this one on make no difference to the document.
spec fn is_settled_before(store: Store, saved: [Entry], number: Int, id: Name) -> Bool {
  version_after(saved[..store.boundary(saved, number)], id) == version_after(saved, id)
}

pub fn Catalog.current(edit self, store: Store, id: Name) -> Version? {
  // It finds the document's last version, whichever ids share its hash.
  claim every saved: List<Entry> {
    if succeeds and (old self).is_faithful(store, saved) and reads_agree(saved) {
      result == @version_of(saved, id) and @is_faithful(store, saved)
    }
  }

  claim identical(@recent, old @recent)

  if @recent.get(id) is some(version) { return version }
  spec reach = if @newest_segments.get(hash_id(id)) is some(last) { last + 1 } else { 0 }
  prove every saved: List<Entry> {
    if @is_faithful(store, saved) { is_settled_before(store, saved, reach, id) }
  } by {
    later_entries_decide(saved, store.boundary(saved, reach), saved.size, id)
  }

  newest = try @newest_segments.get(hash_id(id))

  // The first segment has it, unless another id has the same hash.
  for number in reverse 0..newest + 1 {
    invariant every saved: List<Entry> {
      if (old self).is_faithful(store, saved) and reads_agree(saved) {
        @is_faithful(store, saved) and is_settled_before(store, saved, number, id)
      }
    }

    prove every saved: List<Entry> {
      entries = store.segment_in(saved, number)
      if is_settled_before(store, saved, number + 1, id) {
        if revises(entries, id) {
          version_after(entries, id) == version_after(saved, id)
        } else {
          is_settled_before(store, saved, number, id)
        }
      }
    } by {
      later_entries_decide(
        saved,
        store.boundary(saved, number),
        store.boundary(saved, number + 1),
        id,
      )
    }

    if not @loaded.has(number) { @loaded[number] = last_versions_in(store.entries_of(number)) }
    if @loaded[number].get(id) is some(version) { return version }
  }

  none
}

pub fn Catalog.note(edit self, revision: Revision) { @recent[revision.id] = revision.after }

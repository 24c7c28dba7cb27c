// Finds a document's current version by its id, which an append needs for each revision. It reads
// the small index of every closed segment, but only those segments that have a document it's asked
// about.
import ./documents { Name, Revision, Version }
import ./store { Store, hash_id }

// Each document's last version in some run of entries, or none if it was withdrawn there.
type Versions = Map<Name, Version?>

pub type Catalog {
  newest_segments: Map<u64, Size>,  // for each hash of an id, the last closed segment that has it
  loaded: Map<Size, Versions> = Map(),
  recent: Versions,  // from the entries after those segments
}

pub fn Catalog.open(store: Store) -> Catalog {
  open_segment = store.segment_count() - 1
  var newest_segments = Map<u64, Size>()
  for number in 0..open_segment {
    for hash in store.id_hashes(number) { newest_segments[hash] = number }
  }

  Catalog { newest_segments, recent: versions_in(store, open_segment) }
}

fn versions_in(store: Store, segment: Size) -> Versions {
  var versions: Versions = Map()
  store.read_segment(segment, (_, entry) => {
    if entry.event is :revised(revision) { versions[revision.id] = revision.after }
  })

  versions
}

pub fn Catalog.current(edit self, store: Store, id: Name) -> Version? {
  if @recent.get(id) is some(version) { return version }
  newest = try @newest_segments.get(hash_id(id))

  // The first segment has it, unless another id has the same hash.
  for number in reverse 0..newest + 1 {
    if not @loaded.has(number) { @loaded[number] = versions_in(store, number) }
    if @loaded[number].get(id) is some(version) { return version }
  }

  none
}

pub fn Catalog.note(edit self, revision: Revision) { @recent[revision.id] = revision.after }

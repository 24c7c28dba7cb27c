// Tells an append which texts have been erased from a document. An erasure doesn't list them, so
// they're found among the document's revisions. The closed segments are searched at most once, and
// only if it's asked about a document that has had an erase.
import ./documents { Digest, Name }
import ./erasures { Erasures }
import ./history { Entry }
import ./meaning { is_erased, was_ever_erased }
import ./store { Store, hash_id, reads_agree }

pub type ErasedTexts {
  erasures: Erasures,
  found: Set<(Name, Digest)> = Set(),
  unsearched: Size,  // the segments before this one
}

// It has no text that the history `saved` hasn't erased, and each one from this position on.
spec fn ErasedTexts.has_searched(self, saved: [Entry], start: Int) -> Bool {
  start <= saved.size
    and @erasures.sum_up(saved)
    and (every id: Name, digest: Digest {
      if @found.has((id, digest)) { was_ever_erased(saved, id, digest) }
    })
    and every position, entry in saved {
      if position >= start
          and entry.event is :revised(revision)
          and revision.after is some(after)
          and is_erased(saved, revision.id, position, after.text.digest) {
        @found.has((revision.id, after.text.digest))
      }
    }
}

pub spec fn ErasedTexts.knows(self, store: Store, saved: [Entry]) -> Bool {
  @has_searched(saved, @unsearched * store.segment_size()) and @unsearched < store.segment_count()
}

pub fn ErasedTexts.open(store: Store) -> ErasedTexts {
  claim every saved: List<Entry> {
    if succeeds and store.holds(saved) and reads_agree(saved) { result.knows(store, saved) }
  }

  // The batch may close the open segment, so that one can't be left for later.
  open_segment = store.segment_count() - 1
  var texts = ErasedTexts { erasures: store.ledger().erasures, unsearched: open_segment }
  texts.search(store.start_of(open_segment), store.entries_of(open_segment))
  texts
}

// Searches a run of entries, the first of which is at the position `start`.
fn ErasedTexts.search(edit self, start: Size, entries: [Entry]) {
  claim @unsearched == old @unsearched, identical(@erasures, old @erasures)
  claim every saved: List<Entry> {
    if (old self).has_searched(saved, start + entries.size)
        and entries == saved[start..start + entries.size] {
      @has_searched(saved, start)
    }
  }

  for offset, entry in reverse entries {
    invariant every saved: List<Entry> {
      if (old self).has_searched(saved, start + entries.size)
          and entries == saved[start..start + entries.size] {
        @has_searched(saved, start + offset)
      }
    }

    if entry.event is :revised(revision)
        and revision.after is some(after)
        and @erasures.has_text(revision.id, start + offset, after.text.digest) {
      @found.add((revision.id, after.text.digest))
    }
  }
}

pub fn ErasedTexts.has(edit self, store: Store, id: Name, digest: Digest) -> Bool {
  claim every saved: List<Entry> {
    if succeeds and (old self).knows(store, saved) and reads_agree(saved) {
      result == was_ever_erased(saved, id, digest) and @knows(store, saved)
    }
  }

  if not @erasures.has_document(id) { return false }
  if @unsearched > 0 { @search_closed_segments(store) }
  @found.has((id, digest))
}

// Opens only those that have a document which has had an erase.
fn ErasedTexts.search_closed_segments(edit self, store: Store) {
  claim every saved: List<Entry> {
    if succeeds and (old self).knows(store, saved) and reads_agree(saved) {
      @unsearched == 0 and @knows(store, saved)
    }
  }

  wanted = Set.of(@erasures.documents().map(id => hash_id(id)))
  while @unsearched > 0 {
    invariant identical(@erasures, old @erasures)
    invariant every saved: List<Entry> {
      if (old self).knows(store, saved) and reads_agree(saved) { @knows(store, saved) }
    }

    number = @unsearched - 1
    if store.id_hashes(number).any(hash => wanted.has(hash)) {
      @search(store.start_of(number), store.entries_of(number))
    }

    @unsearched = number
  }
}

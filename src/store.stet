// Keeps the history in a folder, as a series of segments.
//
// Replacing the file `head` is what commits a command. Every other file is made durable first, and
// once a head refers to it, only an erase changes it. So a reader needs no lock, and a crash needs
// no recovery: a file that was never committed is overwritten by the next command that uses its
// number.
import bytes { Bytes }
import file_trees
import sha256 { sha256 }
import xxh
import ./comparison { Ends }
import ./documents { Digest, Name }
import ./erasures { Erasure, erasures_keep_up }
import ./file_names { Subfolder, index_path, path_of, store_layout }
import ./history { Entry, Ledger }
import ./homes { Home, Purpose }
import ./meaning { follows, is_well_formed }
import ./problems { Damaged, Refused }
import ./summaries { Summary }

pub type SegmentSize = Int where it >= 1

data Segment { entries: List<Entry> = [] }
data Index { id_hashes: List<u64> }
data ClosedSegment { summary: Summary, digest: Digest, index_digest: Digest }

data Head {
  segment_size: SegmentSize,
  closed: List<ClosedSegment> = [],
  open: Segment = Segment {},  // gets a file of its own once it's full
  ledger: Ledger,
  name: Name?,
}

Segment is Bytes { is_saved = true }
Index is Bytes { is_saved = true }
Head is Bytes { is_saved = true }

const digest_size = 32

pub type Store {
  pub readonly home: read Home,
  head: Head,
  pub readonly appended: ProofOnly<List<Entry>> = proof_only([]),  // since it was opened
}

pub spec fn Store.segment_size(self) -> Int { @head.segment_size }

// The position of the segment's first entry, or the end of the history if that comes sooner.
pub spec fn Store.boundary(self, history: [Entry], number: Int) -> Int {
  min(max(number, 0) * @head.segment_size, history.size)
}

// The segment's part of the history.
pub spec fn Store.segment_in(self, history: [Entry], number: Size) -> [Entry] {
  start = @boundary(history, number)
  history[start..min(start + @head.segment_size, history.size)]
}

// The head is the right one for this history.
pub spec fn Store.holds(self, history: [Entry]) -> Bool {
  history.size == @head.closed.size * @head.segment_size + @head.open.entries.size
    and @head.ledger.sums_up(history)
    and @head.open.entries.size < @head.segment_size
    and @head.open.entries == @segment_in(history, @head.closed.size)
    and every number, closed in @head.closed {
      closed.summary.is_exact_for(@segment_in(history, number))
    }
}

// The store was opened on the history `saved`, and all that has been appended since follows from
// it.
pub spec fn Store.is_sound(self, saved: [Entry]) -> Bool {
  @holds(saved + @appended) and is_well_formed(saved + @appended)
}

// It's sound, and nothing has been appended yet.
pub spec fn Store.is_opened_on(self, saved: [Entry]) -> Bool {
  @appended.is_empty() and @holds(saved) and is_well_formed(saved)
}

spec fn is_index_of(id_hashes: [u64], entries: [Entry]) -> Bool {
  every entry in entries {
    if entry.event is :revised(revision) { id_hashes.has(hash_id(revision.id)) }
  }
}

// What the proofs take on trust: each segment's file and each index that has been read was the one
// written for its part of the history.
pub spec fn reads_agree(history: [Entry]) -> Bool {
  (every Store.load(store, number) returned segment {
    segment.entries == store.segment_in(history, number)
  })
    and every Store.id_hashes(store, number) returned id_hashes {
      is_index_of(id_hashes, store.segment_in(history, number))
    }
}

pub fn create(folder: Path, name: Name?, segment_size: SegmentSize) {
  claim before save_head(store) { store.is_opened_on([]) and store.name() == name }

  var home = Home.create(folder, store_layout)
  _lock = home.lock()
  if not home.list_names().all(file => file_trees.is_unfinished(file)) {
    fail Refused { reason: "{folder} isn't empty" }
  }

  save_head(Store { home, head: Head { segment_size, ledger: Ledger(), name } })
}

// Runs `work` on the store as it was at its last commit, without locking it.
pub fn view<T: Owned, E>(folder: Path, work: fn(Store) -> T fails E) -> T {
  home = find_home(folder, :reading)
  work(open(home))
}

// Like `view`, for work that reads texts or packages and is safe to repeat. An erase can destroy a
// file that the head referred to when it was read, so a failure counts only if none has been
// recorded since.
pub fn inspect<T: Owned, E>(folder: Path, work: fn(Store) -> T fails E) -> T {
  home = find_home(folder, :reading)
  loop {
    store = open(home)
    return work(store) catch failure {
      if open(home).ledger().erasures.count() == store.ledger().erasures.count() { fail failure }
      continue
    }
  }
}

// Commits all that `work` does to the store, or none of it if it fails. Other changes wait.
pub fn change<T: Owned, E>(folder: Path, work: fn(edit Store) -> T fails E) -> T {
  var home = find_home(folder, :changing)
  change_in(edit home, work)
}

// Like `change`, but then takes the lock again and runs `follow_up` on what has been committed. The
// folder is opened only once, so both steps are in the same store even if its path is replaced.
pub fn change_then<T: Owned, E>(
  folder: Path,
  work: fn(edit Store) -> T fails E,
  follow_up: fn(Store) fails E,
) -> T {
  var home = find_home(folder, :changing)
  outcome = change_in(edit home, work)
  change_in(edit home, (edit store) => follow_up(store))
  outcome
}

fn change_in<T: Owned, E>(edit home: Home, work: fn(edit Store) -> T fails E) -> T {
  _lock = home.lock()
  var store = open(home)
  size_before = store.ledger().size
  outcome = work(edit store)
  if store.ledger().size > size_before { commit(store) } else { home.check_unchanged() }
  outcome
}

fn find_home(folder: Path, purpose: Purpose) -> Home {
  Home.find(folder, store_layout, purpose) else fail no_store("{folder}")
}

// Opens the store as it was at its last commit.
fn open(home: Home) -> Store {
  claim if succeeds { result.appended.is_empty() }

  head_file = home.open_key_file() else fail no_store(home.name_of())
  saved = head_file.read_all()

  // The run that wrote this head may have died before it was durable. A power cut mustn't undo
  // what we go on to report, or one package's number could come to stand for two.
  home.sync()

  digest = saved.first_items(digest_size)
  Store {
    home,
    head: decode_checked<Head>(home.name_of(store_layout.key_file), saved[digest.size..], digest),
  }
}

fn no_store(folder: Str) -> Refused { Refused { reason: "there's no store in {folder}" } }

// main.stet's rule about every commit is on this function, which leaves out a store's first head.
fn commit(store: Store) { save_head(store) }

fn save_head(store: Store) {
  encoded = bytes.encode(store.head)
  store.home.save(store_layout.key_file, concat([sha256(encoded), encoded]))
}

fn save_encoded<T: Bytes<bytes.Anywhere>>(home: Home, path: Str, value: T) -> Digest {
  encoded = bytes.encode(value)
  home.save(path, encoded)
  sha256(encoded)
}

fn decode_checked<T: Bytes<bytes.Anywhere> + Owned>(file: Str, encoded: [u8], digest: [u8]) -> T {
  if sha256(encoded)[..] != digest { fail Damaged { file, reason: "its checksum is wrong" } }

  bytes.try_decode<T>(encoded) else fail Damaged { file, reason: "its format is unknown" }
}

pub fn Store.name(self) -> Name? { @head.name }

pub fn Store.ledger(self) -> read Ledger { @head.ledger }

// The last segment is the open one.
pub fn Store.segment_count(self) -> Size { @head.closed.size + 1 }

pub fn hash_id(id: Name) -> u64 { xxh.xxh64(id) }

// The hashes of the ids of the documents that a closed segment revises.
pub fn Store.id_hashes(self, number: Size) -> List<u64> {
  path = index_path(number)
  decode_checked<Index>(
    @home.name_of(path),
    @home.read(path),
    @head.closed[number].index_digest,
  ).id_hashes
}

// Passes on each of a segment's entries, with its position in the history.
pub fn Store.read_segment<E>(self, number: Size, visit: fn(Size, Entry) fails E) {
  for offset, entry in @entries_of(number) { visit(@start_of(number) + offset, entry) }
}

// The position of the segment's first entry.
pub fn Store.start_of(self, number: Size) -> Size { number * @head.segment_size }

pub fn Store.entries_of(self, number: Size) -> List<Entry> {
  claim every history: List<Entry> {
    if succeeds and reads_agree(history) and (number + 1 < @segment_count() or @holds(history)) {
      result == @segment_in(history, number)
    }
  }

  if number == @head.closed.size { @head.open.entries } else { @load(number).entries }
}

fn Store.load(self, number: Size) -> Segment {
  path = path_of(:segments, number)
  decode_checked<Segment>(@home.name_of(path), @home.read(path), @head.closed[number].digest)
}

pub fn Store.entry_at(self, position: Size) -> Entry {
  claim every history: List<Entry> {
    if succeeds and @holds(history) and reads_agree(history) { history.get(position) == result }
  }

  @entries_of(position / @head.segment_size)[position % @head.segment_size]
}

// Opens only the segments that have an erasure, once each.
pub fn Store.read_erasures(self) -> List<Erasure> {
  claim every history: List<Entry>, erasure: Erasure {
    if succeeds and @holds(history) and reads_agree(history) {
      result.has(erasure) == any entry in history { entry.event == :erased(erasure) }
    }
  }

  numbers = @segments_with_erasures()
  var found = List<Erasure>()
  for done, number in numbers {
    invariant every history: List<Entry>, erasure: Erasure {
      if @holds(history) and reads_agree(history) {
        found.has(erasure) == any position, entry in history {
          entry.event == :erased(erasure) and numbers[..done].has(position / @head.segment_size)
        }
      }
    }

    found.extend(@erasures_in(number))
  }

  found
}

fn Store.segments_with_erasures(self) -> List<Int> {
  claim every history: List<Entry> {
    if @holds(history) {
      every position, entry in history {
        if entry.event is :erased(_) { result.has(position / @head.segment_size) }
      }
    }
  }

  Set.of(@head.ledger.erasures.positions().map(position => position / @head.segment_size)).keys()
}

fn Store.erasures_in(self, number: Size) -> List<Erasure> {
  claim every history: List<Entry>, erasure: Erasure {
    if succeeds and @holds(history) and reads_agree(history) {
      result.has(erasure) == any position, entry in history {
        entry.event == :erased(erasure) and position / @head.segment_size == number
      }
    }
  }

  @entries_of(number)
    .filter_map(entry => if entry.event is :erased(erasure) { erasure } else { none })
}

// The open segment has no summary, and has been read with the head anyway.
pub fn Store.is_relevant(self, number: Size, ends: Ends) -> Bool {
  // A segment is never skipped if it has a revision that the comparison needs.
  claim every history: List<Entry> {
    if not result and @holds(history) {
      ends.span.can_skip(history, @start_of(number), @start_of(number + 1))
    }
  }

  if number == @head.closed.size { return true }
  @head.closed[number].summary.is_relevant(ends, @start_of(number + 1))
}

pub fn Store.read_history<E>(self, visit: fn(Size, Entry) fails E) {
  for number in 0..@segment_count() { @read_segment(number, visit) }
}

pub fn Store.append(edit self, take entry: Entry) {
  claim if succeeds { @appended == old @appended + [old entry] }
  claim @segment_size() == (old self).segment_size()
  claim @segment_count() >= (old self).segment_count()
  claim if succeeds {
    @ledger().accounts.keys()
      == (old self).ledger().accounts.keys() + (old self).ledger().newcomers((old entry).event)
  }

  claim every saved: List<Entry> {
    if succeeds and (old self).is_sound(saved) and follows(saved + old @appended, old entry) {
      @is_sound(saved)
    }
  }

  @appended = proof_only(@appended + [entry])
  @head.ledger.record(entry)
  prove every saved: List<Entry> {
    if (old self).is_sound(saved) and follows(saved + old @appended, entry) {
      @head.ledger.sums_up(saved + @appended)
    }
  } by {
    erasures_keep_up((old @head).ledger, @head.ledger.erasures, saved + old @appended, entry)
  }

  @head.open.entries.push(entry)
  if @head.open.entries.size == @head.segment_size { @close_segment() }
}

fn Store.close_segment(edit self) {
  number = @head.closed.size
  @home.make_folder(Subfolder.segments.name)
  digest = save_encoded(@home, path_of(:segments, number), @head.open)
  index_digest = save_encoded(@home, index_path(number), index_of(@head.open.entries))
  @head.closed.push(ClosedSegment { summary: Summary.of(@head.open.entries), digest, index_digest })
  @head.open.entries.clear()
}

fn index_of(entries: [Entry]) -> Index {
  claim is_index_of(result.id_hashes, entries)

  var id_hashes = List<u64>()
  for entry in entries {
    if entry.event is :revised(revision) { id_hashes.push(hash_id(revision.id)) }
  }

  Index { id_hashes }
}

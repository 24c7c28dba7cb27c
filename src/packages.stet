// The format of a package. It's a line of JSON for the header, one for each record in order of id,
// and one for the seal. A document's text and a newline come straight after its record.
import codec
import format { Flat }
import io
import json { Json }
import sha256 { Sha256 }
import ./documents { Classification, Name }
import ./homes { Home }
import ./instants { Instant }
import ./problems { Damaged }

// The SHA-256, in hex, of all of a package but its last line.
pub type Seal = Text

pub type FormatVersion = Int where it == 1

pub data Header {
  format: FormatVersion = 1,
  store: Name?,  // none if the store has no name
  customer: Name,
  number: Size,
  cutoff: Instant,
  documents: Size,  // how many the customer holds once it's applied
  base: Base?,      // none for a full copy
}

pub Header is Json { is_saved = true }

// The package that an update follows.
pub data Base { number: Size, seal: Seal }

// All of a document but its text, which has `size` bytes.
pub data Label is Json { id: Name, classification: Flat<Classification>, size: Size }
pub data Removal { id: Name }
pub type Record = add(Label) | replace(Label) | remove(Removal)

pub Record is Json {
  tag = :member("op")
  is_saved = true
}

pub fn Record.id(self) -> Str {
  match self {
    :add(label) | :replace(label) => label.id
    :remove(removal) => removal.id
  }
}

pub fn line_size<T: Json>(value: T) -> Int { json.encode(value).size + 1 }

// The bytes that the record takes up in a package, with its text.
pub fn Record.size(self) -> Int {
  match self {
    :add(label) | :replace(label) => line_size(self) + label.size + 1
    :remove(_) => line_size(self)
  }
}

fn seal_line(seal: Seal) -> Text { "\{\"seal\":\"{seal}\"}\n" }

const seal_line_size = seal_line("0".repeat(64)).size

// Saves what `fill` adds, and then its seal. The file appears whole or not at all.
pub fn save<E>(
  home: Home,
  path: Str,
  fill: fn(fn([u8]) fails io.Error) fails E | io.Error,
) -> Seal {
  var hash = Sha256.new()
  home.save_with(path, add => {
    fill(piece => {
      hash.add(piece)
      add(piece)
    })

    add(seal_line(codec.hex(hash.digest())))
  })

  codec.hex(hash.digest())
}

pub fn write_line<T: Json>(value: T, add: fn([u8]) fails io.Error) {
  write_text(json.encode(value), add)
}

pub fn write_text(text: [u8], add: fn([u8]) fails io.Error) {
  add(text)
  add("\n")
}

const block_size = 65_536

// Reads a file in order, and gives out only the bytes that were found to have its seal. The file
// may be written over after it's opened, so each block is checked again as it's read.
pub unique type SealedFile {
  pub readonly seal: Seal,
  file: io.File,
  end: Size,             // where the seal's line starts
  hashes: List<Sha256>,  // the hash so far at the start of each block, and at the end
  position: Size = 0,
  block: List<u8> = [],  // the last one that was read
}

// Fails if the file's contents don't match its seal.
pub fn SealedFile.open(take file: io.File) -> SealedFile {
  broken = Damaged { file: file.name, reason: "its seal is broken" }
  end = Size.of(file.size() - seal_line_size) else fail broken
  var hash = Sha256.new()
  var hashes: List<Sha256> = [hash]
  for start in 0..end by block_size {
    hash.add(file.read_exact(start, min(block_size, end - start)) else fail broken)
    hashes.push(hash)
  }

  seal = codec.hex(hash.digest())
  last_line = file.read_exact(end, seal_line_size) else fail broken
  if last_line != seal_line(seal).bytes { fail broken }
  SealedFile { seal, file, end, hashes }
}

pub fn SealedFile.damage(self, reason: Str) -> Damaged { Damaged { file: @file.name, reason } }

fn SealedFile.read_block(self, start: Size) -> List<u8> {
  number = start / block_size
  if @file.read_exact(start, min(block_size, @end - start)) is some(block)
      and @hashes[number].digest_with(block) == @hashes[number + 1].digest() {
    return block
  }

  fail @damage("it changed while it was being read")
}

// Passes on the whole file. The seal comes last, so a copy that was cut off doesn't have one.
pub fn SealedFile.copy_to(self, add: fn([u8]) fails io.Error) {
  for start in 0..@end by block_size { add(@read_block(start)) }
  add(seal_line(@seal))
}

// Reads up to the first newline that comes after `min_size` bytes, and drops that newline. Returns
// none if the seal comes first.
fn SealedFile.read_line(edit self, min_size: Size = 0) -> List<u8>? {
  var line = List<u8>()
  while @position < @end {
    offset = @position % block_size
    if offset == 0 { @block = @read_block(@position) }
    from = min(offset + max(min_size - line.size, 0), @block.size)
    stop = from + @block[from..].find_or_end('\n')
    line.extend(@block[offset..stop])
    @position += stop - offset
    if stop < @block.size {
      @position += 1
      return line
    }
  }

  none
}

// Reads the records of a sealed file. Anyone can make a seal, so it checks the rest too.
pub unique type Reader {
  pub readonly input: SealedFile,
  pub readonly last_id: Text = "",

  // Each record that has been read, with its text, by id.
  pub readonly records: ProofOnly<SpecMap<Text, (Record, List<u8>)>> = proof_only(SpecMap.new()),
}

pub spec fn Reader.is_finished(self) -> Bool { @input.position == @input.end }

pub fn Reader.open(take file: io.File) -> Reader {
  claim if succeeds { result.records.is_empty() and result.last_id.is_empty() }

  Reader { input: SealedFile.open(file) }
}

pub fn Reader.damage(self, reason: Str) -> Damaged { @input.damage(reason) }

pub fn Reader.read_line<T: Json + Owned>(edit self) -> T {
  line = @input.read_line() else fail @damage("it ends too soon")
  json.decode_strict<T>(line) catch e { fail @damage("{e}") }
}

// Returns the next record and its text, which is empty for a removal.
pub fn Reader.read_record(edit self) -> (Record, List<u8>)? {
  claim if succeeds and result is some((record, text)) {
    old @last_id < @last_id
      and @last_id == record.id()
      and identical(@records, (old @records).with_entry(@last_id, (record, text)))
  }

  claim if succeeds and result is none {
    @is_finished() and @last_id == old @last_id and identical(@records, old @records)
  }

  if @input.position == @input.end { return none }
  record = @read_line<Record>()
  if record.id() <= @last_id { fail @damage("its documents are out of order") }
  @last_id = record.id()
  text = match record {
    :add(label) | :replace(label) => @read_text(label.size)
    :remove(_) => []
  }

  @records = proof_only(@records.with_entry(@last_id, (record, text)))
  (record, text)
}

fn Reader.read_text(edit self, size: Size) -> List<u8> {
  if @input.read_line(min_size: size) is some(text) and text.size == size { return text }
  fail @damage("a text has the wrong size")
}

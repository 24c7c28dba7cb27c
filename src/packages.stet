// The format of a package. It's a line of JSON for the header, one for each record in order of id,
// and one for the seal. A document's text and a newline come straight after its record.
import codec
import format { Flat }
import io
import json { Json }
import sha256 { Sha256 }
import ./documents { Classification, Name }
import ./instants { Instant }
import ./problems { Damaged }

// The SHA-256, in hex, of all of a package but its last line.
pub type Seal = Text

pub type FormatVersion = Int where it == 1

pub data Header {
  format: FormatVersion = 1,
  customer: Name,
  number: Size,
  cutoff: Instant,
  documents: Size,  // how many the customer holds once it's applied
  base: Base?,      // none for a full copy
}

pub Header is Json { is_saved = true }

// The package that an update follows.
pub data Base { number: Size, seal: Seal }

// All of a document but its text, which has `size` bytes.
pub data Label is Json { id: Name, classification: Flat<Classification>, size: Size }
pub data Removal { id: Name }
pub type Record = add(Label) | replace(Label) | remove(Removal)

pub Record is Json {
  tag = :member("op")
  is_saved = true
}

pub fn Record.id(self) -> Str {
  match self {
    :add(label) | :replace(label) => label.id
    :remove(removal) => removal.id
  }
}

pub fn line_size<T: Json>(value: T) -> Int { json.encode(value).size + 1 }

// The bytes that the record takes up in a package, with its text.
pub fn Record.size(self) -> Int {
  match self {
    :add(label) | :replace(label) => line_size(self) + label.size + 1
    :remove(_) => line_size(self)
  }
}

fn seal_line(seal: Seal) -> Text { "\{\"seal\":\"{seal}\"}\n" }

const seal_line_size = seal_line("0".repeat(64)).size

// Saves what `fill` adds, and then its seal. The file appears whole or not at all.
pub fn save<E>(path: Path, fill: fn(fn([u8]) fails io.Error) fails E | io.Error) -> Seal {
  var hash = Sha256.new()
  io.save_with(path, add => {
    fill(piece => {
      hash.add(piece)
      add(piece)
    })

    add(seal_line(codec.hex(hash.digest())))
  })

  codec.hex(hash.digest())
}

pub fn write_line<T: Json>(value: T, add: fn([u8]) fails io.Error) {
  write_text(json.encode(value), add)
}

pub fn write_text(text: [u8], add: fn([u8]) fails io.Error) {
  add(text)
  add("\n")
}

// Returns the file's seal, or fails if its contents don't match it.
pub fn check_seal(file: io.File) -> Seal {
  broken = Damaged { file: file.name, reason: "its seal is broken" }
  sealed_size = Size.of(file.size() - seal_line_size) else fail broken
  var hash = Sha256.new()
  file.read_with(max_bytes: sealed_size, piece => hash.add(piece))
  seal = codec.hex(hash.digest())
  last_line = file.read_exact(sealed_size, seal_line_size) else fail broken
  if last_line != seal_line(seal).bytes { fail broken }
  seal
}

// Reads a file whose seal has been checked. Anyone can make a seal, so it checks the rest too.
pub unique type Reader {
  pub readonly seal: Seal,
  input: io.Reader,
  end: Int,  // where the seal's line starts
  pub readonly last_id: Text = "",

  // Each record that has been read, with its text, by id.
  pub readonly records: ProofOnly<SpecMap<Text, (Record, List<u8>)>> = proof_only(SpecMap.new()),
}

pub spec fn Reader.is_finished(self) -> Bool { @input.position() == @end }

pub fn Reader.open(path: Path) -> Reader {
  claim if succeeds { result.records.is_empty() and result.last_id.is_empty() }

  file = io.open(path)
  seal = check_seal(file)
  end = file.size() - seal_line_size
  Reader { seal, input: file.into_reader(), end }
}

pub fn Reader.damage(self, reason: Str) -> Damaged { Damaged { file: @input.name, reason } }

pub fn Reader.read_line<T: Json + Owned>(edit self) -> T {
  line = @input.read_line() else fail @damage("it ends too soon")
  json.decode_strict<T>(line) catch e { fail @damage("{e}") }
}

// Returns the next record and its text, which is empty for a removal.
pub fn Reader.read_record(edit self) -> (Record, List<u8>)? {
  claim if succeeds and result is some((record, text)) {
    old @last_id < @last_id
      and @last_id == record.id()
      and identical(@records, (old @records).with_entry(@last_id, (record, text)))
  }

  claim if succeeds and result is none {
    @is_finished() and @last_id == old @last_id and identical(@records, old @records)
  }

  if @input.position() == @end { return none }
  record = @read_line<Record>()
  if record.id() <= @last_id { fail @damage("its documents are out of order") }
  @last_id = record.id()
  text = match record {
    :add(label) | :replace(label) => @read_text(label.size)
    :remove(_) => []
  }

  @records = proof_only(@records.with_entry(@last_id, (record, text)))
  (record, text)
}

fn Reader.read_text(edit self, size: Size) -> List<u8> {
  is_whole = size < @end - @input.position()
    and @input.fill(size + 1) > size
    and @input.buffered()[size] == '\n'
  if not is_whole { fail @damage("a text has the wrong size") }
  text = copy @input.buffered()[..size]
  @input.skip(size + 1)
  text
}

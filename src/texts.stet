// The documents' texts. Each append that brings new ones writes them end to end in a file of its
// own.
import io
import sha256 { sha256 }
import ./documents { Digest, StoredText, Version }
import ./file_names { Subfolder, file_name, path_of }
import ./homes { Home }
import ./problems { Damaged }

// Lays out the file that an append is writing.
pub data TextFile { number: Size, size: Size = 0 }

// Writes the text by calling `add`, unless it's the one that the document already has.
pub fn TextFile.store(
  edit self,
  text: [u8],
  digest: Digest,
  existing: StoredText?,
  add: fn([u8]) fails io.Error,
) -> StoredText {
  proved require digest == sha256(text)
  claim if succeeds { result.digest == digest }

  if existing is some(stored) and stored.digest == digest { return stored }

  stored = StoredText { file: @number, offset: @size, size: text.size, digest }
  add(text)
  @size += text.size
  stored
}

pub fn save_with<E>(
  home: Home,
  number: Size,
  fill: fn(fn([u8]) fails io.Error) fails E | io.Error,
) {
  home.make_folder(Subfolder.texts.name)
  home.save_with(path_of(:texts, number), fill)
}

// Puts zeros in place of these texts, so that the others stay where they are. Each file is replaced
// whole, since a write in place that was torn could damage the texts beside it.
pub fn destroy(home: Home, doomed: [StoredText]) {
  for number, in_file in doomed.group_by(text => text.file) {
    path = path_of(:texts, number)
    if are_gone(home, path, in_file) { continue }

    home.save_with(path, add => {
      var start: Size = 0
      home.open_file(path).read_with(chunk => {
        add(blanked(chunk, start, in_file))
        start += chunk.size
      })
    })
  }
}

// A folder in the file's place is someone else's, and means that the file is missing.
fn are_gone(home: Home, path: Str, doomed: [StoredText]) -> Bool {
  file = home.open_file(path) catch io.Error { reason: :missing | :is_folder, .. } { return true }
  var are_zeros = true
  for text in doomed {
    file.read_with(at: text.offset, max_bytes: text.size, chunk => {
      if chunk.any(byte => byte != 0) { are_zeros = false }
    })
  }

  are_zeros
}

// The chunk is the part of the texts' file that begins at `start`.
fn blanked(take chunk: List<u8>, start: Size, doomed: [StoredText]) -> List<u8> {
  claim result.size == (old chunk).size
  claim every at, byte in old chunk {
    is_doomed = any text in doomed { text.offset <= start + at < text.offset + text.size }
    result[at] == if is_doomed { 0 } else { byte }
  }

  for text in doomed {
    for at in max(text.offset - start, 0)..min(text.offset + text.size - start, chunk.size) {
      chunk[at] = 0
    }
  }

  chunk
}

// Keeps the last file open, since neighboring documents often came in together.
pub unique type TextReader {
  home: read Home,
  folder: io.Folder? = none,
  last: (Size, io.File)? = none,
}

pub fn TextReader.new(home: Home) -> TextReader { TextReader { home } }

fn TextReader.open(edit self, number: Size) -> io.File {
  folder = @folder.take() else @home.subfolder(Subfolder.texts.name)
  file = folder.open(file_name(number))
  @folder = folder
  file
}

// The digest is checked each time, so a wrong offset can't pass off another document's text.
pub fn TextReader.read(edit self, version: Version) -> List<u8> {
  stored = version.text
  file = match @last.take() {
    some((number, open)) if number == stored.file => open
    else => @open(stored.file)
  }

  text = file.read_exact(stored.offset, stored.size)
    else fail Damaged { file: file.name, reason: "it ends too soon" }
  if sha256(text) != stored.digest {
    fail Damaged { file: file.name, reason: "a text's checksum is wrong" }
  }

  @last = (stored.file, file)
  text
}

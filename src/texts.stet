// The documents' texts. Each append that brings new ones writes them end to end in a file of its
// own.
import io
import sha256 { sha256 }
import ./documents { StoredText, Version }
import ./problems { Damaged }

// Lays out the file that an append is writing.
pub data TextFile { number: Size, size: Size = 0 }

// Writes the text by calling `add`, unless it's the one that the document already has.
pub fn TextFile.store(
  edit self,
  text: [u8],
  existing: StoredText?,
  add: fn([u8]) fails io.Error,
) -> StoredText {
  digest = sha256(text)
  if existing is some(stored) and stored.digest == digest { return stored }

  stored = StoredText { file: @number, offset: @size, size: text.size, digest }
  add(text)
  @size += text.size
  stored
}

fn path_of(store_folder: Path, number: Size) -> Path { "{store_folder}/texts/{number.zero_pad(8)}" }

pub fn save_with<E>(
  store_folder: Path,
  number: Size,
  fill: fn(fn([u8]) fails io.Error) fails E | io.Error,
) {
  io.make_folders("{store_folder}/texts")
  io.save_with(path_of(store_folder, number), fill)
}

// Keeps the last file open, since neighboring documents often came in together.
pub unique type TextReader { store_folder: Path, last: (Size, io.File)? = none }

pub fn TextReader.new(store_folder: Path) -> TextReader { TextReader { store_folder } }

// The digest is checked each time, so a wrong offset can't pass off another document's text.
pub fn TextReader.read(edit self, version: Version) -> List<u8> {
  stored = version.text
  file = match @last.take() {
    some((number, open)) if number == stored.file => open
    else => io.open(path_of(@store_folder, stored.file))
  }

  text = file.read_exact(stored.offset, stored.size)
    else fail Damaged { file: file.name, reason: "it ends too soon" }
  if sha256(text) != stored.digest {
    fail Damaged { file: file.name, reason: "a text's checksum is wrong" }
  }

  @last = (stored.file, file)
  text
}

// The documents' texts. Each append that brings new ones writes them end to end in a file of its
// own.
import io
import sha256 { sha256 }
import ./documents { StoredText }

// Lays out the file that an append is writing.
pub data TextFile { number: Size, size: Size = 0 }

// Writes the text by calling `add`, unless it's the one that the document already has.
pub fn TextFile.store(
  edit self,
  text: [u8],
  existing: StoredText?,
  add: fn([u8]) fails io.Error,
) -> StoredText {
  digest = sha256(text)
  if existing is some(stored) and stored.digest == digest { return stored }

  stored = StoredText { file: @number, offset: @size, size: text.size, digest }
  add(text)
  @size += text.size
  stored
}

fn path_of(store_folder: Path, number: Size) -> Path { "{store_folder}/texts/{number.zero_pad(8)}" }

pub fn save_with<E>(
  store_folder: Path,
  number: Size,
  fill: fn(fn([u8]) fails io.Error) fails E | io.Error,
) {
  io.make_folders("{store_folder}/texts")
  io.save_with(path_of(store_folder, number), fill)
}

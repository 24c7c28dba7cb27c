import system { FakeDisk }
import ./samples { forge, label }

with Fs, Disk, FileInfo, FileControl = FakeDisk.new()

fn read_records() -> List<(Record, List<u8>)> {
  var reader = Reader.open(io.open("p")), records = List<(Record, List<u8>)>()
  while reader.read_record() is some(record) { records.push(record) }
  records
}

test "records read back, and take up the size that was worked out" (suffix: Text, text: List<u8>) {
  records: List<(Record, List<u8>)> = [
    (:add(label("a{suffix}", text.size)), text),
    (:remove(Removal { id: "b\n\"{suffix}" }), []),
    (:replace(label("c", seal_line_size)), copy seal_line("0".repeat(64)).bytes),
  ]
  expect forge(records) == SealedFile.open(io.open("p")).seal
  expect read_records() == records
  expect io.read("p").size == records.sum(((record, _)) => record.size()) + seal_line_size
}

test "a block can end at any byte of a record, a text or the file" {
  size = each(2 * block_size - 250..=2 * block_size)
  records: List<(Record, List<u8>)> = [
    (:add(label("a", size)), List.filled(size, u8(each('x', '\n')))),
    (:add(label("b", 3)), copy "\n\r\n".bytes),
    (:remove(Removal { id: "c" }), []),
  ]
  _ = forge(records)
  expect read_records() == records

  io.save_with("again", add => SealedFile.open(io.open("p")).copy_to(add))
  expect io.read("again") == io.read("p")
}

test "a file that's changed or cut once it's open gives out only the blocks before that" {
  _ = forge([(:add(label("a", 2 * block_size)), List.filled(2 * block_size, u8('x')))])
  whole = io.read("p")
  file = SealedFile.open(io.open("p"))
  start = each(0..3) * block_size
  if each(true, false) { Fs.files["p"][start + 9] ^= 1 } else { Fs.files["p"].truncate(start + 9) }

  var given = List<u8>()
  expect file.copy_to(piece => given.extend(piece)) fails Damaged {
    reason: "it changed while it was being read",
    ..,
  }

  expect given == whole[..start]
}

test "any changed byte, cut or addition breaks the seal" {
  _ = forge([(:add(label("a", 2)), copy "hi".bytes)])
  whole = io.read("p")
  for at in 0..whole.size {
    var changed = copy whole
    changed[at] ^= 1
    for contents in [changed, copy whole[..at], whole + whole[at..]] {
      Fs.files["p"] = contents
      expect read_records() fails Damaged { reason: "its seal is broken", .. }
    }
  }
}

test "a file with a good seal is still checked" {
  _ = forge([(:add(label("b", 0)), []), (:add(label(each("a", "b"), 0)), [])])
  expect read_records() fails Damaged { reason: "its documents are out of order", .. }

  _ = forge([(:add(label("a", each(1, 3, 1 << 56))), copy "hi".bytes)])
  expect read_records() fails Damaged { reason: "a text has the wrong size", .. }
}

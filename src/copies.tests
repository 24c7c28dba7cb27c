import system { FakeDisk }
import ./packages { Base, Removal }
import ./problems { Damaged }
import ./samples { day, forge, here, label }

with Fs, Disk, FileInfo, FileControl = FakeDisk.new()

fn header(number: Size, base: Base?, documents: Size, store: Name? = none) -> Header {
  Header { store, customer: "ann", number, cutoff: day(0), documents, base }
}

test "a well-sealed package that doesn't fit leaves the copy as it was" {
  seal = forge([(:add(label("b")), [])], header(1, none, 1))
  _ = apply("copy", "p")
  before = io.read("copy/documents")

  misfits: List<(Size, Record)> = [
    (1, :add(label("b"))),
    (2, :replace(label("a"))),
    (1, :remove(Removal { id: "c" })),
    (3, :add(label("c"))),
  ]
  for (documents, record) in misfits {
    _ = forge([(record, [])], header(2, Base { number: 1, seal }, documents))
    expect apply("copy", "p") fails Damaged { file: "p", .. }
    expect io.read("copy/documents") == before
  }
}

const store_names: List<Name?> = [none, "north", "North", "north ", "null"]

test "another store's package is refused for that, whatever else is right or wrong with it" {
  own = store_names[each(0..store_names.size)]
  other = store_names.filter(name => name != own)[each(0..store_names.size - 1)]
  seal = forge([(:add(label("b")), [])], header(2, none, 1, own))
  _ = apply("copy", "p")
  before = io.read("copy/documents")

  bases: List<Base?> = [
    none,
    Base { number: 2, seal },
    Base { number: 1, seal: "0" },
    Base { number: 3, seal: "0" },
  ]
  for base in bases {
    for customer in ["ann", "bo"] {
      for number in [1, 2, 4] {
        _ = forge([(:add(label("b")), [])], Header { ..header(number, base, 1, other), customer })
        expect apply("copy", "p") fails Refused {
          reason: "can't apply package {number}: it's from another store",
        }

        expect io.read("copy/documents") == before
      }
    }
  }

  _ = forge([(:add(label("c")), [])], header(5, Base { number: 2, seal }, 2, own))
  expect apply("copy", "p").store == own
}

test "a well-sealed file that isn't a package is refused" {
  _ = forge([(:add(label("b")), [])], header(1, none, 1))
  _ = apply("copy", "p")
  before = io.read("copy/documents")

  line = json.encode(header(2, none, 0))
  contents = each(
    "",
    line,
    line.replace(`"format":1`, `"format":2`) + "\n",
    line + "\n\n",
    line + "\n" + `{"op":"rename","id":"b"}` + "\n",
  )
  _ = packages.save(here(), "p", add => add(contents))
  expect apply("copy", "p") fails Damaged { file: "p", .. }
  expect io.read("copy/documents") == before
}

test "a copy that has anything but additions is damaged" {
  _ = forge([], header(1, none, 0))
  receipt = apply("copy", "p")
  _ = packages.save(here(), "copy/documents", add => {
    packages.write_line(receipt, add)
    packages.write_line(Record.remove(Removal { id: "a" }), add)
  })

  expect receipt_of("copy") fails Damaged { reason: "it isn't a full copy", .. }
}

test "a copy can be read from a disk that can't sync a folder" {
  _ = forge([], header(1, none, 0))
  receipt = apply("copy", "p")
  Disk.sync_yielding.answer_next(:failed(:invalid))
  expect receipt_of("copy") == receipt
  expect Disk.sync_yielding.calls.last()?.result is some(:failed(:invalid))
}

import format { Flat }
import system { FakeDisk }
import ./packages { Base, Removal }
import ./problems { Damaged }
import ./samples { day, here, version }

with Fs, Disk, FileInfo, FileControl = FakeDisk.new()

fn blank(id: Name) -> Label {
  Label { id, classification: Flat(version("high").classification), size: 0 }
}

fn forge(
  number: Size,
  base: Base?,
  documents: Size,
  records: [Record],
  store: Name? = none,
  customer: Name = "ann",
) -> Seal {
  packages.save(here(), "p", add => {
    packages.write_line(Header { store, customer, number, cutoff: day(0), documents, base }, add)
    for record in records {
      packages.write_line(record, add)
      if record is not :remove(_) { packages.write_text("", add) }
    }
  })
}

test "a well-sealed package that doesn't fit leaves the copy as it was" {
  seal = forge(1, none, 1, [:add(blank("b"))])
  _ = apply("copy", "p")
  before = io.read("copy/documents")

  misfits: List<(Size, Record)> = [
    (1, :add(blank("b"))),
    (2, :replace(blank("a"))),
    (1, :remove(Removal { id: "c" })),
    (3, :add(blank("c"))),
  ]
  for (documents, record) in misfits {
    _ = forge(2, Base { number: 1, seal }, documents, [record])
    expect apply("copy", "p") fails Damaged { file: "p", .. }
    expect io.read("copy/documents") == before
  }
}

const store_names: List<Name?> = [none, "north", "North", "north ", "null"]

test "another store's package is refused for that, whatever else is right or wrong with it" {
  own = store_names[each(0..store_names.size)]
  other = store_names.filter(name => name != own)[each(0..store_names.size - 1)]
  seal = forge(2, none, 1, [:add(blank("b"))], own)
  _ = apply("copy", "p")
  before = io.read("copy/documents")

  bases: List<Base?> = [
    none,
    Base { number: 2, seal },
    Base { number: 1, seal: "0" },
    Base { number: 3, seal: "0" },
  ]
  for base in bases {
    for customer in ["ann", "bo"] {
      for number in [1, 2, 4] {
        _ = forge(number, base, 1, [:add(blank("b"))], other, customer)
        expect apply("copy", "p") fails Refused {
          reason: "can't apply package {number}: it's from another store",
        }

        expect io.read("copy/documents") == before
      }
    }
  }

  _ = forge(5, Base { number: 2, seal }, 2, [:add(blank("c"))], own)
  expect apply("copy", "p").store == own
}

test "a well-sealed file that isn't a package is refused" {
  _ = forge(1, none, 1, [:add(blank("b"))])
  _ = apply("copy", "p")
  before = io.read("copy/documents")

  header = json.encode(Header {
    store: none,
    customer: "ann",
    number: 2,
    cutoff: day(0),
    documents: 0,
    base: none,
  })

  contents = each(
    "",
    header,
    header.replace(`"format":1`, `"format":2`) + "\n",
    header + "\n\n",
    header + "\n" + `{"op":"rename","id":"b"}` + "\n",
  )
  _ = packages.save(here(), "p", add => add(contents))
  expect apply("copy", "p") fails Damaged { file: "p", .. }
  expect io.read("copy/documents") == before
}

test "a copy that has anything but additions is damaged" {
  _ = forge(1, none, 0, [])
  receipt = apply("copy", "p")
  _ = packages.save(here(), "copy/documents", add => {
    packages.write_line(receipt, add)
    packages.write_line(Record.remove(Removal { id: "a" }), add)
  })

  expect receipt_of("copy") fails Damaged { reason: "it isn't a full copy", .. }
}

test "a copy can be read from a disk that can't sync a folder" {
  _ = forge(1, none, 0, [])
  receipt = apply("copy", "p")
  Disk.sync_yielding.answer_next(:failed(:invalid))
  expect receipt_of("copy") == receipt
  expect Disk.sync_yielding.calls.last()?.result is some(:failed(:invalid))
}

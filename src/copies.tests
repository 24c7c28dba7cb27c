// The tests of `apply`, `receipt`, `list` and `show`. The later ones use forged packages.
import system { FakeDisk }
import server/scenarios { read_file, run_command, write_file }
import ./delivery_scenes { confirm_first_package, two_courts }
import ./packages { Base, Removal }
import ./problems { Damaged }
import ./samples { day, forge, here, label }
import ./scenes {
  append, classify, corrupt, cut, damage, deliver, license, max_file_operations, on_machine,
  output_of, perform, publish, refusal, run_interrupted, with_store, withdraw,
}

test "a copy follows its updates, and a full copy replaces all of it" with scenarios {
  with_store(two_courts, () => {
    confirm_first_package()
    expect deliver("ann", 1, "copy").exit_code == 0
    append("2026-01-03", [withdraw("a"), publish("b", "high", "§ 1\r\n"), classify("c", "high")])
    expect cut("ann --at 2026-01-03") == "update +1 ~1 -1"
    applied = deliver("ann", 2, "copy")
    expect applied.stdout.starts_with(
      `{"customer":"ann","number":2,"cutoff":"2026-01-03T00:00:00Z","documents":3,`
    )
    expect deliver("ann", 2, "copy") == applied
    expect output_of("receipt copy") == applied.stdout
    expect output_of("show copy b") == "§ 1\r\n"
    expect run_command("show copy a") == refusal(`the copy has no document "a"`)

    append("2026-01-04", [withdraw("b"), withdraw("long")])
    expect cut("ann --full") == "full +1 ~0 -0"
    expect deliver("ann", 3, "copy").exit_code == 0
    expect output_of("list copy")
      == `{"id":"c","court":"high","subjects":["tax"],"decided":"2020-05-01","size":3}` + "\n"
  })
}

test "a package that's damaged, out of turn or someone else's is refused" with scenarios {
  with_store(two_courts, () => {
    confirm_first_package()
    for customer in ["ann", "ann", "bo"] { perform("cut s {customer}") }
    expect deliver("ann", 2, "copy") == refusal(
      "can't apply package 2: it's an update, and a new copy has to start from a full one"
    )
    expect run_command("list copy") == refusal("there's no copy in copy")
    for number in 1..=2 { expect deliver("ann", number, "copy").exit_code == 0 }

    before = read_file("copy/documents")
    expect deliver("bo", 1, "copy") == refusal("can't apply package 1: it's for another customer")
    expect deliver("ann", 1, "copy")
      == refusal("can't apply package 1: the copy already has a package at least as recent")
    expect deliver("ann", 3, "copy") == refusal(
      "can't apply package 3: it doesn't follow the copy's last package. Confirm that one, and cut another"
    )

    perform("confirm s ann 2")
    perform("cut s ann")
    perform("download s ann 4 -o package")
    corrupt("package")
    expect run_command("apply copy package") == damage("package", "its seal is broken")
    expect read_file("copy/documents") == before
    expect deliver("ann", 4, "copy").exit_code == 0
  })
}

test "a test store's later full copy doesn't replace the real one" with scenarios {
  (real, other) = each(("--name north", "--name test"), ("--name north", ""), ("", "--name test"))
  on_machine(() => {
    perform("init s {real}")
    append("2026-01-01", [license("acme", "high"), publish("a", "high", "Appeal allowed.")])
    for _ in 1..=5 { perform("cut s acme") }
    expect deliver("acme", 4, "copy").exit_code == 0
    before = read_file("copy/documents")

    perform("init t {other}")
    _ = output_of("append t -", "{license("acme", "high")}\n{publish("b", "high", "Only a test.")}")
    for _ in 1..=7 { perform("cut t acme") }
    perform("download t acme 7 -o stray")
    expect run_command("apply copy stray")
      == refusal("can't apply package 7: it's from another store")
    expect read_file("copy/documents") == before
    expect deliver("acme", 5, "copy").exit_code == 0
  })
}

test "a copy that's behind the last confirmation is told what will work" with scenarios {
  with_store(two_courts, () => {
    confirm_first_package()
    expect deliver("ann", 1, "copy").exit_code == 0
    for command in ["cut s ann", "confirm s ann 2", "cut s ann", "cut s ann --full"] {
      perform(command)
    }

    expect run_command("confirm s ann 1").exit_code == 1
    expect deliver("ann", 3, "copy") == refusal(
      "can't apply package 3: it follows a package that the copy hasn't had. Apply that one first, or cut a full copy"
    )

    numbers: List<Int> = each([2, 3], [4])
    for number in numbers { expect deliver("ann", number, "copy").exit_code == 0 }
  })
}

// As when it's fetched or copied again to the same name.
test "a package that's overwritten while it's applied never leaves the wrong text" with scenarios {
  operation = each(1..=max_file_operations)
  with_store(two_courts, () => {
    append("2026-01-01", [publish("a", "high", "word ".repeat(20_000))])
    perform("cut s ann --at 2026-01-01")
    append("2026-01-02", [publish("b", "high", "***")])
    perform("cut s ann")
    perform("download s ann 2 -o package")
    unredacted = output_of("download s ann 1")

    outcome =
      run_interrupted("apply copy package", operation, _ => write_file("package", unredacted))
    if outcome.stdout.contains(`"number":2`) { expect output_of("show copy b") == "***" }
  })
}

fn header(number: Size, base: Base?, documents: Size, store: Name? = none) -> Header {
  Header { store, customer: "ann", number, cutoff: day(0), documents, base }
}

test "a well-sealed package that doesn't fit leaves the copy as it was"
    with Fs, Disk, FileInfo, FileControl = FakeDisk.new() {
  seal = forge([(:add(label("b")), [])], header(1, none, 1))
  _ = apply("copy", "p")
  before = io.read("copy/documents")

  misfits: List<(Size, Record)> = [
    (1, :add(label("b"))),
    (2, :replace(label("a"))),
    (1, :remove(Removal { id: "c" })),
    (3, :add(label("c"))),
  ]
  for (documents, record) in misfits {
    _ = forge([(record, [])], header(2, Base { number: 1, seal }, documents))
    expect apply("copy", "p") fails Damaged { file: "p", .. }
    expect io.read("copy/documents") == before
  }
}

const store_names: List<Name?> = [none, "north", "North", "north ", "null"]

test "another store's package is refused for that, whatever else is right or wrong with it"
    with Fs, Disk, FileInfo, FileControl = FakeDisk.new() {
  own = store_names[each(0..store_names.size)]
  other = store_names.filter(name => name != own)[each(0..store_names.size - 1)]
  seal = forge([(:add(label("b")), [])], header(2, none, 1, own))
  _ = apply("copy", "p")
  before = io.read("copy/documents")

  bases: List<Base?> = [
    none,
    Base { number: 2, seal },
    Base { number: 1, seal: "0" },
    Base { number: 3, seal: "0" },
  ]
  for base in bases {
    for customer in ["ann", "bo"] {
      for number in [1, 2, 4] {
        _ = forge([(:add(label("b")), [])], Header { ..header(number, base, 1, other), customer })
        expect apply("copy", "p") fails Refused {
          reason: "can't apply package {number}: it's from another store",
        }

        expect io.read("copy/documents") == before
      }
    }
  }

  _ = forge([(:add(label("c")), [])], header(5, Base { number: 2, seal }, 2, own))
  expect apply("copy", "p").store == own
}

test "a well-sealed file that isn't a package is refused"
    with Fs, Disk, FileInfo, FileControl = FakeDisk.new() {
  _ = forge([(:add(label("b")), [])], header(1, none, 1))
  _ = apply("copy", "p")
  before = io.read("copy/documents")

  line = json.encode(header(2, none, 0))
  contents = each(
    "",
    line,
    line.replace(`"format":1`, `"format":2`) + "\n",
    line + "\n\n",
    line + "\n" + `{"op":"rename","id":"b"}` + "\n",
  )
  _ = packages.save(here(), "p", add => add(contents))
  expect apply("copy", "p") fails Damaged { file: "p", .. }
  expect io.read("copy/documents") == before
}

test "a copy that has anything but additions is damaged"
    with Fs, Disk, FileInfo, FileControl = FakeDisk.new() {
  _ = forge([], header(1, none, 0))
  receipt = apply("copy", "p")
  _ = packages.save(here(), "copy/documents", add => {
    packages.write_line(receipt, add)
    packages.write_line(Record.remove(Removal { id: "a" }), add)
  })

  expect receipt_of("copy") fails Damaged { reason: "it isn't a full copy", .. }
}

test "a copy can be read from a disk that can't sync a folder"
    with Fs, Disk, FileInfo, FileControl = FakeDisk.new() {
  _ = forge([], header(1, none, 0))
  receipt = apply("copy", "p")
  Disk.sync_yielding.answer_next(:failed(:invalid))
  expect receipt_of("copy") == receipt
  expect Disk.sync_yielding.calls.last()?.result is some(:failed(:invalid))
}

// The tests of which files an erase deletes as leftovers, and which it leaves alone.
import io
import server/scenarios { count_files_containing, read_file, run_command, write_file }
import ./erase_scenes { erase, judgment_store, redact, redact_after_two_editions, revise }
import ./scenes { output_of, perform, publish, with_store, withdraw }

test "an erase destroys what an interrupted command left behind" with scenarios {
  set_time_limit(120s)
  command = each("cut s ann --at 2026-01-01", "erase s a --at 2026-01-01")
  with_store(judgment_store, () => {
    revise([withdraw("a")])
    simulate(() => { _ = run_command(command) })
    redact()
    expect erase("texts") == "1"
    expect count_files_containing("NAME") == 0
    perform("verify s")
  })
}

test "with nothing left to erase, it still removes uncommitted files, and no others"
    with scenarios {
  with_store(judgment_store, () => {
    redact_after_two_editions()
    expect erase("texts") == "2"
    for name in ["00000003", ".00000000.5bedc233e5926145.saving~"] {
      write_file("s/texts/{name}", "NAME")
      write_file("s/packages/{name}", "NAME")
    }

    write_file("s/texts/notes", "mine")
    expect erase("texts") == "0"
    expect count_files_containing("NAME") == 0
    expect read_file("s/texts/notes") == "mine"
    perform("verify s")
  })
}

test "an erase leaves my numbered files and folders alone" with scenarios {
  batch = publish("b", "high", "two")
  with_store(judgment_store, () => {
    redact()
    write_file("s/texts/2026", batch)
    for path in ["s/texts/20260102/notes", "s/packages/7/notes"] { write_file(path, "mine") }
    expect output_of("erase s fam --at 2026-01-02")
      == `{"id":"fam","texts":1,"recalled":[],"holders":[]}` + "\n"
    expect count_files_containing("NAME") == 0
    expect count_files_containing("mine") == 2
    expect output_of("append s s/texts/2026") == `{"appended":1,"unchanged":0}` + "\n"
  })
}

// The names that the store gives a file in texts/ or packages/, and what saving one can leave.
const own_names: List<Text> = [
  "00000003", "20270108", "100000000", ".00000000.5bedc233e5926145.saving~",
  ".00000003.5bedc133e5925f92-2.saving~",
]

fn are_digits(text: Str, digits: Str) -> Bool { text.bytes.all(byte => digits.has(byte)) }

// As NOTES.md gives it. It checks file_names.stet, so it mustn't call that.
fn is_spelled_as_own(name: Str) -> Bool {
  parts = name.split('.').list()
  if parts is ["", number, tag, "saving~"] {
    (hex, count) = tag.cut('-')
    return is_spelled_as_own(number)
      and hex.size == 16
      and are_digits(hex, "0123456789abcdef")
      and are_digits(count else "", "0123456789")
  }

  are_digits(name, "0123456789") and (name.size == 8 or (name.size > 8 and name[0] != '0'))
}

// Every name that's one character away from one of the store's, and some that other programs use.
fn near_misses() -> List<Text> {
  var names = Set<Text>()
  names.extend([
    "7", "+5", "2026", "notes", ".partial-tree-of-site", ".head.0a8f12cc5f9a0c03.saving~",
  ])
  for own in own_names {
    for at in 0..=own.size {
      rest = own[min(at + 1, own.size)..]
      for character in ["", "0", "+", "-", " ", ".", "A"] {
        names.extend([own[..at] + character + rest, own[..at] + character + own[at..]])
      }
    }
  }

  names.keys().filter(name => not is_spelled_as_own(name))
}

test "an erase deletes the leftovers that are spelled as the store's own, and no near miss"
    with scenarios {
  folder = each("s/texts", "s/packages")
  with_store(judgment_store, () => {
    redact_after_two_editions()
    mine = near_misses()
    for name in mine { write_file("{folder}/{name}", "mine") }
    for name in own_names { write_file("{folder}/{name}", "NAME") }
    expect erase("texts") == "2"
    expect count_files_containing("NAME") == 0
    expect mine.filter(name => read_file("{folder}/{name}") != "mine") == []
  })
}

test "a folder, whatever its name, is never removed and never stops an erase" with scenarios {
  // The first three are in the place of files that the erase would read, rewrite or delete.
  names: List<Text> = ["00000000", "00000001", "00000002", "2026", ".partial-tree-of-site"]
  name = (names + own_names)[each(0..names.size + own_names.size)]
  path: Path = if each(true, false) { "s/texts/{name}" } else { "s/packages/{name}" }
  is_empty = each(true, false)
  with_store(judgment_store, () => {
    redact_after_two_editions()
    io.remove(path)
    io.make_folders(path)
    if not is_empty { write_file("{path}/notes", "mine") }
    expect erase("texts") == "2"
    expect count_files_containing("NAME") == 0
    expect io.list_names(path).size == if is_empty { 0 } else { 1 }
  })
}

// These tests replace a store or a copy while the real main is changing it.
import file_details
import io
import sim
import server/scenarios { CommandResult, check_concurrent, run_command, start_command, write_file }
import ./delivery_scenes { Writer, start_second_delivery, two_courts }
import ./scenes { Setup, license, on_machine, output_of, perform, publish, with_store }

// Ann is its customer, and "a" its one document.
fn one_document(folder: Str, text: Str) -> Setup {
  Setup { folder, batch: [license("ann", "high"), publish("a", "high", text)] }
}

type Files = Map<Text, List<u8>>  // by their paths from some folder

fn files_in(folder: Str) -> Files {
  scenarios.main_host().edit_disk(disk => {
    var files: Files = Map()
    for path, contents in disk.files {
      if path.strip_prefix("{folder}/") is some(name) { files[name] = contents }
    }

    files
  })
}

fn put_files(folder: Path, files: Files) {
  io.make_folders(folder)
  for name, contents in files { write_file("{folder}/{name}", contents) }
}

// Appends "b" to the store in "s", and calls `meddle` while the batch is still coming.
fn append_slowly(meddle: fn()) -> CommandResult {
  appending = start_command("append s -")
  appending.type_text("{publish("b", "high", "two")}\n")
  scenarios.wait(1s)
  meddle()
  appending.close_input()
  exit_code = appending.wait_for_exit(1m) else panic("it ends when its input does")
  CommandResult { exit_code, stdout: appending.stdout(), stderr: appending.stderr() }
}

test "an append finishes in its own store when a backup is moved into its place" with scenarios {
  with_store(one_document("s", "one"), () => {
    one_document("backup", "an older one").make()
    backup = files_in("backup")
    outcome = append_slowly(() => {
      io.rename("s", "s.old")
      io.rename("backup", "s")
    })

    expect outcome.stdout == `{"appended":1,"unchanged":0}` + "\n"
    expect run_command("verify s.old").stdout == `{"entries":3,"texts":2,"packages":0}` + "\n"
    expect files_in("s") == backup
  })
}

// Starts a second delivery in another store, and puts that store and its copy in "backup" and
// "spare". Then it does so in "s" and "copy". Each has a leftover for an erase to delete.
fn make_folders_for_writers() {
  Setup { batch: two_courts.batch + [publish("e", "high", "only in the backup")] }.make()
  start_second_delivery()
  io.rename("s", "backup")
  io.rename("copy", "spare")

  two_courts.make()
  start_second_delivery()
  for store in ["s", "backup"] { write_file("{store}/texts/00000009", "left over") }
}

type Swap = moved | relinked | deleted

// A command has begun once it has had this many file operations to find its folder.
const operations_to_begin = 1

test "whenever its folder is replaced, a command finishes in its own or fails, and spares the other"
    with scenarios {
  set_time_limit(120s)

  // A download changes neither a store nor a copy.
  writers = Writer.all.filter(writer => writer is not :download)
  (writer, swap) = (writers[each(0..writers.size)], each(Swap.all))
  on_machine(() => {
    make_folders_for_writers()
    own = files_in(writer.folder)
    other = files_in(if writer.folder == "copy" { "spare" } else { "backup" })
    put_files("undisturbed", own)
    undisturbed = run_command(writer.arguments_in("undisturbed"))
    finished = files_in("undisturbed")
    expect undisturbed.exit_code == 0 and finished != own

    var operation = operations_to_begin
    loop {
      operation += 1
      put_files(if swap is :relinked { "live.old" } else { "live" }, own)
      if swap is :relinked { file_details.make_symlink("live.old", "live") }
      put_files("live.new", other)
      (outcome, swapped) = sim.pause_at_file_operation(
        operation,
        1m,
        () => run_command(writer.arguments_in("live")),
        _ => {
          match swap {
            :moved => io.rename("live", "live.old")
            :relinked => io.remove("live")
            :deleted => io.remove_tree("live")
          }

          io.rename("live.new", "live")
        },
      )

      if swapped is none { break }
      expect files_in("live") == other
      if outcome.exit_code == 0 {
        expect outcome == undisturbed
        expect swap is :deleted or files_in("live.old") == finished
      } else {
        expect (outcome.exit_code, outcome.stdout) == (3, "")
      }

      io.remove_tree("live")
      io.remove_tree("live.old")
    }

    expect operation > 10
  })
}

test "a link in a store is followed, unless it leads out" with scenarios {
  name = each("head", "segments", "texts", "packages")
  with_store(one_document("s", "NAME"), () => {
    perform("cut s ann")
    io.rename("s/{name}", "s/elsewhere")
    file_details.make_symlink("elsewhere", "s/{name}")
    _ = output_of("append s -", publish("a", "high", "redacted"))
    perform("cut s ann")
    perform("erase s a")
    expect output_of("verify s") == `{"entries":6,"texts":1,"packages":1}` + "\n"
    expect scenarios.count_files_containing("NAME") == 0
    expect file_details.link_target("s/{name}") == "elsewhere".bytes

    io.rename("s/elsewhere", "outside")
    file_details.make_symlink("../outside", "s/elsewhere")
    expect run_command("verify s").exit_code == 3
  })
}

test "an append stops when a backup's files are copied over its store" with scenarios {
  with_store(one_document("s", "one"), () => {
    one_document("backup", "an older one").make()
    _ = output_of("append backup -", publish("c", "high", "six"))
    backup = files_in("backup")
    expect append_slowly(() => put_files("s", backup)) == CommandResult {
      exit_code: 3,
      stderr: "deliveries: s/head: it has changed since it was read\n",
    }

    expect files_in("s") == backup
  })
}

test "an apply that began with no folder leaves alone a copy that's moved there" with scenarios {
  on_machine(() => {
    make_folders_for_writers()
    spare = files_in("spare")
    (outcome, _) = sim.pause_at_file_operation(
      operations_to_begin + 1,
      1m,
      () => run_command("apply new third"),
      _ => io.rename("spare", "new"),
    )
    expect files_in("new") == spare
    expect (outcome.exit_code, outcome.stdout) == (3, "")
  })
}

test "two runs can apply the same package to a new folder at once" with scenarios {
  on_machine(() => {
    make_folders_for_writers()
    check_concurrent("apply new third", "apply new third", reads: ["receipt new", "show new b"])
  })
}

// These tests replace a store or a copy while the real main is changing it.
import io
import server/scenarios { run_command, start_command }
import ./main
import ./scenes { license, output_of, perform, publish }

// Ann is its customer, and "a" its one document.
fn make_store(folder: Str, text: Str) {
  perform("init {folder} --segment-size 2")
  lines = [license("ann", "high"), publish("a", "high", text)]
  _ = output_of("append {folder} - --at 2026-01-01", lines.join("\n"))
}

// The files below a folder, by their names in it.
fn files_in(folder: Str) -> Map<Text, List<u8>> {
  scenarios.main_host().edit_disk(disk => {
    var files = Map<Text, List<u8>>()
    for path, contents in disk.files {
      if path.strip_prefix("{folder}/") is some(name) { files[name] = contents }
    }

    files
  })
}

// Appends "b" to the store in "s", and calls `meddle` while the batch is still coming.
fn append_slowly(meddle: fn()) -> scenarios.CommandResult {
  appending = start_command("append s -")
  appending.type_text("{publish("b", "high", "two")}\n")
  scenarios.wait(1s)
  meddle()
  appending.close_input()
  exit_code = appending.wait_for_exit(1m) else panic("it ends when its input does")
  scenarios.CommandResult { exit_code, stdout: appending.stdout(), stderr: appending.stderr() }
}

test "an append finishes in its own store when a backup is moved into its place" with scenarios {
  scenarios.run(main.main, autostart: false, () => {
    make_store("s", "one")
    make_store("backup", "an older one")
    backup = files_in("backup")
    outcome = append_slowly(() => {
      io.rename("s", "s.old")
      io.rename("backup", "s")
    })

    expect outcome.stdout == `{"appended":1,"unchanged":0}` + "\n"
    expect run_command("verify s.old").stdout == `{"entries":3,"texts":2,"packages":0}` + "\n"
    expect files_in("s") == backup
  })
}

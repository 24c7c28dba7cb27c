// These tests kill commands, cut the power, fail the disk, run commands at once and damage files
// under them.
import server/scenarios {
  check_all_or_nothing, check_concurrent, read_file, read_file_bytes, run_command, write_file,
}
import ./delivery_scenes { Writer, start_second_delivery, two_courts }
import ./scenes { max_file_operations, run_interrupted, with_store }

const state: List<Text> = [
  "log s", "status s", "verify s", "download s ann 4", "receipt copy", "list copy", "log new",
]

test "a kill, a power cut or a failing disk leaves a command done or not done" with scenarios {
  set_time_limit(120s)
  writer = each(Writer.all)
  with_store(two_courts, () => {
    start_second_delivery()
    check_all_or_nothing(writer.arguments(), reads: state)
  })
}

test "two commands at once act as if one ran after the other" with scenarios {
  set_time_limit(120s)
  (first, second) = (each(Writer.all), each(Writer.all))
  with_store(two_courts, () => {
    start_second_delivery()
    check_concurrent(first.arguments(), second.arguments(), reads: state)
  })
}

test "a power cut undoes nothing that has been printed, however the last command ended"
    with scenarios {
  set_time_limit(120s)
  (writer, reader) = each(
    (Writer.append, "log s"),
    (Writer.append, "verify s"),
    (Writer.cut, "download s ann 4"),
    (Writer.confirm, "status s"),
    (Writer.apply_update, "receipt copy"),
    (Writer.apply_update, "list copy"),
    (Writer.apply_full, "show copy a"),
  )
  with_store(two_courts, () => {
    start_second_delivery()
    simulate(() => { _ = run_command(writer.arguments()) })
    printed = run_command(reader)
    scenarios.power_loss()
    expect run_command(reader) == printed
  })
}

// Each command that passes on what it reads, with a file that it reads and a word from that file.
table Reading   | arguments: Str              | file: Str             | word: Str {
  log           | "log s"                     | "s/segments/00000000" | "ann"
  status        | "status s"                  | "s/head"              | "ann"
  cut           | "cut s ann --full"          | "s/texts/00000000"    | "two"
  download      | "download s ann 3"          | "s/packages/00000002" | "two"
  download_to   | "download s ann 3 -o again" | "s/packages/00000002" | "two"
  apply_package | "apply copy third"          | "third"               | "two"
  apply_to_copy | "apply copy second"         | "copy/documents"      | "two"
  receipt       | "receipt copy"              | "copy/documents"      | "ann"
  list          | "list copy"                 | "copy/documents"      | "tax"
  show          | "show copy b"               | "copy/documents"      | "two"
}

test "damage is never printed or saved, whenever in a command it strikes" with scenarios {
  set_time_limit(120s)
  (reading, operation) = (each(Reading.all), each(1..=max_file_operations))
  blot = "###"
  with_store(two_courts, () => {
    start_second_delivery()
    outcome = run_interrupted(reading.arguments, operation, _ => {
      contents = read_file_bytes(reading.file) else panic("the table names a file that exists")
      write_file(reading.file, contents.replace(reading.word, blot))
    })

    if operation == 1 or outcome.exit_code != 0 {
      expect outcome.exit_code == 3
      expect outcome.stderr.starts_with("deliveries: {reading.file} is damaged: ")
        or (reading is :apply_to_copy
          and outcome.stderr == "deliveries: copy/documents: it has changed since it was read\n")
    }

    expect not outcome.stdout.contains(blot)
    expect not (read_file("again") else "").contains(blot)
    for later in ["show copy b", "download s ann 4"] {
      expect not run_command(later).stdout.contains(blot)
    }
  })
}

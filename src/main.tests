// These tests run the real main on a simulated machine.
import server/scenarios {
  check_all_or_nothing, check_concurrent, read_file, read_file_bytes, run_command, write_file,
}
import ./delivery_scenes { confirm_first_package, two_courts }
import ./scenes {
  Setup, append, classify, deliver, license, max_file_operations, on_machine, output_of, perform,
  publish, refusal, run_interrupted, with_store, withdraw,
}

test "time can't run backward or ahead of the clock" with scenarios {
  with_store(Setup {}, () => {
    append("2026-01-02", [license("ann", "high")])
    expect run_command("append s - --at 2026-01-01") == refusal(
      "2026-01-01T00:00:00Z is before the history's latest entry, at 2026-01-02T00:00:00Z"
    )
    expect run_command("append s - --at 2027-03-02")
      == refusal("2027-03-02T00:00:00Z is in the future")
  })
}

// Every command that writes, on a store and a copy that are both in the middle of a delivery.
// erasing.tests does the same for `erase`.
table Writer   | arguments: Str {
  append       | "append s batch --at 2026-02-01"
  cut          | "cut s ann --at 2026-02-01"
  confirm      | "confirm s ann 2 --at 2026-02-01"
  download     | "download s ann 2 -o again"
  apply_update | "apply copy second"
  apply_full   | "apply copy third"
}

const state: List<Text> = [
  "log s", "status s", "verify s", "download s ann 4", "receipt copy", "list copy",
]

fn start_second_delivery() {
  confirm_first_package()
  expect deliver("ann", 1, "copy").exit_code == 0
  append("2026-01-03", [withdraw("a")])
  perform("cut s ann --at 2026-01-03")
  perform("cut s ann --at 2026-01-03 --full")
  perform("download s ann 2 -o second")
  perform("download s ann 3 -o third")
  write_file(
    "batch",
    [publish("d", "high", "ten"), classify("c", "high"), license("bo", "high")].join("\n"),
  )
}

test "a kill, a power cut or a failing disk leaves a command done or not done" with scenarios {
  set_time_limit(120s)
  writer = each(Writer.all)
  with_store(two_courts, () => {
    start_second_delivery()
    check_all_or_nothing(writer.arguments, reads: state)
  })
}

test "a store is made whole or not at all" with scenarios {
  on_machine(() => check_all_or_nothing("init s", reads: ["log s"]))
}

test "two commands at once act as if one ran after the other" with scenarios {
  set_time_limit(120s)
  (first, second) = (each(Writer.all), each(Writer.all))
  with_store(two_courts, () => {
    start_second_delivery()
    check_concurrent(first.arguments, second.arguments, reads: state)
  })
}

test "a power cut undoes nothing that has been printed, however the last command ended"
    with scenarios {
  set_time_limit(120s)
  (writer, reader) = each(
    (Writer.append, "log s"),
    (Writer.append, "verify s"),
    (Writer.cut, "download s ann 4"),
    (Writer.confirm, "status s"),
    (Writer.apply_update, "receipt copy"),
    (Writer.apply_update, "list copy"),
    (Writer.apply_full, "show copy a"),
  )
  with_store(two_courts, () => {
    start_second_delivery()
    simulate(() => { _ = run_command(writer.arguments) })
    printed = run_command(reader)
    scenarios.power_loss()
    expect run_command(reader) == printed
  })
}

// Each command that passes on what it reads, with a file that it reads and a word from that file.
table Reading   | arguments: Str              | file: Str             | word: Str {
  log           | "log s"                     | "s/segments/00000000" | "ann"
  status        | "status s"                  | "s/head"              | "ann"
  cut           | "cut s ann --full"          | "s/texts/00000000"    | "two"
  download      | "download s ann 3"          | "s/packages/00000002" | "two"
  download_to   | "download s ann 3 -o again" | "s/packages/00000002" | "two"
  apply_package | "apply copy third"          | "third"               | "two"
  apply_to_copy | "apply copy second"         | "copy/documents"      | "two"
  receipt       | "receipt copy"              | "copy/documents"      | "ann"
  list          | "list copy"                 | "copy/documents"      | "tax"
  show          | "show copy b"               | "copy/documents"      | "two"
}

test "damage is never printed or saved, whenever in a command it strikes" with scenarios {
  set_time_limit(120s)
  (reading, operation) = (each(Reading.all), each(1..=max_file_operations))
  blot = "###"
  with_store(two_courts, () => {
    start_second_delivery()
    outcome = run_interrupted(reading.arguments, operation, _ => {
      contents = read_file_bytes(reading.file) else panic("the table names a file that exists")
      write_file(reading.file, contents.replace(reading.word, blot))
    })

    if operation == 1 or outcome.exit_code != 0 {
      expect outcome.exit_code == 3
      expect outcome.stderr.starts_with("deliveries: {reading.file} is damaged: ")
        or (reading is :apply_to_copy
          and outcome.stderr == "deliveries: copy/documents: it has changed since it was read\n")
    }

    expect not outcome.stdout.contains(blot)
    expect not (read_file("again") else "").contains(blot)
    for later in ["show copy b", "download s ann 4"] {
      expect not run_command(later).stdout.contains(blot)
    }
  })
}

test "one update carries a correction, a withdrawal, a new classification and a new license"
    with scenarios {
  on_machine(() => {
    expect output_of("init s --segment-size 2") == ""

    first_batch = [
      `{"op":"publish","id":"uksc-1","court":"UKSC","subjects":["tax"],"decided":"2025-11-20","text":"Appeal alowed.\n"}`,
      `{"op":"publish","id":"uksc-2","court":"UKSC","subjects":["land"],"decided":"2025-11-21","text":"The lease stands.\n"}`,
      `{"op":"publish","id":"ewfc-1","court":"EWFC","subjects":["family"],"decided":"2025-12-01","text":"Order made.\n"}`,
      `{"op":"publish","id":"ewfc-2","court":"EWFC","subjects":["family"],"decided":"2025-12-02","text":"Order refused.\n"}`,
      `{"op":"publish","id":"ewca-7","court":"EWCA","subjects":["tax"],"decided":"2025-12-18","text":"Appeal dismissed.\n"}`,
      `{"op":"publish","id":"ewca-8","court":"EWCA","subjects":["trusts","costs"],"decided":"2025-12-19","text":"The trustee pays.\n"}`,
      `{"op":"publish","id":"uksc-3","court":"UKSC","subjects":["tax"],"decided":"2025-12-20","text":"The assessment is set aside, with costs here and below. The case goes back to the tribunal, which is to hear it afresh.\n"}`,
      `{"op":"license","customer":"acme","grants":[{"courts":["UKSC","UKPC"],"subjects":["tax","land","trusts"]},{"courts":["EWCA","EWHC"],"subjects":["tax","trusts"],"from":"2025-01-01","to":"2025-12-18"}]}`,
    ]
    expect output_of("append s - --at 2026-01-01", first_batch.join("\n")).lines()
      == [`{"appended":8,"unchanged":0,"new_customers":["acme"]}`]
    expect output_of("cut s acme --at 2026-01-02").lines() == [
      `{"customer":"acme","number":1,"kind":"full","added":4,"replaced":0,"removed":0,"segments_read":4,"segments":5,"seal":"c57f857bbf50d9fa21c68e07fc2d396887a29402320cf4025459a9ac2f0f6c30"}`,
    ]
    expect output_of("confirm s acme 1 --at 2026-01-03") == ""

    second_batch = [
      `{"op":"classify","id":"uksc-2","court":"UKSC","subjects":["family"],"decided":"2025-11-21"}`,
      `{"op":"publish","id":"uksc-1","court":"UKSC","subjects":["tax"],"decided":"2025-11-20","text":"Appeal allowed.\n"}`,
      `{"op":"withdraw","id":"ewca-7"}`,
      `{"op":"license","customer":"acme","grants":[{"courts":["UKSC","UKPC"],"subjects":["tax","land","trusts"]},{"courts":["EWCA","EWHC"],"subjects":["tax","trusts"],"from":"2025-01-01","to":"2025-12-31"}]}`,
    ]
    expect output_of("append s - --at 2026-01-04", second_batch.join("\n")).lines()
      == [`{"appended":4,"unchanged":0}`]
    expect output_of("cut s acme --at 2026-01-05").lines() == [
      `{"customer":"acme","number":2,"kind":"update","added":1,"replaced":1,"removed":2,"segments_read":4,"segments":8,"seal":"291b77e838b001495670a3770e188968e165f45788de7d4849ff18aade13e833"}`,
    ]
    expect output_of("download s acme 2").lines() == [
      `{"format":1,"customer":"acme","number":2,"cutoff":"2026-01-05T00:00:00Z","documents":3,"base":{"number":1,"seal":"c57f857bbf50d9fa21c68e07fc2d396887a29402320cf4025459a9ac2f0f6c30"}}`,
      `{"op":"remove","id":"ewca-7"}`,
      `{"op":"add","id":"ewca-8","court":"EWCA","subjects":["costs","trusts"],"decided":"2025-12-19","size":18}`,
      `The trustee pays.`,
      "",
      `{"op":"replace","id":"uksc-1","court":"UKSC","subjects":["tax"],"decided":"2025-11-20","size":16}`,
      `Appeal allowed.`,
      "",
      `{"op":"remove","id":"uksc-2"}`,
      `{"seal":"291b77e838b001495670a3770e188968e165f45788de7d4849ff18aade13e833"}`,
    ]
    expect output_of("log s").lines() == [
      `{"event":"published","position":0,"at":"2026-01-01T00:00:00Z","id":"uksc-1","court":"UKSC","subjects":["tax"],"decided":"2025-11-20","size":15}`,
      `{"event":"published","position":1,"at":"2026-01-01T00:00:00Z","id":"uksc-2","court":"UKSC","subjects":["land"],"decided":"2025-11-21","size":18}`,
      `{"event":"published","position":2,"at":"2026-01-01T00:00:00Z","id":"ewfc-1","court":"EWFC","subjects":["family"],"decided":"2025-12-01","size":12}`,
      `{"event":"published","position":3,"at":"2026-01-01T00:00:00Z","id":"ewfc-2","court":"EWFC","subjects":["family"],"decided":"2025-12-02","size":15}`,
      `{"event":"published","position":4,"at":"2026-01-01T00:00:00Z","id":"ewca-7","court":"EWCA","subjects":["tax"],"decided":"2025-12-18","size":18}`,
      `{"event":"published","position":5,"at":"2026-01-01T00:00:00Z","id":"ewca-8","court":"EWCA","subjects":["costs","trusts"],"decided":"2025-12-19","size":18}`,
      `{"event":"published","position":6,"at":"2026-01-01T00:00:00Z","id":"uksc-3","court":"UKSC","subjects":["tax"],"decided":"2025-12-20","size":120}`,
      `{"event":"licensed","position":7,"at":"2026-01-01T00:00:00Z","customer":"acme","grants":[{"courts":["UKSC","UKPC"],"subjects":["tax","land","trusts"],"delay_days":0},{"courts":["EWCA","EWHC"],"subjects":["tax","trusts"],"from":"2025-01-01","to":"2025-12-18","delay_days":0}]}`,
      `{"event":"sealed","position":8,"at":"2026-01-02T00:00:00Z","customer":"acme","number":1,"seal":"c57f857bbf50d9fa21c68e07fc2d396887a29402320cf4025459a9ac2f0f6c30"}`,
      `{"event":"confirmed","position":9,"at":"2026-01-03T00:00:00Z","customer":"acme","number":1,"seal":"c57f857bbf50d9fa21c68e07fc2d396887a29402320cf4025459a9ac2f0f6c30"}`,
      `{"event":"revised","position":10,"at":"2026-01-04T00:00:00Z","id":"uksc-2","court":"UKSC","subjects":["family"],"decided":"2025-11-21","size":18}`,
      `{"event":"revised","position":11,"at":"2026-01-04T00:00:00Z","id":"uksc-1","court":"UKSC","subjects":["tax"],"decided":"2025-11-20","size":16}`,
      `{"event":"withdrawn","position":12,"at":"2026-01-04T00:00:00Z","id":"ewca-7"}`,
      `{"event":"licensed","position":13,"at":"2026-01-04T00:00:00Z","customer":"acme","grants":[{"courts":["UKSC","UKPC"],"subjects":["tax","land","trusts"],"delay_days":0},{"courts":["EWCA","EWHC"],"subjects":["tax","trusts"],"from":"2025-01-01","to":"2025-12-31","delay_days":0}]}`,
      `{"event":"sealed","position":14,"at":"2026-01-05T00:00:00Z","customer":"acme","number":2,"seal":"291b77e838b001495670a3770e188968e165f45788de7d4849ff18aade13e833"}`,
    ]
  })
}

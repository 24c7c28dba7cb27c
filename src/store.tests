// The tests of `init` and `log`, and of a store that's damaged or restored.
import server/scenarios { read_file_bytes, run_command, write_file }
import ./delivery_scenes { confirm_first_package, two_courts }
import ./scenes {
  Setup, append, corrupt, cut, damage, deliver, license, on_machine, output_of, perform, publish,
  refusal, with_store, withdraw,
}

test "a store is never made over another, or by accident" with scenarios {
  with_store(Setup {}, () => {
    expect run_command("init s") == refusal("s isn't empty")
    expect run_command(each("log typo", "append typo -")) == refusal("there's no store in typo")
  })
}

test "an empty name is a wrong command line, and makes no store" with scenarios {
  on_machine(() => {
    expect run_command("init s --name ''").exit_code == 2
    expect run_command("log s") == refusal("there's no store in s")
  })
}

test "a store's name is for good, and is in its packages and their receipts" with scenarios {
  seal = "c47c8dd1c02d00434c45dc7bc4765f083627801d15668a5bcb6ad09b0e0ca9a6"
  on_machine(() => {
    perform("init s --name north")
    expect run_command("init s --name south") == refusal("s isn't empty")
    append("2026-01-01", [
      publish("uksc-1", "UKSC", "Appeal allowed.\n").replace("2020-05-01", "2025-11-20"),
      license("acme", "UKSC"),
    ])
    expect output_of("cut s acme --at 2026-01-02")
      == `{"customer":"acme","number":1,"kind":"full","added":1,"replaced":0,"removed":0,"segments_read":1,"segments":1,"seal":"`
        + "{seal}\"}\n"
    expect output_of("download s acme 1").lines()[0]
      == `{"format":1,"store":"north","customer":"acme","number":1,"cutoff":"2026-01-02T00:00:00Z","documents":1}`

    receipt = `{"store":"north","customer":"acme","number":1,"cutoff":"2026-01-02T00:00:00Z","documents":1,"seal":"`
      + "{seal}\"}\n"
    expect deliver("acme", 1, "copy") == scenarios.CommandResult { exit_code: 0, stdout: receipt }
    expect output_of("receipt copy") == receipt
  })
}

test "the history reads back in order, across segments" with scenarios {
  with_store(Setup {}, () => {
    append("2026-01-01", [license("ann", "high"), "", license("bo", "low", 30)])
    ended = `{"op":"license","customer":"ann","grants":[]}`
    expect output_of("append s -", "{ended}\n{ended}\n") == `{"appended":1,"unchanged":1}` + "\n"
    expect output_of("log s").lines() == [
      `{"event":"licensed","position":0,"at":"2026-01-01T00:00:00Z","customer":"ann","grants":[{"courts":["high"],"subjects":"all","delay_days":0}]}`,
      `{"event":"licensed","position":1,"at":"2026-01-01T00:00:00Z","customer":"bo","grants":[{"courts":["low"],"subjects":"all","delay_days":30}]}`,
      `{"event":"licensed","position":2,"at":"2027-03-01T09:00:00Z","customer":"ann","grants":[]}`,
    ]
  })
}

test "a damaged head or segment is reported" with scenarios {
  file = each("s/head", "s/segments/00000000")
  with_store(Setup {}, () => {
    append("2026-01-01", [license("ann", "high"), license("bo", "low")])
    corrupt(file)
    expect run_command("log s") == damage(file, "its checksum is wrong")
  })
}

test "after a store is restored, a new full copy in a new folder gets a customer going"
    with scenarios {
  with_store(two_courts, () => {
    confirm_first_package()
    backup = read_file_bytes("s/head") else panic("a store has a head")
    append("2026-01-03", [withdraw("a")])
    expect cut("ann --full") == "full +2 ~0 -0"
    expect deliver("ann", 2, "copy").exit_code == 0

    write_file("s/head", backup)
    perform("verify s")
    expect cut("ann --full") == "full +3 ~0 -0"
    expect deliver("ann", 2, "copy").exit_code == 1
    expect deliver("ann", 2, "new").exit_code == 0
    perform("confirm s ann 2")
    expect cut("ann") == "update +0 ~0 -0"
    expect deliver("ann", 3, "new").exit_code == 0
    expect output_of("show new a") == "one"
  })
}

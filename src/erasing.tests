// The tests of which texts an erase destroys and which packages it recalls. Holders are in
// erasures.tests, and leftovers in leftovers.tests.
import server/scenarios {
  check_all_or_nothing, check_concurrent, count_files_containing, read_file, remove_file,
  run_command, write_file,
}
import ./erase_scenes {
  confirm, erase, judgment_store, recalled, redact, redact_after_empty_update,
  redact_after_two_editions, revise, seal,
}
import ./scenes {
  append, classify, damage, deliver, lifted, on_machine, output_of, perform, publish, refusal,
  with_store, withdraw,
}

test "an erase destroys a document's old texts, and is one entry of the history" with scenarios {
  with_store(judgment_store, () => {
    revise([classify("fam", "low"), publish("fam", "low", "NAME, aged 9")])
    revise([publish("fam", "high", "NAME")])
    redact()
    before = output_of("log s")
    expect output_of("erase s fam --at 2026-01-04")
      == `{"id":"fam","texts":2,"recalled":[],"holders":[]}` + "\n"
    expect count_files_containing("NAME") == 0
    expect output_of("log s").strip_prefix(before)
      == `{"event":"erased","position":9,"at":"2026-01-04T00:00:00Z","id":"fam","texts":2,"recalled":[]}`
        + "\n"
    expect output_of("verify s") == `{"entries":10,"texts":3,"packages":0}` + "\n"
  })
}

test "the current text's bytes stay, until the document is withdrawn" with scenarios {
  with_store(judgment_store, () => {
    revise([publish("fam", "high", ""), publish("fam", "high", "NAME")])
    expect erase("texts") == "1"
    expect output_of("verify s").contains(`"texts":4`)

    revise([withdraw("fam")])
    expect erase("texts") == "1"
    expect count_files_containing("NAME") == 0
    expect output_of("verify s").contains(`"texts":2`)
  })
}

test "another document keeps the same text" with scenarios {
  with_store(judgment_store, () => {
    revise([publish("twin", "high", "NAME"), withdraw("fam")])
    expect erase("texts") == "1"
    perform("cut s ann")
    expect deliver("ann", 1, "copy").exit_code == 0
    expect output_of("show copy twin") == "NAME"
  })
}

test "a long text is destroyed from its first byte to its last, and no further" with scenarios {
  (before, doomed, after) = ("x".repeat(70_001), "NAME".repeat(100_000), "y".repeat(70_001))
  with_store(judgment_store, () => {
    revise([
      publish("a", "high", before),
      publish("fam", "high", doomed),
      publish("fam", "high", after),
    ])
    expect erase("texts") == "2"
    expect read_file("s/texts/00000001") == before + "\u{0}".repeat(doomed.size) + after
  })
}

test "with nothing left to erase, nothing is recorded" with scenarios {
  with_store(judgment_store, () => {
    expect erase("texts") == "0"
    redact()
    perform("erase s fam")
    expect erase("texts") == "0"
    expect output_of("log s").count(`"event":"erased"`) == 1
  })
}

test "erases that are refused" with scenarios {
  (arguments, reason) = each(
    ("Fam", `there has never been a document "Fam"`),
    ("fam --at 2030-01-01", "2030-01-01T00:00:00Z is in the future"),
    (
      "fam --at 2025-12-31",
      "2025-12-31T00:00:00Z is before the history's latest entry, at 2026-01-01T00:00:00Z",
    ),
  )
  with_store(judgment_store, () => {
    redact()
    before = output_of("verify s")
    expect run_command("erase s {arguments}") == refusal(reason)
    expect output_of("verify s") == before
  })
}

test "an erase neither hides the damage to a file of texts nor is stopped by it" with scenarios {
  file = "s/texts/00000000"
  with_store(judgment_store, () => {
    redact()
    write_file(file, "oneNA")
    expect erase("texts") == "1"
    expect read_file(file) == "one\u{0}\u{0}"
    expect run_command("verify s") == damage(file, "it ends too soon")

    remove_file(file)
    expect erase("texts") == "0"
    expect run_command("verify s").stderr == "deliveries: {file}: no such file or folder\n"
  })
}

test "just the packages that carry an erased text are recalled, in the order they were cut"
    with scenarios {
  with_store(judgment_store, () => {
    seal("ann", "full +3 ~0 -0")
    seal("bo", "full +3 ~0 -0")
    confirm("ann 1")
    seal("ann", "update +0 ~0 -0")
    seal("ann --full", "full +3 ~0 -0")
    revise([classify("fam", "high").replace("tax", "family")])
    seal("ann", "update +0 ~1 -0")
    revise([classify("fam", "low")])
    seal("ann", "update +0 ~0 -1")
    redact()
    seal("ann", "update +0 ~1 -0")
    spared = [2, 5, 6].map(number => output_of("download s ann {number}"))

    expect recalled() == ["ann 1", "bo 1", "ann 3", "ann 4"]
    expect count_files_containing("NAME") == 0
    expect [2, 5, 6].map(number => output_of("download s ann {number}")) == spared
    expect output_of("verify s").contains(`"texts":3,"packages":3`)
  })
}

test "a recalled package is refused for good, but can be confirmed and updated from"
    with scenarios {
  with_store(judgment_store, () => {
    seal("ann", "full +3 ~0 -0")
    expect deliver("ann", 1, "copy").exit_code == 0
    redact()
    expect recalled() == ["ann 1"]
    confirm("ann 1")
    seal("ann", "update +0 ~1 -0")
    expect deliver("ann", 2, "copy").exit_code == 0
    expect output_of("show copy fam") == "The child"

    // The order is lifted.
    confirm("ann 2")
    revise([lifted(publish("fam", "high", "NAME"))])
    seal("ann", "update +0 ~1 -0")
    expect recalled() == ["ann 2"]
    expect deliver("ann", 3, "copy").exit_code == 0
    expect output_of("show copy fam") == "NAME"
    expect run_command("download s ann 1 {each("", "-o out")}")
      == refusal(`package 1 of "ann" has been recalled`)
    expect read_file("out") is none
  })
}

test "a package that was recalled for one document isn't recalled again for another"
    with scenarios {
  with_store(judgment_store, () => {
    seal("ann", "full +3 ~0 -0")
    package = output_of("download s ann 1")
    revise([withdraw("a"), withdraw("fam")])
    perform("erase s a --at 2026-01-01")
    write_file("s/packages/00000000", package)  // as if that erase had been interrupted
    expect recalled() == []
    expect count_files_containing("NAME") == 0
  })
}

const update_file = "s/packages/00000001"

type Loss =
  | removed
  | emptied
  | cut_short
  | zeroed
  | not_text
  | misspelled
  | swapped
  | renumbered
  | misaddressed

test "an erase recalls a package if it can't tell what that carries" with scenarios {
  with_store(judgment_store, () => {
    redact_after_empty_update()
    update = output_of("download s ann 2")
    match each(Loss.all) {
      :removed => remove_file(update_file)
      :emptied => write_file(update_file, "")
      :cut_short => write_file(update_file, update.first_bytes(100))
      :zeroed => write_file(update_file, List.filled(100_000, u8(0)))
      :not_text => write_file(update_file, List.filled(update.size, u8(255)))
      :misspelled => write_file(update_file, update.replace("base", "case"))
      :swapped => write_file(update_file, output_of("download s ann 1"))
      :renumbered => write_file(update_file, update.replace(`"number":2`, `"number":3`))
      :misaddressed => write_file(update_file, update.replace("ann", "bo"))
    }

    expect recalled() == ["ann 1", "ann 2"]
    expect count_files_containing("NAME") == 0
    expect scenarios.read_file_bytes(update_file) is none
    expect output_of("verify s") == `{"entries":10,"texts":3,"packages":0}` + "\n"

    write_file(update_file, update)
    expect run_command("download s ann 2") == refusal(`package 2 of "ann" has been recalled`)
  })
}

test "a lost package isn't recalled if the history shows that it has no erased text"
    with scenarios {
  with_store(judgment_store, () => {
    redact_after_empty_update()
    seal("ann", "update +0 ~1 -0")
    for number in 0..3 { remove_file("s/packages/{number.zero_pad(8)}") }
    expect recalled() == ["ann 1", "ann 2"]
    expect count_files_containing("NAME") == 0
  })
}

test "an update isn't recalled for damage that comes after its header" with scenarios {
  with_store(judgment_store, () => {
    redact_after_empty_update()
    write_file(update_file, "{output_of("download s ann 2").lines()[0]}\n###")
    expect recalled() == ["ann 1"]
  })
}

test "an erase does nothing if a header that it needs is there but can't be read" with scenarios {
  with_store(judgment_store, () => {
    redact_after_empty_update()
    before = output_of("verify s")
    scenarios.main_host().edit_disk(disk => { disk.denied = [update_file] })
    expect run_command("erase s fam") == scenarios.CommandResult {
      exit_code: 3,
      stderr: "deliveries: {update_file}: access is denied\n",
    }

    scenarios.main_host().edit_disk(disk => { disk.denied = [] })
    expect output_of("verify s") == before
    expect recalled() == ["ann 1"]
  })
}

test "a copy that's restored to a recalled package is updated from it" with scenarios {
  with_store(judgment_store, () => {
    redact_after_empty_update()
    expect deliver("ann", 1, "backup").exit_code == 0
    seal("ann", "update +0 ~1 -0")
    confirm("ann 3")
    expect recalled() == ["ann 1"]
    confirm("ann 1 --back")
    seal("ann", "update +0 ~1 -0")
    expect deliver("ann", 4, "backup").exit_code == 0
    expect output_of("show backup fam") == "The child"
    expect count_files_containing("NAME") == 0
    expect run_command("download s ann 1") == refusal(`package 1 of "ann" has been recalled`)
  })
}

test "an update that carries a text only because of going back is recalled too" with scenarios {
  with_store(judgment_store, () => {
    redact_after_empty_update()
    revise([publish("fam", "high", "NAME, aged 9")])
    seal("ann", "update +0 ~1 -0")
    confirm("ann 3")
    seal("ann", "update +0 ~0 -0")
    confirm("ann 2 --back")
    seal("ann", "update +0 ~1 -0")
    redact()
    expect recalled() == ["ann 1", "ann 3", "ann 5"]
    expect count_files_containing("NAME") == 0
  })
}

test "a court orders a child's name out of a judgment" with scenarios {
  judgment = `{"op":"publish","id":"fam-1","court":"EWFC","subjects":["family"],"decided":"2025-11-20","text":"The child FULL NAME lives with her aunt.\n"}`
  on_machine(() => {
    perform("init s --name north")
    append("2026-01-01", [
      judgment.replace("aunt", "ant"),
      judgment,
      `{"op":"publish","id":"uksc-1","court":"UKSC","subjects":["tax"],"decided":"2025-11-20","text":"Appeal allowed.\n"}`,
      `{"op":"license","customer":"zenith","grants":[{"courts":"all","subjects":"all"}]}`,
      `{"op":"license","customer":"acme","grants":[{"courts":"all","subjects":"all"}]}`,
    ])
    expect output_of("cut s acme --at 2026-01-02").lines() == [
      `{"customer":"acme","number":1,"kind":"full","added":2,"replaced":0,"removed":0,"segments_read":1,"segments":1,"seal":"17987f9d6841364d81c0558473f385a2211fc69ef742a69c423ab125a926bd45"}`,
    ]

    append("2026-01-03", [judgment.replace("FULL NAME", "A")])
    expect output_of("erase s fam-1 --at 2026-01-04").lines()
      == [`{"id":"fam-1","texts":2,"recalled":[{"customer":"acme","number":1}],"holders":["acme"]}`]
    expect count_files_containing("NAME") == 0
    expect run_command("download s acme 1") == refusal(`package 1 of "acme" has been recalled`)
    expect output_of("status s").lines() == [
      `{"customer":"zenith","packages":0,"confirmed":null,"grants":[{"courts":"all","subjects":"all","delay_days":0}]}`,
      `{"customer":"acme","packages":1,"confirmed":null,"grants":[{"courts":"all","subjects":"all","delay_days":0}],"holds_erased":["fam-1"]}`,
    ]
    expect output_of("log s").lines().last()
      == `{"event":"erased","position":7,"at":"2026-01-04T00:00:00Z","id":"fam-1","texts":2,"recalled":[{"customer":"acme","number":1}]}`
    expect output_of("verify s") == `{"entries":8,"texts":2,"packages":0}` + "\n"
  })
}

const state: List<Text> = [
  "log s", "status s", "verify s", "download s ann 1", "download s ann 2", "download s bo 1",
]

test "an interrupted erase has done nothing, or has recalled all of its packages" with scenarios {
  set_time_limit(120s)
  with_store(judgment_store, () => {
    redact_after_two_editions()
    check_all_or_nothing("erase s fam --at 2026-01-01", reads: state)
  })
}

test "an erase that has reported survives a power cut, however an earlier one ended"
    with scenarios {
  set_time_limit(120s)
  with_store(judgment_store, () => {
    redact_after_two_editions()
    outcome = simulate(() => run_command("erase s fam"))
    if outcome.stdout.is_empty() { perform("erase s fam") }
    expect count_files_containing("NAME") == 0
    scenarios.power_loss()
    expect count_files_containing("NAME") == 0
    expect output_of("verify s") == `{"entries":12,"texts":3,"packages":1}` + "\n"
  })
}

test "a command that runs during an erase answers as it would before or after" with scenarios {
  set_time_limit(120s)
  erasure = "erase s fam --at 2026-01-01"
  other = each(
    "verify s",
    "download s ann 1",
    "download s ann 2",
    "status s",
    "append s batch --at 2026-01-01",
    "append s export --at 2026-01-01",
    "cut s bo --at 2026-01-01",
    "confirm s bo 1 --at 2026-01-01",
    "erase s a --at 2026-01-01",
    erasure,
  )
  (first, second) = each((erasure, other), (other, erasure))
  with_store(judgment_store, () => {
    redact_after_two_editions()
    revise([withdraw("a")])
    write_file("batch", lifted(publish("fam", "high", "NAME")))
    write_file("export", publish("fam", "high", "NAME"))
    check_concurrent(first, second, reads: state)
  })
}

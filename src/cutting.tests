// The tests of `cut`.
import server/scenarios { remove_file, run_command, write_file }
import ./delivery_scenes { confirm_first_package, two_courts }
import ./scenes {
  append, classify, damage, license, output_of, perform, publish, refusal, with_store, withdraw,
}

test "a first package is a full copy of what's licensed, and nothing else" with scenarios {
  with_store(two_courts, () => {
    expect scenes.cut("ann --at 2026-01-02") == "full +2 ~0 -0"
    expect output_of("download s ann 1").lines() == [
      `{"format":1,"customer":"ann","number":1,"cutoff":"2026-01-02T00:00:00Z","documents":2}`,
      `{"op":"add","id":"a","court":"high","subjects":["tax"],"decided":"2020-05-01","size":3}`,
      `one`,
      `{"op":"add","id":"b","court":"high","subjects":["tax"],"decided":"2020-05-01","size":3}`,
      `two`,
      `{"seal":"bb52bb18738b5940b6816130a264ee105049ba62dc9db49c38c8db36e5ec2d8c"}`,
    ]
  })
}

test "an update has only the additions, replacements and removals" with scenarios {
  with_store(two_courts, () => {
    confirm_first_package()
    append("2026-01-02", [
      publish("a", "low", "secret"),
      publish("b", "high", "new"),
      classify("c", "high"),
    ])
    expect scenes.cut("ann") == "update +1 ~1 -1"
    lines = output_of("download s ann 2").lines().map(line => Text(line))
    expect lines[0].contains(`"documents":3,"base":{"number":1,"seal":"`)
    expect lines[1..lines.size - 1] == [
      `{"op":"remove","id":"a"}`,
      `{"op":"replace","id":"b","court":"high","subjects":["tax"],"decided":"2020-05-01","size":3}`,
      `new`,
      `{"op":"add","id":"c","court":"high","subjects":["tax"],"decided":"2020-05-01","size":3}`,
      `six`,
    ]
  })
}

test "an update starts from the last confirmed package, and not the last one cut" with scenarios {
  with_store(two_courts, () => {
    confirm_first_package()
    append("2026-01-03", [withdraw("a")])
    expect scenes.cut("ann --at 2026-01-03") == "update +0 ~0 -1"
    append("2026-01-04", [publish("d", "high", "ten")])
    expect scenes.cut("ann") == "update +1 ~0 -1"
    perform("confirm s ann 2")
    expect scenes.cut("ann") == "update +1 ~0 -0"
  })
}

test "a full copy is cut when it's smaller, or asked for" with scenarios {
  with_store(two_courts, () => {
    confirm_first_package()
    expect scenes.cut("ann --at 2026-01-02") == "update +0 ~0 -0"
    expect scenes.cut("ann --at 2026-01-02 --full") == "full +3 ~0 -0"
    append("2026-01-03", [license("ann", "low")])
    expect scenes.cut("ann") == "full +1 ~0 -0"
  })
}

// Only one document stays, so each byte of its text counts toward a full copy and not an update.
test "a full copy wins by one byte, and an update wins a tie" with scenarios {
  base_size = `,"base":{"number":1,"seal":""}`.size + 64
  removal_size = `{"op":"remove","id":"a"}`.size + 1
  label_size =
    `{"op":"add","id":"b","court":"high","subjects":["tax"],"decided":"2020-05-01","size":00}`.size
      + 2
  tie = base_size + removal_size - label_size
  (text_size, expected) = each((tie - 1, "full +1 ~0 -0"), (tie, "update +0 ~0 -1"))
  with_store(two_courts, () => {
    append("2026-01-01", [publish("b", "high", "x".repeat(text_size))])
    perform("cut s ann --at 2026-01-01")
    perform("confirm s ann 1 --at 2026-01-01")
    append("2026-01-01", [withdraw("a")])
    expect scenes.cut("ann") == expected
  })
}

test "a delay runs from publication, through a correction" with scenarios {
  with_store(two_courts, () => {
    confirm_first_package()
    append("2026-03-01", [license("ann", "high", 30), publish("d", "high", "ten")])
    append("2026-03-20", [publish("d", "high", "eleven")])
    expect scenes.cut("ann --at 2026-03-30T23:59:59Z") == "update +0 ~0 -0"
    perform("confirm s ann 2 --at 2026-03-31")
    expect scenes.cut("ann --at 2026-03-31") == "update +1 ~0 -0"
  })
}

test "a judgment is delayed if its placeholder is withdrawn first" with scenarios {
  with_store(two_courts, () => {
    confirm_first_package()
    append("2026-03-01", [license("ann", "high", 30), withdraw("a"), publish("a", "high", "ten")])
    expect scenes.cut("ann --at 2026-03-30") == "update +0 ~0 -1"
    expect scenes.cut("ann --at 2026-03-31") == "update +0 ~1 -0"
  })
}

test "a cut works without the segments that don't bear on it" with scenarios {
  with_store(two_courts, () => {
    confirm_first_package()
    append("2026-01-03", [publish("d", "low", "ten"), withdraw("c"), withdraw("a"), withdraw("b")])
    for number in 0..5 { remove_file("s/segments/{number.zero_pad(8)}") }
    report = output_of("cut s ann")
    expect report.contains(`"added":0,"replaced":0,"removed":2,"segments_read":2,"segments":7`)
  })
}

test "damaged text isn't sealed" with scenarios {
  with_store(two_courts, () => {
    file = "s/texts/00000000"
    write_file(file, "twosixone")
    expect run_command("cut s ann") == damage(file, "a text's checksum is wrong")
    write_file(file, "two")
    expect run_command("cut s ann") == damage(file, "it ends too soon")
    expect run_command("download s ann 1") == refusal(`"ann" has no package 1`)
  })
}

test "cuts that are refused" with scenarios {
  with_store(two_courts, () => {
    perform("cut s ann --at 2026-01-03")
    expect run_command("cut s cy") == refusal(`there's no customer "cy"`)
    expect run_command("cut s ann --at 2030-01-01")
      == refusal("2030-01-01T00:00:00Z is in the future")
    expect run_command("cut s bo --at 2026-01-02") == refusal(
      "2026-01-02T00:00:00Z is before the history's latest entry, at 2026-01-03T00:00:00Z"
    )
  })
}

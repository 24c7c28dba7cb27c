// The tests of `confirm`, with and without `--back`.
import json
import server/scenarios { check_all_or_nothing, check_concurrent, run_command }
import ./delivery_scenes { confirm_first_package, two_courts }
import ./scenes {
  Setup, append, cut, deliver, license, on_machine, output_of, perform, publish, refusal,
  with_store, withdraw,
}

test "a confirmation can be repeated, but can't go back without --back" with scenarios {
  with_store(two_courts, () => {
    confirm_first_package()
    perform("cut s ann")
    perform("confirm s ann 2")
    perform("confirm s ann 2")
    expect output_of("log s").count(`"event":"confirmed"`) == 2
    expect run_command("confirm s ann 1")
      == refusal("package 2 has already been confirmed. To go back to an earlier one, give --back")
    expect run_command("confirm s ann 3") == refusal(`"ann" has no package 3`)
    expect output_of("status s").lines() == [
      `{"customer":"ann","packages":2,"confirmed":2,"grants":[{"courts":["high"],"subjects":"all","delay_days":0}]}`,
      `{"customer":"bo","packages":0,"confirmed":null,"grants":[{"courts":["low"],"subjects":"all","delay_days":0}]}`,
    ]
  })
}

// The long document makes a full copy costly.
const one_court = Setup {
  batch: [
    license("ann", "high"),
    license("bo", "high"),
    publish("a", "high", "one"),
    publish("long", "high", "word ".repeat(100)),
  ],
}

// Ann's packages 2 and 3 are both updates from 1. She applies 2, but 3 is confirmed, and so 4 is an
// update from that. Bo confirms nothing.
fn confirm_wrong_package() {
  perform("cut s bo --at 2026-01-01")
  perform("cut s ann --at 2026-01-01")
  perform("confirm s ann 1 --at 2026-01-01")
  append("2026-01-02", [publish("b", "high", "two")])
  expect cut("ann --at 2026-01-02") == "update +1 ~0 -0"
  append("2026-01-03", [withdraw("a"), publish("b", "high", "new"), publish("c", "high", "six")])
  expect cut("ann --at 2026-01-03") == "update +2 ~0 -1"
  for number in 1..=2 { expect deliver("ann", number, "copy").exit_code == 0 }
  perform("confirm s ann 3 --at 2026-01-03")
  expect cut("ann --at 2026-01-03") == "update +0 ~0 -0"
}

test "after going back, the next update fits the copy that was stuck" with scenarios {
  with_store(one_court, () => {
    confirm_wrong_package()
    for number in 3..=4 { expect deliver("ann", number, "copy").exit_code == 1 }
    expect output_of("confirm s ann 2 --back") == ""
    expect output_of("status s").starts_with(`{"customer":"ann","packages":4,"confirmed":2,`)
    expect cut("ann") == "update +1 ~1 -1"
    expect deliver("ann", 5, "copy").exit_code == 0
    expect output_of("list copy").lines().map(line => json.parse(line).at("id").text())
      == ["b", "c", "long"]
    expect output_of("show copy b") == "new"
  })
}

test "going back is logged as one confirmation, however often it's repeated" with scenarios {
  with_store(one_court, () => {
    confirm_wrong_package()
    before = output_of("log s")
    seal = json.parse(output_of("receipt copy")).at("seal").text()
    for date in ["2026-01-04", "2026-01-05", "2026-01-01"] {
      perform("confirm s ann 2 --back --at {date}")
    }

    expect output_of("log s").strip_prefix(before)
      == `{"event":"confirmed","position":15,"at":"2026-01-04T00:00:00Z","customer":"ann","number":2,"seal":"`
        + "{seal}\"}\n"
  })
}

test "packages stay as they were, and any later one can be confirmed again" with scenarios {
  with_store(one_court, () => {
    confirm_wrong_package()
    before = [1, 2, 3, 4].map(number => output_of("download s ann {number}"))
    perform("confirm s ann 2 --back")
    perform("confirm s ann 1 --back")
    expect [1, 2, 3, 4].map(number => output_of("download s ann {number}")) == before

    later = each(2..=4)
    perform("confirm s ann {later}")
    perform("cut s ann")
    expect output_of("download s ann 5").contains("\"base\":\{\"number\":{later},")
    perform("verify s")
  })
}

test "ways of going back that are refused" with scenarios {
  with_store(one_court, () => {
    confirm_wrong_package()
    before = output_of("log s")
    for (arguments, reason) in [
      ("ann 4", "can't go back from package 3 to package 4"),
      ("ann 5", `"ann" has no package 5`),
      ("ann 0", `"ann" has no package 0`),
      ("bo 0", `"bo" has no package 0`),
      ("bo 1", `"bo" has confirmed no package`),
      ("cy 1", `there's no customer "cy"`),
      ("ann 2 --at 2030-01-01", "2030-01-01T00:00:00Z is in the future"),
      (
        "ann 2 --at 2026-01-02",
        "2026-01-02T00:00:00Z is before the history's latest entry, at 2026-01-03T00:00:00Z",
      ),
    ] {
      expect run_command("confirm s {arguments} --back") == refusal(reason)
    }

    expect output_of("log s") == before
  })
}

test "going back sends again a document whose delay has ended since" with scenarios {
  on_machine(() => {
    perform("init s --name north")
    batch = [
      `{"op":"publish","id":"uksc-1","court":"UKSC","subjects":["tax"],"decided":"2025-11-20","text":"Appeal allowed. The assessment is set aside, with costs here and below.\n"}`,
      `{"op":"publish","id":"ewca-7","court":"EWCA","subjects":["tax"],"decided":"2025-12-18","text":"Appeal dismissed.\n"}`,
      `{"op":"license","customer":"acme","grants":[{"courts":["UKSC"],"subjects":"all"},{"courts":"all","subjects":["tax"],"delay_days":30}]}`,
    ]
    expect output_of("append s - --at 2026-01-01", batch.join("\n")).lines()
      == [`{"appended":3,"unchanged":0,"new_customers":["acme"]}`]
    expect output_of("cut s acme --at 2026-01-02").lines() == [
      `{"customer":"acme","number":1,"kind":"full","added":1,"replaced":0,"removed":0,"segments_read":1,"segments":1,"seal":"e0a008a5a7aa89058d58a60e815541a59f6bcd6cd2e63f7b7c932846286eed79"}`,
    ]
    expect output_of("cut s acme --at 2026-02-05").lines() == [
      `{"customer":"acme","number":2,"kind":"full","added":2,"replaced":0,"removed":0,"segments_read":1,"segments":1,"seal":"558ec419b0bd26041fee3610fe65e228af54cd0c4cea1f3f76cb872a57850397"}`,
    ]

    perform("confirm s acme 2 --at 2026-02-06")
    expect run_command("confirm s acme 1 --at 2026-02-07")
      == refusal("package 2 has already been confirmed. To go back to an earlier one, give --back")
    expect output_of("confirm s acme 1 --back --at 2026-02-07") == ""
    expect output_of("cut s acme --at 2026-02-08").lines() == [
      `{"customer":"acme","number":3,"kind":"update","added":1,"replaced":0,"removed":0,"segments_read":1,"segments":1,"seal":"ce6c4c2d50caf2981af0fa273fc2aa020c96dde93eef155d9b39ad1407ce8224"}`,
    ]
  })
}

const going_back = "confirm s ann 2 --back --at 2026-01-04"
const state: List<Text> = ["log s", "status s", "verify s", "download s ann 5"]

test "an interrupted confirmation has gone back and made its holder, or done neither"
    with scenarios {
  with_store(one_court, () => {
    confirm_wrong_package()
    perform("erase s b --at 2026-01-04")
    check_all_or_nothing(going_back, reads: state)
  })
}

test "a command that runs while a confirmation goes back acts as it would before or after"
    with scenarios {
  set_time_limit(120s)
  other = each("cut s ann", "confirm s ann 4", "confirm s ann 1 --back", "erase s b")
  with_store(one_court, () => {
    confirm_wrong_package()
    check_concurrent(going_back, "{other} --at 2026-01-04", reads: state)
  })
}

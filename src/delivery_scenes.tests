// A store and its first deliveries, for the tests of several commands.
import server/scenarios { write_file }
import ./scenes { Setup, append, classify, deliver, license, perform, publish, withdraw }

// Ann's license is for the high court, which has a and b, and Bo's is for the low court, which has
// c.
pub const two_courts = Setup {
  batch: [
    license("ann", "high"),
    license("bo", "low"),
    publish("b", "high", "two"),
    publish("a", "high", "one"),
    publish("c", "low", "six"),
  ],
}

// Ann confirms her first package. It also has a long document, which makes a full copy costly.
pub fn confirm_first_package() {
  append("2026-01-01", [publish("long", "high", "word ".repeat(100))])
  perform("cut s ann --at 2026-01-02")
  perform("confirm s ann 1 --at 2026-01-02")
}

// Ann's copy has her first package. Her next two, an update and a full copy, are in the files
// "second" and "third", and "batch" is ready to be appended.
pub fn start_second_delivery() {
  confirm_first_package()
  expect deliver("ann", 1, "copy").exit_code == 0
  append("2026-01-03", [withdraw("a")])
  perform("cut s ann --at 2026-01-03")
  perform("cut s ann --at 2026-01-03 --full")
  perform("download s ann 2 -o second")
  perform("download s ann 3 -o third")
  write_file(
    "batch",
    [publish("d", "high", "ten"), classify("c", "high"), license("bo", "high")].join("\n"),
  )
}

// Every command that writes, with the folder that it works in after `start_second_delivery`. That
// goes in place of the "@".
pub table Writer | template: Str                     | folder: Str {
  init           | "init @"                          | "new"
  append         | "append @ batch --at 2026-02-01"  | "s"
  cut            | "cut @ ann --at 2026-02-01"       | "s"
  download       | "download @ ann 2 -o again"       | "s"
  confirm        | "confirm @ ann 2 --at 2026-02-01" | "s"
  erase          | "erase @ a --at 2026-02-01"       | "s"
  apply_update   | "apply @ second"                  | "copy"
  apply_full     | "apply @ third"                   | "copy"
}

pub fn Writer.arguments(self) -> Text { @arguments_in(@folder) }

pub fn Writer.arguments_in(self, folder: Str) -> Text { @template.replace("@", folder) }

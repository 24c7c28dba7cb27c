// Helpers for tests that erase the judgment "fam". Each text that has to go has "NAME" in it, and
// everything happens on 2026-01-01.
import json
import ./scenes { Setup, append, cut, license, output_of, perform, publish }

// The judgment lies between two others in its file. The long one makes a full copy costly.
pub const judgment_store = Setup {
  segment_size: 3,
  batch: [
    license("bo", "high"),
    license("ann", "high"),
    publish("a", "high", "one"),
    publish("fam", "high", "NAME"),
    publish("long", "high", "word ".repeat(100)),
  ],
}

pub fn revise(lines: [Text]) { append("2026-01-01", lines) }

pub fn redact() { revise([publish("fam", "high", "The child")]) }

// Erases the judgment's old texts, and returns one field of the report, as JSON.
pub fn erase(field: Str) -> Text {
  json.parse(output_of("erase s fam --at 2026-01-01")).at(field).json()
}

// Erases them, and names the packages that it recalled, as in "ann 1".
pub fn recalled() -> List<Text> {
  listed = json.parse(erase("recalled"))
  listed.root().items().map(item => "{item.at("customer").text()} {item.at("number").int()}")
}

pub fn seal(arguments: Str, expected: Str) { expect cut("{arguments} --at 2026-01-01") == expected }

pub fn confirm(package: Str) { perform("confirm s {package} --at 2026-01-01") }

// What `status` says that each customer may hold, with Bo first.
pub fn holds_erased() -> List<Text> {
  output_of("status s")
    .lines()
    .map(line => Text(line.cut_text(`,"holds_erased":`).1?.trim_suffix("}") else ""))
}

// Only its header shows that Ann's second package doesn't have the judgment's old text.
pub fn redact_after_empty_update() {
  seal("ann", "full +3 ~0 -0")
  confirm("ann 1")
  seal("ann", "update +0 ~0 -0")
  redact()
}

// The judgment has old texts in two files and two packages. Ann's second package has neither.
pub fn redact_after_two_editions() {
  seal("ann", "full +3 ~0 -0")
  confirm("ann 1")
  seal("ann", "update +0 ~0 -0")
  revise([publish("fam", "high", "NAME, aged 9")])
  seal("bo", "full +3 ~0 -0")
  redact()
}

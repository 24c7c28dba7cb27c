// Helpers for tests that run the whole program on a simulated machine. Its store is in "s".
import json
import sim
import server/scenarios { CommandResult, read_file_bytes, run_command, write_file }
import ./main

// The machine's disk starts empty, and its clock on 2027-03-01.
pub fn on_machine(scene: fn()) { scenarios.run(main.main, autostart: false, scene) }

// A store for a test to start from.
pub data Setup {
  folder: Text = "s",
  segment_size: Int = 2,   // tiny, so that a few entries fill several
  batch: List<Text> = [],  // appended on 2026-01-01
}

pub fn Setup.make(self) {
  perform("init {@folder} --segment-size {@segment_size}")
  if @batch.is_empty() { return }
  _ = output_of("append {@folder} - --at 2026-01-01", @batch.join("\n"))
}

pub fn with_store(setup: Setup, scene: fn()) {
  on_machine(() => {
    setup.make()
    scene()
  })
}

// Runs a command that has to succeed, and returns what it prints.
pub fn output_of(arguments: Str, input: Str = "") -> Text {
  outcome = run_command(arguments, input: input)
  expect (outcome.exit_code, outcome.stderr) == (0, "")
  outcome.stdout
}

pub fn perform(arguments: Str) { _ = output_of(arguments) }

pub fn append(date: Str, lines: [Text]) {
  _ = output_of("append s - --at {date}", lines.join("\n"))
}

pub fn refusal(reason: Str) -> CommandResult {
  CommandResult { exit_code: 1, stderr: "deliveries: {reason}\n" }
}

pub fn order_stands(line: Int, id: Str) -> CommandResult {
  refusal(
    "line {line}: this text was erased from {json.quote(id)}. If the order has been lifted, add \"order_lifted\":true"
  )
}

pub fn damage(file: Str, reason: Str) -> CommandResult {
  CommandResult { exit_code: 3, stderr: "deliveries: {file} is damaged: {reason}\n" }
}

// Changes one bit in the middle of a file.
pub fn corrupt(path: Str) {
  var contents = read_file_bytes(path) else panic("the test names a file that exists")
  contents[contents.size / 2] ^= 1
  write_file(path, contents)
}

pub const max_file_operations = 90

// Runs a command, and calls `meddle` with its process just before one of its file operations.
pub fn run_interrupted(
  arguments: Str,
  operation: Int,
  meddle: concurrent fn(Int),
) -> CommandResult {
  (outcome, meddled) =
    sim.pause_at_file_operation(operation, 1m, () => run_command(arguments), meddle)
  if operation == max_file_operations { expect meddled is none }  // So none is left out.
  outcome
}

// A license for every subject in one court.
pub fn license(customer: Str, court: Str, delay_days: Int = 0) -> Text {
  grant = "\{\"courts\":[\"{court}\"],\"subjects\":\"all\",\"delay_days\":{delay_days}}"
  "\{\"op\":\"license\",\"customer\":\"{customer}\",\"grants\":[{grant}]}"
}

pub fn end_license(customer: Str) -> Text {
  "\{\"op\":\"license\",\"customer\":{json.quote(customer)},\"grants\":[]}"
}

fn tax_case(id: Str, court: Str) -> Text {
  "\"id\":{json.quote(id)},\"court\":\"{court}\",\"subjects\":[\"tax\"],\"decided\":\"2020-05-01\""
}

pub fn publish(id: Str, court: Str, text: Str) -> Text {
  "\{\"op\":\"publish\",{tax_case(id, court)},\"text\":{json.quote(text)}}"
}

// Adds the field `order_lifted` to an instruction.
pub fn lifted(line: Str, value: Str = "true") -> Text {
  "{line.trim_suffix("}")},\"order_lifted\":{value}}"
}

pub fn classify(id: Str, court: Str) -> Text { "\{\"op\":\"classify\",{tax_case(id, court)}}" }

pub fn withdraw(id: Str) -> Text { "\{\"op\":\"withdraw\",\"id\":{json.quote(id)}}" }

// Cuts a package, and describes it as in "update +2 ~1 -0".
pub fn cut(arguments: Str) -> Text {
  report = json.parse(output_of("cut s {arguments}"))
  counts = ["added", "replaced", "removed"].map(name => report.at(name).int())
  "{report.at("kind").text()} +{counts[0]} ~{counts[1]} -{counts[2]}"
}

// Downloads a package, and applies it to the copy in this folder.
pub fn deliver(customer: Str, number: Int, folder: Str) -> CommandResult {
  perform("download s {customer} {number} -o package")
  run_command("apply {folder} package")
}

// These tests run the real main on a simulated machine, whose clock starts on 2027-03-01.
import server/scenarios { run_command }
import ./scenes { append, corrupt, damage, license, output_of, perform, refusal }

// The segments are tiny, so that a few entries fill several.
fn with_store(scene: fn()) {
  scenarios.run(main, autostart: false, () => {
    perform("init s --segment-size 2")
    scene()
  })
}

test "the history reads back in order, across segments" with scenarios {
  with_store(() => {
    append("2026-01-01", [license("ann", "high"), "", license("bo", "low", 30)])
    ended = `{"op":"license","customer":"ann","grants":[]}`
    expect output_of("append s -", "{ended}\n{ended}\n") == `{"appended":1,"unchanged":1}` + "\n"
    expect output_of("log s").lines() == [
      `{"event":"licensed","position":0,"at":"2026-01-01T00:00:00Z","customer":"ann","grants":[{"courts":["high"],"subjects":"all","delay_days":0}]}`,
      `{"event":"licensed","position":1,"at":"2026-01-01T00:00:00Z","customer":"bo","grants":[{"courts":["low"],"subjects":"all","delay_days":30}]}`,
      `{"event":"licensed","position":2,"at":"2027-03-01T09:00:00Z","customer":"ann","grants":[]}`,
    ]
  })
}

test "one bad line refuses the whole batch" with scenarios {
  with_store(() => {
    misspelled = license("cy", "low", 30).replace("delay_days", "delay")
    outcome = run_command(
      "append s -",
      [license("ann", "high"), license("bo", "low"), misspelled].join("\n"),
    )
    expect outcome == refusal(
      `line 3: "grants[0]": the name at column 78 isn't allowed here. Did you mean delay_days?`
    )
    expect output_of("log s") == ""
  })
}

test "time can't run backward or ahead of the clock" with scenarios {
  with_store(() => {
    append("2026-01-02", [license("ann", "high")])
    expect run_command("append s - --at 2026-01-01") == refusal(
      "2026-01-01T00:00:00Z is before the history's latest entry, at 2026-01-02T00:00:00Z"
    )
    expect run_command("append s - --at 2027-03-02")
      == refusal("2027-03-02T00:00:00Z is in the future")
  })
}

test "a store is never made over another, or by accident" with scenarios {
  with_store(() => {
    expect run_command("init s") == refusal("s isn't empty")
    expect run_command(each("log typo", "append typo -")) == refusal("there's no store in typo")
  })
}

test "a damaged head or segment is reported" with scenarios {
  file = each("s/head", "s/segments/00000000")
  with_store(() => {
    append("2026-01-01", [license("ann", "high"), license("bo", "low")])
    corrupt(file)
    expect run_command("log s") == damage(file, "its checksum is wrong")
  })
}

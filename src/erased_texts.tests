// The tests of publishing an erased text again, with and without `order_lifted`.
import server/scenarios { count_files_containing, remove_file, run_command }
import ./erase_scenes { confirm, erase, judgment_store, redact, revise, seal }
import ./scenes {
  Setup, append, classify, license, lifted, on_machine, order_stands, output_of, perform, publish,
  refusal, with_store, withdraw,
}

const unredacted = publish("fam", "high", "NAME")
const redacted = publish("fam", "high", "The child")

// The text to erase is in the first segment, which may still be open.
fn corrected(segment_size: Int) -> Setup {
  Setup { segment_size, batch: [unredacted, publish("a", "high", "one"), redacted] }
}

test "an erased text refuses its whole batch, whatever comes before it there" with scenarios {
  earlier: List<Text> = each(
    [publish("b", "high", "two")],
    [withdraw("fam")],
    [classify("fam", "low")],
    [lifted(publish("a", "high", "two"))],
    [lifted(unredacted), redacted],
    [lifted(unredacted), withdraw("fam")],
  )
  line = each(unredacted, lifted(unredacted, "false"), unredacted.replace("high", "low"))
  with_store(corrected(each(1, 5, 100)), () => {
    perform("erase s fam --at 2026-01-01")
    before = output_of("log s")
    expect run_command("append s -", (earlier + [line]).join("\n"))
      == order_stands(earlier.size + 1, "fam")
    expect output_of("log s") == before
    expect count_files_containing("NAME") == 0
  })
}

test "a text whose order was lifted needs the field again only once it isn't current"
    with scenarios {
  with_store(corrected(each(1, 100)), () => {
    perform("erase s fam --at 2026-01-01")
    append("2026-01-02", [lifted(unredacted)])
    expect output_of("append s -", "{unredacted}\n{unredacted.replace("high", "low")}")
      == `{"appended":1,"unchanged":1}` + "\n"

    // This erase keeps it, but the first one still counts.
    perform("erase s fam")
    _ = output_of("append s -", withdraw("fam"))
    expect run_command("append s -", unredacted) == order_stands(1, "fam")
    expect run_command("append s -", redacted) == order_stands(1, "fam")
  })
}

test "other bytes, another id and an old text that wasn't erased are let in" with scenarios {
  with_store(corrected(each(1, 100)), () => {
    perform("erase s fam --at 2026-01-01")
    lines = [publish("fam", "high", "NAME "), publish("a", "high", "NAME"), redacted]
    expect output_of("append s -", lines.join("\n")) == `{"appended":3,"unchanged":0}` + "\n"
  })
}

test "order_lifted is true or false, and belongs only to publish" with scenarios {
  with_store(corrected(100), () => {
    perform("erase s fam --at 2026-01-01")
    expect run_command("append s -", lifted(redacted, "null"))
      == refusal(`line 1: "order_lifted": is null`)
    for value in ["1", `"true"`] {
      expect run_command("append s -", lifted(redacted, value))
        == refusal(`line 1: "order_lifted": must be true or false`)
    }

    for line in [classify("fam", "low"), withdraw("fam"), license("ann", "high")] {
      outcome = run_command("append s -", lifted(line))
      expect outcome.exit_code == 1 and outcome.stderr.contains("isn't allowed here")
    }
  })
}

test "an append looks for erased texts only where it has to" with scenarios {
  with_store(corrected(1), () => {
    perform("erase s fam --at 2026-01-01")
    remove_file("s/segments/00000001")
    expect run_command("append s -", unredacted) == order_stands(1, "fam")
    remove_file("s/segments/00000000")
    append("2026-01-02", [publish("b", "high", "two"), redacted])
  })
}

test "lifting an order clears no holder, but a package that's cut afterward can" with scenarios {
  with_store(judgment_store, () => {
    seal("ann", "full +3 ~0 -0")
    confirm("ann 1")
    redact()
    expect erase("holders") == `["ann"]`
    revise([lifted(publish("fam", "high", "NAME"))])
    seal("ann", "update +0 ~0 -0")
    expect erase("holders") == `["ann"]`
    confirm("ann 2")
    expect erase("holders") == "[]"

    // Those later erases took the redacted text.
    revise([lifted(publish("fam", "high", "The child"))])
    expect output_of("erase s fam")
      == `{"id":"fam","texts":1,"recalled":[],"holders":["ann"]}` + "\n"
  })
}

test "an old export doesn't undo a court's order" with scenarios {
  judgment = `{"op":"publish","id":"fam-1","court":"EWFC","subjects":["family"],"decided":"2025-11-20","text":"The child FULL NAME lives with her aunt.\n"}`
  other = `{"op":"publish","id":"uksc-1","court":"UKSC","subjects":["tax"],"decided":"2025-11-20","text":"Appeal allowed.\n"}`
  on_machine(() => {
    perform("init s --name north")
    append("2026-01-01", [
      judgment,
      judgment.replace("FULL NAME", "A"),
      `{"op":"license","customer":"acme","grants":[{"courts":"all","subjects":"all"}]}`,
    ])
    perform("erase s fam-1 --at 2026-01-02")
    append("2026-01-03", [other])

    export = [
      other.replace("-1\"", "-2\"").replace("allowed", "dismissed"),
      withdraw("fam-1"),
      judgment,
    ]
    expect run_command("append s - --at 2026-01-04", export.join("\n")) == order_stands(3, "fam-1")
    expect count_files_containing("NAME") == 0
    expect output_of("cut s acme --at 2026-01-05").lines() == [
      `{"customer":"acme","number":1,"kind":"full","added":2,"replaced":0,"removed":0,"segments_read":1,"segments":1,"seal":"1d7df40d79fb3a18c9701d48dd7016ef95ba66984bceb4e4511657e99003b0be"}`,
    ]

    expect output_of("append s - --at 2026-01-06", "{lifted(judgment)}\n{judgment}")
      == `{"appended":1,"unchanged":1}` + "\n"
    expect output_of("cut s acme --at 2026-01-07").lines() == [
      `{"customer":"acme","number":2,"kind":"full","added":2,"replaced":0,"removed":0,"segments_read":1,"segments":1,"seal":"e2734e575e3c5d46ecdcdfeded3d026bacfbcb7ea6811e1f6ef2fde62394a852"}`,
    ]
  })
}

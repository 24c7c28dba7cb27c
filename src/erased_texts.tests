// These tests publish erased texts again, with the real main on a simulated machine.
import server/scenarios { count_files_containing, remove_file, run_command }
import ./scenes {
  Setup, append, classify, lifted, order_stands, output_of, perform, publish, refusal, with_store,
  withdraw,
}

const unredacted = publish("fam", "high", "NAME")
const redacted = publish("fam", "high", "The child")

// The text to erase is in the first segment, which may still be open.
fn corrected(segment_size: Int) -> Setup {
  Setup { segment_size, batch: [unredacted, publish("a", "high", "one"), redacted] }
}

test "an erased text refuses its whole batch, whatever comes before it there" with scenarios {
  earlier: List<Text> = each(
    [publish("b", "high", "two")],
    [withdraw("fam")],
    [classify("fam", "low")],
    [lifted(publish("a", "high", "two"))],
    [lifted(unredacted), redacted],
    [lifted(unredacted), withdraw("fam")],
  )
  line = each(unredacted, lifted(unredacted, "false"), unredacted.replace("high", "low"))
  with_store(corrected(each(1, 5, 100)), () => {
    perform("erase s fam --at 2026-01-01")
    before = output_of("log s")
    expect run_command("append s -", (earlier + [line]).join("\n"))
      == order_stands(earlier.size + 1, "fam")
    expect output_of("log s") == before
    expect count_files_containing("NAME") == 0
  })
}

test "a text whose order was lifted needs the field again only once it isn't current"
    with scenarios {
  with_store(corrected(each(1, 100)), () => {
    perform("erase s fam --at 2026-01-01")
    append("2026-01-02", [lifted(unredacted)])
    expect output_of("append s -", "{unredacted}\n{unredacted.replace("high", "low")}")
      == `{"appended":1,"unchanged":1}` + "\n"

    // This erase keeps it, but the first one still counts.
    perform("erase s fam")
    _ = output_of("append s -", withdraw("fam"))
    expect run_command("append s -", unredacted) == order_stands(1, "fam")
    expect run_command("append s -", redacted) == order_stands(1, "fam")
  })
}

test "other bytes, another id and an old text that wasn't erased are let in" with scenarios {
  with_store(corrected(each(1, 100)), () => {
    perform("erase s fam --at 2026-01-01")
    lines = [publish("fam", "high", "NAME "), publish("a", "high", "NAME"), redacted]
    expect output_of("append s -", lines.join("\n")) == `{"appended":3,"unchanged":0}` + "\n"
  })
}

test "order_lifted is true or false, and belongs only to publish" with scenarios {
  with_store(corrected(100), () => {
    perform("erase s fam --at 2026-01-01")
    expect run_command("append s -", lifted(redacted, "null"))
      == refusal(`line 1: "order_lifted": is null`)
    for value in ["1", `"true"`] {
      expect run_command("append s -", lifted(redacted, value))
        == refusal(`line 1: "order_lifted": must be true or false`)
    }

    for line in [classify("fam", "low"), withdraw("fam"), scenes.license("ann", "high")] {
      outcome = run_command("append s -", lifted(line))
      expect outcome.exit_code == 1 and outcome.stderr.contains("isn't allowed here")
    }
  })
}

test "an append looks for erased texts only where it has to" with scenarios {
  with_store(corrected(1), () => {
    perform("erase s fam --at 2026-01-01")
    remove_file("s/segments/00000001")
    expect run_command("append s -", unredacted) == order_stands(1, "fam")
    remove_file("s/segments/00000000")
    append("2026-01-02", [publish("b", "high", "two"), redacted])
  })
}

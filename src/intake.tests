// The tests of `append`. Those of `order_lifted` are in erased_texts.tests.
import server/scenarios { run_command }
import ./scenes {
  Setup, classify, end_license, license, output_of, publish, refusal, with_store, withdraw,
}

test "a document is published, corrected, classified, withdrawn and published again"
    with scenarios {
  lines = [
    publish("a", "high", "one"),
    publish("a", "high", "three"),
    classify("a", "low"),
    withdraw("a"),
    publish("a", "high", ""),
  ]
  batch_size = each(1, 5)
  with_store(Setup {}, () => {
    for batch in lines.chunks(batch_size) { scenes.append("2026-01-01", batch) }
    log = output_of("log s")
      .replace(`"at":"2026-01-01T00:00:00Z",`, "")
      .replace(`"subjects":["tax"],"decided":"2020-05-01",`, "")
    expect log.lines() == [
      `{"event":"published","position":0,"id":"a","court":"high","size":3}`,
      `{"event":"revised","position":1,"id":"a","court":"high","size":5}`,
      `{"event":"revised","position":2,"id":"a","court":"low","size":5}`,
      `{"event":"withdrawn","position":3,"id":"a"}`,
      `{"event":"published","position":4,"id":"a","court":"high","size":0}`,
    ]
  })
}

test "an instruction that changes nothing isn't recorded" with scenarios {
  with_store(Setup {}, () => {
    scenes.append("2026-01-01", [
      publish("a", "high", "one").replace(`"tax"`, `"tax","land"`),
      publish("b", "low", "two"),
    ])
    again = [
      publish("a", "high", "one").replace(`"tax"`, `"land","tax","land"`),
      classify("b", "low"),
    ]
    expect output_of("append s -", again.join("\n")) == `{"appended":0,"unchanged":2}` + "\n"
  })
}

test "only a document in the collection can be classified or withdrawn" with scenarios {
  id = each("gone", "unknown")
  with_store(Setup {}, () => {
    scenes.append("2026-01-01", [publish("gone", "high", "one"), withdraw("gone")])
    for line in [classify(id, "low"), withdraw(id)] {
      expect run_command("append s -", line) == refusal("line 1: there's no document \"{id}\"")
    }
  })
}

test "a malformed document is refused" with scenarios {
  good = publish("a", "high", "one")
  with_store(Setup {}, () => {
    for (right, wrong) in [
      (`"a"`, `""`),
      ("05-01", "02-30"),
      (`"text"`, `"title":"x","text"`),
      ("}", ""),
    ] {
      expect run_command("append s -", good.replace(right, wrong)).exit_code == 1
    }

    expect output_of("log s") == ""
  })
}

test "one bad line refuses the whole batch" with scenarios {
  with_store(Setup {}, () => {
    misspelled = license("cy", "low", 30).replace("delay_days", "delay")
    outcome = run_command(
      "append s -",
      [license("ann", "high"), license("bo", "low"), misspelled].join("\n"),
    )
    expect outcome == refusal(
      `line 3: "grants[0]": the name at column 78 isn't allowed here. Did you mean delay_days?`
    )
    expect output_of("log s") == ""
  })
}

test "a court that isn't in a list is refused, with both of the right forms" with scenarios {
  with_store(Setup {}, () => {
    unlisted = license("acme", "UKSC").replace(`["UKSC"]`, `"UKSC"`)
    expect run_command("append s -", unlisted)
      == refusal(`line 1: "grants[0].courts": must be a list of names or "all"`)
  })
}

test "courts or subjects of any wrong form are refused with both of the right ones" with scenarios {
  (field, other) = each(("courts", "subjects"), ("subjects", "courts"))
  with_store(Setup {}, () => {
    for value in [`"tax"`, `"ALL"`, `""`, `"a,b"`, "7", "true", "null", `{}`, `{"all":true}`] {
      wrong = "[\{\"courts\":[],\"subjects\":[]},\{\"{other}\":\"all\",\"{field}\":{value}}]"
      batch = [license("bo", "low"), end_license("bo").replace("[]", wrong)]
      expect run_command("append s -", batch.join("\n"))
        == refusal("line 2: \"grants[1].{field}\": must be a list of names or \"all\"")
    }

    expect output_of("log s") == ""
  })
}

test "a mistake inside a list, or in a document's subjects, isn't told to be all" with scenarios {
  (line, reason) = each(
    (license("ann", ""), `"grants[0].courts[0]": can't be empty`),
    (license("ann", "high").replace(`"subjects":"all",`, ""), `"grants[0].subjects": is needed`),
    (publish("a", "high", "").replace(`["tax"]`, `"tax"`), `"subjects": must be a list`),
  )
  with_store(Setup {}, () => {
    expect run_command("append s -", line) == refusal("line 1: {reason}")
  })
}

test "ending the license of a misspelled customer refuses the whole batch" with scenarios {
  with_store(Setup {}, () => {
    scenes.append("2026-01-01", [license("acme", "high")])
    before = output_of("log s")
    batch = [publish("a", "high", "one"), end_license("Acme")]
    expect run_command("append s -", batch.join("\n"))
      == refusal(`line 2: there's no customer "Acme"`)
    expect output_of("log s") == before
  })
}

test "a batch names the customers that it makes, once each and in order" with scenarios {
  with_store(Setup {}, () => {
    first = [
      publish("a", "high", "one"),
      license("zenith", "high"),
      license("acme", "high"),
      end_license("zenith"),
    ]
    expect output_of("append s -", first.join("\n"))
      == `{"appended":4,"unchanged":0,"new_customers":["zenith","acme"]}` + "\n"

    second = [end_license("zenith"), license("zenith", "low"), license("Acme", "low")]
    expect output_of("append s -", second.join("\n"))
      == `{"appended":2,"unchanged":1,"new_customers":["Acme"]}` + "\n"
  })
}

const lookalikes: List<Text> = ["acme", "Acme", "acme ", "acmé"]

type Lookalike = Int where 0 <= it < lookalikes.size
type Licensing = grant(Lookalike) | end(Lookalike)
type Licensings = List<Licensing> where it.size <= 5

test "the customers are just those that a batch has named, and ending a license makes none" (
  batches: [Licensings; 4],
) with scenarios {
  with_store(Setup {}, () => {
    var customers = List<Text>()
    for batch in batches {
      var lines = List<Text>(), made = List<Text>(), objection: Text? = none
      for index, licensing in batch {
        (:grant(who) | :end(who)) = licensing
        name = lookalikes[who]
        lines.push(if licensing is :grant(_) { license(name, "high") } else { end_license(name) })
        if customers.has(name) or made.has(name) { continue }
        if licensing is :grant(_) {
          made.push(name)
        } else if objection is none {
          objection = "line {index + 1}: there's no customer \"{name}\""
        }
      }

      if objection is some(reason) {
        expect run_command("append s -", lines.join("\n")) == refusal(reason)
      } else {
        report = output_of("append s -", lines.join("\n"))
        expect report.cut_text(`,"new_customers":`).1
          == if made.is_empty() { none } else { "{json.encode(made)}}\n" }
        customers.extend(made)
      }

      listed = output_of("status s").lines().map(line => json.parse(line).at("customer").text())
      expect listed == customers
    }
  })
}

import server/scenarios { run_command }
import ./scenes {
  Setup, append, classify, cut, deliver, license, output_of, perform, publish, refusal, with_store,
  withdraw,
}
import ./store as stores

// The catalog knows closed segments only by the hashes of their ids. With segments of two entries,
// each batch here closes one.
test "two ids with the same hash are kept apart" with scenarios {
  (first, twin) = ("ewca-2020-000001", "00072127xFGwljPD")
  expect stores.hash_id(first) == stores.hash_id(twin)

  with_store(Setup {}, () => {
    append("2026-01-01", [license("ann", "high", 30), publish(first, "high", "draft")])
    append("2026-01-01", [publish(first, "high", "one"), publish("b", "low", "")])
    expect run_command("append s -", withdraw(twin))
      == refusal("line 1: there's no document \"{twin}\"")

    // The twin is new, so it has a delay of its own. The first one's last version is behind it.
    append("2026-01-20", [publish(twin, "high", "two"), withdraw("b")])
    expect output_of("append s -", publish(first, "high", "one"))
      == `{"appended":0,"unchanged":1}` + "\n"
    append("2026-01-21", [publish(first, "high", "three"), publish("c", "low", "")])
    expect cut("ann --at 2026-01-31") == "full +1 ~0 -0"
    expect deliver("ann", 1, "copy").exit_code == 0
    expect output_of("show copy {first}") == "three"

    // Nor does withdrawing one of them hide the other.
    append("2026-02-01", [withdraw(first)])
    append("2026-02-01", [classify(twin, "high")])
    expect cut("ann --at 2026-02-19 --full") == "full +1 ~0 -0"
    expect deliver("ann", 2, "copy").exit_code == 0
    expect output_of("show copy {twin}") == "two"
    perform("verify s")
  })
}

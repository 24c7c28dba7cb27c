// The tests of what's common to the commands, and of a whole delivery. Each command's own tests are
// beside its module.
import server/scenarios { run_command }
import ./scenes { Setup, append, license, on_machine, output_of, refusal, with_store }

test "time can't run backward or ahead of the clock" with scenarios {
  with_store(Setup {}, () => {
    append("2026-01-02", [license("ann", "high")])
    expect run_command("append s - --at 2026-01-01") == refusal(
      "2026-01-01T00:00:00Z is before the history's latest entry, at 2026-01-02T00:00:00Z"
    )
    expect run_command("append s - --at 2027-03-02")
      == refusal("2027-03-02T00:00:00Z is in the future")
  })
}

test "one update carries a correction, a withdrawal, a new classification and a new license"
    with scenarios {
  on_machine(() => {
    expect output_of("init s --segment-size 2") == ""

    first_batch = [
      `{"op":"publish","id":"uksc-1","court":"UKSC","subjects":["tax"],"decided":"2025-11-20","text":"Appeal alowed.\n"}`,
      `{"op":"publish","id":"uksc-2","court":"UKSC","subjects":["land"],"decided":"2025-11-21","text":"The lease stands.\n"}`,
      `{"op":"publish","id":"ewfc-1","court":"EWFC","subjects":["family"],"decided":"2025-12-01","text":"Order made.\n"}`,
      `{"op":"publish","id":"ewfc-2","court":"EWFC","subjects":["family"],"decided":"2025-12-02","text":"Order refused.\n"}`,
      `{"op":"publish","id":"ewca-7","court":"EWCA","subjects":["tax"],"decided":"2025-12-18","text":"Appeal dismissed.\n"}`,
      `{"op":"publish","id":"ewca-8","court":"EWCA","subjects":["trusts","costs"],"decided":"2025-12-19","text":"The trustee pays.\n"}`,
      `{"op":"publish","id":"uksc-3","court":"UKSC","subjects":["tax"],"decided":"2025-12-20","text":"The assessment is set aside, with costs here and below. The case goes back to the tribunal, which is to hear it afresh.\n"}`,
      `{"op":"license","customer":"acme","grants":[{"courts":["UKSC","UKPC"],"subjects":["tax","land","trusts"]},{"courts":["EWCA","EWHC"],"subjects":["tax","trusts"],"from":"2025-01-01","to":"2025-12-18"}]}`,
    ]
    expect output_of("append s - --at 2026-01-01", first_batch.join("\n")).lines()
      == [`{"appended":8,"unchanged":0,"new_customers":["acme"]}`]
    expect output_of("cut s acme --at 2026-01-02").lines() == [
      `{"customer":"acme","number":1,"kind":"full","added":4,"replaced":0,"removed":0,"segments_read":4,"segments":5,"seal":"c57f857bbf50d9fa21c68e07fc2d396887a29402320cf4025459a9ac2f0f6c30"}`,
    ]
    expect output_of("confirm s acme 1 --at 2026-01-03") == ""

    second_batch = [
      `{"op":"classify","id":"uksc-2","court":"UKSC","subjects":["family"],"decided":"2025-11-21"}`,
      `{"op":"publish","id":"uksc-1","court":"UKSC","subjects":["tax"],"decided":"2025-11-20","text":"Appeal allowed.\n"}`,
      `{"op":"withdraw","id":"ewca-7"}`,
      `{"op":"license","customer":"acme","grants":[{"courts":["UKSC","UKPC"],"subjects":["tax","land","trusts"]},{"courts":["EWCA","EWHC"],"subjects":["tax","trusts"],"from":"2025-01-01","to":"2025-12-31"}]}`,
    ]
    expect output_of("append s - --at 2026-01-04", second_batch.join("\n")).lines()
      == [`{"appended":4,"unchanged":0}`]
    expect output_of("cut s acme --at 2026-01-05").lines() == [
      `{"customer":"acme","number":2,"kind":"update","added":1,"replaced":1,"removed":2,"segments_read":4,"segments":8,"seal":"291b77e838b001495670a3770e188968e165f45788de7d4849ff18aade13e833"}`,
    ]
    expect output_of("download s acme 2").lines() == [
      `{"format":1,"customer":"acme","number":2,"cutoff":"2026-01-05T00:00:00Z","documents":3,"base":{"number":1,"seal":"c57f857bbf50d9fa21c68e07fc2d396887a29402320cf4025459a9ac2f0f6c30"}}`,
      `{"op":"remove","id":"ewca-7"}`,
      `{"op":"add","id":"ewca-8","court":"EWCA","subjects":["costs","trusts"],"decided":"2025-12-19","size":18}`,
      `The trustee pays.`,
      "",
      `{"op":"replace","id":"uksc-1","court":"UKSC","subjects":["tax"],"decided":"2025-11-20","size":16}`,
      `Appeal allowed.`,
      "",
      `{"op":"remove","id":"uksc-2"}`,
      `{"seal":"291b77e838b001495670a3770e188968e165f45788de7d4849ff18aade13e833"}`,
    ]
    expect output_of("log s").lines() == [
      `{"event":"published","position":0,"at":"2026-01-01T00:00:00Z","id":"uksc-1","court":"UKSC","subjects":["tax"],"decided":"2025-11-20","size":15}`,
      `{"event":"published","position":1,"at":"2026-01-01T00:00:00Z","id":"uksc-2","court":"UKSC","subjects":["land"],"decided":"2025-11-21","size":18}`,
      `{"event":"published","position":2,"at":"2026-01-01T00:00:00Z","id":"ewfc-1","court":"EWFC","subjects":["family"],"decided":"2025-12-01","size":12}`,
      `{"event":"published","position":3,"at":"2026-01-01T00:00:00Z","id":"ewfc-2","court":"EWFC","subjects":["family"],"decided":"2025-12-02","size":15}`,
      `{"event":"published","position":4,"at":"2026-01-01T00:00:00Z","id":"ewca-7","court":"EWCA","subjects":["tax"],"decided":"2025-12-18","size":18}`,
      `{"event":"published","position":5,"at":"2026-01-01T00:00:00Z","id":"ewca-8","court":"EWCA","subjects":["costs","trusts"],"decided":"2025-12-19","size":18}`,
      `{"event":"published","position":6,"at":"2026-01-01T00:00:00Z","id":"uksc-3","court":"UKSC","subjects":["tax"],"decided":"2025-12-20","size":120}`,
      `{"event":"licensed","position":7,"at":"2026-01-01T00:00:00Z","customer":"acme","grants":[{"courts":["UKSC","UKPC"],"subjects":["tax","land","trusts"],"delay_days":0},{"courts":["EWCA","EWHC"],"subjects":["tax","trusts"],"from":"2025-01-01","to":"2025-12-18","delay_days":0}]}`,
      `{"event":"sealed","position":8,"at":"2026-01-02T00:00:00Z","customer":"acme","number":1,"seal":"c57f857bbf50d9fa21c68e07fc2d396887a29402320cf4025459a9ac2f0f6c30"}`,
      `{"event":"confirmed","position":9,"at":"2026-01-03T00:00:00Z","customer":"acme","number":1,"seal":"c57f857bbf50d9fa21c68e07fc2d396887a29402320cf4025459a9ac2f0f6c30"}`,
      `{"event":"revised","position":10,"at":"2026-01-04T00:00:00Z","id":"uksc-2","court":"UKSC","subjects":["family"],"decided":"2025-11-21","size":18}`,
      `{"event":"revised","position":11,"at":"2026-01-04T00:00:00Z","id":"uksc-1","court":"UKSC","subjects":["tax"],"decided":"2025-11-20","size":16}`,
      `{"event":"withdrawn","position":12,"at":"2026-01-04T00:00:00Z","id":"ewca-7"}`,
      `{"event":"licensed","position":13,"at":"2026-01-04T00:00:00Z","customer":"acme","grants":[{"courts":["UKSC","UKPC"],"subjects":["tax","land","trusts"],"delay_days":0},{"courts":["EWCA","EWHC"],"subjects":["tax","trusts"],"from":"2025-01-01","to":"2025-12-31","delay_days":0}]}`,
      `{"event":"sealed","position":14,"at":"2026-01-05T00:00:00Z","customer":"acme","number":2,"seal":"291b77e838b001495670a3770e188968e165f45788de7d4849ff18aade13e833"}`,
    ]
  })
}

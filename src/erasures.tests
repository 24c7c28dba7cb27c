// The tests of who is shown as a holder of an erased text.
import server/scenarios
import ./erase_scenes {
  confirm, erase, holds_erased, judgment_store, redact, redact_after_empty_update, revise, seal,
}
import ./scenes { perform, with_store, withdraw }

test "a customer is a holder until they confirm a package that leaves no erased text"
    with scenarios {
  with_store(judgment_store, () => {
    seal("ann", "full +3 ~0 -0")
    confirm("ann 1")
    seal("ann", "update +0 ~0 -0")
    seal("bo", "full +3 ~0 -0")
    redact()
    seal("ann", "update +0 ~1 -0")
    expect erase("holders") == `["bo","ann"]`
    confirm("ann 2")
    expect holds_erased() == [`["fam"]`, `["fam"]`]
    confirm("ann 3")
    expect holds_erased() == [`["fam"]`, ""]
    expect erase("holders") == `["bo"]`
  })
}

test "status has each of a holder's documents once, in order of id" with scenarios {
  with_store(judgment_store, () => {
    seal("bo", "full +3 ~0 -0")
    redact()
    expect erase("holders") == `["bo"]`
    seal("bo", "full +3 ~0 -0")
    revise([withdraw("a"), withdraw("fam")])
    expect erase("holders") == `["bo"]`
    perform("erase s a")
    expect holds_erased() == [`["a","fam"]`, ""]
  })
}

test "going back makes a holder again, even of one that the erase never listed" with scenarios {
  is_listed = each(true, false)
  with_store(judgment_store, () => {
    redact_after_empty_update()
    seal("ann", "update +0 ~1 -0")
    seal("ann", "update +0 ~1 -0")
    if not is_listed { confirm("ann 4") }
    expect erase("holders") == if is_listed { `["ann"]` } else { "[]" }
    confirm("ann 4")
    confirm("ann 3 --back")
    expect holds_erased() == ["", ""]
    confirm("ann 2 --back")
    expect holds_erased() == ["", `["fam"]`]
    expect erase("holders") == `["ann"]`
    confirm("ann 3")
    expect holds_erased() == ["", ""]
  })
}

// What older builds wrote still works. Each folder in old_stores/ has the files that one left.
import server/scenarios { count_files_containing, run_command, write_file }
import ./erase_scenes { confirm, holds_erased, recalled, redact }
import ./scenes {
  append, deliver, end_license, on_machine, order_stands, output_of, perform, publish,
}

fn put_on_disk(files: [(Str, [u8])]) {
  for (path, contents) in files { write_file(path, contents) }
}

// Written before stores had names. It has cut an empty package for "acme", which the copy has, and
// has a customer "Acme" that was made by an empty license.
const before_names = embed "old_stores/before_names/"

test "a store and a copy from before there were names go on working, with none" with scenarios {
  on_machine(() => {
    put_on_disk(before_names)
    expect output_of("append s -", end_license("Acme")) == `{"appended":0,"unchanged":1}` + "\n"
    append("2026-01-02", [publish("a", "high", "one")])
    perform("cut s acme")
    expect deliver("acme", 2, "copy").stdout.starts_with(`{"customer":"acme","number":2,`)
    expect output_of("show copy a") == "one"
  })
}

// Written by a build that had no `erase`. Ann has confirmed a full copy of "a" and "fam", and has
// since been cut an empty update and another full copy.
const before_erase = embed "old_stores/before_erase/"

test "a store and its packages from before there were erases can be erased from" with scenarios {
  on_machine(() => {
    put_on_disk(before_erase)
    expect output_of("verify s") == `{"entries":7,"texts":2,"packages":3}` + "\n"
    redact()
    expect recalled() == ["ann 1", "ann 3"]
    expect holds_erased() == [`["fam"]`]
    expect count_files_containing("NAME") == 0
    expect output_of("verify s") == `{"entries":9,"texts":2,"packages":1}` + "\n"
  })
}

// The same store, after a build that had no `--back` erased from "fam" and confirmed a fourth
// package. So its head no longer has Ann as a holder.
const before_back = embed "old_stores/before_back/"

test "going back finds a holder that an older build had cleared" with scenarios {
  on_machine(() => {
    put_on_disk(before_back)
    expect holds_erased() == [""]
    confirm("ann 3 --back")
    expect holds_erased() == [`["fam"]`]
    expect output_of("verify s") == `{"entries":12,"texts":2,"packages":2}` + "\n"
  })
}

test "an erase that an older build recorded keeps its text out" with scenarios {
  on_machine(() => {
    put_on_disk(before_back)
    expect run_command("append s -", publish("fam", "high", "NAME")) == order_stands(1, "fam")
  })
}

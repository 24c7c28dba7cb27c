// The tests of `download`.
import server/scenarios { read_file, run_command, write_file }
import ./delivery_scenes { two_courts }
import ./scenes {
  append, corrupt, damage, license, output_of, perform, publish, refusal, with_store, withdraw,
}

test "a download is the same whatever has happened since" with scenarios {
  with_store(two_courts, () => {
    perform("cut s ann --at 2026-01-02")
    perform("download s ann 1 -o first")
    append("2026-01-02", [withdraw("a"), publish("b", "high", "new"), license("ann", "low")])
    perform("cut s ann")
    expect read_file("first") == output_of("download s ann 1")
  })
}

test "a package that's damaged or swapped isn't handed out" with scenarios {
  with_store(two_courts, () => {
    perform("cut s ann")
    perform("cut s bo")
    file = "s/packages/00000000"
    corrupt(file)
    expect run_command("download s ann 1") == damage(file, "its seal is broken")
    write_file(file, output_of("download s bo 1"))
    expect run_command("download s ann 1") == damage(file, "it isn't the package that was sealed")
  })
}

test "downloads that are refused" with scenarios {
  with_store(two_courts, () => {
    perform("cut s ann --at 2026-01-03")
    expect run_command("download s ann 0") == refusal(`"ann" has no package 0`)
    expect run_command("download s bo 1") == refusal(`"bo" has no package 1`)
    expect run_command("download s ann 1 -o s/head") == refusal("s/head is inside the store")
  })
}

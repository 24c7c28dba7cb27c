// The tests of `verify`.
import system { FakeDisk }
import server/scenarios { remove_file, run_command }
import ./delivery_scenes { confirm_first_package, two_courts }
import ./documents { Revision }
import ./erase_scenes { judgment_store, redact_after_two_editions }
import ./history { Entry }
import ./samples { day, version }
import ./scenes { corrupt, damage, output_of, perform, with_store }
import ./store as stores

test "verify finds any kind of file that's damaged or missing" with scenarios {
  file = each(
    "s/segments/00000001",
    "s/segments/00000001.index",
    "s/texts/00000001",
    "s/packages/00000000",
  )
  with_store(two_courts, () => {
    confirm_first_package()
    expect output_of("verify s") == `{"entries":8,"texts":4,"packages":1}` + "\n"
    corrupt(file)
    outcome = run_command("verify s")
    expect outcome.exit_code == 3 and outcome.stderr.starts_with("deliveries: {file} is damaged: ")
    remove_file(file)
    expect run_command("verify s") == scenarios.CommandResult {
      exit_code: 3,
      stderr: "deliveries: {file}: no such file or folder\n",
    }
  })
}

test "verify still finds damage to the texts and packages that remain" with scenarios {
  (file, reason) = each(
    ("s/texts/00000000", "a text's checksum is wrong"),
    ("s/packages/00000001", "its seal is broken"),
  )
  with_store(judgment_store, () => {
    redact_after_two_editions()
    perform("erase s fam")
    corrupt(file)
    expect run_command("verify s") == damage(file, reason)
    remove_file(file)
    expect run_command("verify s").stderr == "deliveries: {file}: no such file or folder\n"
  })
}

// No command writes such a history, so this goes round them.
test "a revision that doesn't start from its document's last version is found"
    with Fs, Disk, FileInfo, FileControl = FakeDisk.new() {
  stores.create("s", none, 2)
  revision = Revision { id: "a", before: version("high"), after: none }
  stores.change("s", (edit store) => store.append(Entry { at: day(0), event: :revised(revision) }))

  expect stores.view("s", verify) fails Damaged {
    reason: "entry 0 doesn't follow its document's last one",
    ..,
  }
}

import system { FakeDisk }
import ./documents { Revision }
import ./history { Entry }
import ./samples { day, version }
import ./store as stores

with Fs, Disk, FileInfo, FileControl = FakeDisk.new()

// No command writes such a history, so this goes round them.
test "a revision that doesn't start from its document's last version is found" {
  stores.create("s", none, 2)
  revision = Revision { id: "a", before: version("high"), after: none }
  stores.change("s", (edit store) => store.append(Entry { at: day(0), event: :revised(revision) }))

  expect stores.view("s", verify) fails Damaged {
    reason: "entry 0 doesn't follow its document's last one",
    ..,
  }
}

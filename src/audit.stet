// Reads the whole store. A cut skips most of it, so damage could otherwise lie unnoticed for years.
import json { Json }
import ./deliveries
import ./documents { Name, Version }
import ./problems { Damaged }
import ./store { Store }
import ./texts { TextReader }

pub data Checked is Json { entries: Size, texts: Size = 0, packages: Size = 0 }

pub fn verify(store: Store) -> Checked {
  for number in 0..store.segment_count() - 1 { _ = store.id_hashes(number) }

  erasures = store.ledger().erasures
  var checked = Checked { entries: store.ledger().size }
  var versions = Map<Name, Version?>(), texts = TextReader(store.home)
  store.read_history((position, entry) => match entry.event {
    :revised(revision) => {
      // The proof that a comparison is exact rests on this.
      if revision.before
          != replace(edit versions.get_or_insert(revision.id, none), revision.after) {
        fail Damaged {
          file: store.home.name_of(),
          reason: "entry {position} doesn't follow its document's last one",
        }
      }

      if revision.after is some(version)
          and revision.before?.text != version.text
          and not erasures.has_text(revision.id, position, version.text.digest) {
        _ = texts.read(version)
        checked.texts += 1
      }
    }
    :sealed(delivery) => if not erasures.is_recalled(delivery.package()) {
      _ = deliveries.open_package(store, delivery)
      checked.packages += 1
    }
    :licensed(_) | :confirmed(_) | :reversed(_) | :erased(_) => {}
  })

  checked
}

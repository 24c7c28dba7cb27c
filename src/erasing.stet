// Erases a document's old texts, in two steps. The first records the erasure, after which no
// command needs what it erased. The second destroys that, and can be repeated until it's done.
import json { Json }
import ./documents { Name }
import ./erasures { Erasure }
import ./history { Entry }
import ./instants { Instant }
import ./problems { Refused }
import ./store { Store }
import ./texts
import ./trails { Trail }

pub data EraseReport is Json { id: Name, texts: Size }

// Records nothing if there's nothing left to erase.
pub fn record(edit store: Store, id: Name, at: Instant) -> EraseReport {
  trail = Trail.of(store, id)
  if trail.wordings.is_empty() {
    fail Refused { reason: "there has never been a document {json.quote(id)}" }
  }

  erasure = plan(store, trail)
  if erasure.texts > 0 { store.append(Entry { at, event: :erased(erasure) }) }
  EraseReport { id, texts: erasure.texts }
}

fn plan(store: Store, trail: Trail) -> Erasure {
  earlier = store.ledger().erasures
  kept = trail.current?.text.digest
  doomed = trail.wordings.filter(wording => {
    wording.text.digest != kept
      and not earlier.has_text(trail.id, wording.position, wording.text.digest)
  })

  Erasure { id: trail.id, kept, texts: Set.of(doomed.map(wording => wording.text.digest)).size }
}

// Destroys whatever is left of the document's erased texts. Call it with the store locked.
pub fn destroy(store: Store, id: Name) {
  trail = Trail.of(store, id)
  erasures = store.ledger().erasures
  erased =
    trail.wordings.filter(wording => erasures.has_text(id, wording.position, wording.text.digest))
  texts.destroy(store.folder, erased.map(wording => wording.text))
}

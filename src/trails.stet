// Follows one document through the history, to find where its texts have gone.
import ./documents { Name, StoredText, Version }
import ./history { Entry }
import ./store { Store }

// The text that the revision at this position left the document with.
pub data Wording { position: Size, text: StoredText }

pub data Trail { id: Name, current: Version? = none, wordings: List<Wording> = [] }

pub fn Trail.of(store: Store, id: Name) -> Trail {
  var trail = Trail { id }
  store.read_history((position, entry) => trail.take_in(position, entry))
  trail
}

fn Trail.take_in(edit self, position: Size, entry: Entry) {
  if entry.event is :revised(revision) and revision.id == @id {
    @current = revision.after
    if revision.after is some(version) { @wordings.push(Wording { position, text: version.text }) }
  }
}

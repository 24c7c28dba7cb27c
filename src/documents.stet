// What the history knows about a document. The text itself is kept apart, so that deciding who gets
// a document never has to read it.
import time { Date }
import ./instants { Instant }

// A document's id, or the name of a court, a subject, a customer or a store.
pub type Name = Text where not it.is_empty(), "can't be empty"

// A SHA-256.
pub type Digest = [u8; 32]

pub data Classification { court: Name, subjects: List<Name>, decided: Date }

// Where a text is stored, and what it has to hash to.
pub data StoredText { file: Size, offset: Size, size: Size, digest: Digest }

pub data Version {
  classification: Classification,
  released: Instant,  // when the document entered the collection, which is when delays start
  text: StoredText,
}

// One change to one document. A side is none if the document isn't in the collection. Because a
// revision repeats the version that it ends, a segment can be understood without those before it.
pub data Revision { id: Name, before: Version?, after: Version? }

// Returns true if a customer who holds one of the two has no need of the other.
pub fn Version.reads_like(self, other: Version) -> Bool {
  // Only when it was released and where its text is stored may differ.
  claim result
    == (other == Version {
      ..self,
      released: other.released,
      text: StoredText { ..other.text, size: @text.size, digest: @text.digest },
    })

  @classification == other.classification
    and @text.size == other.text.size
    and @text.digest == other.text.digest
}

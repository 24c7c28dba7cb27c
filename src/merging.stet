// Merges a package with a copy, a document at a time. The claims say what comes of it, in terms of
// the records that each file's Reader has returned.
part of copies

// Writes a copy's documents.
type CopyWriter {
  count: Size = 0,
  documents: ProofOnly<SpecMap<Text, Document>> = proof_only(SpecMap.new()),
}
  claim @count == @documents.size()

fn CopyWriter.write(edit self, label: Label, text: [u8], add: fn([u8]) fails io.Error) {
  // They go in order of id, and none goes twice.
  proved require every id: Text {
    if @documents.has(id) { id < label.id }
  }

  claim if succeeds {
    identical(@documents, (old @documents).with_entry(label.id, (label, text)))
  }

  claim if succeeds {
    packages.write_line called and packages.write_text(text: text) called
  }

  packages.write_line(Record.add(label), add)
  packages.write_text(text, add)
  @count += 1
  @documents = proof_only(@documents.with_entry(label.id, (label, text)))
}

// A record adds a document that the copy has, or replaces or removes one that it hasn't.
data Conflict { record: Record }

// The document that a file's records leave under this id, among those that have been read.
spec fn document_in(file: Reader, id: Text) -> Document? {
  match file.records.get(id) {
    some((:add(label) | :replace(label), text)) => (label, text)
    else => none
  }
}

spec fn held_document(held: OpenCopy?, id: Text) -> Document? {
  if held is some(opened) { document_in(opened.reader, id) } else { none }
}

// The package has the last word on each id that it names, and the rest stay as they were.
spec fn merged_document(held: OpenCopy?, package: Reader, id: Text) -> Document? {
  if package.records.has(id) { document_in(package, id) } else { held_document(held, id) }
}

spec fn fits(record: Record, held: OpenCopy?, id: Text) -> Bool {
  (record is :add(_)) == (held_document(held, id) is none)
}

// The copy has already given out its document with this id, if it has one.
spec fn has_passed(held: OpenCopy?, id: Text) -> Bool {
  if held is some(opened) and opened.ahead is some((label, _)) { id < label.id } else { true }
}

// The document that's ahead is the last one read, and there's none only at the end of the file.
spec fn is_in_step(held: OpenCopy?) -> Bool {
  opened = held else return true
  (label, text) = opened.ahead else return opened.reader.is_finished()
  opened.reader.last_id == label.id
    and document_in(opened.reader, label.id) == (label, text)
    and every id: Text {
      if opened.reader.records.has(id) { id <= label.id }
    }
}

// No document has been taken from either file.
spec fn are_unread(held: OpenCopy?, package: Reader) -> Bool {
  package.records.is_empty()
    and package.last_id.is_empty()
    and is_in_step(held)
    and every id: Text {
      if has_passed(held, id) { held_document(held, id) is none }
    }
}

// Writes the documents that the copy has once the package is applied.
fn merge(
  edit held: OpenCopy?,
  edit package: Reader,
  edit writer: CopyWriter,
  add: fn([u8]) fails io.Error,
) {
  proved require are_unread(held, package), writer.documents.is_empty()

  // It reads both files to their ends, and writes just what they come to together.
  claim if succeeds { package.is_finished() }
  claim if succeeds and old held is not none {
    held is some(opened) and opened.reader.is_finished()
  }

  claim every id: Text {
    if succeeds {
      writer.documents.get(id) == merged_document(held, package, id)
    }
  }

  // It finds a conflict if there is one, and never otherwise.
  claim every id: Text {
    if succeeds and package.records.get(id) is some((record, _)) { fits(record, held, id) }
  }

  claim if fails Conflict(conflict) {
    has_passed(held, package.last_id) and not fits(conflict.record, held, package.last_id)
  }

  while package.read_record() is some((record, text)) {
    invariant is_in_step(held), has_passed(held, package.last_id)
    invariant (held is none) == (old held is none)
    invariant every id: Text {
      if id <= package.last_id {
        writer.documents.get(id) == merged_document(held, package, id)
      } else {
        not package.records.has(id)
          and not writer.documents.has(id)
          and if has_passed(held, id) { held_document(held, id) is none }
      }
    }

    invariant every id: Text {
      if package.records.get(id) is some((done, _)) { fits(done, held, id) }
    }

    was_held = carry_over(edit held, package.last_id, edit writer, add)
    if was_held == (record is :add(_)) { fail Conflict { record } }
    if record is :add(label) | :replace(label) { writer.write(label, text, add) }
  }

  _ = carry_over(edit held, none, edit writer, add)
}

spec fn is_before(id: Text, limit: Text?) -> Bool {
  if limit is some(end) { id < end } else { true }
}

// Writes the held documents that come before the limit, or all that are left if there's none. Then
// it drops the one whose id is the limit, and returns true if there was one.
fn carry_over(
  edit held: OpenCopy?,
  limit: Text?,
  edit writer: CopyWriter,
  add: fn([u8]) fails io.Error,
) -> Bool {
  proved require is_in_step(held)
  proved require every id: Text {
    if writer.documents.has(id) { has_passed(held, id) }
  }

  claim if succeeds { is_in_step(held) and (held is none) == (old held is none) }
  claim if succeeds and limit is none and held is some(opened) { opened.ahead is none }
  claim if succeeds and limit is some(end) {
    has_passed(held, end)
      and result == (not has_passed(old held, end) and held_document(held, end) is not none)
  }

  claim every id: Text {
    if succeeds {
      if has_passed(old held, id) {
        has_passed(held, id)
          and held_document(held, id) == held_document(old held, id)
          and writer.documents.get(id) == (old writer).documents.get(id)
      } else if is_before(id, limit) {
        writer.documents.get(id) == held_document(held, id)
      } else {
        not writer.documents.has(id)
          and if id != limit and has_passed(held, id) { held_document(held, id) is none }
      }
    }
  }

  while next_up_to(edit held, limit) is some((label, text)) {
    invariant is_in_step(held), (held is none) == (old held is none)
    invariant every id: Text {
      if has_passed(old held, id) {
        has_passed(held, id)
          and held_document(held, id) == held_document(old held, id)
          and writer.documents.get(id) == (old writer).documents.get(id)
      } else if has_passed(held, id) {
        writer.documents.get(id) == held_document(held, id)
          and (is_before(id, limit) or held_document(held, id) is none)
      } else {
        not writer.documents.has(id)
      }
    }

    if label.id == limit { return true }
    writer.write(label, text, add)
  }

  false
}

fn next_up_to(edit held: OpenCopy?, limit: Text?) -> Document? {
  edit opened = held else return none
  if limit is some(end) and opened.ahead is some((label, _)) and label.id > end { return none }
  opened.next()
}

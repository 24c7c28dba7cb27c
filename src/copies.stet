// The customer's side of a delivery. A copy is a folder with one file, which has the form of a full
// package, but with a receipt for a header. Applying a package merges the two into a new file.
import io
import json { Json }
import ./documents { Name }
import ./instants { Instant }
import ./packages { Header, Label, Reader, Record, Seal }
import ./problems { Refused }

// Describes the last package that was applied.
pub data Receipt { customer: Name, number: Size, cutoff: Instant, documents: Size, seal: Seal }

pub Receipt is Json { is_saved = true }

table Misfit     | reason: Str {
  other_customer | "it's for another customer"
  outdated       | "the copy already has a package at least as recent"
  no_copy        | "it's an update, and a new copy has to start from a full one"
  other_base     | "it doesn't follow the copy's last package. Confirm that one, and cut another"
}

fn misfit(header: Header, held: Receipt?) -> Misfit? {
  // A copy never goes back in time or takes on another customer's documents, and an update only
  // ever changes the copy that it was worked out for.
  claim if result is none and held is some(last) {
    last.customer == header.customer and last.number < header.number
  }

  claim if result is none and header.base is some(base) { held?.seal == base.seal }

  // A full copy can start a new copy. After that, any later package for the same customer is let
  // in, if it's a full copy or an update from the last one.
  claim if held is none and header.base is none { result is none }
  claim if held is some(last) and last.customer == header.customer and last.number < header.number {
    if header.base is none or header.base?.seal == last.seal { result is none }
  }

  receipt = held else return if header.base is none { none } else { :no_copy }
  if receipt.customer != header.customer { return :other_customer }
  if receipt.number >= header.number { return :outdated }
  if header.base is some(base) and base.seal != receipt.seal { return :other_base }
  none
}

// Reads a copy's documents in order of id, one ahead of the caller.
unique type OpenCopy { reader: Reader, receipt: Receipt, ahead: (Label, List<u8>)? = none }

fn documents_path(folder: Path) -> Path { "{folder}/documents" }

fn OpenCopy.find(folder: Path) -> OpenCopy? {
  var reader = Reader.open(documents_path(folder)) catch io.Error { reason: :missing, .. } {
    return none
  }

  receipt = reader.read_line<Receipt>()
  var opened = OpenCopy { reader, receipt }
  _ = opened.next()
  opened
}

fn OpenCopy.new(folder: Path) -> OpenCopy {
  OpenCopy.find(folder) else fail Refused { reason: "there's no copy in {folder}" }
}

fn OpenCopy.next(edit self) -> (Label, List<u8>)? {
  current = @ahead.take()
  match take @reader.read_record() {
    some((:add(label), text)) => @ahead = (label, text)
    some(_) => fail @reader.damage("it isn't a full copy")
    none => {}
  }

  current
}

// Passes on the documents that come before this id, and then returns the id's own text, if it's
// there.
fn OpenCopy.advance_to<E>(edit self, id: Str, pass: fn(Label, [u8]) fails E) -> List<u8>? {
  while @ahead is some((upcoming, _)) and upcoming.id[..] <= id {
    (label, text) = try @next()
    if label.id == id { return text }
    pass(label, text)
  }

  none
}

// Applying the copy's last package again changes nothing, so a run that was cut off can be
// repeated.
pub fn apply(folder: Path, package_path: Path) -> Receipt {
  // The copy is replaced in one step, and only by a package that `misfit` has let in.
  claim before packages.save(_, _) { misfit returned none }
  claim packages.save.calls.size <= 1
  claim never uses files except [files.read, io.make_folders, io.lock, io.sync, packages.save]

  // It's asked about the package's own header and the copy's own receipt.
  claim before misfit(header, last) {
    (any Reader.read_line<Header>(_) returned line { line == header })
      and any OpenCopy.find(_) returned found { found?.receipt == last }
  }

  // Only `misfit` turns a package away as out of turn.
  claim if fails Refused(_) { misfit returned some(_) and packages.save never called }

  var package = Reader.open(package_path)
  header = package.read_line<Header>()
  Header { customer, number, cutoff, documents, .. } = header
  receipt = Receipt { customer, number, cutoff, documents, seal: package.seal }

  io.make_folders(folder)
  _lock = io.lock("{folder}/")
  var held = OpenCopy.find(folder)
  if held?.receipt == receipt {
    io.sync(folder)
    return receipt
  }

  if misfit(header, held?.receipt) is some(problem) {
    fail Refused { reason: "can't apply package {number}: {problem.reason}" }
  }

  if header.base is none { held = none }
  _ = packages.save(documents_path(folder), add => {
    packages.write_line(receipt, add)
    var count = 0
    merge(edit held, edit package, (label, text) => {
      packages.write_line(Record.add(label), add)
      packages.write_text(text, add)
      count += 1
    })

    if count != documents {
      fail package.damage("it leaves {count} documents, and not {documents}")
    }
  })

  receipt
}

// Passes on each document that the copy has once the package is applied, in order of id.
fn merge(edit held: OpenCopy?, edit package: Reader, keep: fn(Label, [u8]) fails io.Error) {
  while package.read_record() is some((record, text)) {
    was_held = if edit held is some(opened) {
      opened.advance_to(record.id(), keep) is not none
    } else {
      false
    }

    if was_held == (record is :add(_)) {
      fail package.damage("its change to {json.quote(record.id())} doesn't fit the copy")
    }

    if record is :add(label) | :replace(label) { keep(label, text) }
  }

  if edit held is some(opened) {
    while opened.next() is some((label, text)) { keep(label, text) }
  }
}

pub fn receipt_of(folder: Path) -> Receipt { OpenCopy(folder).receipt }

pub fn each_label(folder: Path, visit: fn(Label)) {
  var opened = OpenCopy(folder)
  while opened.next() is some((label, _)) { visit(label) }
}

pub fn text_of(folder: Path, id: Name) -> List<u8> {
  var opened = OpenCopy(folder)
  opened.advance_to(id, (_, _) => {})
    else fail Refused { reason: "the copy has no document {json.quote(id)}" }
}

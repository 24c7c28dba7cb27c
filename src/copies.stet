// The customer's side of a delivery. A copy is a folder with one file, which has the form of a full
// package, but with a receipt for a header. Applying a package merges the two into a new file.
part merging

import io
import json { Json }
import ./documents { Name }
import ./homes { Home, Layout }
import ./instants { Instant }
import ./packages { Header, Label, Reader, Record, Seal }
import ./problems { Refused }

// Describes the last package that was applied.
pub data Receipt {
  store: Name?,
  customer: Name,
  number: Size,
  cutoff: Instant,
  documents: Size,
  seal: Seal,
}

pub Receipt is Json { is_saved = true }

table Misfit     | reason: Str {
  other_store    | "it's from another store"
  other_customer | "it's for another customer"
  outdated       | "the copy already has a package at least as recent"
  no_copy        | "it's an update, and a new copy has to start from a full one"
  behind         | "it follows a package that the copy hasn't had. Apply that one first, or cut a full copy"
  other_base     | "it doesn't follow the copy's last package. Confirm that one, and cut another"
}

fn misfit(header: Header, held: Receipt?) -> Misfit? {
  // Another store's package is always turned away for that reason, and no other package is.
  claim (result is some(:other_store)) == (held is some(last) and last.store != header.store)

  // A copy never goes back in time or takes on another customer's documents, and an update only
  // ever changes the copy that it was worked out for.
  claim if result is none and held is some(last) {
    last.customer == header.customer and last.number < header.number
  }

  claim if result is none and header.base is some(base) { held?.seal == base.seal }

  // A full copy can start a new copy. After that, any later package from the same store for the
  // same customer is let in, if it's a full copy or an update from the last one.
  claim if held is none and header.base is none { result is none }
  claim if held is some(last)
      and last.store == header.store
      and last.customer == header.customer
      and last.number < header.number {
    if header.base is none or header.base?.seal == last.seal { result is none }
  }

  // An update's base has been confirmed, so the copy is told to confirm its last package only if
  // that's a later one.
  claim if result is some(:other_base) {
    held is some(last) and header.base is some(base) and base.number < last.number
  }

  receipt = held else return if header.base is none { none } else { :no_copy }
  if receipt.store != header.store { return :other_store }
  if receipt.customer != header.customer { return :other_customer }
  if receipt.number >= header.number { return :outdated }
  if header.base is some(base) and base.seal != receipt.seal {
    return if base.number < receipt.number { :other_base } else { :behind }
  }

  none
}

// Reads a copy's documents in order of id, one ahead of the caller.
unique type OpenCopy { reader: Reader, receipt: Receipt, ahead: Document? = none }

type Document = (Label, List<u8>)

const layout = Layout { key_file: "documents" }

fn OpenCopy.find(home: Home) -> OpenCopy? {
  var reader = Reader.open(try home.open_key_file())

  // The run that wrote this copy may have died before it was durable. A power cut mustn't undo a
  // receipt that we go on to report, since the publisher will cut updates from it.
  home.sync()

  receipt = reader.read_line<Receipt>()
  var opened = OpenCopy { reader, receipt }
  _ = opened.next()
  opened
}

fn OpenCopy.new(folder: Path) -> OpenCopy {
  no_copy = Refused { reason: "there's no copy in {folder}" }
  home = Home.find(folder, layout, :reading) else fail no_copy
  OpenCopy.find(home) else fail no_copy
}

fn OpenCopy.next(edit self) -> Document? {
  current = @ahead.take()
  match take @reader.read_record() {
    some((:add(label), text)) => @ahead = (label, text)
    some(_) => fail @reader.damage("it isn't a full copy")
    none => {}
  }

  current
}

// Applying the copy's last package again changes nothing, so a run that was cut off can be
// repeated.
pub fn apply(folder: Path, package_path: Path) -> Receipt {
  // The copy is replaced in one step, and only by a package that `misfit` has let in.
  claim before packages.save(_, _, _) { misfit returned none }
  claim packages.save.calls.size <= 1
  claim never uses files except [
    files.read,
    Home.find,
    Home.create,
    Home.lock,
    Home.sync,
    packages.save,
  ]

  // A copy is only ever replaced by a package from its own store, and stays with that store.
  claim before rewrite(_, next, _, _) {
    (any Reader.read_line<Header>(_) returned line { line.store == next.store })
      and any OpenCopy.find(_) returned found {
        if found is some(opened) { opened.receipt.store == next.store }
      }
  }

  claim never uses packages.save except [rewrite]

  // It's asked about the package's own header and the copy's own receipt.
  claim before misfit(header, last) {
    (any Reader.read_line<Header>(_) returned line { line == header })
      and any OpenCopy.find(_) returned found { found?.receipt == last }
  }

  // An update is merged with what the copy holds, and a full copy with nothing.
  claim before rewrite(_, _, held, _) {
    any misfit(header, _) returned none { (held is none) == (header.base is none) }
  }

  // It succeeds only once the merge has been saved, or if the copy already has this package.
  claim if succeeds {
    (merge returned _ and packages.save returned _)
      or any OpenCopy.find(_) returned found { found?.receipt == result }
  }

  // Only `misfit` turns a package away as out of turn.
  claim if fails Refused(_) { misfit returned some(_) and packages.save never called }

  // Checking a package can take seconds, so the folder is opened first. But it's made only for a
  // sound one.
  existing = Home.find(folder, layout, :filling)
  var package = Reader.open(io.open(package_path))
  header = package.read_line<Header>()
  Header { store, customer, number, cutoff, documents, .. } = header
  receipt = Receipt { store, customer, number, cutoff, documents, seal: package.input.seal }

  var home = existing else Home.create(folder, layout)
  _lock = home.lock()
  var held = OpenCopy.find(home)
  if held?.receipt == receipt { return receipt }

  if misfit(header, held?.receipt) is some(problem) {
    fail Refused { reason: "can't apply package {number}: {problem.reason}" }
  }

  // There was no folder when the command began, so this copy has come from somewhere else.
  if home.is_new and held is not none { fail home.changed() }

  if header.base is none { held = none }
  rewrite(home, receipt, edit held, edit package)
  receipt
}

fn rewrite(home: Home, receipt: Receipt, edit held: OpenCopy?, edit package: Reader) {
  proved require are_unread(held, package)

  _ = packages.save(home, layout.key_file, add => {
    packages.write_line(receipt, add)
    var writer = CopyWriter {}
    merge(edit held, edit package, edit writer, add) catch Conflict(conflict) {
      fail package.damage("its change to {json.quote(conflict.record.id())} doesn't fit the copy")
    }

    if writer.count != receipt.documents {
      fail package.damage("it leaves {writer.count} documents, and not {receipt.documents}")
    }
  })
}

pub fn receipt_of(folder: Path) -> Receipt { OpenCopy(folder).receipt }

pub fn each_label(folder: Path, visit: fn(Label) fails io.Error) {
  var opened = OpenCopy(folder)
  while opened.next() is some((label, _)) { visit(label) }
}

pub fn text_of(folder: Path, id: Name) -> List<u8> {
  var opened = OpenCopy(folder)
  while opened.next() is some((label, text)) and label.id <= id {
    if label.id == id { return text }
  }

  fail Refused { reason: "the copy has no document {json.quote(id)}" }
}

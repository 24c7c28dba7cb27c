// The command line. Each command prints its result as lines of JSON.
import cli
import io
import json { Json }
import system
import ./audit
import ./confirming
import ./copies
import ./cutting
import ./documents { Name }
import ./downloading
import ./erasing
import ./history { Entry }
import ./instants { Instant }
import ./intake
import ./meaning { brings_back_erased }
import ./packages { write_line }
import ./problems { Damaged, Refused }
import ./reports
import ./store as stores { reads_agree }
import ./texts

// Every command that changes a store leaves it sound, so the claims about a cut apply to the next.
claim before stores.commit(changed) {
  any stores.open(_) returned opened {
    every saved: List<Entry> {
      if opened.is_opened_on(saved) and reads_agree(saved) { changed.is_sound(saved) }
    }
  }
}

// No command changes a store's name.
claim before stores.commit(changed) {
  any stores.open(_) returned opened { changed.name() == opened.name() }
}

claim never uses stores.save_head except [stores.create, stores.commit]

// A path can come to lead to another store or copy at any moment. So nothing is changed or locked
// by its path, except for the file that `download` is asked to write.
claim never uses files except [
  files.read,
  io.save_or_print,
  io.sync_parent,
  io.Folder.open_to_edit,
  io.Folder.open_or_create,
  io.Folder.lock,
  io.Folder.make_folders,
  io.Folder.save_with,
  io.Folder.remove,
  io.Folder.sync,
]

// Ending a license never makes a customer. This isn't part of being sound, since an older store may
// have such an entry.
claim before stores.Store.append(store, entry) {
  if entry.event is :licensed(license) and license.grants.is_empty() {
    store.ledger().accounts.has(license.customer)
  }
}

// An erase destroys only what a committed history has erased, and reports only once that's done.
claim before erasing.destroy(store, _) { store.appended.is_empty() }
claim before print<erasing.EraseReport>(erased) { erasing.destroy(_, erased.id) returned _ }
claim never uses io.Folder.remove except [erasing.destroy]
claim never uses texts.destroy except [erasing.destroy]

// An erased text comes back under its id only from a line that says that the order was lifted.
claim before stores.Store.append(_, entry) {
  any stores.open(_) returned opened {
    every saved: List<Entry> {
      if opened.is_opened_on(saved)
          and reads_agree(saved)
          and entry.event is :revised(revision)
          and brings_back_erased(saved, revision) {
        last intake.parse(_) returned :publish(line)
          and line.id == revision.id
          and line.order_lifted
      }
    }
  }
}

// No cutoff is in the future, where it would release documents before their delay is over.
claim before cutting.cut(_, _, cutoff, _) {
  any Clock.now() returned now { cutoff.seconds <= now.seconds() }
}

// Keeps a history of documents and licenses, and cuts sealed update packages for each customer.
type Command =
  | init(store: cli.File, Init)  // make an empty store
  | append(store: cli.File, file: cli.FileOrDash, Dated)  // add documents and licenses
  | cut(store: cli.File, customer: Name, Cut)  // seal a customer's next package
  | download(store: cli.File, customer: Name, number: Size, Download)  // copy a package out
  | confirm(store: cli.File, customer: Name, number: Size, Confirm)  // record that one was applied
  | erase(store: cli.File, id: Name, Dated)  // destroy a document's old texts
  | status(store: cli.File)  // print each customer's state
  | log(store: cli.File)  // print the history
  | verify(store: cli.File)  // check every file of a store
  | apply(folder: cli.File, package: cli.File)  // bring a customer's copy up to date
  | receipt(folder: cli.File)  // describe a copy's last package
  | list(folder: cli.File)  // list a copy's documents
  | show(folder: cli.File, id: Name)  // print a text from a copy

data Init {
  name: Name?,                              // the store's name for good, which its packages carry
  segment_size: stores.SegmentSize = 4096,  // the number of entries in a segment
}

data Dated {
  at: Instant?,  // when it happened, if not now
}

data Cut {
  at: Instant?,  // the cutoff, if not now
  full: Bool,    // make a full copy even if an update is smaller
}

data Confirm {
  at: Instant?,  // when it happened, if not now
  back: Bool,    // go back to a package before the last confirmed one
}

data Download {
  out: cli.File?,  // where to write it, if not to standard output
}

Command is cli.Cli
Init is cli.Cli { name as "--name NAME" }
Cut is cli.Cli { at as "--at TIME" }
Confirm is cli.Cli { at as "--at TIME" }
Download is cli.Cli { out as "-o --out FILE" }
Dated is cli.Cli { at as "--at TIME" }

const exit_refused = 1
const exit_file_failure = 3

// Call this with the store locked, or a run that had to wait would have a stale time. The future is
// refused because a cutoff there would release documents before their delay is over.
fn effective_time(requested: Instant?) -> Instant {
  now = Instant.of(Clock.now())
  at = requested else return now
  if at.seconds > now.seconds { fail Refused { reason: "{at} is in the future" } }
  at
}

fn print<T: Json>(value: T) { io.with_stdout(add => write_line(value, add)) }

fn run(command: Command) {
  // Only `confirm --back` records a reversal.
  claim before history.Ledger.record(_, entry) {
    if entry.event is :reversed(_) { command is :confirm(_, _, _, options) and options.back }
  }

  match command {
    :init(folder, options) => stores.create(folder.path(), options.name, options.segment_size)
    :append(folder, file, options) => print(stores.change(folder.path(), (edit store) => {
      intake.append(edit store, io.reader_or_stdin(file.path()), effective_time(options.at))
    }))
    :cut(folder, customer, options) => print(stores.change(folder.path(), (edit store) => {
      cutting.cut(edit store, customer, effective_time(options.at), options.full)
    }))
    :download(folder, customer, number, options) => {
      downloading.download(folder.path(), customer, number, options.out?.path())
    }
    :confirm(folder, customer, number, options) => stores.change(folder.path(), (edit store) => {
      confirming.confirm(edit store, customer, number, effective_time(options.at), options.back)
    })
    :erase(folder, id, options) => print(
      stores.change_then(
        folder.path(),
        (edit store) => erasing.record(edit store, id, effective_time(options.at)),
        store => erasing.destroy(store, id),
      )
    )
    :status(folder) => stores.view(folder.path(), store => {
      for customer, account in store.ledger().accounts {
        print(reports.standing(customer, account, store.ledger().erasures))
      }
    })
    :log(folder) => stores.view(folder.path(), store => io.with_stdout(add => {
      store.read_history((position, entry) => write_line(reports.logged(position, entry), add))
    }))
    :verify(folder) => print(stores.inspect(folder.path(), audit.verify))
    :apply(folder, package) => print(copies.apply(folder.path(), package.path()))
    :receipt(folder) => print(copies.receipt_of(folder.path()))
    :list(folder) => io.with_stdout(add => {
      copies.each_label(folder.path(), label => write_line(label, add))
    })
    :show(folder, id) => io.with_stdout(add => add(copies.text_of(folder.path(), id)))
  }
}

fn report(exit_code: u8, message: Str) -> u8 {
  io.report(exit_code, "deliveries: {system.unquoted_line(message)}")
}

fn main() -> u8 {
  command = cli.read<Command>("deliveries") catch e { return cli.report(e) }
  run(command) catch failure {
    return match failure {
      Refused(e) => report(exit_refused, e.reason)
      Damaged(e) => report(exit_file_failure, "{e.file} is damaged: {e.reason}")
      io.Error(e) => report(exit_file_failure, e.unquoted())
    }
  }

  0
}

// Turns the publisher's instructions, one JSON object to a line, into entries of the history.
import format { Flat }
import io
import json { Json }
import sha256 { sha256 }
import ./catalog { Catalog }
import ./documents { Classification, Digest, Name, Revision, Version }
import ./erased_texts { ErasedTexts }
import ./history { Entry, Event, License }
import ./homes { Home }
import ./instants { Instant }
import ./meaning { brings_back_erased, follows, has_no_text_from, version_after, was_ever_erased }
import ./problems { Refused }
import ./store { Store, reads_agree }
import ./texts { TextFile }

type Instruction = publish(Publish) | classify(Classify) | withdraw(Withdraw) | license(License)

data Publish {
  id: Name,
  classification: Flat<Classification>,
  text: Text,
  order_lifted: Bool = false,
}

data Classify { id: Name, classification: Flat<Classification> }
data Withdraw { id: Name }

Instruction is Json { tag = :member("op") }

pub data Tally { appended: Size, unchanged: Size, new_customers: List<Name> = [] }

pub Tally is Json { omits_defaults = true }

type Batch { at: Instant, catalog: Catalog, erased_texts: ErasedTexts, text_file: TextFile }

pub fn append(edit store: Store, take input: io.Reader, at: Instant) -> Tally {
  // Whatever the instructions are, each revision starts from its document's last version, and a
  // correction keeps its time of release.
  claim every saved: List<Entry> {
    if succeeds and (old store).is_opened_on(saved) and reads_agree(saved) { store.is_sound(saved) }
  }

  // It reports just the customers that it made, in the order that it made them.
  claim if succeeds {
    store.ledger().accounts.keys() == (old store).ledger().accounts.keys() + result.new_customers
  }

  // It never writes over a file of texts that the history refers to.
  claim before texts.save_with(_, file, _) {
    every saved: List<Entry> {
      if (old store).is_opened_on(saved) { has_no_text_from(saved, file) }
    }
  }

  store.ledger().check_time(at)
  number = store.ledger().text_files
  var tally = Tally { appended: 0, unchanged: 0 }
  home: read Home = store.home
  texts.save_with(home, number, add_text => {
    tally = append_lines(edit store, edit input, at, TextFile { number }, add_text)
  })

  tally
}

fn append_lines(
  edit store: Store,
  edit input: io.Reader,
  at: Instant,
  text_file: TextFile,
  add_text: fn([u8]) fails io.Error,
) -> Tally {
  claim every saved: List<Entry> {
    if succeeds and (old store).is_opened_on(saved) and reads_agree(saved) { store.is_sound(saved) }
  }

  claim if succeeds {
    store.ledger().accounts.keys() == (old store).ledger().accounts.keys() + result.new_customers
  }

  var batch = Batch {
    at,
    catalog: Catalog.open(store),
    erased_texts: ErasedTexts.open(store),
    text_file,
  }

  var tally = Tally { appended: 0, unchanged: 0 }, line_number = 0
  while input.read_line() is some(line) {
    invariant batch.at == at
    invariant store.ledger().accounts.keys()
      == (old store).ledger().accounts.keys() + tally.new_customers
    invariant every saved: List<Entry> {
      if (old store).is_opened_on(saved) and reads_agree(saved) {
        store.is_sound(saved)
          and batch.catalog.knows(store, saved, saved + store.appended)
          and batch.erased_texts.knows(store, saved)
      }
    }

    line_number += 1
    if line.trim().is_empty() { continue }
    outcome = batch.event_for(store, parse(line), add_text) catch Refused(refusal) {
      fail Refused { reason: "line {line_number}: {refusal.reason}" }
    }

    if outcome is some(event) {
      if event is :licensed(license) and not store.ledger().accounts.has(license.customer) {
        tally.new_customers.push(license.customer)
      }

      store.append(Entry { at, event })
      tally.appended += 1
    } else {
      tally.unchanged += 1
    }
  }

  tally
}

// It's strict, since a misspelled "delay_days" that was skipped would give text away.
fn parse(line: [u8]) -> Instruction {
  json.decode_strict<Instruction>(line) catch e {
    // The decoder would offer only "all" in place of another string, which grants everything.
    field = e.logged_path()
    if e.cause is :invalid and (field.ends_with("].courts") or field.ends_with("].subjects")) {
      fail Refused { reason: "{json.quote(field)}: must be a list of names or \"all\"" }
    }

    // The decoder sees one line at a time, so its own line number would mislead.
    fail Refused { reason: "{e}".replace_first("line 1: ", "") }
  }
}

// Returns none if the instruction would change nothing. The claims here are what main.stet's rules
// need to know about every kind of instruction.
fn Batch.event_for(
  edit self,
  store: Store,
  instruction: Instruction,
  add_text: fn([u8]) fails io.Error,
) -> Event? {
  claim @at == old @at
  claim if succeeds and result is some(event) { event is :revised(_) | :licensed(_) }
  claim every saved: List<Entry> {
    history = saved + store.appended
    if succeeds and (old @catalog).knows(store, saved, history) and reads_agree(saved) {
      if result is some(event) {
        follows(history, Entry { at: @at, event })
          and @catalog.knows(store, saved, history + [Entry { at: @at, event }])
      } else {
        @catalog.knows(store, saved, history)
      }
    }
  }

  // Only a customer's license is ended.
  claim if succeeds and result is some(:licensed(license)) and license.grants.is_empty() {
    store.ledger().accounts.has(license.customer)
  }

  // Only a line that says so brings back an erased text.
  claim every saved: List<Entry> {
    if succeeds and (old @erased_texts).knows(store, saved) and reads_agree(saved) {
      @erased_texts.knows(store, saved)
        and if result is some(:revised(revision)) and brings_back_erased(saved, revision) {
          instruction is :publish(line) and line.id == revision.id and line.order_lifted
        }
    }
  }

  match instruction {
    :publish(line) => @publish(store, line, add_text)
    :classify(line) => @classify(store, line)
    :withdraw(line) => @withdraw(store, line)
    :license(license) => license_event(store, license)
  }
}

fn Batch.publish(
  edit self,
  store: Store,
  line: Publish,
  add_text: fn([u8]) fails io.Error,
) -> Event? {
  // It's refused only for bringing back an erased text without lifting the order.
  claim every saved: List<Entry> {
    history = saved + store.appended
    if fails Refused(_)
        and (old @catalog).knows(store, saved, history)
        and (old @erased_texts).knows(store, saved)
        and reads_agree(saved) {
      not line.order_lifted
        and version_after(history, line.id)?.text.digest != sha256(line.text)
        and was_ever_erased(saved, line.id, sha256(line.text))
    }
  }

  before = @catalog.current(store, line.id)
  digest = sha256(line.text)

  // This comes first, so that an erased text never reaches the disk.
  if before?.text.digest != digest and not line.order_lifted {
    @refuse_if_erased(store, line.id, digest)
  }

  after = Version {
    classification: tidied(line.classification.value),
    released: before?.released else @at,
    text: @text_file.store(line.text, digest, before?.text, add_text),
  }

  @revise(Revision { id: line.id, before, after })
}

fn Batch.refuse_if_erased(edit self, store: Store, id: Name, digest: Digest) {
  if @erased_texts.has(store, id, digest) {
    fail Refused {
      reason: "this text was erased from {json.quote(id)}. If the order has been lifted, add \"order_lifted\":true",
    }
  }
}

fn Batch.classify(edit self, store: Store, line: Classify) -> Event? {
  before = @existing(store, line.id)
  after = Version { ..before, classification: tidied(line.classification.value) }
  @revise(Revision { id: line.id, before, after })
}

fn Batch.withdraw(edit self, store: Store, line: Withdraw) -> Event? {
  before = @existing(store, line.id)
  @revise(Revision { id: line.id, before, after: none })
}

fn license_event(store: Store, license: License) -> Event? {
  // Ending the license of a name that isn't a customer's is a slip, and would end nothing.
  if license.grants.is_empty() { _ = store.ledger().account(license.customer) }
  if store.ledger().accounts.get(license.customer)?.grants == license.grants { return none }
  :licensed(license)
}

fn Batch.existing(edit self, store: Store, id: Name) -> Version {
  @catalog.current(store, id) else fail Refused { reason: "there's no document {json.quote(id)}" }
}

fn Batch.revise(edit self, take revision: Revision) -> Event? {
  if revision.before == revision.after { return none }
  @catalog.note(revision)
  :revised(revision)
}

// The same subjects in another order aren't a change that anyone should be sent.
fn tidied(take classification: Classification) -> Classification {
  classification.subjects.sort()
  classification.subjects.dedup()
  classification
}

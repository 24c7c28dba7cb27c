// A slow and obvious model of the spec, which calls none of the program's code. It keeps whole
// collections in memory, and works out each package from two complete lists of documents.
import codec
import json
import random
import sha256 { sha256 }
import shlex
import time { Date }
import server/scenarios { read_file, run_command, write_file }
import ./scenes { append, deliver, lifted, on_machine, order_stands, output_of, perform, withdraw }

// Times are in seconds since the world began.
data Case {
  court: Text,
  subjects: List<Text>,
  year: Int,
  text: Text,
  released: Int,
  edition: Int = 0,  // its text's place among the world's editions
}

// A text that a document has had. Going back to earlier bytes makes a new one.
data Edition { id: Text, text: Text, is_erased: Bool = false }

data Slice {
  courts: List<Text>?,
  subjects: List<Text>?,
  first_year: Int?,
  last_year: Int?,
  delay_days: Int,
}

type Collection = Map<Text, Case>

data Sent {
  collection: Collection,
  base: Int?,
  seal: Text,
  contents: Text,
  is_recalled: Bool = false,
}

// A package's number is one more than its index, and 0 means that there's none.
data Client {
  name: Text,
  folder: Text,
  license: List<Slice> = [],
  sent: List<Sent> = [],
  confirmed: Int = 0,
  applied: Int = 0,
  backup: (Int, Text)? = none,  // the copy's last package then, and its file
}

// Each world takes a few of these for its ids, courts, subjects, customers and store. Some need
// escapes in JSON, some differ only in case, spacing or how an accent is spelled, and the last two
// sort one way in UTF-8 and the other way in UTF-16.
const names: List<Text> = [
  "a",
  "A",
  "a ",
  "ab",
  "all",
  "[2020] UKSC 1/2",
  `"`,
  `O'Hara "&" Co`,
  `a\`,
  `\u0061`,
  "a\nb",
  "\t\u{1}",
  "é",
  "e\u{301}",
  "最高裁",
  "\u{2028}",
  "\u{FEFF}a",
  "\u{1F3DB}",
]

// Texts are made of these, which include every kind of line that a package has.
const passages: List<Text> = [
  "It is so ordered. ".repeat(3),
  "\n",
  "\r\n",
  "\u{0}",
  "\u{FEFF}§ 1 判決",
  `{"format":1,"customer":"a","number":9,"cutoff":"2022-01-08T00:00:00Z","documents":0}` + "\n",
  `{"op":"add","id":"ab","court":"a","subjects":[],"decided":"2000-01-01","size":0}` + "\n\n",
  "\n" + `{"op":"remove","id":"a"}` + "\n",
  "\n\{\"seal\":\"{"0".repeat(64)}\"}\n",
]

const day = 86_400

fn clock_reading(time: Int) -> Text {
  parts = [time % day / 3600, time % 3600 / 60, time % 60].map(part => part.zero_pad(2))
  "{Date.from_day_number(19_000 + time / day)}T{parts.join(":")}"
}

fn utc(time: Int) -> Text { "{clock_reading(time)}Z" }

fn Slice.allows(self, case: Case, now: Int) -> Bool {
  (@courts?.has(case.court) else true)
    and (@subjects?.any(subject => case.subjects.has(subject)) else true)
    and (@first_year else 0) <= case.year <= (@last_year else 9999)
    and now - case.released >= @delay_days * day
}

fn Slice.as_json(self) -> Text {
  var members = "\"courts\":{scope_json(@courts)},\"subjects\":{scope_json(@subjects)}"
  if @first_year is some(year) { members += ",\"from\":\"{year}-01-01\"" }
  if @last_year is some(year) { members += ",\"to\":\"{year}-01-01\"" }
  "\{{members},\"delay_days\":{@delay_days}}"
}

fn scope_json(scope: List<Text>?) -> Text { scope.map(listed => json.encode(listed)) else `"all"` }

fn Case.members(self, id: Str) -> Text {
  "\"id\":{json.quote(id)},\"court\":{json.quote(@court)},\"subjects\":{json.encode(@subjects)},"
    + "\"decided\":\"{@year}-01-01\""
}

fn Case.record(self, op: Str, id: Str) -> Text {
  "\{\"op\":\"{op}\",{@members(id)},\"size\":{@text.size}}\n{@text}\n"
}

fn Case.publication(self, id: Str) -> Text {
  "\{\"op\":\"publish\",{@members(id)},\"text\":{json.quote(@text)}}"
}

fn Case.looks_like(self, other: Case) -> Bool {
  Case { ..self, released: other.released, edition: other.edition } == other
}

fn records_between(before: Collection, after: Collection) -> Text {
  names.sorted()
    .map(id => match (before.get(id), after.get(id)) {
      (none, none) => ""
      (none, some(case)) => case.record("add", id)
      (some(_), none) => "\{\"op\":\"remove\",\"id\":{json.quote(id)}}\n"
      (some(held), some(case)) => if held.looks_like(case) {
        ""
      } else {
        case.record("replace", id)
      }
    })
    .join("")
}

fn Client.next_package(self, store: Text?, all: Collection, now: Int, wants_full: Bool) -> Sent {
  var collection = copy all
  collection.retain((_, case) => @license.any(slice => slice.allows(case, now)))
  origin = store.map(name => "\"store\":{json.quote(name)},") else ""
  header = "\"format\":1,{origin}\"customer\":{json.quote(@name)},\"number\":{@sent.size + 1},"
    + "\"cutoff\":\"{utc(now)}\",\"documents\":{collection.size}"

  var body = "\{{header}}\n{records_between(Map(), collection)}", base: Int? = none
  if not wants_full and @sent.get(@confirmed - 1) is some(last) {
    update = "\{{header},\"base\":\{\"number\":{@confirmed},\"seal\":\"{last.seal}\"}}\n"
      + records_between(last.collection, collection)
    if update.size <= body.size { (body, base) = (update, @confirmed) }
  }

  seal = codec.hex(sha256(body))
  Sent { collection, base, seal, contents: "{body}\{\"seal\":\"{seal}\"}\n" }
}

fn Client.argument(self) -> Text { shlex.join([@name]) }

// Takes each step both in the model and with the program, and compares them.
type World {
  rng: random.Rng,
  store: Text?,
  ids: List<Text>,
  courts: List<Text>,
  subjects: List<Text>,
  clients: List<Client>,
  now: Int = 0,
  collection: Collection = Map(),
  editions: List<Edition> = [],
  cuts: List<(Int, Int)> = [],  // each package's client and number
}

fn pick_names(edit rng: random.Rng, count: Size) -> List<Text> {
  var shuffled = copy names
  rng.shuffle(edit shuffled)
  shuffled[..count].sorted()
}

fn World.new(seed: u64) -> World {
  var rng = random.new(seed)
  ids = pick_names(edit rng, 8)
  courts = pick_names(edit rng, 3)
  subjects = pick_names(edit rng, 2)
  customers = pick_names(edit rng, 2)
  clients = List.filled_by(2, who => Client { name: customers[who], folder: "copy-{who}" })

  store: Text? = if rng.below(2) == 0 { names[rng.below(names.size)] } else { none }
  naming = store.map(name => "--name {shlex.join([name])}") else ""
  perform("init s --segment-size {1 + seed % 5} {naming}")

  var world = World { rng, store, ids, courts, subjects, clients }

  // It takes a grant to become a customer. After that, a license may have none.
  var lines = List<Text>()
  for who in 0..clients.size {
    lines.push(world.license(who, min_grants: 1))
    lines.push(world.license(who))
  }

  for id in ids { lines.push(world.publish(id)) }
  append(utc(0), lines)
  world
}

fn World.one_in(edit self, count: Int) -> Bool { @rng.below(count) == 0 }

fn World.some_of(edit self, offered: [Text]) -> List<Text> {
  var chosen = List<Text>()
  for name in offered {
    if not @one_in(3) { chosen.push(name) }
  }

  chosen
}

fn World.any_year(edit self) -> Int { 2000 + @rng.below(3) }

fn World.any_case(edit self, text: Str, released: Int) -> Case {
  Case {
    court: copy @courts[@rng.below(@courts.size)],
    subjects: @some_of(@subjects),
    year: @any_year(),
    text,
    released,
  }
}

fn World.publish(edit self, id: Str) -> Text {
  var text = ""
  for _ in 0..@rng.below(4) { text += passages[@rng.below(passages.size)] }
  @publish_text(id, text)
}

fn World.needs_lifting(self, id: Str, text: Str) -> Bool {
  @collection.get(id)?.text != text
    and @editions.any(edition => edition.id == id and edition.text == text and edition.is_erased)
}

// The line lifts an order if it has to, and now and then if it doesn't.
fn World.publish_text(edit self, id: Str, text: Str) -> Text {
  lifts_order = @needs_lifting(id, text) or @one_in(8)
  var case = @any_case(text, @collection.get(id)?.released else @now)
  if @one_in(2) and @collection.get(id) is some(before) { case = Case { ..before, text } }
  if @collection.get(id) is some(before) and before.text == text {
    case.edition = before.edition
  } else {
    case.edition = @editions.size
    @editions.push(Edition { id, text })
  }

  @collection[id] = case
  if lifts_order { lifted(case.publication(id)) } else { case.publication(id) }
}

fn World.revise(edit self) -> Text {
  id = @ids[@rng.below(@ids.size)]
  before = copy @collection.get(id) else return @publish(id)
  if @one_in(2) { return @publish(id) }
  if @one_in(2) {
    _ = @collection.swap_remove(id)
    return withdraw(id)
  }

  @collection[id] = Case { ..@any_case(before.text, before.released), edition: before.edition }
  "\{\"op\":\"classify\",{@collection[id].members(id)}}"
}

fn World.license(edit self, who: Int, min_grants: Int = 0) -> Text {
  var license = List<Slice>()
  for _ in 0..max(min_grants, @rng.below(4)) {
    (one, other) = (@any_year(), @any_year())
    license.push(Slice {
      courts: if @one_in(2) { @some_of(@courts) } else { none },
      subjects: if @one_in(2) { @some_of(@subjects) } else { none },
      first_year: if @one_in(3) { min(one, other) } else { none },
      last_year: if @one_in(3) { max(one, other) } else { none },
      delay_days: if @one_in(2) { @rng.below(8) } else { 0 },
    })
  }

  @clients[who].license = license
  grants = license.map(slice => slice.as_json()).join(",")
  "\{\"op\":\"license\",\"customer\":{json.quote(@clients[who].name)},\"grants\":[{grants}]}"
}

// The time for a command line, in UTC or with an offset and a fraction.
fn World.time_argument(edit self) -> Text {
  if @one_in(3) { "{clock_reading(@now + 5 * 3600 + 1800)}.9+05:30" } else { utc(@now) }
}

// Often stops just as one of the client's delays ends, or a second before.
fn World.let_time_pass(edit self, who: Int) {
  var ends = List<Int>()
  for _, case in @collection {
    ends.extend(@clients[who].license.map(slice => case.released + slice.delay_days * day))
  }

  next_end = ends.filter(end => end > @now).min()
  if @one_in(2) and next_end is some(end) {
    @now = end - @rng.below(2)
  } else if not @one_in(4) {
    @now += @rng.below(2 * day)
  }
}

fn World.cut(edit self, who: Int) {
  wants_full = @one_in(10)
  at = @time_argument()
  edit client = @clients[who]
  sent = client.next_package(@store, @collection, @now, wants_full)
  perform("cut s {client.argument()} --at {at} {if wants_full { "--full" } else { "" }}")
  expect output_of("download s {client.argument()} {client.sent.size + 1}") == sent.contents
  client.sent.push(sent)
  @cuts.push((who, client.sent.size))
}

fn Client.apply(edit self, number: Int) {
  sent = @sent[number - 1]
  fits = number == @applied or (number > @applied and (sent.base else @applied) == @applied)
  outcome = if sent.is_recalled {
    write_file("package", sent.contents)  // It was downloaded before the recall.
    run_command("apply {@folder} package")
  } else {
    deliver(@argument(), number, @folder)
  }

  expect outcome.exit_code == if fits { 0 } else { 1 }
  if fits { @applied = number }

  held = @sent.get(@applied - 1)?.collection else return
  var listing = ""
  for id in names.sorted() {
    case = held.get(id) else continue
    listing += "\{{case.members(id)},\"size\":{case.text.size}}\n"
    expect output_of("show {@folder} {shlex.join([id])}") == case.text
  }

  expect output_of("list {@folder}") == listing
}

// Some packages are never applied, some are applied late, and some confirmations are lost.
fn World.step(edit self) {
  who = @rng.below(@clients.size)
  @let_time_pass(who)
  var lines = List<Text>()
  for _ in 0..@rng.below(4) { lines.push(@revise()) }
  if @one_in(3) { lines.push(@license(who)) }
  append(@time_argument(), lines)

  if @one_in(2) { @let_time_pass(who) }
  @cut(who)
  count = @clients[who].sent.size
  number = if @one_in(5) { 1 + @rng.below(count) } else { count }
  @clients[who].apply(number)
  if @clients[who].applied > 0 and not @one_in(5) {
    Client { applied, confirmed, .. } = @clients[who]
    @confirm(who, applied, goes_back: applied < confirmed)
  }
}

fn World.confirm(edit self, who: Int, number: Int, goes_back: Bool) {
  edit client = @clients[who]
  is_accepted = 1 <= number <= client.sent.size
    and if goes_back { number <= client.confirmed } else { number >= client.confirmed }
  flag = if goes_back { "--back" } else { "" }
  outcome = run_command("confirm s {client.argument()} {number} {flag} --at {utc(@now)}")
  expect (outcome.exit_code, outcome.stderr.is_empty())
    == if is_accepted { (0, true) } else { (1, false) }
  if is_accepted { client.confirmed = number }
}

// A confirmation names any number at all, or a copy is backed up or restored.
fn World.have_mishap(edit self) {
  who = @rng.below(@clients.size)
  if not @one_in(3) {
    number = @rng.below(@clients[who].sent.size + 2)
    goes_back = @one_in(2)
    return @confirm(who, number, goes_back)
  }

  edit client = @clients[who]
  file = "{client.folder}/documents"
  if client.backup.take() is some((number, contents)) {
    write_file(file, contents)
    client.applied = number
  } else if read_file(file) is some(contents) {
    client.backup = (client.applied, contents)
  }
}

fn World.download_everything_again(self) {
  for client in @clients {
    for index, sent in client.sent {
      download = "download s {client.argument()} {index + 1}"
      if sent.is_recalled {
        outcome = run_command(download)
        expect outcome.exit_code == 1
          and outcome.stdout == ""
          and outcome.stderr.contains("recalled")
      } else {
        expect output_of(download) == sent.contents
      }
    }
  }
}

fn World.leaves_erased(self, sent: Sent, id: Str) -> Bool {
  sent.collection.get(id) is some(case) and @editions[case.edition].is_erased
}

fn World.is_holder(self, client: Client, id: Str) -> Bool {
  client.sent[max(client.confirmed - 1, 0)..].any(sent => @leaves_erased(sent, id))
}

fn Client.carries(self, sent: Sent, id: Str) -> Bool {
  case = sent.collection.get(id) else return false
  base = sent.base else return true
  not (@sent[base - 1].collection.get(id)?.looks_like(case) else false)
}

fn World.erase(edit self, id: Str) {
  var texts = Set<Text>(), recalled = List<Text>()
  for edit edition in @editions {
    if edition.id == id and not edition.is_erased and @collection.get(id)?.text != edition.text {
      edition.is_erased = true
      texts.add(edition.text)
    }
  }

  for (who, number) in @cuts {
    client = @clients[who]
    sent = client.sent[number - 1]
    if not sent.is_recalled and client.carries(sent, id) and @leaves_erased(sent, id) {
      recalled.push("\{\"customer\":{json.quote(client.name)},\"number\":{number}}")
      @clients[who].sent[number - 1].is_recalled = true
    }
  }

  holders = @clients.filter(client => @is_holder(client, id)).map(client => client.name)
  expect output_of("erase s {shlex.join([id])} --at {utc(@now)}")
    == "\{\"id\":{json.quote(id)},\"texts\":{texts.size},\"recalled\":[{recalled.join(",")}],"
      + "\"holders\":{json.encode(holders)}}\n"
}

// Appends some old texts again, as from an old export, with no word of any order. Nothing happens
// if one of them may not come back.
fn World.append_old_export(edit self) {
  (collection, editions) = (copy @collection, copy @editions)
  ordered = editions.filter(edition => @ids[..2].has(edition.id))
  var lines = List<Text>()
  for number in 1..=1 + @rng.below(3) {
    Edition { id, text, .. } = ordered[@rng.below(ordered.size)]
    is_refused = @needs_lifting(id, text)
    _ = @publish_text(id, text)
    lines.push(@collection[id].publication(id))
    if is_refused {
      expect run_command("append s - --at {utc(@now)}", lines.join("\n"))
        == order_stands(number, id)
      (@collection, @editions) = (collection, editions)
      return
    }
  }

  append(utc(@now), lines)
}

// Orders are about just two of the documents, so that they pile up. Some are lifted, and some
// aren't followed by an erase.
fn World.hear_from_court(edit self) {
  id = copy @ids[@rng.below(2)]
  had = @editions.filter(edition => edition.id == id)
  if @one_in(2) {
    append(utc(@now), [@publish_text(id, had[@rng.below(had.size)].text)])
  } else if @one_in(2) {
    append(utc(@now), [@publish(id)])
  }

  if @one_in(2) { @erase(id) }
  if @one_in(2) { @append_old_export() }

  for who, line in output_of("status s").lines() {
    held = @ids.filter(other => @is_holder(@clients[who], other))
    expect line.cut_text(`,"holds_erased":`).1
      == if held.is_empty() { none } else { "{json.encode(held)}}" }
  }
}

// The store's files have the texts and packages that remain, and nothing else but zeros.
fn World.check_what_remains(self) {
  texts = @editions.filter(edition => not edition.is_erased).map(edition => edition.text)
  packages = @cuts
    .map(((who, number)) => @clients[who].sent[number - 1])
    .filter(sent => not sent.is_recalled)
    .map(sent => sent.contents)
  expect output_of("verify s").ends_with("\"texts\":{texts.size},\"packages\":{packages.size}}\n")
  expect contents_of("s/texts", @editions.size).replace("\u{0}", "")
    == texts.join("").replace("\u{0}", "")
  expect contents_of("s/packages", @cuts.size) == packages.join("")
}

fn contents_of(folder: Str, max_files: Size) -> Text {
  List.filled_by(max_files, number => read_file("{folder}/{number.zero_pad(8)}") else "").join("")
}

fn check_random_history(seed: u64, steps: Int, has_orders: Bool, has_mishaps: Bool) {
  on_machine(() => {
    var world = World(seed)
    for _ in 0..steps {
      world.step()
      if has_mishaps { world.have_mishap() }
      if has_orders { world.hear_from_court() }
    }

    world.download_everything_again()
    world.check_what_remains()
  })
}

test "every package and every copy matches a plain model" (seed: u64) with scenarios {
  set_time_limit(120s)
  check_random_history(seed, steps: 16, has_orders: false, has_mishaps: false)
}

test "every erase matches a plain model, and changes no later package" (seed: u64) with scenarios {
  set_time_limit(120s)
  check_random_history(seed, steps: 16, has_orders: true, has_mishaps: false)
}

test "wrong confirmations and restored copies match a plain model, among erases" (seed: u64)
    with scenarios {
  set_time_limit(120s)
  check_random_history(seed, steps: 20, has_orders: true, has_mishaps: true)
}

// A slow and obvious model of the spec, which calls none of the program's code. It keeps whole
// collections in memory, and works out each package from two complete lists of documents.
import codec
import json
import random
import sha256 { sha256 }
import time { Date }
import ./scenes { append, deliver, output_of, perform, withdraw }

data Case { court: Text, subjects: List<Text>, year: Int, text: Text, released: Int }

data Slice {
  courts: List<Text>?,
  subjects: List<Text>?,
  first_year: Int?,
  last_year: Int?,
  delay: Int,
}

type Collection = Map<Text, Case>

data Sent { collection: Collection, base: Int?, seal: Text, contents: Text }

// A package's number is one more than its index, and 0 means that there's none.
data Client {
  name: Text,
  license: List<Slice> = [],
  sent: List<Sent> = [],
  confirmed: Int = 0,
  applied: Int = 0,
}

const ids: List<Text> = ["a", "b", "c", "d", "e", "f", "g", "h"]
const courts: List<Text> = ["high", "low", "mid"]
const subjects: List<Text> = ["land", "tax"]

fn date_of(day: Int) -> Text { "{Date.from_day_number(19_000 + day)}" }

fn Slice.allows(self, case: Case, today: Int) -> Bool {
  (@courts?.has(case.court) else true)
    and (@subjects?.any(subject => case.subjects.has(subject)) else true)
    and (@first_year else 0) <= case.year <= (@last_year else 9999)
    and today - case.released >= @delay
}

fn Slice.as_json(self) -> Text {
  var members = "\"courts\":{scope_json(@courts)},\"subjects\":{scope_json(@subjects)}"
  if @first_year is some(year) { members += ",\"from\":\"{year}-01-01\"" }
  if @last_year is some(year) { members += ",\"to\":\"{year}-01-01\"" }
  "\{{members},\"delay_days\":{@delay}}"
}

fn scope_json(names: List<Text>?) -> Text { names.map(listed => json.encode(listed)) else `"all"` }

fn Case.members(self, id: Str) -> Text {
  "\"id\":\"{id}\",\"court\":\"{@court}\",\"subjects\":{json.encode(@subjects)},\"decided\":\"{@year}-01-01\""
}

fn Case.record(self, op: Str, id: Str) -> Text {
  "\{\"op\":\"{op}\",{@members(id)},\"size\":{@text.size}}\n{@text}\n"
}

fn records_between(before: Collection, after: Collection) -> Text {
  ids
    .map(id => match (before.get(id), after.get(id)) {
      (none, none) => ""
      (none, some(case)) => case.record("add", id)
      (some(_), none) => "\{\"op\":\"remove\",\"id\":\"{id}\"}\n"
      (some(held), some(case)) => if Case { ..held, released: case.released } == case {
        ""
      } else {
        case.record("replace", id)
      }
    })
    .join("")
}

fn Client.next_package(self, all: Collection, today: Int, wants_full: Bool) -> Sent {
  var collection = copy all
  collection.retain((_, case) => @license.any(slice => slice.allows(case, today)))
  header = "\"format\":1,\"customer\":\"{@name}\",\"number\":{@sent.size + 1},"
    + "\"cutoff\":\"{date_of(today)}T00:00:00Z\",\"documents\":{collection.size}"

  var body = "\{{header}}\n{records_between(Map(), collection)}", base: Int? = none
  if not wants_full and @sent.get(@confirmed - 1) is some(last) {
    update = "\{{header},\"base\":\{\"number\":{@confirmed},\"seal\":\"{last.seal}\"}}\n"
      + records_between(last.collection, collection)
    if update.size <= body.size { (body, base) = (update, @confirmed) }
  }

  seal = codec.hex(sha256(body))
  Sent { collection, base, seal, contents: "{body}\{\"seal\":\"{seal}\"}\n" }
}

// Takes each step both in the model and with the program, and compares them.
pub type World {
  rng: random.Rng,
  today: Int = 0,
  collection: Collection = Map(),
  clients: List<Client> = [Client { name: "ann" }, Client { name: "bo" }],
}

pub fn World.new(seed: u64) -> World {
  var world = World { rng: random.new(seed) }
  var lines: List<Text> = [world.license(0), world.license(1)]
  for id in ids { lines.push(world.publish(id)) }
  append(date_of(0), lines)
  world
}

fn World.one_in(edit self, count: Int) -> Bool { @rng.below(count) == 0 }

fn World.some_of(edit self, names: [Text]) -> List<Text> {
  var chosen = List<Text>()
  for name in names {
    if not @one_in(3) { chosen.push(name) }
  }

  chosen
}

fn World.any_year(edit self) -> Int { 2000 + @rng.below(3) }

fn World.any_case(edit self, text: Str, released: Int) -> Case {
  Case {
    court: courts[@rng.below(courts.size)],
    subjects: @some_of(subjects),
    year: @any_year(),
    text,
    released,
  }
}

fn World.publish(edit self, id: Str) -> Text {
  text = id.repeat(@rng.below(4) * 20)
  var case = @any_case(text, @collection.get(id)?.released else @today)
  if @one_in(2) and @collection.get(id) is some(before) { case = Case { ..before, text } }
  @collection[id] = case
  "\{\"op\":\"publish\",{case.members(id)},\"text\":\"{text}\"}"
}

fn World.revise(edit self) -> Text {
  id = ids[@rng.below(ids.size)]
  before = copy @collection.get(id) else return @publish(id)
  if @one_in(2) { return @publish(id) }
  if @one_in(2) {
    _ = @collection.swap_remove(id)
    return withdraw(id)
  }

  @collection[id] = @any_case(before.text, before.released)
  "\{\"op\":\"classify\",{@collection[id].members(id)}}"
}

fn World.license(edit self, who: Int) -> Text {
  var license = List<Slice>()
  for _ in 0..@rng.below(4) {
    (one, other) = (@any_year(), @any_year())
    license.push(Slice {
      courts: if @one_in(2) { @some_of(courts) } else { none },
      subjects: if @one_in(2) { @some_of(subjects) } else { none },
      first_year: if @one_in(3) { min(one, other) } else { none },
      last_year: if @one_in(3) { max(one, other) } else { none },
      delay: if @one_in(2) { @rng.below(8) } else { 0 },
    })
  }

  @clients[who].license = license
  grants = license.map(slice => slice.as_json()).join(",")
  "\{\"op\":\"license\",\"customer\":\"{@clients[who].name}\",\"grants\":[{grants}]}"
}

fn World.cut(edit self, who: Int) {
  wants_full = @one_in(10)
  edit client = @clients[who]
  sent = client.next_package(@collection, @today, wants_full)
  perform("cut s {client.name} --at {date_of(@today)} {if wants_full { "--full" } else { "" }}")
  expect output_of("download s {client.name} {client.sent.size + 1}") == sent.contents
  client.sent.push(sent)
}

fn Client.apply(edit self, number: Int) {
  sent = @sent[number - 1]
  fits = number == @applied or (number > @applied and (sent.base else @applied) == @applied)
  expect deliver(@name, number, @name).exit_code == if fits { 0 } else { 1 }
  if fits { @applied = number }

  held = @sent.get(@applied - 1)?.collection else return
  var listing = ""
  for id in ids {
    case = held.get(id) else continue
    listing += "\{{case.members(id)},\"size\":{case.text.size}}\n"
    expect output_of("show {@name} {id}") == case.text
  }

  expect output_of("list {@name}") == listing
}

// Some packages are never applied, some are applied late, and some confirmations are lost.
pub fn World.step(edit self) {
  @today += @rng.below(3)
  who = @rng.below(@clients.size)
  var lines = List<Text>()
  for _ in 0..@rng.below(4) { lines.push(@revise()) }
  if @one_in(3) { lines.push(@license(who)) }
  append(date_of(@today), lines)

  @cut(who)
  count = @clients[who].sent.size
  number = if @one_in(5) { 1 + @rng.below(count) } else { count }
  @clients[who].apply(number)
  if @clients[who].applied > 0 and not @one_in(5) {
    edit client = @clients[who]
    perform("confirm s {client.name} {client.applied} --at {date_of(@today)}")
    client.confirmed = client.applied
  }
}

pub fn World.download_everything_again(self) {
  for client in @clients {
    for index, sent in client.sent {
      expect output_of("download s {client.name} {index + 1}") == sent.contents
    }
  }
}

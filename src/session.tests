// Plays long random calls among several people, and compares what their clients make of the relay's
// lines with a plain model. The model and the client are written from README.md, and call none of
// the relay's code.
import random

// Some begin like others, so that their calls' rows are neighbors in the store.
const names: List<Text> = ["ann", "bo", "an", "bob"]

// Each is one character, and none joins with its neighbor.
const keyboard: List<Text> = ["a", "u", " ", " ", ".", "好", "e\u{301}", "🇳🇿", "👩🏽‍🦽"]

// What each person means by "u", whenever they have that abbreviation.
const meanings: List<List<Text>> = [["y", "o", "u"], ["好", " ", "a"], ["o"], ["y", ".", " ", "u"]]

// ## The model

data Said { author: Int, text: Text }

// One call. Its lists have a place for everyone, but only two are used.
type Conversation {
  drafts: List<List<Text>> = List.filled(names.size, []),
  fresh_counts: List<Size> = List.filled(names.size, 0),  // a draft's last keys that aren't settled
  confirmed_counts: List<Size> = List.filled(names.size, 0),
  transcript: List<Said> = [],
  held: List<Said> = [],
  holder: Int? = none,
  next: Int? = none,
  knock: Int? = none,  // which of the call's knocks is standing
  knock_count: Int = 0,
}

type Model {
  calls: List<Conversation> = List.filled(names.size * names.size, Conversation {}),
  has_abbreviation: List<Bool> = List.filled(names.size, false),
  has_autohold: List<Bool> = List.filled(names.size, false),
}

fn Model.call(self, one: Int, other: Int) -> edit Conversation {
  @calls[min(one, other) * names.size + max(one, other)]
}

fn Conversation.finish_word(edit self, who: Int) {
  edit draft = @drafts[who]
  start = (draft.find_last_where(key => key == " ") else -1) + 1
  is_fresh = draft.size - start <= @fresh_counts[who]
  if is_fresh and draft.get(start) == "u" and draft[start + 1..].all(key => key == ".") {
    @fresh_counts[who] = draft[start + 1..].size
    draft = draft[..start] + meanings[who] + draft[start + 1..]
  }
}

fn Conversation.press(edit self, who: Int, key: Text, expands: Bool) {
  if expands and key == " " { @finish_word(who) }
  @drafts[who].push(key)
  @fresh_counts[who] += 1
}

fn Conversation.erase_key(edit self, who: Int) {
  _ = @drafts[who].pop()
  if @fresh_counts[who] > 0 { @fresh_counts[who] -= 1 }
}

fn Conversation.erase_word(edit self, who: Int) {
  while @drafts[who].last() == " " { @erase_key(who) }
  while @drafts[who].last() is some(key) and key != " " { @erase_key(who) }
}

fn Conversation.hold(edit self, who: Int) {
  if @holder is none { @holder = who } else if @holder != who { @next = who }
}

fn Conversation.release(edit self, who: Int) {
  if @holder == who {
    @transcript += replace(edit @held, [])
    @holder = @next
    @knock = none
  }

  @next = none
}

// Returns the reply.
fn Conversation.listen(edit self, who: Int) -> Text {
  if @holder != who { return "ERR not_yours" }
  @transcript += replace(edit @held, [])
  @knock = none
  "OK"
}

// Returns the reply.
fn Conversation.knock_once(edit self, who: Int) -> Text {
  if @holder is none or @holder == who { return "ERR not_waiting" }
  if @knock is none {
    @knock_count += 1
    @knock = @knock_count
  }

  "OK"
}

// Returns the reply.
fn Conversation.send(edit self, who: Int, expands: Bool) -> Text {
  if @drafts[who].all(key => key == " ") { return "ERR empty" }
  if expands { @finish_word(who) }
  said = Said { author: who, text: replace(edit @drafts[who], []).join("") }
  @fresh_counts[who] = 0
  is_held = @holder is some(holder) and holder != who
  if is_held { @held.push(said) } else { @transcript.push(said) }
  @release(who)
  if is_held { "OK held" } else { "OK" }
}

fn Conversation.turn(self, who: Int) -> Str {
  if @holder is none { return "open" }
  if @holder == who { "yours" } else if @next == who { "next" } else { "wait" }
}

// Returns those who are writing to `who` or knocking, or have written something that's unconfirmed.
fn Model.callers_of(self, who: Int) -> List<Int> {
  List.filled_by(names.size, other => Int(other)).filter(other => {
    call = @call(who, other)
    unconfirmed = call.transcript[call.confirmed_counts[who]..] + call.held
    is_writing = call.holder == other or not call.drafts[other].is_empty()
    is_knocking = call.holder == who and call.knock is not none
    other != who and (is_writing or is_knocking or unconfirmed.any(said => said.author == other))
  })
}

// ## A client

type Client {
  who: Int,
  partner: Int,
  session: Session,
  mode: Text = "words",
  pace: Int = 0,
  transcript: List<Said> = [],
  last_number: Int = 0,
  held: List<(Int, Text)> = [],  // from HELD, until each one's SAID comes
  incoming: Text = "",
  draft: Text = "",
  turn: Text = "",
  partner_status: Text = "",
  callers: List<Int> = [],    // outside the open call, at the last read
  rings_due: List<Int> = [],  // those who would have rung, but for a turn
  heard_knock: Int? = none,
  was_warned: Bool = false,  // by CHANGED, in this turn
  last_piece: (MonotonicTime, Int)? = none,
}

// Counts the keys that `text` is made of, and fails the test if it has only part of one.
fn key_count(text: Str) -> Int {
  if text.is_empty() { return 0 }
  key = (keyboard + ["y", "o"]).first_where(each => text.starts_with(each))
    else panic("a character was split")
  1 + key_count(text[key.size..])
}

// Whether there's been time to read the last piece.
fn Client.is_ready(self, now: MonotonicTime) -> Bool {
  (sent_at, keys) = @last_piece else return true
  @pace == 0 or (now - sent_at) * @pace >= 1m * keys
}

// Returns as much of a draft as a reader in this mode can be given.
fn finished_units(keys: [Text], mode: Str) -> Text {
  for end in reverse 1..keys.size + 1 {
    follows_word = end >= 2 and keys[end - 1] == " " and keys[end - 2] != " "
    if mode == "keys" or (follows_word and (mode == "words" or keys[end - 2] == ".")) {
      return keys[..end].join("")
    }
  }

  ""
}

fn Client.read_piece(edit self, removed: Str, added: Str, ends_message: Bool, now: MonotonicTime) {
  expect @is_ready(now)
  @last_piece = (now, key_count(removed) + key_count(added))
  kept = @incoming.strip_suffix(removed) else panic("text that wasn't shown was taken back")
  @incoming = "{kept}{added}"

  if @mode == "keys" {
    expect key_count(added) <= 1
  } else if not added.is_empty() and not ends_message {
    expect @incoming.ends_with(if @mode == "words" { " " } else { ". " })
  }

  // A piece is one unit, and never several at once.
  if @mode == "sentences" { expect not added.trim_suffix(" ").contains(". ") }
  if @mode == "words" { expect not added.trim_start().trim_suffix(" ").contains(" ") }
}

fn Client.add_message(edit self, number: Str, author: Int, text: Text) {
  expect number.to_int() is some(n) and n > @last_number
  @last_number = number.to_int() else panic("not a number")
  @transcript.push(Said { author, text })

  // A held reply keeps the number that it was shown with.
  if @held.first() is some(reply) and reply.0 <= @last_number {
    expect author == @who and reply == (@last_number, text)
    @held.remove(0)
  }
}

// Reads what's due, and returns whether there was anything.
fn Client.read(edit self, state: State, model: Model, now: MonotonicTime) -> Bool {
  output = @session.catch_up(@session.view(state, true), now)
  lines = output.lines()
  call = model.call(@who, @partner)
  @check_warnings(lines.count(line => line == "CHANGED"), call)
  var rings = List<Text>()
  for i, line in lines {
    if line is "KNOCKED" | "CHANGED" { continue }
    (verb, after_verb) = line.cut(' ')
    rest = after_verb else panic("a line has no argument")
    match verb {
      "TEXT" | "FIX" => {
        // Someone who has the turn only gets what was sent before they took it, or last listened.
        expect call.holder != @who or @transcript.size < call.transcript.size
        (removed, added) = if verb == "FIX" { rest.cut('\t') } else { ("", some(rest)) }
        ends_message = lines.get(i + 1) is some(after) and after.starts_with("END")
        @read_piece(removed, added else panic("no tab"), ends_message, now)
      }
      "END" => @add_message(rest, @partner, replace(edit @incoming, ""))
      "SAID" => {
        (number, text) = rest.cut(' ')
        @add_message(number, @who, text else panic("no text"))
      }
      "DRAFT" => @draft = rest
      "TURN" => @turn = rest
      "PARTNER" => @partner_status = rest
      "RING" => rings.push(rest)
      else => panic("an unknown notice")
    }
  }

  expect @draft == call.drafts[@who].join("") and @turn == call.turn(@who)
  expect @transcript == call.transcript.first_items(@transcript.size)
  is_typing = call.holder != @who and not call.drafts[@partner].is_empty()
  expect @partner_status == if is_typing { "typing" } else { "here" }
  @check_rings(rings, model)
  @check_knocks(lines.count(line => line == "KNOCKED"), call)

  // Nothing waits longer than the pace calls for. One read goes only to the end of a message.
  if @is_ready(now) and not lines.any(line => line.starts_with("END") or line.starts_with("SAID")) {
    expect @transcript == call.transcript
    if call.holder != @who {
      expect call.drafts[@partner].join("").starts_with(@incoming)
      expect @incoming.starts_with(finished_units(call.drafts[@partner], @mode))
    }
  }

  not lines.is_empty()
}

// Each new caller outside the open call rings once. A turn only delays that: when it ends, those
// who would have rung do so, if they still have something waiting.
fn Client.check_rings(edit self, rings: [Text], model: Model) {
  callers = model.callers_of(@who).filter(other => other != @partner)
  for other in callers {
    if not @callers.has(other) { @rings_due.push_unique(other) }
  }

  due = if @turn == "yours" { [] } else { replace(edit @rings_due, []) }
  expect rings.sorted()
    == due.filter(other => callers.has(other)).map(other => names[other]).sorted()
  @callers = callers
}

// The holder hears each knock once, and again after CALL.
fn Client.check_knocks(edit self, count: Int, call: Conversation) {
  is_new = call.holder == @who and call.knock is not none and call.knock != @heard_knock
  expect count == if is_new { 1 } else { 0 }
  if is_new { @heard_knock = call.knock }
}

// A holder who has all that's free is warned, once, if what they have of the rest is out of date.
fn Client.check_warnings(edit self, count: Int, call: Conversation) {
  is_waiting = call.holder == @who and @transcript == call.transcript
  text = call.held.first()?.text else call.drafts[@partner].join("")
  is_due = is_waiting and not text.starts_with(@incoming) and not @was_warned
  expect count == if is_due { 1 } else { 0 }
  if is_due { @was_warned = true }
  if call.holder != @who { @was_warned = false }
}

fn Client.request(edit self, edit state: State, line: Str) -> Text {
  reply = {
    match @session.accept(state, protocol.split(line).parse(), _ => true) {
      :save(command) => commands.run(edit state, command)
      :reply(lines) | :opened_call(_, lines) => {
        texts = lines.map(part => @session.text_of(state, part) else panic("a line is missing"))
        "{texts.join("").trim_suffix("\n")}"
      }
    }
  } catch reason {
    "ERR {reason.name}"
  }

  reply
}

// The client starts from the messages that it confirmed, and has lost the rest.
fn Client.open_call(edit self, edit state: State, model: Model, partner: Int) {
  call = model.call(@who, partner)
  @partner = partner
  @transcript = copy call.transcript[..call.confirmed_counts[@who]]
  @last_number = 0
  @incoming = ""
  @last_piece = none
  @heard_knock = none
  @was_warned = false

  reply = @request(edit state, "CALL {names[partner]}")
  lines = reply.lines()
  expect lines[0] == "OK"
  @held = lines[1..].map(line => parse_held(line))
  expect @held.map(((_, text)) => Said { author: @who, text })
    == call.held.filter(said => said.author == @who)
}

fn parse_held(line: Str) -> (Int, Text) {
  (number, text) = (line.strip_prefix("HELD ") else panic("an unknown notice")).cut(' ')
  (number.to_int() else panic("not a number"), text else panic("no text"))
}

fn Client.reconnect(edit self, edit state: State, model: Model) {
  @session = Session(names[@who])
  @callers = []
  @rings_due = []
  @open_call(edit state, model, @partner)
}

// Ends the turn in the open call, if this client has it.
fn Client.release(edit self, edit state: State, edit model: Model) {
  model.call(@who, @partner).release(@who)
  expect @request(edit state, "RELEASE") == "OK"
}

fn Client.read_to_end(edit self, state: State, model: Model, edit now: MonotonicTime) {
  loop {
    now += 1h
    if not @read(state, model, now) { break }
  }

  call = model.call(@who, @partner)
  expect @transcript == call.transcript and @held.is_empty()
  unsent = call.drafts[@partner].join("")
  expect unsent.starts_with(@incoming)
  if @mode == "keys" { expect @incoming == unsent }
}

// ## Random calls

// Does one random thing, in both the relay and the model.
fn act(edit client: Client, edit state: State, edit model: Model, edit rng: random.Rng) {
  who = client.who
  has_abbreviation = model.has_abbreviation[who]
  has_autohold = model.has_autohold[who]
  edit call = model.call(who, client.partner)
  var expected = "OK"
  line: Text = match rng.below(38) {
    0 | 1 | 2 => {
      count = rng.below(3) + 1
      for _ in 0..count { call.erase_key(who) }
      "BACK {count}"
    }
    3 => {
      call.erase_word(who)
      "BACKWORD"
    }
    4 => {
      while not call.drafts[who].is_empty() { call.erase_key(who) }
      "CLEAR"
    }
    5 | 6 => {
      expected = call.send(who, has_abbreviation)
      "SEND"
    }
    7 => {
      call.hold(who)
      "HOLD"
    }
    8 => {
      call.release(who)
      "RELEASE"
    }
    9 => {
      client.mode = ["keys", "words", "sentences"][rng.below(3)]
      "MODE {client.mode}"
    }
    10 => {
      client.pace = [0, 0, 60, 600][rng.below(4)]
      "PACE {client.pace}"
    }
    11 => {
      call.confirmed_counts[who] = client.transcript.size
      "GOT {client.last_number}"
    }
    12 => return client.reconnect(edit state, model)
    13 | 14 => {
      model.has_abbreviation[who] = not has_abbreviation
      if has_abbreviation { "FORGET u" } else { "DEFINE u {meanings[who].join("")}" }
    }
    15 => {
      if has_abbreviation { expected = "DEFINED u {meanings[who].join("")}\nOK" }
      "LIST"
    }
    16 => {
      model.has_autohold[who] = rng.below(3) == 0
      if model.has_autohold[who] { "AUTOHOLD on" } else { "AUTOHOLD off" }
    }
    17 => {
      expected = if has_autohold { "AUTOHOLD on\nOK" } else { "AUTOHOLD off\nOK" }
      "AUTOHOLD"
    }
    18 => {
      expected = call.listen(who)
      "LISTEN"
    }
    19 | 20 => {
      expected = call.knock_once(who)
      "KNOCK"
    }
    21 | 22 => {
      draft = call.drafts[client.partner].join("")
      expected = if call.holder == who { "SOFAR \nOK" } else { "SOFAR {draft}\nOK" }
      "PEEK"
    }
    else => {
      if has_autohold and call.drafts[who].is_empty() { call.hold(who) }
      is_verbatim = rng.below(6) == 0
      keys = List.filled_by(rng.below(4) + 1, _ => keyboard[rng.below(keyboard.size)])
      for key in keys { call.press(who, key, has_abbreviation and not is_verbatim) }
      if is_verbatim { call.fresh_counts[who] = 0 }
      "{if is_verbatim { "VERBATIM" } else { "TYPE" }} {keys.join("")}"
    }
  }

  expect client.request(edit state, line) == expected
}

fn play(seed: u64, people: Size) {
  var rng = random.new(seed), state = State(), model = Model {}, now = Clock.monotonic()
  var clients = List.filled_by(people, who => {
    Client { who, partner: (who + 1) % people, session: Session(names[who]) }
  })

  for edit client in clients { client.reconnect(edit state, model) }

  for _ in 0..100 * people {
    who = rng.below(people)
    if people > 2 and rng.below(10) == 0 {
      clients[who].open_call(edit state, model, (who + 1 + rng.below(people - 1)) % people)
    } else {
      act(edit clients[who], edit state, edit model, edit rng)
    }

    now += 300ms * rng.below(8)
    for edit client in clients {
      if rng.below(3) > 0 { _ = client.read(state, model, now) }
    }
  }

  for one in 0..people {
    for other in 0..one {
      for (who, partner) in [(one, other), (other, one)] {
        if clients[who].partner != partner { clients[who].open_call(edit state, model, partner) }
        clients[who].release(edit state, edit model)
      }

      for who in [one, other] { clients[who].read_to_end(state, model, edit now) }
    }
  }
}

test "both sides end with the model's text, whatever they type and however they read" (seed: u64) {
  play(seed, people: 2)
}

test "nobody gets or changes the text of a call that they aren't in" (seed: u64) {
  play(seed, people: each(3, 4))
}

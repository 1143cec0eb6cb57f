// Plays long random calls, and compares what two clients make of the relay's lines with a plain
// model. The model and the client are written from README.md, and call none of the relay's code.
import random

const names: List<Text> = ["ann", "bo"]

// Each is one character, and none joins with its neighbor.
const keyboard: List<Text> = ["a", "u", " ", " ", ".", "e\u{301}", "🇳🇿", "👩🏽‍🦽"]

// ## The model

data Said { author: Int, text: Text }

type Model {
  drafts: List<List<Text>> = [[], []],
  transcript: List<Said> = [],
  held: List<Said> = [],
  holder: Int? = none,
  is_other_next: Bool = false,
}

// Only Ann has an abbreviation, which is "u" for "you".
fn Model.finish_word(edit self, who: Int) {
  edit draft = @drafts[who]
  start = (draft.find_last_where(key => key == " ") else -1) + 1
  if who == 0 and draft.get(start) == "u" and draft[start + 1..].all(key => key == ".") {
    draft.insert(start, "o")
    draft.insert(start, "y")
  }
}

fn Model.press(edit self, who: Int, key: Text) {
  if key == " " { @finish_word(who) }
  @drafts[who].push(key)
}

fn Model.erase_word(edit self, who: Int) {
  edit draft = @drafts[who]
  while draft.last() == " " { _ = draft.pop() }
  while draft.last() is some(key) and key != " " { _ = draft.pop() }
}

fn Model.hold(edit self, who: Int) {
  if @holder is none { @holder = who } else if @holder != who { @is_other_next = true }
}

fn Model.release(edit self, who: Int) {
  if @holder == who {
    @transcript += replace(edit @held, [])
    @holder = if @is_other_next { 1 - who } else { none }
  }

  @is_other_next = false
}

// Returns the reply.
fn Model.send(edit self, who: Int) -> Text {
  if @drafts[who].all(key => key == " ") { return "ERR empty" }
  @finish_word(who)
  said = Said { author: who, text: replace(edit @drafts[who], []).join("") }
  is_held = @holder == 1 - who
  if is_held { @held.push(said) } else { @transcript.push(said) }
  @release(who)
  if is_held { "OK held" } else { "OK" }
}

fn Model.turn(self, who: Int) -> Str {
  if @holder is none { return "open" }
  if @holder == who { "yours" } else if @is_other_next { "next" } else { "wait" }
}

// ## A client

type Client {
  who: Int,
  session: Session,
  mode: Text = "words",
  pace: Int = 0,
  transcript: List<Said> = [],
  last_number: Int = 0,
  confirmed_count: Size = 0,
  incoming: Text = "",
  draft: Text = "",
  turn: Text = "",
  last_piece: (MonotonicTime, Int)? = none,
}

// Counts the keys that `text` is made of, and fails the test if it has only part of one.
fn key_count(text: Str) -> Int {
  if text.is_empty() { return 0 }
  key = (keyboard + ["y", "o"]).first_where(each => text.starts_with(each))
    else panic("a character was split")
  1 + key_count(text[key.size..])
}

fn Client.read_piece(edit self, removed: Str, added: Str, ends_message: Bool, now: MonotonicTime) {
  if @last_piece is some((sent_at, keys)) {
    expect @pace == 0 or (now - sent_at) * @pace >= 1m * keys
  }

  @last_piece = (now, key_count(removed) + key_count(added))
  kept = @incoming.strip_suffix(removed) else panic("text that wasn't shown was taken back")
  @incoming = "{kept}{added}"

  if @mode == "keys" {
    expect key_count(added) <= 1
  } else if not added.is_empty() and not ends_message {
    expect @incoming.ends_with(if @mode == "words" { " " } else { ". " })
  }
}

fn Client.add_message(edit self, number: Str, author: Int, text: Text) {
  expect number.to_int() is some(n) and n > @last_number
  @last_number = number.to_int() else panic("not a number")
  @transcript.push(Said { author, text })
}

// Reads what's due, and returns whether there was anything.
fn Client.read(edit self, state: State, model: Model, now: MonotonicTime) -> Bool {
  output = @session.catch_up(@session.view(state, true), now)
  lines = output.lines()
  for i, line in lines {
    (verb, after_verb) = line.cut(' ')
    rest = after_verb else panic("a line has no argument")
    match verb {
      "TEXT" | "FIX" => {
        // Someone who has the turn only gets what was sent before they took it.
        expect model.holder != @who or @transcript.size < model.transcript.size
        (removed, added) = if verb == "FIX" { rest.cut('\t') } else { ("", some(rest)) }
        ends_message = lines.get(i + 1) is some(after) and after.starts_with("END")
        @read_piece(removed, added else panic("no tab"), ends_message, now)
      }
      "END" => @add_message(rest, 1 - @who, replace(edit @incoming, ""))
      "SAID" => {
        (number, text) = rest.cut(' ')
        @add_message(number, @who, text else panic("no text"))
      }
      "DRAFT" => @draft = rest
      "TURN" => @turn = rest
      else => expect verb == "PARTNER"
    }
  }

  expect @draft == model.drafts[@who].join("") and @turn == model.turn(@who)
  expect @transcript == model.transcript.first_items(@transcript.size)
  not lines.is_empty()
}

fn Client.request(edit self, edit state: State, line: Str) -> Text {
  reply = {
    match @session.accept(state, protocol.parse(line), _ => true) {
      :reply(text) => text
      :save(command) => commands.run(edit state, command)
      :opened_call(_) => "OK"
    }
  } catch reason {
    "ERR {reason.name}"
  }

  reply
}

// The link drops, and all that wasn't confirmed is lost with it.
fn Client.reconnect(edit self, edit state: State) {
  @session = Session(names[@who])
  @transcript.truncate(@confirmed_count)
  @last_number = 0
  @incoming = ""
  @last_piece = none
  expect @request(edit state, "CALL {names[1 - @who]}") == "OK"
}

// ## Random calls

// Does one random thing, in both the relay and the model.
fn act(edit client: Client, edit state: State, edit model: Model, edit rng: random.Rng) {
  who = client.who
  var expected = "OK"
  line: Text = match rng.below(26) {
    0 | 1 | 2 => {
      count = rng.below(3) + 1
      for _ in 0..count { _ = model.drafts[who].pop() }
      "BACK {count}"
    }
    3 => {
      model.erase_word(who)
      "BACKWORD"
    }
    4 => {
      model.drafts[who].clear()
      "CLEAR"
    }
    5 | 6 => {
      expected = model.send(who)
      "SEND"
    }
    7 => {
      model.hold(who)
      "HOLD"
    }
    8 => {
      model.release(who)
      "RELEASE"
    }
    9 => {
      client.mode = ["keys", "words", "sentences"][rng.below(3)]
      "MODE {client.mode}"
    }
    10 => {
      client.pace = [0, 0, 60, 600][rng.below(4)]
      "PACE {client.pace}"
    }
    11 => {
      client.confirmed_count = client.transcript.size
      "GOT {client.last_number}"
    }
    12 => return client.reconnect(edit state)
    else => {
      keys = List.filled_by(rng.below(4) + 1, _ => keyboard[rng.below(keyboard.size)])
      for key in keys { model.press(who, key) }
      "TYPE {keys.join("")}"
    }
  }

  expect client.request(edit state, line) == expected
}

test "both sides end with the model's text, whatever they type and however they read" (seed: u64) {
  var rng = random.new(seed), state = State(), model = Model {}, now = Clock.monotonic()
  var clients = List.filled_by(2, who => Client { who, session: Session(names[who]) })
  for edit client in clients { client.reconnect(edit state) }
  expect clients[0].request(edit state, "DEFINE u you") == "OK"

  for _ in 0..200 {
    act(edit clients[rng.below(2)], edit state, edit model, edit rng)
    now += 300ms * rng.below(8)
    for edit client in clients {
      if rng.below(3) > 0 { _ = client.read(state, model, now) }
    }
  }

  for edit client in clients {
    model.release(client.who)
    expect client.request(edit state, "RELEASE") == "OK"
  }

  for edit client in clients {
    loop {
      now += 1h
      if not client.read(state, model, now) { break }
    }

    expect client.transcript == model.transcript
    unsent = model.drafts[1 - client.who].join("")
    expect unsent.starts_with(client.incoming)
    if client.mode == "keys" { expect client.incoming == unsent }
  }
}

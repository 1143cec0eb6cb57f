// What's saved, and the rules that every change to it has to follow.
import server/saved_state
import server/store
import ./abbreviations { Expansion, Short, max_abbreviations }
import ./calls { Call, CallKey, Drafts, Seat, Side, Turn, keeps_turn, respects_other }
import ./drafts { Draft, MessageText }
import ./preferences { Mode, Pace, Preferences }
import ./refusal { Refusal }

pub const max_kept_messages = 1_000  // in one call

pub data Message { author: Side, text: MessageText }

// The call's key, and then the message's number.
type MessageKey = (Text, Text, Int)

fn message_key(key: CallKey, number: Int) -> MessageKey { (key.0, key.1, number) }

// Between them, these two find the calls that have news for a person.
data CallIndexes { ringing: store.Index<Text> }
data DraftIndexes { ringing: store.Index<Text> }

CallIndexes is store.Indexes<CallKey, Call> {
  fn add_keys(edit self, key: CallKey, call: Call) {
    old_drafts = call.old_drafts()
    if call.has_news_for(:first) or old_drafts.has_news_for(:first) { @ringing.add(key.0) }
    if call.has_news_for(:second) or old_drafts.has_news_for(:second) { @ringing.add(key.1) }
  }
}

DraftIndexes is store.Indexes<CallKey, Drafts> {
  fn add_keys(edit self, key: CallKey, drafts: Drafts) {
    if drafts.has_news_for(:first) { @ringing.add(key.0) }
    if drafts.has_news_for(:second) { @ringing.add(key.1) }
  }
}

// A change writes the whole of each row that it touches. So a call's drafts are kept apart from the
// rest of it, which has to change many times within a full disk's reserve.
pub type State {
  preferences: store.Table<Text, Preferences> = store.Table(),
  expansions: store.Table<(Text, Text), Expansion> = store.Table(),  // by owner and short form
  calls: store.Table<CallKey, Call, store.InMemory, CallIndexes> = store.Table(),
  drafts: store.Table<CallKey, Drafts, store.InMemory, DraftIndexes> = store.Table(),
  messages: store.Table<MessageKey, Message> = store.Table(),
}

pub State is store.Tables

pub fn State.new() -> State { State {} }

pub const database = saved_state.Database<State>.new()

pub State is saved_state.Stored {
  // This runs after every change, and nothing is saved if a rule is broken.
  fn rules(before: State, after: State, edit tx: saved_state.Tx) {
    are_kept = after.messages.all_changes(before.messages, (key, was, now) => {
      call = after.call((key.0, key.1))
      has_arrived = key.2 <= call.party(:first).confirmed and key.2 <= call.party(:second).confirmed
      was is none or now == was or (now is none and has_arrived)
    })

    kept =
      tx.keeps_rule("a message is kept as it was sent until both sides have confirmed it", are_kept)
    proved require kept

    are_saved = after.calls.all_changes(before.calls, (key, _, _) => {
      saves_what_is_sent(before, after, Seat { key, side: :first })
        and saves_what_is_sent(before, after, Seat { key, side: :second })
    })

    saved =
      tx.keeps_rule("a message that a call counts as sent is saved in the same change", are_saved)
    proved require saved

    are_ahead = after.messages.all_changes(before.messages, (key, was, now) => {
      call = (key.0, key.1)
      is_ahead = key.2 > before.call(call).last_deliverable()
      was is not none
        or (now is some(new) and is_ahead and after.call(call).party(new.author).last_sent == key.2)
    })

    ahead = tx.keeps_rule(
      "a new message is its author's latest, and no reader has gone past it",
      are_ahead,
    )
    proved require ahead
  }
}

fn saves_what_is_sent(before: State, after: State, seat: Seat) -> Bool {
  number = after.call(seat.key).party(seat.side).last_sent
  number == before.call(seat.key).party(seat.side).last_sent
    or after.messages.get((seat.key.0, seat.key.1, number))?.author == seat.side
}

// ## Preferences

pub fn State.preferences_of(self, name: Str) -> Preferences {
  @preferences.get(name) else Preferences {}
}

pub fn State.set_mode(edit self, name: Str, mode: Mode) {
  @preferences.put(name, Preferences { ..@preferences_of(name), mode })
}

pub fn State.set_pace(edit self, name: Str, pace: Pace) {
  @preferences.put(name, Preferences { ..@preferences_of(name), pace })
}

pub fn State.set_autohold(edit self, name: Str, autohold: Bool) {
  @preferences.put(name, Preferences { ..@preferences_of(name), autohold })
}

// ## Abbreviations

pub fn State.expansion(self, name: Str, short: Str) -> Expansion? { @expansions.get((name, short)) }

pub spec fn State.has_no_abbreviations(self, name: Str) -> Bool {
  every short: Text { @expansion(name, short) is none }
}

pub fn State.short_forms_of(self, name: Str) -> List<Text> {
  @expansions.all().under(name).keys().map(key => key.1)
}

pub spec fn State.can_define(self, name: Str, short: Str) -> Bool {
  @expansion(name, short) is not none or @expansions.count_in(:under(name)) < 1_000
}

pub fn State.define(edit self, name: Str, short: Short, expansion: Expansion) {
  is_new = not @expansions.has((name, short))
  if is_new and @expansions.count_under(name) >= max_abbreviations { fail Refusal.full }
  @expansions.put((name, short), expansion)
}

pub fn State.forget(edit self, name: Str, short: Short) { @expansions.remove((name, short)) }

// ## Calls

pub fn State.call(self, key: CallKey) -> Call { @call_row(key).without_old_drafts() }

pub fn State.drafts_in(self, key: CallKey) -> Drafts {
  @drafts.get(key) else @call_row(key).old_drafts()
}

fn State.call_row(self, key: CallKey) -> Call { @calls.get(key) else Call() }

pub fn State.draft(self, seat: Seat) -> Draft { @drafts_in(seat.key).on(seat.side) }

pub fn State.partner_draft(self, seat: Seat) -> Draft {
  claim result == @draft(seat.opposite())

  @drafts_in(seat.key).on(seat.side.other())
}

pub fn State.turn(self, seat: Seat) -> Turn { @call(seat.key).turn(seat.side) }

pub spec fn State.confirmed(self, seat: Seat) -> Size { @call(seat.key).party(seat.side).confirmed }

// Returns the people who have written to `name`, or are writing or knocking.
pub fn State.callers_of(self, name: Str) -> List<Text> {
  var keys = @calls.all_with_key(it => it.ringing, name).keys()
  keys.append(@drafts.all_with_key(it => it.ringing, name).keys())
  keys.sort()
  keys.dedup()
  keys.map(key => if key.0 == name { key.1 } else { key.0 })
}

spec fn State.changes_only_call(self, before: State, key: CallKey) -> Bool {
  every other: CallKey {
    other == key
      or (@call(other) == before.call(other) and @drafts_in(other) == before.drafts_in(other))
  }
}

fn State.change_call(edit self, key: CallKey, change: fn(edit Call)) {
  var call = @call(key)
  change(edit call)
  @save_call(key, call, @drafts_in(key))
}

fn State.save_call(edit self, key: CallKey, call: Call, drafts: Drafts) {
  proved require call == call.without_old_drafts()

  // Both read back whole, and no other call changes.
  claim @call(key) == call and @drafts_in(key) == drafts
  claim @changes_only_call(old self, key)

  if drafts != (@drafts.get(key) else Drafts {}) { @drafts.put(key, drafts) }
  @calls.put(key, call)
}

pub fn State.set_draft(edit self, seat: Seat, draft: Draft) {
  claim @draft(seat) == draft and @draft(seat.opposite()) == (old self).draft(seat.opposite())
  claim @call(seat.key) == (old self).call(seat.key)

  var drafts = @drafts_in(seat.key)
  drafts.on(seat.side) = draft
  @save_call(seat.key, @call(seat.key), drafts)
}

pub fn State.ask_for_turn(edit self, seat: Seat) {
  @change_call(seat.key, call => call.ask_for_turn(seat.side))
}

pub fn State.release(edit self, seat: Seat) {
  // This runs on a full disk too, where a write that changes nothing would waste the reserve.
  if @turn(seat) is :open | :wait { return }
  @change_call(seat.key, call => call.release(seat.side))
}

pub fn State.listen(edit self, seat: Seat) {
  if @turn(seat) is not :yours { fail Refusal.not_yours }

  // As in `release`, nothing is written if nothing would change.
  was = @call(seat.key)
  if not was.has_held_replies() and was.knock_for(seat.side) is none { return }
  @change_call(seat.key, call => call.listen(seat.side))
}

pub fn State.knock(edit self, seat: Seat) {
  if @turn(seat) is :open | :yours { fail Refusal.not_waiting }
  if @call(seat.key).knock_for(seat.side.other()) is not none { return }
  @change_call(seat.key, call => call.knock(seat.side))
}

// ## Messages

pub spec fn State.message(self, key: CallKey, number: Int) -> Message? {
  @messages.row((key.0, key.1, number))
}

pub spec fn State.has_no_messages(self, key: CallKey, after: Int, through: Int) -> Bool {
  every number: Int {
    if after < number <= through { @message(key, number) is none }
  }
}

pub spec fn State.has_room(self, seat: Seat) -> Bool {
  @messages.count_in(:under(seat.key)) < if @turn(seat) is :yours { 1_001 } else { 1_000 }
}

// Saves `text` as a side's next message, in place of their draft.
pub fn State.send(edit self, seat: Seat, text: MessageText) {
  claim fails == not (old self).has_room(seat)
  claim if succeeds { @draft(seat) == Draft {} }

  // The holder has one more place, so that held replies can't crowd out the message they wait for.
  room = max_kept_messages + (if @turn(seat) is :yours { 1 } else { 0 })
  if @messages.count_under(seat.key) >= room { fail Refusal.full }

  var call = @call(seat.key), drafts = @drafts_in(seat.key)
  number = call.send(seat.side)
  drafts.on(seat.side) = Draft {}
  @save_call(seat.key, call, drafts)
  @messages.insert(message_key(seat.key, number), Message { author: seat.side, text })
}

// Returns the call's first message after the one with this number, unless that's held.
pub fn State.message_after(self, key: CallKey, number: Size) -> (Size, Message)? {
  spec last = @call(key).last_deliverable()
  claim if result is some((found, message)) {
    number < found <= last and @message(key, found) == message
  }

  claim @has_no_messages(key, number, if result is some((found, _)) { found - 1 } else { last })

  @first_message_between(key, number, @call(key).last_deliverable())
}

// Returns the numbers of a side's own replies that are waiting for the other side's turn to end.
pub fn State.held_replies(self, seat: Seat) -> List<Size> {
  spec saved = @call(seat.key)
  claim every number in result {
    number > saved.last_deliverable() and @message(seat.key, number)?.author == seat.side
  }

  // None is left out, and they're in order.
  claim every number in saved.last_deliverable() + 1..=saved.last_number {
    if @message(seat.key, number)?.author == seat.side { result.any(reply => reply == number) }
  }

  claim every i in 1..result.size { result[i - 1] < result[i] }

  call = @call(seat.key)
  var replies = List<Size>(), done = call.last_deliverable()
  while @first_message_between(seat.key, done, call.last_number) is some((number, message)) {
    invariant every reply in replies { reply <= done }
    invariant every earlier in saved.last_deliverable() + 1..=done {
      if @message(seat.key, earlier)?.author == seat.side { replies.any(reply => reply == earlier) }
    }

    if message.author == seat.side { replies.push(number) }
    done = number
  }

  replies
}

// Returns the text of the message with this number, if it's that side's own.
pub fn State.own_text(self, seat: Seat, number: Size) -> MessageText? {
  message = try @messages.get(message_key(seat.key, number))
  if message.author == seat.side { message.text } else { none }
}

// Returns the first text that a holder's turn keeps from them: a reply, or else the other's draft.
pub fn State.first_held_text(self, seat: Seat) -> MessageText {
  spec saved = @call(seat.key)
  claim if @has_no_messages(seat.key, saved.last_deliverable(), saved.last_number) {
    result == @draft(seat.opposite()).text
  } else {
    any number in saved.last_deliverable() + 1..=saved.last_number {
      @message(seat.key, number)?.text == result
        and @has_no_messages(seat.key, saved.last_deliverable(), number - 1)
    }
  }

  call = @call(seat.key)
  match @first_message_between(seat.key, call.last_deliverable(), call.last_number) {
    some((_, reply)) => reply.text
    none => @partner_draft(seat).text
  }
}

// Returns the call's first message after `number`, going no further than `last`.
fn State.first_message_between(self, key: CallKey, number: Size, last: Size) -> (Size, Message)? {
  claim if result is some((found, message)) {
    number < found <= last and @message(key, found) == message
  }

  claim @has_no_messages(key, number, if result is some((found, _)) { found - 1 } else { last })

  end = bound_at(key, last)
  var later = @messages.all().under(key).after(bound_at(key, number)).through(end)
  row = try later.next()
  prove every other: Int {
    if number < other <= last and @message(key, other) is not none { row.key().2 <= other }
  }

  (row.key().2, row.value())
}

// Records that a side has the messages up to `number`, and forgets those that both sides have.
pub fn State.confirm(edit self, seat: Seat, number: Size) {
  claim @calls.differs_only_at(old @calls, seat.key)
  claim @changes_only_call(old self, seat.key)
  claim keeps_turn((old self).call(seat.key), @call(seat.key))
  claim respects_other((old self).call(seat.key), @call(seat.key), seat.side)
  claim @drafts_in(seat.key) == (old self).drafts_in(seat.key)
  claim @confirmed(seat) == max(number, (old self).confirmed(seat))

  // It removes just the messages that both sides have.
  claim every key: MessageKey {
    if (key.0, key.1) == seat.key and key.2 <= @call(seat.key).confirmed_by_both() {
      @messages.row(key) is none
    } else {
      @messages.row(key) == (old @messages).row(key)
    }
  }

  // As in `release`, a repeat writes nothing.
  if number > @call(seat.key).party(seat.side).confirmed {
    @change_call(seat.key, call => call.confirm(seat.side, number))
  }

  last = bound_at(seat.key, @call(seat.key).confirmed_by_both())
  keys = @messages.all().under(seat.key).through(last).keys()
  for done, key in keys {
    invariant every other: MessageKey {
      @messages.row(other)
        == if keys[..done].has(other) { none } else { (old @messages).row(other) }
    }

    @messages.remove(key)
  }
}

// One end of a walk over a call's messages, which the store keeps in the order of their numbers.
fn bound_at(key: CallKey, number: Int) -> store.Prefix<MessageKey> {
  claim every other: Int { result.covers((key.0, key.1, other)) == (other == number) }
  claim every other: Int { result.follows((key.0, key.1, other)) == (other < number) }

  whole = message_key(key, number)
  prove every other: Int {
    as_bound(whole).follows((key.0, key.1, other)) == (other < number)
  } by {
    numbers_set_the_order(whole, (key.0, key.1, other))
  }

  as_bound(whole)
}

fn as_bound(key: MessageKey) -> store.Prefix<MessageKey> { key }

proof fn numbers_set_the_order(one: MessageKey, other: MessageKey) {
  require one.0 == other.0 and one.1 == other.1
  claim as_bound(one).covers(other) == (other.2 == one.2)
  claim as_bound(one).follows(other) == (other.2 < one.2)
}

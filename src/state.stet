// What's saved, and the rules that every change to it has to follow.
import server/saved_state
import server/store
import ./calls { Call, CallKey, Seat, Side }
import ./drafts { Draft }
import ./preferences { Mode, Preferences }
import ./refusal { Refusal }

pub const max_kept_messages = 1_000  // in one call

pub data Message { author: Side, text: Draft }

// The call's key, and then the message's number.
type MessageKey = (Text, Text, Int)

fn message_key(key: CallKey, number: Int) -> MessageKey { (key.0, key.1, number) }

pub type State {
  preferences: store.Table<Text, Preferences> = store.Table(),
  calls: store.Table<CallKey, Call> = store.Table(),
  messages: store.Table<MessageKey, Message> = store.Table(),
}

pub State is store.Tables

pub const database = saved_state.Database<State>.new()

pub State is saved_state.Stored {
  // This runs after every change, and nothing is saved if a rule is broken.
  fn rules(before: State, after: State, edit tx: saved_state.Tx) {
    are_kept = after.messages.all_changes(before.messages, (key, was, now) => {
      call = after.call((key.0, key.1))
      has_arrived = key.2 <= call.party(:first).confirmed and key.2 <= call.party(:second).confirmed
      was is none or now == was or (now is none and has_arrived)
    })

    tx.guard_rule("a message is kept as it was sent until both sides have confirmed it", are_kept)
  }
}

// ## Preferences

pub fn State.preferences_of(self, name: Str) -> Preferences {
  @preferences.get(name) else Preferences {}
}

pub fn State.set_mode(edit self, name: Str, mode: Mode) {
  @preferences.put(name, Preferences { ..@preferences_of(name), mode })
}

// ## Calls

pub fn State.call(self, key: CallKey) -> Call { @calls.get(key) else Call() }

pub fn State.draft(self, seat: Seat) -> Draft { @call(seat.key).party(seat.side).draft }

pub fn State.set_draft(edit self, seat: Seat, draft: Draft) {
  var call = @call(seat.key)
  call.set_draft(seat.side, draft)
  @calls.put(seat.key, call)
}

// ## Messages

// Saves `text` as a side's next message, in place of their draft.
pub fn State.send(edit self, seat: Seat, text: Draft) {
  if @messages.count_under(seat.key) >= max_kept_messages { fail Refusal.full }
  var call = @call(seat.key)
  number = call.send(seat.side)
  @messages.insert(message_key(seat.key, number), Message { author: seat.side, text })
  @calls.put(seat.key, call)
}

// Returns the call's first message after the one with this number.
pub fn State.message_after(self, key: CallKey, number: Size) -> (Size, Message)? {
  var later = @messages.all().under(key).after(message_key(key, number))
  row = try later.next()
  (row.key().2, row.value())
}

// Records that a side has the messages up to `number`, and forgets those that both sides have.
pub fn State.confirm(edit self, seat: Seat, number: Size) {
  var call = @call(seat.key)
  call.confirm(seat.side, number)
  last = message_key(seat.key, call.confirmed_by_both())
  for key in @messages.all().under(seat.key).through(last).keys() { @messages.remove(key) }
  @calls.put(seat.key, call)
}

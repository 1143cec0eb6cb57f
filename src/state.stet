// What's saved, and the rules that every change to it has to follow.
import server/saved_state
import server/store
import ./calls { Call, CallKey, Seat }
import ./drafts { Draft }
import ./preferences { Mode, Preferences }

pub type State {
  preferences: store.Table<Text, Preferences> = store.Table(),
  calls: store.Table<CallKey, Call> = store.Table(),
}

pub State is store.Tables

pub const database = saved_state.Database<State>.new()

pub State is saved_state.Stored {
  fn rules(_before: State, _after: State, edit _tx: saved_state.Tx) {}
}

// ## Preferences

pub fn State.preferences_of(self, name: Str) -> Preferences {
  @preferences.get(name) else Preferences {}
}

pub fn State.set_mode(edit self, name: Str, mode: Mode) {
  @preferences.put(name, Preferences { ..@preferences_of(name), mode })
}

// ## Calls

pub fn State.call(self, key: CallKey) -> Call { @calls.get(key) else Call() }

pub fn State.draft(self, seat: Seat) -> Draft { @call(seat.key).party(seat.side).draft }

pub fn State.set_draft(edit self, seat: Seat, draft: Draft) {
  var call = @call(seat.key)
  call.set_draft(seat.side, draft)
  @calls.put(seat.key, call)
}

// The changes that callers make to the saved state. One that's refused is discarded whole.
import ./abbreviations { Expansion, Short }
import ./calls { Seat }
import ./drafts
import ./preferences { Mode, Pace }
import ./state { State }

pub type Command =
  | set_mode(name: Text, Mode)
  | set_pace(name: Text, Pace)
  | define(name: Text, Short, Expansion)
  | forget(name: Text, Short)
  | edit_draft(Seat, drafts.Edit)
  | send(Seat)
  | hold(Seat)
  | release(Seat)
  | confirm(Seat, number: Size)

// Returns the reply.
pub fn run(edit state: State, command: Command) -> Text {
  match command {
    :set_mode(name, mode) => state.set_mode(name, mode)
    :set_pace(name, pace) => state.set_pace(name, pace)
    :define(name, short, expansion) => state.define(name, short, expansion)
    :forget(name, short) => state.forget(name, short)
    :edit_draft(seat, change) => {
      draft = drafts.edited(state.draft(seat), change, short => state.expansion(seat.name(), short))
      state.set_draft(seat, draft)
    }
    :send(seat) => {
      text = drafts.finished(state.draft(seat), short => state.expansion(seat.name(), short))
      is_held = state.turn(seat) is :wait | :next
      state.send(seat, text)
      if is_held { return "OK held" }
    }
    :hold(seat) => state.ask_for_turn(seat)
    :release(seat) => state.release(seat)
    :confirm(seat, number) => state.confirm(seat, number)
  }

  "OK"
}

// The changes that callers make to the saved state. One that's refused is discarded whole.
import unicode
import ./calls { Seat }
import ./drafts
import ./preferences { Mode, Pace }
import ./refusal { Refusal }
import ./state { State }

pub type Command =
  | set_mode(name: Text, Mode)
  | set_pace(name: Text, Pace)
  | edit_draft(Seat, drafts.Edit)
  | send(Seat)
  | hold(Seat)
  | release(Seat)
  | confirm(Seat, number: Size)

// Returns the reply.
pub fn run(edit state: State, command: Command) -> Text {
  match command {
    :set_mode(name, mode) => state.set_mode(name, mode)
    :set_pace(name, pace) => state.set_pace(name, pace)
    :edit_draft(seat, change) => {
      state.set_draft(seat, drafts.edited(state.draft(seat), change))
    }
    :send(seat) => {
      text = state.draft(seat)
      if unicode.trim(text).is_empty() { fail Refusal.empty }
      is_held = state.turn(seat) is :wait | :next
      state.send(seat, text)
      if is_held { return "OK held" }
    }
    :hold(seat) => state.ask_for_turn(seat)
    :release(seat) => state.release(seat)
    :confirm(seat, number) => state.confirm(seat, number)
  }

  "OK"
}

// The changes that callers make to the saved state. One that's refused is discarded whole.
import ./abbreviations { Expansion, Short }
import ./calls { CallKey, Seat, Turn, respects_other }
import ./drafts { Draft, MessageText }
import ./preferences { Mode, Pace, Preferences }
import ./state { Message, State }

pub type Command =
  | set_mode(name: Text, Mode)
  | set_pace(name: Text, Pace)
  | set_autohold(name: Text, Bool)
  | define(name: Text, Short, Expansion)
  | forget(name: Text, Short)
  | edit_draft(Seat, drafts.Edit)
  | send(Seat)
  | hold(Seat)
  | release(Seat)
  | listen(Seat)
  | knock(Seat)
  | confirm(Seat, number: Size)

// The seat that a command is given from, unless it's only about its caller's settings.
pub spec fn Command.seat(self) -> Seat? {
  match self {
    :set_mode(_, _) | :set_pace(_, _) | :set_autohold(_, _) | :define(_, _, _) | :forget(_, _) =>
      none
    :edit_draft(seat, _) | :send(seat) | :hold(seat) | :release(seat) | :confirm(seat, _) => seat
    :listen(seat) | :knock(seat) => seat
  }
}

pub spec fn Command.is_from(self, caller: Str) -> Bool {
  match self {
    :set_mode(name, _) | :set_pace(name, _) | :set_autohold(name, _) => name == caller
    :define(name, _, _) | :forget(name, _) => name == caller
    :edit_draft(seat, _) | :send(seat) | :hold(seat) | :release(seat) | :confirm(seat, _) => {
      seat.name() == caller
    }
    :listen(seat) | :knock(seat) => seat.name() == caller
  }
}

// Returns the reply.
pub fn run(edit state: State, command: Command) -> Text {
  // Nobody else's settings change.
  claim every name: Text {
    command.is_from(name) or state.preferences_of(name) == (old state).preferences_of(name)
  }

  claim every name: Text, short: Text {
    command.is_from(name) or state.expansion(name, short) == (old state).expansion(name, short)
  }

  // No other call changes, and nor does the other side of this one.
  claim every key: CallKey {
    if command.seat() is some(seat) and seat.key == key {
      respects_other((old state).call(key), state.call(key), seat.side)
    } else {
      state.call(key) == (old state).call(key)
    }
  }

  // No draft changes but the caller's own in this call.
  claim every seat: Seat {
    command.seat() == seat or state.draft(seat) == (old state).draft(seat)
  }

  // A message is only ever added by SEND, or removed by GOT once both sides have it.
  claim every key: CallKey, number: Int {
    state.message(key, number) == (old state).message(key, number) or match command {
      :send(seat) => seat.key == key and number == state.call(key).party(seat.side).last_sent
      :confirm(seat, _) => seat.key == key and number <= state.call(key).confirmed_by_both()
      else => false
    }
  }

  // Only the holder's own SEND, RELEASE or LISTEN can end their turn or let a reply through.
  claim every seat: Seat {
    spec is_asked_for = command.seat() == seat and command is :send(_) | :release(_) | :listen(_)
    if (old state).turn(seat) is :yours and not is_asked_for {
      state.turn(seat) is :yours
        and state.call(seat.key).last_deliverable() == (old state).call(seat.key).last_deliverable()
    }
  }

  // A reply says nothing of anyone's text.
  claim if succeeds and command is not :send(_) { result == "OK" }

  // The caller gets what they asked for.
  claim if command is :set_mode(name, mode) {
    succeeds
      and state.preferences_of(name) == Preferences { ..(old state).preferences_of(name), mode }
  }

  claim if command is :set_pace(name, pace) {
    succeeds
      and state.preferences_of(name) == Preferences { ..(old state).preferences_of(name), pace }
  }

  claim if command is :set_autohold(name, autohold) {
    succeeds
      and state.preferences_of(name) == Preferences { ..(old state).preferences_of(name), autohold }
  }

  claim if command is :define(name, short, long) {
    if (old state).can_define(name, short) {
      succeeds and state.expansion(name, short) == long
    } else {
      fails
    }
  }

  claim if command is :confirm(seat, number) {
    succeeds and state.confirmed(seat) == max(number, (old state).confirmed(seat))
  }

  claim if command is :forget(name, short) { succeeds and state.expansion(name, short) is none }
  claim if command is :hold(seat) { succeeds and state.turn(seat) is :yours | :next }
  claim if command is :release(seat) { succeeds and state.turn(seat) is :open | :wait }
  claim if command is :edit_draft(seat, change) {
    if edited_draft(old state, seat, change) returns draft {
      succeeds and state.draft(seat) == draft
    } else {
      fails
        and state.call(seat.key) == (old state).call(seat.key)
        and state.draft(seat) == (old state).draft(seat)
    }
  }

  // With AUTOHOLD on, a draft's first key acts as HOLD. Any other edit leaves the turn as it is.
  claim if succeeds and command is :edit_draft(seat, change) {
    spec turn = (old state).turn(seat)
    spec is_first_key = (old state).draft(seat).text == "" and change is :add(_) | :add_verbatim(_)
    if is_first_key and (old state).preferences_of(seat.name()).autohold {
      state.turn(seat) == if turn is :open | :yours { Turn.yours } else { Turn.next }
    } else {
      state.turn(seat) == turn
    }
  }

  // No edit frees a reply, or holds back a message that was already free to go.
  claim if command is :edit_draft(seat, _) {
    state.call(seat.key).last_deliverable() == (old state).call(seat.key).last_deliverable()
  }

  // SEND is refused only if the draft is blank or doesn't fit. Otherwise it's saved as a message
  // that no reader has gone past, and the reply says whether it's held.
  claim if command is :send(seat) {
    if finished_draft(old state, seat) returns text and (old state).has_room(seat) {
      spec number = state.call(seat.key).party(seat.side).last_sent
      spec is_held = (old state).turn(seat) is :wait | :next
      succeeds
        and state.message(seat.key, number) == Message { author: seat.side, text }
        and state.draft(seat) == Draft {}
        and number > (old state).call(seat.key).last_deliverable()
        and (number > state.call(seat.key).last_deliverable()) == is_held
        and result == if is_held { "OK held" } else { "OK" }
    } else {
      fails and state.draft(seat) == (old state).draft(seat)
    }
  }

  // A refused SEND saves nothing.
  claim if fails and command is :send(seat) {
    every number: Int {
      state.message(seat.key, number) == (old state).message(seat.key, number)
    }
  }

  // The end of a turn frees every held reply, and the holder's message goes ahead of them.
  claim if succeeds
      and command is :send(seat) | :release(seat)
      and (old state).turn(seat) is :yours {
    spec was = (old state).call(seat.key)
    spec now = state.call(seat.key)
    now.last_deliverable() == was.last_number
      and (command is :release(_) or now.party(seat.side).last_sent == was.last_deliverable() + 1)
  }

  // LISTEN is for the holder. It frees every reply that's been sent, and costs neither side their
  // place. Any later reply is held, since the turn goes on.
  claim if command is :listen(seat) {
    spec was = (old state).call(seat.key)
    spec now = state.call(seat.key)
    if was.turn(seat.side) is :yours {
      succeeds
        and now.turn(seat.side) is :yours
        and now.turn(seat.side.other()) == was.turn(seat.side.other())
        and now.last_deliverable()
          == if was.last_number > was.last_deliverable() + 1 {
            was.last_number
          } else {
            was.last_deliverable()
          }
    } else {
      fails and now == was
    }
  }

  // KNOCK is for the side that waits. It leaves a knock standing, and the turn as it was.
  claim if command is :knock(seat) {
    spec was = (old state).call(seat.key)
    spec now = state.call(seat.key)
    if was.turn(seat.side) is :wait | :next {
      succeeds
        and now.knock_for(seat.side.other()) is not none
        and now.turn(seat.side) == was.turn(seat.side)
    } else {
      fails and now == was
    }
  }

  // Nothing else starts a knock.
  claim if command is not :knock(_) and command.seat() is some(seat) {
    spec holder = seat.side.other()
    state.call(seat.key).knock_for(holder) == (old state).call(seat.key).knock_for(holder)
  }

  // A knock ends just when the holder listens or their turn ends.
  claim if command.seat() is some(seat) {
    spec knock = state.call(seat.key).knock_for(seat.side)
    if command is :listen(_) | :release(_) or (command is :send(_) and succeeds) {
      knock is none
    } else {
      knock == (old state).call(seat.key).knock_for(seat.side)
    }
  }

  // While the other side has the turn, only SEND takes a number.
  claim if command is not :send(_)
      and command.seat() is some(seat)
      and (old state).turn(seat) is :wait | :next {
    state.call(seat.key).last_number == (old state).call(seat.key).last_number
  }

  // A draft changes only when its writer edits it or sends it.
  claim if command is :hold(seat)
      | :release(seat)
      | :listen(seat)
      | :knock(seat)
      | :confirm(seat, _) {
    state.draft(seat) == (old state).draft(seat)
  }

  match command {
    :set_mode(name, mode) => state.set_mode(name, mode)
    :set_pace(name, pace) => state.set_pace(name, pace)
    :set_autohold(name, is_on) => state.set_autohold(name, is_on)
    :define(name, short, expansion) => state.define(name, short, expansion)
    :forget(name, short) => state.forget(name, short)
    :edit_draft(seat, change) => {
      is_first_key = change is :add(_) | :add_verbatim(_) and state.draft(seat).text.is_empty()
      state.set_draft(seat, edited_draft(state, seat, change))
      if is_first_key and state.preferences_of(seat.name()).autohold { state.ask_for_turn(seat) }
    }
    :send(seat) => {
      text = finished_draft(state, seat)
      is_held = state.turn(seat) is :wait | :next
      state.send(seat, text)
      if is_held { return "OK held" }
    }
    :hold(seat) => state.ask_for_turn(seat)
    :release(seat) => state.release(seat)
    :listen(seat) => state.listen(seat)
    :knock(seat) => state.knock(seat)
    :confirm(seat, number) => state.confirm(seat, number)
  }

  "OK"
}

fn edited_draft(state: State, seat: Seat, change: drafts.Edit) -> Draft {
  spec draft = state.draft(seat)

  // It's that edit of the caller's own draft, so all that drafts.edited claims holds here too.
  claim before drafts.edited(start, asked, _) { start == draft and asked == change }
  claim if succeeds { last drafts.edited returned text and text == result }
  claim if fails { drafts.edited failed _ }

  // Nobody else's abbreviations are used.
  claim if succeeds and change is :add(text) and state.has_no_abbreviations(seat.name()) {
    result.text == draft.text + text
  }

  drafts.edited(state.draft(seat), change, short => state.expansion(seat.name(), short))
}

fn finished_draft(state: State, seat: Seat) -> MessageText {
  spec draft = state.draft(seat)
  claim if succeeds { drafts.differs_only_in_last_word(draft.text, result) }
  claim if succeeds { drafts.keeps_settled_text(draft, result) }
  claim if drafts.shows_something(draft.text) and state.has_no_abbreviations(seat.name()) {
    succeeds and result == draft.text
  }

  drafts.finished(state.draft(seat), short => state.expansion(seat.name(), short))
}

// Proves that what a reader is given doesn't depend on what's hidden from them. Nothing calls this
// code. Each function looks at a call through a feed, runs someone else's command, and looks again.
import ./calls { Seat }
import ./commands { Command }
import ./feed { Feed, View }
import ./preferences { Preferences }
import ./state { State }

// Nothing that's done outside a call shows in it, even if one of its two people does it. So a third
// person can't change its text, and gets none of it in a call of their own.
pub fn other_calls_do_not_show(
  edit state: State,
  reader: Feed,
  is_partner_here: Bool,
  command: Command,
) -> ProofOnly<Bool> fails nothing {
  claim result

  before = reader.view(state, is_partner_here)
  _ = commands.run(edit state, command) catch _ {}
  after = reader.view(state, is_partner_here)

  spec seat = reader.seat
  spec is_elsewhere = command.seat()?.key != seat.key

  // A view is made from the call, its two drafts and its messages, and none of those has changed.
  prove if is_elsewhere { state.call(seat.key) == (old state).call(seat.key) }
  prove if is_elsewhere { state.draft(seat) == (old state).draft(seat) }
  prove if is_elsewhere {
    state.draft(seat.opposite()) == (old state).draft(seat.opposite())
  }

  prove every number: Int {
    if is_elsewhere {
      state.message(seat.key, number) == (old state).message(seat.key, number)
    }
  }

  proof_only(if is_elsewhere { before == after })
}

// A peek is no way around that, or around the turn: only what's done in the reader's own call can
// change its answer, and while they have the turn, only what they do themselves.
pub fn peeks_show_nothing_hidden(
  edit state: State,
  reader: Feed,
  command: Command,
) -> ProofOnly<Bool> fails nothing {
  claim result

  spec is_elsewhere = command.seat()?.key != reader.seat.key
  spec is_held = state.turn(reader.seat) is :yours and command.seat() != reader.seat
  before = reader.peek(state)
  _ = commands.run(edit state, command) catch _ {}
  after = reader.peek(state)
  proof_only(if is_elsewhere or is_held { before == after })
}

// Nobody is talked over: while a reader has the turn, nothing that the other person does shows,
// except for a knock when none stands, and whether an edit or SEND has left a correction waiting.
pub fn holder_is_not_interrupted(
  edit state: State,
  reader: Feed,
  is_partner_here: Bool,
  command: Command,
) -> ProofOnly<Bool> fails nothing {
  claim result

  Seat { key, side } = reader.seat
  if state.turn(reader.seat) is not :yours { return proof_only(true) }

  // A feed starts at what its reader confirmed, and they can only confirm what it has delivered.
  if reader.delivered < state.call(key).party(side).confirmed { return proof_only(true) }

  before = reader.view(state, is_partner_here)
  _ = commands.run(edit state, command) catch _ {}
  after = reader.view(state, is_partner_here)

  // Nothing that's free to reach the reader has changed, and only writing changes what's held.
  spec is_other = command.seat() != reader.seat
  spec was = (old state).call(key)
  prove if is_other { state.call(key).last_deliverable() == was.last_deliverable() }
  prove if is_other { state.call(key).confirmed_by_both() <= reader.delivered }
  prove if is_other and command is :send(seat) and seat.key == key {
    state.call(key).party(seat.side).last_sent > was.last_deliverable() or every number: Int {
      state.message(key, number) == (old state).message(key, number)
    }
  }

  prove every number: Int {
    if is_other and reader.delivered < number <= was.last_deliverable() {
      state.message(key, number) == (old state).message(key, number)
    }
  }

  spec is_quiet = is_other and command is not :edit_draft(_, _) | :send(_)
  prove if is_quiet { state.call(key).last_number == was.last_number }
  prove if is_quiet {
    state.draft(reader.seat.opposite()) == (old state).draft(reader.seat.opposite())
  }

  prove every number: Int {
    if is_quiet and number > was.last_deliverable() {
      state.message(key, number) == (old state).message(key, number)
    }
  }

  proof_only(
    if is_other {
      after == View { ..before, knock: after.knock, is_fix_held: after.is_fix_held }
        and (after.knock == before.knock or (command is :knock(_) and before.knock is none))
        and (after.is_fix_held == before.is_fix_held or command is :edit_draft(_, _) | :send(_))
    }
  )
}

// For those two changes to their view, a holder who is up to date is sent nothing but KNOCKED and
// CHANGED, and neither of them a second time.
pub fn holder_hears_each_alert_once(
  edit reader: Feed,
  before: View,
  knock: Size?,
  is_fix_held: Bool,
  preferences: Preferences,
  now: MonotonicTime,
) -> Bool {
  claim result

  if before.turn is not :yours or before.next is not :held { return true }
  _ = reader.catch_up(before, preferences, now)
  was_warned = reader.has_told_changed
  output = reader.catch_up(View { ..before, knock, is_fix_held }, preferences, now)

  is_new_knock = knock is not none and knock != before.knock
  is_first_warning = is_fix_held and not was_warned
  expected = if is_new_knock {
    if is_first_warning { "KNOCKED\nCHANGED\n" } else { "KNOCKED\n" }
  } else {
    if is_first_warning { "CHANGED\n" } else { "" }
  }

  output == expected and reader.has_told_changed == (was_warned or is_fix_held)
}

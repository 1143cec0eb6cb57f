// Proves that what a reader is given doesn't depend on what's hidden from them. Nothing calls this
// code. Each function looks at a call through a feed, runs someone else's command, and looks again.
import ./calls { Seat }
import ./commands { Command }
import ./feed { Feed, View }
import ./state { State }

// Nothing that's done outside a call shows in it, even if one of its two people does it. So a third
// person can't change its text, and gets none of it in a call of their own.
pub fn other_calls_do_not_show(
  edit state: State,
  reader: Feed,
  is_partner_here: Bool,
  command: Command,
) -> ProofOnly<Bool> fails nothing {
  claim result

  before = reader.view(state, is_partner_here)
  _ = commands.run(edit state, command) catch _ {}
  after = reader.view(state, is_partner_here)
  proof_only(if command.seat()?.key != reader.seat.key { before == after })
}

// Nobody is talked over: while a reader has the turn, nothing that the other person does shows,
// except for a knock when none stands, and whether an edit or SEND has left a correction waiting.
pub fn holder_is_not_interrupted(
  edit state: State,
  reader: Feed,
  is_partner_here: Bool,
  command: Command,
) -> ProofOnly<Bool> fails nothing {
  claim result

  Seat { key, side } = reader.seat
  if state.turn(reader.seat) is not :yours { return proof_only(true) }

  // A feed starts at what its reader confirmed, and they can only confirm what it has delivered.
  if reader.delivered < state.call(key).party(side).confirmed { return proof_only(true) }

  before = reader.view(state, is_partner_here)
  _ = commands.run(edit state, command) catch _ {}
  after = reader.view(state, is_partner_here)
  proof_only(
    if command.seat() != reader.seat {
      after == View { ..before, knock: after.knock, is_fix_held: after.is_fix_held }
        and (after.knock == before.knock or (command is :knock(_) and before.knock is none))
        and (after.is_fix_held == before.is_fix_held or command is :edit_draft(_, _) | :send(_))
    }
  )
}

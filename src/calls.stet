// A call between two people. It lasts from one connection to the next.
import server/store
import ./drafts { Draft, MessageText }

pub type Side = first | second

pub fn Side.other(self) -> Side {
  claim result != self

  match self {
    :first => :second
    :second => :first
  }
}

// The two callers' names, in order.
pub type CallKey = (Text, Text)

// One person's place in a call.
pub data Seat { key: CallKey, side: Side }

pub fn Seat.of(name: Str, partner: Str) -> Seat {
  claim result.name() == name

  if name < partner {
    Seat { key: (name, partner), side: :first }
  } else {
    Seat { key: (partner, name), side: :second }
  }
}

pub fn Seat.name(self) -> Str {
  if @side is :first { @key.0 } else { @key.1 }
}

pub spec fn Seat.opposite(self) -> Seat { Seat { key: @key, side: @side.other() } }

// Two people who call each other are on opposite sides of one call, and nobody else is in it.
pub proof fn a_call_has_just_two_people(name: Str, partner: Str, other: Str, their_partner: Str) {
  require name != partner

  spec mine = Seat.of(name, partner)
  spec theirs = Seat.of(other, their_partner)
  claim (theirs == mine) == (other == name and their_partner == partner)
  claim (theirs.key == mine.key and theirs.side != mine.side)
    == (other == partner and their_partner == name)
}

// What the two sides are composing. It's saved apart from their `Call`.
pub data Drafts { first: Draft = Draft {}, second: Draft = Draft {} }

pub fn Drafts.on(self, side: Side) -> edit Draft {
  if side is :first { @first } else { @second }
}

// Whether the other side has a draft.
pub fn Drafts.has_news_for(self, side: Side) -> Bool { not @on(side.other()).text.is_empty() }

pub type Party {
  old_text: MessageText = "",  // See "Drafts in old rows", below.
  old_settled: Size = 0,
  pub readonly last_sent: Size = 0,  // the number of this side's latest message
  pub readonly confirmed: Size = 0,  // This side has every message up to this number.
} where old_settled <= old_text.size

// Taking the turn reserves the next number for the holder's message. A reply is saved like any
// other message, but gets a later number, and readers stop at the reserved one until the turn ends,
// or until the holder listens, which reserves a later one.
data Hold { side: Side, number: Size, is_other_next: Bool = false, is_knocked: Bool = false }

// Messages are numbered in the order that both sides get them. A reserved number that's given up
// leaves a gap.
pub type Call {
  first: Party = Party {},
  second: Party = Party {},
  pub readonly last_number: Size = 0,
  hold: Hold? = none,
  last_knock: Size = 0,  // Knocks are numbered, so that a reader can tell a new one from the last.
}
  claim max(@first.confirmed, @second.confirmed) <= @last_number
  // A held reply is never taken for one that has arrived.
  claim if @hold is some(hold) {
    max(@first.confirmed, @second.confirmed) < hold.number <= @last_number
  }

// The turn, as one side sees it. `next` is like `wait`, but the turn will then pass to that side.
pub type Turn = open | yours | wait | next

pub Call is store.Row

pub fn Call.new() -> Call { Call {} }

pub fn Call.party(self, side: Side) -> read Party {
  claim result == match side {
    :first => @first
    :second => @second
  }

  if side is :first { @first } else { @second }
}

fn Call.party_to_edit(self, side: Side) -> edit Party {
  if side is :first { @first } else { @second }
}

// What has to be true of anything that `side` does to a call.
pub spec fn respects_other(before: Call, after: Call, side: Side) -> Bool {
  other = side.other()
  had_turn = before.turn(other) is :yours

  // It doesn't change what the other person has sent or confirmed.
  after.party(other) == before.party(other)
    // It doesn't end their turn, or let a reply through during it.
    and (not had_turn or after.turn(other) is :yours)
    and (not had_turn or after.last_deliverable() == before.last_deliverable())
    // It doesn't cost them their place as next.
    and (before.turn(other) is not :next or after.turn(other) is :next | :yours)
    // It doesn't hold back a message that was already free to go.
    and after.last_deliverable() >= before.last_deliverable()
    // It doesn't repeat or take back a knock that stands.
    and (before.knock_for(other) is none or after.knock_for(other) == before.knock_for(other))
}

// ## The turn

// Whether the turn, any knock and the numbering are all as they were.
pub spec fn keeps_turn(before: Call, after: Call) -> Bool {
  after.hold == before.hold
    and after.last_knock == before.last_knock
    and after.last_number == before.last_number
}

pub fn Call.turn(self, side: Side) -> Turn {
  hold = @hold else return :open
  if hold.side == side { :yours } else if hold.is_other_next { :next } else { :wait }
}

pub proof fn one_side_waits_while_the_other_has_the_turn(call: Call, side: Side) {
  claim (call.turn(side) is :yours) == (call.turn(side.other()) is :wait | :next)
}

// Takes the turn, or asks to be next, so that a fast typist can't win it back every time.
pub fn Call.ask_for_turn(edit self, side: Side) {
  claim @turn(side) == if (old self).turn(side) is :open | :yours { Turn.yours } else { Turn.next }
  claim @knock_for(side.other()) == (old self).knock_for(side.other())
  claim if (old self).turn(side) is :wait | :next { @last_number == old @last_number }
  claim respects_other(old self, self, side)

  edit hold = @hold else return @give_turn(side)
  if hold.side != side { hold.is_other_next = true }
}

// Ends a side's turn, or their wait for it.
pub fn Call.release(edit self, side: Side) {
  claim @turn(side) is :open | :wait
  claim @party(side) == (old self).party(side)
  claim @knock_for(side.other()) == (old self).knock_for(side.other())
  claim if (old self).turn(side) is :wait | :next { @last_number == old @last_number }
  claim respects_other(old self, self, side)

  // The end of a turn frees every held reply, even if the turn passes straight on.
  claim if (old self).turn(side) is :yours { @last_deliverable() == old @last_number }

  edit hold = @hold else return
  if hold.side != side {
    hold.is_other_next = false
  } else if hold.is_other_next {
    @give_turn(side.other())
  } else {
    @hold = none
  }
}

// Frees the replies that are held, by moving the holder's reserved number past them. That answers
// any knock.
pub fn Call.listen(edit self, side: Side) {
  require @turn(side) is :yours
  claim @turn(side) is :yours and @turn(side.other()) == (old self).turn(side.other())
  claim @party(side) == (old self).party(side) and @knock_for(side) is none
  claim respects_other(old self, self, side)

  // The holder's number comes straight after the freed replies, and stays if there were none.
  claim not @has_held_replies()
  claim if (old self).has_held_replies() {
    @last_deliverable() == old @last_number
  } else {
    @last_deliverable() == (old self).last_deliverable()
  }

  edit hold = @hold else panic("the listener has the turn")
  hold.is_knocked = false
  if hold.number < @last_number {
    @last_number += 1
    hold.number = @last_number
  }
}

// Asks the holder to listen.
pub fn Call.knock(edit self, side: Side) {
  require @turn(side) is :wait | :next and @knock_for(side.other()) is none
  claim @knock_for(side.other()) is some(number) and number > old @last_knock
  claim @turn(side) == (old self).turn(side) and @party(side) == (old self).party(side)
  claim respects_other(old self, self, side)

  edit hold = @hold else panic("the other side has the turn")
  hold.is_knocked = true
  @last_knock += 1
}

// If this side has the turn and a knock stands, returns the knock's number.
pub fn Call.knock_for(self, side: Side) -> Size? {
  if @hold is some(hold) and hold.side == side and hold.is_knocked { @last_knock } else { none }
}

fn Call.give_turn(edit self, side: Side) {
  @last_number += 1
  @hold = Hold { side, number: @last_number }
}

// ## Messages

// Messages up to this number may be delivered, and any later ones are held.
pub fn Call.last_deliverable(self) -> Size {
  if @hold is some(hold) { hold.number - 1 } else { @last_number }
}

pub fn Call.has_held_replies(self) -> Bool { @hold is some(hold) and hold.number < @last_number }

// Returns the number of a side's new message. Sending it ends their turn, or their wait for it.
pub fn Call.send(edit self, side: Side) -> Size {
  claim @turn(side) is :open | :wait
  claim @party(side).last_sent == result
  claim @party(side).confirmed == (old self).party(side).confirmed
  claim @knock_for(side.other()) == (old self).knock_for(side.other())
  claim respects_other(old self, self, side)

  // No reader can have gone past the new message, and it's held just when its writer has to wait.
  claim result > (old self).last_deliverable()
  claim (result > @last_deliverable()) == ((old self).turn(side) is :wait | :next)

  // The holder's message goes ahead of the held replies, and frees them all. Any other goes last.
  claim if (old self).turn(side) is :yours {
    result == (old self).last_deliverable() + 1 and @last_deliverable() == old @last_number
  } else {
    result == old @last_number + 1 and result == @last_number
  }

  number = if @hold is some(hold) and hold.side == side {
    hold.number
  } else {
    @last_number += 1
    @last_number
  }

  @party_to_edit(side).last_sent = number
  @release(side)
  number
}

pub fn Call.confirm(edit self, side: Side, number: Size) {
  require number <= @last_deliverable()
  claim @party(side).confirmed == max(number, (old self).party(side).confirmed)
  claim @turn(side) == (old self).turn(side)
  claim respects_other(old self, self, side)

  @party_to_edit(side).confirmed = max(@party(side).confirmed, number)
}

// Nobody needs the messages up to this number any more.
pub fn Call.confirmed_by_both(self) -> Size { min(@first.confirmed, @second.confirmed) }

// Whether the other side has the turn, is knocking, or has sent something that this side hasn't
// confirmed.
pub fn Call.has_news_for(self, side: Side) -> Bool {
  @turn(side.other()) is :yours
    or @knock_for(side) is not none
    or @party(side.other()).last_sent > @party(side).confirmed
}

// ## Drafts in old rows
//
// Earlier relays had no table of drafts, and saved each in its writer's `Party`. Such a row is left
// as it is until its call next changes, when its drafts move to their own table. Until then,
// state.stet reads them from the row, and they ring through the row's index. No other code sees
// them there, since `State.call` leaves them out.

pub Party is store.Row { old_text as "draft", old_settled as "settled" }

pub fn Call.old_drafts(self) -> Drafts {
  Drafts { first: @first.old_draft(), second: @second.old_draft() }
}

pub fn Call.without_old_drafts(self) -> Call {
  Call { ..self, first: @first.without_old_draft(), second: @second.without_old_draft() }
}

fn Party.old_draft(self) -> Draft { Draft { text: @old_text, settled: @old_settled } }

fn Party.without_old_draft(self) -> Party { Party { ..self, old_text: "", old_settled: 0 } }

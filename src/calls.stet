// A call between two people. It lasts from one connection to the next.
import server/store
import ./drafts { Draft }

pub type Side = first | second

pub fn Side.other(self) -> Side {
  match self {
    :first => :second
    :second => :first
  }
}

// The two callers' names, in order.
pub type CallKey = (Text, Text)

// One person's place in a call.
pub data Seat { key: CallKey, side: Side }

pub fn Seat.of(name: Str, partner: Str) -> Seat {
  if name < partner {
    Seat { key: (name, partner), side: :first }
  } else {
    Seat { key: (partner, name), side: :second }
  }
}

pub fn Seat.name(self) -> Str {
  if @side is :first { @key.0 } else { @key.1 }
}

pub data Party {
  draft: Draft = "",
  last_sent: Size = 0,  // the number of this side's latest message
  confirmed: Size = 0,  // This side has every message up to this number.
}

// Taking the turn reserves the next number for the holder's message. A reply is saved like any
// other message, but gets a later number, and readers stop at the reserved one until the turn ends.
data Hold { side: Side, number: Size, is_other_next: Bool = false }

// Messages are numbered in the order that both sides get them. A turn that ends with no message
// leaves a gap.
pub type Call {
  first: Party = Party {},
  second: Party = Party {},
  last_number: Size = 0,
  hold: Hold? = none,
}

// The turn, as one side sees it. `next` is like `wait`, but the turn will then pass to that side.
pub type Turn = open | yours | wait | next

pub Call is store.Row

pub fn Call.new() -> Call { Call {} }

pub fn Call.party(self, side: Side) -> edit Party {
  if side is :first { @first } else { @second }
}

pub fn Call.set_draft(edit self, side: Side, draft: Draft) {
  // Nobody's edit touches the other person's words.
  claim @party(side).draft == draft
  claim @party(side.other()) == (old self).party(side.other())

  @party(side).draft = draft
}

// ## The turn

pub fn Call.turn(self, side: Side) -> Turn {
  hold = @hold else return :open
  if hold.side == side { :yours } else if hold.is_other_next { :next } else { :wait }
}

// Takes the turn, or asks to be next, so that a fast typist can't win it back every time.
pub fn Call.ask_for_turn(edit self, side: Side) {
  edit hold = @hold else return @give_turn(side)
  if hold.side != side { hold.is_other_next = true }
}

// Ends a side's turn, or their wait for it.
pub fn Call.release(edit self, side: Side) {
  edit hold = @hold else return
  if hold.side != side {
    hold.is_other_next = false
  } else if hold.is_other_next {
    @give_turn(side.other())
  } else {
    @hold = none
  }
}

fn Call.give_turn(edit self, side: Side) {
  @last_number += 1
  @hold = Hold { side, number: @last_number }
}

// ## Messages

// Messages up to this number may be delivered, and any later ones are held.
pub fn Call.last_deliverable(self) -> Size {
  if @hold is some(hold) { hold.number - 1 } else { @last_number }
}

// Empties a side's draft, and returns the number of the message that it becomes. That ends their
// turn, or their wait for it.
pub fn Call.send(edit self, side: Side) -> Size {
  number = if @hold is some(hold) and hold.side == side {
    hold.number
  } else {
    @last_number += 1
    @last_number
  }

  @party(side).draft = ""
  @party(side).last_sent = number
  @release(side)
  number
}

pub fn Call.confirm(edit self, side: Side, number: Size) {
  @party(side).confirmed = max(@party(side).confirmed, number)
}

// Nobody needs the messages up to this number any more.
pub fn Call.confirmed_by_both(self) -> Size { min(@first.confirmed, @second.confirmed) }

// Whether the other side is composing, or has sent something that this side hasn't confirmed.
pub fn Call.has_news_for(self, side: Side) -> Bool {
  other = @party(side.other())
  not other.draft.is_empty()
    or @turn(side.other()) is :yours
    or other.last_sent > @party(side).confirmed
}

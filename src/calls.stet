// A call between two people. It lasts from one connection to the next.
import server/store
import ./drafts { Draft }

pub type Side = first | second

pub fn Side.other(self) -> Side {
  match self {
    :first => :second
    :second => :first
  }
}

// The two callers' names, in order.
pub type CallKey = (Text, Text)

// One person's place in a call.
pub data Seat { key: CallKey, side: Side }

pub fn Seat.of(name: Str, partner: Str) -> Seat {
  if name < partner {
    Seat { key: (name, partner), side: :first }
  } else {
    Seat { key: (partner, name), side: :second }
  }
}

pub data Party {
  draft: Draft = "",
  confirmed: Size = 0,  // This side has every message up to this number.
}

// Messages are numbered in the order that both sides get them.
pub type Call { first: Party = Party {}, second: Party = Party {}, last_number: Size = 0 }

pub Call is store.Row

pub fn Call.new() -> Call { Call {} }

pub fn Call.party(self, side: Side) -> edit Party {
  if side is :first { @first } else { @second }
}

pub fn Call.set_draft(edit self, side: Side, draft: Draft) {
  // Nobody's edit touches the other person's words.
  claim @party(side).draft == draft
  claim @party(side.other()) == (old self).party(side.other())

  @party(side).draft = draft
}

// Empties a side's draft, and returns the number of the message that it becomes.
pub fn Call.send(edit self, side: Side) -> Size {
  @party(side).draft = ""
  @last_number += 1
  @last_number
}

pub fn Call.confirm(edit self, side: Side, number: Size) {
  @party(side).confirmed = max(@party(side).confirmed, number)
}

// Nobody needs the messages up to this number any more.
pub fn Call.confirmed_by_both(self) -> Size { min(@first.confirmed, @second.confirmed) }

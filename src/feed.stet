// What one connection has been told about its call, and what it has to be told next.
//
// Nothing is queued for a reader. A feed compares what they were shown with what's saved, so a
// reader who is slow or away costs no memory, and gets the text as it now stands.
import unicode
import ./calls { Seat, Turn }
import ./pieces { Piece }
import ./preferences { Pace, Preferences, reading_time }
import ./state { State }

// What comes next in the conversation, for one reader.
pub type Next =
  | own_message(number: Size, text: Text)
  | their_message(number: Size, text: Text)
  | their_draft(Text)
  | held  // The reader has the turn, so the other person's typing waits.

// `typing` lets a reader of sentences know that one is on its way, however long it takes.
pub type Partner = away | here | typing

// All that a feed needs from the saved state. While that's unchanged, the feed has no news.
pub data View {
  draft: Text,
  turn: Turn,
  partner: Partner,
  next: Next,
  knock: Size?,       // the number of the knock that stands against the reader's turn
  is_fix_held: Bool,  // Only the reader's turn is keeping a correction from them.
}

data LastPiece { sent_at: MonotonicTime, characters: Size }

pub type Feed {
  pub readonly seat: Seat,
  pub readonly delivered: Size,  // the number of the last message that was delivered whole
  shown: Text = "",              // what the reader has so far of the other person's next message
  last_piece: LastPiece? = none,
  told: List<Text> = [],  // the notices that stand
  told_knock: Size? = none,
  pub readonly has_told_changed: Bool = false,  // in this turn
}

// What was written to an earlier connection may never have arrived, so a feed starts after the last
// message that its reader confirmed.
pub fn Feed.new(state: State, seat: Seat) -> Feed {
  claim result.seat == seat and result.shown == ""
  claim result.delivered == state.confirmed(seat)

  Feed { seat, delivered: state.call(seat.key).party(seat.side).confirmed }
}

// Messages come in the order of their numbers, with none left out, and stop short of a held reply.
// Only then does the other person's draft come, and never during the reader's turn.
spec fn Feed.comes_next(self, state: State, next: Next) -> Bool {
  call = state.call(@seat.key)
  is_up_to_date = state.has_no_messages(@seat.key, @delivered, call.last_deliverable())
  has_turn = call.turn(@seat.side) is :yours
  match next {
    :own_message(number, text) | :their_message(number, text) => {
      @delivered < number <= call.last_deliverable()
        and state.has_no_messages(@seat.key, @delivered, number - 1)
        and state.message(@seat.key, number) is some(message)
        and message.text == text
        and (message.author == @seat.side) == (next is :own_message(_, _))
    }
    :their_draft(text) => {
      is_up_to_date and not has_turn and text == state.draft(@seat.opposite()).text
    }
    :held => is_up_to_date and has_turn
  }
}

pub fn Feed.view(self, state: State, is_partner_here: Bool) -> View {
  claim @comes_next(state, result.next)
  claim result.draft == state.draft(@seat).text and result.turn == state.turn(@seat)
  claim result.knock == state.call(@seat.key).knock_for(@seat.side)
  claim result.is_fix_held
    == (result.next is :held and pieces.needs_correction(@shown, state.first_held_text(@seat)))
  claim (result.partner is :away) == not is_partner_here
  claim result.turn is not :yours or result.partner is not :typing

  call = state.call(@seat.key)
  turn = call.turn(@seat.side)
  drafts = state.drafts_in(@seat.key)  // Each read copies both, so this reads them just once.
  their_draft = drafts.on(@seat.side.other()).text
  next: Next = match state.message_after(@seat.key, @delivered) {
    some((number, message)) if message.author == @seat.side => :own_message(number, message.text)
    some((number, message)) => :their_message(number, message.text)
    none if turn is :yours => :held
    none => :their_draft(their_draft)
  }

  is_fix_held = next is :held
    and not @shown.is_empty()
    and pieces.needs_correction(@shown, state.first_held_text(@seat))
  is_typing = turn is not :yours and not their_draft.is_empty()
  partner: Partner = if not is_partner_here { :away } else if is_typing { :typing } else { :here }
  View {
    draft: drafts.on(@seat.side).text,
    turn,
    partner,
    next,
    knock: call.knock_for(@seat.side),
    is_fix_held,
  }
}

// Returns the other person's whole draft, unless the reader's turn is keeping it from them.
pub fn Feed.peek(self, state: State) -> Text {
  claim if state.turn(@seat) is :yours {
    result == ""
  } else {
    result == state.draft(@seat.opposite()).text
  }

  text = state.partner_draft(@seat).text
  is_held = not text.is_empty() and state.turn(@seat) is :yours
  if is_held { "" } else { text }
}

// Returns the lines that are due, as far as the end of one message. Only the other person's text is
// paced, so a slow reader still hears at once that they should wait.
pub fn Feed.catch_up(edit self, view: View, preferences: Preferences, now: MonotonicTime) -> Text {
  // The only text that's cut into pieces is the other person's, as the view has it.
  claim before pieces.next(_, text, is_final, mode) {
    mode == preferences.mode and match view.next {
      :their_message(_, message) => text == message and is_final
      :their_draft(draft) => text == draft and not is_final
      :own_message(_, _) | :held => false
    }
  }

  // The feed never moves on from a message without telling the reader.
  claim match view.next {
    :own_message(number, text) =>
      @delivered == number and result.ends_with("SAID {number} {text}\n")
    :their_message(number, _) => {
      @delivered == old @delivered or (@delivered == number and result.ends_with("END {number}\n"))
    }
    :their_draft(_) => @delivered == old @delivered
    :held => @delivered == old @delivered and @shown == old @shown
  }

  notices: List<Text> = [
    "DRAFT {view.draft}\n",
    "TURN {view.turn.name}\n",
    "PARTNER {view.partner.name}\n",
  ]
  var output = notices.filter(notice => not @told.has(notice)).join("")
  @told = notices
  output.add(@alerts(view))

  match view.next {
    :own_message(number, text) => {
      output.add("SAID {number} {text}\n")
      @delivered = number
    }
    :their_message(number, text) => {
      @show(edit output, text, true, preferences, now)
      if @shown == text {
        output.add("END {number}\n")
        @shown = ""
        @delivered = number
      }
    }
    :their_draft(text) => @show(edit output, text, false, preferences, now)
    :held => {}
  }

  output
}

// Returns the notices that can interrupt a turn. Each comes once, and has no text.
fn Feed.alerts(edit self, view: View) -> Text {
  spec is_new_knock = view.knock is not none and view.knock != old @told_knock
  spec is_first_warning = view.is_fix_held and not old @has_told_changed
  claim result
    == if is_new_knock {
      if is_first_warning { "KNOCKED\nCHANGED\n" } else { "KNOCKED\n" }
    } else {
      if is_first_warning { "CHANGED\n" } else { "" }
    }

  // What's been told is remembered until the knock or the turn ends.
  claim @told_knock == view.knock
  claim @has_told_changed == (view.turn is :yours and (old @has_told_changed or is_first_warning))

  var output = ""
  if view.knock is not none and view.knock != @told_knock { output.add("KNOCKED\n") }
  @told_knock = view.knock

  // A view is taken after each change, so one always comes between two of the reader's turns.
  if view.is_fix_held and not @has_told_changed { output.add("CHANGED\n") }
  @has_told_changed = view.turn is :yours and (@has_told_changed or view.is_fix_held)
  output
}

// If the reader is still busy with the last piece at `now`, returns when they'll be done. That's
// worked out each time, so that a new pace applies at once.
pub fn Feed.paused_until(self, pace: Pace, now: MonotonicTime) -> MonotonicTime? {
  last = try @last_piece
  end = last.sent_at + reading_time(last.characters, pace)
  if now < end { end } else { none }
}

fn Feed.show(
  edit self,
  edit output: Text,
  text: Str,
  is_final: Bool,
  preferences: Preferences,
  now: MonotonicTime,
) {
  // Whatever is sent leaves the reader with a start of the real text.
  claim @shown == old @shown or text.starts_with(@shown)

  // It stops just when the reader needs time, or when they have all that's ready.
  claim if (old self).paused_until(preferences.pace, now) is not none { output == old output }
  claim @paused_until(preferences.pace, now) is not none
    or pieces.next(@shown, text, is_final, preferences.mode) is none

  while @paused_until(preferences.pace, now) is none {
    piece = pieces.next(@shown, text, is_final, preferences.mode) else return
    output.add(line_for(piece))
    @shown.truncate(@shown.size - piece.removed.size)
    @shown.add(piece.added)
    characters = unicode.grapheme_count(piece.removed) + unicode.grapheme_count(piece.added)
    @last_piece = LastPiece { sent_at: now, characters }
  }
}

// No text has a tab in it, so one can separate the two halves of a correction.
fn line_for(piece: Piece) -> Text {
  if piece.removed.is_empty() { return "TEXT {piece.added}\n" }
  "FIX {piece.removed}\t{piece.added}\n"
}

// One signed-in connection: what its requests mean, and what it's told unasked. Nothing here waits.
import ./calls { Seat, Turn }
import ./commands { Command }
import ./feed { Feed }
import ./preferences { Preferences }
import ./protocol { Request }
import ./refusal { Refusal }
import ./state { State }

pub type Session { pub readonly name: Text, feed: Feed? = none, announced: Set<Text> = Set() }
  // A caller is only ever in their own seat, whether they're reading or writing.
  claim if @feed is some(open) { open.seat.name() == @name }
  claim every method { @name == old @name }

// All that a session needs from the saved state.
pub data View { preferences: Preferences, call: feed.View?, other_callers: List<Text> }

pub fn Session.new(name: Str) -> Session { Session { name } }

pub fn Session.welcome(self, state: State) -> Text {
  Preferences { mode, pace, .. } = state.preferences_of(@name)
  "WELCOME {mode.name} {pace} {@name}\n"
}

// One line of a reply. All of a list's text can come to megabytes, which a connection can't have
// when the store is full. So its lines only name what's saved, and each is fetched as it's sent.
pub type ReplyLine = plain(Text) | held(number: Size) | defined(short: Text)

// What a request calls for.
pub type Action =
  | reply(List<ReplyLine>)
  | save(Command)  // The change gives the reply.
  | opened_call(partner: Text, reply: List<ReplyLine>)

pub fn Session.accept(
  edit self,
  state: State,
  request: Request,
  is_caller: fn(Str) -> Bool,
) -> Action {
  claim if succeeds and result is :save(command) {
    command.is_from(@name) and (command.seat() is none or command.seat() == @feed?.seat)
  }

  claim if succeeds and request is :call(partner) {
    partner != @name
      and @feed?.seat == Seat.of(@name, partner)
      and result == :opened_call(partner, reply_to_call(state, Seat.of(@name, partner)))
  }

  claim if succeeds and result is :save(:confirm(_, number)) {
    @feed is some(open) and number <= open.delivered
  }

  claim request is :call(_) or @feed == old @feed

  // A peek only answers. It saves nothing, and leaves no trace in what the caller is told next.
  claim if request is :peek { identical(self, old self) }
  claim if request is :peek {
    if @feed is some(open) {
      succeeds and result == :reply([:plain("SOFAR {open.peek(state)}"), :plain("OK")])
    } else {
      fails
    }
  }

  match request {
    :set_mode(mode) => :save(:set_mode(@name, mode))
    :set_pace(pace) => :save(:set_pace(@name, pace))
    :set_autohold(is_on) => :save(:set_autohold(@name, is_on))
    :show_autohold => {
      setting = if state.preferences_of(@name).autohold { "on" } else { "off" }
      :reply([:plain("AUTOHOLD {setting}"), :plain("OK")])
    }
    :define(short, expansion) => :save(:define(@name, short, expansion))
    :forget(short) => :save(:forget(@name, short))
    :list_abbreviations => {
      :reply(state.short_forms_of(@name).map(short => ReplyLine.defined(short)) + [:plain("OK")])
    }
    :call(partner) => {
      // What someone wrote can still be read after their token is withdrawn.
      is_known = is_caller(partner) or state.callers_of(@name).has(partner)
      if partner == @name or not is_known { fail Refusal.no_such_caller }
      seat = Seat.of(@name, partner)
      @feed = Feed(state, seat)
      :opened_call(partner, reply_to_call(state, seat))
    }
    :edit_draft(change) => :save(:edit_draft(@open_feed().seat, change))
    :send => :save(:send(@open_feed().seat))
    :hold => :save(:hold(@open_feed().seat))
    :release => :save(:release(@open_feed().seat))
    :listen => :save(:listen(@open_feed().seat))
    :knock => :save(:knock(@open_feed().seat))
    :peek => :reply([:plain("SOFAR {@open_feed().peek(state)}"), :plain("OK")])
    :confirm(number) => {
      if number > @open_feed().delivered { fail Refusal.not_delivered }
      :save(:confirm(@open_feed().seat, number))
    }
  }
}

// HELD goes with the reply and not through the feed, since it comes just once and isn't delivery.
fn reply_to_call(state: State, seat: Seat) -> List<ReplyLine> {
  [ReplyLine.plain("OK")] + state.held_replies(seat).map(number => ReplyLine.held(number))
}

// Returns none if what the line names is gone. Only the caller's own GOT or FORGET can do that, so
// a newer connection of theirs has taken over.
pub fn Session.text_of(self, state: State, line: ReplyLine) -> Text? {
  claim if line is :held(number) and @feed is some(open) {
    if state.message(open.seat.key, number) is some(message) and message.author == open.seat.side {
      result == "HELD {number} {message.text}\n"
    } else {
      result is none
    }
  }

  match line {
    :plain(text) => "{text}\n"
    :held(number) => "HELD {number} {try state.own_text((try @feed).seat, number)}\n"
    :defined(short) => "DEFINED {short} {try state.expansion(@name, short)}\n"
  }
}

fn Session.open_feed(self) -> Feed { @feed else fail Refusal.no_call }

pub fn Session.view(self, state: State, is_partner_here: Bool) -> View {
  claim result.preferences == state.preferences_of(@name)
  claim if @feed is some(open) {
    result.call == open.view(state, is_partner_here)
  } else {
    result.call is none
  }

  View {
    preferences: state.preferences_of(@name),
    call: @feed.map(open => open.view(state, is_partner_here)),
    other_callers: state.callers_of(@name).filter(caller => @feed?.seat != Seat.of(@name, caller)),
  }
}

// Returns the lines that bring the caller up to date.
pub fn Session.catch_up(edit self, view: View, now: MonotonicTime) -> Text {
  // Nothing silences a caller's next ring: theirs counts as given only while they have something
  // waiting, and never because it fell in a turn.
  claim every caller in @announced { view.other_callers.has(caller) }
  claim if old @feed is not none and view.call?.turn == Turn.yours {
    every caller in @announced { (old @announced).has(caller) }
  }

  var output = ""
  if edit @feed is some(open) {
    call = view.call else panic("the view is of this session")
    output = open.catch_up(call, view.preferences, now)

    // Someone who has the turn isn't interrupted by other calls either. But a ring that has ended
    // is forgotten now, so that its caller's next one comes when the turn is over.
    if call.turn is :yours {
      @announced = @announced.intersection(Set.of(view.other_callers))
      return output
    }
  }

  for caller in view.other_callers {
    if not @announced.has(caller) { output.add("RING {caller}\n") }
  }

  @announced = Set.of(view.other_callers)
  output
}

// If the caller's pace allows no more text at `now`, returns when it next will.
pub fn Session.paused_until(self, view: View, now: MonotonicTime) -> MonotonicTime? {
  (try @feed).paused_until(view.preferences.pace, now)
}

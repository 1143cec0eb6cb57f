// What one connection has been told about its call, and what it has to be told next.
import ./calls { Seat }
import ./state { State }

// All that a feed needs from the saved state. While that's unchanged, the feed has no news.
pub data View { draft: Text }

pub type Feed { pub readonly seat: Seat, told_draft: Text? = none }

pub fn Feed.new(seat: Seat) -> Feed { Feed { seat } }

pub fn Feed.view(self, state: State) -> View {
  View { draft: state.call(@seat.key).party(@seat.side).draft }
}

// Returns the lines that bring the caller up to date.
pub fn Feed.catch_up(edit self, view: View) -> Text {
  var output = ""
  if @told_draft != view.draft { output.add("DRAFT {view.draft}\n") }
  @told_draft = view.draft
  output
}

// How a caller wants to receive text, and to take the turn.

pub type Mode = keys | words | sentences

// In characters a minute. 0 means that text comes as soon as it's ready.
pub type Pace = Size

pub data Preferences {
  mode: Mode = :words,
  pace: Pace = 0,
  autohold: Bool = false,  // The first key of a draft asks for the turn.
}

pub fn reading_time(characters: Size, pace: Pace) -> Duration {
  if pace == 0 { 0s } else { 1m * characters / pace }
}

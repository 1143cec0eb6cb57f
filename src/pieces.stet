// Works out what to send next, so that what a reader was shown catches up with what was written.
import unicode
import ./preferences { Mode }
import ./units

// The reader takes `removed` off the end of what they have, and then adds `added`. It's a
// correction if anything is removed.
pub data Piece { removed: Text, added: Text }

// Returns the next unit of `text` for a reader who has `shown`, or none if there isn't one yet.
// `is_final` says that the text was sent, which finishes its last unit.
//
// Text that's no longer right is taken back at once, without waiting for its replacement, since a
// slow typist may need minutes for that.
pub fn next(shown: Str, text: Str, is_final: Bool, mode: Mode) -> Piece? {
  // A piece takes back only what the reader has, and leaves them with a start of the real text.
  claim if result is some(piece) {
    shown.ends_with(piece.removed)
      and text.bytes.starts_with(shown.bytes[..shown.size - piece.removed.size] + piece.added.bytes)
      and piece.removed.size + piece.added.size > 0
  }

  // When there are no more, the reader has nothing stale, and has the whole of a sent message.
  claim if result is none { text.starts_with(shown) and (shown == text or not is_final) }

  // A piece adds one word or sentence at most, and stops at the end of it or of the message.
  claim if mode is not :keys and result is some(piece) and piece.added != "" {
    spec start = shown.size - piece.removed.size
    spec stop = start + piece.added.size
    units.has_no_end_between(text, start, stop, mode)
      and (units.ends_at(text, stop, mode) or (is_final and stop == text.size))
  }

  // A finished word or sentence is never kept back.
  claim if mode is not :keys and result is none {
    units.has_no_end_between(text, shown.size, text.size + 1, mode)
  }

  // A correction goes back to the start of a unit, and text that's still right isn't taken back.
  claim if result is some(piece) and piece.removed != "" {
    (piece.removed == shown or units.ends_at(text, shown.size - piece.removed.size, mode))
      and not (text.starts_with(shown) and units.is_between_characters(text, shown.size))
  }

  // There's a correction just when `needs_correction` says so, in any mode.
  claim (result is some(piece) and piece.removed != "") == needs_correction(shown, text)

  kept = size_to_keep(shown, text, mode)
  end = units.next_end(text, kept, mode) else if is_final { text.size } else { kept }
  if kept == shown.size and end == kept { return none }
  Piece { removed: shown[kept..], added: text[kept..end] }
}

// Whether a reader who has `shown` would have to take some of it back to get `text`.
pub fn needs_correction(shown: Str, text: Str) -> Bool {
  not (text.starts_with(shown) and units.is_between_characters(text, shown.size))
}

// Returns how much of `shown` can stay. A correction replaces whole units.
fn size_to_keep(shown: Str, text: Str, mode: Mode) -> Size {
  claim result <= shown.size and result <= text.size
  claim shown.bytes[..result] == text.bytes[..result]
  claim if text.starts_with(shown) and units.is_between_characters(text, shown.size) {
    result == shown.size
  } else {
    result == 0 or units.ends_at(text, result, mode)
  }

  if not needs_correction(shown, text) { return shown.size }

  var same: Size = 0
  while same < shown.size and same < text.size and shown[same] == text[same] { same += 1 }

  units.start_of(text, unicode.grapheme_start(shown, same), mode)
}

// Works out what to send next, so that what a reader was shown catches up with what was written.
import unicode
import ./preferences { Mode }
import ./units

// The reader takes `removed` off the end of what they have, and then adds `added`. It's a
// correction if anything is removed.
pub data Piece { removed: Text, added: Text }

// Returns the next unit of `text` for a reader who has `shown`, or none if there isn't one yet.
// `is_final` says that the text was sent, which finishes its last unit.
//
// Text that's no longer right is taken back at once, without waiting for its replacement, since a
// slow typist may need minutes for that.
pub fn next(shown: Str, text: Str, is_final: Bool, mode: Mode) -> Piece? {
  // A piece takes back only what the reader has, and leaves them with a start of the real text.
  claim if result is some(piece) {
    shown.ends_with(piece.removed)
      and text.bytes.starts_with(shown.bytes[..shown.size - piece.removed.size] + piece.added.bytes)
      and piece.removed.size + piece.added.size > 0
  }

  // When there are no more, the reader has nothing stale, and has the whole of a sent message.
  claim if result is none { text.starts_with(shown) and (shown == text or not is_final) }

  kept = size_to_keep(shown, text, mode)
  end = units.next_end(text, kept, mode) else if is_final { text.size } else { kept }
  if kept == shown.size and end == kept { return none }
  Piece { removed: shown[kept..], added: text[kept..end] }
}

// Returns how much of `shown` can stay. A correction replaces whole units.
fn size_to_keep(shown: Str, text: Str, mode: Mode) -> Size {
  claim result <= shown.size and result <= text.size
  claim shown.bytes[..result] == text.bytes[..result]

  if text.starts_with(shown) and units.is_between_characters(text, shown.size) { return shown.size }

  var same: Size = 0
  while same < shown.size and same < text.size and shown[same] == text[same] { same += 1 }

  units.start_of(text, unicode.grapheme_start(shown, same), mode)
}

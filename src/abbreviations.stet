// Expands a caller's own abbreviations, each as its word is finished.
import unicode
import ./marks
import ./units

pub const max_abbreviations = 1_000  // for one caller

pub type Short = Text where 1 <= it.size <= 64
pub type Expansion = Text where 1 <= it.size <= 1_024

// Whether this could be typed as one word, and so could ever be expanded.
pub fn is_valid_short(short: Str) -> Bool {
  units.last_word(short) == short and split_marks(short).1 == short
}

// Adds typed text to a draft, whose first `settled` bytes are never expanded.
pub fn type_into(edit draft: Text, edit settled: Size, typed: Str, look_up: fn(Str) -> Expansion?) {
  require settled <= draft.size
  spec has_none = every short: Text { look_up(short) is none }
  claim if has_none { draft == old draft + typed and settled == old settled }
  claim old settled <= settled <= draft.size
  claim draft.bytes[..old settled] == (old draft).bytes[..old settled]
  claim (old draft + typed).bytes.ends_with(draft.bytes[settled..])

  for c in typed.chars {
    invariant if has_none {
      draft + _rest == old draft + typed and settled == old settled
    }

    invariant (old draft + typed).bytes.ends_with(draft.bytes[settled..] + _rest.bytes)

    if units.ends_word(draft, c) { expand_last_word(edit draft, edit settled, look_up) }
    draft.push_char(c)
  }
}

// An expansion settles the draft up to its own end, so it isn't searched for more abbreviations.
pub fn expand_last_word(edit draft: Text, edit settled: Size, look_up: fn(Str) -> Expansion?) {
  require settled <= draft.size
  claim old settled <= settled <= draft.size
  claim draft.bytes[..old settled] == (old draft).bytes[..old settled]
  claim (old draft).bytes[old settled..].ends_with(draft.bytes[settled..])

  spec word_start = (old draft).size - units.last_word(old draft).size
  claim draft.bytes.starts_with((old draft).bytes[..word_start])

  (_, short, closing) = split_marks(units.last_word(draft))
  start = draft.size - closing.size - short.size
  if start < settled { return }
  expansion = expansion_of(short, look_up) else return
  replacement = "{expansion}{closing}"
  draft.truncate(start)
  draft.add(replacement)
  settled = start + expansion.size
}

// Only these marks may stand around an abbreviation, so "u" is left alone in "u-turn" and "@u".
fn split_marks(word: Str) -> (Str, Str, Str) {
  claim result.0.size + result.1.size + result.2.size == word.size and word.ends_with(result.2)

  (opening, rest) = split_opening(word)
  (_, tail) =
    unicode.split_suffix_where(rest, c => marks.can_follow_word(c) or marks.is_modifier(c))

  // A modifier straight after the word is part of its spelling, as in "❤️".
  (_, closing) = unicode.split_prefix_where(tail, marks.is_modifier)
  (opening, rest[..rest.size - closing.size], closing)
}

fn split_opening(text: Str) -> (Str, Str) {
  unicode.split_prefix_where(text, c => marks.can_open(c) or marks.is_modifier(c))
}

// A capital at the start carries over, so "Brb" gives "Be right back". "BRB" is a different word.
fn expansion_of(short: Str, look_up: fn(Str) -> Expansion?) -> Text? {
  if Short.of(short) is none { return none }
  if look_up(short) is some(expansion) { return expansion }
  (capital, size) = try short.decode_char(0)
  expansion = try look_up("{unicode.lower_char(capital)}{short[size..]}")
  with_capital(expansion, capital)
}

// `typed` is the capital that the short form was typed with.
fn with_capital(expansion: Str, typed: Char) -> Text {
  (opening, rest) = split_opening(expansion)
  (first, size) = rest.decode_char(0) else return expansion
  capital = if first == unicode.lower_char(typed) {
    typed  // Only the typist knows whether i's capital is I or İ.
  } else if first is '\u{b5}' | '\u{3bc}' {
    first  // Micro's capital looks like M, so "µg" would be read as milligrams.
  } else {
    unicode.title_char(first)
  }

  "{opening}{capital}{rest[size..]}"
}

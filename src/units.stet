// Finds where the units of a mode end: characters, words or sentences.
//
// Whether a unit ends somewhere depends only on the text before that place, so a word or a sentence
// can be delivered as soon as it's typed, with no wait for the next one. That's asked at every byte
// of a draft, which is why some of these functions are inline.
import unicode
import ./marks
import ./preferences { Mode }

// Titles and the like, which end in a full stop but seldom end a sentence.
const mid_sentence_words: List<Text> = [
  "mr.", "mrs.", "ms.", "dr.", "prof.", "st.", "vs.", "e.g.", "i.e.",
]

// Whether `c` finishes the word that `before` ends in.
pub inline fn ends_word(before: Str, c: Char) -> Bool {
  marks.is_space(c) or ends_sentence_at_once(before, c) or marks.is_unspaced_pause(c)
}

// After a digit, ． may be a decimal point, so like "." it ends nothing until a space follows.
fn ends_sentence_at_once(before: Str, c: Char) -> Bool {
  if c == '．' {
    return split_last(before) is not some((_, '0'..='9' | '０'..='９'))
  }

  marks.is_unspaced_stop(c)
}

// Returns what follows the last character that ends a word.
pub fn last_word(text: Str) -> Str {
  claim text.ends_with(result)

  for at in reverse 0..text.size {
    if not text.is_boundary(at) { continue }
    if text.decode_char(at) is some((c, size)) and ends_word(text[..at], c) {
      return text[at + size..]
    }
  }

  text
}

// Whether a unit ends just before byte `at`.
pub spec fn ends_at(text: Str, at: Int, mode: Mode) -> Bool {
  0 < at <= text.size and text.is_boundary(at) and is_end(text, at, mode)
}

pub spec fn has_no_end_between(text: Str, from: Int, to: Int, mode: Mode) -> Bool {
  every at in from + 1..to { not ends_at(text, at, mode) }
}

// Returns the end of the first unit that ends after byte `from`, or none if it's still unfinished.
// `from` has to be between characters.
pub fn next_end(text: Str, from: Size, mode: Mode) -> Size? {
  require text.is_boundary(from)
  claim if result is some(end) { from < end <= text.size and text.is_boundary(end) }
  claim if mode is not :keys {
    (result is none or result is some(end) and ends_at(text, end, mode))
      and has_no_end_between(text, from, result else text.size + 1, mode)
  }

  // Testing each byte would take quadratic time on a character with thousands of accents.
  if mode is :keys {
    var characters = unicode.graphemes(text[from..])
    return from + (try characters.next()).size
  }

  for end in from + 1..=text.size {
    if text.is_boundary(end) and is_end(text, end, mode) { return end }
  }

  none
}

// Returns the start of the unit that byte `at` is in.
pub fn start_of(text: Str, at: Size, mode: Mode) -> Size {
  require at <= text.size
  claim result <= at and text.is_boundary(result)
  claim result == 0 or ends_at(text, result, mode)
  claim has_no_end_between(text, result, at + 1, mode)

  for start in reverse 1..at + 1 {
    if text.is_boundary(start) and is_end(text, start, mode) { return start }
  }

  0
}

// A character is what a person sees as one, such as a letter with its accents, or a flag.
pub fn is_between_characters(text: Str, at: Size) -> Bool { unicode.grapheme_start(text, at) == at }

inline fn is_end(text: Str, at: Size, mode: Mode) -> Bool {
  require text.is_boundary(at)

  // Without this shortcut, a long run of modifiers would be searched again from each of them.
  if mode is not :keys and text.decode_char(at) is some((next, _)) and marks.is_modifier(next) {
    return false
  }

  is_finished = match mode {
    :keys => true
    :words => finishes_word(text[..at])
    :sentences => finishes_sentence(text[..at])
  }

  is_finished and is_between_characters(text, at)
}

// Of several spaces, only the first finishes a word, so that no word is just a space.
fn finishes_word(text: Str) -> Bool {
  (before, last) = split_last(text) else return false
  if not marks.is_space(last) { return ends_word(before, last) }
  split_last(before) is some((earlier, previous)) and not ends_word(earlier, previous)
}

fn finishes_sentence(text: Str) -> Bool {
  (before, last) = split_last(text) else return false
  if not marks.is_space(last) { return ends_sentence_at_once(before, last) }

  word = unicode.trim_where(last_word(before), c => {
    marks.can_open(c) or marks.can_close(c) or marks.is_modifier(c)
  })

  (_, mark) = split_last(word) else return false
  marks.is_stop(mark) and not mid_sentence_words.has(word.lower_ascii())
}

// Finds the last code point that isn't a modifier, and returns the text before it, and that one.
fn split_last(text: Str) -> (Str, Char)? {
  for at in reverse 0..text.size {
    if not text.is_boundary(at) { continue }
    (last, _) = try text.decode_char(at)
    if not marks.is_modifier(last) { return (text[..at], last) }
  }

  none
}

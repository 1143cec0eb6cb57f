// The message that a caller is composing, and the edits that they can make to it.
import unicode
import ./abbreviations { Expansion }
import ./marks
import ./refusal { Refusal }
import ./units

pub const max_message_size = 4_096

pub type Draft = Text where it.size <= max_message_size

pub type Edit = add(Text) | add_verbatim(Text) | back(count: Size) | back_word | clear

// Where the last `count` characters of `text` begin.
pub spec fn start_of_last(text: Str, count: Int) -> Size {
  claim result <= text.size
  decreases count

  if count <= 0 { return text.size }
  after = start_of_last(text, count - 1)
  if after == 0 { 0 } else { unicode.grapheme_start(text, after - 1) }
}

// Whether `kept` is a start of `text` that doesn't end partway through a character.
pub spec fn is_cut_between_characters(text: Str, kept: Str) -> Bool {
  text.starts_with(kept)
    and (kept.size == 0
      or kept.size == text.size
      or any at: Size { unicode.grapheme_start(text, at) == kept.size })
}

// Whether `kept` goes at least as far as each word of `text` but the last.
pub spec fn keeps_earlier_words(text: Str, kept: Str) -> Bool {
  every end in 0..without_last_spaces(text).size {
    if units.ends_at(text, end, :words) {
      any at: Size { at >= end and unicode.grapheme_start(text, at) == kept.size }
    }
  }
}

pub fn edited(draft: Draft, change: Edit, look_up: fn(Str) -> Expansion?) -> Draft {
  // Erasing is never refused, never splits a character, and takes something if there's anything.
  claim if change is :back(_) | :back_word | :clear {
    succeeds
      and is_cut_between_characters(draft, result)
      and (result.size < draft.size or draft == "" or change is :back(0))
  }

  claim if change is :back(count) { succeeds and result.size == start_of_last(draft, count) }
  claim if change is :back_word { succeeds and keeps_earlier_words(draft, result) }
  claim if change is :clear { succeeds and result == "" }

  // Text goes at the end, exactly as it was typed, unless there's an abbreviation to expand.
  claim if change is :add_verbatim(text) {
    if draft.size + text.size <= 4_096 { succeeds and result == draft + text } else { fails }
  }

  claim if change is :add(text) and every short: Text { look_up(short) is none } {
    if draft.size + text.size <= 4_096 { succeeds and result == draft + text } else { fails }
  }

  match change {
    :add(typed) => with_typing(draft, typed, look_up)
    :add_verbatim(text) => Draft.of(draft + text) else fail Refusal.too_long
    :back(count) => without_last_characters(draft, count)
    :back_word => without_last_word(draft)
    :clear => ""
  }
}

pub spec fn differs_only_in_last_word(draft: Str, message: Str) -> Bool {
  message.bytes.starts_with(draft.bytes[..draft.size - units.last_word(draft).size])
}

// Whether a reader would see anything of `text`.
pub spec fn shows_something(text: Str) -> Bool {
  any c in text.chars { not c.is_space() and not unicode.is_default_ignorable(c) }
}

// Returns the message that a draft becomes when it's sent, which finishes its last word.
pub fn finished(draft: Draft, look_up: fn(Str) -> Expansion?) -> Draft {
  claim if not shows_something(draft) {
    fails
  } else if every short: Text { look_up(short) is none } {
    succeeds and result == draft
  }

  claim if succeeds { differs_only_in_last_word(draft, result) }

  if marks.is_blank(draft) { fail Refusal.empty }
  var text: Text = draft
  abbreviations.expand_last_word(edit text, look_up)
  Draft.of(text) else fail Refusal.too_long
}

fn with_typing(draft: Draft, typed: Str, look_up: fn(Str) -> Expansion?) -> Draft {
  var text: Text = draft
  abbreviations.type_into(edit text, typed, look_up)
  Draft.of(text) else fail Refusal.too_long
}

fn without_last_characters(draft: Draft, count: Size) -> Draft {
  claim is_cut_between_characters(draft, result) and result.size == start_of_last(draft, count)
  claim result.size < draft.size or draft == "" or count == 0

  var end: Size = draft.size
  for done in 0..count {
    invariant end == start_of_last(draft, done)

    if end == 0 { break }
    end = unicode.grapheme_start(draft, end - 1)
  }

  "{draft[..end]}"
}

// Also removes the spaces that follow the word, but none of those before it.
fn without_last_word(draft: Draft) -> Draft {
  claim is_cut_between_characters(draft, result)
  claim result.size < draft.size or draft == ""
  claim keeps_earlier_words(draft, result)

  words = without_last_spaces(draft)
  if words.is_empty() { return "" }
  unit = words[units.start_of(draft, words.size - 1, :words)..]
  (_, word) = unicode.split_prefix_where(unit, is_spacing)
  "{draft[..unicode.grapheme_start(draft, words.size - word.size)]}"
}

fn without_last_spaces(text: Str) -> Str { unicode.split_suffix_where(text, is_spacing).0 }

fn is_spacing(c: Char) -> Bool { c.is_space() or marks.is_modifier(c) }

// The message that a caller is composing, and the edits that they can make to it.
import unicode
import ./abbreviations { Expansion }
import ./marks
import ./refusal { Refusal }
import ./units

pub const max_message_size = 4_096

pub type MessageText = Text where it.size <= max_message_size

// The first `settled` bytes are never expanded. They reach to the end of the last expansion or
// verbatim text, or of what's left of it.
pub data Draft { text: MessageText = "", settled: Size = 0 } where settled <= text.size

pub type Edit = add(Text) | add_verbatim(Text) | back(count: Size) | back_word | clear

// Where the last `count` characters of `text` begin.
pub spec fn start_of_last(text: Str, count: Int) -> Size {
  claim result <= text.size
  decreases count

  if count <= 0 { return text.size }
  after = start_of_last(text, count - 1)
  if after == 0 { 0 } else { unicode.grapheme_start(text, after - 1) }
}

// Whether `kept` is a start of `text` that doesn't end partway through a character.
pub spec fn is_cut_between_characters(text: Str, kept: Str) -> Bool {
  text.starts_with(kept)
    and (kept.size == 0
      or kept.size == text.size
      or any at: Size { unicode.grapheme_start(text, at) == kept.size })
}

// Whether `kept` goes at least as far as each word of `text` but the last.
pub spec fn keeps_earlier_words(text: Str, kept: Str) -> Bool {
  every end in 0..without_last_spaces(text).size {
    if units.ends_at(text, end, :words) {
      any at: Size { at >= end and unicode.grapheme_start(text, at) == kept.size }
    }
  }
}

pub spec fn keeps_settled_text(draft: Draft, text: Str) -> Bool {
  text.bytes.starts_with(draft.text.bytes[..draft.settled])
}

pub fn edited(draft: Draft, change: Edit, look_up: fn(Str) -> Expansion?) -> Draft {
  // Erasing is never refused, never splits a character, and takes something if there's anything.
  // What remains is as settled as it was.
  claim if change is :back(_) | :back_word | :clear {
    succeeds
      and is_cut_between_characters(draft.text, result.text)
      and (result.text.size < draft.text.size or draft.text == "" or change is :back(0))
      and result.settled == min(draft.settled, result.text.size)
  }

  claim if change is :back(count) {
    succeeds and result.text.size == start_of_last(draft.text, count)
  }

  claim if change is :back_word { succeeds and keeps_earlier_words(draft.text, result.text) }
  claim if change is :clear { succeeds and result.text == "" }

  // Text goes at the end, exactly as it was typed, unless there's an abbreviation to expand.
  claim if change is :add_verbatim(text) {
    if draft.text.size + text.size <= 4_096 {
      succeeds and result.text == draft.text + text and result.settled == result.text.size
    } else {
      fails
    }
  }

  claim if change is :add(text) and every short: Text { look_up(short) is none } {
    if draft.text.size + text.size <= 4_096 {
      succeeds and result.text == draft.text + text and result.settled == draft.settled
    } else {
      fails
    }
  }

  // Typing neither changes nor unsettles settled text, and what it leaves fresh is as it was typed.
  claim if succeeds and change is :add(text) {
    keeps_settled_text(draft, result.text)
      and result.settled >= draft.settled
      and (draft.text + text).bytes.ends_with(result.text.bytes[result.settled..])
  }

  match change {
    :add(typed) => with_typing(draft, typed, look_up)
    :add_verbatim(given) => {
      text = MessageText.of(draft.text + given) else fail Refusal.too_long
      Draft { text, settled: text.size }
    }
    :back(count) => cut_to(draft, without_last_characters(draft.text, count))
    :back_word => cut_to(draft, without_last_word(draft.text))
    :clear => Draft {}
  }
}

pub spec fn differs_only_in_last_word(draft: Str, message: Str) -> Bool {
  message.bytes.starts_with(draft.bytes[..draft.size - units.last_word(draft).size])
}

// Whether a reader would see anything of `text`.
pub spec fn shows_something(text: Str) -> Bool {
  any c in text.chars {
    not c.is_space() and c != '\u{2800}' and not unicode.is_default_ignorable(c)
  }
}

// Returns the message that a draft becomes when it's sent, which finishes its last word.
pub fn finished(draft: Draft, look_up: fn(Str) -> Expansion?) -> MessageText {
  claim if not shows_something(draft.text) {
    fails
  } else if every short: Text { look_up(short) is none } {
    succeeds and result == draft.text
  }

  claim if succeeds { differs_only_in_last_word(draft.text, result) }
  claim if succeeds { keeps_settled_text(draft, result) }

  if marks.is_blank(draft.text) { fail Refusal.empty }
  var text: Text = draft.text, settled = draft.settled
  abbreviations.expand_last_word(edit text, edit settled, look_up)
  MessageText.of(text) else fail Refusal.too_long
}

fn with_typing(draft: Draft, typed: Str, look_up: fn(Str) -> Expansion?) -> Draft {
  var text: Text = draft.text, settled = draft.settled
  abbreviations.type_into(edit text, edit settled, typed, look_up)
  Draft { text: MessageText.of(text) else fail Refusal.too_long, settled }
}

fn cut_to(draft: Draft, take kept: MessageText) -> Draft {
  Draft { settled: min(draft.settled, kept.size), text: kept }
}

fn without_last_characters(draft: MessageText, count: Size) -> MessageText {
  claim is_cut_between_characters(draft, result) and result.size == start_of_last(draft, count)
  claim result.size < draft.size or draft == "" or count == 0

  var end: Size = draft.size
  for done in 0..count {
    invariant end == start_of_last(draft, done)

    if end == 0 { break }
    end = unicode.grapheme_start(draft, end - 1)
  }

  "{draft[..end]}"
}

// Also removes the spaces that follow the word, but none of those before it.
fn without_last_word(draft: MessageText) -> MessageText {
  claim is_cut_between_characters(draft, result)
  claim result.size < draft.size or draft == ""
  claim keeps_earlier_words(draft, result)

  words = without_last_spaces(draft)
  if words.is_empty() { return "" }
  unit = words[units.start_of(draft, words.size - 1, :words)..]
  (_, word) = unicode.split_prefix_where(unit, is_spacing)
  prove word.size > 0  // The unit ends in something that isn't spacing.
  "{draft[..unicode.grapheme_start(draft, words.size - word.size)]}"
}

fn without_last_spaces(text: Str) -> Str { unicode.split_suffix_where(text, is_spacing).0 }

fn is_spacing(c: Char) -> Bool { marks.is_space(c) or marks.is_modifier(c) }

// The message that a caller is composing, and the edits that they can make to it.
import unicode
import ./abbreviations { Expansion }
import ./refusal { Refusal }
import ./units

pub const max_message_size = 4_096

pub type Draft = Text where it.size <= max_message_size

pub type Edit = add(Text) | add_verbatim(Text) | back(count: Size) | back_word | clear

pub fn edited(draft: Draft, change: Edit, look_up: fn(Str) -> Expansion?) -> Draft {
  match change {
    :add(typed) => with_typing(draft, typed, look_up)
    :add_verbatim(text) => Draft.of(draft + text) else fail Refusal.too_long
    :back(count) => without_last_characters(draft, count)
    :back_word => without_last_word(draft)
    :clear => ""
  }
}

// Returns the message that a draft becomes when it's sent, which finishes its last word.
pub fn finished(draft: Draft, look_up: fn(Str) -> Expansion?) -> Draft {
  if unicode.trim(draft).is_empty() { fail Refusal.empty }
  var text: Text = draft
  abbreviations.expand_last_word(edit text, look_up)
  Draft.of(text) else fail Refusal.too_long
}

fn with_typing(draft: Draft, typed: Str, look_up: fn(Str) -> Expansion?) -> Draft {
  var text: Text = draft
  abbreviations.type_into(edit text, typed, look_up)
  Draft.of(text) else fail Refusal.too_long
}

fn without_last_characters(draft: Draft, count: Size) -> Draft {
  claim draft.starts_with(result)

  var end: Size = draft.size
  for _ in 0..count {
    if end == 0 { break }
    end = unicode.grapheme_start(draft, end - 1)
  }

  "{draft[..end]}"
}

// Also removes the spaces that follow the word, but none of those before it.
fn without_last_word(draft: Draft) -> Draft {
  claim draft.starts_with(result)

  (words, _) = unicode.split_suffix_where(draft, c => c.is_space())
  if words.is_empty() { return "" }
  unit = words[units.start_of(words, words.size - 1, :words)..]
  (_, word) = unicode.split_prefix_where(unit, c => c.is_space())
  "{draft[..unicode.grapheme_start(draft, words.size - word.size)]}"
}

// The message that a caller is composing, and the edits that they can make to it.
import unicode
import ./refusal { Refusal }
import ./units

pub const max_message_size = 4_096

pub type Draft = Text where it.size <= max_message_size

pub type Edit = add(Text) | back(count: Size) | back_word | clear

pub fn edited(draft: Draft, change: Edit) -> Draft {
  match change {
    :add(text) => Draft.of(draft + text) else fail Refusal.too_long
    :back(count) => without_last_characters(draft, count)
    :back_word => without_last_word(draft)
    :clear => ""
  }
}

fn without_last_characters(draft: Draft, count: Size) -> Draft {
  var end: Size = draft.size
  for _ in 0..count {
    if end == 0 { break }
    end = unicode.grapheme_start(draft, end - 1)
  }

  "{draft[..end]}"
}

// Also removes the spaces that follow the word.
fn without_last_word(draft: Draft) -> Draft {
  (words, _) = unicode.split_suffix_where(draft, c => c.is_space())
  if words.is_empty() { return "" }
  "{draft[..units.start_of(draft, words.size - 1, :words)]}"
}

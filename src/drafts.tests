import ./preferences
import ./samples { characters }
import ./units { units_in }

fn plain_edit(text: MessageText, change: Edit) -> MessageText {
  edited(Draft { text }, change, _ => none).text
}

test "a backspace removes one whole character, whatever it's made of" {
  character = each("a", "é", "e\u{301}\u{323}", "🇳🇿", "👩🏽‍🦽", "👨‍👩‍👧", "\u{1112}\u{1161}\u{11ab}", "क्षि")
  expect plain_edit("x{character}{character}", :back(1)) == "x{character}"
  expect plain_edit("x{character}{character}", :back(2)) == "x"
}

test "backspaces stop at the start of the draft" {
  expect plain_edit("hi", :back(each(2, 3, 1 << 50))) == ""
}

test without_last_word {
  "I want tea"        => "I want "
  "I want tea,  "     => "I want "
  "a b\u{a0}\u{3000}" => "a "
  " tea"              => " "
  "I  want"           => "I  "
  "I \u{200c}want"    => "I \u{200c}"
  "tea"               => ""
  "  "                => ""
  "你好，我很好。"    => "你好，"
}

// With these, characters run into their neighbors in all the ways that Unicode has.
const parts: List<Text> = [
  "a",
  " ",
  "。",
  "\u{301}",
  "\u{1f1f3}",
  "\u{1f469}",
  "\u{200d}",
  "\u{600}",
  "\u{1112}",
  "\u{1161}",
  "क",
  "\u{94d}",
  "\u{a0}",
]

type Picks = List<u8> where it.size <= 40

// The claims trust the library to find a character's start from behind. This goes from the front.
test "erasing leaves whole characters, however they're joined" (picks: Picks, count: u8) {
  draft: MessageText = picks.map(pick => parts[Int(pick) % parts.size]).join("")
  all = characters(draft)
  expect plain_edit(draft, :back(count)) == all.first_items(max(all.size - count, 0)).join("")

  kept = characters(plain_edit(draft, :back_word))
  expect kept == all.first_items(kept.size)
}

const modifiers = samples.having("Join_Control") + samples.having("Variation_Selector")
const prose: List<Text> = ["a", "u", " ", " ", ".", "‼", "。", "，", "(", "”"]

// Each pick is a piece of prose, and perhaps a modifier to follow it. Inside a word, one would be
// part of the spelling.
fn with_modifiers(picks: [(u8, u16?)]) -> Text {
  var text = ""
  for (pick, modifier) in picks {
    part = prose[Int(pick) % prose.size]
    text.add(part)
    if modifier is some(index) and part != "a" and part != "u" {
      text.push_char(modifiers[Int(index) % modifiers.size])
    }
  }

  text
}

fn as_seen(text: Str) -> Text {
  text.chars.filter(c => not modifiers.has(c)).map(c => "{c}").join("")
}

fn units_as_seen(text: Str, mode: preferences.Mode) -> List<Text> {
  units_in(text, mode).map(unit => as_seen(unit))
}

type ProsePicks = List<(u8, u16?)> where it.size <= 40

test "drafts that look the same are split, erased and expanded in the same way" (
  picks: ProsePicks,
) {
  draft: MessageText = with_modifiers(picks)
  plain: MessageText = as_seen(draft)
  for mode in preferences.Mode.all {
    // ‼ is an emoji, and a joiner makes one character of two emoji.
    if mode is :keys and draft.contains("‼\u{200d}‼") { continue }
    expect units_as_seen(draft, mode) == units_as_seen(plain, mode)
  }

  expect as_seen(plain_edit(draft, :back_word)) == plain_edit(plain, :back_word)
  expect as_seen(typed(draft).text) == typed(plain).text
}

const spaces = samples.spaces()

fn sent(text: MessageText) -> Text {
  finished(Draft { text }, u_means_you) catch reason { reason.name }
}

test "every kind of space splits, erases, expands and sends as a plain one does" (picks: Picks) {
  plain: MessageText = picks.map(pick => prose[Int(pick) % prose.size]).join("")
  for kind in spaces {
    space = "{kind}"
    draft: MessageText = plain.replace(" ", space)
    for mode in preferences.Mode.all {
      expect units_as_seen(draft, mode)
        == units_as_seen(plain, mode).map(unit => unit.replace(" ", space))
    }

    expect plain_edit(draft, :back_word) == plain_edit(plain, :back_word).replace(" ", space)
    expect typed(draft).text == typed(plain).text.replace(" ", space)
    expect sent(draft) == sent(plain).replace(" ", space)
  }
}

// Unicode's full-width and half-width stops and pauses.
const wide_and_narrow_marks =
  samples.having("Terminal_Punctuation").filter(c => c is '\u{ff00}'..='\u{ffef}')

const stops = samples.having("Sentence_Terminal")

// Each * stands for a mark.
const marked_prose: List<Text> = ["あ", "u", " ", "*", "*", "0", "9", "０", "９", "(", "」"]

// Returns what's done with a draft, one thing to a line, with a * for each stop or pause.
fn treatment_of(draft: MessageText) -> Text {
  lines: List<Text> = [
    units_as_seen(draft, :words).join("|"),
    units_as_seen(draft, :sentences).join("|"),
    plain_edit(draft, :back_word),
    typed(draft).text,
    sent(draft),
    "{abbreviations.is_valid_short(draft)}",
  ]

  lines.join("\n").chars
    .map(c => if c is '.' | '。' | '、' or wide_and_narrow_marks.has(c) { "*" } else { "{c}" })
    .join("")
}

test "a stop or pause of any width acts as 。 or 、 does, but ． after a digit acts as a point" (
  picks: Picks,
) {
  pattern = picks.map(pick => marked_prose[Int(pick) % marked_prose.size]).join("")
  for mark in wide_and_narrow_marks {
    var plain = copy pattern
    if mark == '．' {
      for digit in "09０９".chars { plain = plain.replace("{digit}*", "{digit}.") }
    }

    expect treatment_of(pattern.replace("*", "{mark}"))
      == treatment_of(plain.replace("*", if stops.has(mark) { "。" } else { "、" }))
  }
}

fn u_means_you(short: Str) -> Expansion? {
  if short == "u" { "you" } else { none }
}

fn typed(text: Str) -> Draft { edited(Draft {}, :add(text), u_means_you) }

test "an expansion settles the draft up to its own end, and not the marks after it" {
  expect typed("a (u) b") == Draft { text: "a (you) b", settled: "a (you".size }
}

test "a draft can be filled to its limit, and no further" {
  almost: MessageText = "a".repeat(max_message_size - 1)
  expect plain_edit(almost, :add("b")).size == max_message_size
  expect plain_edit(almost, :add("é")) fails :too_long
  expect plain_edit(almost, :add_verbatim("é")) fails :too_long
}

test "a draft that's all spaces can't be sent, whatever kind they are" {
  expect finished(Draft { text: each("", " ", "\u{a0}", " \u{3000}") }, _ => none) fails :empty
}

test "a draft with nothing to see can't be sent" {
  expect finished(Draft { text: each("\u{200b}", " \u{200d}", "\u{fe0f}") }, _ => none) fails :empty
}

test "an expansion that doesn't fit is refused, and never cut short" {
  almost = Draft { text: "{"a".repeat(max_message_size - 4)} u" }
  expect edited(almost, :add(" "), _ => "you") fails :too_long
  expect finished(almost, _ => "you").size == max_message_size
  expect finished(almost, _ => "yous") fails :too_long
}

fn plain_edit(draft: Draft, change: Edit) -> Draft { edited(draft, change, _ => none) }

test "a backspace removes one whole character, whatever it's made of" {
  character = each("a", "é", "e\u{301}\u{323}", "🇳🇿", "👩🏽‍🦽", "👨‍👩‍👧", "\u{1112}\u{1161}\u{11ab}", "क्षि")
  expect plain_edit("x{character}{character}", :back(1)) == "x{character}"
  expect plain_edit("x{character}{character}", :back(2)) == "x"
}

test "backspaces stop at the start of the draft" {
  expect plain_edit("hi", :back(each(2, 3, 1 << 50))) == ""
}

test without_last_word {
  "I want tea"     => "I want "
  "I want tea,  "  => "I want "
  " tea"           => " "
  "I  want"        => "I  "
  "tea"            => ""
  "  "             => ""
  "你好，我很好。" => "你好，"
}

test "a draft can be filled to its limit, and no further" {
  almost: Draft = "a".repeat(max_message_size - 1)
  expect plain_edit(almost, :add("b")).size == max_message_size
  expect plain_edit(almost, :add("é")) fails :too_long
  expect plain_edit(almost, :add_verbatim("é")) fails :too_long
}

test "an expansion that doesn't fit is refused, and never cut short" {
  almost: Draft = "{"a".repeat(max_message_size - 4)} u"
  expect edited(almost, :add(" "), _ => "you") fails :too_long
  expect finished(almost, _ => "you").size == max_message_size
  expect finished(almost, _ => "yous") fails :too_long
}

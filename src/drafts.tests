test "a backspace removes one whole character, whatever it's made of" {
  character = each("a", "é", "e\u{301}\u{323}", "🇳🇿", "👩🏽‍🦽", "👨‍👩‍👧", "\u{1112}\u{1161}\u{11ab}", "क्षि")
  expect edited("x{character}{character}", :back(1)) == "x{character}"
  expect edited("x{character}{character}", :back(2)) == "x"
}

test "backspaces stop at the start of the draft" {
  expect edited("hi", :back(each(2, 3, 1 << 50))) == ""
}

test without_last_word {
  "I want tea"     => "I want "
  "I want tea,  "  => "I want "
  "tea"            => ""
  "  "             => ""
  "你好，我很好。" => "你好，"
}

test "a draft can be filled to its limit, and no further" {
  almost: Draft = "a".repeat(max_message_size - 1)
  expect edited(almost, :add("b")).size == max_message_size
  expect edited(almost, :add("é")) fails :too_long
}

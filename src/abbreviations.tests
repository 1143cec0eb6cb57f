import ./samples

table sample(short: Str) -> Expansion? {
  "brb"       => "be right back"
  "u"         => "you"
  "ty"        => "thank u"
  "OT"        => "occupational therapist"
  "éc"        => "école"
  "❤\u{fe0f}" => "love"
  else        => none
}

fn typed(text: Str) -> Text {
  var draft = "", settled: Size = 0
  type_into(edit draft, edit settled, text, sample)
  draft
}

test typed {
  "brb"                   => "brb"
  "brb  u"                => "be right back  u"
  "Brb, (u?) "            => "Be right back, (you?) "
  "¿u? ¡u! u… "           => "¿you? ¡you! you… "
  "u‼\u{fe0f} \u{200c}u " => "you‼\u{fe0f} \u{200c}you "
  "❤\u{fe0f}! "           => "love! "
  "Éc "                   => "École "
  "BRB ot OT "            => "BRB ot occupational therapist "
  "menu u-turn @u u.k. "  => "menu u-turn @u u.k. "
  "ty  "                  => "thank u  "
  "好，brb。"             => "好，be right back。"
  "u؟ u، u। "             => "you؟ you، you। "
  "„u“ 《u》 "            => "„you“ 《you》 "
}

test is_valid_short {
  "w/"    => true
  ";ad"   => true
  "\{ad}" => true
  "’em"   => true
  "a b"   => false
  "dr."   => false
}

test "an abbreviation is expanded beside any language's quotes, brackets and closing punctuation" {
  expect samples.opening_marks().filter(mark => typed("{mark}u ") != "{mark}you ") == []

  closing = samples.closing_marks() + samples.having("Terminal_Punctuation")
  expect closing.filter(mark => typed("u{mark} ") != "you{mark} ") == []
}

test "whatever can end a sentence can follow an abbreviation" {
  stops = samples.having("Punctuation")
    .filter(mark => { units.next_end("u{mark} ", 0, :sentences) is not none })

  expect stops.filter(mark => typed("u{mark} ") != "you{mark} ") == []
}

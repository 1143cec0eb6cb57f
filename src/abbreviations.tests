import ./samples

table sample(short: Str) -> Expansion? {
  "brb"       => "be right back"
  "u"         => "you"
  "ty"        => "thank u"
  "OT"        => "occupational therapist"
  "éc"        => "école"
  "❤\u{fe0f}" => "love"
  else        => none
}

fn typed(text: Str) -> Text {
  var draft = "", settled: Size = 0
  type_into(edit draft, edit settled, text, sample)
  draft
}

test typed {
  "brb"                   => "brb"
  "brb  u"                => "be right back  u"
  "Brb, (u?) "            => "Be right back, (you?) "
  "¿u? ¡u! u… "           => "¿you? ¡you! you… "
  "u‼\u{fe0f} \u{200c}u " => "you‼\u{fe0f} \u{200c}you "
  "❤\u{fe0f}! "           => "love! "
  "Éc "                   => "École "
  "BRB ot OT "            => "BRB ot occupational therapist "
  "menu u-turn @u u.k. "  => "menu u-turn @u u.k. "
  "ty  "                  => "thank u  "
  "好，brb。"             => "好，be right back。"
  "u؟ u، u। "             => "you؟ you، you। "
  "„u“ 《u》 "            => "„you“ 《you》 "
}

test is_valid_short {
  "w/"    => true
  ";ad"   => true
  "\{ad}" => true
  "’em"   => true
  "a b"   => false
  "dr."   => false
  "a．b"  => false
  "1．5"  => true
}

test "an abbreviation is expanded beside any language's quotes, brackets and closing punctuation" {
  expect samples.opening_marks().filter(mark => typed("{mark}u ") != "{mark}you ") == []

  closing = samples.closing_marks() + samples.having("Terminal_Punctuation")
  expect closing.filter(mark => typed("u{mark} ") != "you{mark} ") == []
}

test "whatever can end a sentence can follow an abbreviation" {
  stops = samples.having("Punctuation")
    .filter(mark => { units.next_end("u{mark} ", 0, :sentences) is not none })

  expect stops.filter(mark => typed("u{mark} ") != "you{mark} ") == []
}

// ## Capitals

// Returns what `word` becomes for someone whose only abbreviation is `short`.
fn expanded(word: Str, short: Str, expansion: Expansion) -> Text {
  var draft: Text = word, settled: Size = 0
  expand_last_word(edit draft, edit settled, asked => if asked == short { expansion } else { none })
  draft
}

test "an expansion that begins as its short form does gets the very capital that was typed" {
  wrong = samples.having("Cased").filter(capital => {
    small = unicode.lower_char(capital)
    expanded("{capital}x", "{small}x", "{small}yz") != "{capital}yz"
  })

  expect wrong == []
}

test "any other expansion gets its usual capital, but a micro sign never changes" {
  wrong = (samples.having("Cased") + samples.having("Decimal_Number")).filter(letter => {
    capital = if letter is '\u{b5}' | '\u{3bc}' { letter } else { unicode.title_char(letter) }
    expanded("Xx", "xx", "{letter}g") != "{capital}g"
  })

  expect wrong == []
}

const opening_marks = samples.opening_marks() + ['¿', '¡']

test "whatever marks open an expansion, its capital is the one that it would get without them" {
  (word, short, expansion, expected) = each(
    ("Qt", "qt", "tal", "Tal"),
    ("İy", "iy", "iyi", "İyi"),
    ("Mcg", "mcg", "µg", "µg"),
    ("Dose", "dose", "5 mg", "5 mg"),
    ("Open", "open", "", ""),
  )

  more = each("", "(¡", "\u{200c}")
  wrong = opening_marks.filter(mark => {
    expanded(word, short, "{mark}{more}{expansion}") != "{mark}{more}{expected}"
  })

  expect wrong == []
}

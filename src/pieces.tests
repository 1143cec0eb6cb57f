import ./samples { characters }

fn piece(removed: Str, added: Str) -> Piece? { Piece { removed, added } }

test "text comes a unit at a time, and an unfinished one only once it's sent" {
  expect next("I ", "I want tea", false, :keys) == piece("", "w")
  expect next("I ", "I want tea", false, :words) == piece("", "want ")
  expect next("I want ", "I want tea", false, :words) is none
  expect next("I want ", "I want tea", true, :words) == piece("", "tea")
  expect next("I want tea", "I want tea", true, :words) is none
}

test "a correction replaces whole units" {
  expect next("I want tea ", "I want ten ", false, :keys) == piece("a ", "n")
  expect next("I want tea ", "I want ten ", false, :words) == piece("tea ", "ten ")
  expect next("Hi. Take 10. ", "Hi. Take 1. ", false, :sentences) == piece("Take 10. ", "Take 1. ")
}

test "text that's wrong is taken back before its replacement is finished" {
  expect next("Take 10. ", "Take 1", false, :sentences) == piece("Take 10. ", "")
  expect next("Hello ", "", false, :words) == piece("Hello ", "")
}

test "a character that gains or loses a part is replaced whole" {
  expect next("cafe", "cafe\u{301}", false, :keys) == piece("e", "e\u{301}")
  expect next("cafe\u{301}", "cafe", false, :keys) == piece("e\u{301}", "e")
  expect next("🇳🇿", "🇳🇱", false, :keys) == piece("🇳🇿", "🇳🇱")
  expect next("é", "è", false, :keys) == piece("é", "è")
}

test "a change of mode takes nothing back" {
  expect next("I wa", "I want tea. ", false, :sentences) == piece("", "nt tea. ")
}

type Part = letter | space | stop | accent | flag_half | woman | joiner | wide_stop

table spelling(part: Part) -> Str {
  :letter    => "a"
  :space     => " "
  :stop      => "."
  :accent    => "\u{301}"
  :flag_half => "\u{1f1f3}"
  :woman     => "\u{1f469}"
  :joiner    => "\u{200d}"
  :wide_stop => "。"
}

fn spelled(parts: [Part]) -> Text { parts.map(part => spelling(part)).join("") }

test "from any start, pieces of whole characters lead to the text, with one correction at most" (
  common: List<Part>,
  stale: List<Part>,
  fresh: List<Part>,
  mode: Mode,
) {
  text = spelled(common + fresh)
  var shown = characters(spelled(common + stale)), count = 0
  while next(shown.join(""), text, true, mode) is some(step) {
    expect count == 0 or step.removed == ""
    removed = characters(step.removed)
    expect shown.last_items(removed.size) == removed
    shown.truncate(shown.size - removed.size)
    shown += characters(step.added)
    count += 1
  }

  expect shown == characters(text)
}

// How a caller's abbreviations are defined, and when they're expanded.
import server/scenarios
import ./helpers { crash, heard, join, send, spoken, start_call, with_server }

with scenarios

// Returns the draft that Ann gets by typing `text` on an empty one.
fn draft_from(text: Str) -> Text? {
  (try send("ann", "CLEAR\nTYPE {text}").last()).strip_prefix("DRAFT ")
}

fn start_call_with_abbreviations() {
  start_call("words")
  _ = send("ann", "DEFINE mum my mum\nDEFINE ms my sister")
}

// ## Abbreviations

test "a reader of words gets only the expansion, and a reader of keys a correction" {
  with_server(() => {
    start_call("words")
    _ = send("ann", "DEFINE u you\nTYPE u")
    expect send("ann", "TYPE  ") == ["OK", "DRAFT you "]
    expect send("bo", "MODE keys") == ["PARTNER typing", "TEXT you ", "OK"]

    _ = send("ann", "TYPE u")
    expect heard("bo") == ["TEXT u"]
    expect spoken(send("ann", "SEND")) == ["SAID 1 you you"]
    expect heard("bo") == ["FIX u\ty", "TEXT o", "TEXT u", "END 1"]
  })
}

test "abbreviations are personal, and can be listed, avoided and forgotten" {
  with_server(() => {
    start_call("sentences")
    expect send("bo", "DEFINE u you\nDEFINE gp my doctor\nDEFINE x\nLIST")
      == ["OK", "OK", "ERR bad_argument", "DEFINED gp my doctor", "DEFINED u you", "OK"]
    expect send("ann", "LIST\nTYPE u ") == ["OK", "OK", "DRAFT u "]
    expect send("bo", "VERBATIM u \nFORGET gp\nTYPE gp u ").last() == "DRAFT u gp you "
  })
}

test "two callers can have the same short form, and each defines and forgets only their own" {
  with_server(() => {
    start_call("words")
    _ = send("ann", "DEFINE gp my doctor")
    _ = send("bo", "DEFINE gp grandpa")
    expect send("ann", "LIST\nFORGET gp\nLIST") == ["DEFINED gp my doctor", "OK", "OK", "OK"]
    expect send("bo", "LIST\nTYPE gp ") == ["DEFINED gp grandpa", "OK", "OK", "DRAFT grandpa "]
  })
}

test "a short form's capital doesn't change a dose" {
  with_server(() => {
    micro = each("\u{b5}", "\u{3bc}")
    _ = join("ann", "bo")
    _ = send("ann", "DEFINE mcg {micro}g\nDEFINE u you\nDEFINE dose 5 mg")
    expect draft_from("50 Mcg ") == "50 {micro}g "
    expect draft_from("U Dose ") == "You 5 mg "
  })
}

test "no unit but µ is spared a short form's capital, as README.md says" {
  with_server(() => {
    start_call("words")
    _ = send("ann", "DEFINE mil mg")
    expect draft_from("50 Mil ") == "50 Mg " and draft_from("50 mil ") == "50 mg "
  })
}

test "a short form's capital passes an opening quote, but not an apostrophe or a brace" {
  with_server(() => {
    start_call("words")
    _ = send("ann", "DEFINE tw ’twas\nDEFINE nm \{name}\nDEFINE ys “yes”")
    expect draft_from("Tw Nm Ys ") == "’twas \{name} “Yes” "
  })
}

test "a short form's capital is neither lost nor taken for another letter's" {
  with_server(() => {
    _ = join("ann", "bo")
    _ = send(
      "ann",
      "DEFINE qt ¿qué tal?\nDEFINE iy iyiyim\nDEFINE μπ μπορώ\nDEFINE ışk ışığı kapat",
    )
    expect draft_from("Qt ") == "¿Qué tal? " and draft_from("qt ") == "¿qué tal? "
    expect draft_from("İy ") == "İyiyim " and draft_from("Iy ") == "Iyiyim "
    expect draft_from("Μπ ") == "Μπορώ "
    expect draft_from("Işk ") == "Işk "
  })
}

test "a short form can't have a half-width stop or pause, but can have a full-width point" {
  with_server(() => {
    start_call("words")
    expect send("ann", "DEFINE a｡b x\nDEFINE a､b x\nDEFINE １．５ 一錠半")
      == ["ERR bad_argument", "ERR bad_argument", "OK"]
    expect draft_from("１．５ ") == "一錠半 "
  })
}

test "a blank braille cell is a space in text, but doesn't separate the parts of a command" {
  with_server(() => {
    cell = "\u{2800}"
    start_call_with_abbreviations()
    _ = send("ann", "TYPE ⠓⠊{cell}⠃⠕{cell}")
    expect heard("bo") == ["TEXT ⠓⠊{cell}", "TEXT ⠃⠕{cell}"]
    expect send("ann", "BACKWORD") == ["OK", "DRAFT ⠓⠊{cell}"]
    expect send("ann", "CLEAR\nTYPE {cell}{cell}\nSEND").last() == "ERR empty"
    expect send("ann", "CLEAR\nTYPE ms{cell}").last() == "DRAFT my sister{cell}"
    expect send("ann", "TYPE{cell}a\nDEFINE u{cell}you\nSEND {cell}")
      == ["ERR unknown", "ERR bad_argument", "ERR bad_argument"]
  })
}

test "a very long word can be typed" {
  with_server(() => {
    _ = join("ann", "bo")
    word = "a".repeat(4_095)
    expect send("ann", "TYPE {word} \nTYPE b") == ["OK", "DRAFT {word} ", "ERR too_long"]
    expect send("ann", "CLEAR\nTYPE {"b".repeat(8_185)} ").last() == "ERR too_long"
  })
}

// ## Settled text

test "an expansion isn't expanded again, unless its word is typed afresh" {
  with_server(() => {
    start_call_with_abbreviations()
    expect send("ann", "TYPE Ring mum \nBACK\nTYPE . ").last() == "DRAFT Ring my mum. "
    expect send("ann", "CLEAR\nTYPE mum \nBACK 2\nTYPE m ").last() == "DRAFT my mum "
    expect send("ann", "BACKWORD\nTYPE mum ").last() == "DRAFT my my mum "
  })
}

test "verbatim text is sent as it was given, even after a crash, and the next draft is fresh" {
  with_server(() => {
    start_call_with_abbreviations()
    _ = send("ann", "VERBATIM I have ms")
    crash()
    _ = join("ann", "bo")
    expect spoken(send("ann", "SEND")) == ["SAID 1 I have ms"]
    expect spoken(send("ann", "TYPE ms\nSEND")) == ["SAID 2 my sister"]
  })
}

test "verbatim text stays settled through the other person's edits and turn, and a crash" {
  with_server(() => {
    start_call("words")
    _ = send("bo", "DEFINE ms my sister\nVERBATIM I have ms")
    _ = send("ann", "TYPE Oh\nHOLD\nRELEASE")
    crash()
    _ = join("bo", "ann")
    expect send("bo", "SEND") == ["OK", "DRAFT ", "SAID 2 I have ms"]
  })
}

test "a short form is expanded only if none of it is settled" {
  with_server(() => {
    start_call_with_abbreviations()
    expect send("ann", "VERBATIM (\nTYPE ms) ").last() == "DRAFT (my sister) "
    expect send("ann", "CLEAR\nTYPE msx \nBACK 2\nTYPE  ").last() == "DRAFT my sister "
    expect send("ann", "CLEAR\nVERBATIM m\nTYPE s ").last() == "DRAFT ms "
  })
}

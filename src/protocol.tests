import ./samples

fn parse(line: [u8]) -> Request { split(line).parse() }

test "a broken character is a bad argument, wherever it is and whatever the command" {
  (before, after) = each(("", "TYPE a"), ("TYPE", " a"), ("TYPE a", ""), ("TYEP a", ""))
  expect parse(concat([before, "é".bytes[..1], after])) fails :bad_argument
}

test "a command with the wrong argument is refused" {
  line = each(
    "SEND now",
    "CLEAR 2",
    "BACKWORD 2",
    "HOLD on",
    "RELEASE me",
    "LISTEN now",
    "KNOCK knock",
    "PEEK 1",
    "LIST all",
    "BACK two",
    "PACE",
    "PACE -1",
    "AUTOHOLD on off",
    "GOT 99999999999999999999",
    "CALL",
    "DEFINE dr. doctor",
    "DEFINE  x",
    "DEFINE x \u{200b}",
    "FORGET a b",
  )
  expect parse(line) fails :bad_argument
}

test "an abbreviation and its expansion can each be as long as their limit, and no longer" {
  expect parse("DEFINE {"a".repeat(64)} {"b".repeat(1_024)}") succeeds
  expect parse("DEFINE {"a".repeat(65)} b") fails :too_long
  expect parse("DEFINE a {"b".repeat(1_025)}") fails :too_long
}

test "any kind of space is trimmed from an expansion, and can't be in a short form" {
  for space in samples.spaces().filter(c => not c.is_unsafe_to_print()) {
    expect parse("DEFINE u {space}a{space}b{space}") == :define("u", "a{space}b")
    expect parse("DEFINE u {space}") fails :bad_argument
    if space != ' ' { expect parse("DEFINE a{space}b c") fails :bad_argument }
  }
}

test "a short form can be forgotten even if it can't be defined" {
  expect parse("DEFINE 【u】 you") fails :bad_argument
  expect parse("FORGET 【u】") == :forget("【u】")
}

test "typed text keeps all of its spaces" { expect parse("TYPE  a  ") == :edit_draft(:add(" a  ")) }

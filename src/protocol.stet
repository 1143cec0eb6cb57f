// Parses the lines that a caller sends.
import unicode
import ./abbreviations { Expansion, Short }
import ./drafts
import ./marks
import ./preferences { Mode, Pace }
import ./refusal { Refusal }

pub type Request =
  | set_mode(Mode)
  | set_pace(Pace)
  | set_autohold(Bool)
  | show_autohold
  | define(Short, Expansion)
  | forget(Short)
  | list_abbreviations
  | call(partner: Text)
  | edit_draft(drafts.Edit)
  | send
  | hold
  | release
  | listen
  | knock
  | peek
  | confirm(number: Size)

// Returns the token of a line such as `HELLO token`.
pub fn parse_hello(line: [u8]) -> Str? {
  (verb, token) = (try line.utf8()).cut(' ')
  if verb.equals_no_case_ascii("HELLO") { token } else { none }
}

pub fn parse(line: [u8]) -> Request {
  (verb, rest) = (line.utf8() else fail Refusal.bad_argument).cut(' ')
  argument = rest else ""
  match verb.upper_ascii() {
    "MODE" => :set_mode(Mode.from_name(argument.lower_ascii()) else fail Refusal.bad_argument)
    "PACE" => :set_pace(parse_number(argument))
    "AUTOHOLD" => if argument.is_blank() {
      :show_autohold
    } else {
      :set_autohold(parse_switch(argument))
    }
    "DEFINE" => parse_definition(parse_text(argument))
    "FORGET" => :forget(parse_short(parse_text(argument)))
    "LIST" => alone(:list_abbreviations, argument)
    "CALL" => :call(parse_text(argument))
    "TYPE" => :edit_draft(:add(parse_text(argument)))
    "VERBATIM" => :edit_draft(:add_verbatim(parse_text(argument)))
    "BACK" => :edit_draft(:back(if argument.is_blank() { 1 } else { parse_number(argument) }))
    "BACKWORD" => alone(:edit_draft(:back_word), argument)
    "CLEAR" => alone(:edit_draft(:clear), argument)
    "SEND" => alone(:send, argument)
    "HOLD" => alone(:hold, argument)
    "RELEASE" => alone(:release, argument)
    "LISTEN" => alone(:listen, argument)
    "KNOCK" => alone(:knock, argument)
    "PEEK" => alone(:peek, argument)
    "GOT" => :confirm(parse_number(argument))
    else => fail Refusal.unknown
  }
}

// Whether the line's command is PEEK, even if it's refused.
pub fn is_peek(line: [u8]) -> Bool { line.cut(' ').0.equals_no_case_ascii("PEEK") }

fn alone(take request: Request, argument: Str) -> Request {
  if not argument.is_blank() { fail Refusal.bad_argument }
  request
}

fn parse_definition(argument: Str) -> Request {
  (short, rest) = argument.cut(' ')
  expansion = unicode.trim_where(rest else "", marks.is_space)
  if marks.is_blank(expansion) { fail Refusal.bad_argument }
  if not abbreviations.is_valid_short(short) { fail Refusal.bad_argument }
  :define(parse_short(short), Expansion.of(expansion) else fail Refusal.too_long)
}

// This takes any word, so that whatever was saved can be forgotten, even if DEFINE would refuse it.
fn parse_short(word: Str) -> Short {
  if word.is_empty() or word.has(' ') { fail Refusal.bad_argument }
  Short.of(word) else fail Refusal.too_long
}

fn parse_switch(argument: Str) -> Bool {
  match argument.lower_ascii() {
    "on" => true
    "off" => false
    else => fail Refusal.bad_argument
  }
}

fn parse_number(argument: Str) -> Size {
  number = argument.trim().to_int() else fail Refusal.bad_argument
  Size.of(number) else fail Refusal.bad_argument
}

// With a control character, text could pass for a line of the relay's, or erase other people's
// words on the reader's terminal.
fn parse_text(argument: Str) -> Text {
  if argument.is_empty() or argument.chars.any(c => c.is_unsafe_to_print()) {
    fail Refusal.bad_argument
  }

  argument
}

// Parses the lines that a caller sends.
import unicode
import ./abbreviations { Expansion, Short }
import ./drafts
import ./marks
import ./preferences { Mode, Pace }
import ./refusal { Refusal }

// The first word of a command, which may be in upper or lower case.
pub type Verb =
  | mode
  | pace
  | autohold
  | define
  | forget
  | list
  | call
  | type
  | verbatim
  | back
  | backword
  | clear
  | send
  | hold
  | release
  | listen
  | knock
  | peek
  | got

// A caller's line, cut at its first space. Its verb is known even if its argument is then refused.
pub data Input {
  verb: Verb?,     // none if the line isn't a command
  argument: Str?,  // none if the line isn't UTF-8
}

pub type Request =
  | set_mode(Mode)
  | set_pace(Pace)
  | set_autohold(Bool)
  | show_autohold
  | define(Short, Expansion)
  | forget(Short)
  | list_abbreviations
  | call(partner: Text)
  | edit_draft(drafts.Edit)
  | send
  | hold
  | release
  | listen
  | knock
  | peek
  | confirm(number: Size)

// Returns the token of a line such as `HELLO token`.
pub fn parse_hello(line: [u8]) -> Str? {
  (verb, token) = (try line.utf8()).cut(' ')
  if verb.equals_no_case_ascii("HELLO") { token } else { none }
}

pub fn split(line: [u8]) -> Input {
  (word, rest) = line.cut(' ')
  name = word.utf8() else return Input { verb: none, argument: none }
  Input { verb: Verb.from_name(name.lower_ascii()), argument: (rest else "".bytes).utf8() }
}

pub fn Input.parse(self) -> Request {
  argument = @argument else fail Refusal.bad_argument
  verb = @verb else fail Refusal.unknown
  match verb {
    :mode => :set_mode(Mode.from_name(argument.lower_ascii()) else fail Refusal.bad_argument)
    :pace => :set_pace(parse_number(argument))
    :autohold => if argument.is_blank() {
      :show_autohold
    } else {
      :set_autohold(parse_switch(argument))
    }
    :define => parse_definition(parse_text(argument))
    :forget => :forget(parse_short(parse_text(argument)))
    :list => alone(:list_abbreviations, argument)
    :call => :call(parse_text(argument))
    :type => :edit_draft(:add(parse_text(argument)))
    :verbatim => :edit_draft(:add_verbatim(parse_text(argument)))
    :back => :edit_draft(:back(if argument.is_blank() { 1 } else { parse_number(argument) }))
    :backword => alone(:edit_draft(:back_word), argument)
    :clear => alone(:edit_draft(:clear), argument)
    :send => alone(:send, argument)
    :hold => alone(:hold, argument)
    :release => alone(:release, argument)
    :listen => alone(:listen, argument)
    :knock => alone(:knock, argument)
    :peek => alone(:peek, argument)
    :got => :confirm(parse_number(argument))
  }
}

fn alone(take request: Request, argument: Str) -> Request {
  if not argument.is_blank() { fail Refusal.bad_argument }
  request
}

fn parse_definition(argument: Str) -> Request {
  (short, rest) = argument.cut(' ')
  expansion = unicode.trim_where(rest else "", marks.is_space)
  if marks.is_blank(expansion) { fail Refusal.bad_argument }
  if not abbreviations.is_valid_short(short) { fail Refusal.bad_argument }
  :define(parse_short(short), Expansion.of(expansion) else fail Refusal.too_long)
}

// This takes any word, so that whatever was saved can be forgotten, even if DEFINE would refuse it.
fn parse_short(word: Str) -> Short {
  if word.is_empty() or word.has(' ') { fail Refusal.bad_argument }
  Short.of(word) else fail Refusal.too_long
}

fn parse_switch(argument: Str) -> Bool {
  match argument.lower_ascii() {
    "on" => true
    "off" => false
    else => fail Refusal.bad_argument
  }
}

fn parse_number(argument: Str) -> Size {
  number = argument.trim().to_int() else fail Refusal.bad_argument
  Size.of(number) else fail Refusal.bad_argument
}

// With a control character, text could pass for a line of the relay's, or erase other people's
// words on the reader's terminal.
fn parse_text(argument: Str) -> Text {
  if argument.is_empty() or argument.chars.any(c => c.is_unsafe_to_print()) {
    fail Refusal.bad_argument
  }

  argument
}

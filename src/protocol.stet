// Parses the lines that a caller sends.
import ./preferences { Mode }
import ./refusal { Refusal }

pub type Request = set_mode(Mode)

// Returns the token of a line such as `HELLO token`.
pub fn parse_hello(line: [u8]) -> Str? {
  (verb, token) = (try line.utf8()).cut(' ')
  if verb.equals_no_case_ascii("HELLO") { token } else { none }
}

pub fn parse(line: [u8]) -> Request {
  (verb, rest) = (line.utf8() else fail Refusal.bad_argument).cut(' ')
  argument = rest else ""
  request: Request? = match verb.upper_ascii() {
    "MODE" => Mode.from_name(argument.lower_ascii()).map(mode => Request.set_mode(mode))
    else => fail Refusal.unknown
  }

  request else fail Refusal.bad_argument
}

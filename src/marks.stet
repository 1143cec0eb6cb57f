// Says what part a character plays in text, for both units and abbreviations. The answers come from
// Unicode's tables wherever there is one, since a list written by hand leaves out somebody's
// language. What the tables don't say is listed here by hand.
import unicode

// Each is a flat list of ascending ranges, with the first and last code point of each.
const quotes = ranges_of("Quotation_Mark")
const stops = ranges_of("Sentence_Terminal")
const stops_and_pauses = ranges_of("Terminal_Punctuation")
const selectors = ranges_of("Variation_Selector")

// A quote may open or close, since languages differ on which way it faces. But ’ at the start of a
// word is an apostrophe, and braces aren't prose, so either can be part of an abbreviation.
pub fn can_open(c: Char) -> Bool {
  is_bracket = unicode.category(c) is :open_punctuation
  (is_bracket or is_in(c, quotes) or c is '¿' | '¡') and c is not '’' | '{'
}

pub fn can_close(c: Char) -> Bool {
  (unicode.category(c) is :close_punctuation or is_in(c, quotes)) and c != '}'
}

// Such as a full stop or a question mark.
pub fn is_stop(c: Char) -> Bool { is_in(c, stops) or c == '…' }

// Such as a stop, a comma or a closing quote.
pub fn can_follow_word(c: Char) -> Bool { is_stop(c) or is_in(c, stops_and_pauses) or can_close(c) }

// Chinese and Japanese put no space after these stops and pauses. Unicode has no table of them.
pub inline fn is_unspaced_stop(c: Char) -> Bool { c is '。' | '｡' | '．' | '！' | '？' }

pub inline fn is_unspaced_pause(c: Char) -> Bool { c is '，' | '、' | '､' | '；' | '：' }

// A joiner, a non-joiner or a variation selector only changes how its neighbor is drawn. A space or
// a mark that has one after it is still that space or mark.
pub fn is_modifier(c: Char) -> Bool { c is '\u{200c}' | '\u{200d}' or is_in(c, selectors) }

// Unicode calls the blank braille cell a symbol, so use this on text, and not Char.is_space.
pub fn is_space(c: Char) -> Bool { c.is_space() or c == '\u{2800}' }

// Whether there's nothing in `text` to see or hear.
pub fn is_blank(text: Str) -> Bool {
  text.chars.all(c => is_space(c) or unicode.is_default_ignorable(c))
}

fn ranges_of(property: Str) -> List<Int> {
  unicode.property_ranges(property) else panic("Unicode has this property")
}

fn is_in(c: Char, ranges: [Int]) -> Bool {
  at = ranges.partition_point(bound => bound < Int(c))
  at % 2 == 1 or ranges.get(at) == Int(c)
}

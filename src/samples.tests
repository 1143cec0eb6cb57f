// Characters for tests, straight from Unicode's tables and not from the relay's idea of them.
import unicode

// Returns every code point that has this property or category.
pub fn having(property: Str) -> List<Char> {
  ranges = unicode.property_ranges(property) else panic("Unicode has no such property")
  var found = List<Char>()
  for range in ranges.chunks(2) {
    for code in range[0]..=range[1] { found.push(Char.of(u32(code)) else panic("a surrogate")) }
  }

  found
}

// Unicode calls the blank braille cell a symbol, but it's the space of those who type in patterns.
pub fn spaces() -> List<Char> { ['\u{2800}'] + having("White_Space") }

// Languages differ on which way a quote faces, so any may be on either side. But ’ at the start of
// a word is an apostrophe, and braces belong to code and not to prose.
pub fn opening_marks() -> List<Char> {
  (having("Quotation_Mark") + having("Open_Punctuation")).filter(c => c is not '’' | '{')
}

pub fn closing_marks() -> List<Char> {
  (having("Quotation_Mark") + having("Close_Punctuation")).filter(c => c != '}')
}

// Splits text into the characters that a person sees.
pub fn characters(text: Str) -> List<Text> { unicode.graphemes(text).map(each => "{each}") }

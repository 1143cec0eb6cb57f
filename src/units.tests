import ./samples

// Returns the finished units of `text`.
pub fn units_in(text: Str, mode: Mode) -> List<Text> {
  var found = List<Text>(), from: Size = 0
  while next_end(text, from, mode) is some(end) {
    found.push(text[from..end])
    from = end
  }

  found
}

// Returns those units, each followed by a bar.
fn marked(text: Str, mode: Mode) -> Text { units_in(text, mode).map(unit => "{unit}|").join("") }

test marked {
  "", :keys                                 => ""
  "he\u{301} 🇳🇿🇦🇺👩‍🦽", :keys                 => "h|e\u{301}| |🇳🇿|🇦🇺|👩‍🦽|"
  "‼\u{200d}‼", :keys                       => "‼\u{200d}‼|"
  "don't go, it's 3.5 k", :words            => "don't |go, |it's |3.5 |"
  "  a   b ", :words                        => "  a |  b |"
  "a \u{301}b ", :words                     => "a \u{301}b |"
  "你好，我很好。 谢", :words               => "你好，|我很好。|"
  "Hi. Are you there? Good", :sentences     => "Hi. |Are you there? |"
  "Well… ¿Dr. Lee? Y", :sentences           => "Well… |¿Dr. Lee? |"
  "Help‼\u{fe0f} I", :sentences             => "Help‼\u{fe0f} |"
  "Take 2.5 mg.", :sentences                => ""
  "See Dr. Lee (e.g. today). O", :sentences => "See Dr. Lee (e.g. today). |"
  "He said \"no!\" then.  Ok. ", :sentences => "He said \"no!\" |then. | Ok. |"
  "你好，我很好。谢", :sentences            => "你好，我很好。|"
  "１．５錠． 2． は", :words               => "１．５錠．| 2． |"
  "１．５錠．2． は", :sentences            => "１．５錠．|2． |"
  "０\u{fe00}．５．．は", :sentences        => "０\u{fe00}．５．．|"
  "好吗？好！谢", :sentences                => "好吗？|好！|"
  "मैं ठीक हूँ। आप", :sentences                 => "मैं ठीक हूँ। |"
  "Ask “Dr. Lee” now. O", :sentences        => "Ask “Dr. Lee” now. |"
  "„Nein!“ Dann", :sentences                => "„Nein!“ |"
  "သွားမယ်။ ဟ", :sentences                    => "သွားမယ်။ |"
}

test "the limits that README.md gives for words and sentences" {
  expect marked("Πού είσαι{each("\u{37e}", ";")} ", :sentences) == ""
  before = each("GP—", "Mr./", "Hi,", "Well...")
  expect marked("{before}Dr. Lee", :sentences) == "{before}Dr. |"
  expect marked("I have MS. ", :sentences) == ""
  expect marked("ฉันเจ็บหน้าอก ", :words) == "ฉันเจ็บหน้าอก |"
}

test start_of {
  "I want tea", 9, :words     => 7
  "I want tea", 7, :words     => 7
  "I want tea", 6, :words     => 2
  "Hi. I want", 9, :sentences => 4
  "ae\u{301}", 2, :keys       => 1
}

test "any language's full stop ends a sentence, and no comma or colon does" {
  ending =
    samples.having("Terminal_Punctuation").filter(mark => marked("a{mark} ", :sentences) != "")
  expect ending == samples.having("Sentence_Terminal")
}

test "no title or other word that NOTES.md lists ends a sentence, in any case" {
  listed: List<Text> = ["Mr.", "Mrs.", "Ms.", "Dr.", "Prof.", "St.", "vs.", "e.g.", "i.e."]
  for short in listed {
    for form in [short, short.lower_ascii(), short.upper_ascii()] {
      expect marked("Ask {form} Lee. ", :sentences) == "Ask {form} Lee. |"
      expect marked("Ask x{form} Lee. ", :sentences) == "Ask x{form} |Lee. |"
    }
  }

  expect mid_sentence_words.size == listed.size
}

test "quotes and brackets neither hide the end of a sentence nor make one of a title" {
  expect samples.closing_marks().filter(mark => marked("No!{mark} ", :sentences) == "") == []
  expect samples.opening_marks().filter(mark => marked("{mark}Dr. ", :sentences) != "") == []
}

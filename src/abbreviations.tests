table sample(short: Str) -> Expansion? {
  "brb" => "be right back"
  "u"   => "you"
  "ty"  => "thank u"
  "OT"  => "occupational therapist"
  "éc"  => "école"
  else  => none
}

fn typed(text: Str) -> Text {
  var draft = ""
  type_into(edit draft, text, sample)
  draft
}

test typed {
  "brb"                  => "brb"
  "brb  u"               => "be right back  u"
  "Brb, (u?) "           => "Be right back, (you?) "
  "Éc "                  => "École "
  "BRB ot OT "           => "BRB ot occupational therapist "
  "menu u-turn @u u.k. " => "menu u-turn @u u.k. "
  "ty  "                 => "thank u  "
  "好，brb。"            => "好，be right back。"
  "u؟ u، u। "            => "you؟ you، you। "
  "„u“ 《u》 "           => "„you“ 《you》 "
}

test is_valid_short {
  "w/"  => true
  ";ad" => true
  "a b" => false
  "dr." => false
}

# Reviews

## 2027-01-07, at 96e31ad

Three bugs, all seen in the built relay. `␣` stands for a space, and each case starts with new data
and a call between Ann and Bo.

### Bugs, worst first

**1. A `RING` that has to wait for a turn can be lost, so an urgent message goes unannounced.**
- Input: Ann gives `HOLD` and `CALL cy`. Bo gives `KNOCK`, and she gets `RING bo`. She gives `HOLD`,
  answers him with `CALL bo` and `LISTEN`, and goes back with `CALL cy`. Bo gives
  `TYPE Help, I fell`, `SEND` and `KNOCK`. Ann gives `RELEASE`.
- Right answer: `RING bo` after `TURN open`. She had dealt with his first ring, and both the message
  and the knock are new. NOTES.md says that `RING` waits until the turn ends. It does come if her
  second `HOLD` is moved to after her visit to Bo.
- What happened: she got only `OK` and `TURN open`. His later knocks and messages didn't ring either.
  `RING bo` came when she signed in again. It's the same when `AUTOHOLD` takes the turns.
- With just one turn: Ann gives `AUTOHOLD on` and `CALL cy`. Bo gives `TYPE x`, which rings. Ann gives
  `TYPE Hi`. Bo gives `BACK`, `TYPE Help, I fell` and `SEND`. Ann's `SEND` brings no `RING bo`.
  With `AUTOHOLD` off, that message rings.

**2. Some Japanese punctuation doesn't end a word, so `BACKWORD` erases the whole draft.**
- Input: Bo reads words. Ann gives `TYPE 痛いです．薬をください．あ`, with the full-width stop U+FF0E,
  and then `BACKWORD`.
- Right answer: Bo gets `TEXT 痛いです．` and `TEXT 薬をください．`, and only `あ` is erased, as happens
  with `。`. NOTES.md says that a word ends "at Chinese or Japanese punctuation". `．` is the stop
  that Japanese pairs with `，`, which does end a word.
- What happened: Bo got no text, and Ann's draft was emptied. The half-width `｡` (U+FF61) and `､`
  (U+FF64) do the same.

**3. A Greek question doesn't end a sentence.**
- Input: Bo reads sentences. Ann gives `TYPE Πού είσαι;␣`, where the mark is the Greek question mark,
  U+037E.
- Right answer: Bo gets the question, as he does with `?`. NOTES.md says that a sentence ends at a
  space after "any language's `.`, `!` or `?`".
- What happened: he got only `PARTNER typing`. It's the same with U+003B, which Greek keyboards type
  for that mark. That one is also the semicolon, so the owner may prefer to narrow the rule.

### For the owner to decide

Each of these was seen, and could hurt a user. All but the last follow README.md or NOTES.md.
- **A holder's `PEEK` looks just as if there were no draft.** With `AUTOHOLD on`, Bo's `PEEK` gets
  `SOFAR Help me!`. After a stray `TYPE x` and `BACK`, he gets `PARTNER here` and an empty `SOFAR`,
  though Ann's draft is unchanged. The ticket has no such exception. It's the open question in NOTES.md.
- **A holder can answer old words with no `CHANGED`.** "Take 10 pills" became "Take 1 pill" with no
  warning when the holder had only peeked at it, and when their client had reconnected during the
  turn. A space that's erased and retyped also uses up the turn's one `CHANGED`, and `LISTEN` doesn't
  renew it.
- **A correction waits for the pace, with no warning.** At `PACE 60`, a reader of sentences without
  the turn got the `FIX` for "Take 10 pills with water now." 30 s after it was erased.
- **A stray key silences later rings.** Once Bo's unsent `x` has rung, he can add `Help` and send it,
  and Ann, in another call, gets no further `RING`.
- **A stray key can give the turn to someone who has left.** During Bo's turn, Ann, with `AUTOHOLD on`,
  gives `TYPE x` and `BACK`, and disconnects. His `RELEASE` gives her the turn, and his next message is
  held with no time limit.
- **`BACKWORD` erases a whole phrase in scripts without spaces,** and there's no undo. It emptied
  drafts in Thai, in Khmer with U+200B between its words, and in Amharic with `፡` between them. A reader
  of words had got none of the text.
- **A title can be taken for an abbreviation.** With `DEFINE ms my sister`, `TYPE Ms. Lee␣` gives
  `My sister. Lee␣`.
- **After a kill, a saved file that has lost its last few changes still opens.** With the last tenth
  of the records cut from state.1, two accepted replies were no longer held, and only the log warned of
  it. Deeper cuts were refused, and so was that cut after a clean stop.

### What was tried, with no bug found

- 60 random calls of 1,500 steps, with both sides acting at once, in every mode, with odd Unicode,
  reconnections and two kills each. Both sides ended with the same 5,877 messages, in order.
- Full calls of 1,000 messages of about 4,096 bytes, in nine shapes and each mode. The slowest was
  flags read as keys, which took 5 s and delayed another call by 0.2 s at most.
- `BACK` on flags, joined emoji, Hangul, Thai and Indic clusters; odd and huge arguments; and commands
  sent all at once before a half-close.
- Five and a half minutes of silence in the middle of a character, a `HELLO` at 5 s a key, a silent
  stranger, and 90 s of slow typing on a full relay while newcomers kept arriving.
- A second relay on the same data, data reached through a link or replaced while in use, and each
  saved file halved, emptied or removed.
- `PEEK`, a restart, `LISTEN`, `GOT` and `RELEASE` with no room left. A limit on file size stood in for
  a full disk.

Guessing tokens from a public address, a dead link and a real power loss weren't tried.

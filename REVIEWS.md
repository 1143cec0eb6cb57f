# Reviews

## 2027-01-07, at 96e31ad

Three bugs, all seen in the built relay. `␣` stands for a space, and each case starts with new data
and a call between Ann and Bo.

### Bugs, worst first

**1. A `RING` that has to wait for a turn can be lost, so an urgent message goes unannounced.**
- Input: Ann gives `HOLD` and `CALL cy`. Bo gives `KNOCK`, and she gets `RING bo`. She gives `HOLD`,
  answers him with `CALL bo` and `LISTEN`, and goes back with `CALL cy`. Bo gives
  `TYPE Help, I fell`, `SEND` and `KNOCK`. Ann gives `RELEASE`.
- Right answer: `RING bo` after `TURN open`. She had dealt with his first ring, and both the message
  and the knock are new. NOTES.md says that `RING` waits until the turn ends. It does come if her
  second `HOLD` is moved to after her visit to Bo.
- What happened: she got only `OK` and `TURN open`. His later knocks and messages didn't ring either.
  `RING bo` came when she signed in again. It's the same when `AUTOHOLD` takes the turns.
- With just one turn: Ann gives `AUTOHOLD on` and `CALL cy`. Bo gives `TYPE x`, which rings. Ann gives
  `TYPE Hi`. Bo gives `BACK`, `TYPE Help, I fell` and `SEND`. Ann's `SEND` brings no `RING bo`.
  With `AUTOHOLD` off, that message rings.

**2. Some Japanese punctuation doesn't end a word, so `BACKWORD` erases the whole draft.**
- Input: Bo reads words. Ann gives `TYPE 痛いです．薬をください．あ`, with the full-width stop U+FF0E,
  and then `BACKWORD`.
- Right answer: Bo gets `TEXT 痛いです．` and `TEXT 薬をください．`, and only `あ` is erased, as happens
  with `。`. NOTES.md says that a word ends "at Chinese or Japanese punctuation". `．` is the stop
  that Japanese pairs with `，`, which does end a word.
- What happened: Bo got no text, and Ann's draft was emptied. The half-width `｡` (U+FF61) and `､`
  (U+FF64) do the same.

**3. A Greek question doesn't end a sentence.**
- Input: Bo reads sentences. Ann gives `TYPE Πού είσαι;␣`, where the mark is the Greek question mark,
  U+037E.
- Right answer: Bo gets the question, as he does with `?`. NOTES.md says that a sentence ends at a
  space after "any language's `.`, `!` or `?`".
- What happened: he got only `PARTNER typing`. It's the same with U+003B, which Greek keyboards type
  for that mark. That one is also the semicolon, so the owner may prefer to narrow the rule.

### For the owner to decide

Each of these was seen, and could hurt a user. All but the last follow README.md or NOTES.md.
- **A holder's `PEEK` looks just as if there were no draft.** With `AUTOHOLD on`, Bo's `PEEK` gets
  `SOFAR Help me!`. After a stray `TYPE x` and `BACK`, he gets `PARTNER here` and an empty `SOFAR`,
  though Ann's draft is unchanged. The ticket has no such exception. It's the open question in NOTES.md.
- **A holder can answer old words with no `CHANGED`.** "Take 10 pills" became "Take 1 pill" with no
  warning when the holder had only peeked at it, and when their client had reconnected during the
  turn. A space that's erased and retyped also uses up the turn's one `CHANGED`, and `LISTEN` doesn't
  renew it.
- **A correction waits for the pace, with no warning.** At `PACE 60`, a reader of sentences without
  the turn got the `FIX` for "Take 10 pills with water now." 30 s after it was erased.
- **A stray key silences later rings.** Once Bo's unsent `x` has rung, he can add `Help` and send it,
  and Ann, in another call, gets no further `RING`.
- **A stray key can give the turn to someone who has left.** During Bo's turn, Ann, with `AUTOHOLD on`,
  gives `TYPE x` and `BACK`, and disconnects. His `RELEASE` gives her the turn, and his next message is
  held with no time limit.
- **`BACKWORD` erases a whole phrase in scripts without spaces,** and there's no undo. It emptied
  drafts in Thai, in Khmer with U+200B between its words, and in Amharic with `፡` between them. A reader
  of words had got none of the text.
- **A title can be taken for an abbreviation.** With `DEFINE ms my sister`, `TYPE Ms. Lee␣` gives
  `My sister. Lee␣`.
- **After a kill, a saved file that has lost its last few changes still opens.** With the last tenth
  of the records cut from state.1, two accepted replies were no longer held, and only the log warned of
  it. Deeper cuts were refused, and so was that cut after a clean stop.

### What was tried, with no bug found

- 60 random calls of 1,500 steps, with both sides acting at once, in every mode, with odd Unicode,
  reconnections and two kills each. Both sides ended with the same 5,877 messages, in order.
- Full calls of 1,000 messages of about 4,096 bytes, in nine shapes and each mode. The slowest was
  flags read as keys, which took 5 s and delayed another call by 0.2 s at most.
- `BACK` on flags, joined emoji, Hangul, Thai and Indic clusters; odd and huge arguments; and commands
  sent all at once before a half-close.
- Five and a half minutes of silence in the middle of a character, a `HELLO` at 5 s a key, a silent
  stranger, and 90 s of slow typing on a full relay while newcomers kept arriving.
- A second relay on the same data, data reached through a link or replaced while in use, and each
  saved file halved, emptied or removed.
- `PEEK`, a restart, `LISTEN`, `GOT` and `RELEASE` with no room left. A limit on file size stood in for
  a full disk.

Guessing tokens from a public address, a dead link and a real power loss weren't tried.

## 2027-01-07, a second review, at 3803fa8

Four more bugs. The first was seen in the real `main` on a simulated disk, and the rest in the built
relay. No code has changed since the review above, so its bugs are still open.

### Bugs, worst first

**1. On a full disk, confirming messages one by one uses up the reserve, and a turn then can't end.**
- Input: Ann gives `HOLD` in her calls with both Cy and Bo. Cy sends `Help`, and Bo sends `hi` 1,000
  times. Ann and Bo each have a draft of 300 bytes in their call. The disk fills (`free_bytes = 0`, and
  `DEFINE` until it gets `BYE down`). Ann gives `RELEASE` in her call with Bo, and they both give `GOT n`
  for each message in turn. She then gives `CALL cy` and `RELEASE`.
- Right answer: `OK` for each, and then `TEXT Help`. README.md says to send `GOT` once you've kept a
  message, and NOTES.md that these commands work on a full disk, "so that held replies can be read and
  room made". It gives the reserve as about 1 MB, but all of this call's text is under 3 KB.
- What happened: after 457 messages, `GOT` got `BYE down`. So did a single `GOT 1001`, and her `RELEASE`
  in Cy's call, even five minutes later and after a restart. `Help` stayed held. With drafts of 1,000
  bytes that took 154 messages, and with 4,096 bytes only 39. With 100 bytes, all 1,000 were confirmed.

**2. When the store is full, someone with many held replies can't open their call.**
- Input: with `STET_MEMORY=256M`, Ann gives `HOLD`, and Bo sends 500 replies of 4,096 bytes. Cy sends
  such messages to other callers until she gets `BYE down`. Bo connects again and gives `CALL ann`.
- Right answer: `OK`, his 500 `HELD` lines and his `DRAFT`, by rule 10. That's within the limits, and
  `CALL` saves nothing. At the least he should get a `BYE`.
- What happened: his connection was reset with no reply, each time, so he couldn't knock or see his
  draft. It was the same after a restart, until Ann gave `RELEASE`. With `64M`, 250 replies were enough.
  It didn't happen with `1G`, or before the store filled.

**3. A short form's first capital is lost, or becomes a different letter.**
- Input: `DEFINE qt ¿qué tal?` and `TYPE Qt␣`. Also, in Turkish, `DEFINE iy iyiyim` and `TYPE İy␣`.
- Right answer: `¿Qué tal?␣` and `İyiyim␣`. NOTES.md says that "a first capital carries over".
- What happened: `¿qué tal?␣`, and `Iyiyim␣`, whose `I` is the capital of another Turkish letter, `ı`.
  `¡ayúdame!` loses its capital too. With `DEFINE ışk ışığı kapat`, `TYPE Işk␣` isn't expanded at all.

**4. A title ends a sentence if a dash, a slash, a comma or dots come straight before it.**
- Input: Bo reads sentences. Ann gives `TYPE Ask my GP—Dr. Lee.␣`.
- Right answer: one `TEXT`. NOTES.md says that "Dr." doesn't end a sentence.
- What happened: `TEXT Ask my GP—Dr.␣`, and then `TEXT Lee.␣`. It's the same with `Dear Mr./Mrs. Lee.␣`,
  `Hi,Dr. Lee.␣`, `Well...Dr. Lee said no.␣` and `Take one—e.g. red.␣`.

### For the owner to decide

Each of these was seen, and could hurt a user. None breaks a rule in README.md or NOTES.md.
- **"I have MS." never reaches a reader of sentences by itself.** `TYPE I have MS.␣` is taken for the
  title "Ms.", so it waits for the next sentence or `SEND`.
- **A capital can change a dose.** With `DEFINE mcg µg`, `TYPE 50 Mcg␣` gives `50 Μg␣`. That's a Greek
  capital mu, which looks like the M of milligrams.
- **One caller can stop everyone from sending.** With `STET_MEMORY=256M`, Cy filled the store in 16 s, by
  writing to 44 people. Di's attempt to send `Help` in another call then got `BYE down`. It still did once
  all 44 had confirmed everything, since the messages also wait for Cy's own `GOT`. A restart made a
  little room.
- **The other person can silence me by never giving `GOT`.** After 1,000 messages from Bo, all of which
  Ann had confirmed, her `SEND` got `ERR full`. Bo saw only `PARTNER typing`.
- **A holder whose token is withdrawn keeps the turn.** Ann's reply stayed held, her `KNOCK` got `OK`,
  and nothing told her that Bo was more than `away`.
- **Erased text stays in the saved files for a while.** `my PIN is 4711`, typed and then cleared, could
  be read in state.1 after a clean stop, as could a message that both had confirmed. The next start
  removed them. The store's default allows up to a day while it runs, and README.md doesn't say so.

### What was tried, with no bug found

- 30 kills and stops in the middle of a rewrite of the store's log, while eight callers typed 400,000
  keys. No accepted key was lost.
- Every code point but LF as an argument of `TYPE`. The only ones refused beyond NOTES.md's list were
  the line and paragraph separators, and 128 private ones from U+10FE80.
- Odd entries in `TOKENS`, and names that begin alike or differ only in case. `LIST` and `RING` gave away
  nothing of anyone else's. A token of 512 bytes is accepted at the start, but gets `BYE too_long`.
- Paces from 600 to 2^47 on a real clock. No message came sooner than its pace allowed.
- Floods of `PEEK`, `CALL`, empty lines and oversized expansions, which delayed another call by 0.05 s at
  most.
- 2,999 callers ringing one person, who got each ring once, and 9,000 replaced connections, after which
  the relay used 7 MB.
- `LISTEN`, `RELEASE`, `GOT`, a restart and a half-typed line with the store's memory full.

A real full disk wasn't tried, nor were the three things that the first review left. A limit on file
size is a poor stand-in for one: once the log had reached that limit, even a first `RELEASE` could get
`BYE down`, so that isn't counted here.

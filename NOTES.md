# Notes

## Rules that must always hold
1. Once everything is delivered, we both have the same text in the same order, whatever our modes.
2. My backspace removes a whole character, and never touches the other person's words.
3. If text that I was given changes, I'm told exactly what was taken back and what replaces it.
4. While I hold the turn, whether `HOLD` or my first key took it, the other person is told to wait, and
   nothing new that they write reaches me unless I give `LISTEN`. Only my `SEND` or `RELEASE` ends the
   turn, which outlasts my connection and a crash. Apart from `PARTNER away` and `here`, all that they
   can cause is `KNOCKED` and `CHANGED`, which have no text.
5. I'm never timed out while I compose, however long I take.
6. A reply that the relay accepted is never lost, even if it's held, a link drops or the relay
   crashes. That doesn't cover a saved file whose end is then cut off (README.md).
7. Text comes in the units that I chose, and no faster than my pace, except in the answer to my `PEEK`.
8. Nobody outside my call gets or changes its text, and a peek shows only the call that's open. Nobody
   else changes my settings or my abbreviations.
9. Text that I gave verbatim, or that came from an expansion, changes only when I erase it.
10. When I open a call, I'm shown each of my own held replies, and never anyone else's.
11. `LISTEN` frees just the replies that were held when I gave it, in order, and never costs me my
    turn or my draft.
12. However much the other person knocks, I get one `KNOCKED` at most until I next give `LISTEN` or
    `CALL`, or take a new turn.
13. A peek changes nothing, even if it's refused: apart from its answer, we both get the same lines as
    if I hadn't given it. So text that I've only peeked at brings no `FIX` or `CHANGED`.
14. My turn may delay a ring, but never loses one for something that's still waiting.
15. With the disk or the store full, I can still open my call, and free, read and confirm a full call's
    held replies. README.md says how far a full disk's reserve goes.

## Other rules

### Callers and connections
- Anyone with a token may call anyone else in `TOKENS`. What someone wrote still rings, and can still be
  read, after their token is withdrawn.
- A public address gets `BYE bad_token` for 30 wrong tokens, and for one more every 2 s. Beyond that
  they get `BYE try_later`. A right token still signs in, so a guesser can't lock out a neighbor. Local
  and private addresses, such as a TLS proxy's, aren't counted.
- A connection is closed after 60 s of silence before `HELLO`, or if it takes in almost none of a
  backlog of output for 60 s, or if its link is dead. With megabytes waiting, "almost none" is under
  about 360 KB a minute, even if its caller is composing.
- A new connection is welcomed only once the one it replaces has finished any command that it had
  begun. The old one's later input is ignored.

### Drafts and messages
- A message may have 4,096 bytes, a line 8,192, a short form 64 and its expansion 1,024. A caller may
  have 1,000 abbreviations. An edit that doesn't fit is refused whole.
- A call keeps up to 1,000 messages that either side has yet to confirm, and one more for the holder
  of the turn. After that `SEND` gets `ERR full`. There's no quota for each caller, so one who writes to
  everyone can fill the store.
- Text can't have control characters, including tabs, or marks that change its direction.
- Text of only spaces and invisible characters is blank, and can't be a message or an expansion.

### Words and sentences
- A word ends at a space, or at one of the Chinese and Japanese marks `。｡．！？，、､；：`. A sentence ends
  straight after `。｡．！？`, or at a space after `…` or any language's `.`, `!` or `?`, with or without
  closing quotes and brackets. `SEND` finishes both. Straight after a digit (0 to 9, or ０ to ９), `．` acts
  as `.` does, so `１．５` is never split. README.md's limits have the exceptions.
- "Mr.", "Mrs.", "Ms.", "Dr.", "Prof.", "St.", "vs.", "e.g." and "i.e." don't end a sentence, in
  upper or lower case, if they're a whole word apart from quotes and brackets.
- In text, though not between the parts of a command, a blank braille cell (U+2800) counts as a space.
- A joiner, a non-joiner or a variation selector after a space or a mark makes no difference to
  words, sentences or abbreviations.

### Abbreviations
- A short form is expanded when its word ends, and may have any language's quotes, brackets or closing
  punctuation around it. A brace isn't a bracket, and `’` at the start of a word is an apostrophe.
- `DEFINE` refuses a short form that has one of those marks at its edge, or anything in it that ends a
  word. If one was saved earlier, it can be listed and forgotten, but isn't expanded. Spaces are trimmed
  from the ends of an expansion.
- A short form's case has to match, except that a first capital carries over, to the expansion's first
  character after any opening quotes, brackets, `¿` or `¡`. If the short form was defined with that same
  first letter, it's the capital that I typed. Otherwise it's the usual capital, but `µ` (U+00B5 or
  U+03BC) stays as it is.
- After an expansion or a `VERBATIM`, the draft is settled up to the end of the text that it added,
  which leaves out any marks after an expansion. A short form is expanded only if none of it is settled.
  A backspace erases one character of an expansion, what remains is as settled as it was, and what `TYPE`
  adds next is fresh. Nothing is settled in a draft that was saved before the relay kept track of that.

### Corrections and pace
- A correction covers whole units, from the first that changed. It doesn't wait for the replacement
  to be typed.
- A piece is sent whole, and the next waits for as long as that one takes at the reader's pace, though
  the first after a `CALL` comes at once. A correction counts both its halves. Only `TEXT` and `FIX` are
  paced, but `END` and `SAID` keep their places among them.
- A reader who is behind gets the text as it now stands, and not the slips that were mended meanwhile.

### The turn
- Messages that were sent before a turn began still reach its holder. The other side's draft, its
  corrections and `PARTNER typing` wait until the turn ends, even after a `LISTEN`.
- With `AUTOHOLD on`, a draft that has been erased to nothing is empty again, so the next key asks for
  the turn. A draft of only spaces isn't empty.
- `SEND` also gives up a place as next.
- `CHANGED` comes for whatever would bring me a `FIX` but for my turn, such as an accent on the last
  letter that I was given, the end of a short form, or a change just before my turn that my pace had kept
  back. It doesn't wait for my pace, and isn't taken back if the text is restored. It doesn't come for a
  message that's free to reach me, or for an unfinished one that my `CALL` has discarded.

### Rings
- Someone rings when they come to have something waiting for me: a draft, the turn, a standing knock or
  an unconfirmed message. While any of those stands they ring again only at each sign-in, and the ring
  can't be dismissed. While I have the turn in my open call, rings wait, and when it ends I get one from
  each person who would have rung meanwhile and still has something waiting. A ring that ends and starts
  again while my connection is busy, saving one command or waiting for me to read, counts as having stood
  all along.

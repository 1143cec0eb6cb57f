# Notes

## Open questions
- Should a capital be kept off other units than `µ`? With `DEFINE mil mg`, `50 Mil` becomes `50 Mg`,
  as the rule for capitals says.

## Rules that must always hold
1. Once everything is delivered, we both have the same text in the same order, whatever our modes.
2. My backspace removes a whole character, and never touches the other person's words.
3. If text that I was given changes, I'm told exactly what was taken back and what replaces it. Text
   that I've only peeked at doesn't count as given.
4. While I hold the turn, nothing new that the other person writes reaches me unless I give `LISTEN`,
   they're told to wait, and only I can end my turn. Apart from `PARTNER away` and `here`, all that
   they can cause is `KNOCKED` and `CHANGED`, which have no text.
5. I'm never timed out while I compose, however long I take.
6. A reply that the relay accepted is never lost, even if it's held, a link drops or the relay
   crashes. That doesn't cover a saved file whose end is then cut off (README.md).
7. Text comes in the units that I chose, and no faster than my pace, except in the answer to my `PEEK`.
8. Nobody outside my call gets or changes its text, and nobody else changes my settings or my
   abbreviations.
9. Text that I gave verbatim, or that came from an expansion, changes only when I erase it.
10. When I open a call, I'm shown each of my own held replies, and never anyone else's.
11. Once my first key has taken the turn, nothing new that the other person writes reaches me until I
    give `SEND`, `RELEASE` or `LISTEN`, even across a crash.
12. `LISTEN` frees just the replies that were held when I gave it, in order, and never costs me my
    turn or my draft.
13. However much the other person knocks, I get one `KNOCKED` at most until I next give `LISTEN` or
    `CALL`, or take a new turn.
14. A peek changes nothing: apart from its answer, we both get the same lines as if I hadn't given it.
15. A peek never shows me text from any call but the one that I have open.
16. My turn may delay a ring, but never loses one for something that's still waiting.
17. With the disk or the store full, I can still open my call, and free, read and confirm a full call's
    held replies. README.md says how far a full disk's reserve goes.

## Other rules
- A call has two people, and anyone with a token may call anyone else in `TOKENS`.
- A turn outlasts its holder's connection, with no time limit. The other side can still send, and
  their replies wait.
- A sent message is final. Corrections are for the message that's being composed.
- A ring can't be dismissed. It comes at every sign-in while the other person has a draft, the turn, a
  standing knock or an unconfirmed message, even after their token is withdrawn.
- When my turn ends, I get one `RING` from each person who would have rung meanwhile, if they still
  have something waiting for me. A ring that has stood all along isn't repeated.
- With or without a turn, a ring that ends and starts again while my connection is busy, saving one
  command or waiting for me to read, counts as having stood all along.
- A knock rings as a message would. So it doesn't ring again for someone who has already rung, and it
  waits while the holder has the turn in another call that's open.
- A word ends at a space, or at Chinese or Japanese punctuation. A sentence ends at a space after `…`
  or any language's `.`, `!` or `?` but the Greek question mark, with or without closing quotes and
  brackets, or straight after `。`, `！` or `？`. `SEND` finishes both.
- `．` (U+FF0E) and `｡` (U+FF61) act as `。` does, and `､` (U+FF64) as `、` does, for words, sentences and
  abbreviations. So `DEFINE` refuses them in a short form, and one that was saved earlier is no longer
  expanded. But straight after a digit (0 to 9, or ０ to ９), `．` acts as `.` does, so `１．５` is never
  split.
- "Mr.", "Mrs.", "Ms.", "Dr.", "Prof.", "St.", "vs.", "e.g." and "i.e." don't end a sentence, in
  upper or lower case, if they're a whole word apart from quotes and brackets.
- In text, a blank braille cell (U+2800) counts wherever a space does. So `DEFINE` refuses one in a
  short form, and trims them from the ends of an expansion. It's delivered unchanged, and doesn't
  separate the parts of a command.
- A correction covers whole units, from the first that changed. It doesn't wait for the replacement
  to be typed.
- A piece is sent whole, and the next waits for as long as that one takes at the reader's pace. A
  correction counts both its halves. Only `TEXT` and `FIX` are paced, but `END` and `SAID` keep their
  places among them.
- The first piece after a `CALL` comes at once, whatever the pace.
- A reader who is behind gets the text as it now stands, and not the slips that were mended meanwhile.
- An abbreviation is expanded when its word ends, and may have any language's quotes, brackets or
  closing punctuation around it. Those can't be at its own edges, but braces can. A first capital
  carries over, and otherwise case has to match. A backspace then erases one character of the
  expansion.
- That capital goes on the expansion's first character after any opening quotes, brackets, `¿` or `¡`.
  If the short form was defined with that same first letter, it's the capital that I typed. Otherwise
  it's the usual capital, but `µ` (U+00B5 or U+03BC) stays as it is. Here too, a brace isn't a bracket,
  and `’` is an apostrophe.
- After an expansion or a `VERBATIM`, the draft is settled up to the end of the text that it added,
  which leaves out any marks after an expansion. Erasing leaves what remains as settled as it was, and
  what `TYPE` adds next is fresh. A short form is expanded only if none of it is settled. That's saved
  with the draft, and nothing is settled in a draft that was saved without it.
- Messages that were sent before a turn began still reach its holder. The other side's draft, its
  corrections, `PARTNER typing` and `RING` all wait until the turn ends. `RING` waits only while the
  holder has that call open. `LISTEN` lets through only the replies that were sent, with their
  corrections.
- A holder's `SOFAR` is empty even if the other's draft is older than the turn, and even after
  `LISTEN`. No `CHANGED` comes for text that they only peeked at before their turn.
- The other side's `SAID` for a held reply also waits, so that both get the same order.
- With `AUTOHOLD on`, a draft that has been erased to nothing is empty again, so the next key asks for
  the turn. A draft of only spaces isn't empty.
- A knock outlasts its sender's `SEND`, `RELEASE` and connection.
- `CHANGED` doesn't wait for my pace, even if the `FIX` would have. It also comes if the text changed
  just before my turn, and my pace had kept the `FIX` back until then. It doesn't come for a message
  that's free to reach me, whose `FIX` is on its way.
- A key that alters what I have causes `CHANGED`, as it would a `FIX`: an accent on the last letter
  that I was given, or the end of a short form. `CHANGED` isn't taken back if the text is restored.
- `CALL` discards the other person's unfinished message, so no `CHANGED` comes for it afterwards.
- `SEND` also gives up a place as next. A draft of only spaces and invisible characters is blank.
  It can't be sent, and an expansion can't be blank either.
- A joiner, a non-joiner or a variation selector after a space or a mark makes no difference to
  words, sentences or abbreviations.
- Text can't have control characters, including tabs, or marks that change its direction.
- A message may have 4,096 bytes, a line 8,192, an abbreviation 64 and its expansion 1,024. A caller
  may have 1,000 abbreviations. An edit that doesn't fit is refused whole.
- A call keeps up to 1,000 messages that either side has yet to confirm, and one more for the holder
  of the turn. After that `SEND` gets `ERR full`, and the draft stays. There's no quota for each
  caller, so one who writes to everyone can fill the store.
- On a full disk, `RELEASE`, `LISTEN` and `GOT` still work, for as long as the store's reserve lasts
  (README.md), so that held replies can be read and room made. Any change that can't be saved, such as
  a new knock, gets `BYE down`, so that later keys don't act on the wrong text.
- A public address gets `BYE bad_token` for 30 wrong tokens, and for one more every 2 s. Beyond that
  they get `BYE try_later`. A right token still signs in, so a guesser can't lock out a neighbor. Local
  and private addresses, such as a TLS proxy's, aren't counted.
- A connection is closed after 60 s of silence before `HELLO`, or if it takes in almost none of a
  backlog of output for 60 s, or if its link is dead. The draft and the turn are kept. With megabytes
  waiting, "almost none" is under about 360 KB a minute, even if its caller is composing.
- A new connection is welcomed only once the one it replaces has finished any command that it had
  begun. The old one's later input is ignored.
- What someone wrote can still be read after their token is withdrawn.

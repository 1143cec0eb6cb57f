# Notes

## Open questions
SPEC.md is a short brief, so these were decided here. The owner may want other answers.
- **Does a held turn outlast its holder's connection?** Here it does, with no time limit, since a
  dropped link shouldn't cost a slow typist the turn. So the other side can't take the turn from
  someone who never comes back. They can still send, and their replies wait.
- **Can a message be changed after it's sent?** Here it can't. Corrections are for the message that
  is being composed, which the reader may already have been given in part.
- **How many people are in a call?** Two, since the brief speaks of "both sides".
- **Who may call?** Anyone that the provider has given a token may call anyone else who has one.

## Rules that must always hold
1. Once everything is delivered, we both have the same text in the same order, whatever our modes.
2. My backspace removes a whole character, and never touches the other person's words.
3. If text that I was given changes, I'm told exactly what was taken back and what replaces it.
4. While I hold the turn, nothing new that the other person writes reaches me, they're told to
   wait, and only I can end my turn.
5. I'm never timed out while I compose, however long I take.
6. A reply that the relay accepted is never lost, even if it's held, a link drops or the relay
   crashes.
7. Text comes in the units that I chose, and no faster than my pace.

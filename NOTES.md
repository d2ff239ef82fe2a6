# Notes

## Open questions
SPEC.md is a brief, so these were decided here. The committee may want them otherwise.
- **Which line is refused when a `time` before a pickup disagrees with bar 1?** Here it's the next bar 1
  that's sent, and not the pickup, since a later `time` may still replace it. If none is sent, nothing is.
- **Note names are English.** Estonian scores call B "H", and B flat "B". Here `B` is always the
  note a semitone below C, and `H` is refused, with a hint if the word would do with B for each H.
  One that has no H isn't noticed, and its B is read as a natural unless the key signature flattens it.
- **What is a long high passage?** Here it's eight quarter notes' worth of singing above the comfortable
  range, with never a whole quarter note of rest or lower notes in between. Tempo isn't considered.
- **What makes a key kinder?** Here it's fewer unreachable notes, then less time in long high passages,
  and then less time outside the comfortable ranges, with all voices counting alike. So a kinder key
  may put a note out of the altos' reach to bring two into the sopranos'.
- **Should keys be suggested when a bar was skipped?** Here they are, from the other bars, though the
  skipped one may have the highest note. The alternative is to suggest none until it's been mended.
- **May a note be respelled to be easier to read?** Here it never is, since the interval has to be exact.
  A remote key can therefore give a triple sharp, or a later key with eight flats. At the extremes, a
  reply has what a member couldn't send, such as `A####9`, `B-1` or the key `Bbb`.

## Rules that must always hold
1. Every note moves by exactly the interval that I asked for.
2. No note or rest is added, lost or reordered, and each keeps its rhythm and its lyric.
3. Every returned bar reads correctly from the last key line before it and its own earlier notes.
4. Every note outside a voice's outer range is marked, and no other note is.
5. I'm told about every bar that is too short or too long.
6. A suggested key really is kinder, and never has more unreachable notes than the one I asked for.
7. Nobody else's piece affects mine.
8. Every voice's bar of a given number is read in the same key and time, in whatever order I send them.
9. Both ends of a tie that's sent back have the same sound, unless a skipped bar lies between.

## Other rules
- The returned accidentals are worked out afresh. A member's own reminders are dropped, and none is
  added after a barline. One is added where an accidental in another octave could mislead.
- A tie may join two spellings of one pitch. One that's left open at `end` or before a skipped bar is ignored.
  One before a bar with no notes or rests goes on to the bar after.
- A skipped bar keeps its number. It adds nothing to the summary's strain or the suggestions, and it
  doesn't end a high passage.
- Each written note counts toward `unreachable`, even if it's tied to the one before.
- A voice's name can't begin with `#` or a byte order mark, since its bars wouldn't reach it.
- Voices needn't have as many bars as each other. The summary gives each one's number.
- Toward the 10,000 changes, a bar counts once if its signature or length differs from the bar before's.
  The first is compared with the key in `transpose`, and bar 1 with 4/4.
- A new name for the same signature or length, such as Em after G, isn't a change. Key lines and errors
  use it from that bar on, but after 10,000 such bars they keep to the name before.
- Of equally kind keys, the nearest to the requested one is suggested first, and then the lower.
- A suggested key has at most seven signs. If it has two such spellings, it gets the one that's easier
  over all of the piece's keys, or flats if that's a tie. The written key and its octaves keep their spelling.
  A `key` that's replaced before a bar isn't one of the piece's keys, but any after the last bar is.
- A requested key with more than seven signs, such as D#, is given as it was asked for.
- A length's number has to divide 40,320, so 11 and 13 are refused. A bar has at most 999 beats.
- A line with a control character or a change of text direction is refused, unless it's a comment.
- A line with a line break inside it, such as a CR by itself, is refused even if it's a comment.
- A byte order mark is ignored, and lines may end with CR LF. The last needs no ending if the client
  then closes its sending side. Otherwise, a line that stays unfinished for a minute gets an error.
- A client that stops sending before `end` gets an error and no summary.

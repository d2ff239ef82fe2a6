# Notes

## Rules that must always hold
1. Every note, and every pitch of a chord, moves by exactly the interval that I asked for.
2. No note, rest or pitch of a chord is added, lost or reordered, and each keeps its rhythm and its lyric.
3. Every returned bar reads correctly from the last key line before it and its own earlier notes.
4. A pitch is marked exactly when it's outside the outer range of someone who sings it.
5. I'm told about every bar that is too short or too long.
6. A suggested key really is kinder, and never has more unreachable notes than the one I asked for.
7. Nobody else's piece affects mine.
8. Every voice's bar of a given number is read in the same key and time, in whatever order I send them.
9. Every tied pitch that's sent back has its sound in the next note or chord, unless a skipped bar lies
   between.
10. Chords and halves change nothing in the replies to a piece that has neither.
11. Bars that I give with `rest` are never short or long, and the bars after them have the numbers that the
    score gives them.
12. `rest` changes nothing in the replies to a piece that doesn't use it.
13. No lyric that comes back has a `~`, a `+` or a `/`, and I'm told of every bar that had one.

## Other rules
- Note names are English, where Estonian scores call B "H", and B flat "B". `B` is always the note a
  semitone below C, unless a sign or the key alters it. `H` is refused, with a hint if the word would
  do with B for each H. An Estonian part that has no H isn't noticed. The hint goes by the word alone, so
  it's given even if the bar would then be skipped for a tie, or for one sound twice in a chord.
- A chord's highest and lowest pitches, and whether two sound alike, are found after the key, the bar's
  signs and any ties have been applied.
- The hint for a lyric with a `~`, a `+` or a `/` is the first of these that fits: `the ~ goes before the =`
  if it has neither `+` nor `/`, `it has a no-break or other unusual space` if it does have such a space, and
  `a lyric can't have + or /`. If the word has another mistake too, the lyric's hint is the one that's given.
- A half's comfortable range needn't lie within its voice's, and the halves' ranges needn't overlap. So one
  note can make a bar both `too-high` and `too-low`.
- A long high passage is counted in quarter notes, whatever the tempo. Rests and lower notes both
  count as a break.
- All voices count alike toward a kinder key, so one may put a note out of the altos' reach to bring
  two into the sopranos'.
- A note is never respelled to be easier to read, since the interval has to be exact. A remote key can
  therefore give a triple sharp, or a later key with eight flats. At the extremes, a reply has what a
  member couldn't send, such as `A####9`, `B-1` or the key `Bbb`.
- The returned accidentals are worked out afresh. A member's own reminders are dropped, and none is
  added after a barline. One is added where an accidental in another octave could mislead, or where a tie
  would carry another pitch to that letter and octave, as from `F#4/1~` to `Gb4+Fn4/1`.
- A tie may join two spellings of one pitch. One that's left open at `end` or before a skipped bar is ignored.
  One before a bar with no notes or rests goes on to the bar after.
- A skipped bar keeps its number. It adds nothing to the summary's strain, and it doesn't end a high
  passage. Keys are still suggested from the other bars, though it may have the highest note.
- A bar of `rest` that's skipped for a tie is still a break in a high passage, since its length is known.
- A `rest` that lasts less than a quarter note doesn't end a high passage by itself.
- Each written pitch counts toward `unreachable`, even if it's tied to the one before.
- A voice's name can't begin with `#` or a byte order mark, since its bars wouldn't reach it.
- Voices needn't have as many bars as each other. The summary gives each one's number.
- When a `time` before a pickup disagrees with bar 1, the next bar 1 that's sent is refused, and not the
  pickup, since a later `time` may still replace it. If none is sent, nothing is. A `rest` that goes on
  past the pickup sends bar 1 too.
- Toward the 10,000 changes, a bar counts once if its signature or length differs from the bar before's.
  The first is compared with the key in `transpose`, and bar 1 with 4/4.
- A new name for the same signature or length, such as Em after G, isn't a change. Key lines and errors
  use it from that bar on, but after 10,000 such bars they keep to the name before.
- Of equally kind keys, the nearest to the requested one is suggested first, and then the lower.
- A suggested key has at most seven signs. If it has two such spellings, it gets the one that's easier
  over all of the piece's keys, or flats if that's a tie. The written key and its octaves keep their spelling.
  A `key` that's replaced before a bar isn't one of the piece's keys, but any after the last bar is.
- A requested key with more than seven signs, such as D#, is given as it was asked for.
- A length's number has to divide 40,320, so 11 and 13 are refused. A bar has at most 999 beats.
- A line with a control character or a change of text direction is refused, unless it's a comment.
- A line with a line break inside it, such as a CR by itself, is refused even if it's a comment.
- A zero-width space isn't in Zs, so a line with one isn't blank. A blank line has the same 4096 bytes as any
  other, counted as they were sent.
- A byte order mark is ignored, and lines may end with CR LF. The last needs no ending if the client
  then closes its sending side. Otherwise, a minute of silence within a line gets an error.
- A client that stops sending before `end` gets an error and no summary.

# Notes

## Rules that must always hold
"I" is the member who sends a piece. Comments in src/ cite these rules by number.

1. Every note, and every pitch of a chord, moves by exactly the interval that I asked for.
2. No note, rest or pitch of a chord is added, lost or reordered, and each keeps its rhythm and its lyric.
3. Every returned bar reads correctly from the last key line before it and its own earlier notes.
4. A pitch is marked exactly when it's outside the outer range of someone who sings it.
5. I'm told about every bar that is too short or too long.
6. A suggested key really is kinder, and never has more unreachable notes than the one I asked for.
7. Nobody else's piece affects mine.
8. Every voice's bar of a given number is read in the same key and time, in whatever order I send them.
9. Every tied pitch that's sent back has its sound in the next note or chord, unless a skipped bar or `end`
   comes first.
10. Bars that I give with `rest` are never short or long, and the bars after them have the numbers that the
    score gives them.
11. No lyric that comes back has a `~`, a `+` or a `/`, and I'm told of every bar that had one.

## Other rules
These are the ones that neither SPEC.md nor README.md gives.

### Lines
- A byte order mark is ignored, and lines may end with CR LF. The last needs no ending if the client
  then closes its sending side. Otherwise, a minute of silence within a line gets an error.
- Every line, even a comment or a blank one, is refused if it isn't UTF-8 or is over 4096 bytes as it was sent.
  A comment may have a control character or a change of text direction, and a command may not. Neither may
  have a line break inside it, such as a CR by itself. A zero-width space isn't in Zs, so a line with one
  isn't blank.
- A client that stops sending before `end` gets an error and no summary.

### Voices and notes
- A voice's name can't begin with `#` or a byte order mark, since its bars wouldn't reach it.
- Voices needn't have as many bars as each other. The summary gives each one's number.
- A half's comfortable range needn't lie within its voice's, and the halves' ranges needn't overlap. So one
  note can make a bar both `too-high` and `too-low`.
- Note names are English, where Estonian scores call B "H", and B flat "B". `B` is always the note a
  semitone below C, unless a sign or the key alters it. So an Estonian part that has no H isn't noticed.
- A length's number has to divide 40,320, so 11 and 13 are refused. A bar has at most 999 beats.
- A chord's highest and lowest pitches, and whether two sound alike, are found after the key, the bar's
  signs and any ties have been applied.
- A tie may join two spellings of one pitch. One that's left open at `end` or before a skipped bar is ignored.
  One before a bar with no notes or rests goes on to the bar after.
- A note is never respelled to be easier to read, since the interval has to be exact. A remote key can
  therefore give a triple sharp, or a later key with eight flats. At the extremes, a reply has what a
  member couldn't send, such as `A####9`, `B-1` or the key `Bbb`.
- The returned accidentals are worked out afresh. A member's own reminders are dropped, and none is
  added after a barline. One is added where an accidental in another octave could mislead, or where a tie
  would carry another pitch to that letter and octave, as from `F#4/1~` to `Gb4+Fn4/1`.

### Mistakes
- A skipped bar keeps its number, and gets one reason. That's its first word that isn't a note or a rest, if it
  has one. Otherwise it's the first note, chord or rest that has one sound twice or that a tie doesn't reach,
  and the sound comes before the tie.
- A word that can't be read gets the first of these hints that fits, if any does. The first three are only for
  a word of a bar. A hint goes by the word alone, so the bar may still be skipped once the word is mended.
  1. If its lyric has a `+` or a `/`: `it has a no-break or other unusual space` if the lyric does, and otherwise
     `a lyric can't have + or /`.
  2. If its lyric has a `~`: `the ~ goes before the =`.
  3. If its pitches can be read, but can't be one chord: `a chord has up to four pitches, and no two with the
     same letter and octave`.
  4. If it would do with B for each H: `write B for H, and Bb for B`.
  5. If it has an unusual space anywhere: `it has a no-break or other unusual space`.

### Changes of key and time
- When a `time` before a pickup disagrees with bar 1, the next bar 1 that's sent is refused, and not the
  pickup, since a later `time` may still replace it. If none is sent, nothing is. A `rest` that goes on
  past the pickup sends bar 1 too.
- Toward the 10,000 changes, a bar counts once if its signature or length differs from the bar before's.
  The first is compared with the key in `transpose`, and bar 1 with 4/4. A new name for the same signature or
  length, such as Em after G, isn't a change. Key lines and errors use it from that bar on, but after 10,000
  such bars they keep to the name before.

### Strain and suggestions
- A long high passage is counted in quarter notes, whatever the tempo. Lower notes, rests and bars of `rest`
  all count toward a break by their length, so a `rest` of under a quarter note doesn't end a passage by itself.
  A bar with no notes or rests counts for nothing, and so does a skipped bar, unless it's a bar of `rest`
  that was skipped for a tie, whose length is known.
- Each written pitch counts toward `unreachable`, even if it's tied to the one before.
- Of equally kind keys, the nearest to the requested one is suggested first, and then the lower.
- A suggested key has at most seven signs. If it has two such spellings, it gets the one that's easier
  over all of the piece's keys, or flats if that's a tie. A `key` that's replaced before a bar isn't one of the
  piece's keys, but any after the last bar is. The written key and its octaves keep their spelling, and so does
  the requested key, even one with more than seven signs, such as D#.

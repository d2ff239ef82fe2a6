# Notes

## Open questions
SPEC.md is a brief, so these were decided here. The committee may want them otherwise.
- **Note names are English.** Estonian scores call B "H", and B flat "B". Here `B` is always the
  note a semitone below C, and `H` is refused with a hint, so that a part in the other system is noticed.
- **What is a long high passage?** Here it's eight quarter notes' worth of singing above the comfortable
  range, with never a whole quarter note of rest or lower notes in between. Tempo isn't considered.
- **What makes a key kinder?** Here it's fewer unreachable notes, then less time in long high passages,
  and then less time outside the comfortable ranges, with all voices counting alike.
- **May a note be respelled to be easier to read?** Here it never is, since the interval has to be exact.
  A remote key can therefore give a triple sharp, or a later key with eight flats.
- **Does a tie carry an accidental over the barline?** In print it does. Here only the key and the bar
  count, as SPEC.md says, so the sign has to be repeated. A tie between different pitches is refused.

## Rules that must always hold
1. Every note moves by exactly the interval that I asked for.
2. No note or rest is added, lost or reordered, and each keeps its rhythm and its lyric.
3. Every accidental reads correctly, given the key and the earlier notes in the bar.
4. Every note outside a voice's outer range is marked, and no other note is.
5. I'm told about every bar that is too short or too long.
6. A suggested key really is kinder, and never has more unreachable notes than the one I asked for.
7. Nobody else's piece affects mine.

// What NOTES.md's rules say about a bar that's sent back, as terms for claims. None of this runs.
import ./key { Key }
import ./notation { Note, note_text }
import ./part { Mark }
import ./pitch { Interval, Pitch, Tone }
import ./range { Fit, VoiceRanges, fit_of, is_out_of_reach }
import ./rhythm { Ticks }
import ./spelling { Context, as_printed, sound_of, sung, tied_step }
import ./strain { Sound }

// Rules 1 to 4. `words` are the text of `notes`, moved by `interval` and written for `new_key`.
// Those that someone then can't reach have a "!", and no others do.
pub spec fn is_sent_back(
  words: [Text],
  context: Context,
  notes: [Note],
  interval: Interval,
  new_key: Key,
  ranges: VoiceRanges,
) -> Bool {
  words.size == notes.size and any moved: List<Note> {
    moved.size == notes.size and every at in 0..notes.size {
      is_moved(context, notes, interval, new_key, moved, at)
        and is_word_for(words[at], moved[at], sound_after(context, notes, interval, at), ranges)
    }
  }
}

// The semitone that the note at `at` should have after the move, or none if it's a rest.
pub spec fn sound_after(context: Context, notes: [Note], interval: Interval, at: Int) -> Int? {
  (try as_printed(context, notes, at)) + interval.semitones
}

// Only the note's head has changed. It's moved on the staff, and as any singer would read it.
spec fn is_moved(
  context: Context,
  notes: [Note],
  interval: Interval,
  new_key: Key,
  moved: [Note],
  at: Int,
) -> Bool {
  note = notes.get(at) else return false
  new_note = moved.get(at) else return false
  if new_note != (Note { ..note, head: new_note.head }) { return false }
  head = note.head else return new_note.head is none
  new_note.head?.step == head.step + interval.steps
    and sung(:by_the_book, new_key, moved, at) == sound_after(context, notes, interval, at)
    and sung(:across_octaves, new_key, moved, at) == sound_after(context, notes, interval, at)
}

spec fn fit_alone(ranges: VoiceRanges, semitone: Int) -> Fit {
  c0 = Tone { step: 0, semitone: 0 }
  fit_of(ranges, [c0], c0, semitone)
}

spec fn is_word_for(word: [u8], note: Note, sound: Int?, ranges: VoiceRanges) -> Bool {
  is_outside = sound is some(semitone) and is_out_of_reach(fit_alone(ranges, semitone))
  if is_outside { word == "!" + note_text(note) } else { word == note_text(note) }
}

// Rule 4, for the bar as a whole.
pub spec fn has_range_marks(
  marks: [Mark],
  context: Context,
  notes: [Note],
  interval: Interval,
  ranges: VoiceRanges,
) -> Bool {
  is_too_high = any at in 0..notes.size {
    sound_after(context, notes, interval, at) is some(semitone)
      and fit_alone(ranges, semitone).is_too_high
  }

  is_too_low = any at in 0..notes.size {
    sound_after(context, notes, interval, at) is some(semitone)
      and fit_alone(ranges, semitone).is_too_low
  }

  marks.has(:too_high) == is_too_high and marks.has(:too_low) == is_too_low
}

// Rule 5. `marks` say that the bar is short or long exactly when it is, and by how much.
pub spec fn tells_length(marks: [Mark], notes: [Note], proper: Ticks) -> Bool {
  total = notes.sum(note => note.rhythm.ticks())
  every amount: Ticks {
    marks.has(:short(amount)) == (amount > 0 and total + amount == proper)
      and marks.has(:long(amount)) == (amount > 0 and total - amount == proper)
  }
}

// Every tie that ends in this bar reaches a note of the same sound.
pub spec fn ties_hold(context: Context, notes: [Note]) -> Bool {
  every at in 0..notes.size {
    if tied_into(context, notes, at) is some(semitone) {
      as_printed(context, notes, at) == semitone
    }
  }
}

// The sound that's tied to the note at `at`, if one is.
pub spec fn tied_into(context: Context, notes: [Note], at: Int) -> Int? {
  previous = notes.get(at - 1) else return sound_of(context.tie)
  if previous.is_tied { as_printed(context, notes, at - 1) } else { none }
}

// Whether `tie` is the note that the bar leaves tied over the next barline, or none if there's
// none.
pub spec fn leaves_tied(context: Context, notes: [Note], tie: Pitch?) -> Bool {
  sound_of(tie) == tied_into(context, notes, notes.size)
    and tie?.step == tied_step(context, notes, notes.size)
}

// For rule 6. `after` is `before`, and then each of the bar's notes and rests at its full length.
pub spec fn are_added(before: [Sound], context: Context, notes: [Note], after: [Sound]) -> Bool {
  after.size == before.size + notes.size
    and before.is_prefix_of(after)
    and every at, note in notes {
      after[before.size + at].chord.size <= 1
        and after[before.size + at].chord.first()?.semitone == as_printed(context, notes, at)
        and after[before.size + at].length == note.rhythm.ticks()
    }
}

// What NOTES.md's rules say about a bar that's sent back, as terms for claims. None of this runs.
import ./key { Key }
import ./notation { Note }
import ./part { Mark }
import ./pitch { Chord, Interval, Tone }
import ./range { VoiceRanges, are_leeways, fit_of, marked_word }
import ./rhythm { Ticks }
import ./spelling { Context, are_moved, chord_before }
import ./strain { Sound }

// Rules 1 to 4. `words` are the text of `notes`, which mean `chords`, moved by `interval` and
// written for `new_key`. The pitches that someone then can't reach have a "!", and no others do.
pub spec fn is_sent_back(
  words: [Text],
  context: Context,
  notes: [Note],
  chords: [Chord],
  interval: Interval,
  new_key: Key,
  ranges: VoiceRanges,
) -> Bool {
  any moved: List<Note> {
    words.size == moved.size == chords.size
      and are_moved(context, notes, chords, interval, new_key, moved)
      and every at, word in words {
        word == marked_word(moved[at], chords[at], ranges, interval.semitones)
      }
  }
}

// Rule 4, for the bar as a whole.
pub spec fn has_range_marks(
  marks: [Mark],
  chords: [Chord],
  ranges: VoiceRanges,
  shift: Int,
) -> Bool {
  is_too_high = any chord in chords {
    any tone in chord { fit_of(ranges, chord, tone, shift).is_too_high }
  }

  is_too_low = any chord in chords {
    any tone in chord { fit_of(ranges, chord, tone, shift).is_too_low }
  }

  marks.has(:too_high) == is_too_high and marks.has(:too_low) == is_too_low
}

// Rule 5. `marks` say that the bar is short or long exactly when it is, and by how much.
pub spec fn tells_length(marks: [Mark], notes: [Note], proper: Ticks) -> Bool {
  total = notes.sum(note => note.rhythm.ticks())
  every amount: Ticks {
    marks.has(:short(amount)) == (amount > 0 and total + amount == proper)
      and marks.has(:long(amount)) == (amount > 0 and total - amount == proper)
  }
}

// Rule 9. Every tied pitch of `before` has its sound somewhere in `chord`.
pub spec fn ties_reach(before: [Tone], chord: [Tone]) -> Bool {
  every from in before {
    if from.is_tied {
      any to in chord { to.semitone == from.semitone }
    }
  }
}

pub spec fn sounds_differ(chord: [Tone]) -> Bool {
  every line, tone in chord {
    every earlier in 0..line { chord[earlier].semitone != tone.semitone }
  }
}

// Every tie that ends in this bar reaches its sound, and no chord has a sound twice.
pub spec fn can_be_sung(context: Context, chords: [Chord]) -> Bool {
  every at, chord in chords {
    ties_reach(chord_before(context, chords, at), chord) and sounds_differ(chord)
  }
}

// For rule 6. `after` is `before`, and then each of the bar's notes, chords and rests at its full
// length.
pub spec fn are_added(
  before: [Sound],
  notes: [Note],
  chords: [Chord],
  ranges: VoiceRanges,
  after: [Sound],
) -> Bool {
  chords.size == notes.size
    and after.size == before.size + notes.size
    and before.is_prefix_of(after)
    and every at, note in notes {
      are_leeways(after[before.size + at].pitches, ranges, chords[at])
        and after[before.size + at].length == note.rhythm.ticks()
    }
}

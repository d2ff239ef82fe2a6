// What a voice can sing, and the marks on the notes that it can't.
import ./key { Key }
import ./notation { Note, note_text }
import ./pitch { Pitch }
import ./spelling { sung }

// The ends are in semitones above C0, and are part of the range.
pub data Range { lowest: Int, highest: Int }

pub data Ranges { comfortable: Range, outer: Range }
  where outer.lowest <= comfortable.lowest <= comfortable.highest <= outer.highest

// Reads a range such as "Bb3-F#5". No key signature applies to it.
pub fn parse_range(word: Str) -> Range? {
  (first, second) = word.cut('-')
  lowest = try parse_semitone(first)
  highest = try parse_semitone(try second)
  if lowest <= highest { Range { lowest, highest } } else { none }
}

fn parse_semitone(word: Str) -> Int? {
  head = try notation.parse_head(word)
  Pitch { step: head.step, alteration: head.accidental else 0 }.semitone()
}

pub fn Range.has(self, semitone: Int) -> Bool { @lowest <= semitone <= @highest }

pub fn Range.covers(self, inner: Range) -> Bool { @has(inner.lowest) and @has(inner.highest) }

// Returns the bar's notes as they're sent, with a "!" before each one that's outside `outer`.
pub fn mark_unreachable(key: Key, bar: [Note], outer: Range) -> List<Text> {
  claim result.size == bar.size
  claim every at in 0..bar.size {
    if sung(:by_the_book, key, bar, at) is some(semitone)
        and (semitone < outer.lowest or semitone > outer.highest) {
      result[at] == "!" + note_text(bar[at])
    } else {
      result[at] == note_text(bar[at])
    }
  }

  pitches = spelling.read_pitches(key, bar)
  List.filled_by(bar.size, at => {
    is_unreachable = pitches[at] is some(pitch) and not outer.has(pitch.semitone())
    if is_unreachable { "!" + bar[at].written() } else { bar[at].written() }
  })
}

// One voice's part, which arrives a bar at a time.
import ./key { Key }
import ./notation { Note }
import ./pitch { Interval }
import ./range { Ranges }
import ./spelling

pub type Part { ranges: Ranges, pub readonly bar_number: Int = 0 }

pub type Mark = too_high | too_low

// A transposed bar. Each word is a note or a rest.
pub data Bar { words: List<Text>, marks: List<Mark> }

pub fn Part.new(ranges: Ranges) -> Part { Part { ranges } }

// Transposes and marks the next bar, which is written in `key`.
pub fn Part.add_bar(edit self, key: Key, notes: [Note], interval: Interval) -> Bar {
  @bar_number += 1
  semitones = spelling.read_pitches(key, notes).filter_map(pitch => pitch?.semitone())

  var marks = List<Mark>()
  outer = @ranges.outer
  if semitones.any(each => each + interval.semitones > outer.highest) { marks.push(:too_high) }
  if semitones.any(each => each + interval.semitones < outer.lowest) { marks.push(:too_low) }

  moved = spelling.transpose(key, notes, interval)
  Bar { words: range.mark_unreachable(key.moved(interval), moved, outer), marks }
}

// Counts a bar that couldn't be read, so that the later ones keep their numbers in the score.
pub fn Part.skip_bar(edit self) { @bar_number += 1 }

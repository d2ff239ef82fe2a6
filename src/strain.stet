// How hard a part is on a voice, measured as its notes go by.
import ./range { Ranges }
import ./rhythm { Ticks, whole_note }

// A passage is long once it has this much singing above the comfortable range.
const long_passage = 2 * whole_note

// It ends after this much rest or lower singing in a row. A shorter dip doesn't relieve the voice.
const enough_relief = whole_note / 4

// A note, or a rest if `semitone` is none.
pub data Sound { semitone: Int?, length: Ticks, bar_number: Int }

type Passage { first_bar: Int, high: Ticks = 0, relief: Ticks = 0 }

// Follows one part, as it would be sung when moved by `shift` semitones.
pub type Gauge { ranges: Ranges, shift: Int, passage: Passage? = none }

pub fn Gauge.new(ranges: Ranges, shift: Int) -> Gauge { Gauge { ranges, shift } }

// If the sound is a high note of a passage that's now long, returns the bar where that began.
pub fn Gauge.add(edit self, sound: Sound) -> Int? {
  is_high = sound.semitone is some(written) and written + @shift > @ranges.comfortable.highest
  if is_high { return @extend_passage(sound) }
  @relieve(sound.length)
  none
}

fn Gauge.extend_passage(edit self, sound: Sound) -> Int? {
  before = @passage else Passage { first_bar: sound.bar_number }
  high = before.high + sound.length
  @passage = Passage { first_bar: before.first_bar, high }
  if high >= long_passage { before.first_bar } else { none }
}

fn Gauge.relieve(edit self, length: Ticks) {
  edit passage = @passage else return
  passage.relief += length
  if passage.relief >= enough_relief { @passage = none }
}

// How hard a part is on a voice, measured as its notes go by.
import ./range { Ranges }
import ./rhythm { Ticks, whole_note }

// A passage is long once it has this much singing above the comfortable range.
const long_passage = 2 * whole_note

// It ends after this much rest or lower singing in a row. A shorter dip doesn't relieve the voice.
const enough_relief = whole_note / 4

// A note, or a rest if `semitone` is none.
pub data Sound { semitone: Int?, length: Ticks, bar_number: Int }

pub data Strain {
  unreachable: Size = 0,     // how many notes are outside the outer range
  long_high: Ticks = 0,      // how long the high notes of long passages last
  uncomfortable: Ticks = 0,  // how long the notes outside the comfortable range last
}

pub fn Strain.add(edit self, other: Strain) {
  @unreachable += other.unreachable
  @long_high += other.long_high
  @uncomfortable += other.uncomfortable
}

type Passage { first_bar: Int, high: Ticks = 0, relief: Ticks = 0 }

// Follows one part, as it would be sung when moved by `shift` semitones.
pub type Gauge {
  ranges: Ranges,
  shift: Int,
  passage: Passage? = none,
  pub readonly strain: Strain = Strain {},
}

pub fn Gauge.new(ranges: Ranges, shift: Int) -> Gauge { Gauge { ranges, shift } }

// If the sound is a high note of a passage that's now long, returns the bar where that began.
pub fn Gauge.add(edit self, sound: Sound) -> Int? {
  if sound.semitone is some(written) {
    semitone = written + @shift
    if not @ranges.outer.has(semitone) { @strain.unreachable += 1 }
    if not @ranges.comfortable.has(semitone) { @strain.uncomfortable += sound.length }
    if semitone > @ranges.comfortable.highest { return @extend_passage(sound) }
  }

  @relieve(sound.length)
  none
}

fn Gauge.extend_passage(edit self, sound: Sound) -> Int? {
  before = @passage else Passage { first_bar: sound.bar_number }
  high = before.high + sound.length
  @passage = Passage { first_bar: before.first_bar, high }
  if high < long_passage { return none }

  // The note that makes a passage long brings the earlier ones into the count.
  @strain.long_high += if before.high < long_passage { high } else { sound.length }
  before.first_bar
}

fn Gauge.relieve(edit self, length: Ticks) {
  edit passage = @passage else return
  passage.relief += length
  if passage.relief >= enough_relief { @passage = none }
}

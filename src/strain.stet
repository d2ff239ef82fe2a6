// How hard a part is on a voice, measured as its notes go by.
import ./range { Range, Ranges }
import ./rhythm { Ticks, whole_note }

// A passage is long once it has this much singing above the comfortable range.
const long_passage = 2 * whole_note

// It ends after this much rest or lower singing in a row. A shorter dip doesn't relieve the voice.
const enough_relief = whole_note / 4

// A note, or a rest if `semitone` is none.
pub data Sound { semitone: Int?, length: Ticks, bar_number: Int }

pub data Strain {
  unreachable: Size = 0,     // how many notes are outside the outer range
  long_high: Ticks = 0,      // how long the high notes of long passages last
  uncomfortable: Ticks = 0,  // how long the notes outside the comfortable range last
}

pub fn Strain.add(edit self, other: Strain) {
  @unreachable += other.unreachable
  @long_high += other.long_high
  @uncomfortable += other.uncomfortable
}

// The strain of singing `sounds` moved by `shift`, in the order of Strain's fields.
pub spec fn strain_of(sounds: [Sound], ranges: Ranges, shift: Int) -> (Int, Int, Int) {
  top = ranges.comfortable.highest - shift
  (
    sounds.count(sound => is_outside(sound, ranges.outer, shift)),
    ended_passages(sounds, top) + if_long(open_passage(sounds, top)),
    sounds.sum(sound => if is_outside(sound, ranges.comfortable, shift) {
      sound.length
    } else {
      0
    }),
  )
}

pub spec fn Strain.amounts(self) -> (Int, Int, Int) { (@unreachable, @long_high, @uncomfortable) }

spec fn is_outside(sound: Sound, range: Range, shift: Int) -> Bool {
  sound.semitone is some(written) and not (range.lowest <= written + shift <= range.highest)
}

spec fn is_high(sound: Sound, top: Int) -> Bool {
  sound.semitone is some(written) and written > top
}

// The time since the last note above `top`.
spec fn relief_after(sounds: [Sound], top: Int) -> Int {
  last = sounds.last() else return 0
  if is_high(last, top) { 0 } else { relief_after(sounds[..sounds.size - 1], top) + last.length }
}

// The time above `top` since the last break of a quarter note.
spec fn open_passage(sounds: [Sound], top: Int) -> Int {
  last = sounds.last() else return 0
  if 4 * relief_after(sounds, top) >= whole_note { return 0 }
  open_passage(sounds[..sounds.size - 1], top) + if is_high(last, top) { last.length } else { 0 }
}

// The time above `top` in the long passages that such a break has ended.
spec fn ended_passages(sounds: [Sound], top: Int) -> Int {
  if sounds.is_empty() { return 0 }
  earlier = sounds[..sounds.size - 1]
  is_break = 4 * relief_after(sounds, top) >= whole_note
  ended_passages(earlier, top) + if is_break { if_long(open_passage(earlier, top)) } else { 0 }
}

// It takes eight quarter notes.
spec fn if_long(time: Int) -> Int {
  if 4 * time >= 8 * whole_note { time } else { 0 }
}

type Passage { first_bar: Int, high: Ticks = 0, relief: Ticks = 0 }

// Follows one part, as it would be sung when moved by `shift` semitones.
pub type Gauge {
  pub readonly ranges: Ranges,
  pub readonly shift: Int,
  passage: Passage? = none,
  pub readonly strain: Strain = Strain {},
  pub readonly sounds: ProofOnly<List<Sound>> = proof_only([]),
}
  // The running totals are what the whole part would give.
  claim @strain.amounts() == strain_of(@sounds, @ranges, @shift)
  claim is_open(@passage, @sounds, @ranges.comfortable.highest - @shift)

spec fn is_open(passage: Passage?, sounds: [Sound], top: Int) -> Bool {
  Passage { high, relief, .. } = passage else return open_passage(sounds, top) == 0
  high == open_passage(sounds, top) and relief == relief_after(sounds, top)
}

pub fn Gauge.new(ranges: Ranges, shift: Int) -> Gauge { Gauge { ranges, shift } }

// If the sound is a high note of a passage that's now long, returns the bar where that began.
pub fn Gauge.add(edit self, sound: Sound) -> Int? {
  proved require sound.length >= 0
  claim @sounds == old @sounds + [sound] and @ranges == old @ranges and @shift == old @shift

  @sounds = proof_only(@sounds + [sound])
  if sound.semitone is some(written) {
    semitone = written + @shift
    if not @ranges.outer.has(semitone) { @strain.unreachable += 1 }
    if not @ranges.comfortable.has(semitone) { @strain.uncomfortable += sound.length }
    if semitone > @ranges.comfortable.highest {
      return extend_passage(edit @passage, edit @strain, sound)
    }
  }

  relieve(edit @passage, sound.length)
  none
}

fn extend_passage(edit passage: Passage?, edit strain: Strain, sound: Sound) -> Int? {
  before = passage else Passage { first_bar: sound.bar_number }
  high = before.high + sound.length
  passage = Passage { first_bar: before.first_bar, high }
  if high < long_passage { return none }

  // The note that makes a passage long brings the earlier ones into the count.
  strain.long_high += if before.high < long_passage { high } else { sound.length }
  before.first_bar
}

fn relieve(edit passage: Passage?, length: Ticks) {
  edit open = passage else return
  open.relief += length
  if open.relief >= enough_relief { passage = none }
}

// How hard a part is on a voice, measured as its notes go by.
import ./range { Leeway, is_out_of_reach }
import ./rhythm { Ticks, whole_note }

// A passage is long once it has this much singing above the comfortable range.
const long_passage = 2 * whole_note

// It ends after this much rest or lower singing in a row. A shorter dip doesn't relieve the voice.
const enough_relief = whole_note / 4

// A note, a chord or a rest.
pub data Sound { pitches: List<Leeway>, length: Ticks, bar_number: Int }

pub data Strain {
  unreachable: Size = 0,     // how many pitches are outside the outer range
  long_high: Ticks = 0,      // how long the high notes of long passages last
  uncomfortable: Ticks = 0,  // how long the notes outside the comfortable range last
}

pub fn Strain.add(edit self, other: Strain) {
  @unreachable += other.unreachable
  @long_high += other.long_high
  @uncomfortable += other.uncomfortable
}

// The strain of singing `sounds` moved by `shift`, in the order of Strain's fields.
pub spec fn strain_of(sounds: [Sound], shift: Int) -> (Int, Int, Int) {
  (
    sounds.sum(sound => unreachable_in(sound, shift)),
    ended_passages(sounds, shift) + if_long(open_passage(sounds, shift)),
    sounds.sum(sound => if is_uncomfortable(sound, shift) { sound.length } else { 0 }),
  )
}

pub spec fn Strain.amounts(self) -> (Int, Int, Int) { (@unreachable, @long_high, @uncomfortable) }

spec fn unreachable_in(sound: Sound, shift: Int) -> Int {
  sound.pitches.count(pitch => is_out_of_reach(pitch.fit(shift)))
}

spec fn is_uncomfortable(sound: Sound, shift: Int) -> Bool {
  is_high(sound, shift) or any pitch in sound.pitches { pitch.fit(shift).is_low }
}

spec fn is_high(sound: Sound, shift: Int) -> Bool {
  any pitch in sound.pitches { pitch.fit(shift).is_high }
}

// The time since the last high note.
spec fn relief_after(sounds: [Sound], shift: Int) -> Int {
  last = sounds.last() else return 0
  if is_high(last, shift) { return 0 }
  relief_after(sounds[..sounds.size - 1], shift) + last.length
}

// The time in high notes since the last break of a quarter note.
spec fn open_passage(sounds: [Sound], shift: Int) -> Int {
  last = sounds.last() else return 0
  if 4 * relief_after(sounds, shift) >= whole_note { return 0 }
  earlier = open_passage(sounds[..sounds.size - 1], shift)
  earlier + if is_high(last, shift) { last.length } else { 0 }
}

// The time in the high notes of the long passages that such a break has ended.
spec fn ended_passages(sounds: [Sound], shift: Int) -> Int {
  if sounds.is_empty() { return 0 }
  earlier = sounds[..sounds.size - 1]
  is_break = 4 * relief_after(sounds, shift) >= whole_note
  ended_passages(earlier, shift) + if is_break { if_long(open_passage(earlier, shift)) } else { 0 }
}

// It takes eight quarter notes.
spec fn if_long(time: Int) -> Int {
  if 4 * time >= 8 * whole_note { time } else { 0 }
}

type Passage { first_bar: Int, high: Ticks = 0, relief: Ticks = 0 }

// Follows one part, as it would be sung when moved by `shift` semitones.
pub type Gauge {
  pub readonly shift: Int,
  passage: Passage? = none,
  pub readonly strain: Strain = Strain {},
  pub readonly sounds: ProofOnly<List<Sound>> = proof_only([]),
}
  // The running totals are what the whole part would give.
  claim @strain.amounts() == strain_of(@sounds, @shift)
  claim is_open(@passage, @sounds, @shift)

spec fn is_open(passage: Passage?, sounds: [Sound], shift: Int) -> Bool {
  Passage { high, relief, .. } = passage else return open_passage(sounds, shift) == 0
  high == open_passage(sounds, shift) and relief == relief_after(sounds, shift)
}

pub fn Gauge.new(shift: Int) -> Gauge { Gauge { shift } }

// Returns the first bar of each long passage that these sounds are part of.
pub fn Gauge.add_bar(edit self, bar: [Sound]) -> List<Int> {
  proved require every sound in bar { sound.length >= 0 }
  claim @sounds == old @sounds + bar and @shift == old @shift

  var first_bars = List<Int>()
  for sound in bar {
    if @add(sound) is some(first_bar) { first_bars.push_unique(first_bar) }
  }

  first_bars
}

// If the sound is a high note of a passage that's now long, returns the bar where that began.
fn Gauge.add(edit self, sound: Sound) -> Int? {
  proved require sound.length >= 0
  claim @sounds == old @sounds + [sound] and @shift == old @shift

  @sounds = proof_only(@sounds + [sound])
  var unreachable = 0, is_anyone_high = false, is_anyone_low = false
  for line, pitch in sound.pitches {
    invariant unreachable == sound.pitches[..line].count(done => is_out_of_reach(done.fit(@shift)))
    invariant is_anyone_high == any done in 0..line { sound.pitches[done].fit(@shift).is_high }
    invariant is_anyone_low == any done in 0..line { sound.pitches[done].fit(@shift).is_low }

    fit = pitch.fit(@shift)
    if fit.is_unreachable() { unreachable += 1 }
    if fit.is_high { is_anyone_high = true }
    if fit.is_low { is_anyone_low = true }
  }

  prove unreachable == unreachable_in(sound, @shift)
  prove is_anyone_high == is_high(sound, @shift)
  prove (is_anyone_high or is_anyone_low) == is_uncomfortable(sound, @shift)
  @strain.unreachable += unreachable
  if is_anyone_high or is_anyone_low { @strain.uncomfortable += sound.length }
  if is_anyone_high { return extend_passage(edit @passage, edit @strain, sound) }
  relieve(edit @passage, sound.length)
  none
}

fn extend_passage(edit passage: Passage?, edit strain: Strain, sound: Sound) -> Int? {
  before = passage else Passage { first_bar: sound.bar_number }
  high = before.high + sound.length
  passage = Passage { first_bar: before.first_bar, high }
  if high < long_passage { return none }

  // The note that makes a passage long brings the earlier ones into the count.
  strain.long_high += if before.high < long_passage { high } else { sound.length }
  before.first_bar
}

fn relieve(edit passage: Passage?, length: Ticks) {
  edit open = passage else return
  open.relief += length
  if open.relief >= enough_relief { passage = none }
}

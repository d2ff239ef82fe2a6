// One voice's part, which arrives a bar at a time.
import ./key { Key }
import ./kinder { Shift }
import ./notation { Note }
import ./pitch { Chord, Interval, Tone }
import ./range { VoiceRanges, fit_of }
import ./refusal { Refusal }
import ./rhythm { RestCount, Ticks }
import ./rules {
  are_added, can_be_sung, has_range_marks, is_sent_back, sounds_differ, tells_length, ties_reach,
}
import ./spelling { Context, are_meant, chord_before }
import ./strain { Gauge, Sound, Strain, strain_of }

pub type Part {
  pub readonly ranges: VoiceRanges,
  pub readonly interval: Interval,
  gauges: Map<Shift, Gauge>,  // With one for every shift, no bar has to be kept.
  pub readonly bar_count: Int = 0,
  pub readonly skipped_count: Int = 0,
  pub readonly wrong_length_count: Int = 0,
  pub readonly divided_count: Int = 0,  // how many bars were sent back with a chord
  pub readonly last_chord: Chord = [],  // whose ties the next bar has to take up
  pub readonly sounds: ProofOnly<List<Sound>> = proof_only([]),  // all that's been sent back
}
  // Every gauge has heard every note and rest.
  claim every shift, gauge in @gauges { gauge.shift == shift and gauge.sounds == @sounds }

  // There's no music before the first bar, so until then a part can be begun again.
  claim @bar_count > 0 or (@bar_count == 0 and @sounds.is_empty() and @last_chord.is_empty())

  claim every method { @ranges == old @ranges and @interval == old @interval }

// Where a bar falls in the score: its number, the key that it's written in, and its proper length.
pub data Place { number: Int, key: Key, length: Ticks }

// `short` and `long` hold the difference from the bar's proper length. A bar is sent before the
// next arrives, so a passage's mark also names the earlier bars, which went before it was long.
pub type Mark = short(Ticks) | long(Ticks) | too_high | too_low | high_passage(first_bar: Int)

// A transposed bar. Each word is a note or a rest.
pub data Bar { words: List<Text>, marks: List<Mark> }

pub fn Part.new(ranges: VoiceRanges, interval: Interval) -> Part {
  claim result.ranges == ranges and result.interval == interval and result.last_chord.is_empty()
  claim result.sounds.is_empty()

  gauges = Map.of(kinder.all_shifts, shift => (shift, Gauge(shift)))
  Part { ranges, interval, gauges }
}

// Transposes and marks the next bar, whose notes mean `chords`. If it's refused, nothing changes.
pub fn Part.add_bar(edit self, place: Place, notes: [Note], chords: [Chord]) -> Bar {
  spec start = Context { key: place.key, last_chord: old @last_chord }
  proved require are_meant(Context { key: place.key, last_chord: @last_chord }, notes, chords)
  claim if succeeds {
    is_sent_back(result.words, start, notes, chords, @interval, place.key.moved(@interval), @ranges)
  }

  claim if succeeds { tells_length(result.marks, notes, place.length) }
  claim if succeeds {
    has_range_marks(result.marks, chords, @ranges, @interval.semitones)
  }

  claim if succeeds { are_added(old @sounds, notes, chords, @ranges, @sounds) }
  claim if succeeds {
    @divided_count == old @divided_count + Int(notes.any(note => note.heads.size > 1))
  }

  // Only a tie that doesn't reach its sound is refused, or a chord that has a sound twice.
  claim succeeds == can_be_sung(start, chords)
  claim if succeeds { @last_chord == chord_before(start, chords, chords.size) }

  claim if fails { identical(self, old self) }

  context = Context { key: place.key, last_chord: @last_chord }
  check_can_be_sung(context, chords)

  shift = @interval.semitones
  sounds = sounds_of(notes, chords, @ranges, place.number)
  wrong_length = length_mark(notes, place.length)
  @count_bar(notes, is_wrong_length: wrong_length is not none)
  if chords.last() is some(last) { @last_chord = last }
  passages = @measure_strain(sounds)

  moved = spelling.transpose(context, notes, chords, @interval)
  Bar {
    words: marked_words(moved, sounds, shift),
    marks: bar_marks(wrong_length, sounds, shift, passages),
  }
}

fn Part.count_bar(edit self, notes: [Note], is_wrong_length: Bool) {
  @bar_count += 1
  if is_wrong_length { @wrong_length_count += 1 }
  if notes.any(note => note.heads.size > 1) { @divided_count += 1 }
}

// Returns the first bar of each long high passage that this bar is part of, in the requested key.
fn Part.measure_strain(edit self, bar: [Sound]) -> List<Int> {
  proved require @bar_count > 0, every sound in bar { sound.length >= 0 }
  claim @sounds == old @sounds + bar

  var first_bars = List<Int>()
  for shift, edit gauge in @gauges {
    passages = gauge.add_bar(bar)
    if shift == @interval.semitones { first_bars = passages }
  }

  @sounds = proof_only(@sounds + bar)
  first_bars
}

// Counts a bar that couldn't be read, so that the later ones keep their numbers in the score.
pub fn Part.skip_bar(edit self) {
  @bar_count += 1
  @skipped_count += 1
  @last_chord = []
}

// Counts bars of rest that last for `length` in all, after which the voice comes in afresh. A tie
// can't reach its sound in them, so it costs the first bar, and this returns the reason.
pub fn Part.add_rest(edit self, first_bar: Int, count: RestCount, length: Ticks) -> Text? {
  require length >= 0
  claim @bar_count == old @bar_count + count and @last_chord.is_empty()
  claim @wrong_length_count == old @wrong_length_count
  claim @sounds == old @sounds + [Sound { pitches: [], length, bar_number: first_bar }]
  claim (result is not none) == (old @last_chord).any(tone => tone.is_tied)
  claim @skipped_count == old @skipped_count + Int(result is not none)

  @bar_count += count
  _ = @measure_strain([Sound { pitches: [], length, bar_number: first_bar }])
  before = replace(edit @last_chord, [])
  check_ties(before, []) catch Refusal { reason } {
    @skipped_count += 1
    return reason
  }

  none
}

pub fn Part.strain_at(self, shift: Shift) -> Strain {
  claim result.amounts() == strain_of(@sounds, shift)

  @gauges[shift].strain
}

fn check_can_be_sung(context: Context, chords: [Chord]) {
  claim succeeds == can_be_sung(context, chords)

  for at, chord in chords {
    check_sounds_differ(chord)
    check_ties(chords.get(at - 1) else context.last_chord, chord)
  }
}

fn check_sounds_differ(chord: [Tone]) {
  claim succeeds == sounds_differ(chord)

  for line, tone in chord {
    if chord[..line].any(earlier => earlier.semitone == tone.semitone) {
      fail Refusal { reason: "{name_of(chord)} has the same sound twice" }
    }
  }
}

fn check_ties(before: [Tone], chord: [Tone]) {
  claim succeeds == ties_reach(before, chord)

  for from in before {
    if from.is_tied and not chord.any(to => to.semitone == from.semitone) {
      fail Refusal { reason: "{name_of([from])} is tied to {name_of(chord)}" }
    }
  }
}

fn name_of(chord: [Tone]) -> Text {
  if chord.is_empty() {
    "a rest"
  } else {
    chord.map(tone => tone.pitch().name_and_octave()).join("+")
  }
}

// The marks, the words and the strain all go by these, so they agree on who sings each pitch.
fn sounds_of(notes: [Note], chords: [Chord], ranges: VoiceRanges, bar_number: Int) -> List<Sound> {
  List.filled_by(notes.size, at => Sound {
    pitches: ranges.leeways(chords[at]),
    length: notes[at].rhythm.ticks(),
    bar_number,
  })
}

fn marked_words(moved: [Note], sounds: [Sound], shift: Int) -> List<Text> {
  List.filled_by(moved.size, at => range.mark_unreachable(moved[at], sounds[at].pitches, shift))
}

// Returns the marks in the order that they're sent. `passages` has the first bar of each long one.
fn bar_marks(wrong_length: Mark?, sounds: [Sound], shift: Int, passages: [Int]) -> List<Mark> {
  var marks = List<Mark>()
  if wrong_length is some(mark) { marks.push(mark) }
  if sounds.any(sound => sound.pitches.any(pitch => pitch.fit(shift).is_too_high)) {
    marks.push(:too_high)
  }

  if sounds.any(sound => sound.pitches.any(pitch => pitch.fit(shift).is_too_low)) {
    marks.push(:too_low)
  }

  for first_bar in passages { marks.push(:high_passage(first_bar)) }
  marks
}

fn length_mark(notes: [Note], proper: Ticks) -> Mark? {
  spec total = notes.sum(note => note.rhythm.ticks())
  claim match result {
    none => total == proper
    some(:short(missing)) => missing > 0 and total + missing == proper
    some(:long(extra)) => extra > 0 and total - extra == proper
    else => false
  }

  excess = notes.sum(note => note.rhythm.ticks()) - proper
  if excess == 0 { none } else if excess < 0 { :short(-excess) } else { :long(excess) }
}

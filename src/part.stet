// One voice's part, which arrives a bar at a time.
import ./key { Key }
import ./kinder { Shift }
import ./notation { Note }
import ./pitch { Chord, Interval, Pitch, Tone }
import ./range { VoiceRanges }
import ./refusal { Refusal }
import ./rhythm { Ticks }
import ./rules {
  are_added, has_range_marks, is_sent_back, leaves_tied, sound_after, tells_length, ties_hold,
}
import ./spelling { Context, sound_of }
import ./strain { Gauge, Sound, Strain, strain_of }

pub type Part {
  pub readonly ranges: VoiceRanges,
  pub readonly interval: Interval,
  gauges: Map<Shift, Gauge>,  // With one for every shift, no bar has to be kept.
  pub readonly bar_count: Int = 0,
  pub readonly skipped_count: Int = 0,
  pub readonly wrong_length_count: Int = 0,
  pub readonly open_tie: Pitch? = none,  // the last bar's final note, if that's tied
  pub readonly sounds: ProofOnly<List<Sound>> = proof_only([]),  // all that's been sent back
}
  // Every gauge has heard every note and rest.
  claim every shift, gauge in @gauges {
    gauge.shift == shift and gauge.ranges == @ranges and gauge.sounds == @sounds
  }

  // There's no music before the first bar, so until then a part can be begun again.
  claim @bar_count > 0 or (@bar_count == 0 and @sounds.is_empty() and @open_tie is none)

  claim every method { @ranges == old @ranges and @interval == old @interval }

// Where a bar falls in the score: its number, the key that it's written in, and its proper length.
pub data Place { number: Int, key: Key, length: Ticks }

// `short` and `long` hold the difference from the bar's proper length. A bar is sent before the
// next arrives, so a passage's mark also names the earlier bars, which went before it was long.
pub type Mark = short(Ticks) | long(Ticks) | too_high | too_low | high_passage(first_bar: Int)

// A transposed bar. Each word is a note or a rest.
pub data Bar { words: List<Text>, marks: List<Mark> }

pub fn Part.new(ranges: VoiceRanges, interval: Interval) -> Part {
  claim result.ranges == ranges and result.interval == interval and result.open_tie is none
  claim result.sounds.is_empty()

  gauges = Map.of(kinder.all_shifts, shift => (shift, Gauge(ranges, shift)))
  Part { ranges, interval, gauges }
}

// Transposes and marks the next bar. If it's refused, nothing changes.
pub fn Part.add_bar(edit self, place: Place, notes: [Note]) -> Bar {
  spec start = Context { key: place.key, tie: old @open_tie }
  claim if succeeds {
    is_sent_back(result.words, start, notes, @interval, place.key.moved(@interval), @ranges)
  }

  claim if succeeds { tells_length(result.marks, notes, place.length) }
  claim if succeeds {
    has_range_marks(result.marks, start, notes, @interval, @ranges)
  }

  claim if succeeds { are_added(old @sounds, start, notes, @sounds) }

  // Only a tie between different sounds is refused.
  claim succeeds == ties_hold(start, notes)
  claim if succeeds { leaves_tied(start, notes, @open_tie) }

  claim if fails { identical(self, old self) }

  context = Context { key: place.key, tie: @open_tie }
  pitches = spelling.read_printed(context, notes)
  @open_tie = follow_ties(@open_tie, notes, pitches)
  @bar_count += 1

  var marks = List<Mark>()
  if length_mark(notes, place.length) is some(mark) {
    marks.push(mark)
    @wrong_length_count += 1
  }

  chords = pitches.map(pitch => as_chord(pitch))
  shift = @interval.semitones
  if chords.any(chord => chord.any(tone => @ranges.fit(chord, tone, shift).is_too_high)) {
    marks.push(:too_high)
  }

  if chords.any(chord => chord.any(tone => @ranges.fit(chord, tone, shift).is_too_low)) {
    marks.push(:too_low)
  }

  for first_bar in @measure_strain(place.number, notes, chords) {
    marks.push(:high_passage(first_bar))
  }

  moved = spelling.transpose(context, notes, @interval)
  Bar { words: range.mark_unreachable(moved, chords, @ranges, shift), marks }
}

fn as_chord(pitch: Pitch?) -> Chord {
  single = pitch else return []
  [Tone { step: single.step, semitone: single.semitone() }]
}

// Returns the first bar of each long high passage that this bar is part of, in the requested key.
fn Part.measure_strain(edit self, bar_number: Int, notes: [Note], chords: [Chord]) -> List<Int> {
  proved require chords.size == notes.size, @bar_count > 0
  spec start = (old @sounds).size
  claim @sounds.size == start + notes.size and (old @sounds).is_prefix_of(@sounds)
  claim every at in 0..notes.size {
    @sounds[start + at].chord == chords[at]
      and @sounds[start + at].length == notes[at].rhythm.ticks()
  }

  var first_bars = List<Int>()
  for at, note in notes {
    sound = Sound { chord: chords[at], length: note.rhythm.ticks(), bar_number }
    for shift, edit gauge in @gauges {
      passage = gauge.add(sound)
      if shift == @interval.semitones and passage is some(first_bar) {
        first_bars.push_unique(first_bar)
      }
    }

    @sounds = proof_only(@sounds + [sound])
  }

  first_bars
}

// Counts a bar that couldn't be read, so that the later ones keep their numbers in the score.
pub fn Part.skip_bar(edit self) {
  @bar_count += 1
  @skipped_count += 1
  @open_tie = none
}

pub fn Part.strain_at(self, shift: Shift) -> Strain {
  claim result.amounts() == strain_of(@sounds, @ranges, shift)

  @gauges[shift].strain
}

// Returns the tie that the bar leaves open, and refuses one that joins different sounds.
fn follow_ties(incoming: Pitch?, notes: [Note], pitches: [Pitch?]) -> Pitch? {
  proved require pitches.size == notes.size
  claim succeeds == every at in 0..notes.size { is_reached(incoming, notes, pitches, at) }
  claim if succeeds { result == tie_before(incoming, notes, pitches, notes.size) }

  var open_tie = incoming
  for at, note in notes {
    if open_tie is some(from) and pitches[at]?.semitone() != from.semitone() {
      to = pitches[at]?.name_and_octave() else "a rest"
      fail Refusal { reason: "{from.name_and_octave()} is tied to {to}" }
    }

    open_tie = if note.is_tied { pitches[at] } else { none }
  }

  open_tie
}

spec fn tie_before(incoming: Pitch?, notes: [Note], pitches: [Pitch?], at: Int) -> Pitch? {
  previous = notes.get(at - 1) else return incoming
  if previous.is_tied { try pitches.get(at - 1) } else { none }
}

spec fn is_reached(incoming: Pitch?, notes: [Note], pitches: [Pitch?], at: Int) -> Bool {
  from = tie_before(incoming, notes, pitches, at) else return true
  pitches.get(at) is some(to) and sound_of(to) == sound_of(from)
}

fn length_mark(notes: [Note], proper: Ticks) -> Mark? {
  spec total = notes.sum(note => note.rhythm.ticks())
  claim match result {
    none => total == proper
    some(:short(missing)) => missing > 0 and total + missing == proper
    some(:long(extra)) => extra > 0 and total - extra == proper
    else => false
  }

  excess = notes.sum(note => note.rhythm.ticks()) - proper
  if excess == 0 { none } else if excess < 0 { :short(-excess) } else { :long(excess) }
}

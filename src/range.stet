// What a voice can sing, and the marks on the notes that it can't.
import ./notation { Note, marked_text }
import ./pitch { Pitch, Tone }

// The ends are in semitones above C0, and are part of the range.
pub data Range { lowest: Int, highest: Int }

pub data Ranges { comfortable: Range, outer: Range }
  where outer.lowest <= comfortable.lowest <= comfortable.highest <= outer.highest

pub type Half = upper | lower

// A voice's own ranges, and those of the halves that have been given any.
pub data VoiceRanges { own: Ranges, upper: Ranges? = none, lower: Ranges? = none }

pub fn VoiceRanges.given_for(self, half: Half) -> Ranges? {
  match half {
    :upper => @upper
    :lower => @lower
  }
}

pub fn VoiceRanges.with_half(self, half: Half, ranges: Ranges) -> VoiceRanges {
  claim result.own == @own
  claim result.upper == if half is :upper { some(ranges) } else { @upper }
  claim result.lower == if half is :lower { some(ranges) } else { @lower }

  match half {
    :upper => VoiceRanges { ..self, upper: ranges }
    :lower => VoiceRanges { ..self, lower: ranges }
  }
}

// Reads a range such as "Bb3-F#5". No key signature applies to it.
pub fn parse_range(word: Str) -> Range? {
  (first, second) = word.cut('-')
  lowest = try parse_semitone(first)
  highest = try parse_semitone(try second)
  if lowest <= highest { Range { lowest, highest } } else { none }
}

fn parse_semitone(word: Str) -> Int? {
  head = try notation.parse_head(word)
  Pitch { step: head.step, alteration: head.accidental else 0 }.semitone()
}

pub fn Range.has(self, semitone: Int) -> Bool { @lowest <= semitone <= @highest }

pub fn Range.covers(self, inner: Range) -> Bool { @has(inner.lowest) and @has(inner.highest) }

// How a pitch suits those who sing it. Each field is true if it's so for any of them.
pub data Fit {
  is_high: Bool,  // above the comfortable range
  is_low: Bool,
  is_too_high: Bool,  // above the outer range
  is_too_low: Bool,
}

// The ranges of whoever sings `tone`. A single note is both highest and lowest, so it has two.
spec fn singers(ranges: VoiceRanges, chord: [Tone], tone: Tone) -> [Ranges] {
  upper = ranges.upper else ranges.own
  lower = ranges.lower else ranges.own
  is_highest = every other in chord { other.semitone <= tone.semitone }
  is_lowest = every other in chord { other.semitone >= tone.semitone }
  match (is_highest, is_lowest) {
    (true, true) => [upper, lower]
    (true, false) => [upper]
    (false, true) => [lower]
    (false, false) => [ranges.own]
  }
}

pub spec fn fit_of(ranges: VoiceRanges, chord: [Tone], tone: Tone, shift: Int) -> Fit {
  all = singers(ranges, chord, tone)
  semitone = tone.semitone + shift
  Fit {
    is_high: all.any(singer => semitone > singer.comfortable.highest),
    is_low: all.any(singer => semitone < singer.comfortable.lowest),
    is_too_high: all.any(singer => semitone > singer.outer.highest),
    is_too_low: all.any(singer => semitone < singer.outer.lowest),
  }
}

pub spec fn halves_lie_within(ranges: VoiceRanges) -> Bool {
  lies_within(ranges.upper, ranges.own.outer) and lies_within(ranges.lower, ranges.own.outer)
}

spec fn lies_within(half: Ranges?, outer: Range) -> Bool {
  given = half else return true
  outer.lowest <= given.outer.lowest and given.outer.highest <= outer.highest
}

// No chord or half can hide a pitch that's outside the voice's own outer range. With no halves, no
// other pitch is out of reach.
pub proof fn dividing_hides_nothing(ranges: VoiceRanges, chord: [Tone], tone: Tone, shift: Int) {
  require halves_lie_within(ranges)

  spec is_marked = is_out_of_reach(fit_of(ranges, chord, tone, shift))
  spec is_inside = ranges.own.outer.lowest <= tone.semitone + shift <= ranges.own.outer.highest
  claim is_inside or is_marked
  claim if is_inside and ranges.upper is none and ranges.lower is none { not is_marked }
}

// The moves from `least` to `most` semitones. There are none if `least` is above `most`.
pub data Shifts { least: Int, most: Int }

// The shifts that leave a pitch within the ranges of all who sing it.
pub data Leeway { comfortable: Shifts, outer: Shifts }

pub fn Leeway.fit(self, shift: Int) -> Fit {
  Fit {
    is_high: shift > @comfortable.most,
    is_low: shift < @comfortable.least,
    is_too_high: shift > @outer.most,
    is_too_low: shift < @outer.least,
  }
}

// Whether `leeways` give the right fit for each of the chord's pitches, in every key.
pub spec fn are_leeways(leeways: [Leeway], ranges: VoiceRanges, chord: [Tone]) -> Bool {
  leeways.size == chord.size and every line, tone in chord {
    every shift: Int {
      leeways[line].fit(shift) == fit_of(ranges, chord, tone, shift)
    }
  }
}

// Who sings what is the same in every key, so it's worked out once.
pub fn VoiceRanges.leeways(self, chord: [Tone]) -> List<Leeway> {
  claim are_leeways(result, self, chord)

  chord.map(tone => @leeway(chord, tone))
}

fn VoiceRanges.leeway(self, chord: [Tone], tone: Tone) -> Leeway {
  claim every shift: Int { result.fit(shift) == fit_of(self, chord, tone, shift) }

  upper = @upper else @own
  lower = @lower else @own
  has_higher = chord.any(other => other.semitone > tone.semitone)
  has_lower = chord.any(other => other.semitone < tone.semitone)
  if has_higher and has_lower { return leeway_for_both(@own, @own, tone.semitone) }
  leeway_for_both(
    if has_higher { lower } else { upper },
    if has_lower { upper } else { lower },
    tone.semitone,
  )
}

fn leeway_for_both(one: Ranges, other: Ranges, semitone: Int) -> Leeway {
  Leeway {
    comfortable: shifts_within(one.comfortable, other.comfortable, semitone),
    outer: shifts_within(one.outer, other.outer, semitone),
  }
}

fn shifts_within(one: Range, other: Range, semitone: Int) -> Shifts {
  Shifts {
    least: max(one.lowest, other.lowest) - semitone,
    most: min(one.highest, other.highest) - semitone,
  }
}

pub spec fn is_out_of_reach(fit: Fit) -> Bool { fit.is_too_high or fit.is_too_low }

pub fn Fit.is_unreachable(self) -> Bool { @is_too_high or @is_too_low }

// The text of `note`, with a "!" before each pitch that someone who sings it can't reach. `chord`
// is how it sounded before it was moved by `shift`.
pub spec fn marked_word(note: Note, chord: [Tone], ranges: VoiceRanges, shift: Int) -> [u8] {
  marked_text(note, chord.map(tone => is_out_of_reach(fit_of(ranges, chord, tone, shift))))
}

pub fn mark_unreachable(note: Note, leeways: [Leeway], shift: Int) -> Text {
  claim every ranges: VoiceRanges, chord: List<Tone> {
    if are_leeways(leeways, ranges, chord) { result == marked_word(note, chord, ranges, shift) }
  }

  note.written(leeways.map(leeway => leeway.fit(shift).is_unreachable()))
}

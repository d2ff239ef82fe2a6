// Spelled pitches, and the intervals between them.

// A line or space of the staff, counted in letters from C0. Middle C, which is C4, is 28.
pub type Step = Int

// How many semitones a note is raised: 1 for a sharp, 0 for a natural and -2 for a double flat.
pub type Alteration = Int

pub data Pitch { step: Step, alteration: Alteration }

// One pitch of a note or a chord, once the key, the bar's signs and any tie have been applied.
pub data Tone { step: Step, semitone: Int, is_tied: Bool = false }

// What sounds together, in the order that it's written. A single note has one tone, and a rest
// none.
pub type Chord = List<Tone>

// Both parts are needed, since C to D# and C to Eb sound alike but are spelled differently.
// They're negative for a move down.
pub data Interval { steps: Int, semitones: Int }

// How many semitones the white key at `step` is above C0. The lemma below pins the formula down.
pub spec fn white_key(step: Step) -> Int { (12 * step + 5).floor_div(7) }

// White keys are a tone apart, except from E to F and from B to C.
pub proof fn white_keys_are_spaced_as_on_a_piano(step: Step) {
  claim white_key(0) == 0
  claim white_key(step + 1) - white_key(step) == if step.floor_mod(7) is 2 | 6 { 1 } else { 2 }
}

pub fn natural_semitone(step: Step) -> Int {
  claim result == white_key(step)

  12 * step.floor_div(7) + above_c(step.floor_mod(7))
}

table above_c(letter: Int) -> Int {
  0    => 0
  1    => 2
  2    => 4
  3    => 5
  4    => 7
  5    => 9
  else => 11
}

// Returns how the pitch sounds, in semitones above C0.
pub fn Pitch.semitone(self) -> Int {
  claim result == white_key(@step) + @alteration

  natural_semitone(@step) + @alteration
}

// Returns the pitch that's written at `step` and sounds as `semitone`.
pub fn spelled_at(step: Step, semitone: Int) -> Pitch {
  Pitch { step, alteration: semitone - natural_semitone(step) }
}

pub fn Tone.pitch(self) -> Pitch { spelled_at(@step, @semitone) }

pub fn Pitch.moved(self, interval: Interval) -> Pitch {
  claim result.step == @step + interval.steps
  claim result.semitone() == @semitone() + interval.semitones

  spelled_at(@step + interval.steps, @semitone() + interval.semitones)
}

const letters = "CDEFGAB"

// Returns the letter's step in octave 0.
pub fn parse_letter(letter: u8) -> Step? { letters.bytes.find(letter) }

pub fn letter_of(step: Step) -> Char { Char(letters[step.floor_mod(7)]) }

// Returns the sharps or flats, which are empty for a natural.
pub fn signs_of(alteration: Alteration) -> Text {
  if alteration >= 0 { "#".repeat(alteration) } else { "b".repeat(-alteration) }
}

// Returns the name without an octave, such as "F#".
pub fn Pitch.name(self) -> Text { "{letter_of(@step)}{signs_of(@alteration)}" }

pub fn Pitch.name_and_octave(self) -> Text { "{@name()}{@step.floor_div(7)}" }

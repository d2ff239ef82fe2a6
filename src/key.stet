// Keys, their signatures, and the interval from one to another.
import ./pitch { Alteration, Interval, Pitch, Step, natural_semitone, spelled_at, white_key }

// A mode's scale is spaced like the white keys from `white_tonic` up, which is C or A.
pub table Mode | white_tonic: Step | suffix: Str {
  major        | 0                 | ""
  minor        | 5                 | "m"
}

// The tonic's octave doesn't matter.
pub data Key { tonic: Pitch, mode: Mode }

pub type Direction = up | down

// Reads a key such as "G", "Bb" or "F#m".
pub fn parse_key(word: Str) -> Key? {
  step = try pitch.parse_letter(try word.get(0))
  mode: Mode = if word.ends_with("m") { :minor } else { :major }
  alteration = match word[1..].trim_suffix(mode.suffix) {
    "" => 0
    "#" => 1
    "b" => -1
    else => return none
  }

  Key { tonic: Pitch { step, alteration }, mode }
}

pub fn Key.name(self) -> Text { "{@tonic.name()}{@mode.suffix}" }

// A letter's place in F C G D A E B, where each is a fifth above the last.
spec fn place_by_fifths(step: Step) -> Int { (2 * step + 1).floor_mod(7) }

// How many fifths the key is above C major or A minor.
pub spec fn fifths_up(key: Key) -> Int {
  unaltered = if key.mode is :major { 1 } else { 4 }
  place_by_fifths(key.tonic.step) + 7 * key.tonic.alteration - unaltered
}

// The rule for signatures. C major and A minor have none, and each fifth up from there sharpens the
// next of F C G D A E B. Each fifth down undoes that.
pub spec fn in_signature(key: Key, step: Step) -> Int {
  (fifths_up(key) + 6 - place_by_fifths(step)).floor_div(7)
}

// Returns what the key signature does to a note at `step`, which is to put it in the key's scale.
pub fn Key.alteration_at(self, step: Step) -> Alteration {
  claim result == in_signature(self, step)

  white_tonic = @mode.white_tonic
  above_tonic = natural_semitone(white_tonic + step - @tonic.step) - natural_semitone(white_tonic)
  spelled_at(step, @tonic.semitone() + above_tonic).alteration
}

// Returns the number of sharps in the signature, or minus the number of flats.
pub fn Key.sharps(self) -> Int {
  claim result == fifths_up(self)

  var sharps = 0
  for step in 0..7 {
    invariant sharps == signs_below(self, step)

    sharps += @alteration_at(step)
  }

  prove signs_below(self, 7) == fifths_up(self)
  sharps
}

spec fn signs_below(key: Key, step: Step) -> Int {
  if step <= 0 { 0 } else { signs_below(key, step - 1) + in_signature(key, step - 1) }
}

// Whether the keys have the same signature, as G and Em do.
pub fn Key.agrees_with(self, other: Key) -> Bool {
  claim result == (fifths_up(self) == fifths_up(other))

  self == other or @sharps() == other.sharps()
}

const order_of_sharps: [Step; 7] = [3, 0, 4, 1, 5, 2, 6]  // F C G D A E B

// Returns the notes that the signature alters, in the order that they're printed in.
pub fn Key.signature(self) -> List<Pitch> {
  var notes = order_of_sharps.map(step => Pitch { step, alteration: @alteration_at(step) })
  notes.retain(note => note.alteration != 0)
  if @sharps() < 0 { notes.reverse() }
  notes
}

pub fn Key.moved(self, interval: Interval) -> Key {
  claim result.mode == @mode and result.tonic.step == @tonic.step + interval.steps
  claim white_key(result.tonic.step) + result.tonic.alteration
    == white_key(@tonic.step) + @tonic.alteration + interval.semitones

  // Every signature changes alike, so keys that agree still do once they're moved.
  claim fifths_up(result) == fifths_up(self) + 7 * interval.semitones - 12 * interval.steps

  Key { tonic: @tonic.moved(interval), mode: @mode }
}

// Returns the interval that takes `from`'s tonic to the next of `to`'s in the given direction,
// which for the same key is an octave. With no direction it's the nearest, and a tritone goes down.
pub fn interval_between(from: Key, to: Key, direction: Direction?) -> Interval {
  // It arrives at the new tonic, as that's spelled.
  claim (from.tonic.step + result.steps - to.tonic.step).floor_mod(7) == 0
  claim from.tonic.moved(result).alteration == to.tonic.alteration
  claim match direction {
    some(:up) => 0 <= result.semitones <= 12 and (result.semitones > 0 or result.steps > 0)
    some(:down) => -12 <= result.semitones <= 0 and (result.semitones < 0 or result.steps < 0)
    none => -6 <= result.semitones <= 5
  }

  // Between keys that sound alike, it doesn't pass the nearer spelling on the way to the other.
  claim (if result.semitones == 12 { result.steps <= 7 })
    and (if result.semitones == -12 { result.steps >= -7 })

  steps = to.tonic.step - from.tonic.step
  semitones = to.tonic.semitone() - from.tonic.semitone()

  // Keys that sound alike, such as C# and Db, still have one spelled above the other.
  octaves_up = semitones.floor_div(12)
  steps_over = steps - 7 * octaves_up
  sounds_alike = semitones == 12 * octaves_up
  extra_octaves = match direction {
    some(:up) => if sounds_alike and steps_over <= 0 { octaves_up - 1 } else { octaves_up }
    some(:down) => if sounds_alike and steps_over < 0 { octaves_up } else { octaves_up + 1 }
    none => (semitones + 6).floor_div(12)
  }

  Interval { steps: steps - 7 * extra_octaves, semitones: semitones - 12 * extra_octaves }
}

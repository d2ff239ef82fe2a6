// Chooses the keys to suggest.
import ./key { Direction, Key, fifths_up }
import ./pitch { white_key }
import ./strain { Strain }

const max_suggestions = 3

// A move of up to an octave either way, in semitones. Every request is one of these.
pub type Shift = Int where -12 <= it <= 12

pub const all_shifts: List<Shift> = List.filled_by(25, at => at - 12)

// The strain on the whole choir, if the piece is moved by `shift`.
pub data Trial { shift: Shift, strain: Strain }

spec fn is_kinder(a: Strain, b: Strain) -> Bool {
  if a.unreachable != b.unreachable { return a.unreachable < b.unreachable }
  if a.long_high != b.long_high { return a.long_high < b.long_high }
  a.uncomfortable < b.uncomfortable
}

fn severity(strain: Strain) -> (Int, Int, Int) {
  (strain.unreachable, strain.long_high, strain.uncomfortable)
}

// Returns the kindest few of the trials that are kinder than `asked`, best first. Of two that are
// as kind, the one nearer to `asked` comes first, and then the lower.
pub fn kindest(trials: [Trial], asked: Trial) -> List<Trial> {
  claim every trial in result { trials.has(trial) and is_kinder(trial.strain, asked.strain) }
  claim every trial in result { trial.strain.unreachable <= asked.strain.unreachable }

  // If any is kinder, there's a suggestion, and none is kinder than the first.
  claim every trial in trials {
    if is_kinder(trial.strain, asked.strain) {
      result.size > 0 and not is_kinder(trial.strain, result[0].strain)
    }
  }

  var kinder = trials.filter(trial => severity(trial.strain) < severity(asked.strain))
  kinder.sort_by(trial => (severity(trial.strain), (trial.shift - asked.shift).abs(), trial.shift))
  kinder.truncate(max_suggestions)
  kinder
}

// The keys of a piece as it's written: the first, and the extremes of `Key.sharps` among them all.
pub type KeysUsed { pub readonly first: Key, fewest_sharps: Int, most_sharps: Int }

pub spec fn KeysUsed.includes(self, key: Key) -> Bool {
  @fewest_sharps <= fifths_up(key) <= @most_sharps
}

pub fn KeysUsed.new(first: Key) -> KeysUsed {
  KeysUsed { first, fewest_sharps: first.sharps(), most_sharps: first.sharps() }
}

pub fn KeysUsed.add(edit self, key: Key) {
  @fewest_sharps = min(@fewest_sharps, key.sharps())
  @most_sharps = max(@most_sharps, key.sharps())
}

// Returns the key that the piece begins in when it's moved by `shift`. Of its spellings with at
// most seven signs, this is the one that keeps the piece's longest signature shortest, with flats
// if that's a tie.
pub fn KeysUsed.easiest_key(self, shift: Shift) -> Key {
  claim result.mode == @first.mode
  claim (
    white_key(result.tonic.step) + result.tonic.alteration - white_key(@first.tonic.step)
      - @first.tonic.alteration - shift
  ) % 12 == 0
  claim if shift % 12 == 0 { result == @first } else { -7 <= fifths_up(result) <= 7 }

  // An octave keeps its spelling, since "C# to Db up" would be a request to stay in place.
  if shift % 12 == 0 { return @first }

  semitone = (@first.tonic.semitone() + shift).floor_mod(12)
  var spellings = List<Key>()
  for step in 0..=7 {  // This includes the C above the octave, for Cb.
    spelling = Key { tonic: pitch.spelled_at(step, semitone), mode: @first.mode }
    if spelling.sharps().abs() <= 7 { spellings.push(spelling) }
  }

  spellings.min_by(key => (@longest_signature(key), key.sharps()))
    else panic("every semitone has a key with at most seven signs")
}

fn KeysUsed.longest_signature(self, new_first: Key) -> Int {
  added = new_first.sharps() - @first.sharps()
  max((@fewest_sharps + added).abs(), (@most_sharps + added).abs())
}

// Returns the direction that a request for this shift has to give.
pub fn direction_of(shift: Shift) -> Direction? {
  if shift == 0 { none } else if shift > 0 { :up } else { :down }
}

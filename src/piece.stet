// A piece that's being transposed: its key, its interval, its time and its voices.
import ./key { Key }
import ./kinder { KeysUsed, Shift, Trial }
import ./notation { Note }
import ./part { Bar, Part, Place }
import ./pitch { Interval }
import ./range { Ranges }
import ./refusal { Refusal }
import ./rhythm { Ticks, whole_note }
import ./strain { Strain }

const max_voices = 64

// `key` and `bar_length` apply to the bars that arrive next, whichever voice they're for.
pub type Piece {
  key: Key,
  pub readonly keys_used: KeysUsed,
  pub readonly interval: Interval,
  pub bar_length: Ticks = whole_note,
  pickup: Ticks? = none,  // the length of each voice's first bar, which is then bar 0
  pub readonly parts: Map<Text, Part> = Map(),
}

pub type BarOutcome = transposed(number: Int, bar: Bar) | skipped(number: Int, reason: Text)

pub fn Piece.new(key: Key, interval: Interval) -> Piece {
  Piece { key, keys_used: KeysUsed(key), interval }
}

pub fn Piece.new_key(self) -> Key { @key.moved(@interval) }

// The music changes key, and still moves by the same interval.
pub fn Piece.change_key(edit self, written: Key) {
  @key = written
  @keys_used.add(written)
}

pub fn Piece.add_voice(edit self, name: Str, ranges: Ranges) {
  if @parts.has(name) {
    fail Refusal { reason: "there's already a voice called '{name}'" }
  }

  if @parts.size >= max_voices {
    fail Refusal { reason: "a piece can have {max_voices} voices" }
  }

  @parts[name] = Part(ranges, @interval)
}

pub fn Piece.set_pickup(edit self, length: Ticks) {
  if @parts.any((_, part) => part.bar_count > 0) {
    fail Refusal { reason: "the pickup has to be given before the first bar" }
  }

  @pickup = length
}

// A mistake in the notes costs only that bar, since it can't change how the others are read.
pub fn Piece.add_bar(edit self, voice: Str, words: [Text]) -> BarOutcome {
  edit part = @parts.get(voice) else fail Refusal { reason: "there's no voice called '{voice}'" }
  number = if @pickup is none { part.bar_count + 1 } else { part.bar_count }
  length = if number == 0 and @pickup is some(pickup) { pickup } else { @bar_length }
  place = Place { number, key: @key, length }
  bar = part.add_bar(place, read_notes(words)) catch Refusal { reason } {
    part.skip_bar()
    return :skipped(number, reason)
  }

  :transposed(number, bar)
}

fn read_notes(words: [Text]) -> List<Note> {
  words.map(word => notation.parse_note(word) else fail refusal.not_a("a note or a rest", word))
}

pub fn Piece.asked(self) -> Trial { @trial(@interval.semitones) }

pub fn Piece.suggestions(self) -> List<Trial> {
  kinder.kindest(kinder.all_shifts.map(shift => @trial(shift)), @asked())
}

fn Piece.trial(self, shift: Shift) -> Trial {
  var strain = Strain {}
  for _, part in @parts { strain.add(part.strain_at(shift)) }
  Trial { shift, strain }
}

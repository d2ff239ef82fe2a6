// A piece that's being transposed: its key, its interval and its voices.
import ./key { Key }
import ./notation { Note }
import ./part { Bar, Part }
import ./pitch { Interval }
import ./range { Ranges }
import ./refusal { Refusal }

const max_voices = 64

// `key` is the one that the arriving bars are written in.
pub type Piece { key: Key, pub readonly interval: Interval, parts: Map<Text, Part> = Map() }

pub type BarOutcome = transposed(number: Int, bar: Bar) | skipped(number: Int, reason: Text)

pub fn Piece.new(key: Key, interval: Interval) -> Piece { Piece { key, interval } }

pub fn Piece.new_key(self) -> Key { @key.moved(@interval) }

pub fn Piece.add_voice(edit self, name: Str, ranges: Ranges) {
  if @parts.has(name) {
    fail Refusal { reason: "there's already a voice called '{name}'" }
  }

  if @parts.size >= max_voices {
    fail Refusal { reason: "a piece can have {max_voices} voices" }
  }

  @parts[name] = Part(ranges)
}

// A mistake in the notes costs only that bar, since it can't change how the others are read.
pub fn Piece.add_bar(edit self, voice: Str, words: [Text]) -> BarOutcome {
  edit part = @parts.get(voice) else fail Refusal { reason: "there's no voice called '{voice}'" }
  bar = part.add_bar(@key, read_notes(words), @interval) catch Refusal { reason } {
    part.skip_bar()
    return :skipped(part.bar_number, reason)
  }

  :transposed(part.bar_number, bar)
}

fn read_notes(words: [Text]) -> List<Note> {
  words.map(word => notation.parse_note(word) else fail refusal.not_a("a note or a rest", word))
}

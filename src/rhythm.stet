// Note lengths, as they're written and as exact amounts of time.

// An amount of time, in parts of a whole note.
pub type Ticks = Int

// The divisions of a whole note that can be written are this number's factors, which allows for
// triplets, quintuplets and septuplets.
const finest_division = 128 * 9 * 5 * 7

const max_dots = 3

// Each dot adds half of the one before, so this keeps every length a whole number of ticks.
pub const whole_note = finest_division << max_dots

// How many such notes fill a whole note: 4 is a quarter, and 12 a triplet eighth. 0 is a breve.
pub type Division = Int where 0 <= it <= 128 and (it == 0 or finest_division % it == 0)
pub type Dots = Int where 0 <= it <= max_dots

pub data Rhythm { division: Division, dots: Dots = 0 }

// How a length is written: its number, and then its dots.
pub spec fn rhythm_text(rhythm: Rhythm) -> [u8] {
  signed_decimal(rhythm.division) + repeated_byte('.', rhythm.dots)
}

// Reads a length such as "4" or "8.".
pub fn parse_rhythm(word: Str) -> Rhythm? {
  claim if result is some(rhythm) { word == rhythm_text(rhythm) }
  claim every rhythm: Rhythm {
    if word == rhythm_text(rhythm) { result == rhythm }
  }

  digits = word.trim_end_chars(".")
  Rhythm {
    division: try Division.of(try parse_number(digits)),
    dots: try Dots.of(word.size - digits.size),
  }
}

// Only the plain way to write a number is accepted, so that a rhythm goes back exactly as it came.
fn parse_number(digits: Str) -> Int? {
  claim every number: Int { (result == number) == (digits == signed_decimal(number)) }

  number = try digits.to_int()
  if "{number}" == digits { number } else { none }
}

pub fn Rhythm.written(self) -> Text {
  claim result == rhythm_text(self)

  "{@division}{".".repeat(@dots)}"
}

pub fn Rhythm.ticks(self) -> Ticks {
  claim result > 0

  // The dots make a note 3/2, 7/4 or 15/8 as long, and nothing is rounded.
  claim if @division == 0 {
    result << @dots == 2 * whole_note * ((2 << @dots) - 1)
  } else {
    (result * @division) << @dots == whole_note * ((2 << @dots) - 1)
  } by {
    cases @dots
  }

  undotted = if @division == 0 { 2 * whole_note } else { whole_note / @division }
  2 * undotted - (undotted >> @dots)
}

const max_beats = 999

pub type Beats = Int where 1 <= it <= max_beats

// The length of a bar, as it's written.
pub data Time { beats: Beats, division: Division }

pub const common_time: Time = Time { beats: 4, division: 4 }

// Reads a time such as "3/4".
pub fn parse_time(word: Str) -> Time? {
  (above, below) = word.cut('/')
  beats = try Beats.of(try parse_number(above))
  division = try Division.of(try parse_number(try below))
  if division > 0 { Time { beats, division } } else { none }
}

pub fn Time.length(self) -> Ticks { @beats * Rhythm { division: @division }.ticks() }

pub fn Time.written(self) -> Text { "{@beats}/{@division}" }

pub const max_rest_bars = 999

// How many bars one line can say are silent.
pub type RestCount = Int where 1 <= it <= max_rest_bars

pub fn parse_rest_count(word: Str) -> RestCount? { RestCount.of(try parse_number(word)) }

// Writes an amount of time in whole notes, such as "3/8" or "2".
pub fn as_fraction(ticks: Ticks) -> Text {
  common = ticks.gcd(whole_note)
  if common == whole_note { "{ticks / common}" } else { "{ticks / common}/{whole_note / common}" }
}

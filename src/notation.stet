// Notes as they're written, such as `F#4/8.~=ma` and the rest `r/4`.
import ./pitch { Alteration, Step }
import ./rhythm { Rhythm }

// A note's place on the staff, and the accidental in front of it, if it has one. What it sounds
// like depends on the key and the bar.
pub data Head { step: Step, accidental: Alteration? = none }

// A rest has no head. `is_tied` joins a note to the next.
pub data Note { head: Head?, rhythm: Rhythm, is_tied: Bool = false, lyric: Text? = none }

pub fn parse_note(word: Str) -> Note? {
  (music, lyric) = word.cut('=')
  (place, after_place) = music.cut('/')
  length = try after_place
  is_tied = length.ends_with("~")
  rhythm = try rhythm.parse_rhythm(length.trim_suffix("~"))
  if place != "r" {
    return Note { head: try parse_head(place), rhythm, is_tied, lyric }
  }

  if is_tied or lyric is not none { none } else { Note { head: none, rhythm } }
}

// Reads a letter, an optional accidental and an octave from 0 to 9, such as "C4" or "Bb3".
pub fn parse_head(word: Str) -> Head? {
  letter = try pitch.parse_letter(try word.get(0))
  octave = try word[word.size - 1].to_digit(10)
  step = 7 * Int(octave) + letter
  signs = word[1..word.size - 1]
  if signs.is_empty() { Head { step } } else { Head { step, accidental: try parse_signs(signs) } }
}

table parse_signs(signs: Str) -> Alteration? {
  "bbb" => -3
  "bb"  => -2
  "b"   => -1
  "n"   => 0
  "#"   => 1
  "##"  => 2
  "###" => 3
  else  => none
}

pub fn Head.written(self) -> Text {
  signs: Text = match @accidental {
    none => ""
    some(0) => "n"
    some(alteration) => pitch.signs_of(alteration)
  }

  "{pitch.letter_of(@step)}{signs}{@step.floor_div(7)}"
}

pub fn Note.written(self) -> Text {
  var word = "{@head?.written() else "r"}/{@rhythm.written()}"
  if @is_tied { word.add("~") }
  if @lyric is some(lyric) { word.add("={lyric}") }
  word
}

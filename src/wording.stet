// The lines that the server sends, each with its line ending. README.md describes them.
import ./key { Key }
import ./kinder { Shift, Trial }
import ./part { Mark, Part }
import ./piece { BarOutcome, Piece, Silence }
import ./pitch { Interval }
import ./rhythm { as_fraction }
import ./strain { Strain }

pub const ok_line = "ok\n"

pub fn error_line(number: Int, reason: Str) -> Text { "error line {number}: {reason}\n" }

pub fn moving_line(interval: Interval) -> Text {
  distance = interval.semitones.abs().with_noun("semitone", "semitones")
  match interval.semitones.sign() {
    1 => "moving up {distance}\n"
    -1 => "moving down {distance}\n"
    else => "moving {distance}\n"
  }
}

pub fn key_line(key: Key) -> Text {
  signature = key.signature().map(note => note.name())
  "key {key.name()} ({if signature.is_empty() { "no signs" } else { signature.join(" ") }})\n"
}

// Whether `line` has all of a transposed bar's words, in order, and then its marks.
pub spec fn shows(line: [u8], voice: Str, outcome: BarOutcome) -> Bool {
  match outcome {
    :skipped(number, reason) =>
      line == "skipped " + signed_decimal(number) + " " + voice + ": " + reason + "\n"
    :transposed(number, bar) => any marks: List<Text> {
      marks.size == bar.marks.size
        and line
          == "bar "
            + signed_decimal(number)
            + " "
            + voice
            + ": "
            + (bar.words + ["|"] + marks).join(" ")
            + "\n"
    }
  }
}

pub fn bar_line(voice: Str, outcome: BarOutcome) -> Text {
  claim shows(result, voice, outcome)

  match outcome {
    :skipped(number, reason) => "skipped {number} {voice}: {reason}\n"
    :transposed(number, bar) => {
      words = bar.words + ["|"] + bar.marks.map(mark => mark_word(mark, number))
      "bar {number} {voice}: {words.join(" ")}\n"
    }
  }
}

fn mark_word(mark: Mark, bar_number: Int) -> Text {
  match mark {
    :short(missing) => "short:{as_fraction(missing)}"
    :long(extra) => "long:{as_fraction(extra)}"
    :too_high => "too-high"
    :too_low => "too-low"
    :high_passage(first_bar) => "high-passage:{first_bar}-{bar_number}"
  }
}

// Whether `lines` name each of the silent bars once, as skipped or as rest.
pub spec fn shows_rest(lines: [u8], voice: Str, silence: Silence) -> Bool {
  Silence { first_bar, last_bar, mistake } = silence
  reason = mistake else return lines == rest_text(voice, first_bar, last_bar)
  lines
    == "skipped "
      + signed_decimal(first_bar)
      + " "
      + voice
      + ": "
      + reason
      + "\n"
      + rest_text(voice, first_bar + 1, last_bar)
}

spec fn rest_text(voice: Str, first: Int, last: Int) -> [u8] {
  if first > last { return [] }
  "bars " + signed_decimal(first) + "-" + signed_decimal(last) + " " + voice + ": rest\n"
}

pub fn rest_lines(voice: Str, silence: Silence) -> Text {
  proved require silence.first_bar <= silence.last_bar
  claim shows_rest(result, voice, silence)

  Silence { first_bar, last_bar, mistake } = silence
  reason = mistake else return rest_line(voice, first_bar, last_bar)
  skipped = bar_line(voice, :skipped(first_bar, reason))
  if first_bar == last_bar { skipped } else { skipped + rest_line(voice, first_bar + 1, last_bar) }
}

fn rest_line(voice: Str, first: Int, last: Int) -> Text { "bars {first}-{last} {voice}: rest\n" }

pub fn summary_lines(piece: Piece) -> Text {
  asked = piece.asked()
  from = piece.score.written_key()
  keys = piece.keys_used()
  var lines = ""
  for voice, part in piece.parts { lines.add(part_line(voice, part, asked.shift)) }
  lines.add(trial_line("asked", from, from.moved(piece.interval), asked))
  for trial in piece.suggestions() {
    lines.add(trial_line("kinder", from, keys.easiest_key(trial.shift), trial))
  }

  lines + "done\n"
}

fn part_line(voice: Str, part: Part, shift: Shift) -> Text {
  bars = "bars:{part.bar_count} skipped:{part.skipped_count} wrong-length:{part.wrong_length_count}"
  divided: Text = if part.divided_count > 0 { " divided:{part.divided_count}" } else { "" }
  "part {voice}: {bars}{divided} | {strain_words(part.strain_at(shift))}\n"
}

// The words between the label and the "|" are what to send after "transpose" to get that key.
fn trial_line(label: Str, from: Key, to: Key, trial: Trial) -> Text {
  var request = "{from.name()} to {to.name()}"
  if kinder.direction_of(trial.shift) is some(direction) { request.add(" {direction.name}") }
  "{label} {request} | {strain_words(trial.strain)}\n"
}

fn strain_words(strain: Strain) -> Text {
  "unreachable:{strain.unreachable} long-high:{as_fraction(strain.long_high)}"
    + " uncomfortable:{as_fraction(strain.uncomfortable)}"
}

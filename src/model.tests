// Sends generated pieces as text, and compares the replies with a slow model of README.md. The
// model keeps every note, reads accidentals by looking back, and calls nothing of the server's.
import ./session { Session }

type Signature = Int where -7 <= it <= 7  // sharps, or minus the flats
type Height = Int where 26 <= it <= 38    // letters above C0, so A3 to F5
type Sign = Int where -2 <= it <= 2
type Event = note(Height, Sign?) | rest

table Length | written: Str | eighths: Int {
  eighth     | "8"          | 1
  quarter    | "4"          | 2
  dotted     | "2."         | 6
  whole      | "1"          | 8
}

table Voice | ranges: Str                       | comfortable: (Int, Int) | outer: (Int, Int) {
  soprano   | "comfortable E4-C#5 outer C4-F5"  | (52, 61)                | (48, 65)
  alto      | "comfortable Bb3-F#4 outer A3-D5" | (46, 54)                | (45, 62)
}

type Line = bar(Voice, List<(Event, Length)>) | change_key(Signature)

data Heard { height: Int, semitone: Int }
data Sung { semitone: Int?, eighths: Int, bar: Int }

const major_keys = "Cb Gb Db Ab Eb Bb F C G D A E B F# C#"

fn key_name(signature: Int) -> Text { copy major_keys.words().list()[signature + 7] }

fn letter(height: Int) -> Text { copy "CDEFGAB"[height % 7..height % 7 + 1] }

fn event_text(event: Event) -> Text {
  :note(height, sign) = event else return "r"
  signs = if sign is some(amount) { ["bb", "b", "n", "#", "##"][amount + 2] } else { "" }
  "{letter(height)}{signs}{height / 7}"
}

// Returns what a signature, which may have more than seven signs, does to a letter.
fn by_signature(signature: Int, name: Str) -> Int {
  order = if signature > 0 { "FCGDAEB" } else { "BEADGCF" }
  order.repeat(4)[..signature.abs()].count(name) * signature.sign()
}

// Sings a bar from its text, as "F#4" or "r" for each note.
fn sight_read(signature: Int, heads: [Text]) -> List<Heard?> {
  List.filled_by(heads.size, at => {
    head = heads[at]
    index = try "CDEFGAB".find(head[0])
    octave = head.last_bytes(1)
    signed = heads[..at + 1].last_where(
      other => other.size > 2 and other[0] == head[0] and other.ends_with(octave)
    )
    alteration = if signed is some(other) {
      other.count("#") - other.count("b")
    } else {
      by_signature(signature, head[..1])
    }

    number = octave.to_int() else panic("no octave")
    Heard {
      height: 7 * number + index,
      semitone: 12 * number + [0, 2, 4, 5, 7, 9, 11][index] + alteration,
    }
  })
}

fn is_outside(semitone: Int?, shift: Int, range: (Int, Int)) -> Bool {
  semitone is some(written) and not (range.0 <= written + shift <= range.1)
}

// Returns each passage above the comfortable range, as its high notes.
fn high_passages(voice: Voice, part: [Sung], shift: Int) -> List<List<Sung>> {
  var passages = List<List<Sung>>(), last_high: Int? = none
  for at, note in part {
    if not is_outside(note.semitone, shift, (0, voice.comfortable.1)) { continue }
    goes_on = last_high is some(last) and part[last + 1..at].sum(between => between.eighths) < 2
    if not goes_on { passages.push([]) }
    passages[passages.size - 1].push(note)
    last_high = at
  }

  passages
}

fn eighths_in(notes: [Sung]) -> Int { notes.sum(note => note.eighths) }

fn fraction(eighths: Int) -> Text {
  if eighths % 8 == 0 { return "{eighths / 8}" }
  if eighths % 4 == 0 { return "{eighths / 4}/2" }
  if eighths % 2 == 0 { "{eighths / 2}/4" } else { "{eighths}/8" }
}

// Returns the marks for bar `number`, which is the last so far.
fn marks_for(voice: Voice, part: [Sung], number: Int, shift: Int) -> Text {
  bar = part.filter(note => note.bar == number)
  var marks = ""
  if eighths_in(bar) < 8 { marks.add(" short:{fraction(8 - eighths_in(bar))}") }
  if eighths_in(bar) > 8 { marks.add(" long:{fraction(eighths_in(bar) - 8)}") }
  if bar.any(note => is_outside(note.semitone, shift, (0, voice.outer.1))) {
    marks.add(" too-high")
  }

  if bar.any(note => is_outside(note.semitone, shift, (voice.outer.0, 999))) {
    marks.add(" too-low")
  }

  for passage in high_passages(voice, part, shift) {
    mark = " high-passage:{passage[0].bar}-{number}"
    is_here = passage.any(note => note.bar == number)
    if is_here and eighths_in(passage) >= 16 and not marks.contains(mark) { marks.add(mark) }
  }

  marks
}

fn choir_strain(parts: [List<Sung>], shift: Int) -> (Int, Int, Int) {
  var unreachable = 0, long_high = 0, uncomfortable = 0
  for voice in Voice.all {
    part = parts[Int(voice)]
    unreachable += part.count(note => is_outside(note.semitone, shift, voice.outer))
    long_high += high_passages(voice, part, shift)
      .map(notes => eighths_in(notes))
      .filter(total => total >= 16)
      .sum()
    uncomfortable += eighths_in(
      part.filter(note => is_outside(note.semitone, shift, voice.comfortable))
    )
  }

  (unreachable, long_high, uncomfortable)
}

// Checks a line such as "kinder C to Bb down | unreachable:0 …".
fn check_trial(line: Str, from: Signature, shift: Int, parts: [List<Sung>]) {
  (unreachable, long_high, uncomfortable) = choir_strain(parts, shift)
  direction = if shift > 0 { " up" } else if shift < 0 { " down" } else { "" }
  to = line.words().list()[3]
  expect line.cut(' ').1
    == "{key_name(from)} to {to}{direction} | unreachable:{unreachable}"
      + " long-high:{fraction(long_high)} uncomfortable:{fraction(uncomfortable)}"
  signature = (major_keys.words().list().find(to) else panic("not a usual key")) - 7
  expect (7 * (signature - from) - shift) % 12 == 0
}

test "a whole piece agrees with the model" (from: Signature, to: Signature, lines: List<Line>) {
  // Each sharp more is a fifth up, which is four letters and seven semitones.
  fifths = to - from
  shift = (7 * fifths + 6).floor_mod(12) - 6
  letters_up = 4 * fifths + 7 * ((shift - 7 * fifths) / 12)

  var conversation = Session(), signature = from
  var parts: List<List<Sung>> = [[], []], bar_counts = [0, 0]
  _ = conversation.answer("transpose {key_name(from)} to {key_name(to)}")
  for voice in Voice.all { _ = conversation.answer("voice {voice.name} {voice.ranges}") }
  for line in lines {
    match line {
      :change_key(next) => {
        signature = next
        _ = conversation.answer("key {key_name(next)}")
      }
      :bar(voice, events) => {
        bar_counts[Int(voice)] += 1
        number = bar_counts[Int(voice)]
        heads = events.map(((event, _)) => event_text(event))
        tails = List.filled_by(
          events.size,
          at => "{events[at].1.written}{if heads[at] == "r" { "" } else { "=õ{at}!" }}",
        )
        words = List.filled_by(events.size, at => "{heads[at]}/{tails[at]}")
        reply = conversation.answer("{voice.name}: {words.join(" ")}").text
        (music, marks) =
          (reply.strip_prefix("bar {number} {voice.name}:") else panic("{reply}")).cut('|')

        returned = music.words().list()
        expect returned.map(word => word.cut('/').1 else "").join(" ") == tails.join(" ")
        after = sight_read(
          signature + fifths,
          returned.map(word => copy word.trim_prefix("!").cut('/').0),
        )
        for at, before in sight_read(signature, heads) {
          expect after[at] == before.map(heard => Heard {
            height: heard.height + letters_up,
            semitone: heard.semitone + shift,
          })

          expect returned[at].starts_with("!") == is_outside(before?.semitone, shift, voice.outer)
          parts[Int(voice)].push(Sung {
            semitone: before?.semitone,
            eighths: events[at].1.eighths,
            bar: number,
          })
        }

        expect marks == "{marks_for(voice, parts[Int(voice)], number, shift)}\n"
      }
    }
  }

  summary = conversation.answer("end").text
  check_trial(summary.lines()[2], from, shift, parts)
  kinder = List
    .filled_by(25, at => at - 12)
    .filter(other => choir_strain(parts, other) < choir_strain(parts, shift))
    .sorted_by(other => (choir_strain(parts, other), (other - shift).abs(), other))
  suggested = summary.lines().filter(line => line.starts_with("kinder "))
  expect suggested.size == min(kinder.size, 3)
  for at, line in suggested { check_trial(line, from, kinder[at], parts) }
}

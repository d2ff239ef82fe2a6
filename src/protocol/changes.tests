// Changes of key and time, which go by a bar's number and hold for every voice.
import ./helpers { replies, sing, usual_opening }

test "a change of key moves by the same interval, and sets how the next bars are read" {
  expect sing(["key Gm", "s: B4/2 F#4/2", "key F#", "s: E4/2 B4/2"]) == [
    "key Am (no signs)",
    "bar 1 s: C5/2 G#4/2 |",
    "key G# (F## C# G# D# A# E# B#)",
    "bar 2 s: F4/2 C5/2 |",
  ]
}

test "a voice that's sent after another is read in each bar's own key and time" {
  expect sing(["s: F4/1", "key F", "time 3/4", "s: B4/2.", "a: F4/2 B4/2", "a: B3/2."]) == [
    "bar 1 s: G4/1 |",
    "key G (F#)",
    "ok",
    "bar 2 s: C5/2. |",
    "key A (F# C# G#)",
    "bar 1 a: G4/2 C5/2 |",
    "key G (F#)",
    "bar 2 a: C4/2. |",
  ]
}

test "a key and a time may be sent again in other words" {
  soprano = ["pickup 1/4", "s: D4/4", "time 3/4", "s: G4/2.", "key F", "s: B4/2."]
  expect sing(soprano + ["key Em", "time 6/8", "a: D4/4", "a: F4/2.", "a: B3/2"]) == [
    "ok",
    "bar 0 s: E4/4 |",
    "ok",
    "bar 1 s: A4/2. |",
    "key G (F#)",
    "bar 2 s: C5/2. |",
    "key F#m (F# C# G#)",
    "ok",
    "bar 0 a: E4/4 |",
    "bar 1 a: G4/2. |",
    "key G (F#)",
    "bar 2 a: C4/2 | short:1/4",
  ]
}

test "a key or a time that disagrees with a bar that's been sent is refused" {
  expect sing(["s: G4/1", "a: D4/1", "s: A4/1", "key D", "a: C4/1", "end"]) == [
    "bar 1 s: A4/1 |",
    "bar 1 a: E4/1 |",
    "bar 2 s: B4/1 |",
    "key E (F# C# G# D#)",
    "error line 8: the key of bar 2 is already fixed as G",
  ]
  expect sing(["time 6/8", "s: r/2.", "time 2/4", "a: X", "end"]).last()
    == "error line 7: the time of bar 1 is already fixed as 6/8"
}

test "a skipped bar fixes its key and time too" {
  expect sing(["s: G4/1", "key F", "time 2/4", "s: X", "a: B3/1", "a: B3/2", "s: B4/2"]) == [
    "bar 1 s: A4/1 |",
    "key G (F#)",
    "ok",
    "skipped 2 s: 'X' isn't a note or a rest",
    "key A (F# C# G#)",
    "bar 1 a: C4/1 |",
    "key G (F#)",
    "bar 2 a: C4/2 |",
    "bar 3 s: C5/2 |",
  ]
}

test "a key line comes before a bar that's sent back, and names that bar's key" {
  soprano = ["s: r/1", "key Em", "s: r/1", "key F", "s: r/1"]
  expect sing(soprano + ["a: X", "a: r/1"]).last_items(3)
    == ["skipped 1 a: 'X' isn't a note or a rest", "key F#m (F# C# G#)", "bar 2 a: r/1 |"]
}

test "a time before a pickup waits for bar 1, whatever is sent between" {
  soprano = ["pickup 1/4", "time 3/4", "s: r/4", "s: r/2.", "time 2/4", "s: r/2"]
  expect sing(soprano + ["time 3/4", "a: r/4", "s: r/2", "a: r/2."]).last_items(3)
    == ["bar 0 a: r/4 |", "bar 3 s: r/2 |", "bar 1 a: r/2. |"]
  expect sing(soprano + ["time 2/4", "a: r/4", "s: r/2", "a: r/2"]).last_items(2)
    == ["bar 3 s: r/2 |", "error line 13: the time of bar 1 is already fixed as 3/4"]
}

test "a piece can change key or time at 10,000 bars" {
  changes = "time 3/4\ns: G4/2.\ntime 4/4\ns: G4/1\n".repeat(5000)
  lines = sing(["{changes}time 2/2", "s: G4/1", "time 3/4", "s: G4/2.", "end"])
  expect lines.count(line => line.starts_with("bar ") and line.ends_with("|")) == 10_001
  expect lines.last_items(3) == [
    "bar 10001 s: A4/1 |",
    "ok",
    "error line 20007: a piece can change key or time at 10000 bars",
  ]
}

test "a new name for the same signature is kept at 10,000 bars" {
  (count, number, name) = each((8, 9999, "Em"), (9, 10_000, "G"), (10, 10_001, "G"))
  renames = "key Em\ns: r/1\nkey G\ns: r/1\n".repeat(5000) + "key Em\ns: r/1"
  rests = "rest a 999\n".repeat(10) + "rest a {count}"
  expect sing([renames, rests, "key F", "a: r/1"]).last()
    == "error line 20018: the key of bar {number} is already fixed as {name}"
}

const key_names = ["G", "Em", "F", "Dm", "A"]

type KeyIndex = Int where 0 <= it < 5
type Beats = Int where 2 <= it <= 4

// What's printed at the start of a bar.
data Heading { key: KeyIndex?, beats: Beats? }

fn Heading.lines(self) -> Text {
  var lines = ""
  if @key is some(at) { lines.add("key {key_names[at]}\n") }
  if @beats is some(beats) { lines.add("time {beats}/4\n") }
  lines
}

// Returns each of the voice's bars, after the signature of the last key line before it.
fn bars_as_read(voice: Str, lines: Str) -> List<Text> {
  var bars = List<Text>(), signature = ""
  for reply in replies("{usual_opening}\n{lines}") {
    if reply.starts_with("key ") { signature = reply.cut('(').1 else panic("no signature") }
    if reply.contains(" {voice}: ") { bars.push("({signature} {reply}") }
  }

  bars
}

// The voice that gets to a bar first sends its heading, and the other may send them all again.
test "in any order, each voice comes back as it would alone" (
  score: List<Heading>,
  has_pickup: Bool,
  repeats: Bool,
  turns: List<Bool>,
) {
  voices = ["s", "a"]
  start: Text = if has_pickup { "pickup 1/4\n" } else { "" }
  var together = copy start, alone = [start, start], sent = [0, 0]
  for is_alto in turns {
    voice = Int(is_alto)
    heading = score.get(sent[voice])?.lines() else ""
    bar = "{voices[voice]}: F4/4 B4/4 Cn5/4\n"
    if repeats or sent[voice] >= sent[1 - voice] { together.add(heading) }
    together.add(bar)
    alone[voice].add(heading + bar)
    sent[voice] += 1
  }

  for at, voice in voices {
    expect bars_as_read(voice, together) == bars_as_read(voice, alone[at])
  }
}

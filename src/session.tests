import ./protocol/helpers { replies }

const alto = "voice alto comfortable C4-C5 outer A3-E5"

// Returns the replies to `lines`, in a piece for one alto that's moved up a tone from C.
fn sing(lines: Str) -> List<Text> { replies("transpose C to D\n{alto}\n{lines}").split_off(3) }

test "the notes outside the outer range are marked, by how they sound" {
  expect sing("alto: G3/2 D5/2") == ["bar 1 alto: A3/2 E5/2 |"]
  expect sing("alto: D#5/2 D5/2") == ["bar 1 alto: !E#5/2 !E5/2 | too-high"]
  expect sing("alto: Ebb5/2 F##3/2") == ["bar 1 alto: Fb5/2 G##3/2 |"]
  expect sing("alto: Gb3/2=la E5/2") == ["bar 1 alto: !Ab3/2=la !F5/2 | too-high too-low"]
}

test "each voice has its own range and its own count of bars" {
  expect sing("alto: C3/1\nvoice bass comfortable G2-C4 outer E2-E4\nbass: C3/1\nalto: C4/1")
    == ["bar 1 alto: !D3/1 | too-low", "ok", "bar 1 bass: D3/1 |", "bar 2 alto: D4/1 |"]
}

fn refusal_of(lines: Str) -> Text {
  (start, reason) = (sing(lines).last() else panic("no reply")).cut_text(": ")
  if start.starts_with("error line ") { reason else "" } else { panic("it wasn't refused") }
}

// Returns the marks on each of the alto's bars, which `bars` separates by "|".
fn marks(bars: Str) -> List<Text> {
  lines = bars.split('|').map(bar => "alto: {bar}")
  sing(lines.join("\n")).map(reply => copy (reply.cut_last('|').1 else panic("no bar")).trim())
}

// In this piece B4 is high and Bb4 isn't.
test marks {
  "Bb4/1 | Bb4/1 | Bb4/1"                  => ["", "", ""]
  "C4/1 | B4/1 | B4/1 | B4/4 C4/2. | B4/1" => ["", "", "high-passage:2-3", "high-passage:2-4", ""]
  // It takes eight quarters of high notes.
  "B4/1 | B4/2... r/16"                    => ["", ""]
  // A short breath or dip doesn't end it, and doesn't count toward it.
  "B4/2.. r/8 | C4/16 B4/2... | B4/4 r/2." => ["", "", "high-passage:1-3"]
  // A quarter note of relief does, however it's made up.
  "B4/2.. r/8 | C4/8 B4/2.. | B4/1"        => ["", "", ""]
  // A note that's out of reach is high too.
  "C6/1 | C6/1"                            => ["too-high", "too-high high-passage:1-2"]
}

test "tied notes count in full toward the strain" {
  expect sing("alto: E5/1~\nalto: E5/2~ E5/2\nend")[1..3] == [
    "bar 2 alto: !F5/2~ !F5/2 | too-high high-passage:1-2",
    "part alto: bars:2 skipped:0 wrong-length:0 | unreachable:3 long-high:2 uncomfortable:2",
  ]
}

test "a passage is followed through other voices' bars" {
  soprano = "voice soprano comfortable C4-F5 outer A3-A5"
  expect sing("{soprano}\nalto: C5/1\nsoprano: C5/1\nsoprano: C5/1\nalto: C5/1").last_items(2)
    == ["bar 2 soprano: D5/1 |", "bar 2 alto: D5/1 | high-passage:1-2"]
}

test "the end of a piece sums up each part" {
  bars = "alto: B4/1\nalto: B4/1\nalto: E5/4 C3/8\nalto: oops\nalto: B4/1"
  lines = sing("{bars}\nvoice bass comfortable G2-C4 outer E2-E4\nend")
  expect lines.filter(line => line.starts_with("part ")) == [
    "part alto: bars:5 skipped:1 wrong-length:1 | unreachable:2 long-high:13/4 uncomfortable:27/8",
    "part bass: bars:0 skipped:0 wrong-length:0 | unreachable:0 long-high:0 uncomfortable:0",
  ]
  expect lines.last() == "done"
}

test "kinder keys are suggested for the choir as a whole" {
  bass = "voice bass comfortable G2-C4 outer F2-E4"
  expect sing("{bass}\nalto: E5/2 C5/2\nbass: G2/4 C3/2.\nend").last_items(5) == [
    "asked C to D up | unreachable:1 long-high:0 uncomfortable:1",
    "kinder C to C | unreachable:0 long-high:0 uncomfortable:1/2",
    "kinder C to B down | unreachable:0 long-high:0 uncomfortable:3/4",
    "kinder C to Bb down | unreachable:0 long-high:0 uncomfortable:3/4",
    "done",
  ]
}

test "a suggested key is spelled to suit all of the piece's keys" {
  // Db has fewer signs than C#, but it would take Ab to Bbb.
  bar = "alto: B3/2 B4/2"
  strain = "unreachable:0 long-high:0 uncomfortable:0"
  expect sing("{bar}\nend").has("kinder C to Db up | {strain}")
  expect sing("{bar}\nkey Ab\nkey C\nend").has("kinder C to C# up | {strain}")
}

test "a key that's replaced before its bar has no say in how a suggestion is spelled" {
  bar = "alto: B3/2 B4/2"
  strain = "unreachable:0 long-high:0 uncomfortable:0"
  expect sing("key Ab\nkey C\n{bar}\nend").has("kinder C to Db up | {strain}")
  expect sing("key Ab\nalto: r/1\nkey C\n{bar}\nend").has("kinder C to C# up | {strain}")
}

test "nothing is suggested when no key is kinder" {
  expect sing("alto: G4/1\nend").last_items(2)
    == ["asked C to D up | unreachable:0 long-high:0 uncomfortable:0", "done"]
  expect replies("transpose Em to Em\nend").last_items(2)
    == ["asked Em to Em | unreachable:0 long-high:0 uncomfortable:0", "done"]
}

const choir_voices = """
  transpose G to A
  voice s comfortable C4-E5 outer A3-A5
  voice a comfortable A3-B4 outer G3-D5
  """

// The same as `duet`, with sopranos who can sing a tone higher.
fn choir(lines: [Str]) -> List<Text> { replies("{choir_voices}\n{lines.join("\n")}").split_off(4) }

test "bars of rest are counted" {
  expect choir(["s: G4/1", "rest s 8", "s: B4/1", "rest s 1", "rest a 999", "end"]) == [
    "bar 1 s: A4/1 |",
    "bars 2-9 s: rest",
    "bar 10 s: C5/1 |",
    "bars 11-11 s: rest",
    "bars 1-999 a: rest",
    "part s: bars:11 skipped:0 wrong-length:0 | unreachable:0 long-high:0 uncomfortable:0",
    "part a: bars:999 skipped:0 wrong-length:0 | unreachable:0 long-high:0 uncomfortable:0",
    "asked G to A up | unreachable:0 long-high:0 uncomfortable:0",
    "done",
  ]
}

test "a rest may begin with the pickup, and takes a time from before it to bar 1" {
  expect choir(["time 3/4", "pickup 1/4", "rest s 3", "s: G4/2.", "a: D4/4", "a: D4/1"]) == [
    "ok",
    "ok",
    "bars 0-2 s: rest",
    "bar 3 s: A4/2. |",
    "bar 0 a: E4/4 |",
    "bar 1 a: E4/1 | long:1/4",
  ]
}

test "a time before a pickup is refused by a rest only if that reaches bar 1" {
  start = ["pickup 1/4", "rest s 2", "time 3/4"]
  refused = "the time of bar 1 is already fixed as 4/4"
  expect choir(start + ["rest a 2"])[3..] == ["error line 7: {refused}"]
  expect choir(start + ["rest a 1", "rest a 1"])[3..]
    == ["bars 0-0 a: rest", "error line 8: {refused}"]
}

test "a key just before a rest belongs to its first bar" {
  expect choir(["s: G4/1", "key F", "rest s 4", "s: B4/1", "a: F4/1", "a: F4/1"]) == [
    "bar 1 s: A4/1 |",
    "key G (F#)",
    "bars 2-5 s: rest",
    "bar 6 s: C5/1 |",
    "key A (F# C# G#)",
    "bar 1 a: G4/1 |",
    "key G (F#)",
    "bar 2 a: G4/1 |",
  ]
}

test "a rest in another voice's key and time gets no key line, and the bar after it does" {
  expect choir(["s: G4/1", "key F", "time 3/4", "s: F4/2.", "a: F4/1", "rest a 3", "a: B4/2."]) == [
    "bar 1 s: A4/1 |",
    "key G (F#)",
    "ok",
    "bar 2 s: G4/2. |",
    "key A (F# C# G#)",
    "bar 1 a: G4/1 |",
    "bars 2-4 a: rest",
    "key G (F#)",
    "bar 5 a: C5/2. |",
  ]
}

test "bars of rest count as sent" {
  expect choir(["rest s 4", "a: D4/1", "time 3/4", "a: D4/2."]) == [
    "bars 1-4 s: rest",
    "bar 1 a: E4/1 |",
    "ok",
    "error line 7: the time of bar 2 is already fixed as 4/4",
  ]
  expect choir(["s: G4/1", "time 3/4", "rest a 2"])
    == ["bar 1 s: A4/1 |", "ok", "error line 6: the time of bar 1 is already fixed as 4/4"]
  expect choir(["rest s 1", "pickup 1/4"])
    == ["bars 1-1 s: rest", "error line 5: the pickup has to be given before the first bar"]
  expect choir(["rest s 1", "lower s comfortable C4-C5 outer A3-E5"])
    == ["bars 1-1 s: rest", "error line 5: a half has to be given before its voice's first bar"]
}

test "a rest fixes its last bar, and not the one after" {
  expect choir(["rest s 999", "rest a 998", "key F", "a: r/1"]).last()
    == "error line 7: the key of bar 999 is already fixed as G"
  expect choir(["rest s 999", "rest a 999", "key F", "a: r/1"]).last() == "bar 1000 a: r/1 |"
}

test "a rest needs a voice, and a plain number from 1 to 999" {
  count = each("0", "1000", "08", "+8", "-8", "-0", "8.", "1/4", "H", "9".repeat(30))
  expect choir(["rest s {count}"])
    == ["error line 4: '{count}' isn't a number of bars from 1 to 999"]
  expect choir(["rest t 2"]) == ["error line 4: there's no voice called 't'"]
  expect choir([each("rest", "rest s", "rest 2", "rest s 2 bars")])
    == ["error line 4: expected 'rest NAME N'"]
  expect replies("rest s 2") == ["error line 1: a piece begins with 'transpose KEY to KEY'"]
}

test "a voice may be called rest" {
  expect choir(["voice rest comfortable C4-E5 outer A3-A5", "rest rest 2", "rest: G4/1"])
    == ["ok", "bars 1-2 rest: rest", "bar 3 rest: A4/1 |"]
}

test "a rest is a break in high singing" {
  expect choir(["s: F5/1", "rest s 1", "s: F5/1", "s: F5/1"]) == [
    "bar 1 s: G5/1 |",
    "bars 2-2 s: rest",
    "bar 3 s: G5/1 |",
    "bar 4 s: G5/1 | high-passage:3-4",
  ]
}

// Whether the sopranos' high passage goes on through `between`, which `;` cuts into lines.
fn stays_high(between: Str) -> Bool {
  lines = choir(["s: F5/1", between.replace("; ", "\n"), "time 4/4", "s: F5/1"])
  last = lines.last() else panic("no reply")
  if last.starts_with("bar ") { last.contains("high-passage:1-") } else { panic("it was refused") }
}

// It takes a quarter note, in whatever times the silent bars have.
test stays_high {
  "time 1/128; rest s 31"                                       => true
  "time 1/128; rest s 32"                                       => false
  "time 1/8; rest s 1; rest s 1"                                => false
  "time 1/8; rest s 1; s: r/8"                                  => false
  "rest a 1; time 1/8; rest a 1; time 1/32; rest a 3; rest s 4" => true
  "rest a 1; time 1/32; rest a 3; time 1/8; rest a 1; rest s 4" => true
  "rest a 1; time 1/32; rest a 1; time 3/16; a:; time 1/32; rest a 1; rest s 3" => false
}

test "a tie into a rest skips its first bar, and the voice still comes in afresh" {
  expect choir(["s: Fn4/1~", "rest s 4", "s: F4/1", "end"])[..5] == [
    "bar 1 s: Gn4/1~ |",
    "skipped 2 s: F4 is tied to a rest",
    "bars 3-5 s: rest",
    "bar 6 s: G4/1 |",
    "part s: bars:6 skipped:1 wrong-length:0 | unreachable:0 long-high:0 uncomfortable:0",
  ]
}

test "a single bar of rest after a tie is skipped, and is still a break" {
  expect choir(["s: F5/1~", "rest s 1", "s: F5/1"])
    == ["bar 1 s: G5/1~ |", "skipped 2 s: F#5 is tied to a rest", "bar 3 s: G5/1 |"]
}

test "a rest is skipped for just the ties that a written one would be" {
  before = each("s: G4+B4~/1", "s: G4+B4/1~", "s: G4/1~\ns:")
  expect choir([before, "rest s 1", "end"]) == choir([before, "s: r/1", "end"])
  harmless = each("s: G4/2~ G4/2\ns:", "s: G4/1~\ns: X", "a: G4/1~\nrest s 2")
  expect choir([harmless, "rest s 2"]).last() == "bars 3-4 s: rest"
}

test "a rest that wasn't split at a change of key shows up only if the key line is repeated" {
  start = ["rest s 2", "key F", "s: B4/1", "a: D4/1"]
  expect choir(start + ["a: B4/1"]).last() == "bar 2 a: C5/1 |"
  expect choir(start + ["key F", "a: B4/1"]) == [
    "bars 1-2 s: rest",
    "key G (F#)",
    "bar 3 s: C5/1 |",
    "key A (F# C# G#)",
    "bar 1 a: E4/1 |",
    "key G (F#)",
    "error line 9: the key of bar 2 is already fixed as G",
  ]
}

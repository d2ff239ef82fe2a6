// The `rest` command, which stands for whole bars of silence.
import ./helpers { replies, sing }

test "bars of rest are counted" {
  expect sing(["s: G4/1", "rest s 8", "s: B4/1", "rest s 1", "rest a 999", "end"]) == [
    "bar 1 s: A4/1 |",
    "bars 2-9 s: rest",
    "bar 10 s: C5/1 |",
    "bars 11-11 s: rest",
    "bars 1-999 a: rest",
    "part s: bars:11 skipped:0 wrong-length:0 | unreachable:0 long-high:0 uncomfortable:0",
    "part a: bars:999 skipped:0 wrong-length:0 | unreachable:0 long-high:0 uncomfortable:0",
    "asked G to A up | unreachable:0 long-high:0 uncomfortable:0",
    "done",
  ]
}

test "a rest needs a voice, and a plain number from 1 to 999" {
  count = each("0", "1000", "08", "+8", "-8", "-0", "8.", "1/4", "H", "9".repeat(30))
  expect sing(["rest s {count}"])
    == ["error line 4: '{count}' isn't a number of bars from 1 to 999"]
  expect sing(["rest t 2"]) == ["error line 4: there's no voice called 't'"]
  expect sing([each("rest", "rest s", "rest 2", "rest s 2 bars")])
    == ["error line 4: expected 'rest NAME N'"]
  expect replies("rest s 2") == ["error line 1: a piece begins with 'transpose KEY to KEY'"]
}

test "a voice may be called rest" {
  expect sing(["voice rest comfortable C4-E5 outer A3-A5", "rest rest 2", "rest: G4/1"])
    == ["ok", "bars 1-2 rest: rest", "bar 3 rest: A4/1 |"]
}

test "a rest may begin with the pickup, and takes a time from before it to bar 1" {
  expect sing(["time 3/4", "pickup 1/4", "rest s 3", "s: G4/2.", "a: D4/4", "a: D4/1"]) == [
    "ok",
    "ok",
    "bars 0-2 s: rest",
    "bar 3 s: A4/2. |",
    "bar 0 a: E4/4 |",
    "bar 1 a: E4/1 | long:1/4",
  ]
}

test "the last pickup and the last time count, and another voice's rest may be what reaches bar 1" {
  settings: List<Str> = ["pickup 1/4", "pickup 3/8", "time 3/4", "time 2/4"]
  expect sing(settings + ["s: G4/4", "rest a 2", "a: D4/2.", "s: G4/2"]) == [
    "ok",
    "ok",
    "ok",
    "ok",
    "bar 0 s: A4/4 | short:1/8",
    "bars 0-1 a: rest",
    "bar 2 a: E4/2. | long:1/4",
    "bar 1 s: A4/2 |",
  ]
}

test "a time before a pickup is refused by a rest only if that reaches bar 1" {
  start = ["pickup 1/4", "rest s 2", "time 3/4"]
  refused = "the time of bar 1 is already fixed as 4/4"
  expect sing(start + ["rest a 2"])[3..] == ["error line 7: {refused}"]
  expect sing(start + ["rest a 1", "rest a 1"])[3..]
    == ["bars 0-0 a: rest", "error line 8: {refused}"]
}

test "a key just before a rest belongs to its first bar" {
  expect sing(["s: G4/1", "key F", "rest s 4", "s: B4/1", "a: F4/1", "a: F4/1"]) == [
    "bar 1 s: A4/1 |",
    "key G (F#)",
    "bars 2-5 s: rest",
    "bar 6 s: C5/1 |",
    "key A (F# C# G#)",
    "bar 1 a: G4/1 |",
    "key G (F#)",
    "bar 2 a: G4/1 |",
  ]
}

test "a rest in another voice's key and time gets no key line, and the bar after it does" {
  expect sing(["s: G4/1", "key F", "time 3/4", "s: F4/2.", "a: F4/1", "rest a 3", "a: B4/2."]) == [
    "bar 1 s: A4/1 |",
    "key G (F#)",
    "ok",
    "bar 2 s: G4/2. |",
    "key A (F# C# G#)",
    "bar 1 a: G4/1 |",
    "bars 2-4 a: rest",
    "key G (F#)",
    "bar 5 a: C5/2. |",
  ]
}

test "bars of rest count as sent" {
  expect sing(["rest s 4", "a: D4/1", "time 3/4", "a: D4/2."]) == [
    "bars 1-4 s: rest",
    "bar 1 a: E4/1 |",
    "ok",
    "error line 7: the time of bar 2 is already fixed as 4/4",
  ]
  expect sing(["s: G4/1", "time 3/4", "rest a 2"])
    == ["bar 1 s: A4/1 |", "ok", "error line 6: the time of bar 1 is already fixed as 4/4"]
  expect sing(["rest s 1", "pickup 1/4"])
    == ["bars 1-1 s: rest", "error line 5: the pickup has to be given before the first bar"]
  expect sing(["rest s 1", "lower s comfortable C4-C5 outer A3-E5"])
    == ["bars 1-1 s: rest", "error line 5: a half has to be given before its voice's first bar"]
}

test "a rest fixes its last bar, and not the one after" {
  expect sing(["rest s 999", "rest a 998", "key F", "a: r/1"]).last()
    == "error line 7: the key of bar 999 is already fixed as G"
  expect sing(["rest s 999", "rest a 999", "key F", "a: r/1"]).last() == "bar 1000 a: r/1 |"
}

test "a rest that wasn't split at a change of key shows up only if the key line is repeated" {
  start = ["rest s 2", "key F", "s: B4/1", "a: D4/1"]
  expect sing(start + ["a: B4/1"]).last() == "bar 2 a: C5/1 |"
  expect sing(start + ["key F", "a: B4/1"]) == [
    "bars 1-2 s: rest",
    "key G (F#)",
    "bar 3 s: C5/1 |",
    "key A (F# C# G#)",
    "bar 1 a: E4/1 |",
    "key G (F#)",
    "error line 9: the key of bar 2 is already fixed as G",
  ]
}

test "a rest is a break in high singing" {
  expect sing(["s: F5/1", "rest s 1", "s: F5/1", "s: F5/1"]) == [
    "bar 1 s: G5/1 |",
    "bars 2-2 s: rest",
    "bar 3 s: G5/1 |",
    "bar 4 s: G5/1 | high-passage:3-4",
  ]
}

// Whether the sopranos' high passage goes on through `between`, which `;` cuts into lines.
fn stays_high(between: Str) -> Bool {
  lines = sing(["s: F5/1", between.replace("; ", "\n"), "time 4/4", "s: F5/1"])
  last = lines.last() else panic("no reply")
  if last.starts_with("bar ") { last.contains("high-passage:1-") } else { panic("it was refused") }
}

// It takes a quarter note, in whatever times the silent bars have.
test stays_high {
  "time 1/128; rest s 31"                                       => true
  "time 1/128; rest s 32"                                       => false
  "time 1/8; rest s 1; rest s 1"                                => false
  "time 1/8; rest s 1; s: r/8"                                  => false
  "rest a 1; time 1/8; rest a 1; time 1/32; rest a 3; rest s 4" => true
  "rest a 1; time 1/32; rest a 3; time 1/8; rest a 1; rest s 4" => true
  "rest a 1; time 1/32; rest a 1; time 3/16; a:; time 1/32; rest a 1; rest s 3" => false
}

test "a tie into a rest skips its first bar, and the voice still comes in afresh" {
  expect sing(["s: Fn4/1~", "rest s 4", "s: F4/1", "end"])[..5] == [
    "bar 1 s: Gn4/1~ |",
    "skipped 2 s: F4 is tied to a rest",
    "bars 3-5 s: rest",
    "bar 6 s: G4/1 |",
    "part s: bars:6 skipped:1 wrong-length:0 | unreachable:0 long-high:0 uncomfortable:0",
  ]
}

test "a single bar of rest after a tie is skipped, and is still a break" {
  expect sing(["s: F5/1~", "rest s 1", "s: F5/1"])
    == ["bar 1 s: G5/1~ |", "skipped 2 s: F#5 is tied to a rest", "bar 3 s: G5/1 |"]
}

test "a rest is skipped for just the ties that a written one would be" {
  before = each("s: G4+B4~/1", "s: G4+B4/1~", "s: G4/1~\ns:")
  expect sing([before, "rest s 1", "end"]) == sing([before, "s: r/1", "end"])
  harmless = each("s: G4/2~ G4/2\ns:", "s: G4/1~\ns: X", "a: G4/1~\nrest s 2")
  expect sing([harmless, "rest s 2"]).last() == "bars 3-4 s: rest"
}

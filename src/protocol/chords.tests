// Chords in a voice that has no halves. The ties between chords are in ties.tests.
import ./helpers { sing }

test "a chord comes back in the same order, and its length counts once" {
  expect sing(["s: G4/4=Mu G4+B4/4=lau- D5+B4+G4/2=lu", "s: G4+B4/2.", "end"]) == [
    "bar 1 s: A4/4=Mu A4+C5/4=lau- E5+C5+A4/2=lu |",
    "bar 2 s: A4+C5/2. | short:1/4",
    "part s: bars:2 skipped:0 wrong-length:1 divided:2 | unreachable:0 long-high:0 uncomfortable:0",
    "part a: bars:0 skipped:0 wrong-length:0 | unreachable:0 long-high:0 uncomfortable:0",
    "asked G to A up | unreachable:0 long-high:0 uncomfortable:0",
    "done",
  ]
}

test "a sign in one line holds for the other" {
  expect sing(["s: A4+C#5/4 C5+E5/4 Fn4+F5/4 F4+Cn5/4"])
    == ["bar 1 s: B4+D#5/4 D5+F5/4 Gn4+G#5/4 Gn4+Dn5/4 |"]
}

test "each pitch of a chord is marked and counted, in every key that's tried" {
  expect sing(["s: F3+A5/2 G3+G5/2", "s: A5+B5/1", "end"]) == [
    "bar 1 s: !G3+!B5/2 A3+A5/2 | too-high too-low",
    "bar 2 s: !B5+!C6/1 | too-high high-passage:1-2",
    "part s: bars:2 skipped:0 wrong-length:0 divided:2 | unreachable:4 long-high:2 uncomfortable:2",
    "part a: bars:0 skipped:0 wrong-length:0 | unreachable:0 long-high:0 uncomfortable:0",
    "asked G to A up | unreachable:4 long-high:2 uncomfortable:2",
    "kinder G to C down | unreachable:2 long-high:0 uncomfortable:1",
    "kinder G to B down | unreachable:2 long-high:0 uncomfortable:1",
    "kinder G to Bb down | unreachable:2 long-high:0 uncomfortable:1",
    "done",
  ]
}

test "a chord can't have a rest, five pitches, or one letter and octave twice" {
  word = each("G4+G#4/1", "G4+B4+G4/1", "C4+D4+E4+G4+A4/1")
  rule = "a chord has up to four pitches, and no two with the same letter and octave"
  expect sing(["s: {word}", "s: r+G4/1", "s: C4+D4+G4+G5/1"]) == [
    "skipped 1 s: '{word}' isn't a note or a rest ({rule})",
    "skipped 2 s: 'r+G4/1' isn't a note or a rest",
    "bar 3 s: D4+E4+A4+A5/1 |",
  ]
}

test "a chord can't have one sound twice, whether by its signs, the key, the bar or a tie" {
  expect sing(["s: B#4+C5/1", "s: F4+D5+Gb4/1", "s: B#4/2 C5+B4/2", "s: B#4/1~", "s: B4+C5/1"]) == [
    "skipped 1 s: B#4+C5 has the same sound twice",
    "skipped 2 s: F#4+D5+Gb4 has the same sound twice",
    "skipped 3 s: C5+B#4 has the same sound twice",
    "bar 4 s: C##5/1~ |",
    "skipped 5 s: B#4+C5 has the same sound twice",
  ]
}

test "a mistake in a chord costs only its bar" {
  words = [
    "G4+G#4/1",
    "B#4+C5/1",
    "r+G4/1",
    "C4+D4+E4+G4+A4/1",
    "G4~+B4/1~",
    "G4~/1",
    "G4+H4/1",
    "G4/2=la\u{a0}G4+B4/2",
    "G4/1=a+B4",
    "G4/1=a",
  ]
  lines = sing(["s: {words.join("\ns: ")}", "end"])
  for number in 1..=9 { expect lines[number - 1].starts_with("skipped {number} s: ") }
  expect lines[5..7] == [
    "skipped 6 s: 'G4~/1' isn't a note or a rest",
    "skipped 7 s: 'G4+H4/1' isn't a note or a rest (write B for H, and Bb for B)",
  ]
  expect lines[9..] == [
    "bar 10 s: A4/1=a |",
    "part s: bars:10 skipped:9 wrong-length:0 | unreachable:0 long-high:0 uncomfortable:0",
    "part a: bars:0 skipped:0 wrong-length:0 | unreachable:0 long-high:0 uncomfortable:0",
    "asked G to A up | unreachable:0 long-high:0 uncomfortable:0",
    "done",
  ]
}

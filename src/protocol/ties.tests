// What a tie carries, and the ties that skip a bar.
import ./helpers { sing }

test "a note that's tied over the barline has its accidental again" {
  expect sing(["key C", "s: r/2 F#4/4~=aa F4/4~", "s: F#4/2 F4/2"])
    == ["key D (F# C#)", "bar 1 s: r/2 G#4/4~=aa G4/4~ |", "bar 2 s: G#4/2 G4/2 |"]
}

test "a tie may change its spelling, but not its sound" {
  expect sing(["key C", "s: F#4/2~ Gb4/2"])[1..] == ["bar 1 s: G#4/2~ Ab4/2 |"]
  expect sing(["s: C4/2~ D4/2"]) == ["skipped 1 s: C4 is tied to D4"]
  expect sing(["s: C4/2~ r/2"]) == ["skipped 1 s: C4 is tied to a rest"]
  expect sing(["key C", "s: F#4/1~", "s: Fn4/1", "s: G4/1"])[1..]
    == ["bar 1 s: G#4/1~ |", "skipped 2 s: F#4 is tied to F4", "bar 3 s: A4/1 |"]
}

test "a tie that's copied as it's printed carries its accidental, to the tied note alone" {
  expect sing(["s: Fn4/1~=la", "s: F4/2 A5/2=lu", "s: Fn4/1~", "s: F4/4~ F4/4 F4/2"]) == [
    "bar 1 s: Gn4/1~=la |",
    "bar 2 s: Gn4/2 !B5/2=lu | too-high",
    "bar 3 s: Gn4/1~ |",
    "bar 4 s: Gn4/4~ G4/4 G#4/2 |",
  ]
}

test "a tied note comes back the same, whether or not its sign is written again" {
  (letter, sign) = (each("F", "B"), each("bb", "b", "n", "#"))
  between = each("", "\ns:", "\ns:\ns:", "\nkey Cb\ns:", "\na: {letter}4/1\nkey C#\ns:")
  chain = each(1, 2, 3)
  start = "s: {letter}{sign}4/4~"
  as_printed = sing([start + "{between} {letter}4/4~".repeat(chain), "end"])
  expect as_printed == sing([start + "{between} {letter}{sign}4/4~".repeat(chain), "end"])
  expect as_printed.last() == "done" and not as_printed.any(line => line.starts_with("skipped"))
}

test "a tie carries its pitch through a change of key, but not to a note with another sign" {
  expect sing(["s: F4/1~", "key F", "s: F4/1~", "s: F4/2 F4/2~", "s: F#4/1"]) == [
    "bar 1 s: G4/1~ |",
    "key G (F#)",
    "bar 2 s: G#4/1~ |",
    "bar 3 s: G#4/2 Gn4/2~ |",
    "skipped 4 s: F4 is tied to F#4",
  ]
}

test "a tie carries nothing to another octave, another voice, or past a skipped bar" {
  expect sing(["s: Fn4/1~", "s: F5/1"])[1] == "skipped 2 s: F4 is tied to F#5"
  expect sing(["s: Fn4/1~", "a: F4/1"])[1] == "bar 1 a: G4/1 |"
  expect sing(["s: Fn4/1~", "s: X", "s: F4/1"])[2] == "bar 3 s: G4/1 |"
}

test "a tie after a chord's length holds every pitch, wherever it stands in the next" {
  expect sing(["s: Fn4+Bb4/1~", "s: D5+B4+F4/2 G4+B4/2~", "s: G4/1"]) == [
    "bar 1 s: Gn4+Cn5/1~ |",
    "bar 2 s: E5+Cn5+Gn4/2 A4+C#5/2~ |",
    "skipped 3 s: B4 is tied to G4",
  ]
}

test "one line may hold while another moves" {
  expect sing([
    "s: Fn4+A4/1~=la",
    "s: F4~+A4/4 F4+Bb4/4 F4+B4/2~",
    "key F",
    "s: B4+F4/2 G4/2~",
    "s: G4+B4/2 G4+B4/2~",
    "s: G4/1",
  ])
    == [
      "bar 1 s: Gn4+B4/1~=la |",
      "bar 2 s: Gn4~+B4/4 G4+Cn5/4 G#4+C5/2~ |",
      "key G (F#)",
      "bar 3 s: C5+G#4/2 A4/2~ |",
      "bar 4 s: A4+C5/2 A4+C5/2~ |",
      "skipped 5 s: Bb4 is tied to G4",
    ]
}

test "a tie after one pitch carries only that pitch, and a mark goes before it" {
  expect sing(["s: Fn4+Bb5~/1", "s:", "s: B5+F4/1"]) == [
    "bar 1 s: Gn4+!Cn6~/1 | too-high",
    "bar 2 s: | short:1",
    "bar 3 s: !Cn6+G4/1 | too-high high-passage:1-3",
  ]
}

test "a pitch gets a sign if a tie would otherwise carry another pitch to it" {
  expect sing(["key C", "s: F#4/1~", "s: Gb4+Fn4/1"])[1..]
    == ["bar 1 s: G#4/1~ |", "bar 2 s: Ab4+Gn4/1 |"]
  expect sing(["key C", "s: F#4/1", "s: Gb4+Fn4/1"])[1..]
    == ["bar 1 s: G#4/1 |", "bar 2 s: Ab4+G4/1 |"]
}

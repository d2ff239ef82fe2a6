// A bar's number, its accidentals and its length.
import ./helpers { refusal_of, sing }

test "each bar comes back with its number, and its accidentals end with it" {
  expect sing(["key C", "s: F#4/2=Mu F4/2=i-", "s: F4/2=sa r/2"])
    == ["key D (F# C#)", "bar 1 s: G#4/2=Mu G4/2=i- |", "bar 2 s: G4/2=sa r/2 |"]
}

test "a bar that can't be read is skipped, and keeps its number" {
  expect sing(["s: C4/2 C4", "s: C4/1"])
    == ["skipped 1 s: 'C4' isn't a note or a rest", "bar 2 s: D4/1 |"]
}

test "a bar with two mistakes is skipped for a bad word, or else for the first that's reached" {
  expect sing([
    "s: G4/2~ A4/4 X",
    "s: G4/2~ B#4+C5/2",
    "s: G4/2~ A4/4 B#4+C5/4",
    "s: B4+G4/2~ D5/2",
  ])
    == [
      "skipped 1 s: 'X' isn't a note or a rest",
      "skipped 2 s: B#4+C5 has the same sound twice",
      "skipped 3 s: G4 is tied to A4",
      "skipped 4 s: B4 is tied to D5",
    ]
}

test "a reply may have what a member couldn't send" {
  expect sing(["s: B###9/2 Cbbb0/2", "key B#", "s: B4/1"]) == [
    "bar 1 s: !C####10/2 !Dbbb0/2 | too-high too-low",
    "key C## (F## C## G## D## A## E## B##)",
    "bar 2 s: C5/1 |",
  ]
}

test "a bar of the wrong length is still transposed, and says how far out it is" {
  expect sing(["s: C4/2 r/4."]) == ["bar 1 s: D4/2 r/4. | short:1/8"]
  expect sing(["s: C4/0 C6/12"]) == ["bar 1 s: D4/0 !D6/12 | long:13/12 too-high"]
  expect sing(["s:"]) == ["bar 1 s: | short:1"]
}

test "the time applies to the bars after it" {
  expect sing(["time 3/4", "s: C4/2 C4/12 r/6", "time 5/8", "s: C4/2."])
    == ["ok", "bar 1 s: D4/2 D4/12 r/6 |", "ok", "bar 2 s: D4/2. | long:1/8"]
  expect refusal_of(["time C"]) == "'C' isn't a length, such as 3/4"
}

test "a pickup is each voice's bar 0" {
  bass = "voice bass comfortable G2-C4 outer E2-E4"
  expect sing(["pickup 1/4", "s: C4/4", "s: C4/4", bass, "bass: C3/8"])
    == ["ok", "bar 0 s: D4/4 |", "bar 1 s: D4/4 | short:3/4", "ok", "bar 0 bass: D3/8 | short:1/8"]
  for bars in ["s: r/4", "{bass}\ns: r/4", "{bass}\nbass: oops"] {
    expect refusal_of([bars, "pickup 1/4"]) == "the pickup has to be given before the first bar"
  }
}

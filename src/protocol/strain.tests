// What strains a voice: the marks on its bars, the summary, and the keys that are suggested.
import ./helpers { replies, sing }

// The opening of the tests that name it. Once it's moved, B4 is high and Bb4 isn't.
const alto_in_c = """
  transpose C to D
  voice alto comfortable C4-C5 outer A3-E5
  """

test "the notes outside the outer range are marked, by how they sound" {
  expect sing(["alto: G3/2 D5/2"], alto_in_c) == ["bar 1 alto: A3/2 E5/2 |"]
  expect sing(["alto: D#5/2 D5/2"], alto_in_c) == ["bar 1 alto: !E#5/2 !E5/2 | too-high"]
  expect sing(["alto: Ebb5/2 F##3/2"], alto_in_c) == ["bar 1 alto: Fb5/2 G##3/2 |"]
  expect sing(["alto: Gb3/2=la E5/2"], alto_in_c)
    == ["bar 1 alto: !Ab3/2=la !F5/2 | too-high too-low"]
}

test "each voice has its own range and its own count of bars" {
  expect sing(
    ["alto: C3/1", "voice bass comfortable G2-C4 outer E2-E4", "bass: C3/1", "alto: C4/1"],
    alto_in_c,
  ) == ["bar 1 alto: !D3/1 | too-low", "ok", "bar 1 bass: D3/1 |", "bar 2 alto: D4/1 |"]
}

// Returns the marks on each of the alto's bars, which `bars` separates by "|".
fn marks(bars: Str) -> List<Text> {
  lines = bars.split('|').map(bar => "alto: {bar}")
  sing(lines, alto_in_c).map(reply => copy (reply.cut_last('|').1 else panic("no bar")).trim())
}

test marks {
  "Bb4/1 | Bb4/1 | Bb4/1"                  => ["", "", ""]
  "C4/1 | B4/1 | B4/1 | B4/4 C4/2. | B4/1" => ["", "", "high-passage:2-3", "high-passage:2-4", ""]
  // It takes eight quarters of high notes.
  "B4/1 | B4/2... r/16"                    => ["", ""]
  // A short breath or dip doesn't end it, and doesn't count toward it.
  "B4/2.. r/8 | C4/16 B4/2... | B4/4 r/2." => ["", "", "high-passage:1-3"]
  // A quarter note of relief does, however it's made up.
  "B4/2.. r/8 | C4/8 B4/2.. | B4/1"        => ["", "", ""]
  // A note that's out of reach is high too.
  "C6/1 | C6/1"                            => ["too-high", "too-high high-passage:1-2"]
}

test "one bar may be in two long high passages" {
  expect sing(["s: F5/1", "s: F5/0 r/4 F5/0", "s: F5/4 r/2."]) == [
    "bar 1 s: G5/1 |",
    "bar 2 s: G5/0 r/4 G5/0 | long:13/4 high-passage:1-2 high-passage:2-2",
    "bar 3 s: G5/4 r/2. | high-passage:2-3",
  ]
}

test "tied notes count in full toward the strain" {
  expect sing(["alto: E5/1~", "alto: E5/2~ E5/2", "end"], alto_in_c)[1..3] == [
    "bar 2 alto: !F5/2~ !F5/2 | too-high high-passage:1-2",
    "part alto: bars:2 skipped:0 wrong-length:0 | unreachable:3 long-high:2 uncomfortable:2",
  ]
}

test "a passage is followed through other voices' bars" {
  soprano = "voice soprano comfortable C4-F5 outer A3-A5"
  expect sing([soprano, "alto: C5/1", "soprano: C5/1", "soprano: C5/1", "alto: C5/1"], alto_in_c)
      .last_items(2)
    == ["bar 2 soprano: D5/1 |", "bar 2 alto: D5/1 | high-passage:1-2"]
}

test "the end of a piece sums up each part" {
  bars: List<Str> = ["alto: B4/1", "alto: B4/1", "alto: E5/4 C3/8", "alto: oops", "alto: B4/1"]
  lines = sing(bars + ["voice bass comfortable G2-C4 outer E2-E4", "end"], alto_in_c)
  expect lines.filter(line => line.starts_with("part ")) == [
    "part alto: bars:5 skipped:1 wrong-length:1 | unreachable:2 long-high:13/4 uncomfortable:27/8",
    "part bass: bars:0 skipped:0 wrong-length:0 | unreachable:0 long-high:0 uncomfortable:0",
  ]
  expect lines.last() == "done"
}

test "kinder keys are suggested for the choir as a whole" {
  bass = "voice bass comfortable G2-C4 outer F2-E4"
  expect sing([bass, "alto: E5/2 C5/2", "bass: G2/4 C3/2.", "end"], alto_in_c).last_items(5) == [
    "asked C to D up | unreachable:1 long-high:0 uncomfortable:1",
    "kinder C to C | unreachable:0 long-high:0 uncomfortable:1/2",
    "kinder C to B down | unreachable:0 long-high:0 uncomfortable:3/4",
    "kinder C to Bb down | unreachable:0 long-high:0 uncomfortable:3/4",
    "done",
  ]
}

test "a key that's kinder for the choir may be worse for one voice" {
  expect sing(["s: A5/2 A5/2", "a: F3/1", "end"]) == [
    "bar 1 s: !B5/2 !B5/2 | too-high",
    "bar 1 a: G3/1 |",
    "part s: bars:1 skipped:0 wrong-length:0 | unreachable:2 long-high:0 uncomfortable:1",
    "part a: bars:1 skipped:0 wrong-length:0 | unreachable:0 long-high:0 uncomfortable:1",
    "asked G to A up | unreachable:2 long-high:0 uncomfortable:2",
    "kinder G to D down | unreachable:1 long-high:0 uncomfortable:1",
    "kinder G to Db down | unreachable:1 long-high:0 uncomfortable:1",
    "kinder G to C down | unreachable:1 long-high:0 uncomfortable:1",
    "done",
  ]
}

test "a suggested key is spelled to suit all of the piece's keys" {
  // Db has fewer signs than C#, but it would take Ab to Bbb.
  bar = "alto: B3/2 B4/2"
  strain = "unreachable:0 long-high:0 uncomfortable:0"
  expect sing([bar, "end"], alto_in_c).has("kinder C to Db up | {strain}")
  expect sing([bar, "key Ab", "key C", "end"], alto_in_c).has("kinder C to C# up | {strain}")
}

test "a key that's replaced before its bar has no say in how a suggestion is spelled" {
  bar = "alto: B3/2 B4/2"
  strain = "unreachable:0 long-high:0 uncomfortable:0"
  expect sing(["key Ab", "key C", bar, "end"], alto_in_c).has("kinder C to Db up | {strain}")
  expect sing(["key Ab", "alto: r/1", "key C", bar, "end"], alto_in_c)
    .has("kinder C to C# up | {strain}")
}

test "nothing is suggested when no key is kinder" {
  expect sing(["alto: G4/1", "end"], alto_in_c).last_items(2)
    == ["asked C to D up | unreachable:0 long-high:0 uncomfortable:0", "done"]
  expect replies("transpose Em to Em\nend").last_items(2)
    == ["asked Em to Em | unreachable:0 long-high:0 uncomfortable:0", "done"]
}

// A voice's upper and lower halves: how they're given, and which pitches each of them sings.
import ./helpers { sing }

const seconds = "lower s comfortable C4-C5 outer A3-E5"
const firsts = "upper s comfortable E4-F#5 outer C4-A5"

test "a half is given once, after its voice and before that voice's first bar" {
  too_late = "error line 5: a half has to be given before its voice's first bar"
  expect sing(["s: G4/1", seconds]) == ["bar 1 s: A4/1 |", too_late]
  expect sing([each("s: oops", "s:"), each(firsts, seconds)])[1] == too_late
  expect sing([each(seconds, "lower s comfortable C4-E5 outer A3-A5"), seconds])
    == ["ok", "error line 5: the lower half of 's' has already been given"]
  expect sing(["lower t comfortable C4-C5 outer A3-E5"])
    == ["error line 4: there's no voice called 't'"]
}

test "a half may follow another voice's bars, and changes nothing for that voice" {
  before: List<Str> = ["voice m comfortable C4-E5 outer A3-A5", "m: Fn5/1~"]
  after = ["m: F5/1", "end"]
  var lines = sing(before + [seconds] + after)
  expect lines.remove(2) == "ok"
  expect lines == sing(before + after)
}

test "a half's outer range includes its comfortable one, and lies within the voice's" {
  half = each("upper", "lower")
  expect sing(["{half} s comfortable E4-F#5 outer {each("C4-B5", "C4-A#5", "Ab3-A5")}"])
    == ["error line 4: a half's outer range must lie within its voice's"]
  expect sing(["{half} s comfortable C4-F5 outer C4-E5"])
    == ["error line 4: the outer range must include the comfortable one"]
  expect sing(["{half} s C4-E5"])
    == ["error line 4: expected '{half} NAME comfortable LOW-HIGH outer LOW-HIGH'"]
}

test "both halves sing a single note, and one that isn't given has the voice's ranges" {
  bar = "s: A3/4 E5/4 A5/4 G4/4"
  expect sing([seconds, bar]) == ["ok", "bar 1 s: B3/4 !F5/4 !B5/4 A4/4 | too-high"]
  expect sing([firsts, bar]) == ["ok", "bar 1 s: !B3/4 F5/4 !B5/4 A4/4 | too-high too-low"]
  expect sing([firsts, seconds, bar])[2] == "bar 1 s: !B3/4 !F5/4 !B5/4 A4/4 | too-high too-low"
}

test "a note that's too high for one half and too low for the other counts once" {
  halves = ["upper s comfortable C5-E5 outer C5-A5", "lower s comfortable C4-E4 outer A3-E4"]
  expect sing(halves + ["s: G4/1", "end"])[2..4] == [
    "bar 1 s: !A4/1 | too-high too-low",
    "part s: bars:1 skipped:0 wrong-length:0 | unreachable:1 long-high:0 uncomfortable:1",
  ]
}

test "the voice's own comfort has no say in a note that suits both halves" {
  halves = ["upper s comfortable A3-A5 outer A3-A5", "lower s comfortable A3-A5 outer A3-A5"]
  expect sing(halves + ["s: G5/1", "end"])[3].ends_with("uncomfortable:0")
  expect sing([each(halves), "s: G5/1", "end"])[2].ends_with("uncomfortable:1")
}

test "the halves sing a chord's highest and lowest pitches" {
  expect sing([seconds, firsts, "s: C5+E5/4 E5/4 G5+E5/4 C5+E5+G5/4", "s: A3+D4/2 A3/2"]) == [
    "ok",
    "ok",
    "bar 1 s: D5+F5/4 !F5/4 A5+!F5/4 D5+F5+A5/4 | too-high",
    "bar 2 s: B3+E4/2 !B3/2 | too-low",
  ]
}

test "the highest pitch goes by sound, and not by its place on the staff" {
  expect sing([seconds, firsts, "s: E#5+Fb5/1"])[2] == "bar 1 s: F##5+!Gb5/1 | too-high"
}

test "a passage may be high for the lower half alone" {
  expect sing([seconds, firsts, "s: C5+E5/1", "s: C5/1", "s: A4+E5/1", "end"])[2..] == [
    "bar 1 s: D5+F5/1 |",
    "bar 2 s: D5/1 | high-passage:1-2",
    "bar 3 s: B4+F5/1 |",
    "part s: bars:3 skipped:0 wrong-length:0 divided:2 | unreachable:0 long-high:2 uncomfortable:2",
    "part a: bars:0 skipped:0 wrong-length:0 | unreachable:0 long-high:0 uncomfortable:0",
    "asked G to A up | unreachable:0 long-high:2 uncomfortable:2",
    "kinder G to G | unreachable:0 long-high:0 uncomfortable:0",
    "kinder G to Gb down | unreachable:0 long-high:0 uncomfortable:0",
    "kinder G to F down | unreachable:0 long-high:0 uncomfortable:0",
    "done",
  ]
}

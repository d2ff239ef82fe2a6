// A lyric comes back as it was typed, unless it has a ~, a + or a /, which skips its bar.
import ./helpers { sing, unusual_spaces }

fn check_is_kept(lyric: Str) {
  expect sing(["s: C4/2={lyric} C6/2~={lyric}"])
    == ["bar 1 s: D4/2={lyric} !D6/2~={lyric} | too-high"]
}

fn check_is_skipped(lyric: Str) {
  expect sing(["s: C4/1={lyric}"])[0].starts_with("skipped 1 s: 'C4/1={lyric}' isn't a note")
}

test "a lyric keeps its letters as they were typed" {
  check_is_kept(each("ÕÄÖÜŠŽ", "o\u{303}", "ja\u{a0}ma\u{a0}", "sa\u{203f}o", "ра\u{ad}", "„isa…“"))
}

test "a lyric keeps its punctuation, wherever that stands, except for ~, + and /" {
  check_is_skipped("~õn~~ne")
  for byte in u8('!')..='~' {
    mark = Char(byte)
    for lyric in ["{mark}", "{mark}õn{mark}{mark}ne{mark}"] {
      if mark is '~' | '+' | '/' { check_is_skipped(lyric) } else { check_is_kept(lyric) }
    }
  }
}

test "text with no ~, + or / is a lyric, even if it looks like a pitch" {
  bars = ["G4/2=Õh- A4/2=tu,", "G4/1=ma\u{a0}ei", "G4/2=te‿a A4/2=laB5", "G4/2=a=b! A4/2="]
  expect sing(["s: {bars.join("\ns: ")}"]) == [
    "bar 1 s: A4/2=Õh- B4/2=tu, |",
    "bar 2 s: A4/1=ma\u{a0}ei |",
    "bar 3 s: A4/2=te‿a B4/2=laB5 |",
    "bar 4 s: A4/2=a=b! B4/2= |",
  ]
}

test "an unusual space may join the words of a lyric, but none of them may have a /" {
  for space in unusual_spaces() {
    check_is_kept("mu{space}isa{space}{space}Ema{space}C4")
    expect sing(["s: C4/1=mu{space}isa{space}/{space}su/Su{space}Ema/A{space}C4"])[0]
      .ends_with("(it has a no-break or other unusual space)")
  }
}

test "a ~ after or inside a lyric skips its bar" {
  expect sing(["s: Fn4/1=la~", "s: G4/1=la~ja"]) == [
    "skipped 1 s: 'Fn4/1=la~' isn't a note or a rest (the ~ goes before the =)",
    "skipped 2 s: 'G4/1=la~ja' isn't a note or a rest (the ~ goes before the =)",
  ]
}

test "a lyric with a ~ skips its bar, whatever its note is and wherever that stands" {
  lyric = each("", "la", "õn-", "ne,", "la~ja", "a=b", "ja\u{a0}ma", "~la")
  note = "Fn4/{each("2", "4.")}{each("", "~")}={lyric}{each("~", "~~")}"
  expect sing(["s: {each("", "r/8 ")}{note}{each("", " F4/4")}"])
    == ["skipped 1 s: '{note}' isn't a note or a rest (the ~ goes before the =)"]
}

test "a lyric doesn't swallow a tie" {
  words = ["G#5/1=lau~-", "G#5/1=la~\u{a0}", "G#5/1=la~\u{200b}", "G#5/1=~la"]
  expect sing(["s: {words.join("\ns: ")}", "s: G#5/1~=lau-", "s: G5/1"]) == [
    "skipped 1 s: '{words[0]}' isn't a note or a rest (the ~ goes before the =)",
    "skipped 2 s: '{words[1]}' isn't a note or a rest (the ~ goes before the =)",
    "skipped 3 s: '{words[2]}' isn't a note or a rest (the ~ goes before the =)",
    "skipped 4 s: '{words[3]}' isn't a note or a rest (the ~ goes before the =)",
    "bar 5 s: !A#5/1~=lau- | too-high",
    "bar 6 s: !A#5/1 | too-high high-passage:5-6",
  ]
}

test "a lyric doesn't swallow a second note, and can't have a / even between words" {
  words = ["G4/2=lau-B5/2=lu", "G4/2=la\u{a0}H5/2", "G4/2=la\u{200b}B5/2", "G4/1=Mu/Su"]
  expect sing(["s: {words.join("\ns: ")}", "end"]) == [
    "skipped 1 s: '{words[0]}' isn't a note or a rest (a lyric can't have + or /)",
    "skipped 2 s: '{words[1]}' isn't a note or a rest (it has a no-break or other unusual space)",
    "skipped 3 s: '{words[2]}' isn't a note or a rest (a lyric can't have + or /)",
    "skipped 4 s: '{words[3]}' isn't a note or a rest (a lyric can't have + or /)",
    "part s: bars:4 skipped:4 wrong-length:0 | unreachable:0 long-high:0 uncomfortable:0",
    "part a: bars:0 skipped:0 wrong-length:0 | unreachable:0 long-high:0 uncomfortable:0",
    "asked G to A up | unreachable:0 long-high:0 uncomfortable:0",
    "done",
  ]
}

test "a note after a lyric and a no-break space isn't sent back unmoved" {
  notes = "C4/2=la\u{a0}C6/2{each("=la", "~")}"
  expect sing(["s: {notes}"])
    == ["skipped 1 s: '{notes}' isn't a note or a rest (it has a no-break or other unusual space)"]
}

test "a bar is skipped unless every note that a member can see in it is moved" {
  first = "C4/2{each("", "=", "=la", "=ja\u{a0}ma", "=a/b")}"
  second = "{each("C6/2", "Bbb3/2.~", "F#4/11", "r/2", "G4+B4/2", "G4~+B4~/2")}{each("", "=la", "=ja\u{a0}ma")}"
  as_seen = sing(["s: {first} {second}"])[0]
  for space in unusual_spaces() {
    reply = sing(["s: {first}{space}{second}"])[0]
    expect reply.starts_with("skipped 1 s: ") or reply == as_seen
  }
}

test "a lyric doesn't swallow part of a chord" {
  expect sing(["s: G4/1=la+B5/1=la", "s: G4/1=la+B5", "s: G4/1=la~+B5", "s: G4+B5/1=la"]) == [
    "skipped 1 s: 'G4/1=la+B5/1=la' isn't a note or a rest (a lyric can't have + or /)",
    "skipped 2 s: 'G4/1=la+B5' isn't a note or a rest (a lyric can't have + or /)",
    "skipped 3 s: 'G4/1=la~+B5' isn't a note or a rest (a lyric can't have + or /)",
    "bar 4 s: A4+!C6/1=la | too-high",
  ]
}

test "a lyric with a + or a / skips its bar, even if no note could be read from it" {
  check_is_skipped("la\u{a0}{each("G4+B4", "G4~/2", "G4+/2", "+/2", "G4+ja/2")}")
}

test "a chord's lyric follows the same rules as a note's" {
  expect sing(["s: G4+B4/1=la~"])[0].ends_with("(the ~ goes before the =)")
  hidden = each("G4/2", "r+G4/2", "G4+G#4/2", "C4+D4+E4+F4+G4/2")
  expect sing(["s: G4+B4/2=la\u{a0}{hidden}"])[0].ends_with("other unusual space)")
}

// Words, punctuation, music, and what can't be seen.
const lyric_scraps = [
  "",
  "la",
  "-",
  ",",
  "=",
  "~",
  "+",
  "/",
  "H5",
  "B5/2",
  "\u{a0}",
  "\u{200b}",
  "\u{2060}",
  "\u{ad}",
  "\u{feff}",
]

fn hint_for(lyric: Str) -> Str? {
  if not lyric.has('+') and not lyric.has('/') {
    return if lyric.has('~') { "the ~ goes before the =" } else { none }
  }

  if lyric.contains("\u{a0}") {
    "it has a no-break or other unusual space"
  } else {
    "a lyric can't have + or /"
  }
}

test "a lyric skips its bar if it has a ~, a + or a / anywhere, and is otherwise kept" {
  (music, moved) = each(("G4/2", "A4/2"), ("G4+B4/2~", "A4+C5/2~"))
  start = each(lyric_scraps)
  for middle in lyric_scraps {
    for ending in lyric_scraps {
      lyric = "{start}{middle}{ending}"
      expected = if hint_for(lyric) is some(hint) {
        "skipped 1 s: '{music}={lyric}' isn't a note or a rest ({hint})"
      } else {
        "bar 1 s: r/2 {moved}={lyric} |"
      }

      expect sing(["s: r/2 {music}={lyric}"]) == [expected]
    }
  }
}

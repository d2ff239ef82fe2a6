// Beginning and ending a piece, adding its voices, and the commands that are refused.
import ../session { Session }
import ./helpers { refusal_of, replies, sing }

test replies {
  "transpose G to Eb"                   => ["moving down 4 semitones", "key Eb (Bb Eb Ab)"]
  "transpose G#m to Am up"              => ["moving up 1 semitone", "key Am (no signs)"]
  "transpose F to F down"               => ["moving down 12 semitones", "key F (Bb)"]
  "\u{feff}# Koit\n\ntranspose\tG to G" => ["moving 0 semitones", "key G (F#)"]
}

fn last_reply(lines: Str) -> Text { replies(lines).last() else panic("no reply") }

test last_reply {
  "transpose G"            => "error line 1: expected 'transpose KEY to KEY [up|down]'"
  "\n#\ntranspose G to Em" => "error line 3: the keys must both be major, or both minor"
  "transpose G to Es"      => "error line 1: 'Es' isn't a key, such as G, Bb or F#m"
  "transpose \u{1b}[2J"    => "error line 1: the line has a control character"
}

test "a piece begins with its keys" {
  expect replies("voice s comfortable C4-C5 outer A3-E5")
    == ["error line 1: a piece begins with 'transpose KEY to KEY'"]
}

test refusal_of {
  ["tenor: C4/1"]                            => "there's no voice called 'tenor'"
  ["voice s comfortable C4-E5 outer A3-A5"]  => "there's already a voice called 's'"
  ["voice v C4-C5"]                          => "expected 'voice NAME comfortable LOW-HIGH outer LOW-HIGH'"
  ["voice v comfortable C5-C4 outer C3-C6"]  => "'C5-C4' isn't a range from low to high, such as Bb3-E5"
  ["voice v comfortable C4-C#5 outer C4-C5"] => "the outer range must include the comfortable one"
  ["voice v comfortable B3-C5 outer C4-C5"]  => "the outer range must include the comfortable one"
  ["key G major"]                            => "expected 'key KEY'"
  ["time 3 4"]                               => "expected 'time BEATS/UNIT'"
  ["pickup"]                                 => "expected 'pickup BEATS/UNIT'"
  ["end now"]                                => "expected 'end'"
  ["transpose C to E"]                       => "the last piece hasn't ended"
}

test "a voice whose bars would be lost, or go to another voice, is refused" {
  expect refusal_of(["voice #1 comfortable C4-C5 outer A3-E5"])
    == "a voice's name can't begin with '#', since its bars would be comments"
  expect refusal_of(["voice \u{feff}s comfortable C2-C3 outer C2-C3"])
    == "a voice's name can't begin with a byte order mark"
}

test "a voice that's accepted gets its own bars" {
  marks = ["", "#", ":", "|", "=", "/", "!", "õ", "\u{feff}", "\u{a0}"]
  name = "{each(marks)}{each("s", "end", "1")}{each(marks)}"
  lines = sing(["voice {name} comfortable C2-C3 outer C2-C3", "{name}: C4/1"])
  if name == "s" or name.starts_with("#") or name.starts_with("\u{feff}") {
    expect lines.size == 1 and lines[0].starts_with("error line 4: ")
  } else {
    expect lines == ["ok", "bar 1 {name}: !D4/1 | too-high"]
  }
}

test "a piece can have 64 voices" {
  voices = List.filled_by(65, number => "voice v{number} comfortable C4-C4 outer C4-C4")
  expect sing(voices, opening: "transpose C to D")
    == List<Text>.filled(64, "ok") + ["error line 66: a piece can have 64 voices"]
}

test "nothing carries over to the next piece" {
  first: List<Str> = ["time 3/4", "pickup 1/4", "s: F5/0~", "end"]  // a long high passage
  second = ["transpose C to C", "voice s comfortable C4-C5 outer A3-E5", "s: D5/1"]
  expect sing(first + second).last() == "bar 1 s: D5/1 |"
  expect refusal_of(["end", "end"]) == "a piece begins with 'transpose KEY to KEY'"
}

test "a member who stops sending partway through a piece is told" {
  var conversation = Session()
  _ = conversation.answer("transpose C to D")
  expect conversation.last_words() == "error line 2: expected 'end'\n"
  _ = conversation.answer("end")
  expect conversation.last_words() == ""
}

// Which hint a word gets when it can't be read. NOTES.md gives their order.
import ./helpers { refusal_of, replies, sing }

test "H gets a hint" {
  expect replies("transpose Hm to Am")[0].ends_with("(write B for H, and Bb for B)")
  expect sing(["s: H4/1"])[0].ends_with("(write B for H, and Bb for B)")
  expect sing(["voice v comfortable C4-H4 outer C4-C5"])[0]
    .ends_with("(write B for H, and Bb for B)")
}

test "a word that only begins with H gets no hint" {
  expect sing(["s: G4/2=Suur Hümn", "s: H4/1"]) == [
    "skipped 1 s: 'Hümn' isn't a note or a rest",
    "skipped 2 s: 'H4/1' isn't a note or a rest (write B for H, and Bb for B)",
  ]
}

test "the hint about H is given exactly when following it would mend the word" {
  form = each(
    "s: _",
    "key _",
    "end\ntranspose _ to C",
    "voice v comfortable _ outer C0-B9",
    "voice v comfortable B4-B4 outer _",
    "time _",
    "pickup _",
    "_",
  )
  for start in [
    "H", "Hb", "h", "C", "C4-H", "C5-H", "H3-H", "Suur-H", "3/", "G4+H", "H4~+D", "H3+H", "B4+H",
  ] {
    for ending in ["", "m", "ümn", "4", "4/1", "4/11", "4/1=Hümn", "4/1=la~", "4-C5", "4-C4"] {
      word = start + ending
      with_b = word.replace("H", "B")
      reply = sing([form.replace("_", word)]).join("\n")
      is_mended = reply.contains("'{word}' isn't")
        and not sing([form.replace("_", with_b)]).join("\n").contains("'{with_b}' isn't")
      expect reply.contains("write B for H") == is_mended
    }
  }
}

test "a word with a mistake outside its lyric still gets the lyric's hint" {
  (word, hint) = each(
    ("A3~/20=!C4=r\u{a0}B5", "it has a no-break or other unusual space"),
    ("H4/1=la~", "the ~ goes before the ="),
    ("G4+G4/1=Mu/Su", "a lyric can't have + or /"),
  )
  expect sing(["s: {word}"]) == ["skipped 1 s: '{word}' isn't a note or a rest ({hint})"]
}

// Returns the hint, with its parentheses, for a word that skips its bar.
fn hint_of(word: Str) -> Text {
  reply = sing(["s: {word}"])[0]
  (reply.strip_prefix("skipped 1 s: '{word}' isn't a note or a rest")
    else panic("wrong reply")).trim()
}

const chord_hint = "(a chord has up to four pitches, and no two with the same letter and octave)"

// More than one hint might fit each of these.
test hint_of {
  "H4/1=ma\u{a0}ei"    => "(write B for H, and Bb for B)"
  "G4+G4/1=ma\u{a0}ei" => chord_hint
  "G4+G4"              => chord_hint
  "H4+H4/1"            => ""
  "r/1=la~"            => "(the ~ goes before the =)"
  "G4/11=ma\u{a0}ei"   => "(it has a no-break or other unusual space)"
}

test "any word of a command gets the hint about an unusual space" {
  line = each(
    "key G_",
    "time 3/4_",
    "pickup _1/4",
    "rest s 2_",
    "voice v comfortable C4-H4_ outer C4-C5",
  )
  expect refusal_of([line.replace("_", "\u{a0}")])
    .ends_with(" (it has a no-break or other unusual space)")
}

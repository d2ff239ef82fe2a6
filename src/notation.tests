test "a note has a head, a length, a tie and a lyric" {
  expect parse_note("F#4/8.~=õn-") == Note {
    heads: [Head { step: 31, accidental: 1 }],
    rhythm: Rhythm { division: 8, dots: 1 },
    is_tied: true,
    lyric: "õn-",
  }

  expect parse_note("r/2") == Note { heads: [], rhythm: Rhythm { division: 2 } }
}

test parse_head {
  "C4"   => Head { step: 28, accidental: none, is_tied: false }
  "B3"   => Head { step: 27, accidental: none, is_tied: false }
  "Bb3"  => Head { step: 27, accidental: -1, is_tied: false }
  "Cn0"  => Head { step: 0, accidental: 0, is_tied: false }
  "B##9" => Head { step: 69, accidental: 2, is_tied: false }
}

test "a note is written just as it was read" {
  head = each("C4", "Fn5", "Bbb0", "Ebbb2", "G###9", "G4+B4", "D5+Bb3+F#4+C0")
  word = "{head}/{each("4", "12..", "0~")}{each("", "=", "=rõõm!", "=a=b4.", "=|")}"
  expect parse_note(word)?.written() == word
}

test "other words aren't notes" {
  expect parse_note(each("", "C", "4", "C4", "C/4", "C4/", "c4/4", "H4/4", "C#b4/4")) is none
  expect parse_note(each("C10/4", "C4/4~~", "C4/~4", "r/4~", "r/4=la", "Cõ/4", "!C4/4")) is none
  expect parse_note(each("+/4", "C4+/4", "+C4/4", "C4++E4/4", "C4/4+E4/4", "C4+r/4")) is none
  expect parse_note(each("C4/4=a=b/4~.", "C4/4=~a", "C4/4=a+", "C4/4=/")) is none
}

test "only a chord's pitches have ties of their own, and only if its length has none" {
  chord = each("G4~+B4", "G4+B4~", "G4~+B4~", "G4+B4~+D5")
  expect parse_note("{chord}/4=la")?.written() == "{chord}/4=la"
  expect parse_note("{chord}/4~") is none
  expect parse_note(each("G4~/4", "r~/4", "G4~~+B4/4", "~G4+B4/4", "G4+~/4")) is none
}

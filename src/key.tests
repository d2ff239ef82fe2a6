import ./helpers { key_of }

fn signature_of(name: Str) -> Text { key_of(name).signature().map(note => note.name()).join(" ") }

test signature_of {
  "C"   => ""
  "Am"  => ""
  "D"   => "F# C#"
  "F#m" => "F# C# G#"
  "C#"  => "F# C# G# D# A# E# B#"
  "G#"  => "F## C# G# D# A# E# B#"
  "F"   => "Bb"
  "Cm"  => "Bb Eb Ab"
  "Bbm" => "Bb Eb Ab Db Gb"
  "Cb"  => "Bb Eb Ab Db Gb Cb Fb"
}

test "the signatures follow the circle of fifths" {
  for at, name in "Cb Gb Db Ab Eb Bb F C G D A E B F# C#".words().list() {
    expect key_of(name).sharps() == at - 7
    expect key_of(name).name() == name
  }

  for at, name in "Abm Ebm Bbm Fm Cm Gm Dm Am Em Bm F#m C#m G#m D#m A#m".words().list() {
    expect key_of(name).sharps() == at - 7
    expect key_of(name).name() == name
  }
}

test "other words aren't keys" {
  expect parse_key(each("", "m", "H", "c", "Es", "C##", "Cmm", "C4", "Õ", "Cõ")) is none
}

fn steps_and_semitones(from: Str, to: Str, direction: Direction?) -> (Int, Int) {
  interval = interval_between(key_of(from), key_of(to), direction)
  (interval.steps, interval.semitones)
}

test steps_and_semitones {
  "G", "Eb", none   => (-2, -4)
  "G", "Eb", :up    => (5, 8)
  "B", "C", none    => (1, 1)
  "C", "B", none    => (-1, -1)
  "C", "F#", none   => (-4, -6)
  "C", "Gb", none   => (-3, -6)
  "C", "C", none    => (0, 0)
  "C", "C", :up     => (7, 12)
  "C", "C", :down   => (-7, -12)
  "C", "Cb", :up    => (7, 11)
  "C#", "Db", none  => (1, 0)
  "C#", "Db", :up   => (1, 0)
  "C#", "Db", :down => (-6, -12)
  "Cb", "B", :down  => (-1, 0)
  "Cb", "B", :up    => (6, 12)
}

import ./helpers { bar_of, key_of }

fn transposed(from: Str, bar: [Note], interval: Interval) -> List<Note> {
  context = Context { key: key_of(from) }
  transpose(context, bar, read_printed(context, bar), interval)
}

// Transposes a bar of quarter notes, which are written here without their lengths.
fn heads(from: Str, to: Str, text: Str) -> Text {
  interval = key.interval_between(key_of(from), key_of(to), none)
  bar = bar_of(text.words().map(word => "{word}/4").join(" "))
  transposed(from, bar, interval).map(note => note.written().replace("/4", "")).join(" ")
}

test "the notes of the key need no accidentals, between any two keys" {
  names = "Cb Gb Db Ab Eb Bb F C G D A E B F# C#".words().list()
  mode = each("", "m")
  for from in names {
    for to in names {
      scale = heads("{from}{mode}", "{to}{mode}", "C4 D4 E4 F4 G4 A4 B4")
      expect scale.words().all(word => word.size == 2)
    }
  }
}

test heads {
  // The octave's number changes at C.
  "C", "D", "A4 B4 r C5"      => "B4 C5 r D5"
  // A sharp can become a natural, and a natural a flat.
  "C", "F", "F#4 G4"          => "Bn4 C5"
  "G", "F", "Fn4 E4"          => "Eb4 D4"
  // An accidental lasts until another undoes it.
  "C", "D", "F#4 r F4 Fn4 F4" => "G#4 r G4 Gn4 G4"
  "D", "E", "Fn4 F#4"         => "Gn4 G#4"
  // One that says nothing is dropped.
  "D", "Eb", "F#4 G#4 G#4"    => "G4 An4 A4"
  // It doesn't reach another octave, where a courtesy accidental says so.
  "C", "D", "F#4 F5 F4"       => "G#4 Gn5 G#4"
  "C", "D", "F#4 F#5"         => "G#4 G#5"
  // A note keeps its place in the scale, however it then looks.
  "Am", "G#m", "G#4 A4"       => "F##4 G4"
  "C", "Db", "Ab4 Cb5"        => "Bbb4 Dbb5"
  "C", "C#", "F##4"           => "F###4"
  "C", "B", "C0"              => "B-1"
}

test "rhythms, ties and lyrics are kept" {
  bar = bar_of("E4/4.=Mu F4/8~=i- F4/12 r/6 G4/4=sa!")
  moved = transposed("C", bar, Interval { steps: -1, semitones: -2 })
  expect moved == bar_of("D4/4.=Mu E4/8~=i- E4/12 r/6 F4/4=sa!")
}

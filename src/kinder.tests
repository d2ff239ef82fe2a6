import ./helpers { key_of }

fn trial(shift: Shift, unreachable: Size, long_high: Int, uncomfortable: Int) -> Trial {
  Trial { shift, strain: Strain { unreachable, long_high, uncomfortable } }
}

fn shifts(trials: [Trial], asked: Trial) -> List<Int> {
  kindest(trials, asked).map(each => Int(each.shift))
}

test "reach matters most, then long passages, then comfort" {
  asked = trial(0, 1, 5, 5)
  trials = [trial(1, 1, 5, 4), trial(2, 1, 4, 9), trial(3, 0, 9, 9), trial(4, 2, 0, 0), asked]
  expect shifts(trials, asked) == [3, 2, 1]
}

test "of equally kind keys, the three nearest are suggested, and the lower first" {
  trials = List.filled_by(25, at => trial(12 - at, if at == 10 { 1 } else { 0 }, 0, 0))
  expect shifts(trials, trials[10]) == [1, 3, 0]
  expect shifts(trials, trials[0]) == []
}

// `written` is the piece's keys, in order.
fn easiest(written: Str, shift: Shift) -> Text {
  keys = written.words().map(name => key_of(name))
  var used = KeysUsed(keys[0])
  for each in keys { used.add(each) }
  used.easiest_key(shift).name()
}

test easiest {
  "C", 1    => "Db"
  "Am", 4   => "C#m"
  "C", -1   => "B"
  "C", 6    => "Gb"
  "C#", 12  => "C#"
  // Db would take the second key to Bbb, with nine flats.
  "C Ab", 1 => "C#"
  // D# would spare the second key, but it has nine sharps itself.
  "C Cb", 3 => "Eb"
}

test "asking for a suggested key gives the shift that it was suggested for" {
  from = key_of("{each("C", "D", "E", "F", "G", "A", "B")}{each("", "#", "b")}{each("", "m")}")
  for shift in -12..=12 {
    to = key_of(KeysUsed(from).easiest_key(shift).name())
    expect to.mode == from.mode
    expect key.interval_between(from, to, direction_of(shift)).semitones == shift
    expect shift % 12 == 0 or to.sharps().abs() <= 6
  }
}

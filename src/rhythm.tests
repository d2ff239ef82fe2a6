test "every length is exact" {
  for number in 1..=128 {
    division = Division.of(number) else continue
    expect Rhythm { division }.ticks() * number == whole_note
    expect Rhythm { division, dots: 1 }.ticks() * number * 2 == whole_note * 3
    expect Rhythm { division, dots: 2 }.ticks() * number * 4 == whole_note * 7
    expect Rhythm { division, dots: 3 }.ticks() * number * 8 == whole_note * 15
  }

  expect Rhythm { division: 0, dots: 1 }.ticks() == 3 * whole_note
}

test "the usual lengths and tuplets can be written" {
  word = each("0", "1", "2.", "3", "4..", "6", "8...", "12", "20", "28", "64", "128")
  expect parse_rhythm(word)?.written() == word
}

test "other words aren't lengths" {
  expect parse_rhythm(each("", ".", ".4", "4....", "04", "+4", "-4", "-0", "11", "256")) is none
}

fn reduced(word: Str) -> Text? { as_fraction((try parse_time(word)).length()) }

test reduced {
  "3/4"     => "3/4"
  "6/8"     => "3/4"
  "4/2"     => "2"
  "999/128" => "999/128"
}

test "other words aren't the length of a bar" {
  expect parse_time(each("3", "0/4", "-3/4", "3/0", "3/4.", "3/11", "1000/4")) is none
}

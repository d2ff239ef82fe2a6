// Returns all that a new session replies to `lines`, up to where it would close the connection.
fn replies(lines: Str) -> List<Text> {
  var conversation = Session(), text = ""
  for line in lines.lines() {
    reply = conversation.answer(line)
    text.add(reply.text)
    if reply.is_last { break }
  }

  text.lines().map(line => copy line)
}

fn last_reply(lines: Str) -> Text { replies(lines).last() else panic("no reply") }

test replies {
  "transpose G to Eb"                   => ["moving down 4 semitones", "key Eb (Bb Eb Ab)"]
  "transpose G#m to Am up"              => ["moving up 1 semitone", "key Am (no signs)"]
  "transpose F to F down"               => ["moving down 12 semitones", "key F (Bb)"]
  "\u{feff}# Koit\n\ntranspose\tG to G" => ["moving 0 semitones", "key G (F#)"]
}

test last_reply {
  "transpose G"            => "error line 1: expected 'transpose KEY to KEY [up|down]'"
  "\n#\ntranspose G to Em" => "error line 3: the keys must both be major, or both minor"
  "transpose G to Es"      => "error line 1: 'Es' isn't a key, such as G, Bb or F#m"
  "transpose \u{1b}[2J"    => "error line 1: the line has a control character"
}

test "H gets a hint" {
  expect last_reply("transpose Hm to Am").ends_with("(write B for H, and Bb for B)")
}

test "a line has to be UTF-8" {
  var conversation = Session()
  expect conversation.answer([0xf5])
    == Reply { text: "error line 1: the line isn't UTF-8\n", is_last: true }
}

// How a line is read: its bytes, its ending, and whether it's blank or a comment.
import unicode
import ../session { Reply, Session }
import ./helpers { refusal_of, replies, sing, unusual_spaces }

test "a line has to be UTF-8" {
  var conversation = Session()
  expect conversation.answer([0xf5])
    == Reply { text: "error line 1: the line isn't UTF-8\n", is_last: true }
}

test "only a comment may hold what a terminal would act on" {
  char = each("\u{0}", "\u{1b}", "\u{7f}", "\u{9b}", "\u{202e}", "\u{2066}")
  expect sing(["# {char}", "s: C4/1=l{char}a"])
    == ["error line 5: the line has a control character"]
  expect sing(["s{char}s: C4/1"]) == ["error line 4: the line has a control character"]
}

test "a comment that ends with a lone CR doesn't take the next bar with it" {
  expect sing(["# verse 2\rs: C6/1", "s: C4/1"])
    == ["error line 4: a line has to end with LF or CR LF"]
}

// An editor may start a new line at any of these: Unicode's mandatory breaks, apart from LF.
const other_line_endings = ["\r", "\u{b}", "\u{c}", "\u{85}", "\u{2028}", "\u{2029}"]

test "what looks like two lines is refused, and is never read as one" {
  ending = each(other_line_endings)
  first = each("# Koit", "\u{feff}#", "s: C4/2", "s: C4/2=la", "s:", "key", "time 3/4")
  second = each("s: C6/1", "C6/2", "G", "key G", "# Koit", "end")
  expect sing(["{first}{ending}{each("", " ")}{second}"])
    == ["error line 4: a line has to end with LF or CR LF"]
}

test "a spare CR or form feed at either end of a line does no harm" {
  (before, after) = (each("", "\r", "\u{c}"), each("", "\r\r", "\u{c}"))
  expect sing(["{before}# Koit{after}", "{before}{after}", "{before}s: C4/1{after}"])
    == ["bar 1 s: D4/1 |"]
}

test "a line of unusual spaces gets no reply, is counted, and lets a tie go past" {
  expect sing(["s: G#4/1~", "\u{a0}", "\u{202f} \u{3000}", "s: G4/1", "rest t 2"])
    == ["bar 1 s: A#4/1~ |", "bar 2 s: A#4/1 |", "error line 8: there's no voice called 't'"]
}

test "a line is blank exactly when it would be with ordinary spaces" {
  space = each(unusual_spaces())
  scraps = ["", "_", " ", "\t", "\r", "\u{c}", "\u{b}", "\u{2028}", "\u{200b}", "\u{feff}", "end"]
  for start in scraps {
    for middle in scraps {
      for ending in scraps {
        form = "{start}{middle}{ending}"
        expect replies(form.replace("_", "{space}")).is_empty()
          == replies(form.replace("_", " ")).is_empty()
      }
    }
  }
}

test "a character makes a blank line only if it's a space, by Unicode or ASCII" {
  for code in 0..0x10000 {
    char = Char.of(u32(code)) else continue
    is_blank = unicode.category(char) is :space_separator
      or char is '\t' | '\n' | '\u{c}' | '\r' | '\u{feff}'
    expect replies("{char}").is_empty() == (is_blank or char == '#')
  }
}

test "an unusual space doesn't split or trim the words of a line" {
  space = each(unusual_spaces())
  word = each("{space}end", "end{space}", "key{space}F", "{space}#")
  hint = "(it has a no-break or other unusual space)"
  expect refusal_of([word]) == "'{word}' isn't a command {hint}"
  expect refusal_of(["{space} s: C4/1"]) == "'{space}' isn't a command {hint}"
  expect sing(["s: C4/1 {space}"]) == ["skipped 1 s: '{space}' isn't a note or a rest {hint}"]
}

// Why a line can't be used, in words for the member who sent it.
pub data Refusal { reason: Text }

// Refuses a word that should have been `expected`, such as "a key".
pub fn not_a(expected: Str, word: Str) -> Refusal {
  // Estonian scores write H where this notation has B.
  hint = if word.starts_with("H") or word.contains("-H") {
    " (write B for H, and Bb for B)"
  } else if word.chars.any(char => char.is_space()) {
    " (it has a no-break or other unusual space)"
  } else {
    ""
  }

  Refusal { reason: "'{word}' isn't {expected}{hint}" }
}

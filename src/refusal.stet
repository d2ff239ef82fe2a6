// Why a line can't be used, in words for the member who sent it.
pub data Refusal { reason: Text }

// Refuses a word that should have been `expected`, such as "a key". `is_one` says whether another
// word would have done.
pub fn not_a(expected: Str, word: Str, is_one: fn(Str) -> Bool) -> Refusal {
  // Estonian scores write H where this notation has B.
  hint = if is_one(word.replace("H", "B")) {
    " (write B for H, and Bb for B)"
  } else if space_hint(word) is some(about_space) {
    " ({about_space})"
  } else {
    ""
  }

  Refusal { reason: "'{word}' isn't {expected}{hint}" }
}

// A line is split at its ordinary spaces, so any that's left in a word is unusual.
pub fn space_hint(word: Str) -> Text? {
  if word.chars.any(char => char.is_space()) {
    "it has a no-break or other unusual space"
  } else {
    none
  }
}

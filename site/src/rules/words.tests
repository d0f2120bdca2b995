expect is_listed("ANT") and is_listed("ANTS") and is_listed("OX") and is_listed("ZEBRA")
expect not is_listed("") and not is_listed("A") and not is_listed("TNA") and not is_listed("ant")

expect is_rearrangement("STONE", "NOTES")
expect not is_rearrangement("TOO", "TOT") and not is_rearrangement("TO", "TOO")

test "every word is two to five capitals, and is listed once" {
  for word in listed {
    expect 2 <= word.size <= 5 and word.bytes.all(letter => letter is 'A'..='Z')
  }

  expect listed.size == everyday.size + split(other_text).size
}

test "unscrambling prefers an everyday word" {
  expect unscramble("FAEL") == "FLEA" and unscramble("NRFE") == "FERN"
  expect unscramble("OPST") == "POST" and is_listed("OPTS")
  expect unscramble("XQZ") is none
}

// A link's route needs its words to stay listed, so the list may only grow.
expect listed.size >= 7351

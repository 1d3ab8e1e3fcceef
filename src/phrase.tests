fn finds(typed: Str, text: Str) -> Bool {
  expect Phrase(typed).is_in(text) == (Phrase(typed).excerpt_from(text) is not none)
  Phrase(typed).is_in(text)
}

test "the text matches as one phrase, even inside a word" {
  expect finds("boat scraped", "A boat scraped the rocks.") and finds("ke", "It was locked.")
  expect not finds("scraped boat", "A boat scraped the rocks.")
  expect not finds("boat the", "A boat scraped the rocks.") and not finds("a boat", "")
}

test "white space is ignored at the ends, and any other run of it is one space" {
  space = each(" ", "   ", "\n", "\r\n\t", "\u{A0}", "\u{3000} \u{2028}")
  expect finds("{space}a{space}boat{space}", "a boat") and finds("a boat", "a{space}boat")
  expect not finds("aboat", "a{space}boat") and not finds("a{space}boat", "aboat")
}

test "capitals don't matter, in any alphabet" {
  expect finds("LAMP", "the lamp") and finds("élodie", "ÉLODIE") and finds("ЛАМПА", "лампа")
  expect finds("ΟΔΟΣ", "οδος") and finds("straße", "STRAẞE") and not finds("masse", "Maße")
}

test "accents matter, however they were typed" {
  cafe = each("café", "cafe\u{301}")
  expect finds(cafe, each("Café", "CAFE\u{301}"))
  expect not finds("cafe", cafe) and not finds(cafe, "cafe") and not finds(cafe, "cafè")
}

test "an accent matters even if no one character has both it and its letter" {
  expect not finds("ọkọ", "ọkọ\u{300}") and finds("ọkọ\u{300}", "Ọkọ\u{300}")
  expect finds("ọkọ", "ọkọ\u{300} ọkọ")
}

// The last group has marks that only look like quotes, and a letter.
test "three single quotes are one character and three double quotes another, and no more are" {
  groups: List<Text> = ["'‘’", `"“”`, "`´ʼ′‚‛‹›＇\u{2033}„\u{201f}«»\u{ff02}x"]
  for group, typed_marks in groups {
    for other_group, written_marks in groups {
      for typed in typed_marks.chars {
        for written in written_marks.chars {
          is_same = typed == written or (group == other_group and group < 2)
          expect finds("a{typed}b{typed}", "a{written}b{written}") == is_same
        }
      }
    }
  }
}

test "no other character is special" {
  expect finds("100%", "100% sure") and finds(`(a\b*)`, `f(a\b*)`)
  for typed in ["1.0", "100*", "1_0", "1%0", "1?0", `"100"`, "[01]", "10\u{FEFF}0", "100\u{FEFF}"] {
    expect not finds(typed, "100% sure")
  }
}

test "an excerpt has all of a short text, and marks where a long one is cut" {
  (key, x) = (Phrase("key"), "x".repeat(147))
  expect key.excerpt_from("The\n\nKEY.") == "The KEY."
  expect key.excerpt_from("{x}key") == "{x}key"
  expect key.excerpt_from("{x}xkey") == "…{x[..145]}key"
  expect key.excerpt_from("keyx{x}") == "key{x[..145]}…"
  expect key.excerpt_from("{x}KEY{x}key") == "…{x[..72]}KEY{x[..73]}…"
}

// The Kelvin sign, Ⱥ and ’ change their size in bytes when they're folded.
test "an excerpt has the whole match, wherever that is and whatever comes before it" {
  filler = each("x", "🧵", "\u{212A}", "Ⱥ", "’", "İ", "e\u{301}", "x \n ")
  words = each("Q", "Q".repeat(80))
  for before in [0, 1, 33, 34, 35, 73, 74, 75, 148, 149, 150, 1_800] {
    for after in [0, 1, 33, 34, 35, 73, 74, 75, 148, 149, 150] {
      text = filler.repeat(before) + words + filler.repeat(after)
      shown = Phrase(words).excerpt_from(text) else panic("it's there")
      expect shown.contains(words) and shown.char_count() <= 150
    }
  }
}

// U+FB2C is three characters in every normal form.
test "an excerpt starts with a match that's too long for it" {
  long = "\u{FB2C}".repeat(80)
  expect Phrase(long).excerpt_from("xx{long}") == "…{unicode.nfc(long).first_chars(148)}…"
}

test "any text is found in a longer one" (before: Text, words: Text, after: Text) {
  expect finds("a{words}", "{before} a{words} x{after}")
}

// With so few characters, a text often has the phrase. The model compares their `sound`s.
table Letter | typed: Str | sound: Str {
  e          | "e"        | "e"
  capital_e  | "E"        | "e"
  acute      | "É"        | "1"
  two_part   | "e\u{301}" | "1"
  k          | "k"        | "k"
  kelvin     | "\u{212A}" | "k"
  k_tilde    | "k\u{303}" | "2"
  space      | " "        | " "
  line_break | "\n"       | " "
  apostrophe | "'"        | "3"
  curly      | "’"        | "3"
}

fn sounds_of(letters: [Letter]) -> Text {
  letters.map(letter => letter.sound).join("").words().list().join(" ")
}

test "a phrase is found just where a plain model finds it" (
  text: List<Letter>,
  first: Letter,
  rest: List<Letter>,
) {
  sought = [first] + rest.first_items(2).list()
  if sounds_of(sought).is_empty() { return }  // SearchText refuses this.
  (typed, written) = (sought.map(it => it.typed).join(""), text.map(it => it.typed).join(""))
  expect finds(typed, written) == sounds_of(text).contains(sounds_of(sought))
}

// Finding a few typed words in a longer text.
import unicode

// In characters, including any "…".
const max_excerpt_size = 150

pub type Phrase { folded: Text }

pub fn Phrase.new(typed: Str) -> Phrase { Phrase { folded: fold(tidy(typed)) } }

pub fn Phrase.is_in(self, text: Str) -> Bool {
  claim if result { fold(tidy(text)).contains(@folded) }
  claim never panics
  claim terminates

  @position_in(tidy(text)) is not none
}

// Returns the part of `text` around the first match, or none if there's no match.
pub fn Phrase.excerpt_from(self, text: Str) -> Text? {
  claim (result is not none) == @is_in(text)
  claim if result is some(excerpt) { excerpt.char_count() <= 150 }

  tidied = tidy(text)
  around(tidied, try @position_in(tidied), @folded.char_count())
}

// The position is in characters, since folding keeps their number but not their size in bytes.
fn Phrase.position_in(self, tidied: Str) -> Int? {
  spec within = fold(tidied)
  claim (result is not none) == any at in 0..within.size { @is_at(within, at) }

  folded = fold(tidied)
  first = try folded.bytes.find_bytes(@folded)
  for at in first..folded.size {
    if @is_at(folded, at) { return folded[..at].char_count() }
  }

  none
}

// Some accents, like the one in "ọ̀", can't be joined to their letter. A match mustn't stop short of
// one.
fn Phrase.is_at(self, folded: Str, at: Size) -> Bool {
  claim if result { appears_at(folded, @folded, at) }

  end = at + @folded.size
  if folded.slice(at, end) != @folded { return false }
  var rest = folded[end..]
  rest.next_char() is not some('\u{300}'..='\u{36F}')
}

// Leaves one space between words and none at the ends, and joins accents to their letters.
fn tidy(text: Str) -> Text {
  words = unicode.split_where(text, c => c.is_space()).filter(word => not word.is_empty())
  unicode.nfc(words.join(" "))
}

// Makes capitals and curly quotes not matter, a character for a character.
fn fold(text: Str) -> Text {
  singles = unicode.fold_simple(text).replace("‘", "'").replace("’", "'")
  singles.replace("“", `"`).replace("”", `"`)
}

// Cuts `text` down to an excerpt, with the `size` characters at `position` near its middle.
fn around(text: Str, position: Int, size: Int) -> Text {
  claim result.char_count() <= 150

  count = text.char_count()
  if count <= max_excerpt_size { return text }
  room = max_excerpt_size - 2
  start = (position - max(room - size, 0) / 2).clamp(0, count - room)
  kept = text[text.first_chars(start).size..].first_chars(room)
  (before, after) = (if start > 0 { "…" } else { "" }, if start + room < count { "…" } else { "" })
  "{before}{kept}{after}"
}

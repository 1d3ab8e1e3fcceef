// Finding a few typed words in a longer text.
import unicode

// In characters, including any "…".
const max_excerpt_size = 150

pub type Phrase { folded: Text }

pub fn Phrase.new(typed: Str) -> Phrase { Phrase { folded: unicode.fold_simple(tidy(typed)) } }

pub fn Phrase.is_in(self, text: Str) -> Bool { @position_in(tidy(text)) is not none }

// Returns the part of `text` around the first match, or none if there's no match.
pub fn Phrase.excerpt_from(self, text: Str) -> Text? {
  tidied = tidy(text)
  around(tidied, try @position_in(tidied), @folded.char_count())
}

// The position is in characters, since folding keeps their number but not their size in bytes.
fn Phrase.position_in(self, tidied: Str) -> Int? {
  folded = unicode.fold_simple(tidied)
  first = try folded.bytes.find_bytes(@folded)
  for at in first..folded.size {
    if folded.bytes[at..].starts_with(@folded) and not has_accent_at(folded, at + @folded.size) {
      return folded[..at].char_count()
    }
  }

  none
}

// Some accents, like the one in "ọ̀", can't be joined to their letter. A match mustn't stop short of
// one.
fn has_accent_at(text: Str, at: Int) -> Bool {
  var rest = text[at..]
  rest.next_char() is some('\u{300}'..='\u{36F}')
}

// Leaves one space between words and none at the ends, and joins accents to their letters.
fn tidy(text: Str) -> Text {
  words = unicode.split_where(text, c => c.is_space()).filter(word => not word.is_empty())
  unicode.nfc(words.join(" "))
}

// Cuts `text` down to an excerpt, with the `size` characters at `position` near its middle.
fn around(text: Str, position: Int, size: Int) -> Text {
  count = text.char_count()
  if count <= max_excerpt_size { return text }
  room = max_excerpt_size - 2
  start = (position - max(room - size, 0) / 2).clamp(0, count - room)
  kept = text[text.first_chars(start).size..].first_chars(room)
  (before, after) = (if start > 0 { "…" } else { "" }, if start + room < count { "…" } else { "" })
  "{before}{kept}{after}"
}

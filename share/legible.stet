// Whether there's anything to read in what someone has typed.
import unicode

// This is neither white space nor ignorable to Unicode, but it has no dots.
const blank_braille: Char = '\u{2800}'

fn is_control(c: Char) -> Bool { c is '\u{0}'..='\u{1F}' | '\u{7F}'..='\u{9F}' }

fn is_visible(c: Char) -> Bool {
  not (c.is_space() or is_control(c) or unicode.is_default_ignorable(c) or c == blank_braille)
}

// One character is enough, since emoji and Persian need invisible ones among the rest.
pub fn shows(text: Str) -> Bool { text.chars.any(is_visible) }

pub fn is_all_space(text: Str) -> Bool { text.chars.all(c => c.is_space()) }

pub fn has_no_controls(text: Str) -> Bool { not text.chars.any(is_control) }

pub fn has_only_layout_controls(text: Str) -> Bool {
  text.chars.all(c => not is_control(c) or c is '\t' | '\n' | '\r')
}

// For a title, a pen name or a thread's name.
pub fn is_line(text: Str) -> Bool { shows(text) and has_no_controls(text) }

// For a passage.
pub fn is_prose(text: Str) -> Bool { shows(text) and has_only_layout_controls(text) }

// A passage is trimmed after it's tested, and before it's saved.
pub proof fn trimmed_prose_is_prose(text: Str) {
  require is_prose(text)
  claim is_prose(text.trim())

  trim_only_drops_spaces(text)
}

proof fn trim_only_drops_spaces(text: Str) {
  claim every c in text.trim().chars {
    any d in text.chars { d == c }
  }

  claim every c in text.chars {
    Int(c) <= 32 or any d in text.trim().chars { d == c }
  }

  (all, kept) = (utf8_chars(text), utf8_chars(text.trim()))
  utf8_chars_trimmed(text, code => code > 32)
  prove every code in all {
    if code > 32 { kept.filter(n => n > 32).has(code) and kept.has(code) }
  }

  start = spaces_from(text, 0)
  utf8_chars_cut(text, start)
  utf8_chars_cut(text.bytes[start..], text.trim().size)
  prove every code in kept { all.has(code) }
  chars_are_code_points(text)
  chars_are_code_points(text.trim())
}

proof fn chars_are_code_points(text: Str) {
  decreases text.size
  claim text.chars.remaining().map(c => Int(c)) == utf8_chars(text)

  if text.size > 0 {
    utf8_rest(text)
    chars_are_code_points(text[utf8_width(text[0])..])
  }
}

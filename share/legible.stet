// Whether there's anything to read in what someone has typed.
import unicode

// This is neither white space nor ignorable to Unicode, but it has no dots.
const blank_braille: Char = '\u{2800}'

fn is_control(c: Char) -> Bool { c is '\u{0}'..='\u{1F}' | '\u{7F}'..='\u{9F}' }

fn is_visible(c: Char) -> Bool {
  not (c.is_space() or is_control(c) or unicode.is_default_ignorable(c) or c == blank_braille)
}

// One character is enough, since emoji and Persian need invisible ones among the rest.
pub fn shows(text: Str) -> Bool { text.chars.any(is_visible) }

pub fn has_no_controls(text: Str) -> Bool { not text.chars.any(is_control) }

pub fn has_only_layout_controls(text: Str) -> Bool {
  text.chars.all(c => not is_control(c) or c is '\t' | '\n' | '\r')
}

// For a title, a pen name or a thread's name.
pub fn is_line(text: Str) -> Bool { shows(text) and has_no_controls(text) }

// For a passage.
pub fn is_prose(text: Str) -> Bool { shows(text) and has_only_layout_controls(text) }

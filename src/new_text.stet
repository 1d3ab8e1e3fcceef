// What people may type. These are stricter than the saved types, which also have to fit the text
// that's already there. A form shows the message of the first condition that's false.
import calls
import ../share/legible { has_no_controls, has_only_layout_controls, is_all_space, shows }
import ../share/limits { max_search_size }
import ./state { PassageText, ThreadText, UserName }
import ./story { Title }

pub type NewName = UserName
  where shows(it), "A name needs at least one character that shows.",
    has_no_controls(it), "A name can't have tabs, line breaks or other control characters."

// Refuses a name just as a form does for a NewName.
pub fn checked_name(name: UserName, field: Str) -> NewName {
  if not shows(name) {
    fail calls.invalid("A name needs at least one character that shows.", field)
  }

  if not has_no_controls(name) {
    fail calls.invalid("A name can't have tabs, line breaks or other control characters.", field)
  }

  name
}

pub type NewTitle = Title
  where shows(it), "A title needs at least one character that shows.",
    has_no_controls(it), "A title can't have tabs, line breaks or other control characters."

pub type NewThread = ThreadText
  where shows(it), "A thread needs at least one character that shows.",
    has_no_controls(it), "A thread can't have tabs, line breaks or other control characters."

pub type NewPassage = PassageText
  where shows(it), "A passage needs at least one character that shows.",
    has_only_layout_controls(it),
    "A passage can't have control characters, other than tabs and line breaks."

// This is never saved, so it may have any character.
pub type SearchText = Text
  where not is_all_space(it) and it.char_count() <= max_search_size,
    "Search for 1 to 80 characters."

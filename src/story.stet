// A story as the game sees it. Everyone who is signed in may know all that's in these types.

// A form shows the message that follows each `where`.
pub type Title = Text
  where not it.is_blank() and it.char_count() <= 80, "Enter a title of up to 80 characters."

pub type Length = Int where 2 <= it <= 40, "Choose from 2 to 40 passages."

pub data Story { title: Title, length: Length, started_at: Moment }

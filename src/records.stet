// The rows that the server saves. A form shows the message that follows each `where`.

pub type Name = Text
  where not it.is_blank() and it.char_count() <= 60, "Enter a name of up to 60 characters."

pub type Note = Text where it.char_count() <= 300, "Keep this to 300 characters."

// One bulk purchase. `directions` says how to get to its freezer, and may hold a door code.
pub data Order { name: Name, directions: Note = "" }

pub data Member { is_organizer: Bool = false }

pub type Topic = | order

// One line of an order's activity. `text` is written at the time, so it keeps the names and the
// weights as they were then.
pub data Event { at: Moment, actor_id: Text, topic: Topic, text: Text }

// A swap as it's saved. All of it is one row, so that a rule can see the whole of any change.
import time

// A form shows the message that follows each `where`.
pub type Title = Text
  where not it.is_blank() and it.char_count() <= 60, "Enter a name of up to 60 characters."

pub type Place = Text where it.char_count() <= 120, "Keep this to 120 characters."
pub type Note = Text where it.char_count() <= 400, "Keep this to 400 characters."

pub data Details {
  title: Title,
  day: time.Date,
  starts: time.TimeOfDay? = none,
  place: Place = "",
  note: Note = "",
}

pub data Swap { host_id: Text, details: Details }

// The texts that people enter. A form shows the message that follows each `where`.
import time { YearMonth }

pub type UserName = Text
  where not it.is_blank() and it.char_count() <= 100, "Enter a name of up to 100 characters."

pub type LineName = Text
  where not it.is_blank() and it.char_count() <= 80, "Name the line, in up to 80 characters."

pub type Reason = Text
  where not it.is_blank() and it.char_count() <= 1_000, "Say why, in up to 1,000 characters."

// Points to the evidence, as the number of an invoice or a journal entry does.
pub type Reference = Text where it.char_count() <= 60, "Keep the reference to 60 characters."

const month_names: [Str] = [
  "January", "February", "March", "April", "May", "June",
  "July", "August", "September", "October", "November", "December",
]

// The server names months in its refusals too, and has no reader's locale to ask.
pub fn month_title(month: YearMonth) -> Text { "{month_names[month.month - 1]} {month.year}" }

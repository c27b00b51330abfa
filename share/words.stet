// The texts that people enter. A form shows the message that follows each `where`.

pub type UserName = Text
  where not it.is_blank() and it.char_count() <= 100, "Enter a name of up to 100 characters."

pub type LineName = Text
  where not it.is_blank() and it.char_count() <= 80, "Name the line, in up to 80 characters."

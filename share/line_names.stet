// When two of a report's lines count as having the same name.
import unicode

// Names have the same key if they differ only in case or spacing.
pub fn line_key(name: Str) -> Text { single_spaced(unicode.name_key(name)) }

// `unicode.words` would also split at a byte order mark, which is invisible and isn't a space.
fn single_spaced(text: Str) -> Text {
  var spaced = ""
  for c in text.chars {
    if not c.is_space() {
      spaced.push_char(c)
    } else if not spaced.ends_with(" ") {
      spaced.add(" ")
    }
  }

  spaced
}

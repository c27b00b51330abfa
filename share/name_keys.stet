// When two names count as the same. There are three ways, and the differences are deliberate.
//
//                    case, and spaces   a run of spaces,   a byte order mark,
//                    at the ends        or a tab           in place of a space
//   person_key       same               same               same
//   line_key         same               same               different
//   saved_line_key   same               different          different
import unicode

// An invitation can't take a name that has another account's key.
pub fn person_key(name: Str) -> Text { unicode.name_key(unicode.words(name).join(" ")) }

// A line can't be given a name that has the key of another in its month. Pastes and subtotals are
// matched by this too.
pub fn line_key(name: Str) -> Text { single_spaced(unicode.name_key(name)) }

// Earlier releases saved lines whose names differ only in spacing, so this is all that a saved
// month's names are sure to differ by.
pub fn saved_line_key(name: Str) -> Text { unicode.name_key(name) }

// `unicode.words` would also split at a byte order mark, which is invisible and isn't a space.
fn single_spaced(text: Str) -> Text {
  var spaced = ""
  for c in text.chars {
    if not c.is_space() {
      spaced.push_char(c)
    } else if not spaced.ends_with(" ") {
      spaced.add(" ")
    }
  }

  spaced
}

// A month and a line as one part of a form, for revising a correction.
import time { YearMonth }
import ../../share/finding { Finding }
import ../../share/money { Adjustment }
import ../../share/words { Reason, Reference, month_title }

// `line` is a position, which is a different line in another month. A form takes in a change from
// elsewhere part by part, so as two parts these could come from two choices. Being read from text
// makes them one.
pub data Place { month: YearMonth, line: Int? = none }

// The form quotes this when it asks which of two places to keep.
pub Place is Shown {
  fn text(self) -> Text {
    line = @line else return month_title(@month)
    "{month_title(@month)}, line {line + 1}"
  }
}

pub Place is FromText {
  fn read(text: Str) -> Place? {
    (title, number) = text.cut_text(", line ")
    year = try time.Year.of(try (try title.cut(' ').1).to_int())
    months = YearMonth { year, month: 1 }.through(YearMonth { year, month: 12 })
    month = try months.first_where(it => month_title(it) == title)
    digits = number else return Place { month }
    Place { month, line: try (try digits.to_int()).checked_sub(1) }
  }
}

// A Finding with its month and line as a Place.
pub data PlacedFinding { place: Place, amount: Adjustment, reason: Reason, reference: Reference }

pub fn PlacedFinding.of(found: Finding) -> PlacedFinding {
  Finding { month, line, amount, reason, reference } = found
  PlacedFinding { place: Place { month, line }, amount, reason, reference }
}

// This is none until a line has been picked.
pub fn PlacedFinding.finding(self) -> Finding? {
  PlacedFinding { place, amount, reason, reference } = self
  Finding { month: place.month, line: try place.line, amount, reason, reference }
}

test "a place reads back from its text" (month: YearMonth, line: u16?) {
  place = Place { month, line: line.map(it => Int(it)) }
  expect Place.read("{place}") == place
}

// Lines that add up other lines. A line is known by its position in its month's report.
import ./money { Money }

// The lines in `added` and `subtracted` are its parts.
pub data Subtotal { line: Int, added: List<Int> = [], subtracted: List<Int> = [] }

// A month's subtotals as they're saved. Each comes after those that are its parts, so one pass
// works them all out, and none can include itself.
pub type Subtotals = List<Subtotal> where are_in_order(it)

pub fn are_in_order(subtotals: [Subtotal]) -> Bool {
  claim result == every i in 0..subtotals.size {
    every j in 0..=i {
      not subtotals[j].has_part(subtotals[i].line)
        and (i == j or subtotals[i].line != subtotals[j].line)
    }
  }

  for i, later in subtotals {
    if later.has_part(later.line) { return false }
    if subtotals[..i].any(it => it.line == later.line or it.has_part(later.line)) { return false }
  }

  true
}

pub fn Subtotal.has_part(self, line: Int) -> Bool { @added.has(line) or @subtracted.has(line) }

pub fn Subtotal.parts(self) -> List<Int> { @added + @subtracted }

pub fn is_subtotal(subtotals: [Subtotal], line: Int) -> Bool {
  subtotals.any(it => it.line == line)
}

pub fn Subtotal.fits(self, line_count: Int) -> Bool {
  claim never panics
  claim terminates
  claim result == (0 <= @line < line_count and @has_parts_under(line_count))

  0 <= @line < line_count
    and @added.all(part => 0 <= part < line_count)
    and @subtracted.all(part => 0 <= part < line_count)
}

pub spec fn Subtotal.has_parts_under(self, line_count: Int) -> Bool {
  (every part in @added { 0 <= part < line_count })
    and every part in @subtracted { 0 <= part < line_count }
}

// What its parts come to, given an amount for each line. That may be more than a Money holds.
pub fn Subtotal.cents_in(self, amounts: [Money]) -> i128 {
  claim result
    == @added.sum(part => cents_at(amounts, part))
      - @subtracted.sum(part => cents_at(amounts, part))
  claim @has_parts_under(amounts.size)

  cents_of(@added, amounts) - cents_of(@subtracted, amounts)
}

fn cents_of(lines: [Int], amounts: [Money]) -> i128 {
  claim result == lines.sum(line => cents_at(amounts, line))
  claim every line in lines { 0 <= line < amounts.size }

  var cents: i128 = 0
  for line in lines { cents += amounts[line].units }
  cents
}

pub spec fn cents_at(amounts: [Money], line: Int) -> Int { amounts.get(line)?.units else 0 }

pub spec fn equals_parts(subtotal: Subtotal, amounts: [Money]) -> Bool {
  0 <= subtotal.line < amounts.size
    and subtotal.has_parts_under(amounts.size)
    and cents_at(amounts, subtotal.line)
      == subtotal.added.sum(part => cents_at(amounts, part))
        - subtotal.subtracted.sum(part => cents_at(amounts, part))
}

// How many times a correction to `line` counts in the figure of `whole`. That's negative if it's
// subtracted, and zero if it cancels or isn't there. An ordinary line counts just its own.
pub spec fn times_counted(subtotals: [Subtotal], whole: Int, line: Int) -> Int {
  last = subtotals.last() else return if whole == line { 1 } else { 0 }
  earlier = subtotals[..subtotals.size - 1]
  if last.line != whole { return times_counted(earlier, whole, line) }
  last.added.sum(part => times_counted(earlier, part, line))
    - last.subtracted.sum(part => times_counted(earlier, part, line))
}

pub data CountedTwice { subtotal: Int }

// For each of a month's lines, the sign with which a correction to `line` reaches it, or else 0.
pub fn find_signs(subtotals: [Subtotal], line_count: Int, line: Int) -> List<Int> {
  claim if succeeds {
    result.size == line_count and every whole, sign in result {
      sign == times_counted(subtotals, whole, line) and -1 <= sign <= 1
    }
  }

  var signs = List.filled(line_count, 0)
  signs[line] = 1
  for it in subtotals {
    times = it.added.sum(part => signs[part]) - it.subtracted.sum(part => signs[part])
    if times.abs() > 1 { fail CountedTwice { subtotal: it.line } }
    signs[it.line] = times
  }

  signs
}

// The same for subtotals that have been saved.
pub fn signs_of(subtotals: [Subtotal], line_count: Int, line: Int) -> List<Int> {
  find_signs(subtotals, line_count, line) catch _ { panic("no saved subtotal counts a line twice") }
}

// Names the parts, as in "Revenue − Cost of sales". `names` has all of the month's lines.
pub fn Subtotal.formula(self, names: [Text]) -> Text {
  var text = @added.map(part => names[part].trim()).join(" + ")
  for part in @subtracted { text.add(" − {names[part].trim()}") }
  text.trim()
}

// This is none for an ordinary line.
pub fn formula_of(subtotals: [Subtotal], line: Int, names: [Text]) -> Text? {
  subtotals.first_where(it => it.line == line)?.formula(names)
}

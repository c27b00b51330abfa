// Which of a month's subtotals a correction would move.
import ./standing { LineStanding, MonthStanding }
import ./subtotals { is_subtotal, signs_of }

pub data Reached { subtotal: LineStanding, sign: Int }

// `first_unreached` names a few of the other subtotals, since a long report may have dozens.
pub data Reach { reached: List<Reached>, first_unreached: List<Text>, unreached_count: Int }

const names_given = 3

// This is none if the line is itself a subtotal, and so takes no correction.
pub fn reach_of(whole: MonthStanding, line: Int) -> Reach? {
  if is_subtotal(whole.subtotals, line) { return none }
  signs = signs_of(whole.subtotals, whole.lines.size, line)
  positions = whole.subtotals.map(it => it.line).sorted()
  unreached = positions.filter(at => signs[at] == 0)
  Reach {
    reached: positions
      .filter(at => signs[at] != 0)
      .map(at => Reached { subtotal: whole.lines[at], sign: signs[at] }),
    first_unreached: unreached[..min(unreached.size, names_given)].map(
      at => Text(whole.lines[at].name)
    ),
    unreached_count: unreached.size,
  }
}

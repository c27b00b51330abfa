// How far a month has drifted from its latest edition.
import time { YearMonth }
import ./money { Money, Tolerance }
import ./subtotals { Subtotal }
import ./words { LineName }

// A line's drift is the sum of the corrections that are accepted and not yet published.
pub fn is_beyond(drift: Money, tolerance: Tolerance) -> Bool {
  drift > tolerance or drift < -tolerance
}

// These go from best to worst.
pub table Level | title: Str         | tone: Literal {
  clean         | "As published"     | "neutral"
  within        | "Within tolerance" | "success"
  near          | "Near tolerance"   | "warning"
  flagged       | "Flagged"          | "danger"
}

// A subtotal's totals and counts are of the corrections that reach it through its parts.
pub data LineStanding {
  key position: Int,
  name: LineName,
  published: Money,
  tolerance: Tolerance,
  drift: Money,
  accepted_count: Int,
  waiting_total: Money,
  waiting_count: Int,
}

pub fn LineStanding.corrected(self) -> Money {
  claim result.units == @published.units + @drift.units

  @published + @drift
}

pub fn LineStanding.is_flagged(self) -> Bool {
  claim result == (@drift.units > @tolerance.units or -@drift.units > @tolerance.units)

  is_beyond(@drift, @tolerance)
}

pub fn LineStanding.level(self) -> Level {
  claim (result is :flagged) == @is_flagged()

  if @is_flagged() { return :flagged }
  if @accepted_count == 0 { return :clean }
  if @drift != 0 and @drift.abs() * 4 >= @tolerance * 3 { :near } else { :within }
}

// How much of its tolerance the line has used, to rank it by. A tolerance of zero counts as half a
// cent, so that any drift is beyond it.
pub fn LineStanding.share_used(self) -> F64 {
  F64(@drift.abs().units) / if @tolerance == 0 { 0.5 } else { F64(@tolerance.units) }
}

// Its counts have each correction once, however many lines that reaches.
pub data MonthStanding {
  month: YearMonth,
  edition: Int,
  lines: List<LineStanding>,
  subtotals: List<Subtotal>,
  accepted_count: Int,
  waiting_count: Int,
}

pub fn MonthStanding.level(self) -> Level {
  claim (result is :flagged) == any line in @lines { line.is_flagged() }

  if @lines.any(line => line.is_flagged()) { return :flagged }
  if @lines.any(line => line.level() is :near) { return :near }
  if @lines.any(line => line.level() is :within) { :within } else { :clean }
}

pub fn MonthStanding.flagged_lines(self) -> List<LineStanding> {
  claim result == @lines.filter(line => line.drift.units.abs() > line.tolerance.units)

  @lines.filter(line => line.is_flagged())
}

pub fn MonthStanding.names(self) -> List<Text> { @lines.map(line => Text(line.name)) }

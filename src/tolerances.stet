// Changing how large an error one of a recorded month's lines can tolerate.
part of state

pub fn State.set_tolerance(
  edit self,
  edit tx: Tx,
  month: YearMonth,
  line: Int,
  change: Edit<Tolerance>,
) -> Tolerance {
  spec sent = change.stand_in()
  claim succeeds == (is_by(old tx, :controller) and old @tolerance_of(month, line) == sent.was)
  claim if succeeds {
    result == sent.now and @tolerance_of(month, line) == sent.now
  }

  // It touches no other line or month.
  claim every place: (YearMonth, Int) {
    place == (month, line)
      or @tolerance_of(place.0, place.1) == (old self).tolerance_of(place.0, place.1)
  }

  claim identical(@editions, old @editions) and identical(@corrections, old @corrections)
  claim identical(@subtotals, old @subtotals) and identical(@current_names, old @current_names)

  permit(tx.role, :set_tolerance)
  var tolerances = @tolerances.get(month) else fail unrecorded(month)
  was = tolerances.get(line) else fail no_such_line(month)
  now = change.over(was)
  if now != was {
    tolerances[line] = now
    @tolerances.put(month, tolerances)
    @add_to_history(edit tx, month, :changed_tolerance(ToleranceChange { line, was, now }))
  }

  now
}

// What a recorded month's lines are called now, and changing that. Everything else knows a line by
// its position, so a new name moves nothing.
part of state

pub fn State.rename_line(
  edit self,
  edit tx: Tx,
  month: YearMonth,
  line: Int,
  change: Edit<LineName>,
) -> LineName {
  permit(tx.role, :rename_line)
  if not @editions.has((month, 1)) { fail unrecorded(month) }
  var names = @names_in(month)
  was = names.get(line) else fail no_such_line(month)
  now = change.over(was, message: "This line has been renamed “{was.trim()}” since you saw it.")
  if now == was { return now }

  check_name_is_free(names, line, now)
  renamed = NameChange { line, was, now }
  names[line] = now
  @current_names.put(month, CurrentNames { names, revision: @names_revision(month) + 1 })
  @add_to_history(edit tx, month, :renamed_line(renamed))
  now
}

fn check_name_is_free(names: [LineName], line: Int, name: LineName) {
  wanted = unicode.name_key(name)
  for at, other in names {
    if at != line and unicode.name_key(other) == wanted {
      fail calls.invalid("Another line is already called “{other.trim()}”.")
    }
  }
}

// This is empty if the month hasn't been recorded.
fn State.names_in(self, month: YearMonth) -> List<LineName> {
  if @current_names.get(month) is some(current) { return current.names }
  @editions.read((month, 1), first => first.line_names()) else []
}

fn State.names_revision(self, month: YearMonth) -> Int {
  @current_names.read(month, it => it.revision) else 0
}

// An edition's amounts, under the names that their lines have now.
fn State.figures_as_named_now(self, month: YearMonth, number: Int) -> List<Figure> {
  figures = (@editions.get((month, number)) else fail unrecorded(month)).figures
  names = @names_in(month)
  List.filled_by(figures.size, line => Figure {
    line_name: names[line],
    amount: figures[line].amount,
  })
}

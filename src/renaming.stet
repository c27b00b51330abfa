// What a recorded month's lines are called now, and changing that. Everything else knows a line by
// its position, so a new name moves nothing.
part of state

pub fn State.rename_line(
  edit self,
  edit tx: Tx,
  month: YearMonth,
  line: Int,
  change: Edit<LineName>,
) -> LineName {
  spec sent = change.stand_in()
  spec earlier = old @line_names_now(month)
  claim succeeds
    == (is_by(old tx, :controller)
      and (old @editions).has((month, 1))
      and earlier.get(line) == sent.was
      and (sent.now == sent.was or is_line_key_free_for(earlier, line, sent.now)))

  // It changes that one name in that one month, and nothing at all if the name is the same.
  claim if succeeds {
    result == sent.now
      and @line_names_now(month).size == earlier.size
      and every at, name in @line_names_now(month) {
        name == if at == line { sent.now } else { earlier[at] }
      }
  }

  claim @current_names.differs_only_at(old @current_names, month)
  claim if sent.now == sent.was { identical(self, old self) }

  // No two lines end up with the same name.
  claim if succeeds and differ_by_saved_line_key(earlier) {
    differ_by_saved_line_key(@line_names_now(month))
  }

  claim if succeeds and old @has_valid_names() { @has_valid_names() }

  // No figure, tolerance or flag changes, and no correction or part moves.
  claim identical(@editions, old @editions)
    and identical(@tolerances, old @tolerances)
    and identical(@subtotals, old @subtotals)
    and identical(@corrections, old @corrections)
  claim every place: (YearMonth, Int) {
    @has_drifted(place.0, place.1) == (old self).has_drifted(place.0, place.1)
  }

  permit(tx.role, :rename_line)
  if not @editions.has((month, 1)) { fail unrecorded(month) }
  var names = @line_names_now(month)
  was = names.get(line) else fail no_such_line(month)
  now = change.over(was, message: "This line has been renamed {quoted(was)} since you saw it.")
  if now == was { return now }

  check_line_key_is_free(names, line, now)
  renamed = NameChange { line, was, now }
  names[line] = now
  @current_names.put(month, CurrentNames { names, revision: @names_revision(month) + 1 })
  @add_to_history(edit tx, month, :renamed_line(renamed))
  now
}

spec fn is_line_key_free_for(names: [LineName], line: Int, name: LineName) -> Bool {
  every at, other in names { at == line or line_key(other) != line_key(name) }
}

fn check_line_key_is_free(names: [LineName], line: Int, name: LineName) {
  claim succeeds == is_line_key_free_for(names, line, name)

  wanted = line_key(name)
  for at, other in names {
    if at != line and line_key(other) == wanted {
      fail calls.invalid("Another line is already called {quoted(other)}.")
    }
  }
}

// ## What the lines are called now

// This is empty if the month hasn't been recorded.
fn State.line_names_now(self, month: YearMonth) -> List<LineName> {
  if @current_names.get(month) is some(current) { return current.names }
  @editions.read((month, 1), first => first.line_names()) else []
}

// One of those names. A list asks for this once for each of its corrections, so it doesn't copy the
// rest.
fn State.line_name_now(self, month: YearMonth, line: Int) -> LineName {
  claim if succeeds { @line_names_now(month).get(line) == result }

  if @current_names.read(month, it => copy it.names[line]) is some(name) { return name }
  @editions.read((month, 1), first => copy first.figures[line].line_name)
    else fail unrecorded(month)
}

fn State.names_revision(self, month: YearMonth) -> Int {
  @current_names.read(month, it => it.revision) else 0
}

// An edition's amounts, under the names that their lines have now.
fn State.figures_as_named_now(self, month: YearMonth, number: Int) -> List<Figure> {
  claim succeeds == @editions.has((month, number))
  claim if succeeds {
    @editions.row((month, number)) is some(edition)
      and result.size == edition.figures.size
      and (every i, figure in result {
        figure.amount == edition.figures[i].amount
          and @line_names_now(month).get(i) == figure.line_name
      })
      and every subtotals: Subtotals {
        balances(subtotals, result) == balances(subtotals, edition.figures)
      }
  }

  figures = (@editions.get((month, number)) else fail unrecorded(month)).figures
  names = @line_names_now(month)
  List.filled_by(figures.size, line => Figure {
    line_name: names[line],
    amount: figures[line].amount,
  })
}

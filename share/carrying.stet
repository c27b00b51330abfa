// Carrying subtotals over from one list of lines to another, where their positions may differ.
import ./line_lists { places_by_line_key }
import ./subtotals { Subtotal }

// Keeps those whose own line and parts are all among `new_names`.
pub fn carried_over(subtotals: [Subtotal], names: [Text], new_names: [Text]) -> List<Subtotal> {
  places = places_by_line_key(names, new_names)
  subtotals.filter(it => is_whole(it, places)).filter_map(it => moved(it, places))
}

// The lines of those that `carried_over` doesn't keep, as positions in `names`.
pub fn left_behind(subtotals: [Subtotal], names: [Text], new_names: [Text]) -> List<Int> {
  places = places_by_line_key(names, new_names)
  subtotals.filter(it => not is_whole(it, places)).map(it => it.line)
}

fn is_whole(subtotal: Subtotal, places: [Int?]) -> Bool {
  places[subtotal.line] is not none and subtotal.parts().all(part => places[part] is not none)
}

// What's left once a line has been removed, and those below it have moved up.
pub fn without_line(subtotals: [Subtotal], line_count: Int, removed: Int) -> List<Subtotal> {
  places = List.filled_by(line_count, at => if at == removed {
    none
  } else {
    some(if at > removed { at - 1 } else { at })
  })

  subtotals.filter_map(it => moved(it, places))
}

// `places` has each line's new position, or none if it has gone.
fn moved(subtotal: Subtotal, places: [Int?]) -> Subtotal? {
  Subtotal {
    line: try places[subtotal.line],
    added: subtotal.added.filter_map(part => places[part]),
    subtracted: subtotal.subtracted.filter_map(part => places[part]),
  }
}

// Finding and naming lines in a list of their names, such as a form or a paste has.
import ./name_keys { line_key }

// Where each of `names` is among `new_names`, if its `line_key` is there. A form or an old month
// may have two lines with one key, so one that's spelt just the same comes first.
pub fn places_by_line_key(names: [Text], new_names: [Text]) -> List<Int?> {
  var by_spelling = Map<Text, Int>(), by_key = Map<Text, Int>()
  for at, name in new_names {
    by_spelling[name] = at
    by_key[line_key(name)] = at
  }

  names.map(name => by_spelling.get(name) else by_key.get(line_key(name)))
}

// The names whose `line_key` isn't that of any of `others`.
pub fn without_line_keys_of(names: [Text], others: [Text]) -> List<Text> {
  if names.is_empty() { return [] }
  keys = Set.of(others.map(name => line_key(name)))
  names.filter(name => not keys.has(line_key(name)))
}

// A line that's still being entered may have no name yet.
pub fn line_label(names: [Text], line: Int) -> Text {
  if names[line].is_blank() { "line {line + 1}" } else { names[line] }
}

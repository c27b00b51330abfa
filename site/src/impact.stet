import ../../share/money { Money }
import ../../share/reach { Reach }
import ../../share/standing { LineStanding }
import ./amounts { plain, signed }
import ./gauge { Gauge }

// What accepting a correction of `amount` would do to its line, and to the month's subtotals.
// `reach` is none if the line has become a subtotal since the correction was returned.
pub view Impact(line: LineStanding, reach: Reach?, amount: Money) {
  if reach is some(found) {
    <LineImpact line={line} amount={amount} is_own/>
    for it in found.reached key it.subtotal.position {
      <LineImpact line={it.subtotal} amount={amount * it.sign}/>
    }
    if found.unreached_count > 0 {
      <p class="muted unreached">"It has no effect on {unreached_names(found)}."</p>
    }
  } else {
    <div class="alert warning">
      <p>"{line.name} is now a subtotal, so this correction can only go on another line."</p>
    </div>
  }
}

fn unreached_names(reach: Reach) -> Text {
  var names = copy reach.first_unreached
  others = reach.unreached_count - names.size
  if others > 0 {
    names.push(others.with_noun("other subtotal", "other subtotals"))
  }

  last = names.pop() else panic("there's at least one")
  if names.is_empty() { last } else { "{names.join(", ")} or {last}" }
}

// `name` is none for the correction's own line.
fn flag_news(name: Text?, is_flagged: Bool, would_be_flagged: Bool) -> Text {
  (subject, object) = (name else "The line", name else "the line")
  match (is_flagged, would_be_flagged) {
    (false, false) => "{subject} would stay within tolerance."
    (false, true) => "This would flag {object}."
    (true, true) => "{subject} would stay flagged."
    (true, false) => "This would clear {object}'s flag."
  }
}

view LineImpact(line: LineStanding, amount: Money, is_own: Bool = false) {
  live after = LineStanding {
    ..line,
    drift: line.drift + amount,
    accepted_count: line.accepted_count + 1,
  }

  <div class="impact row">
    <Gauge line={@after}/>
    <p>
      <strong class.danger={@after.is_flagged()}>
        {flag_news(
          if is_own { none } else { Text(line.name) },
          line.is_flagged(),
          @after.is_flagged(),
        )}
      </strong>
      <small class="subline">
        " If accepted, its drift goes from {signed(line.drift)} to {signed(@after.drift)}, against ±{plain(line.tolerance)}."
      </small>
    </p>
  </div>
}

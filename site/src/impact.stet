import ../../share/money { Money }
import ../../share/standing { LineStanding }
import ./amounts { plain, signed }
import ./gauge { Gauge }

table flag_news(is_flagged: Bool, would_be_flagged: Bool) -> Str {
  false | false => "The line would stay within tolerance."
  false | true  => "This would flag the line."
  true  | true  => "The line would stay flagged."
  true  | false => "This would clear the line's flag."
}

// What accepting a correction of `amount` would do to its line.
pub view Impact(line: LineStanding, amount: Money) {
  live after = LineStanding {
    ..line,
    drift: line.drift + amount,
    accepted_count: line.accepted_count + 1,
  }

  <div class="impact row">
    <Gauge line={@after}/>
    <p>
      <strong class.danger={@after.is_flagged()}>
        {flag_news(line.is_flagged(), @after.is_flagged())}
      </strong>
      <small class="subline">
        " If accepted, its drift goes from {signed(line.drift)} to {signed(@after.drift)}, against ±{plain(line.tolerance)}."
      </small>
    </p>
  </div>
}

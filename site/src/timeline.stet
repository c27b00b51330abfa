// The history of a month or of a correction, newest first.
import avatar { Avatar }
import locale
import ../../share/subtotals { Subtotal }
import ../../share/words { month_title }
import ../../src/history { Happening }
import ../../src/records { CorrectionStep, Step }
import ./amounts { plain, signed }

pub view Timeline(happenings: [Happening]) {
  <ul class="list timeline readable">
    for i, happening in happenings.reversed() key happenings.size - i row_height 80 {
      <li>
        <Avatar name={happening.actor}/>
        <div>
          <Account happening={happening}/>
          <small>
            {locale.date_time(happening.at)}
            if happening.new_name is some(name) { " · The line is now called {name}." }
          </small>
        </div>
      </li>
    }
  </ul>
}

view Account(happening: Happening) {
  Happening { month, actor, line_name, .. } = happening

  match happening.deed {
    :published(number) => <p>
      "{actor} published " <a href="/months/{month}/editions/{number}">"edition {number}"</a> "."
    </p>
    :changed_tolerance(change) => <p>
      "{actor} changed the tolerance of {line_name} from ±{plain(change.was)} to ±{plain(change.now)}."
    </p>
    :changed_subtotals(change) => {
      <p>"{actor} changed the subtotals."</p>
      <Formulas heading="Before" subtotals={change.was} names={happening.line_names}/>
      <Formulas heading="After" subtotals={change.now} names={happening.line_names}/>
    }
    :renamed_line(change) => <p>"{actor} renamed {change.was} to {change.now}."</p>
    :correction(taken) => <StepAccount taken={taken} actor={actor} line_name={line_name}/>
  }
}

view Formulas(heading: Str, subtotals: [Subtotal], names: [Text]) {
  live formulas = subtotals.map(it => "\n{names[it.line]} = {it.formula(names)}")

  <p class="written muted">
    <strong>"{heading}:"</strong>
    if subtotals.is_empty() { " none" } else { {@formulas.join("")} }
  </p>
}

view StepAccount(taken: CorrectionStep, actor: Str, line_name: Str) {
  found = taken.finding

  <p>
    "{actor} {verb_for(taken.step)} "
    <a href="/corrections/{taken.number}">"#{taken.number}"</a>
    if taken.step is :moved {
      " to {month_title(found.month)}."
    } else {
      ": {signed(found.amount)} on {line_name}."
    }
  </p>
  if taken.step is :handed_in | :revised {
    <p class="written muted">"“{found.reason}” {found.reference}"</p>
  }
  if taken.step is :returned(note) { <p class="written muted">"“{note}”"</p> }
}

fn verb_for(step: Step) -> Literal {
  match step {
    :handed_in => "handed in"
    :revised => "revised"
    :moved => "moved"
    :withdrew => "withdrew"
    :accepted => "accepted"
    :returned(_) => "returned"
  }
}

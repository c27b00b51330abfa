// A correction in full.
import locale
import ../../share/words { month_title }
import ../../src/cases { Case }
import ./amounts { signed }
import ./case_moves { CaseMoves }
import ./corrections_table { StageBadge }
import ./impact { Impact }

pub view CaseCard(shown: Case) {
  live entry = shown.entry
  live found = shown.entry.finding

  <article class="card stack" aria-label="Correction #{@entry.number}" tabindex="-1">
    <div class="row">
      <hgroup>
        <h2>
          <a href="/months/{@found.month}/lines/{@found.line}">
            "{@entry.line_name}, {month_title(@found.month)}"
          </a>
        </h2>
        <p>
          <a href="/corrections/{@entry.number}">"#{@entry.number}"</a>
          " · {@entry.author} · {locale.moment_date(@entry.handed_in_at)}"
          if not @found.reference.is_blank() { " · {@found.reference}" }
        </p>
      </hgroup>
      <div class="row end">
        <StageBadge shown={@entry}/>
        <strong class="amount figure">{signed(@found.amount)}</strong>
      </div>
    </div>
    <p class="written">{@found.reason}</p>
    if @entry.return_note is some(note) { <ReturnNote note={note}/> }
    if @entry.stage is :waiting | :returned {
      if not shown.twins.is_empty() { <Twins numbers={shown.twins}/> }
      <Impact line={shown.line} reach={shown.reach} amount={@found.amount}/>
    }
    <CaseMoves shown={shown}/>
  </article>
}

pub view ReturnNote(note: Str) {
  <div class="alert warning"><p class="written"><strong>"Returned: "</strong> {note}</p></div>
}

view Twins(numbers: [Int]) {
  <div class="alert warning">
    <p>
      <strong>"Possible duplicate. "</strong>
      "The same month, line and amount are in"
      for number in numbers { " " <a href="/corrections/{number}">"#{number}"</a> }
      "."
    </p>
  </div>
}

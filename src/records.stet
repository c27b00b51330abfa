// The rows that the server saves, and the marks by which a page says which state of them it saw.
import time { YearMonth }
import ../share/finding { Finding }
import ../share/money { Money, Tolerance }
import ../share/subtotals { Subtotals }
import ../share/words { LineName }

pub data Figure { line_name: LineName, amount: Money }

// A month's report as it was published. It holds names and not ids, so that nothing which happens
// later can change how it reads. A line is known elsewhere by its position in `figures`.
pub data Edition {
  figures: List<Figure>,
  note: Text,
  publisher_name: Text,
  published_at: Moment,
  subtotals: Subtotals = [],
}

pub fn Edition.line_names(self) -> List<LineName> { @figures.map(it => it.line_name) }

// What a month's lines are called now, and will be in its next edition. Until one is renamed, they
// have the first edition's names. `revision` goes up with each rename, which ends any open preview.
pub data CurrentNames { names: List<LineName>, revision: Int }

// The subtotals that a month has now, and that its next edition will have. `revision` goes up with
// each change, so an old preview is noticed even if they've been changed back.
pub data CurrentSubtotals { subtotals: Subtotals, revision: Int }

// A correction is accepted for its month's next edition, and is unpublished until that edition
// exists. So a reissue edits no correction, and none can be in two editions.
pub type Status = waiting | returned(note: Text) | withdrawn | accepted(edition: Int)

// `revision` goes up with each change, so a decision from an old screen is noticed even if the
// correction has been changed back.
pub data Correction {
  number: Int,
  finding: Finding,
  author_id: Text,
  handed_in_at: Moment,
  status: Status = :waiting,
  revision: Int = 1,
}

// Names a correction as it was at one time.
pub data Version { key number: Int, revision: Int }

pub fn Correction.version(self) -> Version { Version { number: @number, revision: @revision } }

// What a preview was made from: the edition to come, the numbers of the corrections accepted for
// it, and the month's subtotals and names. An acceptance is final, so any later one makes that list
// differ.
pub data Basis {
  month: YearMonth,
  edition: Int,
  corrections: List<Int>,
  subtotals_revision: Int = 0,
  names_revision: Int = 0,
}

// ## History

pub type Deed =
  | published(edition: Int)
  | changed_tolerance(ToleranceChange)
  | correction(CorrectionStep)
  | changed_subtotals(SubtotalsChange)
  | renamed_line(NameChange)

pub type Step = handed_in | revised | moved | withdrew | accepted | returned(note: Text)

// `finding` is what the correction said after this step.
pub data CorrectionStep { number: Int, step: Step, finding: Finding }

pub data ToleranceChange { line: Int, was: Tolerance, now: Tolerance }

pub data SubtotalsChange { was: Subtotals, now: Subtotals }

pub data NameChange { line: Int, was: LineName, now: LineName }

// An entry in a month's history.
pub data Event { deed: Deed, actor_id: Text, at: Moment }

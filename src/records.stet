// The rows that the server saves.
import ../share/money { Money, Tolerance }
import ../share/words { LineName }

pub data Figure { line_name: LineName, amount: Money }

// A month's report as it was published. It holds names and not ids, so that nothing which happens
// later can change how it reads. A line is known elsewhere by its position in `figures`.
pub data Edition { figures: List<Figure>, note: Text, publisher_name: Text, published_at: Moment }

pub type Deed = published(edition: Int) | changed_tolerance(ToleranceChange)

pub data ToleranceChange { line: Int, was: Tolerance, now: Tolerance }

// An entry in a month's history.
pub data Event { deed: Deed, actor_id: Text, at: Moment }

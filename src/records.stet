// The rows that the server saves.
import ../share/money { Money }
import ../share/words { LineName }

pub data Figure { line_name: LineName, amount: Money }

// A month's report as it was published. It holds names and not ids, so that nothing which happens
// later can change how it reads. A line is known elsewhere by its position in `figures`.
pub data Edition { figures: List<Figure>, note: Text, publisher_name: Text, published_at: Moment }

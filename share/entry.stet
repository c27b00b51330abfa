// A correction as the register shows it.
import ./finding { Finding }

pub table Stage | title: Str  | tone: Literal {
  waiting       | "Waiting"   | "primary"
  returned      | "Returned"  | "warning"
  accepted      | "Accepted"  | "success"
  published     | "Published" | "neutral"
  withdrawn     | "Withdrawn" | "neutral"
}

// `edition` is the one that it's published in, or has been accepted for.
pub data Entry {
  key number: Int,
  finding: Finding,
  line_name: Text,
  author: Text,
  handed_in_at: Moment,
  stage: Stage,
  edition: Int?,
  return_note: Text?,
}

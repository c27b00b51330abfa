// The kinds of people, and what each may do. The server enforces this, and the page uses it to
// offer only what would be allowed.

pub table Role | title: Str   | duties: Str {
  auditor      | "Auditor"    | "Reads the whole register, and changes nothing."
  bookkeeper   | "Bookkeeper" | "Hands in corrections."
  controller   | "Controller" | "Records months, decides on corrections, reissues, and manages people."
}

// An account's role is saved as its rank. The gap is for later roles, since a saved rank can't
// change its meaning.
pub table Role.rank(self) -> Int {
  :auditor    => 0
  :bookkeeper => 1
  :controller => 5
}

pub table with_rank(rank: Int) -> Role {
  5    => :controller
  1    => :bookkeeper
  else => :auditor
}

claim every role: Role { with_rank(role.rank()) == role }

pub type Action = record | set_tolerance | set_subtotals | rename_line | hand_in | decide | reissue

pub table Role.may(self, action: Action) -> Bool {
  :bookkeeper | :hand_in => true
  :controller | :record or :set_tolerance or :set_subtotals or :rename_line or :decide or :reissue => true
  _           | _        => false
}

// No one role can both hand in a correction and accept it.
claim every role: Role { not (role.may(:hand_in) and role.may(:decide)) }

pub table Action.refusal(self) -> Str {
  :record        => "Only a controller can record a month."
  :set_tolerance => "Only a controller can change a tolerance."
  :set_subtotals => "Only a controller can change a month's subtotals."
  :rename_line   => "Only a controller can rename a line."
  :hand_in       => "Only a bookkeeper can hand in a correction."
  :decide        => "Only a controller can accept or return a correction."
  :reissue       => "Only a controller can reissue a month."
}

// What people do to a correction. correcting.stet has the work, and access.stet says who may.
import calls { Edit, Seen }
import server/backend { Tx }
import ../share/finding { Finding }
import ../share/words { Reason }
import ./records { Version }
import ./state { State }

export mutation hand_in(edit db: State, edit tx: Tx, found: Finding) -> Int {
  db.hand_in(edit tx, found)
}

export mutation revise(
  edit db: State,
  edit tx: Tx,
  seen: Seen<Version>,
  change: Edit<Finding>,
) -> Finding {
  db.revise(edit tx, seen, change)
}

export mutation withdraw(edit db: State, edit tx: Tx, seen: Seen<Version>) {
  db.withdraw(edit tx, seen)
}

export mutation accept(edit db: State, edit tx: Tx, seen: Seen<Version>) {
  db.accept(edit tx, seen)
}

export mutation send_back(edit db: State, edit tx: Tx, seen: Seen<Version>, note: Reason) {
  db.send_back(edit tx, seen, note)
}

// Saving an edition, which is the last step of both recording a month and reissuing it.
part of state

fn State.publish(
  edit self,
  edit tx: Tx,
  month: YearMonth,
  number: Int,
  take figures: List<Figure>,
  note: Str,
) {
  edition = Edition {
    figures,
    note,
    publisher_name: @person_name(tx.user_id),
    published_at: tx.now,
    subtotals: @subtotals_of(month),
  }

  @editions.insert((month, number), edition)
  @add_to_history(edit tx, month, :published(number))
}

// The edition has this note and is signed by its publisher. No other has changed, nor any
// correction, and no line has been renamed.
spec fn State.has_only_published(
  self,
  before: State,
  tx: Tx,
  key: (YearMonth, Int),
  note: Str,
) -> Bool {
  @editions.row(key) is some(edition)
    and edition.note == note
    and edition.publisher_name == before.person_name(tx.user_id)
    and edition.published_at == tx.now
    and @editions.differs_only_at(before.editions, key)
    and identical(@corrections, before.corrections)
    and identical(@current_names, before.current_names)
}

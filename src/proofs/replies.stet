// The proof that a walk through a survey's replies meets each of them once.
part of state

// `seen` has some of the survey's rows in order, and the rest are still to come.
spec fn State.has_walked(
  self,
  survey_id: Int,
  seen: [ReplyRow],
  to_come: SpecMap<(Int, Text), Private<Reply>>,
) -> Bool {
  @are_some_rows(survey_id, seen)
    and (every (key, stored) in @rows_of(survey_id) { to_come.has(key) or seen.has((key, stored)) })
    and (every (key, _) in seen {
      every later: (Int, Text) {
        if to_come.has(later) { key < later }
      }
    })
}

spec fn State.are_some_rows(self, survey_id: Int, rows: [ReplyRow]) -> Bool {
  rows.strictly_sorted((a, b) => a.0 < b.0) and every (key, stored) in rows {
    key.0 == survey_id and identical(@replies.row(key), some(stored))
  }
}

proof fn same_rows(db: State, survey_id: Int, seen: [ReplyRow]) {
  require db.are_some_rows(survey_id, seen)
  require every row in db.rows_of(survey_id) { seen.has(row) }
  claim identical(seen, db.rows_of(survey_id))

  wanted = db.rows_of(survey_id)
  prove every row in seen { wanted.has(row) }
  prove wanted.strictly_sorted((a, b) => a.0 < b.0)
  same_members_sorted(seen, wanted, (a, b) => a.0 < b.0)
}

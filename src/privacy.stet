// The proof that visitors can't read others' journeys. Nothing calls this.
import ./rides { Ticket }
import ./state { State }

// Whatever replies other riders have sent, it makes no difference to any query that's open to
// visitors, whichever survey they ask about and whichever ticket they show.
pub fn queries_keep_journeys_secret(
  db: State,
  other_db: State,
  survey_id: Int,
  ticket: Ticket,
) -> ProofOnly<Bool> fails nothing {
  proved require db.differs_only_in_others_replies(other_db, survey_id, ticket)
  claim result

  here = (
    outcome(() => rides.open_trains(db)),
    outcome(() => rides.train(db, survey_id)),
    outcome(() => rides.my_journey(db, survey_id, ticket)),
  )

  there = (
    outcome(() => rides.open_trains(other_db)),
    outcome(() => rides.train(other_db, survey_id)),
    outcome(() => rides.my_journey(other_db, survey_id, ticket)),
  )

  proof_only(identical(here, there))
}

// A refusal could give something away too, so it's compared as well.
type Outcome<T, E> = answered(T) | refused(E)

fn outcome<T, E>(query: fn() -> T fails E) -> Outcome<T, E> {
  :answered(query() catch failure { return :refused(failure) })
}

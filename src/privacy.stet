// The proof that visitors can't read others' journeys, or learn of a study. Nothing calls this.
import server/backend { Now }
import ./rides { Journey, Ticket }
import ./state { State }

// Whatever replies other riders have sent, and whatever studies there are, it makes no difference
// to any query that's open to visitors, whichever survey they ask about and whichever ticket they
// show.
pub fn queries_keep_journeys_secret(
  db: State,
  other_db: State,
  survey_id: Int,
  ticket: Ticket,
) -> ProofOnly<Bool> fails nothing {
  proved require db.differs_only_in_secrets(other_db, survey_id, ticket)
  claim result

  here = (
    outcome(() => rides.open_trains(db)),
    outcome(() => rides.train(db, survey_id)),
    outcome(() => rides.my_journey(db, survey_id, ticket)),
  )

  there = (
    outcome(() => rides.open_trains(other_db)),
    outcome(() => rides.train(other_db, survey_id)),
    outcome(() => rides.my_journey(other_db, survey_id, ticket)),
  )

  proof_only(identical(here, there))
}

// Nor does it make a difference to what sending a reply answers, apart from whether the survey is
// full (NOTES.md). The two are still alike afterward, so the next call can't tell them apart
// either.
pub fn replying_keeps_journeys_secret(
  edit db: State,
  edit other_db: State,
  survey_id: Int,
  ticket: Ticket,
  journey: Journey,
  now: Now,
) -> ProofOnly<Bool> fails nothing {
  proved require db.differs_only_in_secrets(other_db, survey_id, ticket)
  proved require db.is_full(survey_id) == other_db.is_full(survey_id)
  claim result

  here = outcome(() => rides.reply(edit db, now, survey_id, ticket, journey))
  there = outcome(() => rides.reply(edit other_db, now, survey_id, ticket, journey))
  proof_only(identical(here, there) and db.differs_only_in_secrets(other_db, survey_id, ticket))
}

// The same goes for withdrawing one, with no exception.
pub fn withdrawing_keeps_journeys_secret(
  edit db: State,
  edit other_db: State,
  survey_id: Int,
  ticket: Ticket,
) -> ProofOnly<Bool> fails nothing {
  proved require db.differs_only_in_secrets(other_db, survey_id, ticket)
  claim result

  here = outcome(() => rides.withdraw(edit db, survey_id, ticket))
  there = outcome(() => rides.withdraw(edit other_db, survey_id, ticket))
  proof_only(identical(here, there) and db.differs_only_in_secrets(other_db, survey_id, ticket))
}

// A refusal could give something away too, so it's compared as well.
type Outcome<T, E> = answered(T) | refused(E)

fn outcome<T, E>(query: fn() -> T fails E) -> Outcome<T, E> {
  :answered(query() catch failure { return :refused(failure) })
}

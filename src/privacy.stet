// The proof that visitors can't read others' journeys. Nothing calls this.
import server/private_rows { Private }
import ./access
import ./rides { Ticket }
import ./state { Reply, State }

// Adding, changing or removing someone else's reply makes no difference to any query that's open
// to visitors, whichever survey they ask about and whichever ticket they show. A new query that
// says `by anyone` belongs here too.
pub fn keeps_journeys_secret(
  edit db: State,
  survey_id: Int,
  ticket: Ticket,
  other_key: (Int, Text),
  other_reply: Private<Reply>?,
) -> ProofOnly<Bool> fails nothing {
  claim result

  if other_key == (survey_id, access.rider_id(survey_id, ticket)) { return proof_only(true) }
  before = (
    outcome(() => rides.open_trains(db)),
    outcome(() => rides.train(db, survey_id)),
    outcome(() => rides.my_journey(db, survey_id, ticket)),
  )

  match other_reply {
    some(reply) => db.replies.put(other_key, reply)
    none => db.replies.remove(other_key)
  }

  after = (
    outcome(() => rides.open_trains(db)),
    outcome(() => rides.train(db, survey_id)),
    outcome(() => rides.my_journey(db, survey_id, ticket)),
  )

  proof_only(identical(before, after))
}

// A refusal could give something away too, so it's compared as well.
type Outcome<T, E> = answered(T) | refused(E)

fn outcome<T, E>(query: fn() -> T fails E) -> Outcome<T, E> {
  :answered(query() catch failure { return :refused(failure) })
}

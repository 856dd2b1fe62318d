// Everything that a rider can do. None of it needs an account. A rider's browser makes up a secret
// ticket, and whoever shows that ticket again is the same rider.
import calls
import server/backend { After, Request, Tx, User }
import server/private_rows { Private }
import server/rate
import ./access
import ./state { State }
import ./surveys
import ./surveys { Survey }

pub type Ticket = access.Ticket

pub data Journey { from: Size, to: Size }
  where from < to, "Pick a station after the one where you boarded."

// Far more than any train holds. It bounds what strangers can make the server store and add up.
const max_replies = 10_000

// A whole train may share its Wi-Fi's address, so this only stops a flood.
const replies_per_address = rate.Rate { name: "replies", n: 1_000, per: 10m }

// The latest trains come first.
export query open_trains(db: State) -> List<Survey> by anyone {
  trains = access.open_surveys(db).map(((id, saved)) => surveys.shown(id, saved))
  trains.sorted_by(survey => (survey.train.date, survey.train.departs)).reversed()
}

export query train(db: State, survey_id: Int) -> Survey by anyone {
  surveys.shown(survey_id, access.public_survey(db, survey_id))
}

export query my_journey(db: State, survey_id: Int, ticket: Ticket) -> Journey? by anyone {
  access.own_journey(db, survey_id, ticket).map(saved => Journey { from: saved.from, to: saved.to })
}

// A second reply with the same ticket replaces the first.
export mutation reply(
  request: Request,
  survey_id: Int,
  ticket: Ticket,
  journey: Journey,
) -> After<NewReply, ()> by anyone {
  if not rate.spend(replies_per_address, "{request.source()}", 1) {
    fail calls.invalid("A lot of replies have come from this network. Try again in a few minutes.")
  }

  After(NewReply { survey_id, ticket, journey })
}

data NewReply { survey_id: Int, ticket: Ticket, journey: Journey }

NewReply is backend.Change {
  fn save(self, _user: User?, edit db: State, edit _tx: Tx) {
    save_reply(edit db, @survey_id, @ticket, @journey)
  }
}

pub fn save_reply(edit db: State, survey_id: Int, ticket: Ticket, journey: Journey) {
  // The journey is saved as it was sent, and nobody else's is touched.
  spec rider = access.rider_id(survey_id, ticket)
  claim db.replies.differs_only_at(old db.replies, (survey_id, rider))
  claim if succeeds {
    db.replies.row((survey_id, rider)) is some(stored)
      and identical(stored, Private(rider, state.Reply { from: journey.from, to: journey.to }))
  }

  if journey.to >= survey_taking_replies(db, survey_id).stops.size {
    fail calls.invalid("This train doesn't go that far.")
  }

  rider_id = access.rider_id(survey_id, ticket)
  if not db.replies.has((survey_id, rider_id))
      and db.replies.count_under(survey_id) >= max_replies {
    fail calls.invalid("This survey has all the replies that it can take. Thank you anyway.")
  }

  saved = state.Reply { from: journey.from, to: journey.to }
  db.replies.put((survey_id, rider_id), Private(rider_id, saved))
}

// This succeeds whether or not the ticket has a reply.
export mutation withdraw(edit db: State, survey_id: Int, ticket: Ticket) by anyone {
  claim db.replies.differs_only_at(old db.replies, (survey_id, access.rider_id(survey_id, ticket)))

  _ = survey_taking_replies(db, survey_id)
  db.replies.remove((survey_id, access.rider_id(survey_id, ticket)))
}

fn survey_taking_replies(db: State, id: Int) -> state.Survey {
  survey = access.public_survey(db, id)
  match survey.stage {
    :open => survey
    :planned => fail calls.invalid("This survey hasn't opened yet.")
    :closed => fail calls.invalid("This survey has closed, so its replies can't change any more.")
  }
}

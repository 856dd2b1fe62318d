// Everything that a rider can do. None of it needs an account. A rider's browser makes up a secret
// ticket, and whoever shows that ticket again is the same rider.
import calls
import server/backend { Now }
import ./access
import ./state { State }
import ./surveys
import ./surveys { Survey }

pub type Ticket = state.Ticket

pub data Journey { from: Size, to: Size }
  where from < to, "Pick a station after the one where you boarded."

// The latest trains come first.
export query open_trains(db: State) -> List<Survey> by anyone {
  trains = access.open_surveys(db).map(((id, saved)) => surveys.shown(id, saved))
  trains.sorted_by(survey => (survey.train.date, survey.train.departs)).reversed()
}

export query train(db: State, survey_id: Int) -> Survey by anyone {
  surveys.shown(survey_id, access.public_survey(db, survey_id))
}

export query my_journey(db: State, survey_id: Int, ticket: Ticket) -> Journey? by anyone {
  claim succeeds and match db.journey_for(survey_id, ticket) {
    some(saved) => result is some(shown) and (shown.from, shown.to) == (saved.from, saved.to)
    none => result is none
  }

  db.own_journey(survey_id, ticket).map(saved => Journey { from: saved.from, to: saved.to })
}

// A second reply with the same ticket replaces the first, and counts even if that was set aside.
export mutation reply(
  edit db: State,
  now: Now,
  survey_id: Int,
  ticket: Ticket,
  journey: Journey,
) by anyone {
  // The journey is saved as it was sent, and nothing else is touched.
  claim db.differs_only_in_reply(old db, survey_id, ticket)
  claim if succeeds {
    db.journey_for(survey_id, ticket) is some(saved)
      and (saved.from, saved.to) == (journey.from, journey.to)
      and db.sending_for(survey_id, ticket) == state.Sending { at: now, is_set_aside: false }
  }

  // It's only refused for a reason that NOTES.md gives.
  spec had_counted = (old db).has_reply_for(survey_id, ticket)
    and (old db).sending_for(survey_id, ticket)?.is_set_aside != true
  claim succeeds
    == (old db.surveys.row(survey_id) is some(survey)
      and survey.stage is :open
      and journey.to < survey.stops.size
      and (had_counted or not (old db).is_full(survey_id)))

  if journey.to >= survey_taking_replies(db, survey_id).stops.size {
    fail calls.invalid("This train doesn't go that far.")
  }

  sent = state.Reply { from: journey.from, to: journey.to }
  if not db.save_journey(survey_id, ticket, sent, now) {
    fail calls.invalid("This survey has all the replies that it can take. Thank you anyway.")
  }
}

// This succeeds whether or not the ticket has a reply.
export mutation withdraw(edit db: State, survey_id: Int, ticket: Ticket) by anyone {
  claim succeeds == (old db.surveys.row(survey_id)?.stage is some(:open))
  claim if succeeds { not db.has_reply_for(survey_id, ticket) }
  claim db.differs_only_in_reply(old db, survey_id, ticket)

  _ = survey_taking_replies(db, survey_id)
  db.remove_journey(survey_id, ticket)
}

fn survey_taking_replies(db: State, id: Int) -> state.Survey {
  survey = access.public_survey(db, id)
  match survey.stage {
    :open => survey
    :planned => fail calls.invalid("This survey hasn't opened yet.")
    :closed => fail calls.invalid("This survey has closed, so its replies can't change any more.")
  }
}

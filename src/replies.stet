// The only way to the saved replies. Their table is private to this module, so other code can't
// even count them. It gets one reply by showing that rider's ticket, or all of a survey's by
// showing a `User`, and only the team have accounts.
part of state

// Sixteen random bytes in hex, which only the rider's browser keeps.
pub type Ticket = Text where it.size == 32

// Far more than any train holds. It bounds what strangers can make the server store and add up,
// until a planner sets some aside.
const max_replies = 10_000

// Only this hash is saved, so a copy of the data doesn't let anyone pose as a rider.
fn rider_id(survey_id: Int, ticket: Ticket) -> Text {
  codec.hex(sha256.sha256("{survey_id} {ticket}"))
}

pub fn State.own_journey(self, survey_id: Int, ticket: Ticket) -> Reply? {
  rider = rider_id(survey_id, ticket)
  stored = try @replies.get((survey_id, rider))
  copy try stored.read(private_rows.read_as(rider))
}

// Says where the riders went, and not who they were. It leaves out the replies that are set aside.
pub fn State.all_journeys(self, _user: User, survey_id: Int) -> List<Reply> {
  claim identical(result, @journeys_of(survey_id))

  // Most have none, which saves a search for each row.
  has_set_aside = @set_aside_in(survey_id) > 0
  spec var seen: List<ReplyRow> = []
  var journeys = List<Reply>()
  for row in @replies.all().under(survey_id) {
    invariant identical(journeys, @counting_journeys(seen))
    invariant @has_walked(survey_id, seen, _rest.rows_left())

    stored = row.value()
    spec seen += [(row.key(), stored)]
    if has_set_aside and @is_set_aside(row.key()) { continue }
    journeys.push(
      stored.read(private_rows.read_as(stored.owner)) else panic("its owner can read it")
    )
  }

  proof same_rows(self, survey_id, seen)
  journeys
}

// Says when the replies were sent, and nothing else about them.
pub fn State.all_sendings(self, _user: User, survey_id: Int) -> List<Sending> {
  @sendings.all().under(survey_id).values()
}

pub fn State.count_set_aside(self, _user: User, survey_id: Int) -> Int { @set_aside_in(survey_id) }

fn State.set_aside_in(self, survey_id: Int) -> Int {
  claim result == @not_counting(survey_id)

  @sendings.count_by(it => it.set_aside, survey_id)
}

fn State.is_set_aside(self, key: (Int, Text)) -> Bool { @sendings.get(key)?.is_set_aside == true }

// How many more replies could count.
fn State.room_left(self, survey_id: Int) -> Int {
  max_replies - (@replies.count_under(survey_id) - @set_aside_in(survey_id))
}

// Returns false, and saves nothing, if the survey is full and this rider has no reply that counts.
pub fn State.save_journey(
  edit self,
  survey_id: Int,
  ticket: Ticket,
  reply: Reply,
  now: Moment,
) -> Bool {
  rider = rider_id(survey_id, ticket)
  is_new = not @replies.has((survey_id, rider)) or @is_set_aside((survey_id, rider))
  if is_new and @room_left(survey_id) <= 0 { return false }

  @shown_tickets.put((survey_id, rider), ticket)
  @replies.put((survey_id, rider), Private(rider, reply))
  @sendings.put((survey_id, rider), Sending { at: now })
  true
}

pub fn State.remove_journey(edit self, survey_id: Int, ticket: Ticket) {
  rider = rider_id(survey_id, ticket)
  @shown_tickets.put((survey_id, rider), ticket)
  @replies.remove((survey_id, rider))
  @sendings.remove((survey_id, rider))
}

// Sets aside or puts back the survey's replies that were last sent from `first` through `last`.
// Returns how many that moved, or changes nothing and returns none if too many would then count.
pub fn State.mark_replies(
  edit self,
  survey_id: Int,
  first: Moment,
  last: Moment,
  is_set_aside: Bool,
) -> Int? {
  claim if result is none {
    identical(self, old self) and not is_set_aside
  } else {
    @has_marked(old self, survey_id, first, last, is_set_aside)
  }

  claim if result is not none and not is_set_aside { @counting(survey_id) <= 10_000 }

  picked = @sendings.keys_in(:under(survey_id)).filter(key => {
    @sendings.get(key) is some(it) and first <= it.at <= last and it.is_set_aside != is_set_aside
  })

  if not is_set_aside and picked.size > @room_left(survey_id) { return none }
  for done, key in picked {
    invariant identical(self, State { ..old self, sendings: @sendings })
    invariant every other: (Int, Text) {
      if picked[..done].has(other) and (old @sendings).row(other) is some(was) {
        @sendings.row(other) == Sending { at: was.at, is_set_aside }
      } else {
        identical(@sendings.row(other), (old @sendings).row(other))
      }
    }

    invariant @counting(survey_id) <= (old self).counting(survey_id) + done

    _ = @sendings.update(key, sending => { sending.is_set_aside = is_set_aside })
  }

  picked.size
}

// This is the one way that replies go without their tickets.
pub fn State.remove_survey(edit self, id: Int) {
  claim @surveys.row(id) is none and @has_same_other_surveys(old self, id)

  @surveys.remove(id)
  _ = @counts.remove_range(:under(id))
  _ = @replies.remove_range(:under(id))
  _ = @sendings.remove_range(:under(id))
}

// ## For claims

type ReplyRow = ((Int, Text), Private<Reply>)

// Every row of the whole table that belongs to this survey.
spec fn State.rows_of(self, survey_id: Int) -> List<ReplyRow> {
  @replies.entries().filter(((key, _)) => key.0 == survey_id)
}

pub spec fn State.journeys_of(self, survey_id: Int) -> List<Reply> {
  @counting_journeys(@rows_of(survey_id))
}

spec fn State.counting_journeys(self, rows: [ReplyRow]) -> List<Reply> {
  rows
    .filter(((key, _)) => @sendings.row(key)?.is_set_aside != true)
    .map(((_, stored)) => journey_in(stored))
}

// How many of the survey's replies aren't set aside.
pub spec fn State.counting(self, survey_id: Int) -> Int {
  @replies.count_in(:under(survey_id)) - @not_counting(survey_id)
}

// The store stops counting at 2^50.
pub spec fn State.not_counting(self, survey_id: Int) -> Int {
  min(@sendings.rows_with(it => it.set_aside, survey_id).size(), 1 << 50)
}

// A row's owner can always read it, so the `else` never applies.
spec fn journey_in(stored: Private<Reply>) -> Reply {
  stored.read(private_rows.read_as(stored.owner)) else Reply { from: 0, to: 1 }
}

// The journey that's saved under this ticket, if there is one.
pub spec fn State.journey_for(self, survey_id: Int, ticket: Ticket) -> Reply? {
  rider = rider_id(survey_id, ticket)
  (try @replies.row((survey_id, rider))).read(private_rows.read_as(rider))
}

pub spec fn State.sending_for(self, survey_id: Int, ticket: Ticket) -> Sending? {
  @sendings.row((survey_id, rider_id(survey_id, ticket)))
}

pub spec fn State.has_reply_for(self, survey_id: Int, ticket: Ticket) -> Bool {
  @replies.row((survey_id, rider_id(survey_id, ticket))) is not none
}

// NOTES.md gives this limit.
pub spec fn State.is_full(self, survey_id: Int) -> Bool { @counting(survey_id) >= 10_000 }

spec fn State.has_same_reply(self, other: State, key: (Int, Text)) -> Bool {
  identical(@replies.row(key), other.replies.row(key))
    and identical(@sendings.row(key), other.sendings.row(key))
}

// Whether every survey but this one is as it was in `before`, with the same counts and replies.
pub spec fn State.has_same_other_surveys(self, before: State, survey_id: Int) -> Bool {
  @surveys.differs_only_at(before.surveys, survey_id)
    and (every key: (Int, Int) {
      key.0 == survey_id or identical(@counts.row(key), before.counts.row(key))
    })
    and (every key: (Int, Text) { key.0 == survey_id or @has_same_reply(before, key) })
}

// Whether all that has changed since `before` is that the survey's replies from this span have been
// set aside, or put back.
pub spec fn State.has_marked(
  self,
  before: State,
  survey_id: Int,
  first: Moment,
  last: Moment,
  is_set_aside: Bool,
) -> Bool {
  identical(self, State { ..before, sendings: @sendings }) and every key: (Int, Text) {
    if key.0 == survey_id and before.sendings.row(key) is some(was) and first <= was.at <= last {
      @sendings.row(key) == Sending { at: was.at, is_set_aside }
    } else {
      identical(@sendings.row(key), before.sendings.row(key))
    }
  }
}

// Whether all that has changed since `before` is this ticket's reply to this survey.
pub spec fn State.differs_only_in_reply(
  self,
  before: State,
  survey_id: Int,
  ticket: Ticket,
) -> Bool {
  key = (survey_id, rider_id(survey_id, ticket))
  @replies.differs_only_at(before.replies, key)
    and @sendings.differs_only_at(before.sendings, key)
    and identical(self, State {
      ..before,
      replies: @replies,
      sendings: @sendings,
      shown_tickets: @shown_tickets,
    })
}

// Whether the two are the same, apart from their studies, and the replies of riders who don't hold
// this ticket.
pub spec fn State.differs_only_in_secrets(
  self,
  other: State,
  survey_id: Int,
  ticket: Ticket,
) -> Bool {
  @has_same_reply(other, (survey_id, rider_id(survey_id, ticket))) and identical(self, State {
    ..other,
    replies: @replies,
    sendings: @sendings,
    studies: @studies,
  })
}

// Whether each reply that has changed since `before` is a journey on this survey's train. A loop
// that saves replies needs this, for the proof of `State.invariants`.
pub spec fn State.adds_only_fitting_replies(self, before: State, survey_id: Int) -> Bool {
  every key: (Int, Text) {
    @has_same_reply(before, key)
      or (key.0 == survey_id
        and @shown_tickets.row(key) is some(ticket)
        and rider_id(survey_id, ticket) == key.1
        and @surveys.row(survey_id) is some(survey)
        and @replies.row(key) is some(stored)
        and stored.read(private_rows.read_as(stored.owner)) is some(reply)
        and reply.to < survey.stops.size)
  }
}

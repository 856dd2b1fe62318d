// The open pages, where a rider picks their train and says where they boarded and got off.
import codec
import icons { Icon }
import storage
import widgets/dialog
import widgets/toasts
import ../../src/rides { Journey, Ticket }
import ../../src/surveys { Survey }
import ./journey_form { JourneyForm }
import ./layout { PublicLayout }
import ./route { Route }
import ./wording

view HomeScreen() at "/" in PublicLayout {
  live trains = await Server.rides.open_trains()

  task live { await Server.follow_changes() }

  <hgroup class="hero">
    <h1>"Where did you get off this morning?"</h1>
    <p>
      "Tell us your two stations, and help us find where your train is most crowded. You don't need an account."
    </p>
  </hgroup>
  if @trains.is_empty() {
    <p class="empty">"No train is being surveyed right now. Please come back another morning."</p>
  } else {
    <h2>"Pick your train"</h2>
    <div class="stack">
      for train in @trains {
        <article class="card linked departure">
          <hgroup>
            <h2><a href="/ride/{train.id}">{wording.train_name(train)}</a></h2>
            <p>{wording.line_and_date(train)}</p>
          </hgroup>
          <Icon name={icons.chevron_right}/>
        </article>
      }
    </div>
  }
}

// A link that's shared at one station has that stop in `from`.
view RideScreen(id: Int, from: Size? = none) at "/ride/{id}" in PublicLayout {
  live survey = await Server.rides.train(id)
  live ticket = storage.slot("ticket-{id}", Text(""), area: :device)

  task live { await Server.follow_changes() }

  // The ticket is stored before any reply is sent, so a reload or a second tab can't send another.
  task issue_ticket {
    run while Ticket.of(@ticket.value) is none

    @ticket.set(codec.hex(Random.bytes(16)))
  }

  <title>{wording.train_name(@survey)}</title>
  <hgroup>
    <h1>{wording.train_name(@survey)}</h1>
    <p>{wording.line_and_date(@survey)}</p>
  </hgroup>
  if Ticket.of(@ticket.value) is some(held) {
    <Ride key={held} survey={@survey} ticket={held} from={from} on.hand_over={@ticket.set("")}/>
  }
}

view Ride(survey: Survey, ticket: Ticket, from: Size?, on.hand_over) {
  live answer = Server.rides.my_journey(survey.id, ticket)
  var is_changing = false

  fn send(journey: Journey) {
    await Server.rides.reply(survey.id, ticket, journey)
    @is_changing = false
  }

  if @answer.failure is some(failure) { <p class="alert danger">{failure.message}</p> }

  sent = @answer else return
  is_open = survey.stage is :open

  if sent is some(journey) and not (is_open and @is_changing) {
    <Receipt
      survey={survey}
      ticket={ticket}
      journey={journey}
      on.change={@is_changing = true}
      on.hand_over={on.hand_over()}
    />
  } else if is_open {
    <JourneyForm
      stops={survey.stops}
      boarded={if sent is some(journey) { journey.from } else { from }}
      got_off={sent?.to}
      on.send={await send(value)}
    >
      if @is_changing {
        <button type="button" on.click={@is_changing = false}>"Cancel"</button>
      }
    </JourneyForm>
  } else if survey.stage is :planned {
    <p class="empty">
      "This survey hasn't opened yet. Please come back when you've made the trip."
    </p>
  } else {
    <p class="empty">"This survey has closed. Thank you to everyone who replied."</p>
  }
}

view Receipt(survey: Survey, ticket: Ticket, journey: Journey, on.change, on.hand_over) {
  fn withdraw() {
    await Server.rides.withdraw(survey.id, ticket)
    toasts.show("Your reply has been withdrawn.")
  }

  fn hand_over() {
    detail = "This reply is kept, but nobody will be able to see or change it here again."
    if await dialog.confirm("Start a reply for another rider?", detail, accept: "Start") {
      await on.hand_over()
    }
  }

  <div class="card stack receipt">
    <h2 role="status"><Icon name={icons.circle_check}/>"Thank you. Your journey is in."</h2>
    <p class="journey">"{survey.stops[journey.from]} to {survey.stops[journey.to]}"</p>
    <Route stations={survey.stops[journey.from..journey.to + 1]}/>
    if survey.stage is :open {
      <div class="row">
        <button on.click={on.change()}>"Change"</button>
        <button on.click={await withdraw()}>"Withdraw"</button>
      </div>
    } else {
      <p class="muted">"This survey has closed, so your reply can't be changed."</p>
    }
  </div>
  <p class="muted">
    "This browser remembers your reply. Sharing it? "
    <button class="link" on.click={await hand_over()}>"Reply for another rider"</button>
  </p>
}

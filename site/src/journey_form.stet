// A strip map on which a rider marks their two stations.
import ../../src/rides { Journey }

// `boarded` and `got_off` are what it starts with, and `children` goes beside its button.
pub view JourneyForm(
  stops: [Text],
  boarded: Size?,
  got_off: Size?,
  children: view(),
  on.send: Journey,
) {
  var from: Size? = if boarded is some(stop) and stop < stops.size - 1 { stop } else { none }
  var to: Size? = got_off
  live journey: Journey? = if @from is some(from) and @to is some(to) and from < to {
    Journey { from, to }
  } else {
    none
  }

  fn board_at(stop: Size) {
    @from = stop
    if @to is some(to) and to <= stop { @to = none }
  }

  <form
    class="journey-form"
    data-never-store=""
    on.submit={if @journey is some(journey) { await on.send(journey) }}
  >
    <h2>"Where did you board, and where did you get off?"</h2>
    <ol class="route">
      for stop, station in stops key stop {
        is_ridden = @journey is some(journey) and journey.from <= stop <= journey.to
        <li class.ridden={is_ridden} class.boarded={@from == stop} class.got-off={@to == stop}>
          <span>{station}</span>
          if stop < stops.size - 1 {
            <label class="pill">
              <input
                type="radio"
                name="from"
                aria-label="Boarded at {station}"
                checked={@from == stop}
                on.change={board_at(stop)}
              />
              "Boarded"
            </label>
          }
          if stop > 0 {
            <label class="pill last">
              <input
                type="radio"
                name="to"
                aria-label="Got off at {station}"
                checked={@to == stop}
                disabled={stop <= (@from else 0)}
                on.change={@to = stop}
              />
              "Got off"
            </label>
          }
        </li>
      }
    </ol>
    <p class="muted">"We don't ask who you are, and other riders can't see your journey."</p>
    <div class="row send-bar">
      <strong role="status">
        if @journey is some(journey) {
          "{stops[journey.from]} to {stops[journey.to]}"
        } else if @from is none {
          "Mark where you boarded."
        } else {
          "Now mark where you got off."
        }
      </strong>
      children()
      <button class="primary" disabled={@journey is none}>"Send"</button>
    </div>
  </form>
}

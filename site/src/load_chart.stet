// The load between stations, as bars that grow out of a strip map.
import ../../share/figures { Origin, Stretch, maybe_aboard }
import ../../src/results { Results }
import ./bar_scale { full_scale, percent }

pub view LoadChart(stops: [Text], seats: Int?, found: Results) {
  var picked = -1

  // A station's riders can become unallocated, or lose their count, while they're being followed.
  live followed = if found.origins.get(@picked) is some(it) and has_trips(it) {
    @picked
  } else {
    -1
  }

  live stretches = found.summary.stretches
  live scale = full_scale(@stretches, seats else 0)

  <div class="card stack">
    <div class="row">
      <h2>"Load between stations"</h2>
      <select class="end" aria-label="Follow riders" value={@followed} on.change={@picked = value}>
        <option value="-1">"All riders"</option>
        for stop, origin in found.origins key stop {
          if has_trips(origin) {
            <option value="{stop}">"Riders from {stops[stop]}"</option>
          }
        }
      </select>
    </div>
    <div class="chart" class.following={@followed >= 0}>
      // Each stop and each stretch takes two of the grid's rows, so a bar lies between its stops.
      for stop, station in stops key stop {
        <div class="stop" style.grid-row="{2 * stop + 1} / span 2">
          <strong>{station}</strong>
          <small>{on_and_off(found, stop)}</small>
        </div>
        if @stretches.get(stop) is some(stretch) {
          <div
            class="stretch"
            class.peak={stretch.is_most_crowded}
            style.grid-row="{2 * stop + 2} / span 2"
          >
            <span class="sr-only">"Aboard from {station} to {stops[stop + 1]}:"</span>
            <Bar
              stretch={stretch}
              followed={still_aboard(found.origins, @followed, stop)}
              seats={seats}
              scale={@scale}
            />
          </div>
        }
      }
    </div>
    <ul class="legend">
      if @followed >= 0 {
        <li><span class="swatch followed"></span>"Boarded at {stops[@followed]}"</li>
        <li><span class="swatch others"></span>"Other riders"</li>
      } else {
        <li><span class="swatch"></span>"Estimated riders"</li>
        <li><span class="swatch peak"></span>"Most crowded"</li>
      }
      if found.summary.unallocated > 0 {
        <li><span class="swatch surely"></span>"Unallocated, surely aboard"</li>
      }
      if @stretches.any(stretch => maybe_aboard(stretch) > 0) {
        <li><span class="swatch unallocated"></span>"Unallocated, may be aboard"</li>
      }
      if seats is some(count) {
        <li><span class="swatch seats"></span>{count.with_noun("seat", "seats")}</li>
      }
    </ul>
  </div>
}

view Bar(stretch: Stretch, followed: Int?, seats: Int?, scale: Int) {
  (surely, maybe) = (stretch.known - stretch.load, maybe_aboard(stretch))

  <div class="bars" aria-hidden="true">
    if followed is some(riders) {
      <span class="followed" style.width="{percent(riders, scale)}%"></span>
    }
    <span class="load" style.width="{percent(stretch.load - (followed else 0), scale)}%"></span>
    <span class="surely" style.width="{percent(surely, scale)}%"></span>
    <span class="unallocated" style.width="{percent(maybe, scale)}%"></span>
    if seats is some(count) {
      <span class="seats" style.inset-inline-start="{percent(count, scale)}%"></span>
    }
  </div>
  <div class="figure">
    if followed is some(riders) {
      <strong>{riders.with_commas()}</strong>
      <small>"of {stretch.load.with_commas()}"</small>
    } else {
      <strong>{stretch.load.with_commas()}</strong>
      if surely > 0 {
        <small class="sure">"+ {surely.with_commas()} surely"</small>
      }
      if maybe > 0 { <small>"+ up to {maybe.with_commas()}"</small> }
    }
  </div>
}

fn has_trips(origin: Origin) -> Bool { origin.trips.sum() > 0 }

// How many of those who boarded at `followed` leave `stop` on the train. It's none if nobody is
// being followed.
fn still_aboard(origins: [Origin], followed: Int, stop: Size) -> Int? {
  origin = try origins.get(followed)
  if stop < followed { 0 } else { origin.trips[stop + 1..].sum() }
}

// As in "45 on · 14 off".
fn on_and_off(found: Results, stop: Size) -> Text {
  var parts = List<Text>()
  if found.origins.get(stop) is some(origin) {
    parts.push(match origin.counted {
      none => "not counted"
      some(riders) if origin.unallocated > 0 => "{riders.with_commas()} unallocated"
      some(riders) => "{riders.with_commas()} on"
    })
  }

  if found.summary.stretches.get(stop - 1) is some(arriving) {
    parts.push("{arriving.getting_off.with_commas()} off")
  }

  parts.join(" · ")
}

// Every estimated trip, in a table of where riders boarded by where they got off.
import csv
import fields
import icons { Icon }
import extra/data_table { Query }
import ../../share/figures { Origin }
import ../../share/stations { max_stations }
import ./downloads

// `cells` has an entry for each of the train's stops.
data TripsRow { stop: Int, station: Text, cells: List<Int>, unallocated: Int, total: Int? }

TripsRow is fields.Fields

pub view TripsPanel(stops: [Text], origins: [Origin], file_name: Str) {
  var shows_replies = false
  live rows =
    List.filled_by(origins.size, stop => row_for(stops, stop, origins[stop], @shows_replies))
  live columns = columns_for(stops, @shows_replies)
  live table =
    data_table.table(@rows, row => "{row.stop}", @columns, Query { page_size: max_stations })
  live largest = @rows.flat_map(row => row.cells).max() else 0

  <div class="stack trips">
    <div class="row">
      <div class="segmented" role="group" aria-label="Figures to show">
        <button aria-pressed={not @shows_replies} on.click={@shows_replies = false}>
          "Estimated trips"
        </button>
        <button aria-pressed={@shows_replies} on.click={@shows_replies = true}>"Replies"</button>
      </div>
      <button class="end" on.click={downloads.save_csv(as_sheet(stops, origins), file_name)}>
        <Icon name={icons.download}/>"Download CSV"
      </button>
    </div>
    <p class="muted">
      if @shows_replies {
        "Each row has the replies from one station, by where those riders got off."
      } else {
        "Each row spreads one station's head count over where its riders got off, in proportion to its replies."
      }
    </p>
    <data_table.Table table={@table} label="Trips" cards={false} class="pin-first">
      view cell(row, field) {
        if field.to_int() is some(to) {
          if to > row.stop { <Heat riders={row.cells[to]} largest={@largest}/> }
        } else if field == "total" {
          <strong>{row.total.map(total => total.with_commas()) else "not counted"}</strong>
        } else if field == "unallocated" {
          <span
            class.badge={row.unallocated > 0}
            class={if row.unallocated > 0 { "warning" } else { "muted" }}
          >
            {row.unallocated.with_commas()}
          </span>
        } else {
          <span class="origin">{row.station}</span>
        }
      }
    </data_table.Table>
  </div>
}

// The busier a trip, the deeper its color.
view Heat(riders: Int, largest: Int) {
  <span class="heat" class.muted={riders == 0} style.--heat="{45 * riders / max(largest, 1)}%">
    {riders.with_commas()}
  </span>
}

fn row_for(stops: [Text], stop: Int, origin: Origin, shows_replies: Bool) -> TripsRow {
  TripsRow {
    stop,
    station: stops[stop],
    cells: (if shows_replies { origin.replies } else { origin.trips }).map(n => Int(n)),
    unallocated: origin.unallocated,
    total: if shows_replies { Int(origin.replies.sum()) } else { origin.counted.map(n => Int(n)) },
  }
}

// A destination's column is named by its position. The rows stay in the line's order.
fn columns_for(stops: [Text], shows_replies: Bool) -> List<data_table.Column> {
  var columns: List<data_table.Column> = [
    data_table.column("station", "From ↓ To →", sortable: false),
    data_table.column(
      "total",
      if shows_replies { "All replies" } else { "Head count" },
      sortable: false,
    ),
  ]

  if not shows_replies {
    columns.push(data_table.column("unallocated", "Unallocated", sortable: false))
  }

  for to in 1..stops.size {
    columns.push(data_table.column("{to}", stops[to], numeric: true, has_data: false))
  }

  columns
}

// A row for each pair of stops, and one for each stop's unallocated riders. A station that hasn't
// been counted has blanks, so that nobody takes it for an empty one.
fn as_sheet(stops: [Text], origins: [Origin]) -> csv.Writer {
  var sheet = csv.Writer.for_people(',', [:words, :words, :general, :general])
  sheet.write_row(["Boarded at", "Got off at", "Replies", "Estimated riders"])
  for from, origin in origins {
    for to in from + 1..stops.size {
      riders = if origin.counted is none { Text("") } else { "{origin.trips[to]}" }
      sheet.write_row([stops[from], stops[to], "{origin.replies[to]}", riders])
    }

    if origin.unallocated > 0 {
      sheet.write_row([stops[from], "(unallocated)", "0", "{origin.unallocated}"])
    }
  }

  sheet
}

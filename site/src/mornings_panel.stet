// A study's mornings, one to a row.
import csv
import fields
import icons { Icon }
import extra/data_table { Query }
import ../../src/study_results { Morning, Stood, StudyResults }
import ./downloads
import ./wording

// A morning, in the words that the table shows.
data MorningRow {
  survey_id: Int,
  date: Text,
  is_busiest: Bool,
  riders: Text,
  stretch: Text,
  known: Text,
  seats: Text,
  standing: Text,
  missing: Text,
}

MorningRow is fields.Fields

const columns: List<data_table.Column> = [
  data_table.column("date", "Morning", sortable: false),
  data_table.column("riders", "Riders counted", sortable: false, numeric: true),
  data_table.column("stretch", "Most crowded stretch", sortable: false, cell_class: "wrap"),
  data_table.column("known", "Known riders", sortable: false, numeric: true),
  data_table.column("seats", "Seats", sortable: false, numeric: true),
  data_table.column("standing", "Standing", sortable: false, numeric: true),
  data_table.column("missing", "What's missing", sortable: false, cell_class: "wrap"),
]

pub view MorningsPanel(found: StudyResults) {
  live rows = found.mornings.map(morning => row_for(found.latest.stops, morning))
  live table =
    data_table.table(@rows, row => "{row.survey_id}", columns, Query { page_size: @rows.size })

  <div class="stack mornings">
    <div class="row">
      if found.stood is some(stood) { <h2>{how_often(stood)}</h2> }
      <button
        class="end"
        on.click={downloads.save_csv(as_sheet(found), "mornings-study-{found.study.name}.csv")}
      >
        <Icon name={icons.download}/>"Download CSV"
      </button>
    </div>
    <p class="muted">
      "Each row spreads that morning's own head counts by the pooled replies of all the mornings, so its survey's figures may differ."
    </p>
    <data_table.Table table={@table} label="Morning by morning">
      view cell(row, field) {
        if field == "date" {
          <span class="row">
            <a href="/surveys/{row.survey_id}">{row.date}</a>
            if row.is_busiest { <span class="badge warning">"Busiest"</span> }
          </span>
        } else {
          "{@table.cell_text(row, field)}"
        }
      }
    </data_table.Table>
  </div>
}

fn how_often(stood: Stood) -> Text {
  at_least = wording.hedge(stood.is_minimum, :within)
  "Riders stood on {at_least}{stood.mornings} of {stood.out_of.with_noun("morning", "mornings")}"
}

fn row_for(stops: [Text], morning: Morning) -> MorningRow {
  (survey, peak) = (morning.survey, morning.peak)
  about = wording.hedge(morning.is_minimum, :opens)
  MorningRow {
    survey_id: survey.id,
    date: wording.day(survey.train.date),
    is_busiest: morning.is_busiest,
    riders: if has_no_counts(morning) { "" } else { morning.riders.with_commas() },
    stretch: if peak is none {
      "Not known yet"
    } else {
      wording.most_crowded(stops, morning.stretches)
    },
    known: peak.map(it => "{about}{it.riders.with_commas()}") else "",
    seats: survey.train.seats.map(seats => seats.with_commas()) else "Not given",
    standing: match peak?.standing {
      none => ""
      some(0) => if morning.is_minimum { "None known" } else { "None" }
      some(riders) => "{about}{riders.with_commas()}"
    },
    missing: missing(stops, morning),
  }
}

fn missing(stops: [Text], morning: Morning) -> Text {
  if has_no_counts(morning) { return "No head counts." }
  var notes = List<Text>()
  if wording.stations(stops, morning.uncounted) is some(names) {
    notes.push("{names} not counted.")
  }

  if wording.stations(stops, morning.unallocated) is some(names) {
    notes.push("Riders from {names} unallocated.")
  }

  notes.join(" ")
}

fn has_no_counts(morning: Morning) -> Bool { morning.uncounted.size == morning.stretches.size }

// A morning that hasn't been counted has blanks, so that nobody takes it for an empty train.
fn as_sheet(found: StudyResults) -> csv.Writer {
  stops = found.latest.stops
  var sheet = csv.Writer.for_people(',', [:general, :words, :words])
  sheet.write_row(["Date", "From", "To", "Load", "Known riders", "Seats"])
  for morning in found.mornings {
    train = morning.survey.train
    seats = train.seats.map(count => "{count}") else ""
    for stop, stretch in morning.stretches {
      (load, known): (Text, Text) = if has_no_counts(morning) {
        ("", "")
      } else {
        ("{stretch.load}", "{stretch.known}")
      }

      sheet.write_row(["{train.date}", stops[stop], stops[stop + 1], load, known, seats])
    }
  }

  sheet
}

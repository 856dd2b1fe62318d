// Searching for a survey, in the field that picks one for a study.
import test_tabs { BrowserTab }
import time
import server/scenarios
import ./helpers { add_line, add_survey, offered, signed_in, train_at }
import ./main { play }
import ./studies
import ./surveys

// As in "Mar 3".
fn days_offered(tab: BrowserTab, typed: Str) -> Text {
  offered(tab, typed).map(label => Text(label.split_text(", ").list()[1])).join(", ")
}

test "a survey is found by its date, its weekday or any of its stops" with scenarios, test_tabs {
  play(() => {
    admin = signed_in("admin")
    line_id = add_line(admin)
    for day in [1, 2, 3, 4, 11, 13] { _ = add_survey(admin, line_id, day: day) }
    tab = admin.open_tab("/new-study")
    if each(false, true) {
      id = admin.send(Server.studies.add("March", add_survey(admin, line_id, day: 31)))
      tab.visit("/studies/{id}?tab=setup")
    }

    for typed in ["March 3", "3 March", "mar 3", "Wednesday", "2027-03-03", "March 3 birch 07:42"] {
      expect days_offered(tab, typed) == "Mar 3"
    }

    for typed in ["Mar 1", "Mar 2"] { expect days_offered(tab, typed) == typed }
    expect days_offered(tab, "Thursday") == "Mar 11, Mar 4"
    for typed in ["Birch", "March", "wood 07:42"] { expect offered(tab, typed).size == 6 }
    expect offered(tab, "March 5").is_empty()
  })
}

const weekdays = ["Monday", "Tuesday", "Wednesday", "Thursday", "Friday", "Saturday", "Sunday"]

// A list this long needs Chromium, so survey_search.tests has the rest of the year's days.
test "however a date is written, it finds just its own surveys" with scenarios, test_tabs {
  set_time_limit(2m)
  play(() => {
    // The stops' names and the time look like parts of dates, and so do the other dates.
    stops: List<Text> = ["Market Street", "March", "Junction 12", "Mayfield 30", "Augusta"]
    admin = signed_in("admin")
    line_id = add_line(admin, stations: stops)
    date = train_at("10:23", each("2027-03-02", "2027-06-12")).date
    dates = [365, 31, 30, 20, 10, 7, 1, 0, -10, -31].filter_map(days => date.plus_days(days))
    for it in dates {
      _ = admin.send(Server.surveys.add(line_id, stops, train_at("10:23", "{it}"), true))
    }

    tab = admin.open_tab("/new-study")
    labels = offered(tab, "wood")
    expect labels.size == dates.size
    (month, day, weekday) =
      (time.month_names[date.month - 1], date.day, weekdays[date.weekday() - 1])
    same_day = labels_where(labels, dates, it => it.month == date.month and it.day == day)
    for name in [Text(month), month[..3], month.upper_ascii()] {
      for typed in [
        "{name} {day}",
        "{day} {name}",
        "10:23 {name}\u{a0}{day.zero_pad(2)} junction",
      ] {
        expect offered(tab, typed) == same_day
      }
    }

    own = labels_where(labels, dates, it => it == date)
    for typed in ["{date}", "{weekday}, {month} {day}, 2027", "{day} {month} 2027", copy own[0]] {
      expect offered(tab, typed) == own
    }

    expect offered(tab, weekday)
      == labels_where(labels, dates, it => it.weekday() == date.weekday())
    for stop in stops { expect offered(tab, stop) == labels }
    for typed in ["{month} {day} birch", "{date} 10:24"] { expect offered(tab, typed).is_empty() }
  })
}

fn labels_where(
  labels: [Text],
  dates: [time.Date],
  is_wanted: fn(time.Date) -> Bool,
) -> List<Text> {
  var wanted = List<Text>()
  for i, date in dates {
    if is_wanted(date) { wanted.push(labels[i]) }
  }

  wanted
}

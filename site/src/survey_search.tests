test "every day of a year is found however it's written, and no other day is" {
  set_time_limit(2m)

  // The stops' names and the time look like parts of dates.
  names: List<Text> = [
    "Wood Line", "Market Street", "March", "Junction 12", "Mayfield 30", "Augusta",
  ]
  first = time.Date.parse("2028-01-01") else panic("that's a date")
  dates = first.through(first.plus_days(365) else panic("2028 is a leap year"))
  surveys = dates.map(it => entry(it, "{it.day}, 2028 · 10:23 Market Street to Augusta", names))
  for date in dates {
    (month, day) = (time.month_names[date.month - 1], date.day)
    writings: List<Text> = [
      "{month} {day}",
      "{day} {month}",
      "{month[..3]} {day}",
      "{day} {month[..3]} 10:23 junction",
      "{month.upper_ascii()} {day.zero_pad(2)}, 2028",
      "{date}",
    ]

    for typed in writings {
      terms = read_terms(typed)
      expect surveys.filter(it => terms.all(term => it.fits(term))).map(it => it.date) == [date]
    }
  }
}

fn finds(typed: Str, line_name: Str) -> Bool {
  date = time.Date.parse("2027-09-03") else panic("that's a date")
  survey = entry(date, "Fri, 3 Sept 2027 · 07:42 Ash to Elm · {line_name}", [Text(line_name)])
  read_terms(typed).all(term => survey.fits(term))
}

expect finds("", "Wood Line") and finds("Fri, 3 Sept 2027", "Wood Line")
expect finds("2027-09", "Wood Line") and not finds("09", "Wood Line")
expect finds("Line 2 Sep. 3", "Line 2") and not finds("Line 3 Sep. 2", "Line 3")
expect finds("1 May Line", "1 May Line") and not finds("1 May", "21 May Line")
expect finds("woodline", "Wood\u{200b}line") and finds("elan", "Élan Line")
expect not finds("ember", "Wood Line") and not finds("day", "Wood Line")

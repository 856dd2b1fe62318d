import test_tabs { css, open_tab }
import server/scenarios { anonymous }
import ./helpers { add_line, add_survey, invited, open_survey, restation, signed_in, train_at }
import ./main { play }
import ./studies
import ./surveys

test "the team sees the lines, and a visitor is asked to sign in" with scenarios, test_tabs {
  play(() => {
    expect invited("vi").open_tab("/lines").is_visible("No lines yet")
    expect open_tab("/lines").is_visible("Team sign-in")
    expect anonymous().send(Server.lines.list()) fails e and e.kind is :signed_out
  })
}

test "a planner lists a line's stations, edits them, and deletes it" with scenarios, test_tabs {
  play(() => {
    tab = invited("pat", :planner).open_tab("/lines")
    tab.click("Add a line")
    tab.type("Name", "Wood Line")
    tab.paste("Stations", " Ash\n\nBirch \nCedar\n")
    expect tab.texts(css("aside li")) == ["Ash", "Birch", "Cedar"]
    tab.click("Save line")
    expect tab.texts(css("article li")) == ["Ash", "Birch", "Cedar"]

    tab.click("Edit Wood Line")
    tab.type("Stations", "Cedar\nAsh")
    tab.click("Save line")
    expect tab.texts(css("article li")) == ["Cedar", "Ash"]

    tab.click("Delete Wood Line")
    tab.click("Delete")
    expect tab.is_visible("No lines yet")
  })
}

test "a mistake in a line is explained, and what was typed stays" with scenarios, test_tabs {
  play(() => {
    admin = signed_in("admin")
    _ = add_line(admin)
    tab = admin.open_tab("/new-line")
    tab.type("Name", "wood line ")
    for (typed, problem) in [
      ("Ash", "List at least two stations, each on a row of its own."),
      ("Ash\nBirch\nASH", "ASH is listed twice."),
      ("Ash\nBirch", "There's already a line called Wood Line."),
    ] {
      tab.type("Stations", typed)
      tab.click("Save line")
      expect tab.is_visible(problem) and tab.value("Stations") == typed
    }
  })
}

test "odd spaces don't make a line's name another, or a name at all" with scenarios {
  play(() => {
    admin = signed_in("admin")
    _ = add_line(admin)
    name: LineName = each("Wood  Line", "Wood\u{a0}Line", "Wood Line\u{200b}")
    expect add_line(admin, name) fails e and e.message == "There's already a line called Wood Line."
    expect add_line(admin, "\u{200b}") fails e
      and e.message == "Enter a name of up to 60 characters."
    _ = add_line(admin, "Woodline")
  })
}

test "odd spaces don't make a station's name another, and a row of only those is skipped"
    with scenarios, test_tabs {
  play(() => {
    tab = signed_in("admin").open_tab("/new-line")
    tab.type("Name", "Coast Line")
    tab.paste("Stations", "St Ives\nBay\nSt  Ives")
    tab.click("Save line")
    expect tab.is_visible("St Ives is listed twice.")
    tab.type("Stations", "St Ives\n\u{200b}\nBay")
    expect tab.is_visible("2 stations")
    tab.click("Save line")
    expect tab.texts(css("article li")) == ["St Ives", "Bay"]
  })
}

test "lines are listed as their names read, and only lose the spaces at their ends" with scenarios {
  play(() => {
    pat = invited("pat", :planner)
    typed: List<LineName> = [
      "Wood  Line",
      "\u{200b}Yew Line",
      "coast Line",
      "Wood End",
      " Ash Line ",
    ]
    for name in typed { _ = add_line(pat, name) }
    expect pat.send(Server.lines.list()).map(line => copy line.name)
      == ["Ash Line", "coast Line", "Wood End", "Wood  Line", "\u{200b}Yew Line"]
  })
}

// Unicode's spaces that take room, other than line breaks, and those that take none.
const spaces: List<Text> = [
  " ", "\t", "\u{a0}", "\u{1680}", "\u{2000}", "\u{2001}", "\u{2002}", "\u{2003}", "\u{2004}",
  "\u{2005}", "\u{2006}", "\u{2007}", "\u{2008}", "\u{2009}", "\u{200a}", "\u{202f}", "\u{205f}",
  "\u{3000}",
]

const zero_widths: List<Text> = [
  "\u{180e}",
  "\u{200b}",
  "\u{200c}",
  "\u{200d}",
  "\u{2060}",
  "\u{feff}",
]

type SpaceNumber = Int where 0 <= it < 18
type ZeroWidthNumber = Int where 0 <= it < 6
type Blank = space(SpaceNumber) | zero_width(ZeroWidthNumber)
type Blanks = List<Blank> where it.size <= 4

fn as_text(blanks: [Blank]) -> Text {
  blanks
    .map(blank => match blank {
      :space(number) => copy spaces[number]
      :zero_width(number) => copy zero_widths[number]
    })
    .join("")
}

test "wherever names are compared, they're the same just if they read the same" (
  before: Blanks,
  between: Blanks,
  within: ZeroWidthNumber?,
  after: Blanks,
) with scenarios {
  set_time_limit(2m)
  play(() => {
    admin = signed_in("admin")
    iv = "I{within.map(number => copy zero_widths[number]) else ""}v"
    typed = "{as_text(before)}ST{as_text(between)}{iv}es{as_text(after)}"
    name = LineName.of(typed) else panic("that's short enough")
    is_same = between.any(blank => blank is :space(_))  // Otherwise it reads "STIves".

    line_id = add_line(admin, "St Ives")
    restation(admin, line_id, "St Ives, Bay")
    monday = add_survey(admin, line_id, stops: ["St Ives", "Bay"])
    study_id = admin.send(Server.studies.add("St Ives", monday))
    twice = LineForm { name: "Twice", stations: "St Ives\n{typed}" }
    refusals = [
      admin.post_call(Server.lines.add(LineForm { name, stations: "Ash\nElm" })),
      admin.post_call(Server.lines.add(twice)),
      admin.post_call(Server.studies.add(name, monday)),
    ]

    expect refusals.all(reply => reply.status() == (if is_same { 400 } else { 200 }))

    // As a first stop, it tells whether it's the same train.
    restation(admin, line_id, "{typed}, Bay")
    stops = admin.send(Server.lines.form_for(line_id)).stations.lines().map(row => Text(row))
    again = admin.post_call(Server.surveys.add(line_id, stops, train_at("07:42"), true))
    expect again.contains("That train already has a survey.") == is_same
    tuesday = add_survey(admin, line_id, day: 2, stops: stops)
    expect (admin.post_call(Server.studies.put_in(study_id, tuesday)).status() == 200) == is_same
  })
}

test "a name that has only spaces is refused, and such a row of stations is skipped" (
  blanks: Blanks,
) with scenarios {
  play(() => {
    (survey_id, admin, blank) = (open_survey(), signed_in("admin"), as_text(blanks))
    padded = LineForm { name: "Coast Line", stations: "Bay\n{blank}\nCove" }
    expect admin.send(Server.lines.form_for(admin.send(Server.lines.add(padded)))).stations
      == "Bay\nCove"

    name = LineName.of(blank) else return
    expect add_line(admin, name) fails e and e.field == "name"
    expect admin.send(Server.studies.add(name, survey_id)) fails e and e.field == "name"
  })
}

test "a line isn't edited or deleted from a screen that's out of date" with scenarios {
  play(() => {
    admin = signed_in("admin")
    id = add_line(admin)
    (listed, typed) = (admin.send(Server.lines.list()), admin.send(Server.lines.form_for(id)))
    shortening = Server.lines.update(id, Edit.of(typed, LineForm { ..typed, stations: "Ash\nElm" }))
    renaming = Server.lines.update(id, Edit.of(typed, LineForm { ..typed, name: "Forest Line" }))
    _ = admin.send(shortening)
    expect admin.send(renaming) fails e and e.code == "changed_elsewhere"
    expect admin.send(Server.lines.delete(Seen.of(listed[0]))) fails e
      and e.code == "changed_elsewhere"
  })
}

test "staff aren't offered changes to a line, and can't make them" with scenarios, test_tabs {
  play(() => {
    (_, sam) = (add_line(signed_in("admin")), invited("sam", :staff))
    tab = sam.open_tab("/lines")
    expect tab.is_visible("Wood Line") and tab.count(css("main a, main button")) == 0
    expect add_line(sam, "Mine") fails e
      and e.message == "Only a planner can change lines and surveys."
  })
}

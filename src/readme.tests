import test_tabs { css, open_tab, wait }
import server/scenarios
import ./helpers { reply_by_form, sign_in_by_form }
import ./main { play }

test "the steps in README.md for surveying your own train work as they're shown"
    with scenarios, test_tabs {
  play(() => {
    tab = open_tab("/")
    tab.click("For the team")
    sign_in_by_form(tab, "admin", "a-password")
    if each(true, false) { tab.click("Load a sample survey") }

    tab.click("Lines")
    tab.click("Add a line")
    tab.type("Name", "Wood Line")
    tab.type("Stations", "Ash\nBirch\nCedar\nDale\nElm")
    tab.click("Save line")

    tab.click("Survey a train on Wood Line")
    tab.type("Date", "2027-03-01")
    tab.type("Leaves its first stop at", "07:42")
    tab.type("Seats (optional)", "120")
    tab.click("Create survey")

    tab.click("Copy riders' link")
    link = tab.copied() else panic("nothing was copied")
    rider = open_tab("/ride/{link.cut_last('/').1 else panic("that isn't a link")}")
    reply_by_form(rider, "Ash", "Cedar")
    rider.click("Reply for another rider")
    rider.click("Start")
    reply_by_form(rider, "Birch", "Dale")

    tab.click("Head counts")
    for (station, riders) in [("Ash", "100"), ("Birch", "40"), ("Cedar", "0"), ("Dale", "0")] {
      tab.type("Boarded at {station}", riders)
      tab.click("Save {station}")
    }

    tab.click("Results")
    wait(3s)
    expect tab.texts(css(".finding h2")) == ["Birch to Cedar"]
    expect tab.is_visible("About 140 riders for 120 seats, so 20 standing.")
  })
}

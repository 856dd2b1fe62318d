import test_tabs { css }
import server/scenarios
import ./helpers { invited, signed_in }
import ./main { play }
import ./results

test "a planner loads the sample once, and staff can't" with scenarios, test_tabs {
  play(() => {
    (sam, admin) = (invited("sam", :staff), signed_in("admin"))
    expect not sam.open_tab("/surveys").is_visible("Load a sample survey")
    expect sam.send(Server.sample.load()) fails e and e.kind is :forbidden

    tab = admin.open_tab("/surveys")
    tab.click("Load a sample survey")
    expect tab.texts(css("h1")) == ["07:42 Saltmarsh to Central"]
    summary = admin.send(Server.results.of_survey(1)).summary
    expect (summary.riders, summary.replies, summary.unallocated) == (720, 52, 47)
    expect admin.send(Server.sample.load()) fails e and e.message.contains("already here")
  })
}

// README.md shows these figures.
test "the sample's results name its most crowded stretch, and where replies are needed"
    with scenarios, test_tabs {
  play(() => {
    tab = signed_in("admin").open_tab("/surveys")
    tab.click("Load a sample survey")
    expect tab.texts(css(".finding h2")) == ["Priory Road to University"]
    expect tab.is_visible("At least 516 riders for 420 seats, so at least 96 standing.")
    expect tab.texts(css(".figure strong"))
      == ["86", "210", "202", "386", "516", "406", "402", "302"]
    expect tab.texts(css(".needs li strong"))
      == ["Mill Lane", "Ashgrove", "Canal Junction", "Priory Road"]
    expect tab.texts(css(".needs li .badge")) == ["5 more", "13 more", "4 more", "5 more"]
  })
}

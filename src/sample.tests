import test_tabs { css }
import server/scenarios
import ./helpers { invited, signed_in }
import ./main { play }
import ./results

test "a planner loads the sample once, and staff can't" with scenarios, test_tabs {
  play(() => {
    (sam, admin) = (invited("sam", :staff), signed_in("admin"))
    expect not sam.open_tab("/surveys").is_visible("Load a sample survey")
    expect sam.send(Server.sample.load()) fails e and e.kind is :forbidden

    tab = admin.open_tab("/surveys")
    tab.click("Load a sample survey")
    expect tab.texts(css("h1")) == ["07:42 Saltmarsh to Central"]
    summary = admin.send(Server.results.of_survey(1)).summary
    expect (summary.riders, summary.replies, summary.unallocated) == (720, 52, 47)
    expect admin.send(Server.sample.load()) fails e and e.message.contains("already here")
  })
}

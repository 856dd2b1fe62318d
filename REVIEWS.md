# Reviews

## 2027-01-09, of bad0430

I read all of the code, and tried it in scenes, through the built server and in Chromium. I found three bugs, none of them in the sums or in who may see what. I didn't change the program.

### Bugs, worst first

**1. A colleague's corrected time is overwritten, if it lands during another of the planner's saves.**
- Input: on the "Set up" tab of the 07:42's study, Pat types 07:30 under "Correct the time", and doesn't save yet. Pat then types a date and presses "Add morning". While that request is on its way, a colleague corrects the time to 07:24. Five seconds later, Pat presses "Save time".
- Right answer: Pat is told that the time has changed, and every morning stays at 07:24. NOTES.md says that it's refused "even if the page already shows theirs", and the ticket says that the colleague's time isn't overwritten.
- What it did: it took the save with no warning, and every morning became the 07:30.
- I saw this in Chromium with the request held for 1 s and for 2 s, and in a scene with `tab.set_network(:late_request(2s), only: "add_morning")`. If the colleague's correction comes just before or after that request, Pat is refused, as they should be.

**2. A train gets two surveys once its line has been both renamed and listed again.**
- Input: add Moor Line, from Ash to Elm, and open a survey of its 08:10 on March 10. Rename the line Heath Line. Delete it, and list it again as Heath Line, with the same stations. Add a survey of its 08:10 from Ash on March 10.
- Right answer: "That train already has a survey." NOTES.md says that a line is still the same one if it's renamed, or deleted and listed again. After just one of those, it is refused.
- What it did: it took the second survey, and riders were offered both, so their replies would be split. It's the same if the line is listed again first and renamed afterward.
- "Correct the time" lets it through too. With a Heath Line 08:01 on March 11, a study of the Moor Line's 08:10 on March 10 and 11 was moved to 08:01, where the ticket asks for a refusal that names March 11.

**3. A station's name that's one very long word makes the results wider than a phone.** This is only about looks.
- Input: a counted station that's short of replies, and is called Llanfairpwllgwyngyllgogerychwyrndrobwllllantysiliogogogoch, which is within the 60 characters. Open the survey's results at 390 pixels.
- Right answer: the name wraps, as it does in the chart.
- What it did: the page was 448 pixels wide, and every row of "Where replies are needed most" ran out of its card. Names of up to 55 characters with spaces in them fit.

### For the owner to decide
I saw each of these. The notes allow them, but they could hurt someone.
- **Should the busiest morning go by known riders, even when it has no load?** With 120 seats, one morning had 10 riders at Ash and a reply, and another had 500 at Birch and none. The first was marked "Busiest", under "Riders stood on at least 0 of 1 morning", though at least 380 stood on the second.
- **Should a survey say "at least" while a station is uncounted?** With just one of four stations counted, the team's list said "10 at the fullest", with no warning. Its own page said "About 10 riders for 120 seats", with a warning below. A study's row for it says "At least 10".
- **Should "Riders counted" be blank everywhere that nothing has been counted?** A morning's row is blank now, but the headlines of such a survey and study still show 0, and the team's list says "0 riders".
- **Should two studies that partly overlap be corrected together?** "March" and "Mondays" shared one morning, and correcting either was refused because of the other. The planner has to take mornings out and put them back.
- **Is one reply for each browser still enough?** A script sent 49 false replies from a station with 100 riders and one true reply, which took the later loads from 0 to 98 with no warning. Setting their minute aside took the true reply too, and all 49 counted again once they were sent again.
- **May one person lock a train's Wi-Fi out?** After about 1,000 withdrawals with a made-up ticket, the next rider on that network was refused, even for another survey.
- **May the team see one person's journey?** A station's lone reply shows in the results, though with no name. Staff who counted a quiet platform may know whose it is.
- **Should a rider ever be asked for the team's sign-in?** If someone's team session has ended, their reply is saved, but a sign-in dialog covers the thank-you.
- **Should a new line be able to reuse an old name?** After Red was renamed Blue, a new Red from the same first station to another terminus couldn't have a survey at the same time: "That train already has a survey."

### What held
- **Correcting the time,** with a colleague's correction followed by a reload, Back, another tab, a hidden tab or an outage. Also a lost reply, a time that's changed and changed back, and seats being edited meanwhile.
- **Riders' pages,** through five minutes offline, a restart, two tabs and odd links. With 1,500 waiting from one address, 100 replies took 0.2 s and woke none of them, and all had a corrected time within 2 s.
- **A stranger** who asked the live-updates route for the team's queries, or for a mutation, got nothing.
- **People:** of two admins who demote or disable each other at once, just one succeeds. A restart doesn't bring back the first admin.
- **Odd input:** formulas, markup, quotes, tabs and Arabic letters in names, through the form and both downloads. Counts such as "1,200", "1.200" and "1e2", and dates from the year 1 to 9999.
- **The largest study,** of 200,000 replies: its results took 19 ms, and correcting it 2 ms. With 30 of the team's pages following it, no reply took over 8 ms.
- **Killing the server** left a study's results as they were.

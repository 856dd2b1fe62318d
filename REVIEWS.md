# Reviews

Two of the bugs below are still open, and both are only about looks: a very long word on a phone, and the chart in high-contrast mode. The other five have been fixed, and a survey now says "at least" while a station is uncounted. The owner chose to leave the other questions as they are.

## 2027-01-09, of bad0430

I read all of the code, and tried it in scenes, through the built server and in Chromium. I found three bugs, none of them in the sums or in who may see what. I didn't change the program.

### Bugs, worst first

**1. A colleague's corrected time is overwritten, if it lands during another of the planner's saves.**
- Input: on the "Set up" tab of the 07:42's study, Pat types 07:30 under "Correct the time", and doesn't save yet. Pat then types a date and presses "Add morning". While that request is on its way, a colleague corrects the time to 07:24. Five seconds later, Pat presses "Save time".
- Right answer: Pat is told that the time has changed, and every morning stays at 07:24. NOTES.md says that it's refused "even if the page already shows theirs", and the ticket says that the colleague's time isn't overwritten.
- What it did: it took the save with no warning, and every morning became the 07:30.
- I saw this in Chromium with the request held for 1 s and for 2 s, and in a scene with `tab.set_network(:late_request(2s), only: "add_morning")`. If the colleague's correction comes just before or after that request, Pat is refused, as they should be.

**2. A train gets two surveys once its line has been both renamed and listed again.**
- Input: add Moor Line, from Ash to Elm, and open a survey of its 08:10 on March 10. Rename the line Heath Line. Delete it, and list it again as Heath Line, with the same stations. Add a survey of its 08:10 from Ash on March 10.
- Right answer: "That train already has a survey." NOTES.md says that a line is still the same one if it's renamed, or deleted and listed again. After just one of those, it is refused.
- What it did: it took the second survey, and riders were offered both, so their replies would be split. It's the same if the line is listed again first and renamed afterward.
- "Correct the time" lets it through too. With a Heath Line 08:01 on March 11, a study of the Moor Line's 08:10 on March 10 and 11 was moved to 08:01, where the ticket asks for a refusal that names March 11.

**3. A station's name that's one very long word makes the results wider than a phone.** This is only about looks.
- Input: a counted station that's short of replies, and is called Llanfairpwllgwyngyllgogerychwyrndrobwllllantysiliogogogoch, which is within the 60 characters. Open the survey's results at 390 pixels.
- Right answer: the name wraps, as it does in the chart.
- What it did: the page was 448 pixels wide, and every row of "Where replies are needed most" ran out of its card. Names of up to 55 characters with spaces in them fit.

### For the owner to decide
I saw each of these. The notes allow them, but they could hurt someone.
- **Should the busiest morning go by known riders, even when it has no load?** With 120 seats, one morning had 10 riders at Ash and a reply, and another had 500 at Birch and none. The first was marked "Busiest", under "Riders stood on at least 0 of 1 morning", though at least 380 stood on the second.
- **Should a survey say "at least" while a station is uncounted?** With just one of four stations counted, the team's list said "10 at the fullest", with no warning. Its own page said "About 10 riders for 120 seats", with a warning below. A study's row for it says "At least 10".
- **Should "Riders counted" be blank everywhere that nothing has been counted?** A morning's row is blank now, but the headlines of such a survey and study still show 0, and the team's list says "0 riders".
- **Should two studies that partly overlap be corrected together?** "March" and "Mondays" shared one morning, and correcting either was refused because of the other. The planner has to take mornings out and put them back.
- **Is one reply for each browser still enough?** A script sent 49 false replies from a station with 100 riders and one true reply, which took the later loads from 0 to 98 with no warning. Setting their minute aside took the true reply too, and all 49 counted again once they were sent again.
- **May one person lock a train's Wi-Fi out?** After about 1,000 withdrawals with a made-up ticket, the next rider on that network was refused, even for another survey.
- **May the team see one person's journey?** A station's lone reply shows in the results, though with no name. Staff who counted a quiet platform may know whose it is.
- **Should a rider ever be asked for the team's sign-in?** If someone's team session has ended, their reply is saved, but a sign-in dialog covers the thank-you.
- **Should a new line be able to reuse an old name?** After Red was renamed Blue, a new Red from the same first station to another terminus couldn't have a survey at the same time: "That train already has a survey."

### What held
- **Correcting the time,** with a colleague's correction followed by a reload, Back, another tab, a hidden tab or an outage. Also a lost reply, a time that's changed and changed back, and seats being edited meanwhile.
- **Riders' pages,** through five minutes offline, a restart, two tabs and odd links. With 1,500 waiting from one address, 100 replies took 0.2 s and woke none of them, and all had a corrected time within 2 s.
- **A stranger** who asked the live-updates route for the team's queries, or for a mutation, got nothing.
- **People:** of two admins who demote or disable each other at once, just one succeeds. A restart doesn't bring back the first admin.
- **Odd input:** formulas, markup, quotes, tabs and Arabic letters in names, through the form and both downloads. Counts such as "1,200", "1.200" and "1e2", and dates from the year 1 to 9999.
- **The largest study,** of 200,000 replies: its results took 19 ms, and correcting it 2 ms. With 30 of the team's pages following it, no reply took over 8 ms.
- **Killing the server** left a study's results as they were.

## 2027-01-09, a second review, of 437375a

The code is the same as above, so those three bugs are still open. I looked where that review didn't: the older forms, invitations, upgrades and damaged data, through the built server and in Chromium. I found four more bugs, none of them in the sums or in who may see what. I didn't change the program.

### Bugs, worst first

**1. A new survey gets stops or a direction that its planner didn't choose, if a colleague edits the line meanwhile.**
- Input: Pat fills in "New survey" for the Wood Line, toward Elm, and unticks Birch. A colleague edits the line, and changes Birch to Birch Vale. Two seconds later, Pat presses "Create survey".
- Right answer: the train still skips that station, or Pat is told that the line has changed. The app has a refusal for this, "The line's stations have changed. Check the stops.", and a survey's stops can never be corrected.
- What it did: the box ticked itself again with no notice, and the survey opened to riders with a stop at Birch Vale. The only cure is to delete it, with any replies and counts.
- If the colleague adds Fir after Elm, the train runs on to Fir. If they list the stations from the other end, the survey is of a train that runs the opposite way. Each time the form was redrawn, and nothing said so.

**2. An extra space gets round the rules against two names that are the same, and so against two surveys of one train.**
- Input: the Wood Line has an open survey of its 07:42 from Ash on March 1. Add a line with the same stations, and type its name with two spaces between "Wood" and "Line". Add a survey of its 07:42 on March 1.
- Right answer: "There's already a line called Wood Line.", as for "wood line". NOTES.md says that no two lines have the same name, and the page shows these two exactly alike.
- What it did: it took the line and the survey. Riders were offered "07:42 Ash to Elm, Wood Line" twice for that day, with nothing to tell them apart.
- It's the same with a no-break space, as text that's pasted from a timetable may have, or a zero-width space at the end. One line can also list Birch Vale twice, if one has two spaces.

**3. Searching for a survey by its date says that it doesn't exist, or doesn't narrow the list.**
- Input: the 07:42 has surveys on March 1, 2, 3, 4, 11 and 13, 2027. Type a date in the "Survey" field of "New study" or "Put in a survey", which says "Search by date, time, station or line".
- Right answer: "March 3" finds March 3. The survey's own page calls it "Wednesday, March 3, 2027".
- What it did: "March 3", "Wednesday" and "2027-03-03" found nothing, and the field's answer then is "There's no such survey." So did "Birch", where they all stop.
- "Mar 2" and "Mar 4" each listed all six, with March 13 first. With ten trains a day, "Jun 2" listed all 300 of June's.

**4. In high-contrast mode, the chart has no bars.** This is only about looks, and the figures can still be read.
- Input: open a survey's results with forced colors on, as Windows' contrast themes have them. I used Chromium's `forced-colors: active`.
- Right answer: the loads are charted, as SPEC.md asks.
- What it did: every bar was invisible, and so were the legend's swatches and the meters under "Where replies are needed most". On the riders' form, the chosen "Boarded" and "Got off" buttons looked like the others, though their stations were bold.

### For the owner to decide
I saw each of these. The notes allow them, but they could hurt someone.
- **Should the mornings' download say when a load is only a minimum?** With Ash, Birch and Cedar uncounted, the screen said "At least 5" and named them. The download gave their three stretches a load of 0 and 0 known riders, which reads as an empty train.
- **Should a rider be told "Your earlier try was saved" about someone else's reply?** One rider's answer was lost, and they reloaded and handed the phone over. The next rider's first Send got "Your earlier try was saved, so this one wasn't sent. Please check.", so they may walk away uncounted. A second press worked. It also happened for another train, and for another station's head count. It's how Stet's pages guard against repeats.
- **Should correcting a station's name allow a second survey?** Once the line's Ash was changed to Ash Road, its 07:42 got a second open survey on the same day. A misspelled stop can't be corrected in a survey, so a planner may well try this.
- **Should sending an invitation again keep its role?** An admin typed an invited planner's name and address again, and left the role as the form had it. They became a viewer, with no question asked.
- **Should People say who invited whom?** Staff invited a second address of their own as a viewer, and could still read the results with it after they were disabled.
- **Should a head count that's been typed, but not saved, always survive a reload?** It did on the "Head counts" tab. After a look at "Results" and a reload there, it was gone with no notice.

### What held
- **Upgrading** from 475c93a, which has no reply times or studies, kept the replies, counts, sessions and riders' tickets. Pages that were left open could still save. Going back to that release was refused, and lost nothing.
- **Damaged data:** the server wouldn't start with its journal cut short, with another server on its folder, or with DATA_THERE set and no folder. Cutting its other state files short lost nothing.
- **Head counts,** with a colleague's count landing during another save, typing during a save, a stale blank, a 45-second outage, and the survey closing. No saved count was overwritten.
- **Riders:** signing in and out on the same browser, handing over with a second tab open or followed by Back, and a reply that races the closing. A site with no TLS worked too.
- **Double clicks** on Send, Close survey, Take out and Disable each acted once.
- **People:** Back after signing out showed nothing, and a disabled viewer's open page got no new figure. A link worked once, and not for someone who was disabled.
- **The new survey's form** kept its direction and unticked stops through a reload and Back.
- **Reply times** were right in four time zones, from Honolulu to Kiritimati.
- **Sixty random studies** agreed with a model that I wrote from NOTES.md, on loads, rounding ties, seats, "at least" and how often riders stood.

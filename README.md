# Where Riders Get Off

A commuter train survey. A planner lists a line's stations and picks a morning train. Riders say where they boarded and got off, on an open page that needs no account, and staff count how many board at each station. The app scales the replies up to those counts, charts the load between stations, names the most crowded stretch, and shows where more replies are needed. If false replies come in, a planner sets them aside by the minutes when they were sent. To go by more than one morning, a planner gathers up to 20 surveys of one train into a study, which shows a typical morning, and how full each morning was. A slip in its departure time can be corrected for all of them at once. NOTES.md has the rules, and who may do what.

## Starting it
It's written in Stet. Its tests and `stet run --watch` need Node 22.15 or later, and two scripts need Python 3.

    ADMIN_EMAIL=you@example.com ADMIN_PASSWORD=a-long-password stet run --watch
    stet test --scripts    # runs the tests
    stet prove             # proves the claims
    stet accept            # records the saved types, after they change

Riders use http://127.0.0.1:8081. Follow "For the team" to sign in, and load the sample survey or add a line of your own. The sample is open to riders like any other survey, so close it before you go live. Invite colleagues from People, and `stet run` prints the mail. Any admin can demote or disable any other.

## What's proved
These are about the server. What the page shows and sends is only tested, and REVIEWS.md lists the known bugs.

**A survey's results,** from the saved rows to the answer that the page is sent:
- **A survey's results use its own head counts and every one of its own replies that isn't set aside,** and no others. They also say how many are set aside. Each survey in the team's list has its own summary.
- **A station's estimated trips are whole numbers that add up exactly to its count.** Each is less than one rider from the exact proportion, and none goes to a stop that no reply named. With no replies, the whole count is unallocated.
- **The load on a stretch is everyone who is estimated to board before it and get off after it.**
- **No stretch has more known riders than one that's marked most crowded,** nor did more riders board at any one station. A stretch's known riders are its load, plus the unallocated riders who boarded at its first stop. All that tie for the most are marked, unless every load is zero.
- **Nobody appears or vanishes.** On every stretch, the load, the unallocated riders and those who have got off add up to all who have been counted boarding. The whole of the last load gets off at the terminus.
- **The figures are marked as a minimum just when someone may be missing from them,** which is while a station other than the last is uncounted, or a rider is unallocated. Zero is a count. That the page then says "at least" is only tested.
- **The stations that are listed as needing replies are exactly those that are short,** with the most riders to a reply first. The aim is one reply for every ten riders counted, or just one at the last stop but one. So a station isn't listed until it's been counted.

**A study's results,** likewise:
- **They use each of the study's surveys, and no others,** with all of their replies that aren't set aside, and say how many are.
- **A station's typical count is the mean of the mornings when it was counted,** to the nearest rider, with halves going up. It lies between the lowest and the highest of those counts, and it's only blank if they all are.
- **Its trips and unallocated riders add up exactly to that count.** The rules above for trips, loads, the most crowded stretch, being a minimum and needing replies hold for the typical morning too.
- **Each morning's loads come from spreading its own head counts by the pooled replies.** The rows are in date order. Each has the known riders of its most crowded stretch, and the number standing for its own seats.
- **The mornings with the most known riders are marked busiest,** and no others. A morning whose loads are all zero is left out, however many unallocated riders it has.

**Every change to the data,** even by code that's added later. These are also checked on each save:
- **Only staff, planners and admins can change a head count,** and only planners and admins can change a line, a survey or a study.
- **A study only ever holds surveys that exist, on different dates, with the same departure time and the same stops in the same order,** whatever is corrected or deleted. When two names count as the same is only tested.
- **A reply is only added, changed or removed by whoever shows its ticket,** or when its survey is deleted. An open survey can't be deleted.
- **Only planners and admins can set a reply aside or put it back, and that changes no journey and no time.** Its rider can still replace it or withdraw it.
- **A survey's replies and counts only change while it's open,** or all go when it's deleted. Setting aside and putting back count as changes. Opening a survey changes none of them.
- **A survey's stops never change.** Every saved journey ends at one of its stops, and no head count is for the last.

**Saving.** Most of these say what happens when a save goes through. Except where one says otherwise, it's only tested that a fair save does go through, and that a refused one leaves nothing behind.
- **A reply is saved as it was sent, with its time, and counts. A withdrawn one is gone, and neither touches anyone else's.** An open survey takes every withdrawal, and every journey between its stops, unless 10,000 replies count and the rider's isn't one of them. That's for calls that get past the limit on one network.
- **Setting aside or putting back moves all of one survey's replies between two times, and changes nothing else.** A reply with no time is never moved, and putting back never leaves more than 10,000 counting. Turning a planner's minutes into those two times is only tested.
- **A head count is saved as it was typed, and changes no other.** Staff's count for an open survey's stop is taken, unless a colleague has changed it meanwhile.
- **A new survey gets just the stops that were sent, in their order,** and is refused if it names another revision of its line than the saved one. That each edit of the stations makes a new revision, and that the form names the one that its planner checked, are only tested.
- **Deleting a survey removes it, and leaves every other one alone,** with its counts and replies.
- **Making, changing or deleting a study changes no survey, count or reply,** except that adding a morning adds one new survey, and correcting its time does what follows.
- **Correcting a study's time gives it to every one of its mornings,** to the minute, and only a planner or an admin can do it. It changes no date, seats, stage, head count or reply, and no other survey. Saving the time that it already has changes nothing.
- **A correction from a page that still has an old time is refused.** That's only part of the rule that a colleague's time isn't overwritten. Once their time has reached the page, it's up to the page to stop the save. That's only tested.
- **Only an admin can change someone's role.** That's proved of one function, and the compiler lets no other set a role, apart from adding the admin in ADMIN_EMAIL.
- **Only an admin can enable someone, or delete a disabled person's invitation,** which would free their address. Each is proved of one function, and the compiler lets no other enable or remove anyone.

**Privacy:**
- **Other riders' replies make no difference to what a visitor is told** when they list the trains, open one, or read, send or withdraw their own reply. That includes refusals, apart from two: that the survey is full, and that their network has sent too much. From those, a visitor can learn how many have replied, though not where they went (see NOTES.md).
- **Studies make no difference to those answers either.** A visitor can see a survey that was added as a morning, as they can any other, and may notice that several surveys got a new time together.
- **A journey is only read out for its own ticket, or for a survey's results,** which need someone to be signed in. The list of when replies were sent only goes to planners and admins. The compiler keeps the replies and their times private to src/state.stet and its parts, which include replies.stet and study_rules.stet. New code in those files could still count replies or read their times. That no new route passes those on to a visitor is only tested.

The proofs take Stet's store, sign-in and live updates on trust, and say nothing of how long an answer takes. They cover the calls that finish, and don't rule out a panic. A rider is known by a random ticket in their browser, so they also trust that nobody can guess one, or find another with the same hash.

## What's only tested
- That only a listed few routes let a visitor in, and that no route tells a visitor of someone else's reply, a head count or a study. These tests find the routes by themselves, so a new one that's open to anyone fails until it's listed.
- The limit on one network, and that no route saves a visitor's call once it's reached.
- That a rider's id is the SHA-256 of their whole ticket, and that the ticket never reaches the disk or the log.
- The replies by minute, and the number that a planner is told. That confirming moves no more than that number is checked on every call.
- Which destination gets a rider who is left over, and the order of stations whose need is equal.
- Setting up lines and surveys, and which surveys are listed. That "New survey" is refused once after any edit of its line's stations, even across a reload.
- Which surveys are of the same train, against a plain model, over generated renames, deletions, new listings and restarts.
- Which names count as the same or as blank, with every kind of space, and that saved ones still open.
- Searching for a survey, with every day of a year written in several ways.
- Setting up a study: its name, what an added morning copies, that a survey which fits is taken, and that a refusal names the study and leaves nothing behind.
- That a study's new time gives no train a second survey, and which date or study its refusal names. That the form stops a planner's next save after a colleague's correction has reached it, whatever else they were saving.
- That a rider's open page follows its train, and is sent nothing when others reply, count or make a study.
- Which seats a study has, and when it warns of more replies than riders. A morning's riders counted, when it says "at least" and which stations it names, and on how many mornings riders stood.
- Who may invite or disable whom, that an admin can enable them, and that someone who's disabled can only use a visitor's routes, and can't be invited again.
- The whole server against a plain model, over generated replies, counts, spans set aside and put back, mornings put in and taken out, corrected times, closings, deletions and crashes.
- Everything on the page. Tests read back the chart, the table and the downloads, and compare them with a survey and a study that were worked out by hand. They also measure the chart on a phone.
- Stale screens, people acting at once, lost replies and crashes, and that a save which arrives after the page has given up changes nothing.
- The largest survey, which has 40 stops and 10,000 replies, with 10,000 more set aside, through the built server. So is the largest study, of 20 such mornings, whose results have to come within a second.

One rule is checked on each save, and isn't proved: that no change gives a train a second survey.

Names that differ only in capitals, spaces or invisible characters count as the same. Letters that merely look alike, such as a Latin and a Cyrillic "o", may still differ, so two lines can look alike and each have a survey of one train. Earlier releases didn't keep a deleted line's last name. So a line that was renamed after its latest survey, and then deleted under one of those, isn't recognized by that name when it's listed again.

Nothing stops one person from replying from several browsers. Nor does a study link anyone's replies, so a commuter who replies on five mornings is five replies. Regular repliers therefore weigh more, and a study may have heard from fewer people than it seems. The team can see how many replies named each trip, so a lone reply is one person's journey, though with no name. A planner can also work out a minute's journeys, by comparing the results before and after setting it aside. Replies aren't anonymous to whoever can read the server's data folder and log (see NOTES.md).

## Finding your way
- src/ is the server. Start with state.stet for the data and its rules, access.stet and replies.stet for who may see it, and estimate.stet for the sums. studies.stet sets up studies, by the rule in study_rules.stet, and study_results.stet pools them. twins.stet says which surveys are of one train. moderation.stet sets replies aside, flood_limit.stet limits what one network can send, privacy.stet is the proof about visitors, and src/proofs/ has the lemmas.
- site/src/ is the page, and share/ has what both sides use. package.stet limits what each can access.

The page uses Stet's look, tabs, dialogs, toasts, icons, data table and combobox. It leaves extra/sortable, because a line's stations are pasted as a list in a text box. The riders' form has no combobox, because they find their stations faster on a strip map. Stet has no part for charts, so those are plain HTML.

## Putting it online
Stet's pages are experimental, and `stet doc KNOWN.pages` lists their known bugs.

For a hosting service, run `stet release --verify --target x86_64-linux-gnu` and then `stet deploy docker`, which adds a Dockerfile and out/backup. Ship everything in out/, and give it these settings. `stet doc DEPLOY BACKUPS` has the rest.
- HOST=0.0.0.0 serves other machines, and PORT is 8080 by default. HOSTS lists the names that people call it by, separated by commas, such as notes.example.com or a router's nas.lan or nas.fritz.box. The server refuses any other, apart from an address or a local name such as localhost.
- STET_BEHIND_PROXY=https says that a proxy in front of it handles TLS. With no proxy, as on a local network, set it to `none`. Passwords, cookies and riders' tickets then travel unencrypted. Every open page, including a rider's, keeps a request waiting for changes. A rider's has their ticket in a header, so don't have the proxy log headers.
- DATA is the folder that it saves in, which has to be on a disk that lasts. After the first start, set DATA_THERE=1, so that it won't start empty if that disk is missing. Back it up with `out/backup --from FOLDER --to NEW_FOLDER`, and never with cp.
- ADMIN_EMAIL and ADMIN_PASSWORD add an admin. Use an address that's yours, since its mail can reset the password. If no admin can sign in, a new address adds another.
- SMTP is the mail relay's HOST:PORT, and SMTP_LOGIN is user:password@HOST if it needs a login. MAIL_FROM is the sender's address, and SITE_URL is where a mail's links lead.

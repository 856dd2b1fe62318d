# Where Riders Get Off

This web app tells a railway where a morning train is most crowded.

Staff can count how many people board at each station, but they can't see where those people get off. So the app asks the riders, on a page that needs no account. It scales their few replies up to the head counts, charts the load between stations, and shows where more replies are needed.

A *survey* covers one train on one morning. A *study* pools several surveys of the same train, to show a typical morning. The team who run them sign in as viewers, staff, planners or admins, and NOTES.md says what each may do.

## Starting it
The app is written in Stet, and this command also needs Node 22.15 or later.

    ADMIN_EMAIL=you@example.com ADMIN_PASSWORD=a-long-password stet run --watch

Open http://127.0.0.1:8081, which is the riders' page. Follow "For the team", and sign in with that address and password.

## A first look
On a new server, press "Load a sample survey". Its results say that the most crowded stretch is Priory Road to University, with "At least 516 riders for 420 seats, so at least 96 standing." The chart's loads are 86, 210, 202, 386, 516, 406, 402 and 302.

It says "at least" because nobody has replied from Mill Lane. The 47 riders who boarded there are *unallocated*, which means that they're in no load. They must still be aboard as far as the next stop. So a stretch's *known riders* are its load plus the unallocated riders who boarded at its first stop, and the most crowded stretch has the most of those.

Replies are needed most at Mill Lane (5 more), and then at Ashgrove (13), Canal Junction (4) and Priory Road (5). The sample is open to riders like any other survey, so close it before you go live.

## Surveying your own train
1. **List the line.** Go to "Lines", and press "Add a line". Name it Wood Line, type Ash, Birch, Cedar, Dale and Elm on a row each, and press "Save line".
2. **Pick the train.** Press "Survey a train". Give it a date, a departure at 07:42 and 120 seats, and press "Create survey".
3. **Ask the riders.** Press "Copy riders' link", and open that link in another tab. Mark Ash and Cedar, and press "Send". Then press "Reply for another rider" and "Start", and send Birch and Dale.
4. **Enter the head counts.** On the survey's "Head counts" tab, save 100 for Ash, 40 for Birch, and 0 for both Cedar and Dale.
5. **Read the results.** The "Results" tab names Birch to Cedar as the most crowded stretch, with "About 140 riders for 120 seats, so 20 standing." The "Trips" tab has every estimated trip, and a download.

Press "Close survey" when the replies are in. If false ones arrive before then, set them aside on the "Reply times" tab. To pool several mornings, go to "Studies". You can invite colleagues from "People", and `stet run` prints the mail that they would get.

## Known limits
**Replies**
- Nothing stops one person from replying from several browsers. Setting a minute's replies aside takes its true ones too, and a false one counts again if it's sent again.
- A study doesn't link anyone's replies, so a commuter who replies on five mornings is five replies. Regular repliers therefore weigh more, and a study may have heard from fewer people than it seems.
- One person can use up a network's allowance of replies. That locks out everyone on a train's Wi-Fi for a while, for every survey.
- If the answer to a reply is lost and the phone is then handed over, the next rider may be told "Your earlier try was saved, so this one wasn't sent." They have to press "Send" a second time. The same can happen for another train, or for another station's head count.
- A team member whose session has ended can still reply, but a sign-in dialog covers the thank-you.

**Privacy and accounts**
- The team can see how many replies named each trip, so a lone reply is one person's journey, though it has no name. A planner can also work out a minute's journeys, by comparing the results before and after setting it aside.
- Replies aren't anonymous to whoever can read the server's data folder and log.
- A visitor can tell when a survey is full or their network has sent too much, and so may learn how many have replied. They may also notice that several surveys got a new time together.
- When an admin sends a second invitation, it resets the person's role to the one on the form, without asking.
- "People" doesn't say who invited whom. So staff can invite a second address of their own as a viewer, and go on reading results after they're disabled.

**Figures**
- If a morning is only partly counted, the mornings' download doesn't say that its loads are minimums. It can show zeros that read as an empty train, where the screen says "at least".
- A morning whose loads are all zero is never the busiest, however many of its riders are unallocated. Nor is it among the mornings on which riders stood.
- Before anything has been counted, the headline and the team's list show 0 riders.
- A head count that's been typed but not saved is lost if the page is reloaded on another of the survey's tabs.

**Lines, surveys and studies**
- Two studies that partly overlap can't have their time corrected, since each would break the other. Take the shared mornings out of one, correct both, and put them back.
- A survey's stops can't be corrected. If a line's first station is renamed, its train counts as another, and can get a second survey on the same day.
- Letters that merely look alike, such as a Latin and a Cyrillic "o", may count as different. So two lines can look alike, and each have a survey of one train.
- A new line that takes another's old name can't have a survey with the same date, time and first stop as one that was made under that name.
- Earlier releases didn't keep a deleted line's last name, so such a line goes by the name on its latest survey. If it was renamed after that, it isn't recognized when it's listed again.

**Looks**
- In high-contrast mode, the chart's bars, its legend's swatches and the meters of replies are invisible, though the figures can still be read. A rider's chosen buttons also look like the others.
- A station's name that's one very long word makes "Where replies are needed most" wider than a phone.

## What's proved
The proofs are about the server. They take Stet's store, sign-in and live updates on trust, and assume that nobody can guess a rider's random ticket or find another with the same hash. They cover the calls that finish, so they don't rule out a panic or a slow answer.

**Results**
- A survey's results use its own head counts and all of its own replies that aren't set aside, and no others.
- A station's trips are whole numbers that add up exactly to its count, and each is less than one rider from its exact share. With no replies, the whole count is unallocated.
- Each load is everyone who is estimated to board before that stretch and get off after it, and nobody appears or vanishes. Just the stretches with the most known riders are marked most crowded, unless every load is zero.
- The figures are flagged as a minimum just when a rider is unallocated, or a station other than the last is uncounted.
- Just the counted stations that are short of replies are listed, with the most riders to a reply first.
- A study's typical morning follows those same rules, with the pooled replies and each station's rounded mean count. Each morning's loads come from its own counts and the pooled replies. Of the mornings that have any load, just those with the most known riders are marked busiest.

**Every change to the data,** even by code that's added later
- It takes at least staff to change a head count or someone else's name. It takes at least a planner to change a line, a survey or a study, or to set a reply aside or put it back.
- A reply's journey and time only change for whoever shows its ticket, or go when its survey is deleted.
- Replies and counts only change while their survey is open, or go when it's deleted. An open survey can't be deleted.
- A survey's stops never change, and its journeys and counts fit them.
- A study only holds surveys that exist, on different dates, with the same time and stops. When two names count as the same is only tested.

**Saving**
- A reply, a withdrawal or a head count is saved as it was sent, and touches no other. An open survey takes every valid reply and withdrawal, and every valid count from staff, unless the survey is full or a colleague has changed that count. That's for calls that get past the limit on one network.
- Setting aside or putting back moves just one survey's replies between two times, and putting back never leaves more than 10,000 counting.
- A new survey gets the stops that were sent, and is refused if it names an old revision of its line. Adding or deleting a survey leaves the other surveys, and their counts and replies, alone.
- Changing a study changes no survey, count or reply, except that adding a morning adds one survey, and correcting its time sets every morning's time. A correction that names an old time is refused.
- Only an admin can change a role, enable someone, or delete a disabled person's invitation.

**Privacy**
- Other riders' replies, and studies, make no difference to what a visitor is told when they list the trains, open one, or read, send or withdraw their own reply. The exceptions are being told that the survey is full, or that their network has sent too much.
- A journey is only read out for its own ticket, or for results, which need someone to be signed in. The list of when replies were sent only goes to planners and admins. New code in src/state.stet or its parts could still count replies, or read their times.

That no change gives a train a second survey is checked on every save, and isn't proved. That confirming moves no more replies than the planner was told is also checked on every call.

## What's only tested
- Everything on the page is only tested. That includes the words "at least", the downloads, searching, and telling a planner that a colleague has changed a time or a line's stations. The figures are compared with a survey and a study that were worked out by hand.
- It's only tested that other valid saves go through, and that a refused one leaves nothing behind.
- Tests find every route by themselves. They check that only a listed few let a visitor in, and that none tells a visitor of someone else's reply, a head count or a study.
- Tests cover signing in, who may invite or disable whom, the limit on one network, and that a ticket never reaches the disk or the log.
- They cover which names are the same or blank, which surveys are of one train, and which revision a line has.
- They cover where a leftover rider goes, the order of equal needs, the replies by minute and which of them a span takes in, a study's seats and warnings, a morning's riders counted and its "at least", and how often riders stood.
- The server is compared with plain models over generated steps, and is tried with stale screens, people acting at once, lost replies and crashes.
- Scripts run the largest survey, of 40 stops and 10,000 replies, through the built server. They do the same for a study of 20 such mornings, whose results have to come within a second.

## Working on it
    stet test --scripts    # runs the tests, which need Node and Python 3
    stet prove             # proves the claims
    stet accept            # records the saved types, after they change

The server is in src/, the page is in site/src/, and share/ has what both use. package.stet limits what each can access.

- Start with state.stet for the data and its rules, access.stet and replies.stet for who may see it, and estimate.stet for the sums.
- study_rules.stet says what a study is, studies.stet sets one up, and study_results.stet pools its mornings.
- twins.stet says which surveys are of one train, and share/names.stet says which names are the same.
- moderation.stet sets replies aside, and flood_limit.stet limits what one network can send.
- privacy.stet is the proof about visitors, and src/proofs/ has the lemmas.
- helpers.tests has the steps that the tests share.

The page uses Stet's look, tabs, dialogs, toasts, icons, data table and combobox. It leaves extra/sortable, because a line's stations are pasted as a list in a text box. The riders' form has no combobox, because they find their stations faster on a strip map. Stet has no part for charts, so those are plain HTML.

## Putting it online
Stet's pages are experimental, and `stet doc KNOWN.pages` lists their known bugs.

For a hosting service, run `stet release --verify --target x86_64-linux-gnu` and then `stet deploy docker`, which adds a Dockerfile and out/backup. Ship everything in out/, and give it these settings. `stet doc DEPLOY BACKUPS` has the rest.
- HOST=0.0.0.0 serves other machines, and PORT is 8080 by default. HOSTS lists the names that people call it by, separated by commas, such as notes.example.com or a router's nas.lan or nas.fritz.box. The server refuses any other, apart from an address or a local name such as localhost.
- STET_BEHIND_PROXY=https says that a proxy in front of it handles TLS. With no proxy, as on a local network, set it to `none`. Passwords, cookies and riders' tickets then travel unencrypted. Every open page, including a rider's, keeps a request waiting for changes. A rider's has their ticket in a header, so don't have the proxy log headers.
- DATA is the folder that it saves in, which has to be on a disk that lasts. After the first start, set DATA_THERE=1, so that it won't start empty if that disk is missing. Back it up with `out/backup --from FOLDER --to NEW_FOLDER`, and never with cp.
- ADMIN_EMAIL and ADMIN_PASSWORD add an admin. Use an address that's yours, since its mail can reset the password. If no admin can sign in, a new address adds another.
- SMTP is the mail relay's HOST:PORT, and SMTP_LOGIN is user:password@HOST if it needs a login. MAIL_FROM is the sender's address, and SITE_URL is where a mail's links lead.

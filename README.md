# Where Riders Get Off

A commuter train survey. A planner lists a line's stations and picks a morning train. Riders say where they boarded and got off, on an open page that needs no account, and staff count how many board at each station. The app scales the replies up to those counts, charts the load between stations, names the most crowded stretch, and shows where more replies are needed. NOTES.md has the rules, and who may do what.

## Starting it
It's written in Stet. Its tests and `stet run --watch` need Node 22.15 or later, and one script needs Python 3.

    ADMIN_EMAIL=you@example.com ADMIN_PASSWORD=a-long-password stet run --watch
    stet test --scripts    # runs the tests
    stet prove             # proves the claims
    stet accept            # records the saved types, after they change

Riders use http://127.0.0.1:8081. Follow "For the team" to sign in, and load the sample survey or add a line of your own. The sample is open to riders like any other survey, so close it before you go live. Invite colleagues from People, and `stet run` prints the mail. Any admin can demote or disable any other.

## What's proved
- **A station's estimated trips are whole numbers that add up exactly to its count.** Each is less than one rider from the exact proportion, and none goes to a stop that no reply named. With no replies, the whole count is unallocated. Fetching the counts and replies for this is only tested.
- **Only staff, planners and admins can change a head count,** and only planners and admins can change a line or a survey. That's for every mutation.
- **Nobody else's reply makes any difference to the three queries that visitors can call.** That the other queries refuse visitors, and that sending or withdrawing a reply gives nothing away, is only tested. A rider is known by a random ticket in their browser, so this trusts that nobody can guess one, or find another with the same hash.
- **Sending or withdrawing a reply touches no one else's.**
- **A survey's stops never change, and its replies and counts only change while it's open,** unless it's being deleted, when they all go. Every saved journey ends at one of its stops. That's for every mutation too.
- **The stretches that are marked as most crowded are exactly those with the highest load,** unless the train is empty.

The proofs take the store and Stet's sign-in on trust.

## What's only tested
- The loads themselves, against a model that follows each rider, and which destination gets a rider who is left over.
- The ranking of where replies are needed.
- Everything on the page. Tests read back the chart, the table and the download, and compare them with a survey that was worked out by hand.
- Stale screens, people acting at once, lost replies and crashes.
- The largest survey, which has 40 stops and 10,000 replies, through the built server.

Nothing stops one person from replying from several browsers. The team can see how many replies named each trip, so a lone reply is one person's journey, though with no name.

## Finding your way
- src/ is the server. Start with state.stet for the data and its rules, access.stet for who may see it, and estimate.stet for the sums. privacy.stet is the proof about visitors.
- site/src/ is the page, and share/ has what both sides use. package.stet limits what each can access.

The page uses Stet's look, tabs, dialogs, toasts, icons and data table. It leaves extra/sortable, because a line's stations are pasted as a list in a text box, and widgets/combobox, because a rider finds their stations faster on a strip map. Stet has no part for charts, so those are plain HTML.

## Putting it online
Stet's pages are experimental, and `stet doc KNOWN.pages` lists their known bugs.

For a hosting service, run `stet release --verify --target x86_64-linux-gnu` and then `stet deploy docker`, which adds a Dockerfile and out/backup. Ship everything in out/, and give it these settings. `stet doc DEPLOY BACKUPS` has the rest.
- HOST=0.0.0.0 serves other machines, and PORT is 8080 by default. HOSTS lists the names that people call it by, separated by commas, such as notes.example.com or a router's nas.lan or nas.fritz.box. The server refuses any other, apart from an address or a local name such as localhost.
- STET_BEHIND_PROXY=https says that a proxy in front of it handles TLS. With no proxy, as on a local network, set it to `none`. Passwords, cookies and riders' tickets then travel unencrypted.
- DATA is the folder that it saves in, which has to be on a disk that lasts. After the first start, set DATA_THERE=1, so that it won't start empty if that disk is missing. Back it up with `out/backup --from FOLDER --to NEW_FOLDER`, and never with cp.
- ADMIN_EMAIL and ADMIN_PASSWORD add an admin. Use an address that's yours, since its mail can reset the password. If no admin can sign in, a new address adds another.
- SMTP is the mail relay's HOST:PORT, and SMTP_LOGIN is user:password@HOST if it needs a login. MAIL_FROM is the sender's address, and SITE_URL is where a mail's links lead.

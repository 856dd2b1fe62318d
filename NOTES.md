# Notes

## Open questions
- **May the public see the results?** We assume not. Where a station has few replies, its estimate
  is someone's journey, and anyone who watched the chart move could read each new one.
- **Should a planner be able to remove false replies?** Riders have no accounts, so one person can
  reply many times, and nobody can remove a reply without its ticket. The head counts still fix the
  totals, but such a person can decide where the riders go. They can also fill a survey, in 90
  minutes from one network or in seconds from ten, and then no real rider can reply. The only cure
  today is to delete it and start again. The other choices are a code that's handed out on the
  train, or letting a planner discard the replies from a span of time, which changes rule 3.
- **May a visitor learn how many others have replied?** There are two gaps in rule 2, and neither
  tells where anyone went. Someone who fills a survey to its 10,000 can work out exactly how many
  replies it had. Someone who uses up their network's allowance can work out how many others sent
  from it in the last ten minutes, and blocks them for the next ten. We keep both, since the other
  choices are no limit, or dropping replies silently.
- **Should a reply be anonymous to whoever runs the server?** It isn't, though no screen shows who
  sent one. For a day the data folder has a record of each call, under a number that stands for its
  network, or under the account if the rider is signed in to the team. The log names that account
  too. So someone with those files could tell a colleague's journey. The other choice is to serve
  riders under a host name of their own, where nobody is signed in.
- **May whoever can disable someone also enable them?** They can. So a planner can let a member of
  staff back in whom an admin has disabled. The other choice is to leave enabling to admins.
- **Are riders at the last stop but one unallocated if none of them replies?** They can only be going
  to the terminus, but the brief makes no exception, so they are. If 500 board there, the results
  may name a quieter stretch as the most crowded, with a warning.

## Rules that always hold
Each role may do all that the ones above it may.

| Who | May |
|-|-|
| A rider, with no account | See any survey's train and stops. Send one reply to each that's open, and read, change or withdraw it |
| A viewer | Read every line, survey and result |
| Staff | Enter, correct and clear head counts. Invite and disable viewers |
| A planner | List a line's stations. Set up, open, close and delete surveys. Disable staff |
| An admin | Invite anyone, and give roles |

1. Only staff can enter, change or clear a head count.
2. A visitor can't read anyone else's journey, or any figure that's worked out from journeys.
3. Nobody can change or withdraw someone else's reply. It only goes if its whole survey is deleted.
4. A station's estimated trips are whole numbers that add up exactly to its head count.
5. Each destination gets its share of the head count, in proportion to the replies, to within one
   rider. Nobody is sent to a station that no reply named.
6. Riders from a station with no replies are shown as unallocated. They're never guessed at or dropped.
7. The load on a stretch is everyone who is estimated to board before it and get off after it.
8. A journey goes forward, between two stops that the train makes. Nobody boards at the last stop.
9. Only a planner can change a line or a survey.
10. A survey's stops never change, even if its line does.
11. Replies and head counts only change while their survey is open, or go when it's deleted.
12. Only an admin can change someone's role, even while they're only invited.

## Other rules that a user would notice
- Whoever may disable someone may also delete their invitation.
- A line has 2 to 40 stations, and no two of them, or two lines, have the same name.
- A morning train leaves its first stop before noon. It may run either way, and may skip stations.
- A train can't have two surveys. It's known by its line, date, time and first stop, in any mix of
  capitals. A line is still the same one if it's renamed, or deleted and listed again.
- A survey is planned, open or closed, and only a planner moves it on. Its date does nothing by
  itself, so late replies and counts are taken until it's closed. A closed survey can be reopened.
- The team's list has the latest dates first, and within a day, the surveys that were added last.
- An open survey can't be deleted. Renaming or deleting a line leaves its surveys as they are.
- A head count is from 0 to 9,999. Zero means that nobody boarded. A station that hasn't been counted
  adds nobody to the load, whatever its replies say, and the results name it.
- Riders who are left over after rounding down go to the destinations with the largest fractions. A
  tie goes to the farther one, so that crowding isn't understated.
- Unallocated riders aren't part of any load. They're drawn beside it, from where they boarded to the
  end of the line, since they may still be aboard.
- If several stretches tie as the most crowded, they're all marked.
- The aim is one reply for every ten riders at each station. One reply is enough at the last stop but
  one. Stations with no replies are the most in need, and then those with the most riders per reply.
  A station isn't listed as in need until it's been counted.
- A station may have more replies than riders. Its count still decides, and the results point it out.
- A survey takes up to 10,000 replies. One network can send or withdraw 1,000 times in ten minutes,
  counting those that are refused, and 100,000 times in a day.
- A reply belongs to the browser that sent it. Whoever uses that browser can see it, until they
  choose "Reply for another rider". After that nobody can change it.

# Notes

## Open questions
- **May the public see the results?** We assume not. Where a station has few replies, its estimate
  is someone's journey, and anyone who watched the chart move could read each new one.
- **May a visitor learn that a survey is full?** A new rider is told so at 10,000 replies, which is
  a fact about others' replies, though not about where anyone went. Someone who filled a survey up
  could work out how many it had. It's a gap in rule 2, and so is being told that one's network has
  sent too many. We keep both, since the other choices are no limit, or dropping replies silently.
- **Is one reply for each device enough?** Riders have no accounts, so a determined person can reply
  many times. The head counts still fix the totals, but such a person could skew where they go.
- **Are riders at the last stop but one unallocated if none of them replies?** They can only be going
  to the terminus, but the brief makes no exception, so they are.

## Rules that always hold
Each role may do all that the ones above it may.

| Who | May |
|-|-|
| A rider, with no account | See any survey's train and stops. Send one reply to each that's open, and read, change or withdraw it |
| A viewer | Read every line, survey and result |
| Staff | Enter, correct and clear head counts. Invite and disable viewers |
| A planner | List a line's stations. Set up, open, close and delete surveys. Disable staff |
| An admin | Invite anyone, and give roles |

1. Only staff can enter, change or clear a head count.
2. A visitor can't read anyone else's journey, or any figure that's worked out from journeys.
3. Nobody can change or withdraw someone else's reply. It only goes if its whole survey is deleted.
4. A station's estimated trips are whole numbers that add up exactly to its head count.
5. Each destination gets its share of the head count, in proportion to the replies, to within one
   rider. Nobody is sent to a station that no reply named.
6. Riders from a station with no replies are shown as unallocated. They're never guessed at or dropped.
7. The load on a stretch is everyone who is estimated to board before it and get off after it.
8. A journey goes forward, between two stops that the train makes. Nobody boards at the last stop.
9. Only a planner can change a line or a survey.
10. A survey's stops never change, even if its line does.
11. Replies and head counts only change while their survey is open, or go when it's deleted.

## Other rules that a user would notice
- A line has 2 to 40 stations, and no two of them, or two lines, have the same name.
- A morning train leaves its first stop before noon. It may run either way, and may skip stations.
- A train can't have two surveys. It's known by its line, date, time and first stop, in any mix of
  capitals. A line is still the same one if it's renamed, or deleted and listed again.
- A survey is planned, open or closed, and only a planner moves it on. Its date does nothing by
  itself, so late replies and counts are taken until it's closed. A closed survey can be reopened.
- An open survey can't be deleted. Renaming or deleting a line leaves its surveys as they are.
- A head count is from 0 to 9,999. Zero means that nobody boarded. A station that hasn't been counted
  adds nobody to the load, whatever its replies say, and the results name it.
- Riders who are left over after rounding down go to the destinations with the largest fractions. A
  tie goes to the farther one, so that crowding isn't understated.
- Unallocated riders aren't part of any load. They're drawn beside it, from where they boarded to the
  end of the line, since they may still be aboard.
- If several stretches tie as the most crowded, they're all marked.
- The aim is one reply for every ten riders at each station. One reply is enough at the last stop but
  one. Stations with no replies are the most in need, and then those with the most riders per reply.
- A station may have more replies than riders. Its count still decides, and the results point it out.
- A survey takes up to 10,000 replies. One network can send or withdraw 1,000 times in ten minutes,
  counting those that are refused, and 100,000 times in a day.
- A reply belongs to the browser that sent it. Whoever uses that browser can see it, until they
  choose "Reply for another rider". After that nobody can change it.

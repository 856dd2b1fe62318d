# Notes

## Rules that always hold
1. Nobody may do more than their row of this table, and the rows above it, allow.

   | Who | May |
   |-|-|
   | A rider, with no account | See any survey's train and stops. Send one reply to each that's open, and read, change or withdraw it |
   | A viewer | Read every line, survey, study and result |
   | Staff | Enter, correct and clear head counts. Invite and disable viewers |
   | A planner | Add, change and delete lines, surveys and studies. See the replies by minute, set them aside and put them back. Disable staff |
   | An admin | Invite anyone. Disable anyone else, or change their role, even while they're only invited. Let a disabled person back in, whoever disabled them |

   Whoever may disable someone may also delete their invitation. Once they're disabled, only an admin
   may, since that frees their address to be invited again.

2. A visitor learns nothing of anyone else's journey, of a figure that's worked out from journeys, or
   of a study, whose mornings look to them like any other surveys. They may learn that a survey is
   full, or that their network has sent too much, and whatever number of replies follows from that.
3. Nobody can change or withdraw someone else's reply, and setting one aside or putting it back
   doesn't alter its journey. It only goes if its whole survey is deleted.
4. A journey goes forward, between two stops that the train makes. Nobody boards at the last stop.
5. Replies and head counts only change while their survey is open, or go when it's deleted. That
   includes setting replies aside and putting them back.
6. A station's estimated trips are whole numbers that add up exactly to its count. Each destination
   gets its share, in proportion to the replies, to within one rider, and nobody is sent to a station
   that no reply named. With no replies, its riders are unallocated, and never guessed at or dropped.
7. The load on a stretch is everyone who is estimated to board before it and get off after it.
8. No stretch has more known riders than one that's named most crowded.
9. A survey has just the stops and direction that its planner saw and chose. They never change, even
   if its line does.
10. No change gives a train a second survey.
11. A study only ever holds different mornings of one train, whatever is corrected or deleted. It
    never changes a survey's own results.
12. A station's typical count lies between its lowest and highest counts, and rules 6 to 8 hold for
    the typical morning too.
13. Correcting a study's time gives it to every one of its mornings, or changes nothing. It changes
    no date, seats, stage, head count or reply.
14. Nobody overwrites a colleague's corrected time without first being told.
15. What's already saved still opens, with the same figures, even if its names are now blank or count
    as the same.

## Other rules that a user would notice

### Names and lines
- The name of a line, a station or a study has up to 60 characters, and is kept as typed, apart from
  spaces at its ends. No two lines, studies or stations of one line have the same name. Lines and
  studies are listed by name.
- Names are always compared as they read. Capitals don't matter, any run of spaces of any kind counts
  as one, and a zero-width space or other invisible character as nothing. A name that has only those
  is refused, and such a row of stations is skipped.
- Saved names that are now blank or the same have to be mended when their line is next edited or
  their study renamed.
- A line has 2 to 40 stations. Renaming or deleting it leaves its surveys as they are.

### Setting up a survey
- A morning train leaves its first stop before noon. It may run either way, and may skip stations.
- "Create survey" is refused if the line's stations have been edited since the planner picked it, even
  if that's been undone or the page has been reloaded. What they typed stays, and once told, they can
  press again. Renaming the line doesn't get in its way.
- A train is known by its line, date, time and first stop. A line is still the same one however often
  it's renamed, or deleted and listed again under its last name. Another line that's only renamed to
  that name doesn't become it. But two surveys that were made under the same name always count as
  being of one line.
- If a train already has two surveys, both go on working, and their seats can be corrected.
- A survey is planned, open or closed. Its date does nothing by itself, so late replies and counts are
  taken until it's closed. A closed survey can be reopened.
- The team's list has the latest dates first, and within a day, the surveys that were added last.

### Replies and head counts
- A reply belongs to the browser that sent it. Whoever uses that browser can see it, until they
  choose "Reply for another rider". After that nobody can change it.
- A rider's open page follows changes to its trains, without being reloaded.
- Up to 10,000 of a survey's replies can count. One network can send or withdraw 1,000 times in ten
  minutes, counting those that are refused, and 100,000 times in a day.
- A head count is from 0 to 9,999. Zero means that nobody boarded, and a blank that the station hasn't
  been counted. Such a station adds nobody to the load, whatever its replies say, and is named.
- A station may have more replies than riders. Its count still decides, and the results point it out.

### A survey's results
- Riders who are left over after rounding down go to the destinations with the largest fractions. A
  tie goes to the farther one, so that crowding isn't understated.
- Unallocated riders aren't part of any load, even at the last stop but one. They're drawn beside it,
  as surely aboard on their first stretch, and then as perhaps aboard to the end of the line.
- The headline, its number standing and the team's list go by known riders, which README.md explains.
  They say "at least" while any rider is unallocated, or any station but the last is uncounted. So do
  a study's typical morning and each of its rows.
- A chart's bars take all the room that its widest figure leaves, and are all drawn to one scale.
- The aim is one reply for every ten riders at each station. One reply is enough at the last stop but
  one. Stations with no replies are the most in need.

### Setting replies aside
- A planner sees how many replies were last sent in each minute that has any, and how many of those
  are set aside, but not their journeys. Minutes are shown and typed in the planner's own time zone.
- They pick a first and a last minute, both included, are told how many replies that would set aside
  or put back, and confirm. A span that runs backward is refused.
- Confirming never moves more replies than they were told. Those that have arrived since are left
  alone, and those that have been withdrawn or sent again are skipped, so a flood can't hold it up.
  It's refused if a colleague has meanwhile made the number larger.
- A reply that's set aside is left out of every figure, the downloads and the limit of 10,000. A
  survey's or a study's results tell the whole team how many are set aside.
- Putting back is refused, and nothing changes, if more than 10,000 would then count.
- A rider can still read or withdraw a reply that's set aside, and isn't told that it is. Sending
  again replaces it with a new reply, which counts. If the survey is full, that's refused, and the old
  one stays aside.
- Replies that were saved before times were kept have no time, and always count. One that's sent
  again gets a time.

### Setting up a study
- A study has 1 to 20 surveys, its mornings, at any stage. So it's made with its first, and its last
  can't be taken out. A survey may be in several studies, and they link to each other.
- Its mornings have different dates, the same departure time to the minute, and the same stops in the
  same order. Their lines needn't be the same. The study is shown with its latest morning's line and
  spellings.
- Searching for a survey takes words in any order, and each narrows the list. One may be any part of
  its time, its line or any stop, or the start of its month, its weekday or a date like 2027-03-03.
- A month with a day beside it, in either order, finds just that day, in any year. Between two numbers
  it takes the second. It also finds a line or a stop that has those very words in its name.
- "Add a morning" adds a planned survey with the latest morning's line, stops, time and seats, even if
  those seats are blank, or the line has changed or gone.
- Deleting a survey that's in a study is refused, and so is correcting its train so that it no longer
  fits. The refusal names each study that's in the way. Deleting a study leaves its surveys.

### Correcting a study's time
- The new time goes to all the mornings that the study has when it's saved, at any stage, and to no
  other survey. Saving the minute that it already has changes nothing.
- If it would give a train two surveys, the refusal names the earliest such date.
- It's refused if a colleague has changed the time since the form was opened, even if the page already
  shows theirs, and whatever else the planner was saving meanwhile. Once told, they can save again. A
  new morning doesn't get in its way.
- It's refused if another study has some of these mornings and some others, and the refusal names
  each such study. One whose mornings are all among these gets the new time with them.

### A study's results
- A station's typical count is the mean of the mornings when it was counted, to the nearest rider,
  with halves going up. It's only uncounted if it is on every morning.
- All the mornings' replies are pooled with equal weight, even where their morning has no count.
- From those, the typical morning shows what a survey does, by the same rules, and follows its surveys
  live. It has the seats of the latest morning that gives any, and offers no riders' links.
- It warns of more replies than riders at just those stations where a morning's own survey does.
- Each morning has a row, in date order, which spreads its own head counts by the pooled replies, and
  has its own seats. It names the stations that are uncounted or have unallocated riders. While its
  loads are all zero, it says "Not known yet". Its riders counted are blank until one of its stations
  has a count.
- "Riders stood on 1 of 3 mornings" counts just those that have both seats and a most crowded stretch.
  It adds "at least" if any of them says "at least" with nobody standing, and is omitted if there are
  none to count.
- A second download has a row for each morning and stretch. Its load and known riders are blank if
  none of that morning's stations has been counted.

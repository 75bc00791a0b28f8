# Notes

## Open questions
None.

## Rules that must always hold
1. A ban follows exactly when the unused convicted points within one counting window reach the limit
   that applied to that driver. Both the window and the limit go by when the offenses happened.
2. A ban starts on the day it was decided. No dismissal, conviction or reversal changes the answer
   for a day before it.
3. Every ban that stands reaches its limit on convictions that stand, and no point counts toward two
   such bans.
4. An occasion never counts for more than its most serious conviction that stands, in bans and live
   points together.
5. Nobody is shown as licensed during a ban, or after it until they're reinstated.
6. A repeat ban never has fewer months than a first, and a new driver's limit is never looser.
7. The order in which records are entered makes no difference.
8. A ban never brings back points that a course takes off, as counted with that day's convictions.
   But a late conviction may move a course's credit onto an offense that a ban then takes.
9. Bans that start on one day never lengthen each other.
10. A reversal never lengthens a ban or moves its start.
11. Only a ban that replaces another gets time off, and never more than was served.
12. No ban ends before it starts.
13. No row of accepted records is swallowed by another.
14. A ban never has more months than the longest of those that it replaces.
15. A recount keeps no ban that the course credit free at its turn would take below its limit.

A ban that has been set aside is no longer a ban, in these rules or those below, unless they name it.

## Other rules
- An occasion carries the points of its most serious conviction that stands, less all that bans have
  used from it. What a worse conviction adds counts from the day of that conviction, but belongs to
  the day of the occasion, for windows, limits, courses and expiry. A pending worse charge counts the
  same way in the warnings.
- A statement's line for such points ends with what bans took from the occasion, as in
  "(3 already used)": all the bans on a live line, and the earlier ones on a ban's line. That's what
  their own lines show for it, before any course.
- A ban uses the first count to reach its limit, in the order that the offenses happened. Later
  offenses stay live, and may bring another ban on the same day, with its own points and its own
  section on the statement.
- A ban's length goes by the number of earlier days, within `repeat_months`, on which a ban started,
  even if it's for older offenses. So bans that start together count as one. Only their ceilings
  can give them different months, and time off may give them different ends.
- Bans that overlap run together. Once they've ended, the license takes a reinstatement.
- If convicting all the pending cases today would bring no ban, but one more ticket on a new occasion
  today then would, they have the warning "then one ticket away". That holds even for a driver who is
  one ticket away already. The other columns and the table's order go by convictions alone.
- The warnings take a ban that started today as it stands, with the pending cases convicted after it.
  They take today's recount as done too. So a pending retrial may warn "would ban" on the day that a
  ban is set aside, though a conviction on that very day would have kept the old ban instead.
- A period of months is over on its anniversary, or on the last day of a month too short to have one.
  So points from 2024-03-10 last through 2027-03-09, and a driver who is "banned until" a day may be
  reinstated on that day.
- The new driver's limit applies if the last offense of a count happened before the new-driver period
  ended, even before the first license. A ban doesn't restart that period.
- Offenses on the last day of a count are all used by its ban, even beyond the limit. If several
  windows reach their limits on that day, the longest is used.
- Points that have expired by today still bring a ban if a late conviction completes their window.
- "Points" and "Next expiration" are those of the longest window. "To ban" is that of the tightest.
- A course takes points off the offenses that happened before its day, even those convicted later.
  It can't bank credit, or undo a limit that was reached before its day.
- A course comes before the offenses of its own day. Its credit expires with the points that it took
  off. A ban uses up as much of the credit as lowered its count, and the rest still comes off the
  other offenses that happened before the course. There's no limit on how often one is taken.
- A reinstatement during a ban has no effect, and the driver's statement says so. It isn't refused,
  since a late conviction can make it premature after it was recorded.
- A first license also lifts a ban that had ended by then.
- Offenses with no `occasion` count separately, even on one day. Those of one occasion need one date.
- Names, tickets and codes are compared exactly, apart from spaces around them, which include no-break
  and zero-width ones. A cell with only spaces is empty.
- Occasions are compared after dropping Unicode's default ignorable characters, then taking each run of
  spaces of any kind as one plain space, trimming, and composing accents (NFC). One with nothing left
  is empty, in any row.
- Tickets and occasions belong to one driver, so two drivers may use the same ones.
- Labels and dates are otherwise taken as written, even if they look like slips.
- A statement lists one day's offenses by ticket, after any course. The fleet's table lists drivers
  who tie by name.
- One row that can't be right stops the whole report, with its line number.
- A case is pending, and counts in the warnings as charged, until its conviction or dismissal.
- A conviction may have any code from the schedule. From its day the offense has that code and its
  points. A closed case shows that code, even if the conviction was reversed on its own day.
- From its reversal, a conviction counts for nothing and isn't pending. If both are on one day, it
  never counts.
- A retrial takes a new ticket on the same occasion. Like any offense, it shows as pending from the
  occasion's day, even in reports for days before the reversal.
- On a reversal's day, with all of that day's decisions taken together, each ban is recounted, oldest
  first. An occasion's line is cut to what its worst standing conviction leaves after the earlier
  bans, even if that conviction came after the ban started. A course takes off no more than the total
  before it. No line grows, and one with nothing left goes.
- The cut lines are then tried with all the credit, from courses in the ban's window, that no other ban
  uses: the earlier ones as recounted, and the later ones as yet uncut. Courses take points off in the
  usual way.
- A ban that still reaches its own limit stands, and uses only its cut lines and none of the extra
  credit. Any other is set aside for good: it needs no reinstatement, makes no other a repeat, and uses
  no points or credit.
- Bans that stand keep their starts, and take the lengths that they'd have without those set aside,
  up to their ceilings. Reinstatements, even earlier ones, are judged against these dates.
- Freed points and credit belong to their original days. If unused points then reach a limit, a new
  ban starts on the reversal's day.
- A ban replaces one that was set aside if it starts on or after that day, all of its offenses happened
  before that day, and it has a line for an occasion that the old one had just before. Sharing a course
  isn't enough. Several that start on one day may all replace it, but none that starts later, even if
  those are set aside in turn.
- The days served under a ban that's set aside run from its start to that day, or to its end as shown
  the day before if that's sooner, plus any days already served that it had itself. They count even
  if another ban ran at the same time. Days spent waiting for a reinstatement don't.
- A ban that replaces others has a ceiling on its months: the most that any of them had on the day
  before it was set aside. Its heading shows the resulting months. Any other ban has no ceiling.
- It also ends sooner by the largest of their figures for days served, but never before its start.
  That end applies everywhere. Its heading gives the whole figure, written as its months are: "1 day",
  "91 days" or "1,096 days already served".
- A ban's ceiling and time off are settled on the day that it starts. It keeps both if a later recount
  lowers its months, or takes away the line that it shared with the old ban. It makes later bans
  repeats like any other.
- A ban with nothing left to serve still uses its points, makes later ones repeats, counts as a ban in
  the warnings, and needs a reinstatement on or after its end.
- A ban's line names the occasion's convictions that stood when the ban started. Once one of those is
  reversed, it names those that stand on the report's day.
- Each ban that's set aside has a line on the statement, even if another has the same two dates.
- One policy applies to the whole history, so changing it changes past bans too.

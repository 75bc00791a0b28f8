# Notes

## Open questions
None.

## Rules that must always hold
1. A ban follows exactly when the unused convicted points within one counting window reach the limit
   that applied to that driver. Both the window and the limit go by when the offenses happened.
2. A ban starts on the day it was decided. No dismissal, conviction or reversal changes the answer
   for a day before it.
3. Every ban that stands reaches its limit on convictions that stand, and no point counts toward two
   such bans.
4. An occasion never counts for more than its most serious conviction that stands, in bans and live
   points together.
5. Nobody is shown as licensed during a ban, or after it until they're reinstated.
6. A repeat ban never has fewer months than a first, and a new driver's limit is never looser.
7. The order in which records are entered makes no difference.
8. A ban never brings back points that a course takes off, as counted with that day's convictions.
   But a late conviction may move a course's credit onto an offense that a ban then takes.
9. Bans that start on one day never lengthen each other.
10. A reversal never lengthens a ban or moves its start.
11. Only a ban that replaces another gets time off, and never more than was served.
12. No ban ends before it starts.
13. No row of accepted records is swallowed by another.
14. A ban never has more months than the longest of those that it replaces.
15. A recount keeps no ban that the course credit free at its turn would take below its limit.

A ban that has been set aside is no longer a ban, in these rules or those below, unless they name it.

## Other rules
SPEC.md and README.md give the rest. A *line* is what a statement shows for one occasion or course,
among the live points or under a ban.

- **Periods.** A period of months is over on its anniversary, or on the last day of a month too short
  to have one. So points from 2024-03-10 last through 2027-03-09, and a driver who is "banned until" a
  day may be reinstated on that day.
- **New drivers.** Their limit applies if the last offense of a count happened before the new-driver
  period ended, even before the first license. A ban doesn't restart that period.
- **Worse convictions.** An occasion carries its most serious conviction less all that bans have used
  from it. What a worse one adds counts from the day of that conviction, but belongs to the day of the
  occasion, for windows, limits, courses and expiry. A pending worse charge counts the same way in the
  warnings.
- **Changed charges.** An offense has its conviction's code and points from the conviction's day. A
  closed case shows that code, even if the conviction was reversed on its own day.
- **Courses.** A course takes points off the offenses that happened before its day, even those
  convicted later, but not off those of its own day. It can't bank credit or undo a limit that was
  reached before it, and its credit expires with the points that it took off. A ban uses up as much
  credit as lowered its count, and the rest still comes off other offenses. Courses may be taken any
  number of times.
- **What a ban uses.** It uses the first count to reach its limit, in the order that the offenses
  happened, even if those points have expired by now. It takes all the offenses of that count's last
  day, even beyond the limit, and the longest window if several reach their limits then. Later offenses
  stay live, and may bring another ban on the same day, with its own section on the statement.
- **Repeats.** A ban's length goes by the number of earlier days, within `repeat_months`, on which a
  ban started, even if it's for older offenses. So bans that start together count as one.
- **Reinstatements.** Bans that overlap run together, and the license shows the last of their ends. A
  reinstatement during a ban has no effect, and the statement says so. It isn't refused, since a late
  conviction can make it premature after it was recorded.
- **Reversals and retrials.** From its reversal, a conviction counts for nothing and isn't pending. If
  both are on one day, it never counts. A retrial shows as pending from the occasion's day, like any
  offense, even in reports for days before the reversal.
- **Recounts.** All of a day's decisions are taken together, and then each ban is recounted, oldest
  first.
  - An occasion's line is cut to what its worst standing conviction leaves after the earlier bans, even
    if that conviction came after the ban started. A course's is cut to the total before it. No line
    grows, and one with nothing left goes.
  - The cut lines are tried with all the credit, from courses in the ban's window, that no other ban
    uses: the earlier ones as recounted, and the later ones as yet uncut.
  - A ban that still reaches its own limit stands, with only its cut lines and none of the extra
    credit. It takes the length that it would have without those set aside, up to its ceiling, and
    even earlier reinstatements are judged against that.
  - Any other is set aside for good. It needs no reinstatement and makes no other a repeat, and its
    points and credit go back to their original days.
- **Replacements.** A ban replaces one only if it starts on or after the day that one was set aside,
  and has an occasion that it had just before. Sharing a course isn't enough. Several that start on
  one day may all replace it, but none that starts later, even if those are set aside in turn.
  - The ceiling goes by the months that the old bans had on the day before they were set aside, and
    the time off is the largest of their days served.
  - Days served run from a ban's start to the day it's set aside, or to its end as shown the day before
    if that's sooner, plus any time off of its own. They count even if another ban ran at the same
    time, but days spent waiting for a reinstatement don't.
  - Both are settled on the day that the new ban starts. It keeps them if a later recount lowers its
    months, or takes away the line that it shared.
  - One with nothing left to serve still uses its points, and counts as a ban in the warnings.
- **Warnings.** Pending cases may warn "then one ticket away" even for a driver who is one ticket away
  already. They're taken as convicted after any ban or recount from today. So a pending retrial may
  warn "would ban" on the day that a ban is set aside, though a conviction on that very day would have
  kept the old ban instead.
- **Lines.** A ban's line names the occasion's convictions that stood when the ban started, or once one
  of those is reversed, those that stand on the report's day. A line ends with what bans took from its
  occasion, before any course, as in "(3 already used)": all the bans for live points, and the earlier
  ones under a ban.
- **Order and wording.** A statement lists one day's offenses by ticket, after any course, and each ban
  that's set aside, even if another has the same two dates. A ban's heading gives all of its time off,
  as in "1 day" or "1,096 days already served", even if that's more than its length. The table lists
  drivers who tie by name.
- **Labels.** Two drivers may use the same tickets and occasions. The spaces around a label include
  no-break and zero-width ones, and a cell with only spaces is empty. An occasion first loses Unicode's
  default ignorable characters, and then has its spaces joined and trimmed and its accents composed
  (NFC). If nothing is left, it's empty in any kind of row.

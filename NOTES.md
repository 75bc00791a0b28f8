# Notes

## Open questions
None. The owner has answered them all, and the answers are among the rules below.

## Rules that must always hold
1. A ban follows exactly when the unused convicted points within one counting window reach the limit
   that applied to that driver. Both the window and the limit go by when the offenses happened.
2. A ban starts on the day it was decided. A late conviction never changes an earlier day's answer.
3. No point counts toward two bans.
4. An occasion never counts for more than its most serious conviction, in bans and live points
   together.
5. Nobody is shown as licensed during a ban, or after it until they're reinstated.
6. A repeat ban is never shorter than a first, and a new driver's limit is never looser.
7. The order in which records are entered makes no difference.
8. A ban never brings back points that a course took off.
9. Bans that start on one day never lengthen each other.

## Other rules
- An occasion carries the points of its most serious conviction so far, less all that bans have used
  from it. What a worse conviction adds counts from the day of that conviction, but belongs to the
  day of the occasion, for windows, limits, courses and expiry. A pending worse charge counts the
  same way in the warnings.
- A statement's line for such points ends with what earlier bans took from the occasion, as in
  "(3 already used)". That's what their own lines show for it, before any course.
- A ban uses the first count to reach its limit, in the order that the offenses happened. Later
  offenses stay live, and may bring another ban on the same day, with its own points and its own
  section on the statement.
- A ban's length goes by the number of earlier days, within `repeat_months`, on which a ban started,
  even if it's for older offenses. So bans that start together have one length, and count as one.
- Bans that overlap run together. Once they've ended, the license takes a reinstatement.
- If convicting all the pending cases today would bring no ban, but one more ticket on a new occasion
  today then would, they have the warning "then one ticket away". That holds even for a driver who is
  one ticket away already. The other columns and the table's order go by convictions alone.
- The warnings take a ban that started today as it stands, with the pending cases convicted after it.
- A period of months is over on its anniversary, or on the last day of a month too short to have one.
  So points from 2024-03-10 last through 2027-03-09, and a driver who is "banned until" a day may be
  reinstated on that day.
- The new driver's limit applies if the last offense of a count happened before the new-driver period
  ended, even before the first license. A ban doesn't restart that period.
- Offenses on the last day of a count are all used by its ban, even beyond the limit. If several
  windows reach their limits on that day, the longest is used.
- Points that have expired by today still bring a ban if a late conviction completes their window.
- "Points" and "Next expiration" are those of the longest window. "To ban" is that of the tightest.
- A course takes points off the offenses that happened before its day, even those convicted later.
  It can't bank credit, or undo a limit that was reached before its day.
- A course comes before the offenses of its own day. Its credit expires with the points that it took
  off. A ban uses up as much of the credit as lowered its count, and the rest still comes off the
  other offenses that happened before the course. There's no limit on how often one is taken.
- A reinstatement during a ban has no effect, and the driver's statement says so. It isn't refused,
  since a late conviction can make it premature after it was recorded.
- A first license also lifts a ban that had ended by then.
- Offenses with no `occasion` count separately, even on one day. Those of one occasion need one date.
- Names, tickets, codes and occasions are compared exactly, apart from spaces around them, which
  include no-break and zero-width ones. A cell with only spaces is empty. Tickets and occasions
  belong to one driver, so two drivers may use the same ones.
- Labels and dates are taken as written, even if they look like slips.
- A statement lists one day's offenses by ticket, after any course. The fleet's table lists drivers
  who tie by name.
- One row that can't be right stops the whole report, with its line number.
- There's no event for an acquittal or an appeal. Remove the offense's rows.
- One policy applies to the whole history, so changing it changes past bans too.

# Notes

## Open questions
SPEC.md leaves these open. Each is followed by what the program does today.

1. **Which points does a ban use, if more than the limit arrive at once?** Those of the first count
   to reach the limit, in the order that the offenses happened. Later offenses stay live, and may
   bring a second ban on the same day.
2. **What if a worse offense is convicted after its occasion was used for a ban?** It adds nothing.
   The occasion has been counted, and is used up as a whole. So if a ban used a stop's 3 points, a
   later 12-point conviction from that stop leaves the driver with 0, and no statement lists it. The
   alternative is to count the 9 that the ban didn't use.
3. **Do bans that overlap run one after the other?** No. Each starts on the day it was decided.
4. **Does a license come back by itself when a ban ends?** No. It takes a reinstatement.
5. **What does a course do?** It takes points off the offenses that happened before its day, even
   those convicted later. It can't bank credit, or undo a limit that was reached before its day.
6. **What makes a ban a repeat?** Another ban that started within `repeat_months` before it, even
   if the later ban is for older offenses. So four 6-point offenses that are convicted on one day
   can give a driver who was never banned the length of a second ban.
7. **Should "One ticket away" allow for pending cases?** It doesn't. With a limit of 12, a driver who
   has 3 points and 6 pending gets no warning, though that conviction and a 3-point ticket would ban.
8. **Should likely slips in the records be refused?** They're taken as written. `Stop` and `stop` are
   two occasions, and `-` or `n/a` joins one day's offenses into one. An offense in 2062 is ignored,
   and one in 1926 is judged by the new driver's limit.

## Rules that must always hold
1. A driver is banned exactly when convicted offenses within one counting window reach the limit
   that applied to that driver. Both the window and the limit go by when the offenses happened.
2. A ban starts on the day it was decided. A late conviction never changes an earlier day's answer.
3. Points used to impose one ban never count toward another.
4. Several offenses on one occasion count only as the most serious.
5. Nobody is shown as licensed during a ban, or after it until they're reinstated.
6. A repeat ban is never shorter than a first, and a new driver's limit is never looser.
7. The order in which records are entered makes no difference.
8. A ban never brings back points that a course took off.

## Other rules
- A period of months is over on its anniversary, or on the last day of a month too short to have one.
  So points from 2024-03-10 last through 2027-03-09, and a driver who is "banned until" a day may be
  reinstated on that day.
- The new driver's limit applies if the last offense of a count happened before the new-driver period
  ended, even before the first license. A ban doesn't restart that period.
- Offenses on the last day of a count are all used by its ban, even beyond the limit. If several
  windows reach their limits on that day, the longest is used.
- Points that have expired by today still bring a ban if a late conviction completes their window.
- "Points" and "Next expiration" are those of the longest window. "To ban" is that of the tightest.
- A course comes before the offenses of its own day. Its credit expires with the points that it took
  off. A ban uses up as much of the credit as lowered its count, and the rest still comes off the
  other offenses that happened before the course. There's no limit on how often one is taken.
- A reinstatement during a ban has no effect, and the driver's statement says so. It isn't refused,
  since a late conviction can make it premature after it was recorded.
- A first license also lifts a ban that had ended by then.
- Offenses with no `occasion` count separately, even on one day. Those of one occasion need one date.
- Names, tickets, codes and occasions are compared exactly, apart from spaces around them, which
  include no-break and zero-width ones. A cell with only spaces is empty. Tickets and occasions
  belong to one driver, so two drivers may use the same ones.
- A statement lists one day's offenses by ticket, after any course. The fleet's table lists drivers
  who tie by name.
- One row that can't be right stops the whole report, with its line number.
- There's no event for an acquittal or an appeal. Remove the offense's rows.
- One policy applies to the whole history, so changing it changes past bans too.

# Driving penalty points

A library, with a small command, that tells a fleet manager which drivers are licensed today and
which are one ticket from a ban. Points are counted by when the offenses happened, and a ban starts
on the day of the conviction that brought it, however late that arrives. Dismissals, changed charges
and reversals count from their dates too. NOTES.md has the rules, and the choices that were made where
SPEC.md is silent.

## The command

Build it with `stet build`, which writes tmp/main.

    $ tmp/main example/policy.json example/records.csv --on 2027-01-06
    Licensed on 2027-01-06: 3 of 5

    Driver  License                          Points  To ban  One ticket away  Pending       Next expiration
    Carla   banned until 2027-10-15               3       9  no               -             3 on 2029-08-21
    Dev     not reinstated since 2026-12-01       0      12  no               -             -
    Amara   licensed                             10       2  yes, 3+ points   -             6 on 2027-03-10
    Ben     licensed                              3       3  yes, 3+ points   1, would ban  3 on 2029-05-04
    Elif    licensed                              2      10  no               -             2 on 2028-02-14

Those who can't drive come first, and then those nearest to a ban. "One ticket away" gives the
lightest ticket in the schedule that would bring a ban if it happened today. "Pending" counts the
offenses that haven't been convicted or dismissed. It adds "would ban" if convicting them all as
charged today would bring one, or else "then one ticket away" if one more ticket after that would. The
other columns and the order go by the convictions that stand.

`--driver NAME` shows one driver's live points, upcoming expirations, pending and closed cases, each
ban with its dates and the points that it used, and any bans that were set aside:

    $ tmp/main example/policy.json example/records.csv --on 2027-01-06 --driver Carla

If a ban used a stop's 3 points, and a 12-point charge from that stop is convicted later, the other 9
count. Their line ends with "(3 already used)".

Without `--on`, the day is today in the local time zone. Anything dated after it is ignored. The exit
code is 1 for a mistake in the policy or the records, or an unknown driver, 2 for a wrong option or a
file that can't be read, and 3 if output was lost.

### The policy

It's JSON, like example/policy.json.

| Name | Meaning |
|-|-|
| `schedule` | The points for each offense code. |
| `windows` | One or more counting windows, each with its `months`, its `limit` and a `new_driver_limit` that's no higher. Reaching any of them brings a ban. |
| `new_driver_months` | How long a driver is new for, from the first license. |
| `ban_months` | The length of a first ban, a second and so on. The last serves for all further bans. |
| `repeat_months` | How long after its start a ban makes the next one a repeat. Forever, if it's left out. |
| `course_points` | The most that one course takes off. Nothing, if it's left out. |

### The records

They're CSV, like example/records.csv, with the columns `driver,event,date,ticket,code,occasion`.
The rows may be in any order, so a late conviction just goes at the end.

| Event | Its date | Other cells |
|-|-|-|
| `licensed` | The first license. Each driver has one such row. | |
| `offense` | When it happened. | A `ticket` that names it, and a `code` from the schedule. Give offenses that were committed together the same `occasion`. |
| `conviction` | When it was decided. | The offense's `ticket`, and a `code` from the schedule if the charge was changed. |
| `dismissal` | When the case was dropped. | The `ticket` of an offense that has no conviction. |
| `reversal` | When the appeal was won. | The `ticket` of an offense that was convicted by then. |
| `course` | When it was completed. | |
| `reinstatement` | When the license was given back. | |

No cell may hold a line break (LF or CR), even in the header or a column of your own. Otherwise two
ditto marks (`"`) would hide all the rows between them. The message gives the line on which the row
begins. So a note of several lines is refused too, and has to be put on one. A CR outside quotes is
refused as a bad line ending.

A reversal has the driver's bans recounted, oldest first. Each is tried with all the course credit in
its window that no other ban uses. One that no longer reaches its limit is set aside, and the points
that this frees may bring a new ban that day. One that stands uses none of the extra credit. Credit
that a later ban holds isn't free, even if that ban is set aside in the same recount. So the earlier
ban may stand until the driver's next reversal, if there is one.

For a retrial, add an offense with a new ticket, and give it and the old offense the same date and
`occasion`.

A new ban replaces one that was set aside if they share an occasion, and all of its offenses happened
before the old one was set aside. It then has no more months than the longest ban that it replaces,
and ends sooner by the days that were served:

    Banned from 2026-09-07 until 2026-12-06 (6 months, 91 days already served)

Even a ban with nothing left to serve needs a reinstatement, on or after its end. An appeal can still
cost a driver time:
- Time served comes off in days, and months differ in length. So a few days may be left even if the
  old ban was served in full.
- If a recount shortens a ban, any days that were served beyond its new end come off no other ban.
- A ban that replaces nothing has no ceiling on its months and no time off, so bans that start together
  may differ. That goes for a retrial with no shared occasion, and for a ban with an offense from the
  day of the appeal or later, even if a retrial follows.
- A replacement makes later bans repeats, like any other ban.

Occasions are compared without their invisible characters (Unicode's default ignorable ones), with each
run of spaces of any kind as one, and however their accents are encoded. One with nothing left is empty.
Otherwise labels and dates are taken as written, so take care:
- `Stop` and `stop` are two occasions. So are two with look-alike letters, such as a Latin and a
  Cyrillic A, or two with a space and with none. A zero-width space counts as none.
- Names, tickets and codes only lose the spaces around them. An invisible character, another kind of
  space inside one or an accent's encoding can still make two of them differ.
- `-` names an occasion, and so joins the offenses that have it. For none, leave the cell empty.
- A mistyped year may go unnoticed. An offense in 2062 is ignored until then.
- A file that's cut short may go unnoticed too.

## The library

The library is all of src/ but main.stet, and uses no files and no clock. Its main call is
`standing.assess`, which returns the license's state, the bans, the live points and their
expirations, and the pending cases with their two warnings, `pending_would_ban` and
`pending_would_leave_one_ticket_away`. Its `closed` has the cases that were dismissed or reversed, and
its `set_aside` has the former bans, each with its `days_served`. A ban's time off is in
`already_served`, so take its end from `ends()` and not from its `months`, which are already within
its `ceiling`. An `Offense` takes its outcome as `convicted`, `convicted_of`, `dismissed` and
`reversed`. Build the `Policy` and each `history.Driver` yourself, or read them from text:

```stet
import time { Date }
import ./policy
import ./records
import ./standing

fn may_drive(policy_json: Str, records_csv: Str, today: Date) -> List<Text> {
  rules = policy.parse(policy_json)
  records.parse(rules, records_csv)
    .filter(driver => standing.assess(rules, driver, today).license is :valid)
    .map(driver => driver.name)
}
```

A history that you build yourself is counted as given, repeats included. A course that's listed twice
gives its credit twice, and a ticket that's listed on two occasions counts twice, which may bring a
ban. Only `records.parse` refuses those.

The time for one driver grows with the cube of the offenses that no ban has used: about 10 ms for
100, and 2 s for 1,000. A fleet of 50,000 ordinary drivers takes about 2 s.

## What's proved, and what's tested

The proofs hold for any policy and history on which the calculation finishes, but don't show that it
does. They begin with rows that have been split into cells, and end with a `Standing`, so reading the
files and printing the reports are only tested. The longer proofs are in src/lemmas/.

Here a ban is one that hasn't been set aside, and points are those of convictions that stand.

### Proved

Points:
- An occasion carries the points of its most serious conviction, less what bans have used from it.
  They belong to the day that it happened. It never counts for more than that conviction, in bans and
  a window's live points together.
- A window's live points are the unused points within it, less any courses. If nothing else happens,
  they fall just as the upcoming expirations say.
- A course never raises a count or takes it below zero, and comes before the offenses of its day.

Bans:
- A ban starts exactly when the unused points within one window, less unused course credit, reach the
  limit that applied on the day of the last of those offenses. It starts on the day of the conviction
  or the reversal that brought that about.
- A new driver's limit is never looser.
- When it starts, a ban uses all the points left in its window, and the course credit that lowered
  its total. Any other credit stays on the record.
- A ban's own lines always reach its limit. No point that it uses counts toward another ban, or is
  listed as live.
- A ban's months go by the number of earlier days, within `repeat_months`, on which a ban started.
  More such days never mean fewer months, but a ceiling may. No ban has fewer than a first one.
- Bans that start together never lengthen each other, and their months differ only by their ceilings.
  They have those of a first ban if the driver had none before.
- A ban ends on the first day on which its months have been served, counting its time off. It never
  ends before it starts.
- A license is valid exactly when it has been issued, and every ban has ended and been followed by a
  reinstatement or the first license. The day in "banned until" and "not reinstated since" is the
  first on which all of the driver's bans have ended.

Appeals and late decisions:
- A conviction, a dismissal or a reversal changes no part of the standing on a day before it. A ban
  that has started stays as it was until the driver's next reversal.
- On a reversal's day, the bans are recounted as NOTES.md says, oldest first. A ban is set aside, for
  good, exactly when what's left of its own lines falls short of its limit, as they are or with the
  course credit that's free at its turn. One that stands uses just what's left of its lines.
- As days go by, no ban gets more months, ends later, or has its start, its ceiling or its time off
  changed, and none appears on a past day. But an appeal can still cost the driver time, since the
  points that it frees may bring a new ban.
- A new ban that replaces others has no more months than the longest of them had just before it was
  set aside. That's its ceiling, and any other ban has none.
- A new ban that replaces others gets the largest of their days served, as NOTES.md defines those.
  Any other gets no time off. A ban that has been replaced gives nothing to one that starts on a later
  day.
- However many appeals there are, a ban's time off is never more than the number of earlier days on
  which the driver was banned, as things stood on each of those days.

Warnings, which take any ban or recount from today as already settled:
- "To ban" is at least 1. A ticket on a new occasion today, once convicted, brings a further ban
  exactly when it has that many points or more. "One ticket away" gives the lightest such ticket in
  the schedule, or "no" if there's none. Both leave pending cases out.
- The pending cases are just the offenses that have happened and haven't been convicted or dismissed.
  The closed cases are just those that have been dismissed or reversed.
- Pending cases warn "would ban" exactly when convicting them all as charged today would bring a
  further ban. Otherwise they warn "then one ticket away" exactly when the schedule's heaviest ticket,
  on a new occasion today, would then bring one.

Records:
- If the rows are accepted, each driver has just what the rows with that name say. Each offense is
  there once, with its date, its code's points, the dates of its decisions and any changed charge.
  Two offenses share an occasion exactly when their rows name the same one. Which spellings are the
  same is only tested.

### Only tested

- Which offenses a ban uses when several windows or days reach a limit, and which courses it takes its
  credit from. Each day's standing is compared with a model, on random histories that meet month ends
  and leap days, with and without appeals, retrials and freed course credit.
- That a new ban never brings back points that a course takes off, as counted with that day's
  convictions, on random histories with many courses. A late conviction may still move the credit onto
  an offense that the ban takes, so that an older offense counts in full again.
- That each line of points names only convictions that stand, on random histories with appeals.
- That the order of the rows changes nothing that's printed, and nor do offenses, courses and
  reinstatements that are dated after the report's day. These use random fleets.
- That good rows are accepted, and that spaces around a name, a ticket, a code or an occasion are
  ignored, on random fleets. What's said of bad rows is mostly tested by examples.
- That no row is swallowed by another, on random files with stray quotes and line breaks in any cell.
- Which occasions are the same or empty, on random fleets whose occasions have invisible characters,
  other spaces and other encodings of their accents.
- Reading JSON and CSV, and printing the reports. That includes the table's order and its count of
  licensed drivers, the order of closed cases and of bans set aside, the figure in "already used", and
  the note on a reinstatement during a ban. These use examples, and damaged records.

The policy's limits and lengths, and that an offense's decisions fit together and come in order, are
checked at run time.

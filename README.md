# Driving penalty points

This is a library, with a small command, for a fleet manager. It tells her which drivers are licensed
today and which are one ticket from a ban. She gives it the licensing authority's policy and her
drivers' records, and it prints their points, their bans and the days on which points expire.

Convictions often arrive months late and out of order. So points are counted by when the offenses
happened, and a ban starts on the day that it was decided.

## Running it

Build the command with `stet build`, which writes tmp/main. Then give it a policy and the records:

    $ tmp/main example/policy.json example/records.csv --on 2027-01-06
    Licensed on 2027-01-06: 3 of 5

    Driver  License                          Points  To ban  One ticket away  Pending       Next expiration
    Carla   banned until 2027-10-15               3       9  no               -             3 on 2029-08-21
    Dev     not reinstated since 2026-12-01       0      12  no               -             -
    Amara   licensed                             10       2  yes, 3+ points   -             6 on 2027-03-10
    Ben     licensed                              3       3  yes, 3+ points   1, would ban  3 on 2029-05-04
    Elif    licensed                              2      10  no               -             2 on 2028-02-14

Those who can't drive come first, and then those nearest to a ban.

- **Points** are the driver's live points, which are those that haven't expired, been used by a ban or
  been taken off by a course. They and the **next expiration** go by the longest counting window.
- **To ban** is how many more points would bring a ban today, in whichever window is tightest.
- **One ticket away** gives the lightest ticket in the schedule that would bring a ban today.
- **Pending** counts the offenses that haven't been convicted or dismissed. It adds "would ban" if
  convicting them all as charged today would bring one, or else "then one ticket away" if one more
  ticket after that would. The other columns and the order leave pending cases out.

Add `--driver` for one driver's statement:

    $ tmp/main example/policy.json example/records.csv --on 2027-01-06 --driver Carla
    Carla on 2027-01-06: banned until 2027-10-15
    Points to a ban: 9. One ticket away: no.

    Live points in 36 months: 3, limit 12
      2026-08-21  +3  C5 speeding
    Upcoming expirations
      2029-08-21  -3

    Banned from 2024-08-30 until 2025-02-28 (6 months)
    Points used in 36 months: 12, limit 12
      2023-10-05  +6  C1 phone
      2024-01-22  +6  C2 phone

    Banned from 2026-10-15 until 2027-10-15 (12 months)
    Points used in 36 months: 12, limit 12
      2025-06-12  +6  C3 phone
      2026-04-07  +6  C4 phone

A statement also lists any pending cases, any that were dismissed or reversed, and any bans that an
appeal has set aside.

Without `--on`, the day is today in the local time zone. Anything dated after it is ignored. The exit
code is 1 for a mistake in the policy or the records, or an unknown driver, 2 for a wrong option or a
file that can't be read, and 3 if output was lost.

## The policy

The policy is a JSON file, like example/policy.json. It applies to a driver's whole history, so
changing it changes past bans too.

| Name | Meaning |
|-|-|
| `schedule` | The points for each offense code. |
| `windows` | One or more counting windows, each with its `months`, its `limit` and a `new_driver_limit` that's no higher. Reaching any of them brings a ban. |
| `new_driver_months` | How long a driver is new for, from the first license. |
| `ban_months` | The length of a first ban, a second and so on. The last serves for all further bans. |
| `repeat_months` | How long after its start a ban makes the next one a repeat. Forever, if it's left out. |
| `course_points` | The most that one course takes off, which is called its credit. Nothing, if it's left out. |

## The records

The records are a CSV file, like example/records.csv, with the columns
`driver,event,date,ticket,code,occasion`. The rows may be in any order, so a late conviction just goes
at the end. One row that can't be right stops the whole report, and the message gives its line number.

| Event | Its date | Other cells |
|-|-|-|
| `licensed` | The first license. Each driver has one such row. | |
| `offense` | When it happened. | A `ticket` that names it, a `code` from the schedule, and perhaps an `occasion`. |
| `conviction` | When it was decided. | The offense's `ticket`, and a `code` from the schedule if the charge was changed. |
| `dismissal` | When the case was dropped. | The `ticket` of an offense that has no conviction. |
| `reversal` | When the appeal was won. | The `ticket` of an offense that was convicted by then. |
| `course` | When it was completed. | |
| `reinstatement` | When the license was given back after a ban. | |

Give offenses that were committed together, such as those of one traffic stop, the same date and the
same `occasion`. They then count only as the most serious. Offenses with no `occasion` count
separately, even on one day.

## Appeals

A reversal has the driver's bans recounted on its day. A ban that no longer reaches its limit is *set
aside*, and the points that this frees may bring a new ban that day. For a retrial, add an offense with
a new ticket, and give it and the old offense the same date and `occasion`.

A new ban *replaces* one that was set aside if they share an occasion, and all of its offenses happened
before the old one was set aside. It then has no more months than the longest ban that it replaces,
which is its *ceiling*. It also ends sooner by the days that were already served, which are its *time
off*:

    Banned from 2026-09-07 until 2026-12-06 (6 months, 91 days already served)

NOTES.md has the exact rules for both, and the other choices that were made where SPEC.md is silent.

## Warnings and limits

An appeal can still cost a driver time:
- Even a ban with nothing left to serve needs a reinstatement, on or after its end.
- Time off is in days, and months differ in length. So a few days may be left even if the old ban was
  served in full.
- If a recount shortens a ban, any days that were served beyond its new end come off no other ban.
- A ban that replaces nothing has no ceiling and no time off, so bans that start together may differ.
  That goes for a retrial with no shared occasion, and for a ban with an offense from the day of the
  appeal or later, even if a retrial follows.
- A replacement makes later bans repeats, like any other ban.

Course credit can move in ways that surprise:
- A recount can't give an earlier ban the credit that a later one holds, even if that later ban is set
  aside in the same recount. So the earlier ban may stand until the driver's next reversal, if there
  is one.
- A late conviction may move a course's credit onto an offense that a ban then takes, so that an older
  offense counts in full again.

Some slips in the records aren't caught:
- Occasions are compared without their invisible characters, with each run of spaces of any kind as
  one, and however their accents are encoded. One with nothing left is empty. But `Stop` and `stop` are
  two occasions. So are two with look-alike letters, such as a Latin and a Cyrillic A, or two with a
  space and with none. A zero-width space counts as none.
- Names, tickets and codes only lose the spaces around them. An invisible character, another kind of
  space inside one or an accent's encoding can still make two of them differ.
- `-` names an occasion, and so joins the offenses that have it. For none, leave the cell empty.
- A mistyped year may go unnoticed. An offense in 2062 is ignored until then.
- A file that's cut short may go unnoticed too.

No cell may hold a line break (LF or CR), even in the header or a column of your own. Otherwise two
ditto marks (`"`) would hide all the rows between them. So a note of several lines is refused too, at
the line on which its row begins, and has to be put on one. A CR outside quotes is refused as a bad
line ending.

A fleet of 50,000 ordinary drivers takes about 2 s. The time for one driver grows with the cube of the
offenses that no ban has used: it's about 10 ms for 100, and 2 s for 1,000.

## The library

The library is all of src/ but main.stet, and uses no files and no clock. Its main call is
`standing.assess`, which returns a `Standing` with all that a statement shows. Build the `Policy` and
each `history.Driver` yourself, or read them from text:

```stet
import time { Date }
import ./policy
import ./records
import ./standing

fn may_drive(policy_json: Str, records_csv: Str, today: Date) -> List<Text> {
  rules = policy.parse(policy_json)
  records.parse(rules, records_csv)
    .filter(driver => standing.assess(rules, driver, today).license is :valid)
    .map(driver => driver.name)
}
```

Take a ban's end from `ends()` and not from its `months`. Those are already within its `ceiling`, but
its time off is kept apart, in `already_served`.

A history that you build yourself is counted as given, repeats included. A course that's listed twice
gives its credit twice, and a ticket that's listed on two occasions counts twice, which may bring a
ban. Only `records.parse` refuses those.

## What's proved

The proofs hold for any policy and history on which the calculation finishes, but don't show that it
does. They begin with rows that have been split into cells, and end with a `Standing`. Below, a ban is
one that hasn't been set aside, and a conviction is one that hasn't been reversed.

**Points**
- An occasion never counts for more than its most serious conviction.
- A window's live points are those within it that no ban has used, less any courses.
- If nothing else happens, they fall just as the upcoming expirations say.
- A course never raises a count or takes it below zero.

**Bans**
- A ban follows exactly when the unused points within one window, less any unused credit, reach the
  limit that applied. A new driver's limit is never looser.
- It starts on the day of the conviction or the reversal that brought that about.
- The points that it uses always reach its limit, and never count toward another ban or show as live.
- Its months come from `ban_months`, up to any ceiling. No ban has fewer than a first one, and bans
  that start together never lengthen each other.
- It ends once those months have been served, counting any time off, and never before it starts.
- A driver is licensed exactly when the license has been issued, and every ban has ended and been
  followed by a reinstatement or the first license.

**Appeals and late decisions**
- A conviction, a dismissal or a reversal changes no answer for a day before it.
- A recount sets a ban aside exactly when what's left of it falls short of its limit, as it is or with
  the course credit that no other ban holds at its turn.
- A ban that has started never gets longer or moves its start, though an appeal may bring a new one.
- A ban that replaces others gets its ceiling and its time off from them, and no other ban gets either.
- A ban's time off is never more than the number of earlier days on which the driver was banned, as
  things stood on each of those days.

**The table's warnings,** which take any ban or recount from today as already settled
- A ticket on a new occasion today, once convicted, brings a ban exactly when it has as many points as
  "To ban", or more.
- "One ticket away" gives the lightest such ticket in the schedule, if there is one.
- No pending, dismissed or reversed case is missing from its list, and no other is on one.
- Pending cases warn "would ban" or "then one ticket away" exactly when that's true of them.

**Records**
- If the rows are accepted, each driver has just what the rows with that name say.

`stet prove --list-claims` prints the exact claims, some of which say more.

## What's only tested

- Reading the JSON and the CSV is only tested, on examples and on random and damaged files. That
  includes that good rows are accepted and bad ones refused, that no row is swallowed by another, and
  which labels are the same or empty.
- Printing the reports is only tested. That includes the order of the table and of each list, the count
  of licensed drivers, the tickets that are named beside points, the figure in "already used", and the
  note on a reinstatement during a ban.
- Which offenses a ban uses when several windows or days reach a limit, and which courses it takes its
  credit from, are compared with a slow model on random histories.
- That a new ban never brings back points that a course takes off, as counted with that day's
  convictions, is tested on random histories.
- That the order of the rows changes nothing that's printed is tested on random fleets. So is that
  offenses, courses and reinstatements after the report's day change nothing.

The policy's limits and lengths, and that an offense's decisions fit together and come in order, are
checked at run time.

## Finding your way in the code

| In src/ | What's there |
|-|-|
| records.stet, records/, policy.stet | These read the two files. |
| counting.stet | This adds up the points in one window. |
| bans.stet, bans/ | These replay a driver's decisions, day by day, to find the bans. |
| standing.stet, standing/, license.stet | These work out where a driver stands on one day. |
| report.stet, main.stet | These put that into words, and print it. |
| spec/ | These state a user's rules for the claims about records, bans and standings. |
| lemmas/ | These are the longer proofs, with the definitions that only they need. |
| end_to_end/ | These are cases for the whole command, by subject. |
| model.tests, worlds.tests, coverage.tests | These are the slow model, its random histories, and checks on what those reach. |

Run `stet prove --thorough` for the proofs, and `stet test --thorough --scripts` for the tests.

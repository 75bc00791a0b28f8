# Reviews

## 2027-01-07, of f8bdcec

**No bug found.** There are five gaps below for the owner to decide.

What I tried, with the built command unless it says otherwise:
- 48,000 statements for 16,000 random histories, against a model of NOTES.md written for this review.
  They had shuffled rows, up to three windows, month ends, courses, changed charges, appeals and
  retrials, and about 5,600 had time off. Every one matched, line for line.
- About 80 odd files and options: byte order marks, line ends, quotes, repeated headers, rows, columns
  and JSON names, control characters, the years 0 and 9999, the largest numbers, links and pipes. Each
  was read rightly or refused, apart from gaps 3 and 5. None panicked.
- 50,000 drivers with 10 tickets each took 1.3 s, and one driver with 9,000 tickets took 3.9 s.
- README.md's library example, from a test of my own.

### For the owner to decide

Each follows the rules as they're written, but could hurt someone. The policy is example/policy.json
with `"drink": 12` added, and the driver was first licensed on 2010-01-01. "Phone 2024-01-08/02-05"
gives the day of an offense and then of its conviction.

1. **Winning an appeal can ban a driver who had served everything.** Phone 2024-01-08/02-05 and phone
   2024-01-15/02-05 bring 6 months, and drink 2024-09-02/10-07 brings 12. He serves both, and is
   reinstated on 2024-08-05 and 2025-10-07. With phone 2025-11-03/12-01 he's still licensed. Reverse
   the first phone on 2026-03-02, and he's "banned until 2026-09-01 (12 months, 182 days already
   served)". The drink ban is cut to 6 months, and the other 6 that he served count for nothing. So he
   serves 24 months for two bans that total 18. Should days served beyond a shortened ban's end come
   off too? They're also lost if that ban is set aside a day after it was shortened: a retrial then
   gets 182 days off, where two reversals on one day give it 365.
2. **A ban can stand only because a reversed conviction had used up a course.** There's a course on
   2026-02-02, with phone 2026-01-12/02-09, drink 2026-03-02/04-06, phone 2026-01-19/09-07 and phone
   2026-03-16/09-07, and a reinstatement on 2026-10-06. Reverse the first phone on 2026-11-02. On
   2027-01-06 he's "banned until 2027-09-07" for the other two phones, and the course is nowhere on his
   statement. Without the first phone's rows he's licensed, with 10 points. Should a recount give
   freed credit to the bans that stand?
3. **Two ditto marks hide rows, with no warning.** This shows a licensed driver with no points and no
   pending case. The marks quote all that's between them, so the offense is part of the course's note.
   It's valid CSV, and happens in the `occasion` column too. Should a cell that holds a line break, and
   what looks like a row, be refused?

       driver,event,date,ticket,code,occasion,notes
       A,licensed,2010-01-01,,,,from HR
       A,course,2020-01-06,,,,"
       A,offense,2026-09-01,T1,drink,,"

4. **A retrial that's entered without an `occasion` is served twice.** Drink 2025-06-02/08-04 is served
   in full, and reversed on 2026-03-02. A new ticket for the same day and code is convicted on
   2026-09-07, and he's "banned until 2027-03-07", with nothing off. README.md says to give both rows
   one occasion, but that means going back to edit the old row. Should such a pair bring a warning?
5. **The slips that README.md warns of do change who may drive.** A banned driver shows as licensed if
   the file ends just before his conviction, if his offense and conviction are dated 2062, or if two
   separate offenses of one day both have the occasion `-`. `Stop` and `stop` ban one who should be
   licensed. The owner has accepted these already.

## 2027-01-07, of edbc573

**No bug found.** There are five more gaps for the owner to decide. The first matters most.

The review above compared statements with a model of the rules. This one used no model, and tried:
- The fleet's table, for 12,000 random histories under 200 policies. Each row agreed with the driver's
  statement, and the order and the count of licensed drivers were right.
- Acting on what each row says: adding each ticket in the schedule, convicting the pending cases, going
  to the next expiration, and reinstating on a ban's last day and the day after. All came out as shown.
- Changes that shouldn't matter: reversing a ticket with no points, a conviction reversed on its own
  day, a retrial convicted on the reversal's day, and dropping future rows. None changed the table.
- Over 100 odd files and options: spaces in the header, other encodings, dates with times and zones,
  names in other scripts or like options, and 11 time zones. None panicked or was misread, but see gap 9.
- Long careers. 10,000 drivers with 40 unused tickets and 40 courses each took 5 s. One driver took 7 s
  with 20,000 parking tickets, and 8 s with 2,000 unused tickets, which is the cube that README.md gives.
- Drivers built by hand for the library, with repeats, empty occasions and the largest points.

### For the owner to decide

The policy, the driver and the way of writing dates are as above, and reports are for 2027-01-06.

6. **Winning an appeal can double a first ban.** Five phones, on the 5th of each month from 2026-01 to
   2026-05, are all convicted on 2026-09-07. That brings two bans together, and he's "banned until
   2027-03-07". Reverse the first phone on 2026-10-05, and he's "banned until 2027-09-07". The new ban
   has "12 months, 28 days already served", since it's a repeat of the other ban from that hearing. With
   the first phone dismissed at the hearing, it's 2027-03-07 too. The rules ask for this, but it's the
   harm that the ticket set out to end. Should a replacement be a repeat of a ban that started with the
   one that it replaces?
7. **A ticket while a retrial is pending has the old ban served twice.** Phone 2025-01-06/03-03 and phone
   2025-02-03/03-03 bring 6 months, and he's reinstated on 2025-09-03. With phone 2026-06-01/09-07 he's
   licensed, with 6 points. Reverse the first phone on 2026-03-02, and convict its retrial, on the same
   occasion, on 2026-11-02. He has the same three convictions and 6 points, but is "banned until
   2027-03-07" with nothing off, so he serves 12 months for 18 points. The ticket gives no time off if an
   offense came after the reversal. Should a retrial's conviction give those days back?
8. **Points that a course took off can come back on the day of a ban.** The windows here are 12 months
   with a limit of 12, and 36 months with 18. There's speeding 2024-06-03/07-01, speeding
   2026-01-12/09-07, a course on 2026-02-02, and drink 2026-03-02/09-07. On 2026-09-06 he has 1 point:
   the first speeding, less the course. On 2026-09-07 a ban takes the other two offenses and the course,
   though they'd reach its limit without it, and the first speeding is worth 3 again. That follows the
   owner's rule that a ban uses the credit that lowered its count, but NOTES.md's rule 8 reads as if it
   couldn't happen. Which should give way?
9. **Labels that look the same can differ.** Two phones on one day ban a driver who should have 6 points,
   if their occasions are `A1 stop` with a plain and a no-break space, `Zürich` with its two Unicode
   spellings, or `stop` with and without a pasted direction mark (U+200E). Two cells that hold only that
   mark look empty, but join their offenses, and so hide a ban. Labels are taken as written, but unlike
   `Stop` and `stop`, these can't be seen. Should they be matched, or refused?
10. **The library counts repeats that the command refuses.** A `Driver` built by hand with one course
    listed twice gets its credit twice. One with the same 6-point ticket listed twice is banned.
    README.md invites callers to build their own, and doesn't warn of this. Should `Driver` refuse them?

## What the owner decided

Gaps 1, 2, 3, 6 and 9 have been mended, though days served beyond a shortened ban's end still count for
nothing. Gaps 4, 5, 7, 8 and 10 stay as they are. README.md gives the limits that are left.

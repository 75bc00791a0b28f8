#!/bin/sh
# Runs the built program, $PROGRAM, on the real clock, a full disk and a large fleet.
set -eu

cat > policy.json <<'END'
{
  "schedule": {"speeding": 3},
  "windows": [{"months": 36, "limit": 12, "new_driver_limit": 6}],
  "new_driver_months": 24,
  "ban_months": [6, 12, 24]
}
END
header=driver,event,date,ticket,code,occasion

# Today is the local date. These zones are 25 hours apart, so one of them differs from UTC.
echo "$header" > empty.csv
for zone in EAST-14 WEST+11; do
  before=$(TZ=$zone date +%F)
  TZ=$zone "$PROGRAM" policy.json empty.csv > out
  after=$(TZ=$zone date +%F)
  grep -qx -e "Licensed on $before: 0 of 0" -e "Licensed on $after: 0 of 0" out
done

# Neither a time zone that doesn't exist nor a full disk passes for a report.
status=0
TZ=No/Where "$PROGRAM" policy.json empty.csv > out 2> err || status=$?
test "$status" = 2
test ! -s out
grep -q 'No/Where' err

status=0
"$PROGRAM" policy.json empty.csv --on 2027-01-06 > /dev/full 2> err || status=$?
test "$status" = 3
grep -q 'output was lost' err

# 50,000 drivers have a ticket a month for up to 4 months, and the fourth brings a ban.
# One more driver has 2,000 tickets, and so 500 bans.
awk -v header="$header" 'BEGIN {
  print header
  for (driver = 0; driver < 50000; driver++) {
    printf "D%d,licensed,2000-01-01,,,\n", driver
    for (month = 1; month <= driver % 5; month++) {
      printf "D%d,conviction,2026-%02d-01,T%d,,\n", driver, 12 - month, month
      printf "D%d,offense,2026-%02d-01,T%d,speeding,\n", driver, month, month
    }
  }
  print "Worst,licensed,1970-01-01,,,"
  for (ticket = 0; ticket < 2000; ticket++) {
    day = sprintf("%d-%02d-%02d", 1980 + int(ticket / 48), 1 + int(ticket / 4) % 12, 1 + ticket % 4)
    printf "Worst,offense,%s,T%d,speeding,\nWorst,conviction,%s,T%d,,\n", day, ticket, day, ticket
  }
}' > fleet.csv
"$PROGRAM" policy.json fleet.csv --on 2027-01-06 > out
grep -qx 'Licensed on 2027-01-06: 40000 of 50001' out
test "$(grep -c 'banned until 2027-05-01' out)" = 10000
test "$(grep -c 'yes, 3+ points' out)" = 10000
grep -q '^Worst  *not reinstated since 2023-08-04 ' out

# Each of the 10,000 who are banned wins an appeal, and the worst driver wins 2,000, one at a time.
awk 'BEGIN {
  for (driver = 4; driver < 50000; driver += 5) printf "D%d,reversal,2027-01-06,T1,,\n", driver
  for (ticket = 0; ticket < 2000; ticket++) {
    day = sprintf("%d-%02d-%02d", 2021 + int(ticket / 336), 1 + int(ticket / 28) % 12, 1 + ticket % 28)
    printf "Worst,reversal,%s,T%d,,\n", day, ticket
  }
}' >> fleet.csv
"$PROGRAM" policy.json fleet.csv --on 2027-01-06 > out
grep -qx 'Licensed on 2027-01-06: 50001 of 50001' out
test "$(grep -c 'yes, 3+ points' out)" = 20000

# Two ditto marks would hide nearly all of that fleet.
sed -e '4s/$/"/' -e '$s/$/"/' fleet.csv > ditto.csv
status=0
"$PROGRAM" policy.json ditto.csv --on 2027-01-06 > out 2> err || status=$?
test "$status" = 1
test ! -s out
grep -q 'line 4: .*stray quote mark' err

# Each year, a course is used up by one ban, a second ban follows for want of it, and an appeal then
# frees it. So 200 bans stand, and 200 are set aside.
awk -v header="$header" 'BEGIN {
  print header
  print "Coached,licensed,1000-01-01,,,"
  for (year = 1800; year < 2000; year++) {
    printf "Coached,course,%d-02-01,,,\n", year
    split("01-01 03-01 01-02 03-02", happened)
    split("04-01 04-01 05-01 05-01", convicted)
    split("phone drink phone phone", code)
    for (n = 1; n <= 4; n++) {
      printf "Coached,offense,%d-%s,T%d.%d,%s,\n", year, happened[n], year, n, code[n]
      printf "Coached,conviction,%d-%s,T%d.%d,,\n", year, convicted[n], year, n
    }
    printf "Coached,reversal,%d-06-01,T%d.1,,\n", year, year
  }
}' > courses.csv
sed -e 's/"speeding": 3}/"phone": 6, "drink": 12}, "course_points": 2/' -e 's/"months": 36/"months": 6/' \
  policy.json > courses.json
"$PROGRAM" courses.json courses.csv --on 2027-01-06 --driver Coached > out
test "$(grep -c '^Banned from ....-04-01' out)" = 200
test "$(grep -c '^Banned from' out)" = 200
test "$(grep -c 'from ....-05-01, set aside on ....-06-01' out)" = 200

# One stop is convicted each month and reversed the next day, 2,000 times. Each ban replaces the one
# before, so their single days add up until there's nothing left to serve.
awk -v header="$header" 'BEGIN {
  print header
  print "Retried,licensed,1800-01-01,,,"
  for (trial = 0; trial <= 2000; trial++) {
    month = sprintf("%d-%02d", 1860 + int(trial / 12), 1 + trial % 12)
    printf "Retried,offense,1860-01-01,T%d,drink,stop\n", trial
    printf "Retried,conviction,%s-01,T%d,,\n", month, trial
    if (trial < 2000) printf "Retried,reversal,%s-02,T%d,,\n", month, trial
  }
}' > retrials.csv
sed 's/"speeding": 3/"drink": 12/' policy.json > drink.json
"$PROGRAM" drink.json retrials.csv --on 2027-01-06 --driver Retried > out
grep -qx 'Banned from 2026-09-01 until 2026-09-01 (6 months, 184 days already served)' out
test "$(grep -c 'set aside on' out)" = 2000

#!/bin/sh
# Follows README.md's monthly routine for a year, with 48 members and 40 seats. The same eight are
# the least keen every month, so without --past they'd never get a seat.
set -eu

: > past.txt
for month in $(seq 12); do
  echo "member,Book $month,Other book $month" > ballots.csv
  for member in $(seq 48); do
    if [ "$member" -le 40 ]; then marks=love,like; else marks=,maybe; fi
    echo "Member $member,$marks"
  done >> ballots.csv

  "$PROGRAM" ballots.csv --books 2 --min 2 --max 20 --past past.txt > report.txt
  cat report.txt >> past.txt
done

# Six groups of eight take turns. In months 7 and 8 everyone has missed one of the latest six, so
# ratings decide, and the least keen miss both. The last group's second turn then falls next year.
sed -n '/^Left out/,/^$/s/^  //p' past.txt | sort | uniq -c |
  awk '{ members[$1]++ } END { for (n in members) print n " missed by " members[n] }' |
  sort > spread
diff - spread <<END
1 missed by 8
2 missed by 32
3 missed by 8
END

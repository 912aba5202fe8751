#!/bin/sh
# Checks the built program's exit codes, and that it can reach real files and pipes.
set -eu

expect_exit() {
  expected=$1
  shift
  code=0
  "$PROGRAM" "$@" > out 2> err || code=$?
  [ "$code" = "$expected" ] || { echo "$*: exit code $code, not $expected: $(cat err)"; exit 1; }
}

expect_exit 0 init --threshold 70 new/store
printf 'id,text\na,No new road\n' > first.csv
expect_exit 0 add new/store first.csv
printf 'id,text\nb,"No new road, ever"\n' | expect_exit 0 add new/store -

expect_exit 1 pairs new/store
expect_exit 0 join new/store
expect_exit 0 pairs new/store
printf 'earlier,later,shared,combined,percent\na,b,3,4,75\n' | diff - out

expect_exit 0 reindex new/store --threshold 76
expect_exit 0 join new/store
grep -qx '2 joined, 0 waiting, 0 pairs' out

rm new/store/pairs-2.log
expect_exit 1 status new/store
expect_exit 0 init merged
"$PROGRAM" responses --exact new/store | expect_exit 0 add merged -
grep -qx '2 added, 0 already stored, 2 in all' out
expect_exit 0 reindex new/store
expect_exit 0 join new/store

printf 'No new road.\n' > letter.txt
expect_exit 0 add-letter new/store Road letter.txt
expect_exit 0 passages new/store
printf 'id,campaign,percent,own_words,own_text\na,Road,100,0,\nb,Road,100,4,"No new road, ever"\n' |
  diff - out
expect_exit 0 remove-letter new/store Road
expect_exit 1 remove-letter new/store Road

mkdir linked
ln new/store/* linked
printf 'id,text\nc,Build it\n' > second.csv
expect_exit 1 add new/store second.csv
expect_exit 1 add linked second.csv
grep -q 'make a real copy' err
rm -r linked
expect_exit 0 add new/store second.csv

expect_exit 1 add new/store missing.csv
expect_exit 2 join new/store --batch-size 0

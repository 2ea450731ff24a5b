#!/bin/sh
# Runs the built program on the calendars in examples/, and with links and pipes.
set -e
. "$(dirname "$0")/helpers.sh"
cp "$(dirname "$0")"/../examples/*.ics .

expect_exit 1 school.ics exam-board.ics --out families.ics --report conflicts.txt
diff - conflicts.txt <<'END'
1 conflict to settle.

1. Copies of "Candidates' briefing" (UID briefing@exams.example) differ, but have the same revision number, 2.
   Published: school.ics:27
   Not published: exam-board.ics:19
     only in school.ics:27: LOCATION:Hall
     only in exam-board.ics:19: LOCATION:Gym
   To settle it, have the right copy sent again with a higher revision number.

Notes, which need no action:
- More than one time zone is called CST. The one at exam-board.ics:4 is published as CST-B.
END

tr -d '\r' < families.ics | grep -E '^(UID|RECURRENCE-ID|TZID|DTSTART;|TRIGGER|LOCATION)' > outline
diff - outline <<'END'
TZID:CST
TZID:CST-B
UID:prep@school.example
DTSTART;TZID=CST:20270301T160000
TRIGGER:-PT30M
UID:prep@school.example
RECURRENCE-ID:20270315T080000Z
UID:briefing@exams.example
LOCATION:Hall
UID:oral@exams.example
DTSTART;TZID=CST-B:20270503T200000
END

# Every line is short and ends with CR LF, and the folded description reads back.
LC_ALL=C awk 'length > 76 || !/\r$/ { exit 1 }' families.ics
tr -d '\r' < families.ics | awk '{ printf "%s", sub(/^ /, "") ? $0 : "\n" $0 }' > unfolded
grep -qxF "$(grep 'Bring a calculator' school.ics)" unfolded

# The merged calendar merges to itself, here through a pipe and to standard output.
cat families.ics | expect_exit 0 /dev/stdin --out /dev/stdout --report again.txt
cmp families.ics stdout

# A line that's pasted from the report settles the tie, until one of the copies is edited.
: > decisions.txt
settle="school.ics exam-board.ics --decisions decisions.txt --out families.ics --report conflicts.txt"
expect_exit 1 $settle
grep 'choose | exam-board.ics' conflicts.txt >> decisions.txt
expect_exit 0 $settle
grep -qx -- '- decisions.txt:1: chose exam-board.ics:19 over school.ics:27' conflicts.txt
grep -q '^LOCATION:Gym' families.ics
sed 's/LOCATION:Hall/LOCATION:Library/' school.ics > edited && mv edited school.ics
expect_exit 1 $settle
grep -qx -- '- decisions.txt:1: unused, changed since' conflicts.txt

# A link doesn't hide that an output is an input.
cp school.ics original
ln -s school.ics link.ics
expect_exit 2 school.ics --out link.ics --report conflicts.txt
cmp school.ics original

# Nor does a link or another spelling hide that the outputs are one new file.
ln -s new to-new
ln -s new also-to-new
for report in ./new "$PWD/new" to-new also-to-new; do
  for out in new to-new; do
    expect_exit 2 school.ics --out "$out" --report "$report"
    [ ! -e new ] || { echo "--out $out --report $report left a file"; exit 1; }
  done
done

expect_exit 3 school.ics --out missing/families.ics --report conflicts.txt

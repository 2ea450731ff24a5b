#!/bin/sh
# Runs the built program on far more than a school has, with decisions and --public-only too:
# - 110,000 entries, with 5,000 zones of one name, 5,000 tied copies and a line of 6 MB
# - a series with 60,000 changes, of which 30,000 don't fit it
# - a series with 30,000 private changes, and 30,000 cancellations whose zone's name clashes
set -e
. "$(dirname "$0")/helpers.sh"

outputs="--out all.ics --report report.txt"

# Expects $1 lines of the file $3 to match the pattern $2.
expect_count() {
  found=$(grep -c "$2" "$3" || true)
  [ "$found" = "$1" ] || { echo "$3 has $found lines that match $2, and not $1"; exit 1; }
}

# These awk functions give the choir's nth day, in months of 28 days, and print a copy of it.
choir='
function day(n) { return sprintf("%04d%02d%02d", 2027 + int(n / 336), 1 + int(n / 28) % 12, 1 + n % 28) }
function event(lines) { print "BEGIN:VEVENT\nUID:choir\n" lines "\nEND:VEVENT" }
'

# A department's 10,000 series, each with four changes, all in revision $1.
department() {
  awk -v revision="$1" 'BEGIN {
    print "BEGIN:VCALENDAR\nBEGIN:VTIMEZONE\nTZID:London"
    print "BEGIN:STANDARD\nDTSTART:16010101T020000\nTZOFFSETFROM:+0100\nTZOFFSETTO:+0000"
    print "RRULE:FREQ=YEARLY;BYDAY=-1SU;BYMONTH=10\nEND:STANDARD"
    print "BEGIN:DAYLIGHT\nDTSTART:16010101T010000\nTZOFFSETFROM:+0000\nTZOFFSETTO:+0100"
    print "RRULE:FREQ=YEARLY;BYDAY=-1SU;BYMONTH=3\nEND:DAYLIGHT\nEND:VTIMEZONE"
    for (n = 0; n < 10000; n++) {
      head = "BEGIN:VEVENT\nUID:lesson-" n "\nSEQUENCE:" revision
      tail = "BEGIN:VALARM\nTRIGGER:-PT5M\nEND:VALARM\nEND:VEVENT"
      print head "\nDTSTART;TZID=London:20270303T090000\nRRULE:FREQ=WEEKLY;COUNT=40\n" tail
      for (day = 10; day <= 31; day += 7) {
        print head "\nRECURRENCE-ID;TZID=London:202703" day "T090000\n" tail
      }
    }
    print "END:VCALENDAR"
  }'
}

department 1 > old.ics
department 2 > new.ics
awk 'BEGIN {
  for (n = 0; n < 5000; n++) {
    print "BEGIN:VCALENDAR\nBEGIN:VTIMEZONE\nTZID:CST\nBEGIN:STANDARD"
    print "DTSTART:" 2000 + n "0101T000000\nTZOFFSETFROM:+0800\nTZOFFSETTO:+0800"
    print "END:STANDARD\nEND:VTIMEZONE"
    print "BEGIN:VEVENT\nUID:exam-" n "\nDTSTART;TZID=CST:20270301T090000\nEND:VEVENT"
    print "BEGIN:VEVENT\nUID:tied\nLOCATION:Room " n "\nEND:VEVENT\nEND:VCALENDAR"
  }
  printf "BEGIN:VCALENDAR\nBEGIN:VEVENT\nUID:long\nDESCRIPTION:"
  for (n = 0; n < 1000000; n++) printf "試験"
  print "\nEND:VEVENT\nEND:VCALENDAR"
}' > odd.ics

start=$(date +%s)
expect_exit 1 old.ics new.ics odd.ics $outputs
echo "the merge took $(( $(date +%s) - start )) s"

[ "$(head -n 1 report.txt)" = "1 conflict to settle." ]
expect_count 4999 'Not published' report.txt
expect_count 55002 '^BEGIN:VEVENT' all.ics
expect_count 50000 '^SEQUENCE:2' all.ics
[ "$(grep '^TZID:' all.ics | sort -u | wc -l)" -eq 5001 ]

# The report offers each of the tied copies. One file has them all, so only its first can be named.
: > d.txt
expect_exit 1 old.ics new.ics odd.ics --decisions d.txt --out same.ics --report report.txt
cmp all.ics same.ics
expect_count 4999 'No line in the decisions file' report.txt
grep '^ *choose |' report.txt > d.txt
expect_exit 0 odd.ics --decisions d.txt --out same.ics --report report.txt

# One series has 30,000 days cancelled by bare notices, and 30,000 more changed in an old export.
# Half of those come after a cancellation of all the rest.
awk "$choir"'
BEGIN {
  series = "DTSTART:" day(0) "T090000Z\nRRULE:FREQ=DAILY\nSUMMARY:Choir"
  print "BEGIN:VCALENDAR"
  event(series)
  for (n = 0; n < 60000; n++) {
    event("RECURRENCE-ID:" day(n) "T090000Z\nDTSTART:" day(n) "T090000Z\nSUMMARY:Chapel")
  }
  print "END:VCALENDAR\nBEGIN:VCALENDAR"
  event("SEQUENCE:1\n" series)
  print "END:VCALENDAR\nBEGIN:VCALENDAR\nMETHOD:CANCEL"
  for (n = 0; n < 60000; n += 2) {
    event("SEQUENCE:1\nRECURRENCE-ID" (n == 30000 ? ";RANGE=THISANDFUTURE:" : ":") day(n) "T090000Z")
  }
  print "END:VCALENDAR"
}' > choir.ics

expect_exit 1 choir.ics $outputs
[ "$(head -n 1 report.txt)" = "30,000 conflicts to settle." ]
expect_count 15000 'Published series' report.txt
expect_count 15000 'Published cancellation' report.txt
expect_count 60001 '^DTSTART' all.ics
expect_count 60000 '^SUMMARY:Chapel' all.ics

# All those conflicts are settled, by pasting 30,000 lines.
: > d.txt
expect_exit 1 choir.ics --decisions d.txt $outputs
grep '^ *withdraw |' report.txt > d.txt
expect_exit 0 choir.ics --decisions d.txt $outputs
expect_count 30000 ': withdrew choir.ics:' report.txt
expect_count 30001 '^DTSTART' all.ics

# Half of the lessons are made private, and so is the last of the 5,000 tied copies.
awk '{ print } /^UID:lesson-.*[02468]$/ || /^LOCATION:Room 4999$/ { print "CLASS:PRIVATE" }' \
  new.ics odd.ics > private.ics
expect_exit 1 old.ics private.ics --public-only $outputs
expect_count 25001 "is left out: it's private.$" report.txt
expect_count 30001 '^BEGIN:VEVENT' all.ics
expect_count 0 '^UID:lesson-.*[02468].$' all.ics

# The choir's old export is private, so families only learn which days are cancelled.
awk '{ print } /^SUMMARY:Choir$/ && !seen++ { print "CLASS:PRIVATE" }' choir.ics > private.ics
expect_exit 1 private.ics --public-only $outputs
expect_count 30000 "is left out: it's private.$" report.txt
expect_count 30000 'Only its cancellation is published' report.txt
expect_count 30001 '^DTSTART' all.ics
expect_count 0 Chapel all.ics

# The choir is public, and 30,000 of its days are changed in private. Another 30,000 are cancelled
# by notices that have no CLASS, and that define its zone in another way.
awk "$choir"'
function begin_calendar(offset) {
  print "BEGIN:VCALENDAR\nBEGIN:VTIMEZONE\nTZID:CST\nBEGIN:STANDARD\nDTSTART:19700101T000000"
  print "TZOFFSETFROM:" offset "\nTZOFFSETTO:" offset "\nEND:STANDARD\nEND:VTIMEZONE"
}
BEGIN {
  begin_calendar("+0800")
  event("DTSTART;TZID=CST:" day(0) "T190000\nRRULE:FREQ=DAILY\nSUMMARY:Choir")
  for (n = 0; n < 60000; n += 2) event("RECURRENCE-ID;TZID=CST:" day(n) "T190000\nCLASS:PRIVATE")
  print "END:VCALENDAR"
  begin_calendar("-0600")
  for (n = 1; n < 60000; n += 2) {
    event("RECURRENCE-ID;TZID=CST:" day(n) "T050000\nSTATUS:CANCELLED\nSUMMARY:Clinic")
  }
  print "END:VCALENDAR"
}' > moved.ics

: > d.txt
moved="moved.ics --public-only --decisions d.txt $outputs"
expect_exit 1 $moved
[ "$(head -n 1 report.txt)" = "30,000 conflicts to settle." ]
grep '^ *accept |' report.txt > d.txt
expect_exit 0 $moved
expect_count 30000 '^RECURRENCE-ID;TZID=CST-B:.*T050000' all.ics
expect_count 0 Clinic all.ics

#!/bin/sh
# Runs the built program on far more than a school has: 100,000 entries, 5,000 zones of one name,
# 5,000 tied copies of one event and a line of 6 MB.
set -e

# A department's 10,000 series, each with four changes, all in revision $1.
department() {
  awk -v revision="$1" 'BEGIN {
    print "BEGIN:VCALENDAR\nBEGIN:VTIMEZONE\nTZID:London"
    print "BEGIN:STANDARD\nDTSTART:16010101T020000\nTZOFFSETFROM:+0100\nTZOFFSETTO:+0000"
    print "RRULE:FREQ=YEARLY;BYDAY=-1SU;BYMONTH=10\nEND:STANDARD"
    print "BEGIN:DAYLIGHT\nDTSTART:16010101T010000\nTZOFFSETFROM:+0000\nTZOFFSETTO:+0100"
    print "RRULE:FREQ=YEARLY;BYDAY=-1SU;BYMONTH=3\nEND:DAYLIGHT\nEND:VTIMEZONE"
    for (n = 0; n < 10000; n++) {
      head = "BEGIN:VEVENT\nUID:lesson-" n "\nSEQUENCE:" revision
      tail = "BEGIN:VALARM\nTRIGGER:-PT5M\nEND:VALARM\nEND:VEVENT"
      print head "\nDTSTART;TZID=London:20270303T090000\nRRULE:FREQ=WEEKLY;COUNT=40\n" tail
      for (day = 10; day <= 31; day += 7) {
        print head "\nRECURRENCE-ID;TZID=London:202703" day "T090000\n" tail
      }
    }
    print "END:VCALENDAR"
  }'
}

department 1 > old.ics
department 2 > new.ics
awk 'BEGIN {
  for (n = 0; n < 5000; n++) {
    print "BEGIN:VCALENDAR\nBEGIN:VTIMEZONE\nTZID:CST\nBEGIN:STANDARD"
    print "DTSTART:" 2000 + n "0101T000000\nTZOFFSETFROM:+0800\nTZOFFSETTO:+0800"
    print "END:STANDARD\nEND:VTIMEZONE"
    print "BEGIN:VEVENT\nUID:exam-" n "\nDTSTART;TZID=CST:20270301T090000\nEND:VEVENT"
    print "BEGIN:VEVENT\nUID:tied\nLOCATION:Room " n "\nEND:VEVENT\nEND:VCALENDAR"
  }
  printf "BEGIN:VCALENDAR\nBEGIN:VEVENT\nUID:long\nDESCRIPTION:"
  for (n = 0; n < 1000000; n++) printf "試験"
  print "\nEND:VEVENT\nEND:VCALENDAR"
}' > odd.ics

start=$(date +%s)
code=0
"$PROGRAM" old.ics new.ics odd.ics --out all.ics --report report.txt || code=$?
echo "the merge took $(( $(date +%s) - start )) s"

[ "$code" = 1 ]
[ "$(head -n 1 report.txt)" = "1 conflict to settle." ]
[ "$(grep -c 'Not published' report.txt)" = 4999 ]
[ "$(grep -c '^BEGIN:VEVENT' all.ics)" = 55002 ]
[ "$(grep -c '^SEQUENCE:2' all.ics)" = 50000 ]
[ "$(grep '^TZID:' all.ics | sort -u | wc -l)" -eq 5001 ]

# The report offers each of the tied copies. One file has them all, so only its first can be named.
: > d.txt
code=0
"$PROGRAM" old.ics new.ics odd.ics --decisions d.txt --out same.ics --report report.txt || code=$?
[ "$code" = 1 ]
cmp all.ics same.ics
[ "$(grep -c 'No line in the decisions file' report.txt)" = 4999 ]
grep '^ *choose |' report.txt > d.txt
"$PROGRAM" odd.ics --decisions d.txt --out same.ics --report report.txt

# One series has 30,000 days cancelled by bare notices, and 30,000 more changed in an old export.
# Half of those come after a cancellation of all the rest.
awk 'function day(n) { return sprintf("%04d%02d%02dT090000Z", 2027 + int(n / 336), 1 + int(n / 28) % 12, 1 + n % 28) }
function event(lines) { print "BEGIN:VEVENT\nUID:choir\n" lines "\nEND:VEVENT" }
BEGIN {
  series = "DTSTART:" day(0) "\nRRULE:FREQ=DAILY\nSUMMARY:Choir"
  print "BEGIN:VCALENDAR"
  event(series)
  for (n = 0; n < 60000; n++) event("RECURRENCE-ID:" day(n) "\nDTSTART:" day(n) "\nSUMMARY:Chapel")
  print "END:VCALENDAR\nBEGIN:VCALENDAR"
  event("SEQUENCE:1\n" series)
  print "END:VCALENDAR\nBEGIN:VCALENDAR\nMETHOD:CANCEL"
  for (n = 0; n < 60000; n += 2) {
    event("SEQUENCE:1\nRECURRENCE-ID" (n == 30000 ? ";RANGE=THISANDFUTURE:" : ":") day(n))
  }
  print "END:VCALENDAR"
}' > choir.ics

code=0
"$PROGRAM" choir.ics --out all.ics --report report.txt || code=$?
[ "$code" = 1 ]
[ "$(head -n 1 report.txt)" = "30,000 conflicts to settle." ]
[ "$(grep -c 'Published series' report.txt)" = 15000 ]
[ "$(grep -c 'Published cancellation' report.txt)" = 15000 ]
[ "$(grep -c '^DTSTART' all.ics)" = 60001 ]
[ "$(grep -c '^SUMMARY:Chapel' all.ics)" = 60000 ]

# All those conflicts are settled, by pasting 30,000 lines.
: > d.txt
"$PROGRAM" choir.ics --decisions d.txt --out all.ics --report report.txt || true
grep '^ *withdraw |' report.txt > d.txt
"$PROGRAM" choir.ics --decisions d.txt --out all.ics --report report.txt
[ "$(grep -c ': withdrew choir.ics:' report.txt)" = 30000 ]
[ "$(grep -c '^DTSTART' all.ics)" = 30001 ]

# Half of the lessons are made private, and so is the last of the 5,000 tied copies.
awk '{ print } /^UID:lesson-.*[02468]$/ || /^LOCATION:Room 4999$/ { print "CLASS:PRIVATE" }' \
  new.ics odd.ics > private.ics
code=0
"$PROGRAM" old.ics private.ics --public-only --out all.ics --report report.txt || code=$?
[ "$code" = 1 ]
[ "$(grep -c "is left out: it's private.$" report.txt)" = 25001 ]
[ "$(grep -c '^BEGIN:VEVENT' all.ics)" = 30001 ]
[ "$(grep -c '^UID:lesson-.*[02468].$' all.ics)" = 0 ]

# The choir's old export is private, so families only learn which days are cancelled.
awk '{ print } /^SUMMARY:Choir$/ && !seen++ { print "CLASS:PRIVATE" }' choir.ics > private.ics
code=0
"$PROGRAM" private.ics --public-only --out all.ics --report report.txt || code=$?
[ "$code" = 1 ]
[ "$(grep -c "is left out: it's private.$" report.txt)" = 30000 ]
[ "$(grep -c 'Only its cancellation is published' report.txt)" = 30000 ]
[ "$(grep -c '^DTSTART' all.ics)" = 30001 ]
[ "$(grep -c Chapel all.ics)" = 0 ]

# The choir is public, and 30,000 of its days are changed in private. Another 30,000 are cancelled
# by notices that have no CLASS, and that define its zone in another way.
awk 'function day(n) { return sprintf("%04d%02d%02dT", 2027 + int(n / 336), 1 + int(n / 28) % 12, 1 + n % 28) }
function event(lines) { print "BEGIN:VEVENT\nUID:choir\n" lines "\nEND:VEVENT" }
function begin_calendar(offset) {
  print "BEGIN:VCALENDAR\nBEGIN:VTIMEZONE\nTZID:CST\nBEGIN:STANDARD\nDTSTART:19700101T000000"
  print "TZOFFSETFROM:" offset "\nTZOFFSETTO:" offset "\nEND:STANDARD\nEND:VTIMEZONE"
}
BEGIN {
  begin_calendar("+0800")
  event("DTSTART;TZID=CST:" day(0) "190000\nRRULE:FREQ=DAILY\nSUMMARY:Choir")
  for (n = 0; n < 60000; n += 2) event("RECURRENCE-ID;TZID=CST:" day(n) "190000\nCLASS:PRIVATE")
  print "END:VCALENDAR"
  begin_calendar("-0600")
  for (n = 1; n < 60000; n += 2) {
    event("RECURRENCE-ID;TZID=CST:" day(n) "050000\nSTATUS:CANCELLED\nSUMMARY:Clinic")
  }
  print "END:VCALENDAR"
}' > moved.ics

: > d.txt
moved="moved.ics --public-only --decisions d.txt --out all.ics --report report.txt"
"$PROGRAM" $moved || true
[ "$(head -n 1 report.txt)" = "30,000 conflicts to settle." ]
grep '^ *accept |' report.txt > d.txt
"$PROGRAM" $moved
[ "$(grep -c '^RECURRENCE-ID;TZID=CST-B:.*T050000' all.ics)" = 30000 ]
[ "$(grep -c Clinic all.ics)" = 0 ]

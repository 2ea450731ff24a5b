# Reviews

## 2027-01-07, at 17473b4
Four bugs, all with `--public-only`. The first three send a private event's title, place and people
to families. None breaks a proved claim, since the copy that gets out has no CLASS line.

**Tried,** with the built program: private copies against ties, decisions, cancellations, "this and
future" changes and missing zones; outputs through links and pipes; a file cut short; merging the
output again; 6,000 damaged files with extreme dates and rules; a 6 MB line of Japanese and emoji;
20,000 tied copies; 20,000 changes to one series; and 3,000 calendars in one file. Nothing panicked.
The slowest run took 12 seconds, for 10,000 changes in a zone with 36 parts to its history (1 second
in a zone with two).

Below, each bullet is a VEVENT, with ` | ` between its lines, and each file is one VCALENDAR. The
command is `calmerge FILES --public-only --out o.ics --report r.txt`, with the files in the order
given. SECRET stands for these three lines:

    SUMMARY:Safeguarding: Tom Lee | LOCATION:Room 4 | ATTENDEE:mailto:mrs.lee@example.org

### Bug 1. Cancelling one week of a private "this and future" change publishes its details
a.ics:
- `UID:club | DTSTART:20270503T080000Z | RRULE:FREQ=WEEKLY | SUMMARY:Drop-in`
- `UID:club | SEQUENCE:1 | RECURRENCE-ID;RANGE=THISANDFUTURE:20270510T080000Z | DTSTART:20270510T080000Z | CLASS:PRIVATE | SECRET`

b.ics, with METHOD:CANCEL:
- `UID:club | SEQUENCE:2 | RECURRENCE-ID:20270517T080000Z | DTSTART:20270517T080000Z | STATUS:CANCELLED | SECRET`

**Right answer:** the 17 May cancellation goes out without SECRET, and gets a note. Every week from
10 May on is private. Rule 10 says that families never get its details, and README.md says that this
"includes a notice that cancels a private event and has no CLASS". A notice for 10 May is stripped.

**It did:** published the notice whole, with all of SECRET, and exited 0. The report says "No
conflicts to settle", and its only note says that "Safeguarding: Tom Lee" is left out.

### Bug 2. A private series' cancellation notice is published whole once a public copy wins
a.ics:
- `UID:club | DTSTART:20270503T080000Z | RRULE:FREQ=WEEKLY | CLASS:PRIVATE | SECRET`

b.ics, with METHOD:CANCEL:
- `UID:club | SEQUENCE:1 | RECURRENCE-ID:20270510T080000Z | DTSTART:20270510T080000Z | STATUS:CANCELLED | SECRET`

c.ics, the series sent again with the child's details taken out:
- `UID:club | SEQUENCE:2 | DTSTART:20270503T080000Z | RRULE:FREQ=WEEKLY | SUMMARY:Drop-in`

**Right answer:** the series as "Drop-in", and the 10 May cancellation without SECRET, by rule 10 and
the same sentence of README.md. The notice is older than the public copy, and only repeats the
private one. It's left out if c.ics isn't given, and the same entry is stripped if it's in a.ics.

**It did:** published the notice whole, with all of SECRET, and exited 0, with no conflict and no
note. It does the same if c.ics has no SEQUENCE, and the office settles the tie with
`choose | c.ics | 0 | - | * | club`.

### Bug 3. A notice that can't be matched with its private occurrence is published whole
a.ics, with no VTIMEZONE:
- `UID:club | DTSTART;TZID=Europe/London:20270503T090000 | RRULE:FREQ=WEEKLY | SUMMARY:Drop-in`
- `UID:club | SEQUENCE:1 | RECURRENCE-ID;TZID=Europe/London:20270510T090000 | DTSTART;TZID=Europe/London:20270510T090000 | CLASS:PRIVATE | SECRET`

b.ics, with METHOD:CANCEL, for the same moment in UTC:
- `UID:club | SEQUENCE:2 | RECURRENCE-ID:20270510T080000Z | DTSTART:20270510T080000Z | STATUS:CANCELLED | SECRET`

**Right answer:** no SECRET in the calendar, by rule 10, as happens when a.ics defines the zone. The
program knows that it can't tell which occurrence is meant, and that one of them is private.

**It did:** published the notice whole, with all of SECRET. It exits 1, but the calendar is written,
and the conflicts are about the zone and don't say that anything private may have got out. SECRET
also gets out, with exit code 1, if:
- a.ics defines the zone, and the notice has `RECURRENCE-ID;VALUE=DATE:20270510`.
- a.ics has only the private occurrence, and the notice has no RECURRENCE-ID, so it cancels them all.
- b.ics is an older export of that occurrence, in UTC, with no METHOD, SEQUENCE or STATUS. README.md
  says that "an older public copy is never published instead".

### Bug 4 (minor). A zone that only a private series uses still makes a conflict
a.ics, with no VTIMEZONE:
- `UID:x | DTSTART;TZID=Asia/Tokyo:20270503T090000 | RRULE:FREQ=WEEKLY | CLASS:PRIVATE`
- `UID:x | RECURRENCE-ID:20270510T000000Z | DTSTART:20270510T010000Z | CLASS:PRIVATE`

**Right answer:** two notes, no conflict and exit code 0. README.md says that a private event's
conflicts are reported "apart from those over its time zones", and the ticket that such a zone
"isn't reported as undefined".

**It did:** wrote a calendar with just its header, but exited 1, with the conflict "a time zone
that's missing or can't be followed hides which occurrence it replaces".

### For the owner to decide
These follow the ticket or NOTES.md, but could hurt someone. Each was seen, with `--public-only`.
- **A private change can undo a public cancellation.** If 10 May is cancelled at revision 1, and
  revision 2 moves it to 11 May as private, families see 10 May going ahead again. The exit code is
  0, and the note doesn't say what they'll see.
- **A notice with no CLASS is published whole if its private event isn't among the inputs,** as when
  the department's new export no longer has it. Nothing is reported.
- **A change with no CLASS is published whole inside a private "this and future" change.** It's bug 1
  with a moved week in place of a cancelled one.
- **A `choose` with `*` keeps an event public after a department marks its tied copy as private.**
  The report has only the decision's line, and doesn't mention privacy.
- **A private event that was never public still has its UID and start published** if a notice with no
  CLASS cancels it. If its zone is undefined, that's then a conflict. The ticket says that if
  everything is private, the calendar has just its header.
- **A to-do with no DTSTART that was once private loses its title when it's cancelled,** and is
  called private in the report, even if its two newest copies say CLASS:PUBLIC.

## 2027-01-07, second review, at ba039d7
Two more bugs, which share their input. Both need a series with a rule that the program doesn't
follow. The code hasn't changed since the review above, so its four bugs are still open.

**Tried,** with the built program, mostly without `--public-only`. Nothing failed in these:
- 68,798 changes to 4,772 generated series in 16 real time zones, half of them under clashing names,
  against Python's dateutil and zoneinfo.
- 1,500 generated sets of files, each settled by pasting the offered lines, and then exported again,
  edited and reordered. Reordering reopened a conflict in 23, as it can when another copy wins.
- 5,000 folded lines of emoji, accents, byte-order marks and text that looks like iCalendar.
- Odd command lines, outputs that can't be saved, file permissions, and two runs at once.
- 365 exports of 1,000 events, 10,000 zones with one name, 20,000 decisions, 20,000 "this and future"
  changes, and 50,000 attendees or excluded dates. None took over 3 seconds. A changed series with
  COUNT=2147483647 takes about 0.1 seconds, so it would take hundreds of those to matter.

The notation and SECRET are as above, but `--public-only` is given only where it's named. In both
bugs, a.ics defines CST as +0800, and b.ics defines it as -0600 and has METHOD:CANCEL. So 19:00 on
10 May in b.ics is 09:00 on 11 May in a.ics.

### Bug 5. A private sitting's details are published with exit code 0, though every zone is defined
With `--public-only`. a.ics:
- `UID:oral | DTSTART;TZID=CST:20270503T090000 | RRULE:FREQ=DAILY;BYHOUR=9,14 | SUMMARY:Oral exam`
- `UID:oral | RECURRENCE-ID;TZID=CST:20270511T090000 | DTSTART;TZID=CST:20270511T090000 | CLASS:PRIVATE | SECRET`

b.ics:
- `UID:oral | SEQUENCE:1 | RECURRENCE-ID;TZID=CST:20270510T190000 | STATUS:CANCELLED | SECRET`

**Right answer:** the cancellation without SECRET, by rule 10. That's what happens if b.ics calls its
zone Central, or if the rule is just FREQ=DAILY.

**It did:** published the notice whole, with all of SECRET, and exited 0 with "No conflicts to
settle". The notes, "which need no action", say that one "Safeguarding: Tom Lee" is published
unchecked, and that another is left out. It does the same with no clash, if the notice has
`RECURRENCE-ID;VALUE=DATE:20270511`. This is like bug 3, but there the exit code was 1.

### Bug 6. A cancellation moves by 14 hours because another zone has the same name
a.ics:
- `UID:oral | DTSTART;TZID=CST:20270503T090000 | RRULE:FREQ=DAILY;BYHOUR=9,14 | SUMMARY:Oral exam`

b.ics:
- `UID:oral | SEQUENCE:1 | RECURRENCE-ID;TZID=CST:20270510T190000 | STATUS:CANCELLED`

**Right answer:** the 09:00 sitting on 11 May is cancelled, or else there's a conflict. Rule 4 says
that no event moves because of a zone's name, and NOTES.md that a RECURRENCE-ID keeps its own
definition if only that puts it on a date of the series. It's right if b.ics calls its zone Central,
or if the rule is just FREQ=DAILY. NOTES.md warns that such a change can be published beside an
older copy, but not that its time can be altered.

**It did:** published the cancellation for 19:00 on 10 May at +0800, when there's no sitting, and
dropped b.ics's zone. So the cancelled exam still goes ahead in the families' calendar. It exited 0,
and its only note says that the change is "published unchecked", with nothing on the clash. It's the
same with `RRULE:FREQ=YEARLY;BYWEEKNO=18,19;BYDAY=MO,TU`. With FREQ=DAILY and
`EXRULE:FREQ=WEEKLY;BYDAY=SA,SU`, it's moved too, and then reported as having no occurrence.

### For the owner to decide
These follow NOTES.md, or it doesn't say. Each was seen, and all but the last two exit 0 with no
conflict.
- **A name clash can cancel the wrong sitting.** In bug 6, replace the RRULE with
  `RDATE;TZID=CST:20270510T190000,20270511T090000`. The 10 May sitting is cancelled in place of the
  11 May one, with no note. With that line, bug 5 publishes SECRET too. NOTES.md gives the series'
  definition when both fit, which goes against rule 4.
- **A series that's sent again stays cancelled.** A notice cancels "this and future" at revision 1,
  and the whole series comes again at revision 2. Families still get the cancellation. So they do if
  it cancels one week, and comes in an export of a tied copy that the office chose against.
- **An old export can beat a new one's change.** The old has the series at revision 0, and 10 May
  cancelled at 1. The new has the series at 2, and 10 May moved at 0. Families see it cancelled.
- **An older "this and future" change outlasts a newer one that starts earlier.** Revision 1 gives a
  room from 17 May, and revision 2 another from 10 May. Both are published.
- **A change just after a series ends isn't reported,** if the series is all-day or has no zone, and
  its UNTIL is in UTC. One for 10 May passes with `FREQ=DAILY;UNTIL=20270509T235959Z`.
- **A bare cancellation takes the start and title that the office chose against,** if that copy was
  read first. Families who had the chosen date are told of a cancellation on the other.
- **A name clash also moves a cancellation of an excluded date.** In bug 6, use FREQ=DAILY, exclude
  that sitting, and add an older change to it. Both are published and reported. With no clash, only
  the cancellation is published, and there's no conflict.
- **If `--decisions` is given twice, the first file is ignored** without a word, and its conflicts
  come back.

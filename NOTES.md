# Notes

These are the rules that SPEC.md and README.md don't give, in README.md's words. A "calendar" is one
VCALENDAR, and a file can have several.

## Rules that must always hold
1. No event is published twice, or is missing unless the report says that it was withdrawn or is
   private. An older revision never replaces a newer one, even a private one. No decision holds back
   a newer one, or brings back an older.
2. If copies with the winning revision number differ, that's in the report, open or settled.
3. A change stays with its series, and an alarm stays in its event.
4. No event or cancellation moves because someone else's time zone has the same name.
5. Folding a long line never splits a character or changes the text.
6. No run overwrites an input. One that fails never leaves families half a calendar, and one that's
   refused leaves nothing new under the calendar's name.
7. A cancelled event that isn't withdrawn reaches families with its newest revision number, and with
   a start unless the office is told or has accepted that. `--public-only` leaves one out only if
   it's an occurrence of a private series, or if no public series has it and every copy is marked.
8. A decision with a code settles only the conflict that the office saw. If that changes, it's
   reported again.
9. With `--public-only`, families never get a private event's title, place, description or people,
   and the office is told of everything that's left out.
10. If families see an occurrence that a private change replaced, that's a conflict until accepted.

## Other rules
### Reading
- Files must be UTF-8. A byte-order mark, LF endings, blank lines and folds inside a character are
  accepted.
- One refused file stops the run, or a whole department's events would leave the families' phones.
  A file is refused, with its line, if:
  - It's empty, malformed, cut short, nested over 100 deep or in vCalendar 1.0.
  - A calendar gives a zone name two definitions, or has a METHOD that isn't PUBLISH, REQUEST or
    CANCEL.
  - An event has no UID, or a repeated or unreadable UID, SEQUENCE or RECURRENCE-ID. Nothing else in
    an event is validated or repaired, except in a cancellation.
  - An event or a time zone isn't directly in a top-level calendar, since it would be lost or go
    unmatched.
- METHOD:CANCEL gives its events STATUS:CANCELLED. An alarm's ATTENDEE doesn't get it refused.
- A component that's no event, to-do, journal entry or time zone is left out, with a note.

### Comparing copies
- UIDs are case-sensitive. An event and a to-do with one UID are both published, with no report.
- A missing SEQUENCE is 0. DTSTAMP doesn't break a tie, and a tie isn't reported once a higher
  revision has replaced both copies.
- The order of properties, parameters and alarms, the case of names, needless quotes and folding
  don't make copies differ, and nor do DTSTAMP, LAST-MODIFIED and CREATED. Anything else does, even
  the same start written in another zone.

### Changes
- Changes are published after their series, by date. They're matched and checked against its winning
  copy, which may be one that the office chose. A newer series never removes one.
- A "this and future" change is matched by its first occurrence. If a newer copy of that occurrence
  lacks the range, the newer is published, and the loss of the older is reported.
- A change that doesn't fit its series is reported once, for the first of these reasons:
  1. No file has the series.
  2. The series is cancelled, or excludes that date. A change that's cancelled too then fits, and
     isn't checked further.
  3. The series has no such occurrence, or a zone that's missing or can't be followed hides which
     one is meant.
  4. The change isn't cancelled, and replaces a later occurrence than a published "this and future"
     cancellation, wherever it moves it to. The earliest of those is named. A date, or a time that
     can't be put in UTC, is ordered as if it were in UTC.
  5. It's left over. Either every calendar that has a copy of it, in any revision, also has its
     series, and only at a lower revision than the published one. Or its winning revision is lower
     than the published series', and no calendar has both at those revisions, in any tied copy.
- An EXDATE that's only a date excludes that whole day, on the series' own clock. One with a time
  but no zone, on a series that has a zone, excludes nothing, with no report.
- Midnight, in whatever zone it's written, names that day of an all-day series. No other time does.
- Rules that repeat within a day, BYWEEKNO, BYYEARDAY and EXRULE are published but not followed. A
  change that depends on one gets a note that it wasn't checked, unless it's reported for reason 4
  or 5.

### Cancelled events with no DTSTART (but not to-dos or journal entries)
- If the winning copy is one, a DTSTART is added after its own lines, and then a SUMMARY unless it
  has one. Both are taken as written from the highest revision of that event or occurrence that has
  a start. Where there's no title to take, none is added, and with no start to take, nothing is.
- An occurrence with no such copy starts at its RECURRENCE-ID, without any RANGE, and in whichever
  zone that's read in. Its title is the one that its series is published with, even an added one.
- A start from another copy keeps the zone that it had there. If an added start's zone is undefined,
  or is only its calendar's default, the report gives the place that the start came from.
- Added lines play no part in matching or comparing copies. So once such a copy cancels an all-day
  series, changes to one day by its date and by its midnight are both published, and each is
  reported unless it's cancelled. Merging that calendar again makes them one.

### Time zones
- Two definitions are the same if their STANDARD and DAYLIGHT parts say the same, line for line.
  So a second wording of Europe/London is published as Europe/London-B.
- Only zones that a published entry uses are written. A VTIMEZONE that gives no offset counts as no
  definition.
- Names that differ only in case count as one. The definition that was read first keeps its name.
  But if a published entry uses that name with no definition, the name stays undefined, and every
  definition of it gets a letter.
- A change's times keep their own calendar's zones, except for a RECURRENCE-ID that names its
  series' zone:
  - If both calendars define that name, and give different moments, it takes the series' definition
    only if its own moment is surely no date of the series. Excluded dates count as dates, as does
    any time on an excluded day.
  - That's never sure if a rule, a date or a zone can't be followed, even an EXRULE, though that can
    only take dates away. So a change that was meant on the series' clock can stay on its own, and
    be published beside an older copy of itself.
  - If they give the same moment, or either doesn't define the name, it takes the series' zone,
    unless only its own puts it on a date of the series.
- A start, end, deadline, added date or excluded date with no zone, in a calendar with
  X-WR-TIMEZONE, is published as it is and reported. `accept-zone` settles that too.

### Decisions
- The file is UTF-8. SOURCE is spelled as on the command line, and OCCURRENCE is the RECURRENCE-ID's
  value as written, or `-`. A line names SOURCE's first such copy.
- A decision that isn't used changes nothing, and the report says why: `no such copy`, `superseded`
  by a higher revision, `nothing to settle` or `changed since`.
- The run is refused if a line is malformed, or if two decisions that would be used choose copies
  that differ, or withdraw and accept one change.
- A line is malformed if its action is unknown or not in lower case, a field is missing or empty, or
  its revision isn't a whole number from 0 up. The first such line is named. A `#` may be indented.
- A UID is written as the report shows it, with its escapes undone. A zone's name is in any case.
- `withdraw` and `accept` can name any copy with the winning revision number, even one that lost a
  tie, and are about the whole event or change. Both have one code, which covers all its conflicts.
- If several choices name copies that say the same, the earliest line's copy is published.
- A choice is used even if that change is then withdrawn. Without one, a withdrawn change's tie is
  in the report only as its `withdrew` line, which names no rivals.
- Withdrawing a change settles its other conflicts too, and no copy of it is published.
- A change that was only reported for outliving a withdrawn cancellation has nothing to settle. Nor
  has any `accept-zone` that's unused, even if its SOURCE isn't an input.
- A code is 48 bits of a SHA-256 digest. It covers what the tied copies and their zones say, but not
  how many say it or which files the rivals are in. It covers the moment that the named copy
  replaces, as its own calendar gives it, and what any replaced "this and future" changes say.
- It covers why a change is reported, but nothing else of its series. Outliving a cancellation from
  another occurrence is another reason, and so is being private. So a private change that also
  replaces a "this and future" one needs one `accept` line for runs with `--public-only`, and
  another for runs without.
- The report offers to choose each copy that a tie lists, and to withdraw a change that doesn't fit
  under each of its conflicts. If the published copy can't be named, it names another that will do.
- It offers no line for a copy that follows another with the same UID, revision and RECURRENCE-ID
  value in its file, nor if the source has a `|`, or a field has a control character or a space at
  either end. It then says that no line can name that copy.

### Private events, with `--public-only`
- Any one of a copy's own CLASS lines can mark it, even an empty one. An alarm's can't.
- A newer copy that isn't private makes an event public again, and so does choosing one in a tie.
- One decisions file serves for runs with the option and without.
- If any copy with a UID is marked, whatever its kind, revision or occurrence, then so far as they
  have no CLASS, these copies with that UID are private too. So a marked to-do counts for an event,
  and the other way round.
  - A cancellation.
  - A change that goes ahead, unless the copies that say the same pass two tests. One of them is in
    a calendar with a copy of its series that isn't private, in any revision. And they aren't all in
    calendars whose highest revision of the series is marked.
- A cancellation that has no CLASS or no start can't make an event public. It's private if any copy
  is, unless a higher revision than that one has a start, and goes ahead or has a CLASS.
- A private cancellation is still published if it's of an occurrence of a public series, or else if
  some copy of it isn't marked, even itself, unless it goes with a private series. It keeps only its
  UID, DTSTAMP, SEQUENCE, RECURRENCE-ID, STATUS and DTSTART, and its note ends "Only its
  cancellation is published."
- A private change that doesn't fit its series is reported for that, and not for being left out. One
  that's reported for being left out can be accepted, but not withdrawn. Those conflicts come last,
  but for the ones over time zones.
- Notes on private events end the report, and don't change the exit code. Each names the winning
  copy. Each change to a private series gets its own, but older copies get none, and nor does a
  change that's withdrawn.
- In a conflict, what's left out is listed as "Left out as private", and not as "Published".

### Writing
- Events are in the order in which their UIDs were first read. The sources' own headers, such as
  their names, aren't carried over. The same inputs always give the same bytes.
- The report is saved first, so a failure can leave a new report beside the old calendar.
- An output can't be an input or the other output, by any spelling or link, even if it doesn't exist
  yet. If only the disk can tell that two new names are one, as when it ignores case, the report is
  saved there and at once removed. If it can't be removed, the exit code is 3, and a run that's
  killed just then could leave it.

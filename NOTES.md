# Notes

## Open questions about the spec
- **Does a private to-do make the notices of an event with its UID private?** Taken as yes, and the
  other way round, since the ticket says "any copy with a UID" and asks for caution.
- **Is a series with an EXRULE ever sure to lack a moment?** Such a rule can only take dates away,
  but the ticket says that a rule that isn't followed is never sure. Taken as never.

## Rules that must always hold
1. No event is published twice, or is missing unless the report says that it was withdrawn or is
   private. An older revision never replaces a newer one, even a private one. No decision holds back
   a newer one, or brings back an older.
2. If copies with the winning revision number differ, that's in the report, open or settled.
3. A changed occurrence stays with its series, and an alarm stays in its event.
4. No event or cancellation moves because someone else's time zone has the same name.
5. Folding a long line never splits a character or changes the text.
6. A run that fails never leaves families half a calendar, and never overwrites an input.
7. A cancelled event that isn't withdrawn reaches families with its newest revision number, and with
   a start unless the office is told or has accepted that. `--public-only` leaves one out only if
   it's an occurrence of a private series, or if no public series has it and every copy is marked.
8. A refused run leaves nothing new under the calendar's name.
9. A decision with a code settles only the conflict that the office saw. If that changes, it's
   reported again.
10. With `--public-only`, families never get a private event's title, place, description or people.
11. The office is told of everything that `--public-only` leaves out.
12. If families see an occurrence that a private change replaced, that's a conflict until accepted.

## Other rules
Reading
- Files must be UTF-8. A byte-order mark, LF endings, blank lines, folds inside a character and
  several calendars in one file are accepted.
- A file is refused, with its line, if it's empty, malformed, cut short, nested over 100 deep or in
  vCalendar 1.0, or if one calendar gives a zone name two definitions.
- A file is also refused if an event has no UID, or a repeated or unreadable UID, SEQUENCE or
  RECURRENCE-ID. Nothing else in an event is validated or repaired, except in a cancellation.
- So is a file with an event or a time zone that isn't directly in a top-level calendar, such as one
  inside an event, since it would be lost or go unmatched.
- One refused file stops the run, or a whole department's events would leave the families' phones.
- METHOD:CANCEL gives its events STATUS:CANCELLED. Methods other than that, PUBLISH and REQUEST are
  refused. Cancelled events are published, so that apps learn of them.
- To-dos and journal entries are merged like events. Other components are left out, with a note.

Matching
- UIDs are case-sensitive. A missing SEQUENCE is 0.
- An event and a to-do with one UID are both published, with no report.
- The order of properties, parameters and alarms, the case of names, needless quotes and folding
  don't make copies differ, and nor do DTSTAMP, LAST-MODIFIED and CREATED. Anything else does, even
  the same start written in another zone.
- DTSTAMP doesn't break a tie. A tie isn't reported once a higher revision has replaced both copies.
- A newer series never removes an exception, even one that its file no longer has. But it's reported
  as left over if every VCALENDAR that has a copy of it, in any revision, also has its series, and
  only at a lower revision than the published one. It's also left over if its winning revision is
  lower than the published series', and no VCALENDAR has both at those revisions, in any tied copy.
- An exception is reported if its series is cancelled or excludes its date, unless it's cancelled
  too. Then it isn't reported as left over either.
- An exception that isn't cancelled is reported if it replaces a later occurrence than a published
  cancellation with RANGE=THISANDFUTURE, wherever it moves it to. The earliest of those is named. A
  date, or a time that can't be put in UTC, is ordered as if it were in UTC.
- An exception is listed once at most for not fitting its series. Outliving such a cancellation is
  the last reason but one, and being left over is the last.
- An EXDATE that's only a date excludes that whole day, on the series' own clock.
- An EXDATE with a time but no zone, on a series that has one, excludes nothing, with no report.
- Midnight, in whatever zone it's written, names that day of an all-day series. No other time does.
- Rules that repeat within a day, BYWEEKNO, BYYEARDAY and EXRULE are published but not followed.
  Exceptions that depend on one get a note that they weren't checked, unless they outlive a
  cancellation or are left over. If the zone's name clashes too, one that was meant on the series'
  clock stays on its own, so it can be published beside an older copy of itself.
- An exception with RANGE=THISANDFUTURE is matched by its first occurrence. If a newer copy of that
  occurrence lacks the range, the newer is published, and the loss of the older is reported.

Cancelled events with no DTSTART (but not to-dos or journal entries)
- If the winning copy is one, a DTSTART is added after its own lines, and then a SUMMARY unless it
  has one. Both are taken as written from the highest revision of that event or occurrence that has
  a start, the first read if several tie.
- An occurrence with no such copy starts at its RECURRENCE-ID, without any RANGE. Its title is the
  one that its series is published with, even if that was added.
- Where there's no title to take, none is added. With no start to take, nothing is, and the event is
  a conflict.
- The start keeps the zone that it had in its own calendar. If that's undefined, or is only that
  calendar's default, the report gives the place that the start came from.
- A start that's made from a RECURRENCE-ID takes the series' zone if that RECURRENCE-ID does, even
  if the notice defines the name in another way.
- Added lines play no part in matching or comparing copies. So once a bare notice cancels an all-day
  series, changes to one day by its date and by its midnight are both published, and each is
  reported unless it's cancelled. Merging that calendar again makes them one.

Time zones
- Two definitions are the same if their STANDARD and DAYLIGHT parts say the same, line for line.
  So a second wording of Europe/London is published as Europe/London-B.
- Only zones that a published entry uses are written.
- A VTIMEZONE that gives no offset counts as no definition, and isn't written.
- Names that differ only in case count as one name, which definitions can't share when published.
- The definition that was read first keeps its name. But if a published entry uses that name with no
  definition, the name stays undefined, and every definition of it gets a letter.
- If a RECURRENCE-ID names its series' zone, and both calendars define that name but give different
  moments, it keeps its own definition, as if the zone had another name. It takes the series' only
  if its own moment is surely no date of the series. Excluded dates count as dates, as does any time
  on an excluded day. It's never sure if a rule, a date or a zone can't be followed, even an EXRULE.
- If they give the same moment, or either doesn't define the name, it takes the series' zone, unless
  only its own puts it on a date of the series. The exception's other times always keep their own.
- A start, end, deadline, added date or excluded date with no zone, in a calendar with
  X-WR-TIMEZONE, is published as it is and reported.

Decisions
- A line is malformed if its action is unknown or not in lower case, a field is missing or empty, or
  its revision isn't a whole number from 0 up. The first such line is named. A `#` may be indented.
- A UID is written as the report shows it, with its escapes undone. A zone's name is in any case.
- `withdraw` and `accept` can name any copy with the winning revision number, even one that lost a
  tie, and are about the whole event or change. Both have one code, which covers all its conflicts.
- A choice is used even if that change is then withdrawn. If several choices name copies that say
  the same, the earliest line's copy is published.
- A change that was only reported for outliving a withdrawn cancellation has nothing to settle.
- An `accept-zone` that's unused always has `nothing to settle`, even if its SOURCE isn't an input.
- A code covers what the tied copies say, but not how many say it or which files the rivals are in.
  It covers the moment that the named copy replaces, as its own calendar gives it, and what any
  replaced "this and future" changes say.
- An edit to a series doesn't stop the code of one of its changes from fitting, so long as that's
  reported for the same reasons. One that now outlives a cancellation from another occurrence is
  reported again.
- A withdrawn change's tie is in the report only as its `withdrew` line, which names no rivals.
- The report offers to choose each copy that a tie lists, and to withdraw a change that doesn't fit
  under each of its conflicts. If the published copy can't be named, it names another that will do.
- It offers no line for a copy that follows another with the same UID, revision and RECURRENCE-ID
  value in its file, nor if the source has a `|`, or a field has a control character or a space at
  either end.

Private events, with `--public-only`
- Copies are merged, chosen and withdrawn just as without the option. Then what's private is left
  out. So a newer copy that isn't private makes an event public again.
- A private change that goes ahead, and is left out of a public series, is a conflict unless it's
  already one for not fitting that series. It can be accepted, but not withdrawn. These conflicts
  come last, but for those over time zones.
- That conflict is one of the reasons that a code covers. So a change that also replaces a "this and
  future" one needs one `accept` line for runs with the option, and another for runs without.
- A copy is marked, and so private, if any of its CLASS lines isn't PUBLIC, even an empty one.
- If any copy with a UID is marked, whatever its kind, revision or occurrence, then so far as they
  have no CLASS, these copies with that UID are private too:
  - A cancellation.
  - A change that goes ahead, unless a copy that says the same is in one VCALENDAR with a copy of
    its series that isn't private, in any revision.
  - A change that goes ahead, if every VCALENDAR with a copy that says the same has its series as
    marked, in the highest revision there.
- An event or a change is private if its winning copy is, or a rival in a tie that's still open,
  since an app needn't raise the revision number when someone ticks "private".
- Every change to a private series is left out with it, whatever its own CLASS, and gets a note.
- A cancellation that has no CLASS or no start can't make an event public. It's private if any copy
  is, unless a higher revision than that one has a start, and goes ahead or has a CLASS.
- A private cancellation is still published if it's of an occurrence of a series that isn't private,
  or else if some copy of it isn't marked, even the notice itself, unless it goes with a private
  series. It keeps only its UID, DTSTAMP, SEQUENCE, RECURRENCE-ID, STATUS and DTSTART, and the zones
  that those use. It gets no title, and its note ends "Only its cancellation is published."
- A note names the winning copy. Older copies get none, and nor does a change that's withdrawn.
- A private event's conflicts are still the office's to settle. In one, what's left out is listed as
  "Left out as private", and not as "Published".

Writing
- Events are in the order in which their UIDs were first read. The sources' own headers, such as
  their names, aren't carried over. The same inputs always give the same bytes.
- The report is saved first, so a failure can leave a new report beside the old calendar.
- An output can't be an input or the other output, by any spelling or link, even if it doesn't exist
  yet. If only the disk can tell that two new names are one, as when it ignores case, the report is
  saved there and at once removed. If it can't be removed, the exit code is 3.

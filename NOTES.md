# Notes

## Open questions about the spec
- **Which of two tied copies do families see until the office settles it?** The one that was read
  first, so the office can choose by the order of the files. DTSTAMP doesn't decide, because many
  programs set it to the time of the export.
- **Do copies differ if only DTSTAMP, LAST-MODIFIED or CREATED does?** Taken as no, or every
  re-export would be a conflict.
- **Is a tie reported once a higher revision has replaced both copies?** Taken as no, since there's
  nothing left to settle.
- **What becomes of a changed occurrence that its series no longer has?** It's published and
  reported. Leaving it out could hide an exam.
- **Should one damaged file stop the run?** Taken as yes. A calendar without that file would remove
  a whole department's events from the families' phones.
- **Should private events and attendees be held back?** The spec doesn't say so, and they're
  published like everything else.

## Rules that must always hold
1. No event is lost or published twice, and an older revision never replaces a newer one.
2. If copies with the winning revision number differ, the office is told.
3. A changed occurrence stays with its series, and an alarm stays in its event.
4. No event moves to another hour because someone else's time zone has the same name.
5. Folding a long line never splits a character or changes the text.
6. A run that fails never leaves families half a calendar, and never overwrites an input.

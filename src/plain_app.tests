// Works out which clock a family's app puts an event on. It reads the text of a calendar with plain
// line endings and no folds, and calls none of the program.

// With no offset to go by, an app can only guess from the zone's name.
pub type Reading = offsets(Set<Text>) | guess(Text)

pub fn reading_of(uid: Str, calendar: Str) -> Reading {
  name = after(after(calendar, "UID:{uid}\n"), "DTSTART;TZID=").cut(':').0

  // Many apps go by a name that they know, and only otherwise by the calendar's definition.
  if offset_in(name) is some(hours) { return :offsets(Set.of(["{hours} hours"])) }

  var offsets = Set<Text>(), is_inside = false
  for line in calendar.lines() {
    if line.strip_prefix("TZID:") is some(defined) {
      is_inside = defined.lower_ascii() == name.lower_ascii()
    }

    if is_inside and line.strip_prefix("TZOFFSETTO:") is some(offset) { offsets.add(offset) }
  }

  if offsets.is_empty() { :guess(name) } else { :offsets(offsets) }
}

fn offset_in(name: Str) -> Int? {
  ["Etc/GMT", "GMT", "UTC"].filter_map(known => name.strip_prefix(known)?.to_int()).first()
}

fn after(text: Str, marker: Str) -> Text { text.cut_text(marker).1 else panic("it's in the text") }

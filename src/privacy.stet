// Decides what --public-only keeps from families.

import ./details { Detail }
import ./merge { Chosen }
import ./sources { Entry }
import ./times { Time }

// How much of an event or a change families get.
pub type Visibility = whole | left_out

pub fn is_marked(entry: Entry) -> Bool {
  entry.body.properties.any(line => {
    line.name == "CLASS" and not line.value.trim().equals_no_case_ascii("PUBLIC")
  })
}

fn has_class(entry: Entry) -> Bool { entry.body.first("CLASS") is not none }

// Judges one identifier's series, or its changes.
pub type Screen {
  // The calendars whose newest copy of the series is private, and what the others' changes say.
  private_calendars: Set<Int>,
  said_elsewhere: Set<(Time?, List<Detail>)>,
}

// If `copies` are changes, they're aligned, and `of_series` has the copies of their series.
pub fn Screen.new(copies: [Entry], of_series: [Entry] = []) -> Screen {
  var private_calendars = Set<Int>()
  for number, own in of_series.group_by(entry => entry.calendar) {
    newest = own.max_by(entry => (entry.revision, is_marked(entry))) else panic("it has a copy")
    if is_marked(newest) { private_calendars.add(number) }
  }

  var said_elsewhere = Set<(Time?, List<Detail>)>()
  for entry in copies {
    if not private_calendars.is_empty() and not private_calendars.has(entry.calendar) {
      said_elsewhere.add((entry.replaces, entry.content()))
    }
  }

  Screen { private_calendars, said_elsewhere }
}

// A change that only came with a private series stays private, even if a public one has won since.
fn Screen.is_private(self, entry: Entry) -> Bool {
  if has_class(entry) { return is_marked(entry) }
  @private_calendars.has(entry.calendar)
    and not @said_elsewhere.has((entry.replaces, entry.content()))
}

// Call this once the office's decisions have been followed.
pub fn Screen.visibility(self, chosen: Chosen, series: read Chosen? = none) -> Visibility {
  if series is some(head) and head.visibility is not :whole { return :left_out }

  // An app needn't raise the revision number when an event is made private, so that can be a tie.
  is_private = @is_private(chosen.entry)
    or (chosen.has_open_tie() and chosen.rivals.any(rival => @is_private(rival)))
  if is_private { :left_out } else { :whole }
}

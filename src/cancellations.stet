// Completes a cancellation that has no start, which a strict app would reject.

import ./component { Component }
import ./property { Property }
import ./sources { Entry }

pub fn is_bare(entry: Entry) -> Bool {
  entry.body.name == "VEVENT" and entry.is_cancelled() and not has_start(entry)
}

pub fn has_start(entry: Entry) -> Bool { entry.body.first("DTSTART") is not none }

// Returns the lines to publish after a bare cancellation's own, or none if there's no start to give
// it. `lender` is its newest copy that has one. They come as the copy that the start is from, with
// just those lines, so that its calendar still says which zone is meant.
pub fn addition(bare: Entry, lender: read Entry?, series_title: read Property?) -> Entry? {
  if lender is some(dated) {
    return lent(bare, dated, try dated.body.first("DTSTART"), dated.body.first("SUMMARY"))
  }

  id = try bare.body.first("RECURRENCE-ID")
  parameters = id.parameters.filter(each => each.name != "RANGE")
  lent(bare, bare, Property { ..id, name: "DTSTART", parameters }, series_title)
}

// It has a start, and then perhaps a title, if the event has none.
pub spec fn fills_gaps(added: Component, event: Component) -> Bool {
  match added.properties {
    [start] => start.name == "DTSTART"
    [start, title] => {
      start.name == "DTSTART" and title.name == "SUMMARY" and event.first("SUMMARY") is none
    }
    else => false
  }
}

fn lent(bare: Entry, source: Entry, start: Property, title: read Property?) -> Entry {
  var properties: List<Property> = [start]
  if title is some(line) and bare.body.first("SUMMARY") is none { properties.push(line) }
  source.with_only(properties)
}

// Decides what --public-only keeps from families.

import ./cancellations
import ./component { Component, Place }
import ./details { Detail }
import ./outcomes { Outcome }
import ./revisions { Choice }
import ./sources { Entry }
import ./times { Time }

// How much of an event or a change families get. A change that's left out has its series' place, if
// families get that.
pub type Visibility = whole | only_cancellation | left_out(public_series: Place?)

pub fn is_marked(entry: Entry) -> Bool {
  entry.body.properties.any(line => {
    line.name == "CLASS" and not line.value.trim().equals_no_case_ascii("PUBLIC")
  })
}

fn has_class(entry: Entry) -> Bool { entry.body.first("CLASS") is not none }

pub fn is_classless_cancellation(entry: Entry) -> Bool {
  entry.is_cancelled() and not has_class(entry)
}

// An occurrence, and what a change to it says.
type Wording = (Time?, List<Detail>)

fn wording_of(entry: Entry) -> Wording { (entry.replaces, entry.content()) }

// Judges one identifier's series, or its changes, when some copy with that UID is marked.
pub type Screen {
  // What the changes say in calendars that have a public copy of the series.
  said_in_public: Set<Wording> = Set(),

  // What they say in calendars that don't have a marked copy as their newest of the series.
  said_outside_private: Set<Wording> = Set(),
}

// If `copies` are changes, they're aligned, and `of_series` has the copies of their series.
pub fn Screen.new(copies: [Entry], of_series: [Entry] = []) -> Screen {
  var public_calendars = Set<Int>(), private_calendars = Set<Int>()
  for number, own in of_series.group_by(entry => entry.calendar) {
    if own.any(entry => not is_marked(entry) and not is_classless_cancellation(entry)) {
      public_calendars.add(number)
    }

    newest = own.max_by(entry => (entry.revision, is_marked(entry))) else panic("it has a copy")
    if is_marked(newest) { private_calendars.add(number) }
  }

  var screen = Screen {}
  for entry in copies {
    if entry.replaces is none or has_class(entry) or entry.is_cancelled() { continue }

    said = wording_of(entry)
    if public_calendars.has(entry.calendar) { screen.said_in_public.add(said) }
    if not private_calendars.has(entry.calendar) { screen.said_outside_private.add(said) }
  }

  screen
}

// There's no telling what a cancellation or a change with no CLASS repeats. So a change is only
// public if it comes with a public series, and not only in calendars where a private one has
// replaced that.
fn Screen.is_private(self, entry: Entry) -> Bool {
  if has_class(entry) { return is_marked(entry) }
  if entry.is_cancelled() { return true }
  if entry.replaces is none { return false }

  said = wording_of(entry)
  not @said_in_public.has(said) or not @said_outside_private.has(said)
}

pub fn Screen.visibility(self, choice: Choice, series: read Outcome? = none) -> Visibility {
  claim is_safe(result, choice)
  claim if is_classless_cancellation(choice.winner) { result is not :whole }
  claim if series is some(head) and head.visibility is not :whole { result is :left_out(_) }

  // A cancelled occurrence of a public series never seems to go ahead.
  claim if series is some(head) and head.visibility is :whole and choice.winner.is_cancelled() {
    result is not :left_out(_)
  }

  if series is some(head) and head.visibility is not :whole { return :left_out(none) }

  winner = choice.winner
  copies = choice.copies

  // An app needn't raise the revision number when an event is made private, so that can be a tie.
  is_private = @is_private(winner)
    or (choice.is_undecided() and choice.rivals.any(rival => @is_private(rival)))
    or (winner.is_cancelled() and not is_complete(winner) and @was_last_private(copies))
  if not is_private { return :whole }

  // Families who may have the event are still told that it's off. Any copy that isn't marked may
  // have reached them in a run that had no marked one.
  may_have_it = series is not none or copies.any(entry => not is_marked(entry))
  if not winner.is_cancelled() or not may_have_it { return :left_out(series?.choice.winner.place) }
  :only_cancellation
}

// What's marked as private, or is in an open tie with such a copy, is never published whole.
pub spec fn is_safe(visibility: Visibility, choice: Choice) -> Bool {
  match visibility {
    :whole => {
      not is_marked(choice.winner)
        and (not choice.is_undecided() or every rival in choice.rivals { not is_marked(rival) })
    }
    :only_cancellation => choice.winner.is_cancelled()
    :left_out(_) => true
  }
}

// It has no title, place, description, people or alarms.
pub spec fn tells_nothing(body: Component) -> Bool {
  body.children.is_empty() and every line in body.properties {
    line.name is not "SUMMARY" | "LOCATION" | "GEO" | "DESCRIPTION" | "COMMENT"
      and line.name is not "ORGANIZER" | "ATTENDEE" | "CONTACT"
  }
}

// A cancellation often repeats its event's title but not its CLASS, and one with no start
// borrows from an older copy. So neither can make an event public.
fn is_complete(entry: Entry) -> Bool {
  cancellations.has_start(entry) and not is_classless_cancellation(entry)
}

// Returns true if some copy is private, and no higher revision is complete.
fn Screen.was_last_private(self, copies: [Entry]) -> Bool {
  newest = copies.filter(entry => is_complete(entry)).map(entry => entry.revision).max()
  copies.any(
    entry => @is_private(entry) and (newest is not some(revision) or entry.revision >= revision)
  )
}

// Keeps what an app needs to cancel the event.
pub fn stripped(entry: Entry) -> Entry {
  claim tells_nothing(result.body)
  claim every line in entry.body.properties {
    if line.name is "UID" | "SEQUENCE" | "RECURRENCE-ID" | "STATUS" | "DTSTART" {
      result.body.properties.has(line)
    }
  }

  properties = entry.body.properties.filter(line => {
    line.name is "UID" | "DTSTAMP" | "SEQUENCE" | "RECURRENCE-ID" | "STATUS" | "DTSTART"
  })

  entry.with_only(properties)
}

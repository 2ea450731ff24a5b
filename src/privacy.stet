// Decides what --public-only keeps from families.

import ./cancellations
import ./component { Component, Place }
import ./details { Detail }
import ./outcomes { Outcome }
import ./revisions { Choice }
import ./sources { Entry }

// How much of an event or a change families get. A change that's left out has its series' place, if
// families get that.
pub type Visibility = whole | only_cancellation | left_out(public_series: Place?)

pub fn is_marked(entry: Entry) -> Bool {
  entry.body.properties.any(line => {
    line.name == "CLASS" and not line.value.trim().equals_no_case_ascii("PUBLIC")
  })
}

fn has_class(entry: Entry) -> Bool { entry.body.first("CLASS") is not none }

pub fn is_classless_cancellation(entry: Entry) -> Bool {
  entry.is_cancelled() and not has_class(entry)
}

// Judges one series and its changes, when some copy with their UID is marked. It knows which
// calendars have the series as public, and which as private. One with several copies can be both.
pub type Screen {
  public_calendars: Set<Int>,   // any copy of the series there is public
  private_calendars: Set<Int>,  // its highest revision there is marked
}

// `originals` are the copies of the series itself.
pub fn Screen.new(originals: [Entry]) -> Screen {
  var public_calendars = Set<Int>(), private_calendars = Set<Int>()
  for number, own in originals.group_by(entry => entry.calendar) {
    if own.any(entry => is_public(entry, Vouched())) { public_calendars.add(number) }

    newest = own.max_by(entry => (entry.revision, is_marked(entry))) else panic("it has a copy")
    if is_marked(newest) { private_calendars.add(number) }
  }

  Screen { public_calendars, private_calendars }
}

// `series` is what came of the series, if this is a change that has one.
pub fn Screen.visibility(self, choice: Choice, series: read Outcome? = none) -> Visibility {
  claim is_safe(result, choice)
  claim if is_classless_cancellation(choice.winner) { result is not :whole }
  claim if series is some(head) and head.visibility is not :whole { result is :left_out(_) }

  claim if series is some(head) and head.visibility is :whole { result is not :left_out(none) }

  // A cancelled occurrence of a public series never seems to go ahead.
  claim if series is some(head) and head.visibility is :whole and choice.winner.is_cancelled() {
    result is not :left_out(_)
  }

  if series is some(head) and head.visibility is not :whole { return :left_out(none) }
  if not @is_private(choice) { return :whole }

  // Families who may have the event are still told that it's off. Any copy that isn't marked may
  // have reached them in a run that had no marked one.
  may_have_it = series is not none or choice.copies.any(entry => not is_marked(entry))
  if choice.winner.is_cancelled() and may_have_it { return :only_cancellation }
  :left_out(series?.choice.winner.place)
}

fn Screen.is_private(self, choice: Choice) -> Bool {
  winner = choice.winner
  vouched = @vouched_for(choice.copies)
  if not is_public(winner, vouched) { return true }

  // An app needn't raise the revision number when an event is made private, so that can be a tie.
  if choice.is_undecided() and choice.rivals.any(rival => not is_public(rival, vouched)) {
    return true
  }

  winner.is_cancelled() and not can_make_public(winner) and was_last_private(choice.copies, vouched)
}

// There's no telling what a cancellation or a change with no CLASS repeats, so a cancellation has
// to say that it's public, and a change has to be vouched for.
fn is_public(entry: Entry, vouched: Vouched) -> Bool {
  if has_class(entry) { return not is_marked(entry) }
  if entry.is_cancelled() { return false }
  entry.replaces is none or vouched.has(entry.content())
}

// What the copies of one change may say in public, though they have no CLASS.
type Vouched = Set<List<Detail>>

// A series vouches for what a change says if that comes with a public copy of the series, unless it
// only ever comes in calendars where the series is now private.
fn Screen.vouched_for(self, copies: [Entry]) -> Vouched {
  unsure = copies.filter(entry => {
    entry.replaces is not none and not has_class(entry) and not entry.is_cancelled()
  })

  var vouched = Vouched()
  for content, alike in unsure.group_by(entry => entry.content()) {
    comes_with_public = alike.any(entry => @public_calendars.has(entry.calendar))
    only_comes_with_private = alike.all(entry => @private_calendars.has(entry.calendar))
    if comes_with_public and not only_comes_with_private { vouched.add(content) }
  }

  vouched
}

// A cancellation often repeats its event's title but not its CLASS, and a copy with no start
// borrows from an older one. So neither shows that an older copy's privacy has been lifted.
fn can_make_public(entry: Entry) -> Bool {
  cancellations.has_start(entry) and not is_classless_cancellation(entry)
}

// Returns true if some copy is private, and no higher revision can make it public.
fn was_last_private(copies: [Entry], vouched: Vouched) -> Bool {
  newest = copies.filter(entry => can_make_public(entry)).map(entry => entry.revision).max()
  copies.any(entry => {
    not is_public(entry, vouched) and (newest is not some(revision) or entry.revision >= revision)
  })
}

// What's marked as private, or is in an open tie with such a copy, is never published whole.
pub spec fn is_safe(visibility: Visibility, choice: Choice) -> Bool {
  match visibility {
    :whole => {
      not is_marked(choice.winner)
        and (not choice.is_undecided() or every rival in choice.rivals { not is_marked(rival) })
    }
    :only_cancellation => choice.winner.is_cancelled()
    :left_out(_) => true
  }
}

// It has no title, place, description, people or alarms.
pub spec fn tells_nothing(body: Component) -> Bool {
  body.children.is_empty() and every line in body.properties {
    line.name is not "SUMMARY" | "LOCATION" | "GEO" | "DESCRIPTION" | "COMMENT"
      and line.name is not "ORGANIZER" | "ATTENDEE" | "CONTACT"
  }
}

// Keeps what an app needs to cancel the event.
pub fn stripped(entry: Entry) -> Entry {
  claim tells_nothing(result.body)
  claim every line in entry.body.properties {
    if line.name is "UID" | "SEQUENCE" | "RECURRENCE-ID" | "STATUS" | "DTSTART" {
      result.body.properties.has(line)
    }
  }

  properties = entry.body.properties.filter(line => {
    line.name is "UID" | "DTSTAMP" | "SEQUENCE" | "RECURRENCE-ID" | "STATUS" | "DTSTART"
  })

  entry.with_only(properties)
}

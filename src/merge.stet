// Merges the sources into one calendar.

import ./component { Component }
import ./details { Detail }
import ./exceptions { Doubt }
import ./property { Property, ZoneId }
import ./revisions { Candidate }
import ./schedule
import ./sources { Entry, Skipped, Sources }
import ./times { Time }
import ./zones { Names, Zones }

// An entry that's published. Its rivals have the same revision number, but say something else.
pub data Chosen { entry: Entry, rivals: List<Entry>, doubt: Doubt? = none }

pub data Merged { chosen: List<Chosen>, skipped: List<Skipped>, zones: Zones, names: Names }

pub fn merge(take input: Sources) -> Merged {
  var chosen = List<Chosen>(), used = Set<ZoneId>()
  for _, copies in input.entries.group_by(entry => (copy entry.body.name, copy entry.uid)) {
    chosen.append(merge_series(copies, input.zones))
  }

  for each in chosen { used.add_all(zones.used_by(each.entry.body)) }
  names = input.zones.published_names(used)
  Merged { chosen, skipped: input.skipped, zones: input.zones, names }
}

// Merges all that has one identifier. The series comes first, and then its exceptions by date. Each
// has revision numbers of its own, so a newer series doesn't displace an exception.
fn merge_series(copies: [Entry], all_zones: Zones) -> List<Chosen> {
  // Whatever its exceptions' numbers are, the series itself is kept, in its newest revision.
  claim every entry in copies {
    if entry.replaces is none {
      result.first() is some(first)
        and first.entry.replaces is none
        and first.entry.revision >= entry.revision
    }
  }

  series = newest(copies.filter(entry => entry.replaces is none))
  var changes = copies.filter(entry => entry.replaces is not none)
  if changes.is_empty() { return series }

  dates = if series.first() is some(chosen) {
    schedule.of(chosen.entry.body, all_zones)
  } else {
    none
  }

  for edit change in changes { exceptions.align(edit change, dates, all_zones) }

  var kept = newest(changes)
  for edit each in kept {
    each.doubt = match series.first() {
      some(chosen) => exceptions.doubt(each.entry, chosen.entry, dates, all_zones)
      none => :no_series
    }
  }

  kept.sort_by(each => exceptions.replaced_time(each.entry).seconds)
  series + kept
}

// Chooses one copy of each occurrence.
fn newest(copies: [Entry]) -> List<Chosen> {
  claim is_choice_of(result, copies)
  claim every chosen in result { chosen.doubt is none }

  candidates = copies.map(entry => Candidate<Time?, List<Detail>> {
    key: entry.replaces,
    revision: entry.revision,
    content: entry.content(),
  })

  revisions.choose(candidates).values().map(decision => Chosen {
    entry: copies[decision.winner],
    rivals: decision.rivals.map(at => copy copies[at]),
  })
}

// Nothing is made up, lost, set back to an older revision or published twice, and the rivals are
// exactly the copies that tie with a published one and say something else.
spec fn is_choice_of(published: [Chosen], copies: [Entry]) -> Bool {
  (every chosen in published { is_drawn_from(chosen, copies) })
    and (every entry in copies {
      any chosen in published { stands_for(chosen, entry) }
    })
    and every i in 0..published.size {
      every j in 0..i { published[i].entry.replaces != published[j].entry.replaces }
    }
}

spec fn is_drawn_from(chosen: Chosen, copies: [Entry]) -> Bool {
  copies.has(chosen.entry)
    and every rival in chosen.rivals { copies.has(rival) and is_rival(rival, chosen.entry) }
}

spec fn stands_for(chosen: Chosen, entry: Entry) -> Bool {
  chosen.entry.replaces == entry.replaces
    and chosen.entry.revision >= entry.revision
    and (not is_rival(entry, chosen.entry) or chosen.rivals.has(entry))
}

spec fn is_rival(entry: Entry, winner: Entry) -> Bool {
  entry.replaces == winner.replaces
    and entry.revision == winner.revision
    and entry.content() returns _
    and winner.content() returns _
    and entry.content() != winner.content()
}

// Returns the calendar file for families. `title` is the name that their apps show for it.
pub fn Merged.calendar(self, title: Str?) -> Text {
  var properties: List<Property> = [
    Property { name: "VERSION", value: "2.0" },
    Property { name: "PRODID", value: "-//School Calendar Combiner//EN" },
  ]

  if title is some(text) {
    properties.extend([property.of_text("NAME", text), property.of_text("X-WR-CALNAME", text)])
  }

  var children = @zones.definitions(@names)
  for each in @chosen {
    var body = each.entry.body
    zones.rename(edit body, @names)
    children.push(body)
  }

  var file = ""
  Component { name: "VCALENDAR", properties, children }.write(edit file)
  file
}

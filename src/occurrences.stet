// Ties each change to the occurrence that it replaces in the published series.

import ./schedule { Schedule }
import ./sources { Entry }
import ./times { Time }
import ./zones { Zones }

pub fn replaced_time(change: Entry) -> Time {
  change.replaces else panic("a change has a RECURRENCE-ID")
}

// Makes `replaces` equal for all the copies of one occurrence, in whatever zone each was written.
// Returns none for a copy of the series itself.
pub fn aligned(entry: Entry, dates: Schedule?, all_zones: Zones) -> Entry? {
  claim (result is none) == (entry.replaces is none)
  claim if result is some(matched) {
    is_same_copy(matched, entry) and may_mean(entry.replaces, matched.replaces)
  }

  written = try entry.replaces
  series = dates else return Entry { ..entry, replaces: all_zones.in_utc(written) }
  var change = entry
  follow_series_zone(edit change, series, all_zones)
  change.replaces = series.occurrence(replaced_time(change), all_zones)
  change
}

// A series stays a series, and only a time that's written in a zone is ever shifted.
pub spec fn may_mean(written: Time?, matched: Time?) -> Bool {
  (some(before), some(after)) = (written, matched) else return written == matched
  before.frame is :zoned(_) or after.seconds == before.seconds
}

// It's the same in every line and alarm, apart from how its RECURRENCE-ID is read.
pub spec fn is_same_copy(entry: Entry, sent: Entry) -> Bool {
  (entry.place, entry.uid, entry.revision) == (sent.place, sent.uid, sent.revision)
    and (entry.default_zone, entry.calendar) == (sent.default_zone, sent.calendar)
    and (entry.replaces is none) == (sent.replaces is none)
    and entry.body.name == sent.body.name
    and entry.body.children == sent.body.children
    and entry.body.properties.size == sent.body.properties.size
    and every at, each in entry.body.properties {
      original = sent.body.properties[at]
      (each.name, each.parameters, each.value)
          == (original.name, original.parameters, original.value)
        and (each.zone == original.zone or each.name == "RECURRENCE-ID")
    }
}

// Returns the copies of each occurrence, earliest first. `changes` have been aligned.
pub fn by_date(changes: [Entry]) -> List<List<Entry>> {
  proved require every change in changes { change.replaces is not none }
  claim are_by_date(result, changes)

  var groups = changes.group_by(change => change.replaces).values()
  groups.sort_by(copies => replaced_time(copies[0]).seconds)
  groups
}

pub spec fn are_by_date(groups: [List<Entry>], changes: [Entry]) -> Bool {
  (every copies in groups {
    copies.size > 0
      and copies[0].replaces is not none
      and copies == changes.filter(change => change.replaces == copies[0].replaces)
  })
    and (every change in changes {
      any copies in groups { copies[0].replaces == change.replaces }
    })
    and every i in 0..groups.size {
      every j in 0..i {
        groups[j][0].replaces != groups[i][0].replaces
          and replaced_time(groups[j][0]).seconds <= replaced_time(groups[i][0]).seconds
      }
    }
}

// A RECURRENCE-ID points into the series. So if it names the series' zone, it may mean the series'
// definition of that name, and keeping the two apart would then cut it off from its series. But a
// moment that its own definition gives is only given up if it's surely no date of the series.
fn follow_series_zone(edit change: Entry, series: Schedule, all_zones: Zones) {
  written = replaced_time(change)
  (:zoned(own_zone), :zoned(series_zone)) = (written.frame, series.start.frame) else return
  is_namesake = all_zones.get(own_zone).name.equals_no_case_ascii(all_zones.get(series_zone).name)
  if own_zone == series_zone or not is_namesake { return }

  followed = Time { seconds: written.seconds, frame: :zoned(series_zone) }
  keeps_own = if all_zones.may_disagree(own_zone, series_zone, written.seconds) {
    not series.surely_lacks(written, all_zones)
  } else {
    series.has(written, all_zones) and not series.has(followed, all_zones)
  }

  if keeps_own { return }

  change.replaces = followed
  change.body.edit_value(body => {
    for edit each in body.properties {
      if each.name == "RECURRENCE-ID" { each.zone = series_zone }
    }
  })
}

// Checks each change against its published series.

import ./component { Place }
import ./occurrences { replaced_time }
import ./schedule { Schedule }
import ./sources { Entry }
import ./times { Time }
import ./zones { Zones }

// A change is unchecked if its series' dates can't be worked out, which is no sign that anything is
// wrong.
pub type Fit = fits | unchecked | misfit(Misfit)

// Why a change may not belong to its series. It's published all the same, since it could be the
// only word that families get of a changed exam.
pub type Misfit =
  | no_series
  | series_cancelled
  | excluded
  | absent
  | unknown_zone
  | outlives(cancellation: Place, since: Time)
  | left_over(series: Place)

// `stop` is the earliest published change that cancels the future, which matters only if it comes
// before this one. `changed` is what `still_changed` returned.
pub fn check(
  change: Entry,
  published: read Entry?,
  dates: Schedule?,
  all_zones: Zones,
  stop: read Entry?,
  changed: Set<Time?>,
) -> Fit {
  series = published else return :misfit(:no_series)

  // A cancelled change agrees with a series that has dropped that occurrence.
  if series.is_cancelled() {
    return if change.is_cancelled() { :fits } else { :misfit(:series_cancelled) }
  }

  overtaken: Fit? = if stop is some(cancellation) and outlives(change, cancellation) {
    :misfit(:outlives(cancellation.place, replaced_time(cancellation)))
  } else if not changed.has(change.replaces) {
    :misfit(:left_over(series.place))
  } else {
    none
  }

  match dates?.slot(replaced_time(change), all_zones) else :unknown_rule {
    :scheduled => overtaken else :fits
    :excluded => if change.is_cancelled() { :fits } else { :misfit(:excluded) }
    :absent => :misfit(:absent)
    :unknown_zone => :misfit(:unknown_zone)
    :unknown_rule => overtaken else :unchecked
  }
}

fn outlives(change: Entry, cancellation: Entry) -> Bool {
  not change.is_cancelled() and replaced_time(change).seconds > replaced_time(cancellation).seconds
}

// Returns the occurrences whose changes aren't left over. Such a change is in some calendar that
// isn't outdated, which is one that has the series too, but only in older revisions. And if its own
// revision is lower than the series', some calendar has both. `changes` are the aligned `copies`.
pub fn still_changed(changes: [Entry], copies: [Entry], published: read Entry?) -> Set<Time?> {
  series = published else return Set()
  var older = Set<Int>(), current = Set<Int>()
  for each in copies {
    if each.replaces is not none { continue }
    if each.revision < series.revision {
      older.add(each.calendar)
    } else {
      current.add(each.calendar)
    }
  }

  var winning = Map<Time?, Int>(), not_outdated = Set<Time?>()
  for each in changes {
    edit highest = winning.get_or_insert(each.replaces, each.revision)
    highest = max(highest, each.revision)
    if current.has(each.calendar) or not older.has(each.calendar) {
      not_outdated.add(each.replaces)
    }
  }

  var changed = Set<Time?>()
  for each in changes {
    keeps_up = each.revision >= series.revision or current.has(each.calendar)
    if keeps_up and each.revision == winning[each.replaces] and not_outdated.has(each.replaces) {
      changed.add(each.replaces)
    }
  }

  changed
}

pub fn cancels_future(change: Entry) -> Bool {
  change.is_cancelled() and change.range() == "THISANDFUTURE"
}

// Checks each change against its published series, and against the older copies that it replaces.

import ./component { Place }
import ./occurrences { replaced_time }
import ./revisions { Choice }
import ./schedule { Schedule }
import ./sources { Entry }
import ./times { Time }
import ./zones { Zones }

// A change is unchecked if its series' dates can't be worked out, which is no sign that anything is
// wrong.
pub type Fit = fits | unchecked | misfit(Misfit)

// Why a change may not belong to its series. It's published all the same, since it could be the
// only word that families get of a changed exam.
pub type Misfit =
  | no_series
  | series_cancelled
  | excluded
  | absent
  | unknown_zone
  | outlives(cancellation: Place, since: Time)
  | left_over(series: Place)

// The published copy of a series, with what its changes are checked against.
pub type Series {
  entry: Entry,
  pub readonly dates: Schedule?,
  highest_revisions: Map<Int, Int>,  // in each calendar that has the series
}

pub fn Series.new(choice: Choice, all_zones: Zones) -> Series {
  var highest_revisions = Map<Int, Int>()
  for each in choice.copies {
    edit highest = highest_revisions.get_or_insert(each.calendar, each.revision)
    highest = max(highest, each.revision)
  }

  dates = schedule.of(choice.winner.body, all_zones)
  Series { entry: choice.winner, dates, highest_revisions }
}

// `stop` is the earliest published change that cancels the future, which matters only if it comes
// before this one.
pub fn check(choice: Choice, published: Series?, stop: read Entry?, all_zones: Zones) -> Fit {
  series = published else return :misfit(:no_series)
  change = choice.winner

  // A cancelled change agrees with a series that has dropped that occurrence.
  if series.entry.is_cancelled() {
    return if change.is_cancelled() { :fits } else { :misfit(:series_cancelled) }
  }

  overtaken: Fit? = if stop is some(cancellation) and outlives(change, cancellation) {
    :misfit(:outlives(cancellation.place, replaced_time(cancellation)))
  } else if is_left_over(choice, series) {
    :misfit(:left_over(series.entry.place))
  } else {
    none
  }

  match series.dates?.slot(replaced_time(change), all_zones) else :unknown_rule {
    :scheduled => overtaken else :fits
    :excluded => if change.is_cancelled() { :fits } else { :misfit(:excluded) }
    :absent => :misfit(:absent)
    :unknown_zone => :misfit(:unknown_zone)
    :unknown_rule => overtaken else :unchecked
  }
}

fn outlives(change: Entry, cancellation: Entry) -> Bool {
  not change.is_cancelled() and replaced_time(change).seconds > replaced_time(cancellation).seconds
}

// Returns true if the newest revision of the series may have dropped this change.
fn is_left_over(change: Choice, series: Series) -> Bool {
  newest = series.entry.revision
  is_only_in_old_exports = change.copies.all(each => {
    series.highest_revisions.get(each.calendar) is some(own) and own < newest
  })

  comes_with_newest = change.copies.any(each => {
    each.revision == change.winner.revision
      and series.highest_revisions.get(each.calendar) == newest
  })

  is_only_in_old_exports or (change.winner.revision < newest and not comes_with_newest)
}

pub fn cancels_future(change: Entry) -> Bool {
  change.is_cancelled() and change.range() == "THISANDFUTURE"
}

// Returns the older copies that changed other occurrences too, which the winner doesn't. Only one
// copy of an occurrence can be published, so an older one's range goes with it.
pub fn cut_short(choice: Choice) -> List<Entry> {
  winner = choice.winner
  choice.copies.filter(each => {
    each.revision < winner.revision and each.range() is not none and each.range() != winner.range()
  })
}

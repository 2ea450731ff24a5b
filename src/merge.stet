// Merges the sources into one calendar.

part merge_lemmas, merge_rules

import ./decisions { Decision }
import ./fitting { Series }
import ./occurrences
import ./outcomes { Outcome }
import ./privacy { Screen }
import ./property { ZoneId }
import ./revisions { Choice }
import ./settling { Office }
import ./sources { Entry, Skipped, Sources }
import ./zones { Names, Zones }

pub data Merged {
  outcomes: List<Outcome>,
  skipped: List<Skipped>,
  zones: Zones,
  names: Names,
  office: Office?,
}

// `decided` is none if there's no decisions file.
pub fn merge(
  take input: Sources,
  decided: List<Decision>? = none,
  public_only: Bool = false,
) -> Merged {
  spec sent = old input
  claim is_merge_of_all(result.outcomes, sent.entries, sent.zones)
  claim is_as_sent(result.outcomes, sent.entries) and loses_nothing(result.outcomes, sent.entries)
  claim is_grouped(result.outcomes) and adds_only_starts(result.outcomes)
  claim is_as_decided(result.outcomes, result.office) and result.office?.decisions == decided
  claim if public_only {
    keeps_private(result.outcomes) and hides_classless(result.outcomes, sent.entries)
  }

  claim if public_only { hides_with_series(result.outcomes) }
  claim knows_what_is_missing(result.outcomes)
  claim hides_only_marked(result.outcomes, sent.entries, public_only)
  claim zones.are_apart(result.names)
  claim identical(result.zones, sent.zones) and result.skipped == sent.skipped

  office = decided.map(all => Office(all, input))
  all = merge_entries(input.entries, input.zones, office, public_only)
  var used = Set<ZoneId>()
  for part in outcomes.published_parts(all) { used.add_all(zones.used_by(part.body)) }
  names = input.zones.published_names(used)
  Merged { outcomes: all, skipped: input.skipped, zones: input.zones, names, office }
}

// The kind of component, and its UID.
type Id = (Text, Text)

fn id_of(entry: Entry) -> Id { (entry.body.name, entry.uid) }

fn merge_entries(
  entries: [Entry],
  all_zones: Zones,
  office: Office?,
  public_only: Bool,
) -> List<Outcome> {
  claim is_merge_of_all(result, entries, all_zones)
  claim is_as_sent(result, entries) and loses_nothing(result, entries) and is_grouped(result)
  claim adds_only_starts(result) and is_as_decided(result, office)
  claim if public_only { keeps_private(result) and hides_with_series(result) }
  claim if public_only { hides_classless(result, entries) }
  claim hides_only_marked(result, entries, public_only) and knows_what_is_missing(result)

  // An event and a to-do with one UID are merged apart, but either could repeat the other.
  marked = if public_only { marked_uids(entries) } else { Set<Text>() }
  var all = List<Outcome>()
  groups = entries.group_by(entry => id_of(entry))
  for id, copies in groups {
    invariant every each in all { not _rest.has(id_of(each.choice.winner)) }
    invariant every key, group in groups { _rest.has(key) or loses_nothing(all, group) }
    invariant every key, group in groups {
      _rest.has(key) or is_merge_of(share_of(key, all), group, all_zones)
    }

    is_screened = marked.has(id.1)
    merged = merge_series(copies, all_zones, office, is_screened)
    prove every each in merged { id_of(each.choice.winner) == id }
    proof screened_by_uid(merged, copies, entries, id.1, public_only, is_screened)
    proof append_group(all, merged, id)
    all.append(merged)
  }

  all
}

fn marked_uids(entries: [Entry]) -> Set<Text> {
  claim every uid: Text { result.has(uid) == is_uid_marked(uid, entries) }

  var marked = Set<Text>()
  for entry in entries {
    if privacy.is_marked(entry) { marked.add(entry.uid) }
  }

  marked
}

// Merges all that has one identifier. The series comes first, and then its changes by date. Each
// has revision numbers of its own, so a newer series doesn't displace a change.
fn merge_series(
  copies: [Entry],
  all_zones: Zones,
  office: Office?,
  is_screened: Bool,
) -> List<Outcome> {
  proved require every entry in copies { id_of(entry) == id_of(copies[0]) }
  claim is_merge_of(result, copies, all_zones)
  claim is_as_sent(result, copies) and loses_nothing(result, copies) and is_grouped(result)
  claim adds_only_starts(result) and is_as_decided(result, office)
  claim every each in result { id_of(each.choice.winner) == id_of(copies[0]) }
  claim is_screened_if(is_screened, result, copies)
  claim hides_with_series(result) and knows_what_is_missing(result)

  originals = copies.filter(entry => entry.replaces is none)
  screen: Screen? = if is_screened { Screen(originals) } else { none }
  var series = List<Outcome>()
  if not originals.is_empty() {
    choice = revisions.choose(originals, office)
    visibility = screen?.visibility(choice) else :whole
    series.push(Outcome(choice, visibility, :fits, office))
  }

  changes = merge_changes(copies, series.first(), all_zones, office, screen)
  prove every each in series + changes { id_of(each.choice.winner) == id_of(copies[0]) }
  proof series_then_changes(series, changes, copies, all_zones)
  prove if not is_screened and copies.all(entry => not privacy.is_marked(entry)) {
    keeps_private(series + changes)
  } by {
    unmarked_are_safe(series, changes, copies, all_zones)
  }

  series + changes
}

// `head` is what came of the series, if there is one.
fn merge_changes(
  copies: [Entry],
  head: read Outcome?,
  all_zones: Zones,
  office: Office?,
  screen: Screen?,
) -> List<Outcome> {
  claim are_changes_of(result, head?.choice, copies, all_zones) and is_as_sent(result, copies)
  claim adds_only_starts(result) and is_as_decided(result, office)
  claim if screen is not none {
    keeps_private(result) and has_no_whole_classless(result)
  } else {
    are_whole(result)
  }

  claim if head?.visibility is some(:whole) {
    every each in result { each.visibility is not :left_out(none) }
  }

  claim if screen is not none and head is some(series) and series.visibility is not :whole {
    every each in result { each.visibility is :left_out(_) }
  }

  claim every at, each in result {
    each.choice.winner.replaces is not none and every j in 0..at {
      result[j].choice.winner.replaces != each.choice.winner.replaces
    }
  }

  claim every entry in copies {
    entry.replaces is none or any each in result {
      each.choice.winner.revision >= entry.revision
        and occurrences.may_mean(entry.replaces, each.choice.winner.replaces)
    }
  }

  if copies.all(entry => entry.replaces is none) { return [] }

  series = series_of(head?.choice, all_zones)
  dates = series?.dates
  changes = copies.filter_map(entry => occurrences.aligned(entry, dates, all_zones))

  // In date order, it's known whether a cancellation is withdrawn before any change outlives it.
  var merged = List<Outcome>(), stop: Entry? = none
  groups = occurrences.by_date(changes)
  for at, own in groups {
    invariant merged.size == at and stop == first_stop(merged)
    invariant every i in 0..at {
      merged[i].choice.copies == groups[i] and revisions.is_fair(merged[i].choice)
    }

    invariant every each in merged {
      each.fit == fitting.check(each.choice, series, stop, all_zones)
    }

    invariant adds_only_starts(merged) and is_as_decided(merged, office)

    choice = revisions.choose(own, office, head?.choice.title())
    visibility = screen?.visibility(choice, head) else :whole
    fit = fitting.check(choice, series, stop, all_zones)
    change = Outcome(choice, visibility, fit, office)
    if stop is none and is_stop(change) { stop = change.choice.winner }
    merged.push(change)
  }

  proof one_for_each_date(merged, groups, changes)
  proof changes_by_parts(merged, head?.choice, copies, all_zones, series, changes)
  merged
}

fn is_stop(outcome: Outcome) -> Bool {
  fitting.cancels_future(outcome.choice.winner) and not outcome.is_withdrawn()
}

fn series_of(choice: read Choice?, all_zones: Zones) -> Series? { Series(try choice, all_zones) }

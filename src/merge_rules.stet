// The words in which merge.stet claims rules 1 to 3, 10 and 12 of NOTES.md, and the lemmas of its
// proofs.

part of merge

// Each identifier's share of what's published is the merge of all its copies.
spec fn is_merge_of_all(published: [Chosen], entries: [Entry], all_zones: Zones) -> Bool {
  every entry in entries {
    is_merge_of(published_as(id_of(entry), published), copies_of(id_of(entry), entries), all_zones)
  }
}

spec fn published_as(id: Id, published: [Chosen]) -> [Chosen] {
  published.filter(each => id_of(each.entry) == id)
}

spec fn copies_of(id: Id, entries: [Entry]) -> [Entry] { entries.filter(each => id_of(each) == id) }

// The series comes first if there is one, and the rest are its changes.
spec fn is_merge_of(published: [Chosen], copies: [Entry], all_zones: Zones) -> Bool {
  opaque
  series = series_in(published)
  split = if series is none { 0 } else { 1 }
  is_choice_of(published[..split], copies.filter(entry => entry.replaces is none))
    and are_changes_of(published[split..], series, copies, all_zones)
}

spec fn series_in(published: [Chosen]) -> Entry? {
  if published.size > 0 and published[0].entry.replaces is none { published[0].entry } else { none }
}

// Changes are matched with the series that's published, and are checked against that one.
spec fn are_changes_of(
  published: [Chosen],
  series: Entry?,
  copies: [Entry],
  all_zones: Zones,
) -> Bool {
  opaque
  dates = dates_of(series, all_zones)
  changes = copies.filter_map(entry => occurrences.aligned(entry, dates, all_zones))
  changed = fitting.still_changed(changes, copies, series)
  is_choice_of(published, changes) and every each in published {
    each.fit == fitting.check(each.entry, series, dates, all_zones, first_stop(published), changed)
  }
}

spec fn first_stop(by_date: [Chosen]) -> Entry? {
  by_date.first_where(each => is_stop(each))?.entry
}

// Nothing is made up, lost, set back to an older revision or published twice, and the rivals are
// exactly the copies that tie with a published one and say something else.
spec fn is_choice_of(published: [Chosen], copies: [Entry]) -> Bool {
  (every chosen in published { is_drawn_from(chosen, copies) })
    and (every entry in copies {
      any chosen in published { stands_for(chosen, entry) }
    })
    and every i in 0..published.size {
      every j in 0..i { published[i].entry.replaces != published[j].entry.replaces }
    }
}

spec fn is_drawn_from(chosen: Chosen, copies: [Entry]) -> Bool {
  copies.has(chosen.entry)
    and every rival in chosen.rivals { copies.has(rival) and is_rival(rival, chosen.entry) }
}

spec fn stands_for(chosen: Chosen, entry: Entry) -> Bool {
  chosen.entry.replaces == entry.replaces
    and chosen.entry.revision >= entry.revision
    and (not is_rival(entry, chosen.entry) or chosen.rivals.has(entry))
}

spec fn is_rival(entry: Entry, winner: Entry) -> Bool {
  entry.replaces == winner.replaces
    and entry.revision == winner.revision
    and entry.content() returns _
    and winner.content() returns _
    and entry.content() != winner.content()
}

// The rest say what would harm families, without leaning on how occurrences are matched.

// No entry is made up, or pieced together from several copies.
spec fn is_as_sent(published: [Chosen], entries: [Entry]) -> Bool {
  every each in published {
    any entry in entries { occurrences.is_same_copy(each.entry, entry) }
  }
}

// Only a bare cancellation is published with more than its own lines.
spec fn adds_only_starts(published: [Chosen]) -> Bool {
  every each in published {
    if each.addition is some(added) {
      cancellations.is_bare(each.entry) and cancellations.fills_gaps(added.body, each.entry.body)
    }
  }
}

spec fn loses_nothing(published: [Chosen], entries: [Entry]) -> Bool {
  every entry in entries {
    any each in published {
      id_of(each.entry) == id_of(entry)
        and each.entry.revision >= entry.revision
        and occurrences.may_mean(entry.replaces, each.entry.replaces)
    }
  }
}

// Nothing is settled unless a decision says so of the very revision that won, and nothing is left
// out but a change that doesn't fit its series.
spec fn is_as_decided(published: [Chosen], office: Office?) -> Bool {
  every each in published { follows_office(each, office) }
}

spec fn was_done(action: Action, chosen: Chosen) -> Bool {
  any ruling in chosen.rulings { ruling.action == action and ruling.unused is none }
}

spec fn follows_office(chosen: Chosen, office: Office?) -> Bool {
  every ruling in chosen.rulings {
    is_decided(ruling, chosen, office)
      and if ruling.action == :withdraw and ruling.unused is none { chosen.fit is :misfit(_) }
  }
}

spec fn has_only_choices(chosen: Chosen, office: Office?) -> Bool {
  (every entry in chosen.tied { is_level(entry, chosen.entry) })
    and every ruling in chosen.rulings {
      ruling.action == :choose and is_decided(ruling, chosen, office)
    }
}

spec fn is_decided(ruling: Ruling, chosen: Chosen, office: Office?) -> Bool {
  deciding = office else return false
  named = chosen.tied.get(ruling.named) else return false
  is_level(named, chosen.entry)
    and (ruling.unused is not none or any decision in deciding.decisions {
      decision.request is :settle(action, name, _)
        and action == ruling.action
        and (name.source, name.revision, name.uid) == (named.place.file, named.revision, named.uid)
    })
}

spec fn keeps_private(published: [Chosen]) -> Bool {
  every each in published { privacy.is_safe(each.visibility, each) }
}

// A cancellation with no CLASS may repeat any copy with its UID, so it's only published whole if
// none of those is marked.
spec fn hides_classless(published: [Chosen], entries: [Entry]) -> Bool {
  every each in published {
    if each.visibility is :whole and each.entry.is_cancelled() {
      each.entry.body.first("CLASS") is not none or not is_uid_marked(each.entry.uid, entries)
    }
  }
}

spec fn has_no_whole_classless(published: [Chosen]) -> Bool {
  every each in published {
    each.visibility is not :whole or not privacy.is_classless_cancellation(each.entry)
  }
}

// What comes of merging one identifier's copies, with a screen or without.
spec fn is_screened_if(is_screened: Bool, published: [Chosen], copies: [Entry]) -> Bool {
  if is_screened {
    return keeps_private(published) and has_no_whole_classless(published)
  }

  are_whole(published)
    and (keeps_private(published) or any entry in copies { privacy.is_marked(entry) })
}

spec fn is_uid_marked(uid: Text, entries: [Entry]) -> Bool {
  any entry in entries { entry.uid == uid and privacy.is_marked(entry) }
}

// No change is published unless its series, if it has one, is published whole.
spec fn hides_with_series(published: [Chosen]) -> Bool {
  every series in published {
    series.entry.replaces is not none or series.visibility is :whole or every each in published {
      id_of(each.entry) != id_of(series.entry)
        or each.entry.replaces is none
        or each.visibility is :left_out
    }
  }
}

// Families get its series, but not this change to it.
pub spec fn is_missing_from_series(change: Chosen, published: [Chosen]) -> Bool {
  change.entry.replaces is not none and change.visibility is :left_out and any series in published {
    id_of(series.entry) == id_of(change.entry)
      and series.entry.replaces is none
      and series.visibility is :whole
  }
}

spec fn knows_what_is_missing(published: [Chosen]) -> Bool {
  every each in published {
    if is_missing_from_series(each, published) { each.missing_from is not none }
  }
}

// Nothing is held back without the option, or unless a copy with its UID is marked.
spec fn hides_only_marked(published: [Chosen], entries: [Entry], public_only: Bool) -> Bool {
  every each in published {
    each.visibility is :whole or (public_only and is_uid_marked(each.entry.uid, entries))
  }
}

spec fn are_whole(published: [Chosen]) -> Bool {
  every each in published { each.visibility is :whole }
}

// An entry that isn't the first with its identifier is a change for an occurrence of its own,
// and comes straight after another with that identifier.
spec fn is_grouped(published: [Chosen]) -> Bool {
  every i in 0..published.size {
    every j in 0..i {
      if id_of(published[j].entry) == id_of(published[i].entry) {
        published[i].entry.replaces is not none
          and published[i].entry.replaces != published[j].entry.replaces
          and id_of(published[i - 1].entry) == id_of(published[i].entry)
      }
    }
  }
}

proof fn same_copies_keep_choice(before: [Chosen], after: [Chosen], copies: [Entry]) {
  require is_choice_of(before, copies), have_same_copies(before, after)
  claim is_choice_of(after, copies)
}

spec fn have_same_copies(before: [Chosen], after: [Chosen]) -> Bool {
  before.size == after.size and every i in 0..after.size {
    after[i].entry == before[i].entry and after[i].rivals == before[i].rivals
  }
}

// It's still a copy of the same occurrence with the same revision number, and has the right rivals.
spec fn is_swapped_fairly(before: Chosen, after: Chosen, copies: [Entry]) -> Bool {
  is_level(after.entry, before.entry)
    and is_drawn_from(after, copies)
    and every entry in copies { not is_rival(entry, after.entry) or after.rivals.has(entry) }
}

spec fn are_tied(tied: [Entry], entry: Entry, copies: [Entry]) -> Bool {
  (every each in tied { copies.has(each) and is_level(each, entry) })
    and every each in copies { not is_level(each, entry) or tied.has(each) }
}

spec fn is_level(entry: Entry, other: Entry) -> Bool {
  entry.replaces == other.replaces and entry.revision == other.revision
}

proof fn swaps_keep_choice(before: [Chosen], after: [Chosen], copies: [Entry]) {
  require is_choice_of(before, copies), before.size == after.size
  require every i in 0..after.size { is_swapped_fairly(before[i], after[i], copies) }
  claim is_choice_of(after, copies)
}

proof fn order_keeps_choice(before: [Chosen], after: [Chosen], copies: [Entry]) {
  require is_choice_of(before, copies), is_permutation(after, before)
  claim is_choice_of(after, copies)
}

proof fn append_group(before: [Chosen], group: [Chosen], id: Id) {
  require is_grouped(before), is_grouped(group)
  require every each in before { id_of(each.entry) != id }
  require every each in group { id_of(each.entry) == id }
  claim is_grouped(before + group)
  claim every key: Id {
    published_as(key, before + group) == if key == id { group } else { published_as(key, before) }
  }
}

proof fn series_then_changes(
  series: [Chosen],
  changes: [Chosen],
  copies: [Entry],
  all_zones: Zones,
) {
  require is_choice_of(series, copies.filter(entry => entry.replaces is none))
  require are_changes_of(changes, series.first()?.entry, copies, all_zones)
  require every each in changes { each.entry.replaces is not none }
  claim is_merge_of(series + changes, copies, all_zones)
  claim series.size <= 1 and every each in series { each.entry.replaces is none }

  prove series.size <= 1 by {
    prove every each in series { each.entry.replaces is none }
  }

  prove series_in(series + changes) == series.first()?.entry
  prove (series + changes)[..series.size] == series and (series + changes)[series.size..] == changes
}

proof fn changes_by_parts(
  published: [Chosen],
  series: Entry?,
  copies: [Entry],
  all_zones: Zones,
  dates: Schedule?,
  changes: [Entry],
) {
  require identical(dates, dates_of(series, all_zones))
  require changes == copies.filter_map(entry => occurrences.aligned(entry, dates, all_zones))
  require is_choice_of(published, changes)

  spec changed = fitting.still_changed(changes, copies, series)

  require every each in published {
    each.fit == fitting.check(each.entry, series, dates, all_zones, first_stop(published), changed)
  }

  claim are_changes_of(published, series, copies, all_zones)
}

proof fn screened_by_uid(
  group: [Chosen],
  copies: [Entry],
  entries: [Entry],
  uid: Text,
  public_only: Bool,
  is_screened: Bool,
) {
  require every entry in copies { entries.has(entry) and entry.uid == uid }
  require every each in group { each.entry.uid == uid }
  require is_screened == (public_only and is_uid_marked(uid, entries))
  require is_screened_if(is_screened, group, copies), is_as_sent(group, copies)
  claim if public_only { keeps_private(group) and hides_classless(group, entries) }
  claim hides_only_marked(group, entries, public_only) and is_as_sent(group, entries)
}

proof fn unmarked_are_safe(series: [Chosen], changes: [Chosen], copies: [Entry], all_zones: Zones) {
  require is_choice_of(series, copies.filter(entry => entry.replaces is none))
  require are_changes_of(changes, series.first()?.entry, copies, all_zones)
  require are_whole(series), are_whole(changes)
  require every entry in copies { not privacy.is_marked(entry) }
  claim keeps_private(series + changes)

  spec dates = dates_of(series.first()?.entry, all_zones)
  spec aligned = copies.filter_map(entry => occurrences.aligned(entry, dates, all_zones))
  prove is_choice_of(changes, aligned)
  prove every entry in aligned {
    any sent in copies { occurrences.is_same_copy(entry, sent) }
  }

  prove every entry in aligned { not privacy.is_marked(entry) }
}

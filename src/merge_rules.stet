// The words in which merge.stet claims rules 1 to 3, 10 and 12 of NOTES.md, and the lemmas of its
// proofs.

part of merge

// Each identifier's share of what's published is the merge of all its copies.
spec fn is_merge_of_all(published: [Outcome], entries: [Entry], all_zones: Zones) -> Bool {
  every entry in entries {
    is_merge_of(published_as(id_of(entry), published), copies_of(id_of(entry), entries), all_zones)
  }
}

spec fn published_as(id: Id, published: [Outcome]) -> [Outcome] {
  published.filter(each => id_of(each.choice.winner) == id)
}

spec fn copies_of(id: Id, entries: [Entry]) -> [Entry] { entries.filter(each => id_of(each) == id) }

// The series comes first if there is one, and the rest are its changes.
spec fn is_merge_of(published: [Outcome], copies: [Entry], all_zones: Zones) -> Bool {
  opaque
  series = series_in(published)
  split = if series is none { 0 } else { 1 }
  is_choice_of(published[..split], copies.filter(entry => entry.replaces is none))
    and are_changes_of(published[split..], series, copies, all_zones)
}

spec fn series_in(published: [Outcome]) -> Choice? {
  if published.size > 0 and published[0].choice.winner.replaces is none {
    published[0].choice
  } else {
    none
  }
}

// Changes are matched with the series that's published, and are checked against that one.
spec fn are_changes_of(
  published: [Outcome],
  head: Choice?,
  copies: [Entry],
  all_zones: Zones,
) -> Bool {
  opaque
  series = series_of(head, all_zones)
  changes = copies.filter_map(entry => occurrences.aligned(entry, series?.dates, all_zones))
  is_choice_of(published, changes) and every each in published {
    each.fit == fitting.check(each.choice, series, first_stop(published), all_zones)
  }
}

spec fn first_stop(by_date: [Outcome]) -> Entry? {
  by_date.first_where(each => is_stop(each))?.choice.winner
}

// Nothing is made up, lost, set back to an older revision or published twice, and the rivals are
// exactly the copies that tie with a published one and say something else.
spec fn is_choice_of(published: [Outcome], copies: [Entry]) -> Bool {
  (every outcome in published { is_drawn_from(outcome, copies) })
    and (every entry in copies {
      any outcome in published { stands_for(outcome, entry) }
    })
    and every i in 0..published.size {
      every j in 0..i {
        published[i].choice.winner.replaces != published[j].choice.winner.replaces
      }
    }
}

spec fn is_drawn_from(outcome: Outcome, copies: [Entry]) -> Bool {
  copies.has(outcome.choice.winner) and every rival in outcome.choice.rivals {
    copies.has(rival) and is_rival(rival, outcome.choice.winner)
  }
}

spec fn stands_for(outcome: Outcome, entry: Entry) -> Bool {
  outcome.choice.winner.replaces == entry.replaces
    and outcome.choice.winner.revision >= entry.revision
    and (not is_rival(entry, outcome.choice.winner) or outcome.choice.rivals.has(entry))
}

spec fn is_rival(entry: Entry, winner: Entry) -> Bool {
  entry.replaces == winner.replaces
    and entry.revision == winner.revision
    and entry.content() returns _
    and winner.content() returns _
    and entry.content() != winner.content()
}

// The rest say what would harm families, without leaning on how occurrences are matched.

// No entry is made up, or pieced together from several copies.
spec fn is_as_sent(published: [Outcome], entries: [Entry]) -> Bool {
  every each in published {
    any entry in entries { occurrences.is_same_copy(each.choice.winner, entry) }
  }
}

spec fn adds_only_starts(published: [Outcome]) -> Bool {
  every each in published { revisions.adds_only_start(each.choice) }
}

spec fn loses_nothing(published: [Outcome], entries: [Entry]) -> Bool {
  every entry in entries {
    any each in published {
      id_of(each.choice.winner) == id_of(entry)
        and each.choice.winner.revision >= entry.revision
        and occurrences.may_mean(entry.replaces, each.choice.winner.replaces)
    }
  }
}

// Nothing is settled unless a decision says so of the very revision that won, and nothing is left
// out but a change that doesn't fit its series.
spec fn is_as_decided(published: [Outcome], office: Office?) -> Bool {
  every each in published { follows_office(each, office) }
}

spec fn follows_office(outcome: Outcome, office: Office?) -> Bool {
  every ruling in outcome.choice.rulings + outcome.rulings {
    revisions.is_decided(ruling, outcome.choice, office)
      and if ruling.action == :withdraw and ruling.unused is none { outcome.fit is :misfit(_) }
  }
}

spec fn keeps_private(published: [Outcome]) -> Bool {
  every each in published { privacy.is_safe(each.visibility, each.choice) }
}

// A cancellation with no CLASS may repeat any copy with its UID, so it's only published whole if
// none of those is marked.
spec fn hides_classless(published: [Outcome], entries: [Entry]) -> Bool {
  every each in published {
    if each.visibility is :whole and each.choice.winner.is_cancelled() {
      each.choice.winner.body.first("CLASS") is not none
        or not is_uid_marked(each.choice.winner.uid, entries)
    }
  }
}

spec fn has_no_whole_classless(published: [Outcome]) -> Bool {
  every each in published {
    each.visibility is not :whole or not privacy.is_classless_cancellation(each.choice.winner)
  }
}

// What comes of merging one identifier's copies, with a screen or without.
spec fn is_screened_if(is_screened: Bool, published: [Outcome], copies: [Entry]) -> Bool {
  if is_screened {
    return keeps_private(published) and has_no_whole_classless(published)
  }

  are_whole(published)
    and (keeps_private(published) or any entry in copies { privacy.is_marked(entry) })
}

spec fn is_uid_marked(uid: Text, entries: [Entry]) -> Bool {
  any entry in entries { entry.uid == uid and privacy.is_marked(entry) }
}

// No change is published unless its series, if it has one, is published whole.
spec fn hides_with_series(published: [Outcome]) -> Bool {
  every series in published {
    series.choice.winner.replaces is not none
      or series.visibility is :whole
      or every each in published {
        id_of(each.choice.winner) != id_of(series.choice.winner)
          or each.choice.winner.replaces is none
          or each.visibility is :left_out(_)
      }
  }
}

// Families get its series, but not this change to it.
pub spec fn is_missing_from_series(change: Outcome, published: [Outcome]) -> Bool {
  change.choice.winner.replaces is not none
    and change.visibility is :left_out(_)
    and any series in published {
      id_of(series.choice.winner) == id_of(change.choice.winner)
        and series.choice.winner.replaces is none
        and series.visibility is :whole
    }
}

spec fn knows_what_is_missing(published: [Outcome]) -> Bool {
  every each in published {
    if is_missing_from_series(each, published) { each.visibility is :left_out(some(_)) }
  }
}

// Nothing is held back without the option, or unless a copy with its UID is marked.
spec fn hides_only_marked(published: [Outcome], entries: [Entry], public_only: Bool) -> Bool {
  every each in published {
    each.visibility is :whole or (public_only and is_uid_marked(each.choice.winner.uid, entries))
  }
}

spec fn are_whole(published: [Outcome]) -> Bool {
  every each in published { each.visibility is :whole }
}

// An entry that isn't the first with its identifier is a change for an occurrence of its own,
// and comes straight after another with that identifier.
spec fn is_grouped(published: [Outcome]) -> Bool {
  every i in 0..published.size {
    every j in 0..i {
      if id_of(published[j].choice.winner) == id_of(published[i].choice.winner) {
        published[i].choice.winner.replaces is not none
          and published[i].choice.winner.replaces != published[j].choice.winner.replaces
          and id_of(published[i - 1].choice.winner) == id_of(published[i].choice.winner)
      }
    }
  }
}

proof fn append_group(before: [Outcome], group: [Outcome], id: Id) {
  require is_grouped(before), is_grouped(group)
  require every each in before { id_of(each.choice.winner) != id }
  require every each in group { id_of(each.choice.winner) == id }
  claim is_grouped(before + group)
  claim every key: Id {
    published_as(key, before + group) == if key == id { group } else { published_as(key, before) }
  }
}

proof fn series_then_changes(
  series: [Outcome],
  changes: [Outcome],
  copies: [Entry],
  all_zones: Zones,
) {
  require is_choice_of(series, copies.filter(entry => entry.replaces is none))
  require are_changes_of(changes, series.first()?.choice, copies, all_zones)
  require every each in changes { each.choice.winner.replaces is not none }
  claim is_merge_of(series + changes, copies, all_zones)
  claim series.size <= 1 and every each in series { each.choice.winner.replaces is none }

  prove series.size <= 1 by {
    prove every each in series { each.choice.winner.replaces is none }
  }

  prove series_in(series + changes) == series.first()?.choice
  prove (series + changes)[..series.size] == series and (series + changes)[series.size..] == changes
}

proof fn screened_by_uid(
  group: [Outcome],
  copies: [Entry],
  entries: [Entry],
  uid: Text,
  public_only: Bool,
  is_screened: Bool,
) {
  require every entry in copies { entries.has(entry) and entry.uid == uid }
  require every each in group { each.choice.winner.uid == uid }
  require is_screened == (public_only and is_uid_marked(uid, entries))
  require is_screened_if(is_screened, group, copies), is_as_sent(group, copies)
  claim if public_only { keeps_private(group) and hides_classless(group, entries) }
  claim hides_only_marked(group, entries, public_only) and is_as_sent(group, entries)
}

proof fn unmarked_are_safe(
  series: [Outcome],
  changes: [Outcome],
  copies: [Entry],
  all_zones: Zones,
) {
  require is_choice_of(series, copies.filter(entry => entry.replaces is none))
  require are_changes_of(changes, series.first()?.choice, copies, all_zones)
  require are_whole(series), are_whole(changes)
  require every entry in copies { not privacy.is_marked(entry) }
  claim keeps_private(series + changes)

  spec dates = series_of(series.first()?.choice, all_zones)?.dates
  spec aligned = copies.filter_map(entry => occurrences.aligned(entry, dates, all_zones))
  prove is_choice_of(changes, aligned)
  prove every entry in aligned {
    any sent in copies { occurrences.is_same_copy(entry, sent) }
  }

  prove every entry in aligned { not privacy.is_marked(entry) }
}

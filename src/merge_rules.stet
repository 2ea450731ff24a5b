// The words in which merge.stet claims its share of the rules in NOTES.md. Each section names its
// rules, and README.md says how far each is proved. The lemmas are in merge_lemmas.stet.

part of merge

// Revisions, ties and changes (rules 1 to 3).

// Each identifier's share of the outcomes is the merge of all its copies.
spec fn is_merge_of_all(merged: [Outcome], entries: [Entry], all_zones: Zones) -> Bool {
  every entry in entries {
    is_merge_of(share_of(id_of(entry), merged), copies_of(id_of(entry), entries), all_zones)
  }
}

spec fn share_of(id: Id, merged: [Outcome]) -> [Outcome] {
  merged.filter(each => id_of(each.choice.winner) == id)
}

spec fn copies_of(id: Id, entries: [Entry]) -> [Entry] { entries.filter(each => id_of(each) == id) }

// The series comes first if there is one, and the rest are its changes.
spec fn is_merge_of(merged: [Outcome], copies: [Entry], all_zones: Zones) -> Bool {
  opaque
  series = series_in(merged)
  split = if series is none { 0 } else { 1 }
  is_choice_of(merged[..split], copies.filter(entry => entry.replaces is none))
    and are_changes_of(merged[split..], series, copies, all_zones)
}

spec fn series_in(merged: [Outcome]) -> Choice? {
  if merged.size > 0 and merged[0].choice.winner.replaces is none { merged[0].choice } else { none }
}

// Changes are matched with the series that's published, and are checked against that one.
spec fn are_changes_of(
  merged: [Outcome],
  head: Choice?,
  copies: [Entry],
  all_zones: Zones,
) -> Bool {
  opaque
  series = series_of(head, all_zones)
  changes = copies.filter_map(entry => occurrences.aligned(entry, series?.dates, all_zones))
  is_choice_of(merged, changes) and every each in merged {
    each.fit == fitting.check(each.choice, series, first_stop(merged), all_zones)
  }
}

spec fn first_stop(by_date: [Outcome]) -> Entry? {
  by_date.first_where(each => is_stop(each))?.choice.winner
}

// Each occurrence has exactly one outcome. So nothing is made up, lost or published twice.
spec fn is_choice_of(merged: [Outcome], copies: [Entry]) -> Bool {
  (every each in merged { is_drawn_from(each.choice, copies) })
    and (every entry in copies {
      any each in merged { each.choice.winner.replaces == entry.replaces }
    })
    and every i in 0..merged.size {
      every j in 0..i {
        merged[i].choice.winner.replaces != merged[j].choice.winner.replaces
      }
    }
}

// It's a fair choice among all the copies of its occurrence, and no others.
spec fn is_drawn_from(choice: Choice, copies: [Entry]) -> Bool {
  revisions.is_fair(choice)
    and choice.copies == copies.filter(entry => entry.replaces == choice.winner.replaces)
}

// What would harm families (rules 1, 3 and 7), without leaning on how occurrences are matched.

// No entry is made up, or pieced together from several copies.
spec fn is_as_sent(merged: [Outcome], entries: [Entry]) -> Bool {
  every each in merged {
    any entry in entries { occurrences.is_same_copy(each.choice.winner, entry) }
  }
}

spec fn adds_only_starts(merged: [Outcome]) -> Bool {
  every each in merged { revisions.adds_only_start(each.choice) }
}

spec fn loses_nothing(merged: [Outcome], entries: [Entry]) -> Bool {
  every entry in entries {
    any each in merged {
      id_of(each.choice.winner) == id_of(entry)
        and each.choice.winner.revision >= entry.revision
        and occurrences.may_mean(entry.replaces, each.choice.winner.replaces)
    }
  }
}

// An entry that isn't the first with its identifier is a change to an occurrence of its own,
// and comes straight after another with that identifier.
spec fn is_grouped(merged: [Outcome]) -> Bool {
  every i in 0..merged.size {
    every j in 0..i {
      if id_of(merged[j].choice.winner) == id_of(merged[i].choice.winner) {
        merged[i].choice.winner.replaces is not none
          and merged[i].choice.winner.replaces != merged[j].choice.winner.replaces
          and id_of(merged[i - 1].choice.winner) == id_of(merged[i].choice.winner)
      }
    }
  }
}

// The office's decisions (rules 1, 2 and 8).

// Nothing is settled unless a decision says so of the very revision that won, and nothing is
// withdrawn but a change that doesn't fit its series.
spec fn is_as_decided(merged: [Outcome], office: Office?) -> Bool {
  every each in merged { follows_office(each, office) }
}

spec fn follows_office(outcome: Outcome, office: Office?) -> Bool {
  every ruling in outcome.choice.rulings + outcome.rulings {
    revisions.is_decided(ruling, outcome.choice, office)
      and if ruling.action == :withdraw and ruling.unused is none { outcome.fit is :misfit(_) }
  }
}

// Private events (rules 9 and 10).

spec fn keeps_private(merged: [Outcome]) -> Bool {
  every each in merged { privacy.is_safe(each.visibility, each.choice) }
}

// A cancellation with no CLASS may repeat any copy with its UID, so it's only published whole if
// none of those is marked.
spec fn hides_classless(merged: [Outcome], entries: [Entry]) -> Bool {
  every each in merged {
    if each.visibility is :whole and each.choice.winner.is_cancelled() {
      each.choice.winner.body.first("CLASS") is not none
        or not is_uid_marked(each.choice.winner.uid, entries)
    }
  }
}

spec fn is_uid_marked(uid: Text, entries: [Entry]) -> Bool {
  any entry in entries { entry.uid == uid and privacy.is_marked(entry) }
}

// No change is published unless its series, if it has one, is published whole.
spec fn hides_with_series(merged: [Outcome]) -> Bool {
  every series in merged {
    series.choice.winner.replaces is not none
      or series.visibility is :whole
      or every each in merged {
        id_of(each.choice.winner) != id_of(series.choice.winner)
          or each.choice.winner.replaces is none
          or each.visibility is :left_out(_)
      }
  }
}

// Families get its series, but not this change to it.
pub spec fn is_missing_from_series(change: Outcome, merged: [Outcome]) -> Bool {
  change.choice.winner.replaces is not none
    and change.visibility is :left_out(_)
    and any series in merged {
      id_of(series.choice.winner) == id_of(change.choice.winner)
        and series.choice.winner.replaces is none
        and series.visibility is :whole
    }
}

spec fn knows_what_is_missing(merged: [Outcome]) -> Bool {
  every each in merged {
    if is_missing_from_series(each, merged) { each.visibility is :left_out(some(_)) }
  }
}

// Nothing is kept from families as private without the option, or if no copy with its UID is
// marked.
spec fn hides_only_marked(merged: [Outcome], entries: [Entry], public_only: Bool) -> Bool {
  every each in merged {
    each.visibility is :whole or (public_only and is_uid_marked(each.choice.winner.uid, entries))
  }
}

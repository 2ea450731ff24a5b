// The steps of merge.stet's proofs. What they prove is in merge_rules.stet.

part of merge

// What comes of merging one identifier's copies, with a screen or without.
spec fn is_screened_if(is_screened: Bool, merged: [Outcome], copies: [Entry]) -> Bool {
  if is_screened {
    return keeps_private(merged) and has_no_whole_classless(merged)
  }

  are_whole(merged) and (keeps_private(merged) or any entry in copies { privacy.is_marked(entry) })
}

spec fn has_no_whole_classless(merged: [Outcome]) -> Bool {
  every each in merged {
    each.visibility is not :whole or not privacy.is_classless_cancellation(each.choice.winner)
  }
}

spec fn are_whole(merged: [Outcome]) -> Bool {
  every each in merged { each.visibility is :whole }
}

proof fn append_group(before: [Outcome], group: [Outcome], id: Id) {
  require is_grouped(before), is_grouped(group)
  require every each in before { id_of(each.choice.winner) != id }
  require every each in group { id_of(each.choice.winner) == id }
  claim is_grouped(before + group)
  claim every key: Id {
    share_of(key, before + group) == if key == id { group } else { share_of(key, before) }
  }
}

proof fn one_for_each_date(merged: [Outcome], groups: [List<Entry>], changes: [Entry]) {
  require occurrences.are_by_date(groups, changes), merged.size == groups.size
  require every at, each in merged {
    each.choice.copies == groups[at] and revisions.is_fair(each.choice)
  }

  claim is_choice_of(merged, changes) and every each in merged { changes.has(each.choice.winner) }
  claim every change in changes {
    any each in merged {
      each.choice.winner.replaces == change.replaces
        and each.choice.winner.revision >= change.revision
    }
  }

  prove every at, each in merged { each.choice.winner.replaces == groups[at][0].replaces }
}

proof fn changes_by_parts(
  merged: [Outcome],
  head: Choice?,
  copies: [Entry],
  all_zones: Zones,
  series: Series?,
  changes: [Entry],
) {
  require identical(series, series_of(head, all_zones))
  require changes
    == copies.filter_map(entry => occurrences.aligned(entry, series?.dates, all_zones))
  require is_choice_of(merged, changes)
  require every each in merged {
    each.fit == fitting.check(each.choice, series, first_stop(merged), all_zones)
  }

  claim are_changes_of(merged, head, copies, all_zones)
}

proof fn series_then_changes(
  series: [Outcome],
  changes: [Outcome],
  copies: [Entry],
  all_zones: Zones,
) {
  require is_choice_of(series, copies.filter(entry => entry.replaces is none))
  require are_changes_of(changes, series.first()?.choice, copies, all_zones)
  require every each in changes { each.choice.winner.replaces is not none }
  claim is_merge_of(series + changes, copies, all_zones)
  claim series.size <= 1 and every each in series { each.choice.winner.replaces is none }

  prove series.size <= 1 by {
    prove every each in series { each.choice.winner.replaces is none }
  }

  prove series_in(series + changes) == series.first()?.choice
  prove (series + changes)[..series.size] == series and (series + changes)[series.size..] == changes
}

proof fn screened_by_uid(
  group: [Outcome],
  copies: [Entry],
  entries: [Entry],
  uid: Text,
  public_only: Bool,
  is_screened: Bool,
) {
  require every entry in copies { entries.has(entry) and entry.uid == uid }
  require every each in group { each.choice.winner.uid == uid }
  require is_screened == (public_only and is_uid_marked(uid, entries))
  require is_screened_if(is_screened, group, copies), is_as_sent(group, copies)
  claim if public_only { keeps_private(group) and hides_classless(group, entries) }
  claim hides_only_marked(group, entries, public_only) and is_as_sent(group, entries)
}

proof fn unmarked_are_safe(
  series: [Outcome],
  changes: [Outcome],
  copies: [Entry],
  all_zones: Zones,
) {
  require is_choice_of(series, copies.filter(entry => entry.replaces is none))
  require are_changes_of(changes, series.first()?.choice, copies, all_zones)
  require are_whole(series), are_whole(changes)
  require every entry in copies { not privacy.is_marked(entry) }
  claim keeps_private(series + changes)

  spec dates = series_of(series.first()?.choice, all_zones)?.dates
  spec aligned = copies.filter_map(entry => occurrences.aligned(entry, dates, all_zones))
  prove is_choice_of(changes, aligned)
  prove every entry in aligned {
    any sent in copies { occurrences.is_same_copy(entry, sent) }
  }

  prove every entry in aligned { not privacy.is_marked(entry) }
}

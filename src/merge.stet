// Merges the sources into one calendar.

part merge_rules

import ./cancellations
import ./component { Component, Place }
import ./conflicts { Conflict, Kind }
import ./decisions { Action, Decision }
import ./details { Detail }
import ./fitting { Fit }
import ./occurrences
import ./folding
import ./privacy { Screen, Visibility }
import ./property { Property, ZoneId }
import ./revisions { Candidate, Standing }
import ./schedule { Schedule }
import ./settling { Office, Ruling }
import ./sources { Entry, Skipped, Sources }
import ./times { Time }
import ./zones { Names, Zones }

// An entry that's published, unless it's withdrawn or left out. Its rivals have the same revision
// number, but say something else.
pub data Chosen {
  entry: Entry,
  rivals: List<Entry>,
  fit: Fit = :fits,

  // The older copies that changed other occurrences too, which this one doesn't.
  cut_short: List<Entry> = [],

  // The start and the title that a bare cancellation gets. They're kept out of `entry`, so that
  // they play no part in matching or comparing copies.
  addition: Entry? = none,

  // If there's a decisions file, these are all the copies with the winning revision number, in the
  // order read, and what came of the decisions that name them.
  tied: List<Entry> = [],
  rulings: List<Ruling> = [],

  // It's only ever less than whole under --public-only.
  visibility: Visibility = :whole,

  // Where its series is, if that's published whole and this change to it is left out.
  missing_from: Place? = none,
}

pub fn Chosen.is_published(self) -> Bool { not @is_withdrawn() and @visibility is not :left_out }

pub fn Chosen.is_withdrawn(self) -> Bool {
  claim result == was_done(:withdraw, self)

  settling.used(:withdraw, self) is not none
}

pub fn Chosen.has_open_tie(self) -> Bool {
  claim result or @rivals.is_empty() or was_done(:choose, self) or was_done(:withdraw, self)

  not @rivals.is_empty() and settling.used(:choose, self) is none and not @is_withdrawn()
}

// Returns true if a decision has settled whatever conflicts it has, apart from a tie.
pub fn Chosen.is_settled(self) -> Bool {
  claim result == (was_done(:withdraw, self) or was_done(:accept, self))

  @is_withdrawn() or settling.used(:accept, self) is not none
}

pub fn Chosen.conflicts(self) -> List<Conflict> { conflicts.of(self) }

// Returns its conflict of this kind, unless it has none or the office has settled it.
pub fn Chosen.open_conflict(self, kind: Kind) -> Conflict? {
  conflict = try @conflicts().first_where(each => conflicts.kind_of(each) == kind)
  is_open = if kind is :tie { @has_open_tie() } else { not @is_settled() }
  if is_open { conflict } else { none }
}

// Returns what's published, before its zones are renamed.
pub fn Chosen.body(self) -> Component {
  claim result.name == @entry.body.name
  claim if @visibility is not :only_cancellation(_) {
    result.children == @entry.body.children
      and result.properties == @entry.body.properties + (@addition?.body.properties else [])
  }

  claim if @visibility is :only_cancellation(_) and privacy.is_safe(@visibility, self) {
    privacy.tells_nothing(result)
  }

  if @visibility is :only_cancellation(parts) {
    properties = parts.flat_map(part => copy part.body.properties)
    return Component { name: @entry.body.name, properties }
  }

  var body = @entry.body.value
  if @addition is some(added) { body.properties.extend(added.body.properties) }
  body
}

// The copies whose lines are published. Each is read in its own calendar.
pub fn parts_of(chosen: [Chosen]) -> List<read Entry> {
  var parts = List<read Entry>()
  for each in chosen {
    if not each.is_published() { continue }

    if each.visibility is :only_cancellation(stripped) {
      for part in stripped { parts.push(part) }
    } else {
      parts.push(each.entry)
      if each.addition is some(added) { parts.push(added) }
    }
  }

  parts
}

pub data Merged {
  chosen: List<Chosen>,
  skipped: List<Skipped>,
  zones: Zones,
  names: Names,
  office: Office?,
}

// `decided` is none if there's no decisions file.
pub fn merge(
  take input: Sources,
  decided: List<Decision>? = none,
  public_only: Bool = false,
) -> Merged {
  spec sent = old input
  claim is_merge_of_all(result.chosen, sent.entries, sent.zones)
  claim is_as_sent(result.chosen, sent.entries) and loses_nothing(result.chosen, sent.entries)
  claim is_grouped(result.chosen) and adds_only_starts(result.chosen)
  claim is_as_decided(result.chosen, result.office) and result.office?.decisions == decided
  claim if public_only {
    keeps_private(result.chosen) and hides_classless(result.chosen, sent.entries)
  }

  claim if public_only { hides_with_series(result.chosen) }
  claim knows_what_is_missing(result.chosen)
  claim hides_only_marked(result.chosen, sent.entries, public_only)
  claim zones.are_apart(result.names)
  claim identical(result.zones, sent.zones) and result.skipped == sent.skipped

  office = decided.map(all => Office(all, input))
  chosen = merge_entries(input.entries, input.zones, office, public_only)
  var used = Set<ZoneId>()
  for part in parts_of(chosen) { used.add_all(zones.used_by(part.body)) }
  names = input.zones.published_names(used)
  Merged { chosen, skipped: input.skipped, zones: input.zones, names, office }
}

// The kind of component, and its UID.
type Id = (Text, Text)

fn id_of(entry: Entry) -> Id { (entry.body.name, entry.uid) }

fn merge_entries(
  entries: [Entry],
  all_zones: Zones,
  office: Office?,
  public_only: Bool,
) -> List<Chosen> {
  claim is_merge_of_all(result, entries, all_zones)
  claim is_as_sent(result, entries) and loses_nothing(result, entries) and is_grouped(result)
  claim adds_only_starts(result) and is_as_decided(result, office)
  claim if public_only { keeps_private(result) and hides_with_series(result) }
  claim if public_only { hides_classless(result, entries) }
  claim hides_only_marked(result, entries, public_only) and knows_what_is_missing(result)

  // An event and a to-do with one UID are merged apart, but either could repeat the other.
  marked = if public_only { marked_uids(entries) } else { Set<Text>() }
  var chosen = List<Chosen>()
  groups = entries.group_by(entry => id_of(entry))
  for id, copies in groups {
    invariant every each in chosen { not _rest.has(id_of(each.entry)) }
    invariant every key, group in groups { _rest.has(key) or loses_nothing(chosen, group) }
    invariant every key, group in groups {
      _rest.has(key) or is_merge_of(published_as(key, chosen), group, all_zones)
    }

    is_screened = marked.has(id.1)
    merged = merge_series(copies, all_zones, office, is_screened)
    prove every each in merged { id_of(each.entry) == id }
    proof screened_by_uid(merged, copies, entries, id.1, public_only, is_screened)
    proof append_group(chosen, merged, id)
    chosen.append(merged)
  }

  chosen
}

fn marked_uids(entries: [Entry]) -> Set<Text> {
  claim every uid: Text { result.has(uid) == is_uid_marked(uid, entries) }

  var marked = Set<Text>()
  for entry in entries {
    if privacy.is_marked(entry) { marked.add(entry.uid) }
  }

  marked
}

// Merges all that has one identifier. The series comes first, and then its changes by date. Each
// has revision numbers of its own, so a newer series doesn't displace a change.
fn merge_series(
  copies: [Entry],
  all_zones: Zones,
  office: Office?,
  is_screened: Bool,
) -> List<Chosen> {
  proved require every entry in copies { id_of(entry) == id_of(copies[0]) }
  claim is_merge_of(result, copies, all_zones)
  claim is_as_sent(result, copies) and loses_nothing(result, copies) and is_grouped(result)
  claim adds_only_starts(result) and is_as_decided(result, office)
  claim every each in result { id_of(each.entry) == id_of(copies[0]) }
  claim is_screened_if(is_screened, result, copies)
  claim hides_with_series(result) and knows_what_is_missing(result)

  originals = copies.filter(entry => entry.replaces is none)
  var series = completed(originals, office, series_title: none)
  for at, edit each in series {
    invariant if is_screened { keeps_private(series[..at]) } else { are_whole(series) }
    invariant if is_screened { has_no_whole_classless(series[..at]) }

    each.settle_rest(office)
    if is_screened { each.visibility = Screen(originals).visibility(each) }
  }

  changes = merge_changes(copies, series.first(), all_zones, office, is_screened)
  prove every each in series + changes { id_of(each.entry) == id_of(copies[0]) }
  proof series_then_changes(series, changes, copies, all_zones)
  prove if not is_screened and copies.all(entry => not privacy.is_marked(entry)) {
    keeps_private(series + changes)
  } by {
    unmarked_are_safe(series, changes, copies, all_zones)
  }

  series + changes
}

fn merge_changes(
  copies: [Entry],
  head: read Chosen?,
  all_zones: Zones,
  office: Office?,
  is_screened: Bool,
) -> List<Chosen> {
  claim are_changes_of(result, head?.entry, copies, all_zones) and is_as_sent(result, copies)
  claim adds_only_starts(result) and is_as_decided(result, office)
  claim if is_screened {
    keeps_private(result) and has_no_whole_classless(result)
  } else {
    are_whole(result)
  }

  claim if head?.visibility is some(:whole) {
    every each in result {
      each.visibility is not :left_out or each.missing_from is not none
    }
  }

  claim if is_screened and head is some(series) and series.visibility is not :whole {
    every each in result { each.visibility is :left_out }
  }

  claim every at, each in result {
    each.entry.replaces is not none
      and every j in 0..at { result[j].entry.replaces != each.entry.replaces }
  }

  claim every entry in copies {
    entry.replaces is none or any each in result {
      each.entry.revision >= entry.revision
        and occurrences.may_mean(entry.replaces, each.entry.replaces)
    }
  }

  if copies.all(entry => entry.replaces is none) { return [] }

  series = head?.entry
  dates = dates_of(series, all_zones)
  changes = copies.filter_map(entry => occurrences.aligned(entry, dates, all_zones))
  ranged = changes.filter(change => change.range() is not none)
  var kept = completed(changes, office, head?.title())
  spec unsorted = kept
  kept.sort_by(each => occurrences.replaced_time(each.entry).seconds)
  proof order_keeps_choice(unsorted, kept, changes)

  spec unchecked = kept
  changed = fitting.still_changed(changes, copies, series)
  screen: Screen? = if is_screened {
    Screen(changes, copies.filter(entry => entry.replaces is none))
  } else {
    none
  }

  // They're in order, so it's known whether a cancellation is withdrawn before any that outlive it.
  var stop: Entry? = none
  for at, edit each in kept {
    invariant have_same_copies(unchecked, kept) and stop == first_stop(kept[..at])
    invariant every i in 0..at {
      kept[i].fit == fitting.check(kept[i].entry, series, dates, all_zones, stop, changed)
    }

    invariant if is_screened { keeps_private(kept[..at]) }

    each.fit = fitting.check(each.entry, series, dates, all_zones, stop, changed)
    each.cut_short = occurrences.cut_short_by(each.entry, ranged)
    if screen is some(judge) { each.visibility = judge.visibility(each, head) }
    if each.visibility is :left_out and head?.visibility is some(:whole) {
      each.missing_from = series?.place
    }

    each.settle_rest(office)
    if stop is none and is_stop(each) { stop = each.entry }
  }

  proof same_copies_keep_choice(unchecked, kept, changes)

  // Without this step, the proof needs a long search.
  proof changes_by_parts(kept, series, copies, all_zones, dates, changes)
  kept
}

fn is_stop(chosen: Chosen) -> Bool {
  fitting.cancels_future(chosen.entry) and not chosen.is_withdrawn()
}

// Chooses one copy of each occurrence, and gives each bare cancellation a start and a title.
fn completed(copies: [Entry], office: Office?, series_title: read Property?) -> List<Chosen> {
  proved require if series_title is some(title) { title.name == "SUMMARY" }
  claim is_choice_of(result, copies) and adds_only_starts(result) and are_whole(result)
  claim every each in result { has_only_choices(each, office) }

  var chosen = newest(copies)
  if office is some(deciding) { settle_ties(edit chosen, copies, deciding) }
  if not chosen.any(each => cancellations.is_bare(each.entry)) { return chosen }

  spec before = chosen
  dated = newest(copies.filter(entry => cancellations.has_start(entry)))
  lenders = Map.of(dated, each => (each.entry.replaces, copy each.entry))
  for edit each in chosen {
    if cancellations.is_bare(each.entry) {
      lender = lenders.get(each.entry.replaces)
      each.addition = cancellations.addition(each.entry, lender, series_title)
    }
  }

  proof same_copies_keep_choice(before, chosen, copies)
  chosen
}

fn settle_ties(edit chosen: List<Chosen>, copies: [Entry], office: Office) {
  proved require is_choice_of(chosen, copies)
  claim is_choice_of(chosen, copies) and every each in chosen { has_only_choices(each, office) }
  claim chosen.size == (old chosen).size and every at, each in chosen {
    each.addition == (old chosen)[at].addition and each.visibility == (old chosen)[at].visibility
  }

  groups = copies.group_by(entry => (entry.replaces, entry.revision))
  for at, edit each in chosen {
    invariant every i in 0..at { is_swapped_fairly((old chosen)[i], chosen[i], copies) }

    tied = groups[(each.entry.replaces, each.entry.revision)]
    prove are_tied(tied, each.entry, copies)
    prove is_swapped_fairly(each, each, copies)
    each.settle_tie(tied, office)
  }

  proof swaps_keep_choice(old chosen, chosen, copies)
}

// If the office has chosen one of the tied copies, that one wins instead.
fn Chosen.settle_tie(edit self, tied: [Entry], office: Office) {
  proved require every entry in tied { is_level(entry, @entry) }
  claim @addition == old @addition
    and @visibility == old @visibility
    and has_only_choices(self, office)
  claim (@entry == old @entry and @rivals == old @rivals) or is_swapped_fairly(old self, self, tied)

  @tied = copy tied
  @rulings = office.rulings(:choose, tied, @conflicts())
  choice = settling.used(:choose, self) else return
  @entry = tied[choice.named]
  published = @entry.content()
  @rivals = tied.filter(entry => entry.content() != published)
}

// Call this once all its conflicts are known.
fn Chosen.settle_rest(edit self, office: Office?) {
  proved require has_only_choices(self, office)
  claim identical(self, Chosen { ..old self, rulings: @rulings }) and follows_office(self, office)
  claim if privacy.is_safe(@visibility, old self) { privacy.is_safe(@visibility, self) }

  deciding = office else return
  found = @conflicts()
  @rulings.append(
    deciding.rulings(:withdraw, @tied, found) + deciding.rulings(:accept, @tied, found)
  )
}

fn Chosen.title(self) -> read Property? {
  @entry.body.first("SUMMARY") else @addition?.body.first("SUMMARY")
}

fn dates_of(series: read Entry?, all_zones: Zones) -> Schedule? {
  schedule.of((try series).body, all_zones)
}

// Chooses one copy of each occurrence.
fn newest(copies: [Entry]) -> List<Chosen> {
  claim is_choice_of(result, copies) and are_whole(result)
  claim every chosen in result { chosen.fit is :fits and chosen.addition is none }
  claim every chosen in result { chosen.rulings.is_empty() and chosen.tied.is_empty() }

  candidates = copies.map(entry => Candidate<Time?, List<Detail>> {
    key: entry.replaces,
    revision: entry.revision,
    content: entry.content(),
  })

  revisions.choose(candidates).values().map(standing => chosen_by(standing, copies))
}

fn chosen_by(standing: Standing, copies: [Entry]) -> Chosen {
  Chosen { entry: copies[standing.winner], rivals: standing.rivals.map(at => copy copies[at]) }
}

// Returns the calendar file for families. `title` is the name that their apps show for it.
pub fn Merged.calendar(self, title: Str?) -> Text {
  claim folding.is_folded(result, component.lines_of(@assembled(title)))

  var file = ""
  @assembled(title).write(edit file)
  file
}

fn Merged.assembled(self, title: Str?) -> Component {
  // It holds the zones' definitions, and then the chosen entries in order, apart from those that
  // are withdrawn or left out, and nothing else.
  spec published =
    @chosen.filter(each => not each.is_withdrawn() and each.visibility is not :left_out)
  spec definitions = @zones.definitions(@names)
  claim result.name == "VCALENDAR" and definitions.is_prefix_of(result.children)
  claim result.children.size == definitions.size + published.size
  claim every at, each in published {
    zones.is_renamed(result.children[definitions.size + at], each.body(), @names)
  }

  var properties: List<Property> = [
    Property { name: "VERSION", value: "2.0" },
    Property { name: "PRODID", value: "-//School Calendar Combiner//EN" },
  ]

  if title is some(text) {
    properties.extend([property.of_text("NAME", text), property.of_text("X-WR-CALNAME", text)])
  }

  var children = @zones.definitions(@names)
  for each in @chosen {
    if not each.is_published() { continue }

    var body = each.body()
    zones.rename(edit body, @names)
    children.push(body)
  }

  Component { name: "VCALENDAR", properties, children }
}

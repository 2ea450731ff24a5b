// Merges the sources into one calendar.

part merge_rules

import ./cancellations
import ./component { Component, Place }
import ./conflicts { Conflict, Kind }
import ./decisions { Action, Decision }
import ./details { Detail }
import ./fitting { Fit }
import ./occurrences
import ./folding
import ./privacy { Screen, Visibility }
import ./property { Property, ZoneId }
import ./revisions { Choice }
import ./schedule { Schedule }
import ./settling { Office, Ruling }
import ./sources { Entry, Skipped, Sources }
import ./times { Time }
import ./zones { Names, Zones }

// What comes of one series, single event or change.
pub data Chosen {
  choice: Choice,
  visibility: Visibility,  // it's only ever less than whole under --public-only
  fit: Fit,                // a series or a single event always fits
  rulings: List<Ruling>,   // what came of the decisions to withdraw or accept it
}

pub fn Chosen.new(
  take choice: Choice,
  take visibility: Visibility,
  take fit: Fit,
  office: Office?,
) -> Chosen {
  deciding = office else return Chosen { choice, visibility, fit, rulings: [] }
  tied = choice.tied()
  found = conflicts.of(choice, visibility, fit)
  rulings = deciding.rulings(:withdraw, tied, found) + deciding.rulings(:accept, tied, found)
  Chosen { choice, visibility, fit, rulings }
}

pub fn Chosen.all_rulings(self) -> List<Ruling> { @choice.rulings + @rulings }

pub fn Chosen.is_published(self) -> Bool { not @is_withdrawn() and @visibility is not :left_out(_) }

pub fn Chosen.is_withdrawn(self) -> Bool {
  claim result == was_done(:withdraw, @rulings)

  settling.used(:withdraw, @rulings) is not none
}

pub fn Chosen.has_open_tie(self) -> Bool {
  claim result
    or @choice.rivals.is_empty()
    or was_done(:choose, @choice.rulings)
    or was_done(:withdraw, @rulings)

  @choice.is_undecided() and not @is_withdrawn()
}

// Returns true if a decision has settled whatever conflicts it has, apart from a tie.
pub fn Chosen.is_settled(self) -> Bool {
  claim result == (was_done(:withdraw, @rulings) or was_done(:accept, @rulings))

  @is_withdrawn() or settling.used(:accept, @rulings) is not none
}

pub fn Chosen.conflicts(self) -> List<Conflict> { conflicts.of(@choice, @visibility, @fit) }

// Returns its conflict of this kind, unless it has none or the office has settled it.
pub fn Chosen.open_conflict(self, kind: Kind) -> Conflict? {
  conflict = try @conflicts().first_where(each => conflicts.kind_of(each) == kind)
  is_open = if kind is :tie { @has_open_tie() } else { not @is_settled() }
  if is_open { conflict } else { none }
}

// Returns what's published, before its zones are renamed.
pub fn Chosen.body(self) -> Component {
  claim result.name == @choice.winner.body.name
  claim if @visibility is not :only_cancellation(_) {
    result.children == @choice.winner.body.children
      and result.properties
        == @choice.winner.body.properties + (@choice.addition?.body.properties else [])
  }

  claim if @visibility is :only_cancellation(_) and privacy.is_safe(@visibility, @choice) {
    privacy.tells_nothing(result)
  }

  if @visibility is :only_cancellation(parts) {
    properties = parts.flat_map(part => copy part.body.properties)
    return Component { name: @choice.winner.body.name, properties }
  }

  var body = @choice.winner.body.value
  if @choice.addition is some(added) { body.properties.extend(added.body.properties) }
  body
}

// The copies whose lines are published. Each is read in its own calendar.
pub fn parts_of(chosen: [Chosen]) -> List<read Entry> {
  var parts = List<read Entry>()
  for each in chosen {
    if not each.is_published() { continue }

    if each.visibility is :only_cancellation(stripped) {
      for part in stripped { parts.push(part) }
    } else {
      parts.push(each.choice.winner)
      if each.choice.addition is some(added) { parts.push(added) }
    }
  }

  parts
}

pub data Merged {
  chosen: List<Chosen>,
  skipped: List<Skipped>,
  zones: Zones,
  names: Names,
  office: Office?,
}

// `decided` is none if there's no decisions file.
pub fn merge(
  take input: Sources,
  decided: List<Decision>? = none,
  public_only: Bool = false,
) -> Merged {
  spec sent = old input
  claim is_merge_of_all(result.chosen, sent.entries, sent.zones)
  claim is_as_sent(result.chosen, sent.entries) and loses_nothing(result.chosen, sent.entries)
  claim is_grouped(result.chosen) and adds_only_starts(result.chosen)
  claim is_as_decided(result.chosen, result.office) and result.office?.decisions == decided
  claim if public_only {
    keeps_private(result.chosen) and hides_classless(result.chosen, sent.entries)
  }

  claim if public_only { hides_with_series(result.chosen) }
  claim knows_what_is_missing(result.chosen)
  claim hides_only_marked(result.chosen, sent.entries, public_only)
  claim zones.are_apart(result.names)
  claim identical(result.zones, sent.zones) and result.skipped == sent.skipped

  office = decided.map(all => Office(all, input))
  chosen = merge_entries(input.entries, input.zones, office, public_only)
  var used = Set<ZoneId>()
  for part in parts_of(chosen) { used.add_all(zones.used_by(part.body)) }
  names = input.zones.published_names(used)
  Merged { chosen, skipped: input.skipped, zones: input.zones, names, office }
}

// The kind of component, and its UID.
type Id = (Text, Text)

fn id_of(entry: Entry) -> Id { (entry.body.name, entry.uid) }

fn merge_entries(
  entries: [Entry],
  all_zones: Zones,
  office: Office?,
  public_only: Bool,
) -> List<Chosen> {
  claim is_merge_of_all(result, entries, all_zones)
  claim is_as_sent(result, entries) and loses_nothing(result, entries) and is_grouped(result)
  claim adds_only_starts(result) and is_as_decided(result, office)
  claim if public_only { keeps_private(result) and hides_with_series(result) }
  claim if public_only { hides_classless(result, entries) }
  claim hides_only_marked(result, entries, public_only) and knows_what_is_missing(result)

  // An event and a to-do with one UID are merged apart, but either could repeat the other.
  marked = if public_only { marked_uids(entries) } else { Set<Text>() }
  var chosen = List<Chosen>()
  groups = entries.group_by(entry => id_of(entry))
  for id, copies in groups {
    invariant every each in chosen { not _rest.has(id_of(each.choice.winner)) }
    invariant every key, group in groups { _rest.has(key) or loses_nothing(chosen, group) }
    invariant every key, group in groups {
      _rest.has(key) or is_merge_of(published_as(key, chosen), group, all_zones)
    }

    is_screened = marked.has(id.1)
    merged = merge_series(copies, all_zones, office, is_screened)
    prove every each in merged { id_of(each.choice.winner) == id }
    proof screened_by_uid(merged, copies, entries, id.1, public_only, is_screened)
    proof append_group(chosen, merged, id)
    chosen.append(merged)
  }

  chosen
}

fn marked_uids(entries: [Entry]) -> Set<Text> {
  claim every uid: Text { result.has(uid) == is_uid_marked(uid, entries) }

  var marked = Set<Text>()
  for entry in entries {
    if privacy.is_marked(entry) { marked.add(entry.uid) }
  }

  marked
}

// Merges all that has one identifier. The series comes first, and then its changes by date. Each
// has revision numbers of its own, so a newer series doesn't displace a change.
fn merge_series(
  copies: [Entry],
  all_zones: Zones,
  office: Office?,
  is_screened: Bool,
) -> List<Chosen> {
  proved require every entry in copies { id_of(entry) == id_of(copies[0]) }
  claim is_merge_of(result, copies, all_zones)
  claim is_as_sent(result, copies) and loses_nothing(result, copies) and is_grouped(result)
  claim adds_only_starts(result) and is_as_decided(result, office)
  claim every each in result { id_of(each.choice.winner) == id_of(copies[0]) }
  claim is_screened_if(is_screened, result, copies)
  claim hides_with_series(result) and knows_what_is_missing(result)

  originals = copies.filter(entry => entry.replaces is none)
  var series = List<Chosen>()
  if not originals.is_empty() {
    choice = revisions.choose(originals, office)
    visibility = if is_screened { Screen([]).visibility(choice) } else { :whole }
    series.push(Chosen(choice, visibility, :fits, office))
  }

  changes = merge_changes(copies, series.first(), all_zones, office, is_screened)
  prove every each in series + changes { id_of(each.choice.winner) == id_of(copies[0]) }
  proof series_then_changes(series, changes, copies, all_zones)
  prove if not is_screened and copies.all(entry => not privacy.is_marked(entry)) {
    keeps_private(series + changes)
  } by {
    unmarked_are_safe(series, changes, copies, all_zones)
  }

  series + changes
}

fn merge_changes(
  copies: [Entry],
  head: read Chosen?,
  all_zones: Zones,
  office: Office?,
  is_screened: Bool,
) -> List<Chosen> {
  claim are_changes_of(result, head?.choice.winner, copies, all_zones)
    and is_as_sent(result, copies)
  claim adds_only_starts(result) and is_as_decided(result, office)
  claim if is_screened {
    keeps_private(result) and has_no_whole_classless(result)
  } else {
    are_whole(result)
  }

  claim if head?.visibility is some(:whole) {
    every each in result { each.visibility is not :left_out(none) }
  }

  claim if is_screened and head is some(series) and series.visibility is not :whole {
    every each in result { each.visibility is :left_out(_) }
  }

  claim every at, each in result {
    each.choice.winner.replaces is not none and every j in 0..at {
      result[j].choice.winner.replaces != each.choice.winner.replaces
    }
  }

  claim every entry in copies {
    entry.replaces is none or any each in result {
      each.choice.winner.revision >= entry.revision
        and occurrences.may_mean(entry.replaces, each.choice.winner.replaces)
    }
  }

  if copies.all(entry => entry.replaces is none) { return [] }

  series = head?.choice.winner
  dates = dates_of(series, all_zones)
  changes = copies.filter_map(entry => occurrences.aligned(entry, dates, all_zones))
  changed = fitting.still_changed(changes, copies, series)
  screen: Screen? = if is_screened {
    Screen(changes, copies.filter(entry => entry.replaces is none))
  } else {
    none
  }

  // They're in order, so it's known whether a cancellation is withdrawn before any that outlive it.
  var kept = List<Chosen>(), stop: Entry? = none
  for own in take occurrences.by_date(changes) {
    choice = revisions.choose(own, office, head?.choice.title())
    visibility = screen?.visibility(choice, head) else :whole
    fit = fitting.check(choice.winner, series, dates, all_zones, stop, changed)
    change = Chosen(choice, visibility, fit, office)
    if stop is none and is_stop(change) { stop = change.choice.winner }
    kept.push(change)
  }

  kept
}

fn is_stop(chosen: Chosen) -> Bool {
  fitting.cancels_future(chosen.choice.winner) and not chosen.is_withdrawn()
}

fn dates_of(series: read Entry?, all_zones: Zones) -> Schedule? {
  schedule.of((try series).body, all_zones)
}

// Returns the calendar file for families. `title` is the name that their apps show for it.
pub fn Merged.calendar(self, title: Str?) -> Text {
  claim folding.is_folded(result, component.lines_of(@assembled(title)))

  var file = ""
  @assembled(title).write(edit file)
  file
}

fn Merged.assembled(self, title: Str?) -> Component {
  // It holds the zones' definitions, and then the chosen entries in order, apart from those that
  // are withdrawn or left out, and nothing else.
  spec published =
    @chosen.filter(each => not each.is_withdrawn() and each.visibility is not :left_out(_))
  spec definitions = @zones.definitions(@names)
  claim result.name == "VCALENDAR" and definitions.is_prefix_of(result.children)
  claim result.children.size == definitions.size + published.size
  claim every at, each in published {
    zones.is_renamed(result.children[definitions.size + at], each.body(), @names)
  }

  var properties: List<Property> = [
    Property { name: "VERSION", value: "2.0" },
    Property { name: "PRODID", value: "-//School Calendar Combiner//EN" },
  ]

  if title is some(text) {
    properties.extend([property.of_text("NAME", text), property.of_text("X-WR-CALNAME", text)])
  }

  var children = @zones.definitions(@names)
  for each in @chosen {
    if not each.is_published() { continue }

    var body = each.body()
    zones.rename(edit body, @names)
    children.push(body)
  }

  Component { name: "VCALENDAR", properties, children }
}

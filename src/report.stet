// The report for the office: conflicts that it must settle, what came of its decisions, and notes
// that need no action.

import printf
import ./cancellations
import ./component { Place }
import ./conflicts { Conflict, Kind }
import ./decisions { Decision }
import ./details { Detail }
import ./fitting { Misfit }
import ./merge { Merged }
import ./offers
import ./outcomes { Outcome }
import ./property { ZoneId }
import ./settling { Office, Ruling, ZoneKey }
import ./sources { Entry }
import ./zones { Zones }

// One conflict, as the office reads it.
data Item { headline: Text, explanation: List<Text> }

// What came of one decision.
data DecisionLine { decision: Place, text: Text }

// A conflict over a zone that a source doesn't define, or has only as its default.
data ZoneItem { source: Text, zone: Text, item: Item }

pub type Report { conflicts: List<Item>, decision_lines: List<DecisionLine>, notes: List<Text> }

pub fn Report.new(merged: Merged) -> Report {
  // The office is never told that all is well while there's a tie that it hasn't settled.
  claim if merged.outcomes.any(each => each.has_open_tie()) { result.conflict_count() > 0 }

  // Nor while families get a cancelled event with no start, unless it has accepted that.
  claim if merged.outcomes.any(each => is_startless(each)) { result.conflict_count() > 0 }

  // Nor while they get a series without a private change to it.
  claim if merged.outcomes.any(each => is_missing(each)) { result.conflict_count() > 0 }

  // Nor while a conflict of any kind is open.
  claim every kind: Kind {
    if merged.outcomes.any(each => is_open(kind, each)) { result.conflict_count() > 0 }
  }

  // Each open tie is a conflict of its own, and so is each unsettled change that doesn't fit.
  spec tied = merged.outcomes.filter(each => each.has_open_tie())
  spec astray = merged.outcomes.filter(each => is_astray(each))
  claim result.conflict_count() >= tied.size + astray.size
  claim every at, each in tied { names_copies(result.conflicts[at], each) }
  claim every at, each in astray { names_published(result.conflicts[tied.size + at], each) }

  // Each decision that's used is there, so a tie that's settled or a change that's withdrawn is
  // too.
  claim merged.office is none or every each in merged.outcomes {
    every ruling in each.all_rulings() { result.decision_lines.has(ruling_line(ruling, each)) }
  }

  // So is everything that's kept from families as private.
  claim every each in merged.outcomes {
    if each.visibility is not :whole and not each.is_withdrawn() {
      result.notes.has(privacy_note(each))
    }
  }

  ties = items_of(:tie, merged)
  misfits = items_of(:misfit, merged)

  // Without these steps, the proof needs a long search.
  prove ties.size == tied.size and every at, each in tied { names_copies(ties[at], each) }
  prove misfits.size == astray.size
    and every at, each in astray { names_published(misfits[at], each) }

  guesses = undefined_zones(merged) + implied_zones(merged)
  items = ties
    + misfits
    + items_of(:cuts_short, merged)
    + items_of(:no_start, merged)
    + items_of(:private_change, merged)
    + unaccepted(guesses, merged.office)
  Report { conflicts: items, decision_lines: decision_lines(merged, guesses), notes: notes(merged) }
}

spec fn is_astray(outcome: Outcome) -> Bool {
  outcome.fit is :misfit(_) and not outcome.is_settled()
}

spec fn is_startless(outcome: Outcome) -> Bool {
  cancellations.is_bare(outcome.choice.winner)
    and outcome.choice.addition is none
    and not outcome.is_settled()
}

spec fn is_missing(outcome: Outcome) -> Bool {
  outcome.visibility is :left_out(some(_)) and not outcome.is_settled()
}

spec fn is_open(kind: Kind, outcome: Outcome) -> Bool {
  match kind {
    :tie => outcome.has_open_tie()
    :misfit => is_astray(outcome)
    :cuts_short => outcome.open_conflict(kind) is not none
    :no_start => is_startless(outcome)
    :private_change => is_missing(outcome) and not is_astray(outcome)
  }
}

spec fn names_published(item: Item, outcome: Outcome) -> Bool {
  item.explanation.has(winner_line(outcome))
}

spec fn names_rivals(item: Item, outcome: Outcome) -> Bool {
  every rival in outcome.choice.rivals { item.explanation.has("Not published: {rival.place}") }
}

spec fn names_copies(item: Item, outcome: Outcome) -> Bool {
  names_published(item, outcome) and names_rivals(item, outcome)
}

pub fn Report.conflict_count(self) -> Int { @conflicts.size }

pub fn Report.summary(self) -> Text {
  if @conflicts.is_empty() { return "No conflicts to settle." }
  "{@conflicts.size.with_noun("conflict", "conflicts")} to settle."
}

pub fn Report.text(self) -> Text {
  claim every line in @lines() { result.contains(shown(line)) }

  shown_lines = @lines().map(line => shown(line))
  proof join_has_parts(shown_lines)
  shown_lines.join("")
}

// The lines quote other people's files, which mustn't add lines or send codes to a terminal.
fn shown(line: Str) -> Text { printf.replace_control_chars(line) + "\n" }

proof fn join_has_parts(parts: [[u8]]) {
  claim every part in parts { parts.join("").contains(part) }

  if parts.size > 0 { join_has_parts(parts[..parts.size - 1]) }
}

fn Report.lines(self) -> List<Text> {
  // No conflict is left out or cut short.
  claim every at, conflict in @conflicts {
    result.has("{at + 1}. {conflict.headline}")
      and every line in conflict.explanation { result.has("   {line}") }
  }

  claim every line in @decision_lines { result.has("- {line.decision}: {line.text}") }
  claim every note in @notes { result.has("- {note}") }

  var lines: List<Text> = [@summary()]
  for at, conflict in @conflicts {
    lines.extend(["", "{at + 1}. {conflict.headline}"])
    for line in conflict.explanation { lines.push("   {line}") }
  }

  if not @decision_lines.is_empty() { lines.extend(["", "Decisions:"]) }
  for line in @decision_lines { lines.push("- {line.decision}: {line.text}") }

  if not @notes.is_empty() { lines.extend(["", "Notes, which need no action:"]) }
  for note in @notes { lines.push("- {note}") }
  lines
}

fn describe(entry: Entry) -> Text {
  uid = "UID {entry.uid}"
  title = entry.body.first("SUMMARY")?.unescaped().replace("\n", " ")
  named = if title is some(text) { "\"{text}\" ({uid})" } else { uid }
  replaced = entry.body.first("RECURRENCE-ID") else return named
  "the {replaced.value} occurrence of {named}"
}

fn winner_line(outcome: Outcome) -> Text {
  claim result.ends_with(": {outcome.choice.winner.place}")

  fate = if outcome.visibility is :left_out(_) { "Left out as private" } else { "Published" }
  "{fate}: {outcome.choice.winner.place}"
}

// Returns the open conflicts of one kind, in the calendar's order.
fn items_of(kind: Kind, merged: Merged) -> List<Item> {
  merged.outcomes.filter_map(each => open_item(kind, each, merged.zones, merged.office))
}

fn open_item(kind: Kind, outcome: Outcome, all_zones: Zones, office: Office?) -> Item? {
  claim (result is not none) == is_open(kind, outcome)
  claim if result is some(item) { names_published(item, outcome) }
  claim if result is some(item) and kind is :tie { names_copies(item, outcome) }

  conflict = try outcome.open_conflict(kind)
  own = wording(conflict, outcome, all_zones)
  offered = offers.for_conflict(conflict, outcome, office)
  Item { ..own, explanation: [winner_line(outcome)] + own.explanation + offered }
}

// Returns what's particular to this conflict, without the winner's line or the lines to paste.
fn wording(conflict: Conflict, outcome: Outcome, all_zones: Zones) -> Item {
  claim if conflict is :tie { names_rivals(result, outcome) }

  subject = describe(outcome.choice.winner)
  match conflict {
    :tie => tie_item(subject, outcome, all_zones)
    :misfit(misfit) => misfit_item(misfit, subject, outcome)
    :cuts_short(older) => cuts_short_item(older, subject)
    :no_start => no_start_item(subject, outcome)
    :private_change(series) => private_change_item(series, subject)
  }
}

fn tie_item(subject: Str, outcome: Outcome, all_zones: Zones) -> Item {
  claim names_rivals(result, outcome)

  winner = outcome.choice.winner
  published = winner.content()
  var explanation = List<Text>()
  for at, rival in outcome.choice.rivals {
    // Without this, the proof needs a long search.
    invariant every i in 0..at {
      explanation.has("Not published: {outcome.choice.rivals[i].place}")
    }

    unpublished = rival.content()
    explanation.push("Not published: {rival.place}")
    for detail in details.missing_from(unpublished, published) {
      explanation.push("  only in {winner.place}: {show(detail, all_zones)}")
    }

    for detail in details.missing_from(published, unpublished) {
      explanation.push("  only in {rival.place}: {show(detail, all_zones)}")
    }
  }

  explanation.push("To settle it, have the right copy sent again with a higher revision number.")
  Item {
    headline: "Copies of {subject} differ, but have the same revision number, {winner.revision}.",
    explanation,
  }
}

// Two details can read the same and differ only in their zones, so this says which those are.
fn show(detail: Detail, all_zones: Zones) -> Text {
  var text = detail.text.replace("\n", " | ")
  for id in Set.of(detail.zones) {
    zone = all_zones.get(id)
    origin = if zone.definition is none {
      "with no definition"
    } else {
      "as defined at {zone.place}"
    }

    text.add(" ({zone.name} {origin})")
  }

  text
}

fn misfit_item(misfit: Misfit, subject: Str, outcome: Outcome) -> Item {
  (effects, remedy) = advice(misfit)
  Item {
    headline: "There's a change to {subject}, but {problem(misfit)}.",
    explanation: if_published(outcome, effects) + [remedy],
  }
}

// `effects` say what comes of publishing the winner, so they're skipped if it's left out.
fn if_published(outcome: Outcome, take effects: List<Text>) -> List<Text> {
  if outcome.visibility is :left_out(_) { [] } else { effects }
}

table problem(misfit: Misfit) -> Str {
  :no_series        => "none of the files has its series"
  :series_cancelled => "its series is cancelled"
  :excluded         => "its series excludes that date"
  :absent           => "its series has no occurrence at that time"
  :unknown_zone     => "a time zone that's missing or can't be followed hides which occurrence it replaces"
  :outlives(_, _)   => "its series is cancelled from an earlier occurrence on"
  :left_over(_)     => "it doesn't come with the newest revision of its series"
}

fn advice(misfit: Misfit) -> (List<Text>, Text) {
  match misfit {
    :outlives(cancellation, _) => (
      [
        "Published cancellation: {cancellation}",
        "Families' apps may show that occurrence as going ahead.",
      ],
      "To settle it, have the change cancelled or withdrawn, or have the cancellation corrected.",
    )
    :left_over(series) => (
      [
        "Published series: {series}",
        "Families still get the change, though the newer series may have dropped it.",
      ],
      "To settle it, leave out the old export, or have the change sent again with the newer series.",
    )
    else => (
      ["Families' apps may ignore the change, or show it as an extra event."],
      "To settle it, have the change or its series corrected, or have the change withdrawn.",
    )
  }
}

fn cuts_short_item(older: [Entry], subject: Str) -> Item {
  Item {
    headline: "The newest change to {subject} replaces one that changed other occurrences too.",
    explanation: older.map(each => "Not published: {each.place}") + [
      "Families no longer get the change to those other occurrences.",
      "To settle it, have the older change withdrawn, or moved to the first of the others.",
    ],
  }
}

fn no_start_item(subject: Str, outcome: Outcome) -> Item {
  Item {
    headline: "The event {subject} is cancelled, but none of the files gives its start.",
    explanation: if_published(outcome, ["Families' apps may reject an event that has no start."])
      + [
        "To settle it, add a file that has the event, or have the cancellation sent with a start.",
      ],
  }
}

fn private_change_item(series: Place, subject: Str) -> Item {
  Item {
    headline: "There's a private change to {subject}, so families still see that occurrence as the series has it.",
    explanation: [
      "Published series: {series}",
      "To settle it, have the change sent again as a public one or as a cancellation, with a higher revision number.",
    ],
  }
}

// There's one conflict for each file that uses such a zone, since each has someone else to ask.
fn undefined_zones(merged: Merged) -> List<ZoneItem> {
  var first_uses = Map<(Text, ZoneId), Place>()
  for part in outcomes.published_parts(merged.outcomes) {
    place = part.place
    for id in zones.used_by(part.body) {
      if merged.zones.get(id).definition is none {
        _ = first_uses.get_or_insert((place.file, id), place)
      }
    }
  }

  first_uses.map(((source, id), place) => {
    zone = merged.zones.get(id).name
    item = Item {
      headline: "The time zone {zone} is used at {place}, but that calendar doesn't define it.",
      explanation: [
        "The name is published as it is, so families' apps may show the wrong hour.",
        "To settle it, have the calendar sent again with its time zone definitions.",
      ],
    }

    ZoneItem { source, zone, item }
  })
}

// The merged calendar can't keep each source's default zone.
fn implied_zones(merged: Merged) -> List<ZoneItem> {
  var first_uses = Map<(Text, Text), Place>()
  for part in outcomes.published_parts(merged.outcomes) {
    name = part.implied_zone() else continue
    _ = first_uses.get_or_insert((part.place.file, name), part.place)
  }

  first_uses.map(((source, zone), place) => {
    item = Item {
      headline: "The time at {place} has no zone of its own, and relies on its calendar's default, {zone}.",
      explanation: [
        "That calendar's times are published without the default, so apps show them as local time.",
        "To settle it, have the calendar sent again with a time zone on each event.",
      ],
    }

    ZoneItem { source, zone, item }
  })
}

fn unaccepted(guesses: [ZoneItem], office: Office?) -> List<Item> {
  deciding = office else return guesses.map(each => copy each.item)
  guesses.filter(each => not deciding.accepts_zone(each.source, each.zone)).map(each => Item {
    ..each.item,
    explanation: each.item.explanation + offers.for_zone(each.source, each.zone),
  })
}

// There's one for each decision, in the order of the file.
fn decision_lines(merged: Merged, guesses: [ZoneItem]) -> List<DecisionLine> {
  claim merged.office is none or every each in merged.outcomes {
    every ruling in each.all_rulings() { result.has(ruling_line(ruling, each)) }
  }

  office = merged.office else return []
  ruled =
    merged.outcomes.flat_map(each => each.all_rulings().map(ruling => ruling_line(ruling, each)))
  numbers = Set.of(ruled.map(line => line.decision.line))
  others = office.decisions.filter(decision => not numbers.has(decision.place.line))
  guessed = Set.of(guesses.map(each => settling.zone_key(each.source, each.zone)))
  all = ruled + others.map(decision => other_line(decision, office, guessed))
  all.sorted_by(line => line.decision.line)
}

fn ruling_line(ruling: Ruling, outcome: Outcome) -> DecisionLine {
  claim result.decision == ruling.decision
  claim if ruling.unused is none {
    result.text.starts_with("{ruling.action.verb} {ruling.named.place}")
  }

  if ruling.unused is some(why) { return unused(ruling.decision, why) }

  var text = "{ruling.action.verb} {ruling.named.place}"
  if ruling.action == :choose {
    text.add(" over {outcome.choice.rivals.map(rival => "{rival.place}").join(", ")}")
  }

  DecisionLine { decision: ruling.decision, text }
}

// This decision names no copy with a winning revision number.
fn other_line(decision: Decision, office: Office, guessed: Set<ZoneKey>) -> DecisionLine {
  match decision.request {
    :settle(_, name, _) => unused(decision.place, office.why_passed_over(name))
    :accept_zone(source, zone) if guessed.has(settling.zone_key(source, zone)) => {
      DecisionLine { decision: decision.place, text: "accepted zone {zone} in {source}" }
    }
    :accept_zone(_, _) => unused(decision.place, :nothing_to_settle)
  }
}

fn unused(decision: Place, why: settling.Unused) -> DecisionLine {
  DecisionLine { decision, text: "unused, {why.reason}" }
}

fn notes(merged: Merged) -> List<Text> {
  claim every each in merged.outcomes {
    if each.visibility is not :whole and not each.is_withdrawn() { result.has(privacy_note(each)) }
  }

  var found = List<Text>()
  for id, name in merged.names {
    zone = merged.zones.get(id)
    if name != zone.name {
      found.push(
        "More than one time zone is called {zone.name}. The one at {zone.place} is published as {name}."
      )
    }
  }

  for each in merged.outcomes {
    if each.fit is :unchecked and each.is_published() {
      found.push(
        "The change to {describe(each.choice.winner)} at {each.choice.winner.place} is published unchecked, because its series' dates couldn't be worked out."
      )
    }
  }

  for each in merged.skipped {
    found.push(
      "The {each.name} at {each.place} is left out: it's no event, to-do or journal entry."
    )
  }

  // A change that's withdrawn wouldn't have been published anyway, and has its decision's line.
  for each in merged.outcomes {
    if each.visibility is not :whole and not each.is_withdrawn() { found.push(privacy_note(each)) }
  }

  found
}

fn privacy_note(outcome: Outcome) -> Text {
  claim result.contains("{outcome.choice.winner.place} is left out")

  note =
    "{describe(outcome.choice.winner)} at {outcome.choice.winner.place} is left out: it's private."
  if outcome.is_published() { "{note} Only its cancellation is published." } else { note }
}

// Applies the office's decisions to each event and change.

import ./codes { Codes }
import ./component { Place }
import ./conflicts { Conflict }
import ./decisions { Action, CopyName, Decision }
import ./sources { Entry, Sources }
import ./times { Time }

pub type Office {
  pub readonly decisions: List<Decision>,
  pub readonly codes: Codes,
  by_name: Map<CopyName, List<Decision>>,
  first_copies: Map<CopyName, FirstCopy>,
  accepted_zones: Set<ZoneKey>,
}
  claim is_indexed(@by_name, @decisions)

spec fn is_indexed(by_name: Map<CopyName, List<Decision>>, all: [Decision]) -> Bool {
  every name, naming in by_name {
    every each in naming {
      all.has(each) and each.request is :settle(_, own, _) and own == name
    }
  }
}

// A source, and a zone's name there. Names that differ only in case count as one.
pub type ZoneKey = (Text, Text)

pub fn zone_key(source: Str, zone: Str) -> ZoneKey { (source, zone.lower_ascii()) }

// A file can be on the command line twice, so a place alone doesn't tell which copy is meant.
// `replaces` is read without the series, so that a code doesn't depend on which series wins.
data FirstCopy { calendar: Int, line: Int, replaces: Time? }

pub fn Office.new(take all: List<Decision>, input: Sources) -> Office {
  claim result.decisions == old all

  var by_name = Map<CopyName, List<Decision>>(), accepted_zones = Set<ZoneKey>()
  for decision in all {
    invariant is_indexed(by_name, all)

    match decision.request {
      :settle(_, name, _) => by_name.get_or_insert(name, []).push(decision)
      :accept_zone(source, zone) => accepted_zones.add(zone_key(source, zone))
    }
  }

  var first_copies = Map<CopyName, FirstCopy>()
  for entry in input.entries {
    replaces = entry.replaces.map(written => input.zones.in_utc(written))
    first = FirstCopy { calendar: entry.calendar, line: entry.place.line, replaces }
    _ = first_copies.get_or_insert(name_of(entry), first)
  }

  Office { decisions: all, codes: Codes(input.zones), by_name, first_copies, accepted_zones }
}

pub fn Office.accepts_zone(self, source: Str, zone: Str) -> Bool {
  @accepted_zones.has(zone_key(source, zone))
}

pub fn name_of(entry: Entry) -> CopyName {
  occurrence = entry.body.first("RECURRENCE-ID")?.value.trim() else "-"
  CopyName { source: entry.place.file, revision: entry.revision, occurrence, uid: entry.uid }
}

// Returns true if this is the copy that its name stands for.
pub fn Office.is_first(self, entry: Entry) -> Bool {
  first = @first_copies[name_of(entry)]
  (first.calendar, first.line) == (entry.calendar, entry.place.line)
}

// `conflict` is what `Codes.conflict` returned.
pub fn Office.code(self, conflict: Text, named: Entry) -> Text {
  @codes.code(conflict, named, @first_copies[name_of(named)].replaces)
}

pub table Unused    | reason: Str {
  no_such_copy      | "no such copy"
  superseded        | "superseded"
  nothing_to_settle | "nothing to settle"
  changed_since     | "changed since"
}

// What came of a decision that names one of the tied copies.
pub data Ruling { decision: Place, action: Action, named: Entry, unused: Unused? }

// Why a decision that names this copy got no ruling.
pub fn Office.why_passed_over(self, name: CopyName) -> Unused {
  if @first_copies.has(name) { :superseded } else { :no_such_copy }
}

// Returns the rulings on one kind of decision, in the order of the file. `tied` has an entry's
// copies with the winning revision number, and `found` has its conflicts.
pub fn Office.rulings(self, action: Action, tied: [Entry], found: [Conflict]) -> List<Ruling> {
  claim every ruling in result { ruling.action == action and @warrants(ruling, tied, found) }

  conflict: Text? = if conflicts.call_for(action, found) {
    @codes.conflict(action, tied, found)
  } else {
    none
  }

  var rulings = List<Ruling>()
  for entry in tied {
    invariant every each in rulings { each.action == action and @warrants(each, tied, found) }

    naming = @by_name.get(name_of(entry)) else continue
    if not @is_first(entry) { continue }

    for decision in naming {
      invariant every each in rulings { each.action == action and @warrants(each, tied, found) }

      if decision.request is :settle(asked, _, check) and asked == action {
        unused = @why_unused(check, conflict, entry)
        rulings.push(Ruling { decision: decision.place, action, named: entry, unused })
      }
    }
  }

  rulings.sort_by(ruling => ruling.decision.line)
  rulings
}

// A decision is only used if it names one of the tied copies, there's a conflict for it to settle,
// and its check is * or that conflict's code.
pub spec fn Office.warrants(self, ruling: Ruling, tied: [Entry], found: [Conflict]) -> Bool {
  named = ruling.named
  if not tied.has(named) { return false }

  ruling.unused is not none
    or (conflicts.call_for(ruling.action, found) and any decision in @decisions {
      decision.place == ruling.decision
        and decision.request is :settle(action, name, check)
        and action == ruling.action
        and (name.source, name.revision, name.uid) == (named.place.file, named.revision, named.uid)
        and (check == "*" or check == @code(@codes.conflict(action, tied, found), named))
    })
}

fn Office.why_unused(self, check: Text, conflict: Text?, named: Entry) -> Unused? {
  digest = conflict else return :nothing_to_settle
  if check == "*" or check == @code(digest, named) { none } else { :changed_since }
}

// Returns the first decision of this kind that was used.
pub fn used(action: Action, rulings: [Ruling]) -> read Ruling? {
  rulings.first_where(ruling => ruling.action == action and ruling.unused is none)
}

// Two decisions that would both be used, but can't both be followed.
pub data Disagreement { first: Place, second: Place, problem: Text }

// `rulings` are all those on one event or change.
pub fn disagreement(rulings: [Ruling]) -> Disagreement? {
  differing_choices(rulings) else withdrawn_and_accepted(rulings)
}

fn withdrawn_and_accepted(rulings: [Ruling]) -> Disagreement? {
  first = (try used(:withdraw, rulings)).decision
  second = (try used(:accept, rulings)).decision
  Disagreement { first, second, problem: "withdraw and accept one change" }
}

fn differing_choices(rulings: [Ruling]) -> Disagreement? {
  first = try used(:choose, rulings)
  content = first.named.content()
  second = try rulings.first_where(other => {
    other.action == :choose and other.unused is none and other.named.content() != content
  })

  Disagreement {
    first: first.decision,
    second: second.decision,
    problem: "choose copies that differ",
  }
}

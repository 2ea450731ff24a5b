// What comes of each series, single event and change: which copy wins, how much of it families get,
// and which of its conflicts are still open.

import ./component { Component }
import ./conflicts { Conflict, Kind }
import ./decisions { Action }
import ./fitting { Fit }
import ./privacy { Visibility }
import ./revisions { Choice }
import ./settling { Office, Ruling }
import ./sources { Entry }

pub data Outcome {
  choice: Choice,
  visibility: Visibility,  // it's only ever less than whole under --public-only
  fit: Fit,                // a series or a single event always fits
  rulings: List<Ruling>,   // what came of the decisions to withdraw or accept it
}

pub fn Outcome.new(
  take choice: Choice,
  take visibility: Visibility,
  take fit: Fit,
  office: Office?,
) -> Outcome {
  deciding = office else return Outcome { choice, visibility, fit, rulings: [] }
  tied = choice.tied()
  found = conflicts.of(choice, visibility, fit)
  rulings = deciding.rulings(:withdraw, tied, found) + deciding.rulings(:accept, tied, found)
  Outcome { choice, visibility, fit, rulings }
}

pub fn Outcome.all_rulings(self) -> List<Ruling> { @choice.rulings + @rulings }

pub fn Outcome.is_published(self) -> Bool {
  not @is_withdrawn() and @visibility is not :left_out(_)
}

pub fn Outcome.is_withdrawn(self) -> Bool {
  claim result == was_done(:withdraw, @rulings)

  settling.used(:withdraw, @rulings) is not none
}

pub fn Outcome.has_open_tie(self) -> Bool {
  claim result
    or @choice.rivals.is_empty()
    or was_done(:choose, @choice.rulings)
    or was_done(:withdraw, @rulings)

  @choice.is_undecided() and not @is_withdrawn()
}

// Returns true if a decision has settled whatever conflicts it has, apart from a tie.
pub fn Outcome.is_settled(self) -> Bool {
  claim result == (was_done(:withdraw, @rulings) or was_done(:accept, @rulings))

  @is_withdrawn() or settling.used(:accept, @rulings) is not none
}

pub fn Outcome.conflicts(self) -> List<Conflict> { conflicts.of(@choice, @visibility, @fit) }

// Returns its conflict of this kind, unless it has none or the office has settled it.
pub fn Outcome.open_conflict(self, kind: Kind) -> Conflict? {
  conflict = try @conflicts().first_where(each => conflicts.kind_of(each) == kind)
  is_open = if kind is :tie { @has_open_tie() } else { not @is_settled() }
  if is_open { conflict } else { none }
}

// Returns what's published, before its zones are renamed.
pub fn Outcome.body(self) -> Component {
  claim result.name == @choice.winner.body.name
  claim if @visibility is not :only_cancellation(_) {
    result.children == @choice.winner.body.children
      and result.properties
        == @choice.winner.body.properties + (@choice.addition?.body.properties else [])
  }

  claim if @visibility is :only_cancellation(_) and privacy.is_safe(@visibility, @choice) {
    privacy.tells_nothing(result)
  }

  if @visibility is :only_cancellation(parts) {
    properties = parts.flat_map(part => copy part.body.properties)
    return Component { name: @choice.winner.body.name, properties }
  }

  var body = @choice.winner.body.value
  if @choice.addition is some(added) { body.properties.extend(added.body.properties) }
  body
}

// The copies whose lines are published. Each is read in its own calendar.
pub fn parts_of(all: [Outcome]) -> List<read Entry> {
  var parts = List<read Entry>()
  for each in all {
    if not each.is_published() { continue }

    if each.visibility is :only_cancellation(stripped) {
      for part in stripped { parts.push(part) }
    } else {
      parts.push(each.choice.winner)
      if each.choice.addition is some(added) { parts.push(added) }
    }
  }

  parts
}

spec fn was_done(action: Action, rulings: [Ruling]) -> Bool {
  any ruling in rulings { ruling.action == action and ruling.unused is none }
}

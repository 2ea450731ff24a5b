// What comes of each series, single event and change: which copy wins, how much of it families get,
// and which of its conflicts are still open.

import ./component { Component }
import ./conflicts { Conflict, Kind }
import ./decisions { Action }
import ./fitting { Fit }
import ./privacy { Visibility }
import ./revisions { Choice }
import ./settling { Office, Ruling }
import ./sources { Entry }

pub data Outcome {
  choice: Choice,
  visibility: Visibility,  // it's only ever less than whole under --public-only
  fit: Fit,                // a series or a single event always fits
  rulings: List<Ruling>,   // what came of the decisions to withdraw or accept it
}

pub fn Outcome.new(
  take choice: Choice,
  take visibility: Visibility,
  take fit: Fit,
  office: Office?,
) -> Outcome {
  claim (result.choice, result.visibility, result.fit) == (old choice, old visibility, old fit)
  claim every ruling in result.rulings {
    revisions.is_decided(ruling, result.choice, office)
      and if ruling.action == :withdraw and ruling.unused is none { result.fit is :misfit(_) }
  }

  deciding = office else return Outcome { choice, visibility, fit, rulings: [] }
  tied = choice.tied()
  found = conflicts.of(choice, visibility, fit)
  rulings = deciding.rulings(:withdraw, tied, found) + deciding.rulings(:accept, tied, found)
  Outcome { choice, visibility, fit, rulings }
}

pub fn Outcome.all_rulings(self) -> List<Ruling> { @choice.rulings + @rulings }

pub fn Outcome.is_published(self) -> Bool {
  not @is_withdrawn() and @visibility is not :left_out(_)
}

pub fn Outcome.is_withdrawn(self) -> Bool {
  claim result == was_done(:withdraw, @rulings)

  settling.used(:withdraw, @rulings) is not none
}

pub fn Outcome.has_open_tie(self) -> Bool {
  claim result
    or @choice.rivals.is_empty()
    or was_done(:choose, @choice.rulings)
    or was_done(:withdraw, @rulings)

  @choice.is_undecided() and not @is_withdrawn()
}

// Returns true if a decision has settled whatever conflicts it has, apart from a tie.
pub fn Outcome.is_settled(self) -> Bool {
  claim result == (was_done(:withdraw, @rulings) or was_done(:accept, @rulings))

  @is_withdrawn() or settling.used(:accept, @rulings) is not none
}

pub fn Outcome.conflicts(self) -> List<Conflict> { conflicts.of(@choice, @visibility, @fit) }

// Returns its conflict of this kind, unless it has none or the office has settled it.
pub fn Outcome.open_conflict(self, kind: Kind) -> Conflict? {
  conflict = try @conflicts().first_where(each => conflicts.kind_of(each) == kind)
  is_open = if kind is :tie { @has_open_tie() } else { not @is_settled() }
  if is_open { conflict } else { none }
}

// Returns the winner and then any addition to it, with just the lines that families would get. They
// stay apart, since each is read in its own calendar.
fn Outcome.parts(self) -> List<Entry> {
  var parts: List<Entry> = [@choice.winner]
  if @choice.addition is some(added) { parts.push(added) }
  if @visibility is :only_cancellation { parts.map(part => privacy.stripped(part)) } else { parts }
}

// Returns what's published, before its zones are renamed.
pub fn Outcome.body(self) -> Component {
  spec sent = @choice.winner.body
  claim result.name == sent.name
  claim if @visibility is :only_cancellation {
    privacy.tells_nothing(result)
  } else {
    result.children == sent.children
      and result.properties == sent.properties + (@choice.addition?.body.properties else [])
  }

  parts = @parts()
  var body = parts[0].body.value
  for added in parts[1..] { body.properties.extend(added.body.properties) }
  body
}

pub fn published_parts(all: [Outcome]) -> List<Entry> {
  all.flat_map(each => if each.is_published() { each.parts() } else { List<Entry>() })
}

spec fn was_done(action: Action, rulings: [Ruling]) -> Bool {
  any ruling in rulings { ruling.action == action and ruling.unused is none }
}

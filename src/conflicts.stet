// Works out which conflicts an event or a change has, and which decisions settle them.

import ./cancellations
import ./component { Place }
import ./decisions { Action }
import ./fitting { Fit, Misfit }
import ./privacy { Visibility }
import ./revisions { Choice }
import ./sources { Entry }

pub type Conflict =
  | tie
  | misfit(Misfit)
  | cuts_short(older: List<Entry>)  // it replaces copies that changed other occurrences too
  | no_start
  | private_change(series: Place)  // families get that series without it

// The report lists conflicts by kind.
pub type Kind = tie | misfit | cuts_short | no_start | private_change

pub table kind_of(conflict: Conflict) -> Kind {
  :tie               => :tie
  :misfit(_)         => :misfit
  :cuts_short(_)     => :cuts_short
  :no_start          => :no_start
  :private_change(_) => :private_change
}

// Returns at most one of each kind, whether or not the office has settled it.
pub fn of(choice: Choice, visibility: Visibility, fit: Fit) -> List<Conflict> {
  var found = among(choice.rivals)

  // A private change that doesn't fit its series is only reported for that.
  if fit is :misfit(misfit) {
    found.push(:misfit(misfit))
  } else if visibility is :left_out(some(series)) {
    found.push(:private_change(series))
  }

  older = fitting.cut_short(choice)
  if not older.is_empty() { found.push(:cuts_short(older)) }
  if cancellations.is_bare(choice.winner) and choice.addition is none { found.push(:no_start) }
  found
}

// A tie is the one conflict that's known before there's a winner. The others depend on which it is.
pub fn among(rivals: [Entry]) -> List<Conflict> {
  if rivals.is_empty() { [] } else { [:tie] }
}

// Only a change that doesn't fit can be withdrawn, though its other conflicts then go with it.
pub table is_for(action: Action, conflict: Conflict) -> Bool {
  :choose   | :tie       => true
  :choose   | _          => false
  :withdraw | :misfit(_) => true
  :withdraw | _          => false
  :accept   | :tie       => false
  :accept   | _          => true
}

// Returns true if there's a conflict for this action to settle.
pub fn call_for(action: Action, found: [Conflict]) -> Bool {
  found.any(conflict => is_for(action, conflict))
}

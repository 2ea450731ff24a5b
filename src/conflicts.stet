// Works out which conflicts an event or a change has, and which decisions settle them.

import ./cancellations
import ./component { Place }
import ./decisions { Action }
import ./fitting { Misfit }
import ./merge { Chosen }
import ./sources { Entry }

pub type Conflict =
  | tie
  | misfit(Misfit)
  | cuts_short(older: List<Entry>)  // it replaces copies that changed other occurrences too
  | no_start
  | private_change(series: Place)  // families get that series without it

// The report lists the kinds in this order.
pub type Kind = tie | misfit | cuts_short | no_start | private_change

pub table kind_of(conflict: Conflict) -> Kind {
  :tie               => :tie
  :misfit(_)         => :misfit
  :cuts_short(_)     => :cuts_short
  :no_start          => :no_start
  :private_change(_) => :private_change
}

// Returns at most one of each kind, whether or not the office has settled it.
pub fn of(chosen: Chosen) -> List<Conflict> {
  var found = List<Conflict>()
  if not chosen.rivals.is_empty() { found.push(:tie) }

  // A private change that doesn't fit its series is only reported for that.
  if chosen.fit is :misfit(misfit) {
    found.push(:misfit(misfit))
  } else if chosen.missing_from is some(series) {
    found.push(:private_change(series))
  }

  if not chosen.cut_short.is_empty() { found.push(:cuts_short(chosen.cut_short)) }
  if cancellations.is_bare(chosen.entry) and chosen.addition is none { found.push(:no_start) }
  found
}

// Withdrawing a change leaves it out, so its other conflicts go with it.
pub table is_for(action: Action, conflict: Conflict) -> Bool {
  :choose   | :tie       => true
  :choose   | _          => false
  :withdraw | :misfit(_) => true
  :withdraw | _          => false
  :accept   | :tie       => false
  :accept   | _          => true
}

// Returns true if there's a conflict for this action to settle.
pub fn call_for(action: Action, found: [Conflict]) -> Bool {
  found.any(conflict => is_for(action, conflict))
}

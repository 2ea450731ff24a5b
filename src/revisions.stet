// Chooses among the copies of one series, single event or change.

import ./cancellations
import ./conflicts
import ./property { Property }
import ./settling { Office, Ruling }
import ./sources { Entry }

pub data Choice {
  copies: List<Entry>,  // in every revision, in the order read
  winner: Entry,
  rivals: List<Entry>,    // these have the winner's revision number, but say something else
  rulings: List<Ruling>,  // what came of the office's choices

  // The start and the title that a bare cancellation gets. They're kept out of `winner`, so that
  // they play no part in matching or comparing copies.
  addition: Entry?,
}

// `series_title` is for a change, and is the one that its series is published with.
pub fn choose(
  take copies: List<Entry>,
  office: Office?,
  series_title: read Property? = none,
) -> Choice {
  require not copies.is_empty()
  proved require if series_title is some(title) { title.name == "SUMMARY" }
  claim result.copies == old copies and is_fair(result) and adds_only_start(result)
  claim every ruling in result.rulings {
    ruling.action == :choose and is_decided(ruling, result, office)
  }

  // Of the copies with the highest revision, the first wins, unless the office chooses.
  claim if settling.used(:choose, result.rulings) is some(ruling) {
    result.winner == ruling.named
  } else {
    result.copies.first_where(entry => entry.revision == result.winner.revision) == result.winner
  }

  tied = newest(copies)
  var winner = tied[0], rivals = differing(tied[1..], tied[0])
  prove every entry in tied { entry == winner or tied[1..].has(entry) }
  rulings = office?.rulings(:choose, tied, conflicts.among(rivals)) else []
  if settling.used(:choose, rulings) is some(ruling) {
    winner = ruling.named
    rivals = differing(tied, winner)
  }

  addition = addition_to(winner, copies, series_title)
  Choice { copies, winner, rivals, rulings, addition }
}

// Returns the copies with the highest revision number.
fn newest(copies: [Entry]) -> List<Entry> {
  claim result.is_empty() == copies.is_empty()
  claim if result.first() is some(first) {
    copies.all(entry => entry.revision <= first.revision)
      and result == copies.filter(entry => entry.revision == first.revision)
  }

  highest = copies.map(entry => entry.revision).max()
  copies.filter(entry => entry.revision == highest)
}

fn differing(copies: [Entry], winner: Entry) -> List<Entry> {
  claim every entry in result { copies.has(entry) and differs(entry, winner) }
  claim every entry in copies { not differs(entry, winner) or result.has(entry) }

  // Most events have no tied copy, and working out what one says is slow.
  if copies.is_empty() { return [] }

  content = winner.content()
  copies.filter(entry => entry.content() != content)
}

fn addition_to(winner: Entry, copies: [Entry], series_title: read Property?) -> Entry? {
  if not cancellations.is_bare(winner) { return none }

  lenders = newest(copies.filter(entry => cancellations.has_start(entry)))
  cancellations.addition(winner, lenders.first(), series_title)
}

// Returns the winner, its rivals and the copies that say the same as it, in the order read.
pub fn Choice.tied(self) -> List<Entry> {
  @copies.filter(entry => entry.revision == @winner.revision)
}

// Returns true if there are rivals, and the office hasn't chosen among them.
pub fn Choice.is_undecided(self) -> Bool {
  not @rivals.is_empty() and settling.used(:choose, @rulings) is none
}

pub fn Choice.title(self) -> read Property? {
  @winner.body.first("SUMMARY") else @addition?.body.first("SUMMARY")
}

// The winner has the highest revision, and its rivals are exactly the tied copies that differ.
pub spec fn is_fair(choice: Choice) -> Bool {
  choice.copies.has(choice.winner)
    and (every rival in choice.rivals {
      choice.copies.has(rival) and is_rival(rival, choice.winner)
    })
    and every entry in choice.copies {
      entry.revision <= choice.winner.revision
        and (not is_rival(entry, choice.winner) or choice.rivals.has(entry))
    }
}

spec fn is_rival(entry: Entry, winner: Entry) -> Bool {
  entry.revision == winner.revision and differs(entry, winner)
}

spec fn differs(entry: Entry, other: Entry) -> Bool {
  entry.content() returns _ and other.content() returns _ and entry.content() != other.content()
}

// Only a bare cancellation is published with more than its own lines.
pub spec fn adds_only_start(choice: Choice) -> Bool {
  if choice.addition is some(added) {
    cancellations.is_bare(choice.winner)
      and cancellations.fills_gaps(added.body, choice.winner.body)
  }
}

// The ruling is on a copy with the winning revision, and is only used if a decision names that.
pub spec fn is_decided(ruling: Ruling, choice: Choice, office: Office?) -> Bool {
  deciding = office else return false
  named = ruling.named
  choice.copies.has(named)
    and named.revision == choice.winner.revision
    and (ruling.unused is not none or any decision in deciding.decisions {
      decision.request is :settle(action, name, _)
        and action == ruling.action
        and (name.source, name.revision, name.uid) == (named.place.file, named.revision, named.uid)
    })
}

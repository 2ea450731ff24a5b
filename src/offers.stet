// The lines that the report offers under a conflict, ready to paste into the decisions file.

import printf
import ./conflicts { Conflict }
import ./decisions { Action, Request }
import ./outcomes { Outcome }
import ./settling { Office }
import ./sources { Entry }

type Offer = line(Text) | impossible(subject: Text)

pub fn for_conflict(conflict: Conflict, outcome: Outcome, office: Office?) -> List<Text> {
  deciding = office else return []
  if conflict is :tie { return shown(tie_offers(outcome, deciding)) }

  // These settle all of an event's or a change's other conflicts at once.
  shown(offers_of([:accept, :withdraw], outcome, deciding))
}

pub fn for_zone(source: Str, zone: Str) -> List<Text> {
  line = pasteable(:accept_zone(source, zone))
  shown([if line is some(text) { :line(text) } else { :impossible("that zone in {source}") }])
}

// There's a line for each copy that the conflict lists.
fn tie_offers(outcome: Outcome, office: Office) -> List<Offer> {
  tied = outcome.choice.tied()
  conflict = office.codes.conflict(:choose, tied, [:tie])
  published = outcome.choice.winner.content()
  alike = tied.filter(entry => entry.content() == published)
  var offers: List<Offer> = [first_offer(:choose, alike, conflict, office)]

  // A file that's on the command line twice has each rival twice.
  for _, same in outcome.choice.rivals.group_by(rival => copy rival.place) {
    offers.push(first_offer(:choose, same, conflict, office))
  }

  // Withdrawing a change that has been accepted would be refused.
  if not outcome.is_settled() { offers.extend(offers_of([:withdraw], outcome, office)) }
  offers
}

fn offers_of(actions: [Action], outcome: Outcome, office: Office) -> List<Offer> {
  tied = outcome.choice.tied()
  found = outcome.conflicts()
  useful = actions.filter(action => conflicts.call_for(action, found))
  useful.map(action => {
    first_offer(action, tied, office.codes.conflict(action, tied, found), office)
  })
}

// Any of these copies would do, so this names the first that can be named.
fn first_offer(action: Action, copies: [Entry], conflict: Text, office: Office) -> Offer {
  for entry in copies {
    if not office.is_first(entry) { continue }

    request = Request.settle(action, settling.name_of(entry), office.code(conflict, entry))
    if pasteable(request) is some(line) { return :line(line) }
  }

  :impossible("the copy at {copies[0].place}")
}

// Returns none unless the line would be read back from the report as this very request.
fn pasteable(request: Request) -> Text? {
  line = request.line()
  read = decisions.parse_line(line) catch _ { return none }
  if read == request and printf.replace_control_chars(line) == line { line } else { none }
}

fn shown(offers: [Offer]) -> List<Text> {
  var lines = List<Text>(), impossible = Set<Text>()
  for offer in offers {
    match offer {
      :line(line) => lines.push("  {line}")
      :impossible(subject) => impossible.add("No line in the decisions file can name {subject}.")
    }
  }

  if not lines.is_empty() {
    which = if lines.size == 1 { "this line" } else { "one of these lines" }
    lines.insert(0, "Or add {which} to the decisions file:")
  }

  lines + impossible.keys()
}

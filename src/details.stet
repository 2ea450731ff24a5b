// What a component says, apart from how it happens to be written. Two components say the same if
// their details are equal.

import ./component { Component }
import ./property { Parameter, Property, ZoneId }

// A property or a whole child, with the time zones that it uses.
pub data Detail { text: Text, zones: List<ZoneId> = [] }

Detail is Ordered

// Exporting the same event again changes these.
const bookkeeping: List<Text> = ["CREATED", "DTSTAMP", "LAST-MODIFIED"]

// Returns the details in a fixed order. `ignored` names properties of the component itself.
pub fn of(whole: Component, ignored: [Str] = []) -> List<Detail> {
  var details = whole.children.map(child => of_child(child))
  for each in whole.properties {
    if not bookkeeping.has(each.name) and not ignored.has(each.name) {
      details.push(of_property(each))
    }
  }

  details.sort()
  details
}

// No line has a line break in it, so two different children can't run together into the same text.
fn of_child(child: Component) -> Detail {
  var text = "BEGIN:{child.name}\n", zones = List<ZoneId>()
  for detail in of(child) {
    text.add("{detail.text}\n")
    zones.extend(detail.zones)
  }

  Detail { text: "{text}END:{child.name}", zones }
}

fn of_property(written: Property) -> Detail {
  var parameters = written.parameters.map(each => without_needless_quotes(each))
  parameters.sort_by(each => each.name[..])
  text = Property { name: written.name, parameters, value: written.value }.line()
  Detail { text, zones: if written.zone is some(zone) { [zone] } else { [] } }
}

fn without_needless_quotes(parameter: Parameter) -> Parameter {
  if property.needs_quotes(parameter.value) { return parameter }
  Parameter { name: parameter.name, value: parameter.value.replace("\"", "") }
}

// Returns the details that `other` lacks. One that's repeated has to be there as many times.
pub fn missing_from(other: [Detail], details: [Detail]) -> List<Detail> {
  var unmatched = Map<Detail, Int>(), missing = List<Detail>()
  for detail in other { unmatched.increment(detail) }
  for detail in details {
    edit count = unmatched.get_or_insert(detail, 0)
    if count > 0 { count -= 1 } else { missing.push(detail) }
  }

  missing
}

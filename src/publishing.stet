// Writes the merged calendar.

import ./component { Component }
import ./folding
import ./merge { Merged }
import ./property { Property }
import ./zones

// Returns the calendar file for families. `title` is the name that their apps show for it.
pub fn calendar(merged: Merged, title: Str?) -> Text {
  claim folding.is_folded(result, component.lines_of(assembled(merged, title)))

  var file = ""
  assembled(merged, title).write(edit file)
  file
}

fn assembled(merged: Merged, title: Str?) -> Component {
  // It holds the zones' definitions, and then the winning copies in order, apart from those that
  // are withdrawn or left out, and nothing else.
  spec published =
    merged.outcomes.filter(each => not each.is_withdrawn() and each.visibility is not :left_out(_))
  spec definitions = merged.zones.definitions(merged.names)
  claim result.name == "VCALENDAR" and definitions.is_prefix_of(result.children)
  claim result.children.size == definitions.size + published.size
  claim every at, each in published {
    zones.is_renamed(result.children[definitions.size + at], each.body(), merged.names)
  }

  var properties: List<Property> = [
    Property { name: "VERSION", value: "2.0" },
    Property { name: "PRODID", value: "-//School Calendar Combiner//EN" },
  ]

  if title is some(text) {
    properties.extend([property.of_text("NAME", text), property.of_text("X-WR-CALNAME", text)])
  }

  var children = merged.zones.definitions(merged.names)
  for each in merged.outcomes {
    if not each.is_published() { continue }

    var body = each.body()
    zones.rename(edit body, merged.names)
    children.push(body)
  }

  Component { name: "VCALENDAR", properties, children }
}

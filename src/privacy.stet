// Decides what --public-only keeps from families.

import ./sources { Entry }

// How much of an event or a change families get.
pub type Visibility = whole | left_out

pub fn is_marked(entry: Entry) -> Bool {
  entry.body.properties.any(line => {
    line.name == "CLASS" and not line.value.trim().equals_no_case_ascii("PUBLIC")
  })
}

pub fn visibility(winner: Entry) -> Visibility {
  if is_marked(winner) { :left_out } else { :whole }
}

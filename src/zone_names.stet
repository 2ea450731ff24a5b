// Gives each time zone a name of its own.

// Returns a name for each one that's wanted. The first to want a name gets it, and later ones get
// NAME-B, NAME-C and so on, skipping any that's wanted too.
pub fn keep_apart(wanted: [Text]) -> List<Text> {
  claim result.size == wanted.size
  claim every i, name in result { not result[..i].has(name) }
  claim every i, name in wanted { (result[i] == name) == not wanted[..i].has(name) }

  reserved = Set.of(wanted)
  var names = List<Text>(), given = Set<Text>(), next_numbers = Map<Text, Int>()
  for at, name in wanted {
    invariant names.size == at
    invariant every any_name: Text { given.has(any_name) == names.has(any_name) }
    invariant every i in 0..at { given.has(wanted[i]) }
    invariant every each in names { wanted[..at].has(each) or not wanted.has(each) }

    var chosen = copy name
    if given.has(name) {
      edit number = next_numbers.get_or_insert(name, 2)
      while given.has(chosen) or reserved.has(chosen) {
        chosen = "{name}-{letters(number)}"
        number += 1
      }
    }

    given.add(chosen)
    names.push(chosen)
  }

  names
}

// Counts A to Z, and then AA, AB and so on. Apps would read a number, as in GMT-2, as an offset.
fn letters(number: Int) -> Text {
  if number <= 0 { return "" }
  letters((number - 1) / 26) + "{Char(u8(65 + (number - 1) % 26))}"
}

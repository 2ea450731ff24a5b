// Gives each time zone a name of its own.

// Returns a name for each one that's wanted. The first to want a name, in whatever case, gets it.
// Later ones get NAME-B, NAME-C and so on, skipping any that's wanted too. The first `undefined`
// have no definitions to mix up, so they may differ in case alone.
pub fn keep_apart(wanted: [Text], undefined: Size = 0) -> List<Text> {
  claim result.size == wanted.size
  claim every i, name in result { not clashes(name, result[..i], i < undefined) }
  claim every i, name in wanted {
    (result[i] == name) == not clashes(name, wanted[..i], i < undefined)
  }

  reserved = Set.of(wanted.map(name => key(name)))
  var names = List<Text>(), given = Set<Text>(), next_numbers = Map<Text, Int>()
  for at, name in wanted {
    invariant names.size == at
    invariant every any_key: Text {
      given.has(any_key) == names.any(each => key(each) == any_key)
    }

    invariant every i in 0..at { given.has(key(wanted[i])) and reserved.has(key(wanted[i])) }
    invariant every i in 0..at { names[i] == wanted[i] or not reserved.has(key(names[i])) }

    var chosen = copy name
    if given.has(key(name)) and (at >= undefined or wanted[..at].has(name)) {
      edit number = next_numbers.get_or_insert(key(name), 2)
      while given.has(key(chosen)) or reserved.has(key(chosen)) {
        chosen = "{name}-{letters(number)}"
        number += 1
      }
    }

    given.add(key(chosen))
    names.push(chosen)
  }

  names
}

// The case of a TZID parameter makes no difference (RFC 5545, 3.2).
fn key(name: Str) -> Text { name.lower_ascii() }

spec fn clashes(name: Text, earlier: [Text], is_exact: Bool) -> Bool {
  if is_exact { earlier.has(name) } else { earlier.any(each => key(each) == key(name)) }
}

// Counts A to Z, and then AA, AB and so on. Apps would read a number, as in GMT-2, as an offset.
fn letters(number: Int) -> Text {
  if number <= 0 { return "" }
  letters((number - 1) / 26) + "{Char(u8(65 + (number - 1) % 26))}"
}

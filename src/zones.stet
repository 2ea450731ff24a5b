// The time zones of all the calendars. A TZID means something only inside its own calendar, so
// each use is bound to a zone as it's read, and names are given out again for publishing.

import ./clocks { ZoneClock }
import ./component { Component, Place }
import ./details { Detail }
import ./property { Property, ZoneId }
import ./times { Time }
import ./zone_names

// A zone has no definition if a calendar uses its name without a VTIMEZONE that gives an offset.
// `place` is where it was first defined, or else first used.
pub data Zone { name: Text, place: Place, definition: Component?, clock: ZoneClock? = none }

// Zones are one and the same if they have the same name and the same STANDARD and DAYLIGHT parts.
data Identity { name: Text, observances: List<Detail>? }

pub type Zones { by_identity: Map<Identity, Zone> = Map() }

// What the names stand for in one calendar.
pub type Scope = Map<Text, ZoneId>

pub fn Zones.new() -> Zones { Zones {} }

pub fn Zones.get(self, id: ZoneId) -> read Zone { @by_identity.value_at(id) }

// Returns a zoned time in UTC if its zone's rules can be followed, and any other time as it is.
pub fn Zones.in_utc(self, written: Time) -> Time {
  :zoned(id) = written.frame else return written
  clock = @get(id).clock else return written
  Time { seconds: clock.to_utc(written.seconds), frame: :utc }
}

// Returns true if both are defined, and aren't known to put this local time at the same moment.
pub fn Zones.may_disagree(self, one: ZoneId, other: ZoneId, seconds: Int) -> Bool {
  first = @by_identity.key_at(one).observances else return false
  second = @by_identity.key_at(other).observances else return false
  first != second
    and @in_utc(Time { seconds, frame: :zoned(one) })
      != @in_utc(Time { seconds, frame: :zoned(other) })
}

fn Zones.add(edit self, take zone: Zone) -> ZoneId {
  observances = zone.definition.map(definition => {
    details.of(Component { name: definition.name, children: definition.children })
  })

  identity = Identity { name: zone.name, observances }
  @by_identity.position_or_insert(identity, zone)
}

// Returns what tells each zone from the others, in the order of their ids.
pub fn Zones.descriptions(self) -> List<List<Text>> {
  @by_identity.map((identity, _) => {
    [copy identity.name] + (identity.observances else []).map(each => copy each.text)
  })
}

// Adds the zones that a calendar defines.
pub fn Zones.define(edit self, calendar: Component, file: Str) -> Scope {
  var scope = Scope()
  for child in calendar.children {
    if child.name != "VTIMEZONE" { continue }

    name = child.only("TZID")?.unescaped() else fail child.invalid("has no TZID")
    if not gives_offset(child) { continue }

    place = Place { file, line: child.line }
    id = @add(Zone { name, place, definition: child, clock: clocks.of(child) })
    if scope.get_or_insert(name, id) != id {
      fail child.invalid("defines {name} differently from an earlier one in the same calendar")
    }
  }

  scope
}

fn gives_offset(definition: Component) -> Bool {
  definition.children.any(part => {
    part.name is "STANDARD" | "DAYLIGHT" and part.first("TZOFFSETTO") is not none
  })
}

// Binds every TZID in a component and its children.
pub fn Zones.bind(edit self, edit user: Component, scope: Scope, place: Place) {
  for edit each in user.properties {
    name = each.parameter("TZID") else continue
    each.zone = look_up(name, scope) else @add(Zone { name, place, definition: none })
  }

  for edit child in user.children { @bind(edit child, scope, place) }
}

// A name may be used in another case than it's defined in, unless that could mean several zones.
fn look_up(name: Str, scope: Scope) -> ZoneId? {
  if scope.get(name) is some(id) { return id }

  alike = scope.filter((defined, _) => defined.equals_no_case_ascii(name)).values()
  if alike.size == 1 { alike[0] } else { none }
}

pub fn used_by(user: Component) -> Set<ZoneId> {
  var used = Set.of(user.properties.filter_map(each => each.zone))
  for child in user.children { used.add_all(used_by(child)) }
  used
}

// The name under which each zone is published.
pub type Names = Map<ZoneId, Text>

// A zone with no definition comes first, because its name is all that a reader has to go by.
pub fn Zones.published_names(self, used: Set<ZoneId>) -> Names {
  claim are_apart(result) and every id in used { result.has(id) }

  ids = used.keys().sorted_by(id => (@get(id).definition is not none, id))
  undefined = ids.count(id => @get(id).definition is none)
  names = zone_names.keep_apart(ids.map(id => copy @get(id).name), undefined)
  var published = Names()
  for at, id in ids {
    invariant every _, name in published { names[..at].has(name) }

    published[id] = names[at]
  }

  published
}

pub spec fn are_apart(names: Names) -> Bool {
  every id, name in names {
    every other, its_name in names { other == id or its_name != name }
  }
}

// Returns the VTIMEZONEs that define the published names.
pub fn Zones.definitions(self, names: Names) -> List<Component> {
  // A name is given its own zone's definition, and none is given another's.
  claim every id, name in names {
    @get(id).definition is none or any each in result { defines(each, @get(id), name) }
  }

  claim every each in result {
    any id, name in names { defines(each, @get(id), name) }
  }

  names.filter_map((id, name) => @get(id).definition_as(name))
}

fn Zone.definition_as(self, name: Text) -> Component? {
  claim (result is none) == (@definition is none)
  claim if result is some(written) { defines(written, self, name) }

  var definition = try @definition
  for edit each in definition.properties {
    if each.name == "TZID" and each.unescaped() != name { each = property.of_text("TZID", name) }
  }

  definition
}

// It's the zone's definition, line for line, but under this name.
spec fn defines(written: Component, zone: Zone, name: Text) -> Bool {
  opaque
  original = zone.definition else return false
  (written.name, written.children) == (original.name, original.children)
    and written.properties.size == original.properties.size
    and every at, each in written.properties {
      if original.properties[at].name == "TZID" {
        each.name == "TZID" and (each.unescaped() == name or each == property.of_text("TZID", name))
      } else {
        each == original.properties[at]
      }
    }
}

// Makes every TZID in a component and its children give its zone's published name.
pub fn rename(edit user: Component, names: Names) {
  claim is_renamed(user, old user, names)

  for edit each in user.properties {
    name = names[each.zone else continue]
    if each.parameter("TZID") != name { each.replace_parameter("TZID", name) }
  }

  for edit child in user.children { rename(edit child, names) }
}

// It has the same lines and children, but each TZID gives the name of the zone that it's bound to.
pub spec fn is_renamed(user: Component, original: Component, names: Names) -> Bool {
  user.name == original.name
    and user.properties.size == original.properties.size
    and user.children.size == original.children.size
    and (every at, each in user.properties { names_its_zone(each, original.properties[at], names) })
    and every at, child in user.children { is_renamed(child, original.children[at], names) }
}

spec fn names_its_zone(user: Property, original: Property, names: Names) -> Bool {
  id = original.zone else return user == original
  name = names.get(id) else return false
  (user == original and original.parameter("TZID") == name)
    or (property.differs_only_in("TZID", user, original) and property.sets(user, "TZID", name))
}

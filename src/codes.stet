// The short codes that tie a decision to the conflict that the office saw. The office keeps them
// between runs, so any change to how they're made reopens its conflicts.

import codec
import sha256
import ./conflicts { Conflict }
import ./decisions { Action }
import ./fitting { Misfit }
import ./sources { Entry }
import ./times { Time }
import ./zones { Zones }

// A ZoneId depends on the order of the files, so a digest of the zone stands in for it.
pub type Codes { zones: List<Text> }

pub fn Codes.new(all_zones: Zones) -> Codes {
  Codes { zones: all_zones.descriptions().map(lines => digest(lines)) }
}

// Each part is preceded by its size, so that no two lists of parts run together into the same
// bytes.
fn digest(parts: [Text]) -> Text {
  var hash = sha256.Sha256.new()
  for part in parts {
    hash.add("{part.size}:")
    hash.add(part)
  }

  codec.hex(hash.digest())
}

// Returns a digest of what this action would settle, whichever of the tied copies it names.
pub fn Codes.conflict(self, action: Action, tied: [Entry], found: [Conflict]) -> Text {
  entry = tied[0]
  reasons = match action {
    :choose => "tie"
    :withdraw | :accept => @reasons(found)
  }

  digest([entry.body.name, entry.uid, "{entry.revision}", reasons, @versions(tied)])
}

// `replaces` is the named copy's RECURRENCE-ID as its own calendar gives it, in UTC if possible.
pub fn Codes.code(self, conflict: Text, named: Entry, replaces: Time?) -> Text {
  digest([conflict, @content(named), @occurrence(replaces)]).first_bytes(12)
}

fn Codes.reasons(self, found: [Conflict]) -> Text {
  var with_series = "none", cut_short = List<Entry>()
  for conflict in found {
    match conflict {
      :misfit(misfit) => with_series = wording(misfit)
      :private_change(_) => with_series = "private"
      :cuts_short(older) => cut_short = older

      // These add no reason, since the code covers what the tied copies say.
      :tie | :no_start => {}
    }
  }

  digest([with_series, @versions(cut_short)])
}

fn wording(misfit: Misfit) -> Text {
  match misfit {
    :no_series => "no series"
    :series_cancelled => "series cancelled"
    :excluded => "excluded"
    :absent => "absent"
    :unknown_zone => "unknown zone"
    :outlives(_, since) => "outlives {since.seconds}"
    :left_over(_) => "left over"
  }
}

// What these copies say, in whatever order and however many times.
fn Codes.versions(self, copies: [Entry]) -> Text {
  digest(Set.of(copies.map(entry => @content(entry))).keys().sorted())
}

fn Codes.content(self, entry: Entry) -> Text {
  digest(
    entry.content()
      .map(detail => detail.zones.map(id => copy @zones[id]).join("") + " " + detail.text)
  )
}

fn Codes.occurrence(self, replaces: Time?) -> Text {
  time = replaces else return "-"
  match time.frame {
    :all_day => "{time.seconds} all day"
    :floating => "{time.seconds} floating"
    :utc => "{time.seconds} UTC"
    :zoned(id) => "{time.seconds} {@zones[id]}"
  }
}

// Chooses among the copies of each event.

// One copy. Those with the same key are copies of the same thing.
pub data Candidate<K, C> { key: K, revision: Int, content: C }

// These are positions in the list of candidates. A rival has the winner's revision number, but
// says something else.
pub data Standing { winner: Size, rivals: List<Size> = [] }

pub fn choose<K: Key + Copy, C: Equal>(candidates: [Candidate<K, C>]) -> Map<K, Standing> {
  // Every key gets a standing, and it's about that key's own copies.
  claim every candidate in candidates { result.has(candidate.key) }
  claim every key, standing in result { is_about(candidates, key, standing, candidates.size) }

  // The highest revision wins, and of those the first. Exactly those that differ are its rivals.
  claim every at, candidate in candidates { is_fair_to(candidates, at, result[candidate.key]) }

  var standings = Map<K, Standing>()
  for at, candidate in candidates {
    invariant every key, standing in standings { is_about(candidates, key, standing, at) }
    invariant every i in 0..at {
      standings.has(candidates[i].key) and is_fair_to(candidates, i, standings[candidates[i].key])
    }

    edit standing = standings.get_or_insert(candidate.key, Standing { winner: at })
    leader = candidates[standing.winner]
    if candidate.revision > leader.revision {
      standing = Standing { winner: at }
    } else if candidate.revision == leader.revision and candidate.content != leader.content {
      standing.rivals.push(at)
    }
  }

  standings
}

// The standing names only copies of `key`, from among the first `count` candidates.
spec fn is_about<K: Key + Copy, C: Equal>(
  candidates: [Candidate<K, C>],
  key: K,
  standing: Standing,
  count: Int,
) -> Bool {
  standing.winner < count <= candidates.size
    and candidates[standing.winner].key == key
    and every rival in standing.rivals { rival < count and candidates[rival].key == key }
}

spec fn is_fair_to<K: Key + Copy, C: Equal>(
  candidates: [Candidate<K, C>],
  at: Size,
  standing: Standing,
) -> Bool {
  candidate = candidates.get(at) else return false
  winner = candidates.get(standing.winner) else return false
  is_tied = candidate.revision == winner.revision
  (candidate.revision < winner.revision or (is_tied and standing.winner <= at))
    and standing.rivals.has(at) == (is_tied and candidate.content != winner.content)
}

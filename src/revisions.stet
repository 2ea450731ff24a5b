// Chooses among the copies of each event.

// One copy. Those with the same key are copies of the same thing.
pub data Candidate<K, C> { key: K, revision: Int, content: C }

// These are positions in the list of candidates. A rival has the winner's revision number, but
// says something else.
pub data Decision { winner: Size, rivals: List<Size> = [] }

pub fn choose<K: Key + Copy, C: Equal>(candidates: [Candidate<K, C>]) -> Map<K, Decision> {
  // Every key gets a decision, and it's about that key's own copies.
  claim every candidate in candidates { result.has(candidate.key) }
  claim every key, decision in result { is_about(candidates, key, decision, candidates.size) }

  // The highest revision wins, and of those the first. Exactly those that differ are its rivals.
  claim every at, candidate in candidates { is_fair_to(candidates, at, result[candidate.key]) }

  var decisions = Map<K, Decision>()
  for at, candidate in candidates {
    invariant every key, decision in decisions { is_about(candidates, key, decision, at) }
    invariant every i in 0..at {
      decisions.has(candidates[i].key) and is_fair_to(candidates, i, decisions[candidates[i].key])
    }

    edit decision = decisions.get_or_insert(candidate.key, Decision { winner: at })
    leader = candidates[decision.winner]
    if candidate.revision > leader.revision {
      decision = Decision { winner: at }
    } else if candidate.revision == leader.revision and candidate.content != leader.content {
      decision.rivals.push(at)
    }
  }

  decisions
}

// The decision names only copies of `key`, from among the first `count` candidates.
spec fn is_about<K: Key + Copy, C: Equal>(
  candidates: [Candidate<K, C>],
  key: K,
  decision: Decision,
  count: Int,
) -> Bool {
  decision.winner < count <= candidates.size
    and candidates[decision.winner].key == key
    and every rival in decision.rivals { rival < count and candidates[rival].key == key }
}

spec fn is_fair_to<K: Key + Copy, C: Equal>(
  candidates: [Candidate<K, C>],
  at: Size,
  decision: Decision,
) -> Bool {
  candidate = candidates.get(at) else return false
  winner = candidates.get(decision.winner) else return false
  is_tied = candidate.revision == winner.revision
  (candidate.revision < winner.revision or (is_tied and decision.winner <= at))
    and decision.rivals.has(at) == (is_tied and candidate.content != winner.content)
}

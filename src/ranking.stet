// Chooses which of the edits behind a level's failure are listed, and in what order.
import ./activity { Name }
import ./change { Change }
import ./history { max_listed, Match, Matches }
import ./state { Revision, State }

// Offers `weigh` every change, from the newest edit to the oldest. It returns what the change adds
// to its edit's amount, or none if the change isn't behind the failure. The oldest edit may be the
// largest, so this can't stop early.
pub fn search(saved: State, weigh: fn(Revision, Name, Change) -> Int?) -> Matches {
  var shortlist = Shortlist {}
  for revision in reverse 1..=saved.revision() {
    var picked = List<Name>(), amount = 0
    for row in saved.changes.all().under(revision) {
      name = row.key().1
      amount += weigh(revision, name, row.value()) else continue
      picked.push(name)
    }

    if not picked.is_empty() { shortlist.offer(Match(revision, picked, amount)) }
  }

  shortlist.matches()
}

// The larger amount comes first, and in a tie the newer edit.
spec fn is_ahead(one: Match, other: Match) -> Bool {
  one.amount is some(ours)
    and other.amount is some(theirs)
    and (ours > theirs or (ours == theirs and one.revision > other.revision))
}

spec fn is_in_order(edits: [Match]) -> Bool {
  every j in 0..edits.size {
    every i in 0..j { is_ahead(edits[i], edits[j]) }
  }
}

// It keeps only the edits that may be listed, since all of them might not fit in a request's
// memory.
type Shortlist {
  latest: List<Match> = [],
  largest: List<Match> = [],
  count: Size = 0,
  offered: ProofOnly<List<Match>> = proof_only([]),
}
  claim @count == @offered.size
  claim every found in @offered { found.amount is not none }
  claim every j in 0..@offered.size {
    every i in 0..j { @offered[i].revision > @offered[j].revision }
  }
  claim @latest == @offered[..min(@count, max_listed)]
  claim @largest.size == min(@count, max_listed) and is_in_order(@largest)
  claim every kept in @largest { @offered.has(kept) }
  claim every found in @offered {
    @largest.has(found)
      or (@largest.size == max_listed and is_ahead(@largest[max_listed - 1], found))
  }

fn Shortlist.offer(edit self, found: Match) {
  proved require every newer in @offered { newer.revision > found.revision }
  proved require found.amount is not none
  claim @offered == old @offered + [found]

  @offered = proof_only(@offered + [found])
  @count += 1
  if @latest.size < max_listed { @latest.push(found) }
  insert_in_order(edit @largest, found)
  @largest.truncate(max_listed)
}

fn Shortlist.matches(self) -> Matches {
  // No edit has a larger amount than the one that's listed first.
  claim every found in @offered {
    result.edits.first()?.amount is some(first) and found.amount is some(other) and first >= other
  }

  // An edit is left out only if 50 are newer, and 50 that are listed come ahead of it.
  claim every i in 0..@offered.size {
    result.edits.has(@offered[i])
      or (i >= 50 and result.edits.size >= 50 and is_ahead(result.edits[49], @offered[i]))
  }

  claim is_in_order(result.edits) and result.edits.size <= 100
  claim every listed in result.edits { @offered.has(listed) }
  claim result.has_more == (result.edits.size < @offered.size)

  var edits = @largest
  for found in @latest {
    if not edits.has(found) { insert_in_order(edit edits, found) }
  }

  Matches { edits, has_more: edits.size < @count }
}

fn insert_in_order(edit edits: List<Match>, found: Match) {
  proved require is_in_order(edits) and every other in edits { other.revision != found.revision }
  proved require found.amount is not none and every other in edits { other.amount is not none }
  claim is_in_order(edits)
  claim edits.size == old edits.size + 1
  claim every each: Match { edits.has(each) == (each == found or (old edits).has(each)) }
  claim every i in 0..old edits.size { not is_ahead((old edits)[i], edits[i]) }

  edits.insert(edits.find_where(it => rank(it) < rank(found)) else edits.size, found)
}

fn rank(found: Match) -> (Int, Revision) {
  (found.amount else panic("`search` gives each match an amount"), found.revision)
}

// Chooses which of the edits behind a level's failure are listed, and in what order.
import ./activity { Name }
import ./history { max_listed, Match, Matches }
import ./plan { Change }
import ./state { Revision, State }

// Offers `weigh` every change, from the newest edit to the oldest. It returns what the change adds
// to its edit's amount, or none if the change isn't behind the failure. The oldest edit may be the
// largest, so this can't stop early.
pub fn search(saved: State, weigh: fn(Revision, Name, Change) -> Int?) -> Matches {
  var shortlist = Shortlist {}
  for revision in reverse 1..=saved.revision() {
    var picked = List<Name>(), amount = 0
    for row in saved.changes.all().under(revision) {
      name = row.key().1
      amount += weigh(revision, name, row.value()) else continue
      picked.push(name)
    }

    if not picked.is_empty() { shortlist.offer(Match(revision, picked, amount)) }
  }

  shortlist.matches()
}

// It keeps only the edits that may be listed, since all of them might not fit in a request's
// memory.
type Shortlist { latest: List<Match> = [], largest: List<Match> = [], count: Size = 0 }

// Edits are offered from the newest to the oldest.
fn Shortlist.offer(edit self, found: Match) {
  @count += 1
  if @latest.size < max_listed { @latest.push(found) }
  insert_in_order(edit @largest, found)
  @largest.truncate(max_listed)
}

fn Shortlist.matches(self) -> Matches {
  var edits = @largest
  for found in @latest {
    if not @largest.has(found) { insert_in_order(edit edits, found) }
  }

  Matches { edits, has_more: edits.size < @count }
}

fn insert_in_order(edit edits: List<Match>, found: Match) {
  edits.insert(edits.find_where(other => outranks(found, other)) else edits.size, found)
}

fn outranks(one: Match, other: Match) -> Bool {
  (one.amount, one.revision) > (other.amount, other.revision)
}

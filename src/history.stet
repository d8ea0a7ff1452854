// Searches the history for the edits that explain a refusal.
import ./activity { Name }
import ./plan { Change }
import ./state { Revision, State }

// Every use of the battery since the start may be behind a flat one, so only the latest are listed.
pub const max_listed = 50

// An accepted edit, and those of its activities that a search picked.
pub data Match { revision: Revision, activities: List<Name> }

// `edits` has the newest first, and `has_more` says that older ones were left out.
pub data Matches { edits: List<Match> = [], has_more: Bool = false }

// Offers `picks` the changes made after the revision `after`, from the newest to the oldest.
pub fn search(saved: State, after: Revision, picks: fn(Revision, Name, Change) -> Bool) -> Matches {
  var found = Matches {}
  for row in saved.changes.all().after(after).reversed() {
    (revision, name) = row.key()
    if not picks(revision, name, row.value()) { continue }
    if found.edits.last()?.revision != revision {
      if found.edits.size == max_listed {
        found.has_more = true
        break
      }

      found.edits.push(Match { revision, activities: [] })
    }

    found.edits[found.edits.size - 1].activities.push(name)
  }

  for edit each in found.edits { each.activities.reverse() }

  found
}

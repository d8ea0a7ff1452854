// Searches the history for the edits that explain a refusal.
import ./activity { Name }
import ./change { Change }
import ./state { Revision, State }

// Any number of edits may be behind a refusal, so it lists this many of the latest. For a level, it
// also lists this many of the largest.
pub const max_listed = 50

// One move may carry the whole plan, so only some of an edit's activities are named.
const max_named = 100

type Names = List<Name> where it.size <= max_named

// An accepted edit, and those of its activities that a search picked. If a level failed, `amount`
// is how far the edit pushed it toward its limit, and otherwise there's none.
pub data Match { revision: Revision, activities: Names, has_more: Bool, amount: Int? }

pub fn Match.new(revision: Revision, picked: [Name], amount: Int? = none) -> Match {
  activities = copy picked.first_items(max_named)
  Match { revision, activities, has_more: picked.size > max_named, amount }
}

// `edits` is in the order that a refusal lists them, and `has_more` says that others were left out.
pub data Matches { edits: List<Match>, has_more: Bool }

// Offers `picks` the changes of each edit after the revision `after`, from the newest edit to the
// oldest. An edit's changes are in order of name.
pub fn search(
  saved: State,
  after: Revision,
  picks: fn(Revision, [(Name, Change)]) -> List<Name>,
) -> Matches {
  var edits = List<Match>()
  for revision in reverse after + 1..=saved.revision() {
    changes = saved.changes.all().under(revision).map(row => (row.key().1, row.value()))
    picked = picks(revision, changes)
    if picked.is_empty() { continue }
    if edits.size == max_listed { return Matches { edits, has_more: true } }
    edits.push(Match(revision, picked))
  }

  Matches { edits, has_more: false }
}

// The same, for a test that looks at one change at a time.
pub fn search_changes(saved: State, after: Revision, picks: fn(Name, Change) -> Bool) -> Matches {
  search(saved, after, (_, changes) => pick(changes, picks))
}

// The activities whose changes pass the test.
pub fn pick(changes: [(Name, Change)], picks: fn(Name, Change) -> Bool) -> List<Name> {
  changes.filter(it => picks(it.0, it.1)).map(it => it.0)
}

// The edits since `base` that made a change that conflicts, or none if no edit did.
pub fn conflicting_edits(
  saved: State,
  base: Revision,
  conflicts: readonly fn(Name, Change) -> Bool,
) -> Matches? {
  claim (result is none) == every key: (Revision, Name) {
    if key.0 > base and saved.changes.row(key) is some(change) { not conflicts(key.1, change) }
  }

  for row in saved.changes.all().after(base) {
    invariant every key: (Revision, Name) {
      if key.0 > base and saved.changes.row(key) is some(change) {
        _rest.rows_left().has(key) or not conflicts(key.1, change)
      }
    }

    if conflicts(row.key().1, row.value()) { return search_changes(saved, base, conflicts) }
  }

  none
}

// Whether this is the first change to its activity since `base`, so that its `before` is what that
// revision had.
pub spec fn is_first_since(saved: State, base: Revision, key: (Revision, Name)) -> Bool {
  key.0 > base and saved.changes.row(key) is not none and every other: (Revision, Name) {
    if other.1 == key.1 and base < other.0 < key.0 { saved.changes.row(other) is none }
  }
}

// For each activity that has changed since `base`, the revision in which it first did.
pub fn first_changes(saved: State, base: Revision) -> Map<Name, Revision> {
  claim every key: (Revision, Name) {
    if is_first_since(saved, base, key) { result.get(key.1) == key.0 }
  }

  claim every name, revision in result { is_first_since(saved, base, (revision, name)) }

  var firsts = Map<Name, Revision>()
  for row in saved.changes.all().after(base) {
    invariant every name, revision in firsts {
      revision > base and saved.changes.row((revision, name)) is not none
    }

    invariant every key: (Revision, Name) {
      if key.0 > base and saved.changes.row(key) is not none {
        _rest.rows_left().has(key) or (firsts.get(key.1) is some(first) and first <= key.0)
      }
    }

    (revision, name) = row.key()
    firsts[name] = min(firsts.get(name) else revision, revision)
  }

  firsts
}

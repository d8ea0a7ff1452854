// The stored data, and the rules that it follows. Rows are kept in memory, and each change is
// synced to a log on disk before its response is sent.
import error
import server/saved_state { Tx }
import server/store
import ./access
import ./activity { Activity, Name, Second, Team }
import ./change { Change }
import ./plan { Plan }
import ./replay

// The empty plan is revision 0, and each accepted edit makes the next one.
pub type Revision = Size

pub type Note = Text where it.char_count() <= 1000, "must have at most 1000 characters"
pub data Edit { team: Team, accepted_at: Moment, note: Note }

pub data ActivityIndexes { prepares: store.Index<Name> }

pub ActivityIndexes is store.Indexes<Name, Activity> {
  fn add_keys(edit self, _name: Name, activity: Activity) {
    if activity.prepares is some(target) { @prepares.add(target) }
  }
}

// Everyone who is signed in may read all of this.
pub type State {
  pub activities: store.Table<Name, Activity, store.InMemory, ActivityIndexes> = store.Table(),
  pub edits: store.Table<Revision, Edit> = store.Table(),
  pub changes: store.Table<(Revision, Name), Change> = store.Table(),
  pub frozen_until: Second = 0,
}

pub State is store.Tables

pub const database = saved_state.Database<State>.new()

// Whether these are just the activities that are stored.
pub spec fn State.holds(self, activities: Map<Name, Activity>) -> Bool {
  every name: Name { @activities.row(name) == activities.get(name) }
}

pub fn State.plan(self) -> Plan {
  claim @holds(result.activities) and result.frozen_until == @frozen_until

  Plan { activities: @activities.all().to_map(), frozen_until: @frozen_until }
}

// The stored activities are the plan's, in another order.
pub proof fn replays_alike(saved: State, activities: Map<Name, Activity>) {
  require saved.holds(activities)
  claim replay.is_sound(saved.in_order()) == replay.is_sound(activities.values())

  prove is_permutation(
    saved.activities.entries(),
    activities.entry_list().map(it => (it.key, it.value)),
  )
  prove is_permutation(saved.in_order(), activities.values())

  replay.order_is_ignored(saved.in_order(), activities.values())
}

pub spec fn State.in_order(self) -> [Activity] { @activities.entries().map(row => row.1) }

pub fn State.revision(self) -> Revision { @edits.size() }

// Refuses a revision that a client can't have seen.
pub fn State.check_revision(self, seen: Revision) {
  if seen > @revision() {
    fail error.conflict("the latest revision is {@revision()}", code: "no_such_revision")
  }
}

// Makes the next revision.
pub fn State.save(edit self, accepted: Edit, changes: Map<Name, Change>) {
  claim @frozen_until == old @frozen_until
  claim @revision() == (old self).revision() + 1
  claim (old @edits).row(@revision()) is none and @edits.row(@revision()) == accepted
  claim @edits.differs_only_at(old @edits, @revision())
  claim every name: Name {
    @activities.row(name)
      == if changes.get(name) is some(change) { change.after } else { (old @activities).row(name) }
  }

  claim every key: (Revision, Name) {
    if key.0 == @revision() and changes.get(key.1) is some(change) {
      (old @changes).row(key) is none and @changes.row(key) == change
    } else {
      @changes.row(key) == (old @changes).row(key)
    }
  }

  revision = @revision() + 1
  @edits.insert(revision, accepted)
  for name, change in changes {
    invariant every key: (Revision, Name) {
      if key.0 == revision and changes.get(key.1) is some(done) and not _rest.has(key.1) {
        (old @changes).row(key) is none and @changes.row(key) == done
      } else {
        @changes.row(key) == (old @changes).row(key)
      }
    }

    @changes.insert((revision, name), change)
    match change.after {
      some(activity) => @activities.put(name, activity)
      none => @activities.remove(name)
    }
  }
}

pub State is saved_state.Stored {
  // This runs after every change, whichever route made it. If a rule is broken, nothing is saved.
  fn rules(before: State, after: State, edit tx: Tx) {
    // A new table won't compile until it's listed here.
    State { activities, edits, changes, frozen_until } = after

    is_same_plan = activities.all_changes(before.activities, (_, _, _) => false)
    is_sound = is_same_plan or replay.first_failure(activities.all().values()) is none
    kept_is_sound = tx.keeps_rule("the plan replays with no failure", is_sound)
    proved require kept_is_sound

    only_own = activities.all_changes(before.activities, (_, was, now) => {
      [was, now].all(side => side is none or side?.team.name == tx.user_id)
        or is_carried_or_unlinked(was, now)
    })

    kept_only_own = tx.keeps_rule("a team changes only its own activities", only_own)
    proved require kept_only_own

    keeps_frozen = activities.all_changes(before.activities, (_, was, now) => {
      as_sent(was, before.frozen_until) == as_sent(now, before.frozen_until)
    })

    kept_frozen = tx.keeps_rule("the frozen portion never changes", keeps_frozen)
    proved require kept_frozen

    is_fair_freeze = frozen_until == before.frozen_until
      or (frozen_until > before.frozen_until and tx.user_id == access.director)

    kept_is_fair_freeze =
      tx.keeps_rule("only the flight director freezes, and nobody thaws", is_fair_freeze)
    proved require kept_is_fair_freeze

    // Merging and blame go by the history, so it has to be whole.
    next = Revision(before.revision() + 1)
    is_recorded = activities.all_changes(before.activities, (name, was, now) => {
      changes.get((next, name)) == Change { before: was, after: now } and after.revision() == next
    })

    kept_is_recorded = tx.keeps_rule("each change to an activity is in the history", is_recorded)
    proved require kept_is_recorded

    only_grows = edits.all_old_rows(before.edits, _ => false)
      and changes.all_old_rows(before.changes, _ => false)

    kept_only_grows = tx.keeps_rule("the history is never rewritten", only_grows)
    proved require kept_only_grows

    // Otherwise a conflict or a failure could be put down to an edit that nobody made.
    is_honest = edits.all_changes(before.edits, (revision, _, added) => {
      revision == next and added?.team.name == tx.user_id
    })
      and changes.all_changes(before.changes, ((revision, name), _, added) => {
        (was, now) = (before.activities.get(name), activities.get(name))
        revision == next and was != now and added == Change { before: was, after: now }
      })

    kept_is_honest = tx.keeps_rule("the history has only what its authors did", is_honest)
    proved require kept_is_honest

    // A preparation that's left behind hasn't changed, so it's found from what it prepares.
    is_carried = activities.all_changes(before.activities, (name, _, _) => {
      preparations = before.activities.all_with_key(it => it.prepares, name).keys()
      keeps_step(before, after, tx.user_id, name)
        and preparations.all(each => keeps_step(before, after, tx.user_id, each))
    })

    tx.guard_rule("another team's preparation moves only with what it prepares", is_carried)

    // Only the tests that break a rule on purpose skip this.
    if not tx.skips_proof {
      proved require if before.is_valid() or not is_same_plan { after.is_valid() }
      proved require if before.is_valid() { is_carried }
    }
  }
}

// Each preparation is for an activity that's in the plan, and ends by the time that one starts.
spec fn State.is_valid(self) -> Bool {
  every name: Name {
    if @activities.row(name) is some(preparation) and preparation.prepares is some(target) {
      @activities.row(target) is some(prepared)
        and preparation.start + preparation.work.duration <= prepared.start
    }
  }
}

pub proof fn new_state_is_valid() { claim State {}.is_valid() }

// This is all that may happen to a linked preparation in another team's edit.
fn is_carried_or_unlinked(was: Activity?, now: Activity?) -> Bool {
  linked = was else return false
  changed = now else return false
  linked.prepares is not none
    and (changed.team, changed.work) == (linked.team, linked.work)
    and (changed.prepares is none or changed.prepares == linked.prepares)
}

// Another team's preparation moves just as far as what it prepares, unless that's the editor's and
// they've unlinked it. A team's own may go anywhere, since the team may have asked for that.
fn keeps_step(before: State, after: State, editor: Str, name: Name) -> Bool {
  was = before.activities.get(name) else return true
  target = was.prepares else return true
  if was.team.name == editor { return true }
  now = after.activities.get(name) else return false
  target_was = before.activities.get(target) else return false
  if now.prepares is none { return target_was.team.name == editor }
  target_now = after.activities.get(target) else return false
  now.start - was.start == target_now.start - target_was.start
}

// What the spacecraft has of this activity, if anything.
fn as_sent(activity: Activity?, frozen_until: Second) -> Activity? {
  found = try activity
  if found.start < frozen_until { Activity { ..found, prepares: none } } else { none }
}

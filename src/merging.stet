// An edit is written against one revision, its base, and is applied to the latest. That's safe
// unless it would overwrite something that was accepted in between.
import ./history { Matches }
import ./plan { Change, Operation }
import ./state { Revision, State }

// Returns the edits since `base` that these operations would overwrite.
pub fn conflicts(saved: State, base: Revision, operations: [Operation]) -> Matches {
  by_name = operations.group_by(operation => operation.name())

  // Once an activity has been removed, its name may mean another one.
  link_targets = Set.of(operations.filter_map(operation => operation.link_target()))

  // A removal unlinks the activity's preparations.
  removed = Set.of(operations.filter(it => it is :remove(_)).map(it => it.name()))
  history.search(saved, base, (_, name, unseen) => {
    (by_name.get(name) is some(ours) and ours.any(operation => overwrites(operation, unseen)))
      or (unseen.after is none and link_targets.has(name))
      or (unseen.new_target() is some(target) and removed.has(target))
  })
}

// `unseen` is a change to the activity that the operation names. Its time, its work and its link
// are merged separately, so one person can move it while another revises it.
fn overwrites(operation: Operation, unseen: Change) -> Bool {
  Change { before, after } = unseen
  match operation {
    :add(_) => false  // It's refused anyway if the name is still in use.
    :move(_) => before?.start != after?.start
    :revise(_) => before?.work != after?.work
    :link(_) | :unlink(_) => after is none or before?.prepares != after?.prepares
    :remove(_) => true
  }
}

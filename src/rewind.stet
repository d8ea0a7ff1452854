// Finds the edit that took away a mode that's now needed, by undoing edits until it's there again.
import sorted { SortedMap }
import ./activity { Activity, Name }
import ./change { Change }
import ./modes
import ./satellite { Equipment, Mode }

pub data Need { equipment: Equipment, mode: Mode, instant: Int }

// An activity's last switch before the need, and whether it's to the mode that's needed.
data Switch { instant: Int, is_right: Bool }
Switch is Ordered

fn Need.switch_by(self, activity: Activity?) -> Switch? {
  (instant, mode) = try modes.last_switch(try activity, @equipment, @instant)
  Switch { instant, is_right: mode == @mode }
}

// `counts` has how many activities make each switch, in the plan that this has got back to.
pub type Rewind { need: Need, counts: SortedMap<Switch, Int> = SortedMap() }

pub fn Rewind.new(need: Need, latest: [Activity]) -> Rewind {
  var rewind = Rewind { need }
  _ = rewind.counts.put(Switch { instant: 0, is_right: need.equipment.initial == need.mode }, 1)
  for activity in latest { rewind.count(activity, 1) }

  rewind
}

// Undoes the newest edit that's left. If that brings the mode back, it returns how the edit lost
// it, and later calls do nothing.
pub fn Rewind.undo(edit self, changes: [(Name, Change)]) -> Loss? {
  after = @deciding_switch()
  if after.is_right { return none }
  for (_, change) in changes {
    @count(change.after, -1)
    @count(change.before, 1)
  }

  before = @deciding_switch()
  if before.is_right { Loss { need: @need, before, after } } else { none }
}

fn Rewind.deciding_switch(self) -> Switch {
  @counts.last()?.key else panic("the first mode is always counted")
}

fn Rewind.count(edit self, activity: Activity?, by: Int) {
  switch = @need.switch_by(activity) else return
  edit count = @counts.get_or_insert(switch, 0)
  count += by
  if count == 0 { _ = @counts.remove(switch) }
}

// The switches that decided the mode before and after the edit that took it away.
pub type Loss { need: Need, before: Switch, after: Switch }

// Whether this change of that edit took away a switch that would still have met the need.
pub fn Loss.took_right_switch(self, change: Change) -> Bool {
  @need.switch_by(change.before) is some(lost) and lost.is_right and lost.instant >= @after.instant
}

// Whether it left a switch that would have spoiled the need in the plan before.
pub fn Loss.made_wrong_switch(self, change: Change) -> Bool {
  @need.switch_by(change.after) is some(made)
    and not made.is_right
    and made.instant >= @before.instant
}

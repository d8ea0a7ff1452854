// The operations that an edit is made of, as they're sent, and the reasons to refuse one.
import format { Flat }
import json { Json }
import ./activity { Name, Second, Work }

pub type Lateness = Int where 1 <= it <= 10_000_000_000

pub data Add { name: Name, start: Second, work: Flat<Work> }
pub data Move { name: Name, start: Second }
pub data Delay { name: Name, by: Lateness }
pub data Revise { name: Name, work: Flat<Work> }
pub data Link { name: Name, prepares: Name }
pub data Named { name: Name }

pub type Operation =
  | add(Add)
  | move(Move)
  | delay(Delay)
  | revise(Revise)
  | remove(Named)
  | link(Link)
  | unlink(Named)

pub Operation is Json { tag = :member("op") }

// The activity that an operation names.
pub fn Operation.name(self) -> Name {
  match self {
    :add(Add { name, .. }) | :move(Move { name, .. }) | :revise(Revise { name, .. }) => name
    :delay(Delay { name, .. }) => name
    :remove(Named { name }) | :link(Link { name, .. }) | :unlink(Named { name }) => name
  }
}

pub fn Operation.link_target(self) -> Name? {
  if self is :link(link) { link.prepares } else { none }
}

pub table Reason     | words: Str {
  name_taken         | "is already in the plan"
  no_such_activity   | "isn't in the plan"
  not_yours          | "belongs to another team"
  frozen             | "is in the frozen portion, or would be"
  frozen_preparation | "is a preparation, and carrying it along would alter the frozen portion"
  out_of_range       | "is a preparation, and would be carried outside the sequence's times"
  delayed_too_far    | "would be delayed past the last of the sequence's times"
  late_preparation   | "has to end before the activity that it prepares starts"
  plan_full          | "doesn't fit, since the plan has as many activities as it can"
}

// The `error` that a client is sent.
pub fn Reason.code(self) -> Text {
  if self is :delayed_too_far { "out_of_range" } else { @name }
}

// Why an operation can't be done, and the activity that's in its way.
pub data Refusal { reason: Reason, activity: Name }

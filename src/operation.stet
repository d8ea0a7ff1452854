// The operations that an edit is made of, as they're sent, and the reasons to refuse one.
import format { Flat }
import json { Json }
import ./activity { Name, Second, Work }

pub type Lateness = Int where 1 <= it <= 10_000_000_000

pub data Add { name: Name, start: Second, work: Flat<Work> }
pub data Move { name: Name, start: Second }
pub data Delay { name: Name, by: Lateness }
pub data Revise { name: Name, work: Flat<Work> }
pub data Link { name: Name, prepares: Name }
pub data Named { name: Name }

pub type Operation =
  | add(Add)
  | move(Move)
  | delay(Delay)
  | revise(Revise)
  | remove(Named)
  | link(Link)
  | unlink(Named)

pub Operation is Json { tag = :member("op") }

// The activity that an operation names.
pub fn Operation.name(self) -> Name {
  match self {
    :add(Add { name, .. }) | :move(Move { name, .. }) | :revise(Revise { name, .. }) => name
    :delay(Delay { name, .. }) => name
    :remove(Named { name }) | :link(Link { name, .. }) | :unlink(Named { name }) => name
  }
}

pub fn Operation.link_target(self) -> Name? {
  if self is :link(link) { link.prepares } else { none }
}

// `code` is the `error` that a client is sent, and each reason has its own message. A start that's
// out of range always has one code, but needs two messages. A move can take only a preparation out
// of range, while a delay can take any activity.
pub table Reason     | code: Str {
  name_taken         | "name_taken"
  no_such_activity   | "no_such_activity"
  not_yours          | "not_yours"
  frozen             | "frozen"
  frozen_preparation | "frozen_preparation"
  carried_too_far    | "out_of_range"
  delayed_too_far    | "out_of_range"
  late_preparation   | "late_preparation"
  plan_full          | "plan_full"
}

// Why an operation can't be done, and the activity that's in its way.
pub data Refusal { reason: Reason, activity: Name }

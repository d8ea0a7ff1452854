// One timed activity of the plan.
import json { Json }
import ./satellite { Modes, Resource }

pub type Team = imaging | power | communications
pub Team is Json

const name_letters = ascii_set("abcdefghijklmnopqrstuvwxyz0123456789-_")

pub type Name = Text
  where 1 <= it.size <= 64 and it.bytes.all(letter => name_letters.has(letter)),
    "must be 1 to 64 lower-case letters, digits, hyphens or underscores"

// Times are whole seconds from the start of the sequence. These ranges are far beyond any mission,
// and keep every level's arithmetic within 64 bits.
pub type Second = Int where 0 <= it <= 10_000_000_000
pub type Length = Int where 1 <= it <= 100_000_000
pub type Rate = Int where -10_000 <= it <= 10_000

// What an activity does, whenever it's done. A rate is added to its resource in each second.
pub data Work {
  duration: Length,
  requires: Modes = Modes {},
  on_start: Modes = Modes {},
  on_end: Modes = Modes {},
  battery_rate: Rate = 0,
  storage_rate: Rate = 0,
  tapers: Bool = false,
}

pub Work is Json

// `prepares` links a preparation to the activity that it's for. The link isn't sent to the
// spacecraft, so it's no part of what gets frozen.
pub data Activity { team: Team, start: Second, work: Work, prepares: Name? = none }

pub fn Activity.end(self) -> Int { @start + @work.duration }

pub fn Activity.rate(self, resource: Resource) -> Rate {
  match resource {
    :battery => @work.battery_rate
    :storage => @work.storage_rate
  }
}

// Only a charge or a downlink can taper.
pub fn Activity.is_tapering(self, resource: Resource) -> Bool {
  @work.tapers and match resource {
    :battery => @work.battery_rate > 0
    :storage => @work.storage_rate < 0
  }
}

// The made-up satellite: its equipment, the modes that each piece has, and its two resources.
import json { Json }

pub type Mode = off | on | sun | target | ground | slewing
pub Mode is Json

pub table Equipment | initial: Mode {
  heater            | :off
  camera            | :off
  radio             | :off
  pointing          | :sun
}

pub Equipment is Json

pub type Power = Mode where it is :off | :on, "must be off or on"

pub type Pointing = Mode
  where it is :sun | :target | :ground | :slewing, "must be sun, target, ground or slewing"

// A mode for each piece of equipment that's named.
pub data Modes {
  heater: Power? = none,
  camera: Power? = none,
  radio: Power? = none,
  pointing: Pointing? = none,
}

pub Modes is Json

pub fn Modes.of(self, equipment: Equipment) -> Mode? {
  match equipment {
    :heater => @heater
    :camera => @camera
    :radio => @radio
    :pointing => @pointing
  }
}

// The battery is in joules, and storage in megabytes. A level may be exactly at a limit.
pub table Resource | lowest: Int | initial: Int | highest: Int {
  battery          | 100_000     | 400_000      | 500_000
  storage          | 0           | 0            | 64_000
}

pub Resource is Json

pub fn Resource.allows(self, level: Int) -> Bool { @lowest <= level <= @highest }

// The limit at which tapering rates are held back.
pub fn Resource.taper_limit(self) -> Int {
  match self {
    :battery => @highest
    :storage => @lowest
  }
}

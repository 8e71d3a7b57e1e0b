// A driver that changes the gain of microphone preamplifiers without a thump.

pub module

import ./gain
import ./hardware

pub type Gain = gain.Gain
pub type GainOutOfRange = gain.GainOutOfRange
pub type HalfDb = gain.HalfDb
pub type Relays = gain.Relays
pub type Fine = gain.Fine
pub type Command = hardware.Command
pub type Timing = hardware.Timing
pub type Delay = hardware.Delay

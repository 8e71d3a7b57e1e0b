// Tells when a channel's sound has been too close to clipping, and for how long.

// A block is hot if a sample reaches this fraction of full scale.
const hot_level: F32 = 0.9

// A spell ends after this long without a hot block.
const cooling_time = 4s

// A spell that's shorter than this may be one knock on the microphone.
const knock = 250ms

// When a run of hot blocks began, and when the latest came. A block is timed by its last sample.
pub data Spell { began: Duration, last_hot: Duration }

pub fn is_hot(peak: F32) -> Bool { peak >= hot_level }

pub fn Spell.is_going_on(self, now: Duration) -> Bool { now - @last_hot < cooling_time }

pub fn Spell.is_more_than_a_knock(self) -> Bool { @last_hot - @began >= knock }

// Returns the spell that a hot block continues or begins.
pub fn after_hot_block(latest: Spell?, now: Duration) -> Spell {
  began = if latest is some(spell) and spell.is_going_on(now) { spell.began } else { now }
  Spell { began, last_hot: now }
}

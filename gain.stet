// Gains, and how one is divided between the relays and the fine stage. Every whole number of gain
// here counts half-decibels.

// A gain that can be asked for, from 0 to 63.5 dB.
pub type HalfDb = Int where 0 <= it <= max_half_db

// A bit for each relay. They add 8, 16 and 32 dB.
pub type Relays = Int where 0 <= it <= 7

// The fine stage's gain, from -3 to +10.5 dB.
pub type Fine = Int where min_fine <= it <= max_fine

// What the two stages can add up to, which goes a little past each end of what can be asked for.
pub type Total = Int where min_fine <= it <= 7 * relay_step + max_fine

pub const max_half_db = 127
const relay_step = 16

// The fine stage reaches 3 dB past each end of a relay step. That overlap is the hysteresis.
const overlap = 6
pub const min_fine = -overlap
const max_fine = relay_step - 1 + overlap

pub data Gain { half_db: HalfDb }

Gain is Shown {
  fn text(self) -> Text { "{(F64(@half_db) / 2.0).to_fixed(1)} dB" }
}

pub data GainOutOfRange { db: F64 }

GainOutOfRange is Shown {
  fn text(self) -> Text { "a gain of {@db} dB isn't between 0 and 63.5 dB" }
}

// Rounds to the nearest half-decibel, and to the quieter one in a tie.
pub fn Gain.from_db(db: F64) -> Gain fails GainOutOfRange {
  half_db = (db * 2.0 - 0.5).ceil().to_int(0, max_half_db) else fail GainOutOfRange { db }
  Gain { half_db }
}

pub fn total(relays: Relays, fine: Fine) -> Total { relays * relay_step + fine }

// Returns the fine setting that comes closest to a gain without moving the relays.
pub fn nearest_fine(relays: Relays, target: HalfDb) -> Fine {
  claim every other: Fine {
    (total(relays, result) - target).abs() <= (total(relays, other) - target).abs()
  }

  (target - relays * relay_step).clamp(min_fine, max_fine)
}

// Returns the highest relays that keep this fine setting within a limit, or the lowest if none do.
pub fn highest_relays(fine: Fine, limit: Total) -> Relays {
  ((limit - fine) / relay_step).clamp(0, 7)
}

// The fine stage amplifies the first stage's output and adds noise of its own, so the more of the
// gain that comes from the relays, the less noise there is. But relays that can reach the gain from
// where they are stay there, since moving them takes a mute.
pub fn choose_relays(current: Relays?, target: HalfDb) -> Relays {
  claim reaches(result, target)
  claim if current is some(relays) and reaches(relays, target) { result == relays }

  // The choice is never more than one step from the one with the least noise.
  claim every other: Relays {
    if reaches(other, target) { other <= result + 1 }
  }

  // Relays that move go to the highest step that leaves 3 dB to wiggle in, either way.
  claim if current != some(result) {
    reaches(result, target - 6)
      and reaches(result, target + 6)
      and not reaches(result + 1, target - 6)
  }

  if current is some(relays) and total(relays, nearest_fine(relays, target)) == target {
    return relays
  }

  target / relay_step
}

// Whether some fine setting makes up this gain, by the hardware's own figures.
pub spec fn reaches(relays: Int, half_db: Int) -> Bool { -6 <= half_db - 16 * relays <= 21 }

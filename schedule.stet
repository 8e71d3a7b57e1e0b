// What a channel is waiting for on the bus, and how far it may go ahead of the others.
import ./clock { long_ago }

// After its mute, a channel gets this many frames ahead of the others. That's enough for the power,
// the relays, the fine stage, the unmute and two retries or corrections. Without a limit, a switch
// that was being flicked would take the whole bus.
pub const priority_frames = 6

// A channel is heard for this long between two mutes. Otherwise a sweep's mutes would run together.
const min_audible = 50ms

pub type Frames = Int where 0 <= it <= priority_frames

pub type Priority =
  // Its turn came while it was waiting for a gap, so its mute may go as soon as there is one. On a
  // busy bus, its next turn would seldom fall in a gap.
  | kept_turn
  // This many more of its frames may go ahead of the others.
  | frames(Frames)

pub type Schedule {
  // When it began to need a mute, or its board came back.
  pub readonly waiting_since: Duration? = none,
  // When it will have been heard for long enough to be muted again.
  pub readonly rested_at: Duration = long_ago,
  pub readonly priority: Priority = :frames(0),
  // What its button has in place of that. Each turn restores it, so a button can act at once, and
  // one that's being flicked still can't take the whole bus.
  pub readonly button_priority: Frames = priority_frames,
}

pub fn Schedule.new() -> Schedule { Schedule {} }

pub fn Schedule.has_priority(self) -> Bool { @priority is not :frames(0) }

pub fn Schedule.restore_button_priority(edit self) { @button_priority = priority_frames }

// Starts the clock on the caller's patience, or stops it, or lets it run on.
pub fn Schedule.set_waiting(edit self, is_waiting: Bool, now: Duration) {
  @waiting_since = if is_waiting { @waiting_since else now } else { none }
}

pub fn Schedule.keep_turn(edit self) { @priority = :kept_turn }

// Notes that its mute is leaving in its own turn.
pub fn Schedule.start_mute(edit self) {
  (@priority, @waiting_since) = (:frames(priority_frames), none)
}

// Notes that a frame is leaving ahead of the others. It counts against both kinds of priority, so a
// button adds nothing to the most that a turn is worth.
pub fn Schedule.spend_priority(edit self) {
  @priority = match @priority {
    :kept_turn => :frames(priority_frames)
    :frames(left) => :frames(max(left - 1, 0))
  }

  @button_priority = max(@button_priority - 1, 0)
  @waiting_since = none
}

pub fn Schedule.give_up_priority(edit self) { @priority = :frames(0) }

pub fn Schedule.rest_from(edit self, faded_in_at: Duration) {
  @rested_at = faded_in_at + min_audible
}

pub fn Schedule.skip_rest(edit self, now: Duration) { @rested_at = now }

// The gain at which a channel was last heard, and how far that record can be trusted. A board that
// restarts unnoticed goes on to obey frames from other settings than the driver believes it has.
import ./gain { Total }

pub type Trust =
  // Since its last set-up ended, the board has been sent nothing that could have let it be heard at
  // another gain. So the record is right, even if the board has restarted.
  | sure
  // It has been sent such a frame. The record is right unless the board had restarted by then.
  | assumed
  // It's being set up, which suggests a restart, and the record wasn't sure. Or there's none yet.
  | doubted

pub type OldSetting {
  // The gain that it was set to when it was last audible, or the lowest that this may have been.
  pub readonly gain: Total = 0,
  pub readonly trust: Trust = :doubted,
}

pub fn OldSetting.new() -> OldSetting { OldSetting {} }

// The highest gain that the old setting allows a channel to come back at.
pub fn OldSetting.limit(self) -> Total {
  if @trust is :doubted { 0 } else { @gain }
}

pub fn OldSetting.note_heard_at(edit self, gain: Total) { @gain = gain }

pub fn OldSetting.note_perhaps_heard_at(edit self, gain: Total) { @gain = min(@gain, gain) }

// Notes that a frame is leaving which could let a restarted board be heard at another gain.
pub fn OldSetting.stop_being_sure(edit self) {
  if @trust is :sure { @trust = :assumed }
}

pub fn OldSetting.begin_set_up(edit self) {
  if @trust is :assumed { @trust = :doubted }
}

pub fn OldSetting.end_set_up(edit self) { @trust = :sure }

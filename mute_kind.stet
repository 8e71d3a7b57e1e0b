// What kind of mute a channel is in. A channel that's unmuted has the default.
import ./gain { HalfDb }

// The slowest work that a mute has taken on.
pub type Work =
  | gain_change
  | power_switch
  // A new driver's set-up, until the board answers for the power. It then becomes a `set_up`.
  | start_up
  | set_up

// What the channel's button has had to do with the mute. It may take over any kind.
pub type Hold =
  | never_held
  // The button has been on, and no frame has left since it went off.
  | held
  // This was the target when the first frame left after the button went off. It's fixed then, so
  // that a knob which is still on its way down can't keep the channel silent.
  | let_go(HalfDb)

pub data MuteKind { work: Work = :gain_change, hold: Hold = :never_held }

pub fn MuteKind.is_set_up(self) -> Bool { @work is :start_up | :set_up }

pub fn MuteKind.is_for_button(self) -> Bool { @hold is not :never_held }

// Whether it's any mute but a plain gain change, which has to fit in a gap.
pub fn MuteKind.is_long(self) -> Bool { @work is not :gain_change or @is_for_button() }

// Whether its steps let the other channels' gain mutes go first. A set-up in the middle of a show
// does so from its first frame, but a new driver starts with no such mutes to make way for.
pub fn MuteKind.makes_way(self) -> Bool { @work is :power_switch | :set_up }

pub fn MuteKind.note_power_switched(edit self) {
  @work = if @is_set_up() { :set_up } else { :power_switch }
}

// Notes that a frame is leaving with the button off.
pub fn MuteKind.let_go(edit self, target: HalfDb) {
  if @hold is :held { @hold = :let_go(target) }
}

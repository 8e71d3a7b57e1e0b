// Orders the steps for one preamplifier. There's no queue: each step is worked out afresh from the
// latest target and what's known of the hardware, so a target that was replaced leaves no trace.

part proofs/channels

import ./clock { long_ago }
import ./gain {
  Fine, HalfDb, Relays, Total, choose_relays, highest_relays, max_half_db, min_fine, nearest_fine,
  total,
}
import ./hardware { Command, Timing }
import ./mute_kind { MuteKind }
import ./old_setting { OldSetting }

// How far a mute has got. The relays and the fine stage each take a while to settle, so a mute that
// followed the knob all the way would last for as long as the knob was turning.
pub type Stage =
  // Each step goes for the latest target.
  | following
  // The same, but the relays are next even if the change is withdrawn, so they can't be left late.
  | moving_relays
  // The relays have moved, and the fine stage is next.
  | trimming
  // Nothing more is changed, unless the channel would come out too loud.
  | ending

pub type Channel {
  // The gain to reach, which is the crew's request less any guard's trim.
  pub target: HalfDb = 0,
  pub wants_power: Bool = false,
  // Its mute button, which holds it in a mute that follows the knob, whatever the stage.
  pub is_button_on: Bool = false,

  // What the hardware has acknowledged. Each is none at first, and from when a command for it
  // leaves until one is acknowledged, so that it's sent again if a frame or its answer is lost.
  pub readonly is_muted: Bool? = none,
  pub readonly is_powered: Bool? = none,
  pub readonly relays: Relays? = none,
  pub readonly fine: Fine? = none,

  // The hysteresis starts from here. It's fixed as a mute begins, so that a knob which wiggles
  // across the edge of the fine stage's reach can't start one mute after another.
  pub readonly planned_relays: Relays? = none,

  // This means nothing while the channel is audible.
  pub readonly stage: Stage = :following,

  pub readonly mute: MuteKind = MuteKind { work: :start_up },
  pub readonly old_setting: OldSetting = OldSetting.new(),

  // When the mute will have faded out.
  pub readonly silent_at: Duration = long_ago,
  // When the bounce, the thump and the wait for a zero crossing will all be over.
  pub readonly calm_at: Duration = long_ago,
}
  // Only a set-up doubts the old setting, so every other mute can go back to it.
  claim if @old_setting.trust is :doubted { @mute.is_set_up() }

pub fn Channel.new() -> Channel { Channel {} }

// Forgets the state of the hardware, so that it's set up as a new channel is. It keeps what's asked
// of it, and what limits the gain that it comes back at. Its mute is a `set_up` and not a
// `start_up`, since other channels may be in gain mutes that have to go first.
pub fn Channel.forget(edit self) {
  @old_setting.begin_set_up()
  self = Channel {
    target: @target,
    wants_power: @wants_power,
    is_button_on: @is_button_on,
    mute: MuteKind { ..@mute, work: :set_up },
    old_setting: @old_setting,
  }
}

// Whether the relays or the power have to be switched.
pub fn Channel.needs_mute(self) -> Bool {
  @is_powered != @wants_power or @relays != choose_relays(@planned_relays, @target)
}

// Whether the hardware has reached its target and the power last asked for, and is unmuted.
pub fn Channel.is_settled(self, now: Duration) -> Bool {
  @is_unmuted_with_button_off()
    and not @needs_mute()
    and @known_gain() == @target
    and now >= @calm_at
}

// A quick test for the usual case, in which there's nothing to send.
pub fn Channel.is_idle(self) -> Bool {
  claim if result {
    not @needs_mute() and every now: Duration, may_mute: Bool, timing: Timing {
      @next_command(now, may_mute, timing) is none
    }
  }

  @is_unmuted_with_button_off()
    and @is_powered == @wants_power
    and @relays == @planned_relays
    and @known_gain() == @target
}

pub fn Channel.known_gain(self) -> Total? { total(try @relays, try @fine) }

// The closest that the fine stage can come to the target by itself.
pub fn Channel.nearest_gain(self) -> Total? {
  relays = try @relays
  total(relays, nearest_fine(relays, @target))
}

// Whether its board has answered an unmute, and has been sent no mute since.
pub fn Channel.has_answered_unmute(self) -> Bool { @is_muted == false }

pub fn Channel.is_unmuted_with_button_off(self) -> Bool {
  @has_answered_unmute() and not @is_button_on
}

// Whether it's coming out of a mute that its board may have ended already, or never have begun.
pub fn Channel.is_ending_doubtful_mute(self) -> Bool {
  @is_muted is none and @stage is :ending and @is_powered is not none
}

// Whether its button is on, and its board has yet to say that it's muted.
pub fn Channel.needs_silencing(self) -> Bool { @is_button_on and @is_muted != true }

// Returns the next command, if it's time for one. `may_mute` says whether this is a good moment to
// interrupt the sound.
pub fn Channel.next_command(self, now: Duration, may_mute: Bool, timing: Timing) -> Command? {
  if @needs_silencing() { return :mute }
  if @has_answered_unmute() { @audible_step(may_mute) } else { @muted_step(now, timing) }
}

// Returns the next command, and records that it's leaving. It has to have left the bus before the
// caller starts another.
pub fn Channel.start(edit self, now: Duration, may_mute: Bool, timing: Timing) -> Command? {
  command = try @next_command(now, may_mute, timing)
  @record_leaving(command)
  command
}

// Lets a button that's on take over the mute that the channel is in. It's called each time that a
// frame could leave, so a button that's switched back before then has no effect.
pub fn Channel.notice_button(edit self) {
  if not @is_button_on or @is_muted == false { return }
  @mute.hold = :held
  if @is_muted == true and @stage is :ending { @stage = :following }
}

fn Channel.record_leaving(edit self, command: Command) {
  if not @is_button_on { @mute.let_go(@target) }
  if not @mute.is_set_up() or command is :unmute { @old_setting.stop_being_sure() }
  match command {
    :mute => {
      @is_muted = none
      @stage = :following
      if not @mute.is_set_up() { @planned_relays = choose_relays(@planned_relays, @target) }
    }
    :unmute => {
      @is_muted = none
      @stage = :ending
      @note_perhaps_audible(@fine)
    }
    :relays(relays) => {
      @relays = none
      @planned_relays = relays
    }
    :fine(fine) => {
      @fine = none
      if @is_muted != true { @note_perhaps_audible(fine) }
    }
    :power(_) => @is_powered = none
  }
}

// Until it's acknowledged, a command may or may not have made this fine setting audible.
fn Channel.note_perhaps_audible(edit self, audible: Fine?) {
  if @relays is some(relays) and audible is some(fine) {
    @old_setting.note_perhaps_heard_at(total(relays, fine))
  }
}

// While a relay change waits for its moment, the fine stage goes as far as it can by itself.
fn Channel.audible_step(self, may_mute: Bool) -> Command? {
  if may_mute and @needs_mute() { return :mute }
  fine = nearest_fine(try @relays, @target)
  if @fine == fine { none } else { :fine(fine) }
}

// The step for a channel that's muted, or may be: the power, the relays, the fine stage and then
// the unmute. The parts settle side by side, so the power, which is by far the slowest, goes first.
fn Channel.muted_step(self, now: Duration, timing: Timing) -> Command? {
  if @needs_power() { return @once_silent(:power(@wants_power), now) }

  relays = @next_relays()
  if @relays != relays or @stage is :moving_relays { return @once_silent(:relays(relays), now) }
  if @fine_stage_goal(now, timing) is some(goal) { return :fine(nearest_fine(relays, goal)) }
  if now >= @calm_at and not @is_button_on { :unmute } else { none }
}

// A board that may be playing has to finish this mute, and switch its power in another.
fn Channel.needs_power(self) -> Bool {
  @is_powered != @wants_power and not @is_ending_doubtful_mute()
}

// Holds a noisy command back until the board has answered its mute, and that has faded out.
fn Channel.once_silent(self, command: Command, now: Duration) -> Command? {
  if @is_muted is none { return :mute }
  if now < @silent_at { none } else { command }
}

// The highest gain at which it may come out of its mute.
fn Channel.ceiling(self) -> Total {
  if @is_button_on { return @target }
  match @mute.hold {
    :never_held => max(@old_setting.limit(), @target)
    :held => @target
    :let_go(target_then) => max(min(@old_setting.limit(), target_then), @target)
  }
}

fn Channel.is_following(self) -> Bool { @stage is :following or @is_button_on }

// Where the relays should be when this mute ends. They follow the knob until they've moved, and
// after that they stay, unless no fine setting would keep the channel under its ceiling.
fn Channel.next_relays(self) -> Relays {
  if @is_following() or @stage is :moving_relays { return choose_relays(@standing_plan(), @target) }

  relays = (@relays else @planned_relays) else return choose_relays(none, @target)
  if total(relays, min_fine) <= @ceiling() { relays } else { @relays_below(relays) }
}

// A plan that was made as a long mute began may leave the knob no room to wiggle by now. So it only
// stands once its frame has left.
fn Channel.standing_plan(self) -> Relays? {
  is_unsent = @relays is not none and @relays != @planned_relays
  if @mute.is_long() and is_unsent { none } else { @planned_relays }
}

// Where relays that are too high go, when a rise is taken back further than the fine stage can
// follow. In a gain mute that's no more than the old gain, so that they needn't chase a knob that's
// still on its way down. In a long one the old gain may be from long ago, and a mere wiggle mustn't
// go back to it.
fn Channel.relays_below(self, too_high: Relays) -> Relays {
  if @mute.is_long() { return choose_relays(too_high, @target) }
  highest = highest_relays(@fine else min_fine, @old_setting.gain)
  min(highest, choose_relays(highest, @target))
}

// The gain that the fine stage should go for in this mute, if it has to move. To get under the
// ceiling, it goes for the old gain where that's allowed, so that it isn't needed twice.
fn Channel.fine_stage_goal(self, now: Duration, timing: Timing) -> HalfDb? {
  is_due = @fine is none or @stage is :trimming or (@is_following() and @needs_trim(now, timing))
  if is_due { return @target }

  is_too_loud = @known_gain() is some(gain) and gain > @ceiling()
  if is_too_loud { min(@old_setting.gain, @ceiling()).clamp(0, max_half_db) } else { none }
}

// Any gain between the old and the new will do for unmuting. To insist on the new one would keep
// the channel silent for longer, unless it's waiting for something slower anyway.
fn Channel.needs_trim(self, now: Duration, timing: Timing) -> Bool {
  gain = @known_gain() else return true
  is_between = min(@old_setting.gain, @target) <= gain <= @ceiling()
  has_spare_time = @is_button_on or now + timing.frame + timing.zero_crossing < @calm_at
  not is_between or (has_spare_time and gain != @target)
}

// Calls off a mute that has gone unanswered, unless the board has yet to be set up. An unmute ends
// the doubt without a sound if the board is playing, and the change then waits for another gap.
pub fn Channel.call_off_mute(edit self, now: Duration, timing: Timing) {
  if @is_muted is not none or @relays is none { return }
  @stage = :ending
  @planned_relays = @relays
  @silent_at = now + timing.fade
}

// Records that the hardware has acknowledged a command, and so had acted on it by now.
pub fn Channel.confirm(edit self, command: Command, now: Duration, timing: Timing) {
  match command {
    :mute => {
      @is_muted = true
      @silent_at = now + timing.fade
      if @relays != @planned_relays { @stage = :moving_relays }
    }
    :unmute => {
      @is_muted = false
      @planned_relays = @relays
      if @mute.is_set_up() { @old_setting.end_set_up() }
      @mute = MuteKind {}
    }
    :relays(relays) => {
      @relays = relays
      @calm_at = max(@calm_at, now + timing.bounce)
      needs_trim = (@stage is not :ending or @mute.is_long()) and @needs_trim(now, timing)
      @move_on(if needs_trim { :trimming } else { :ending }, now, timing)
    }
    :fine(fine) => {
      @fine = fine
      @calm_at = max(@calm_at, now + timing.zero_crossing)
      @move_on(:ending, now, timing)
    }
    :power(is_on) => {
      @is_powered = is_on
      @mute.note_power_switched()
      @calm_at = max(@calm_at, now + timing.power)
      @stage = :following
    }
  }

  if @is_muted == false and @known_gain() is some(gain) { @old_setting.note_heard_at(gain) }
}

// While the button is on, or a thump has longer to go than a whole relay change takes, following
// the knob costs nothing.
fn Channel.move_on(edit self, next: Stage, now: Duration, timing: Timing) {
  @stage = if @is_button_on or now + timing.relay_mute() < @calm_at { :following } else { next }
}

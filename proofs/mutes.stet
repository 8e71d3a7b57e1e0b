// How long a mute for a gain change can last.
part of proved

// The watched channel's latest mute, as the crew would describe it.
data Mute {
  began: Duration,
  // The gain that the channel had then.
  old_setting: Int,
  // Whether a target above that gain has been lowered since.
  is_taken_back: Bool,
}

fn Mute.note_request(edit self, before: HalfDb, after: HalfDb) {
  if after < before and before > @old_setting { @is_taken_back = true }
}

// From when the mute's frame leaves until the sound has faded back in. With the default Timing
// it's 26 ms, or 56 ms if a rise is taken back. Each wait may end a frame late, as the driver is
// only asked once in each frame's time.
fn Mute.limit(self, timing: Timing) -> Duration {
  corrections = timing.frame * 4 + timing.zero_crossing + timing.bounce
  timing.relay_mute() + timing.frame * 2 + if @is_taken_back { corrections } else { 0s }
}

pub proof fn default_limits() {
  claim Mute { began: 0s, old_setting: 0, is_taken_back: false }.limit(Timing {}) == 26ms
  claim Mute { began: 0s, old_setting: 0, is_taken_back: true }.limit(Timing {}) == 56ms
}

// However a knob is turned, and however many other boards are dead, every mute ends within its
// limit. The watched board answers each frame, and no other does. The run starts when the watched
// channel is audible and no other board is answering in a mute, and it stops if that channel's
// power is switched, its button is on or it's set up again.
pub fn mutes_are_brief(edit driver: Driver, watched: Size, start: Duration, turns: [Turn]) -> Bool {
  require watched < driver.channels(), not driver.is_bus_busy()
  proved require is_audible(driver.strips[watched].channel, start, driver.timing)
  proved require not driver.strips[watched].channel.mute.is_long()
  proved require has_bus_to_itself(driver, watched)
  claim result

  var request = request_of(driver.strips[watched])
  var mute: Mute? = none, now = start
  for turn in turns {
    // This holds while the channel is audible, and every turn keeps it true.
    invariant is_on_schedule(driver, watched, request, mute, now)

    match take_timed_turn(edit driver, watched, edit request, edit mute, edit now, turn) {
      :on_time => {}
      :late => return false
      :long_mute => return true
    }
  }

  true
}

type Outcome = on_time | late | long_mute

fn take_timed_turn(
  edit driver: Driver,
  watched: Size,
  edit request: Request,
  edit mute: Mute?,
  edit now: Duration,
  turn: Turn,
) -> Outcome {
  proved require is_on_schedule(driver, watched, request, mute, now)
  claim result is not :late
  claim if result is :on_time { is_on_schedule(driver, watched, request, mute, now) }

  earlier = request
  if make_calls(edit driver, watched, edit request, turn.calls) { return :long_mute }
  if request.is_powered != earlier.is_powered or request.is_button_on { return :long_mute }
  if edit mute is some(current) { current.note_request(earlier.target(), request.target()) }

  old_setting = driver.strips[watched].channel.old_setting.gain
  prove is_on_schedule(driver, watched, request, mute, now)
  spec before = driver.strips[watched]
  frame = driver.next_frame(now)
  command = if frame is some(sent) and sent.channel == watched { sent.command } else { none }
  prove if command is none and before.is_in_live_mute() {
    before.channel.next_command(now, false, driver.timing) is none
  }

  if command == :mute {
    mute = Mute { began: now, old_setting, is_taken_back: false }
  }

  leaving = request
  if make_calls(edit driver, watched, edit request, turn.later_calls) { return :long_mute }
  if request.is_powered != leaving.is_powered or request.is_button_on { return :long_mute }
  if edit mute is some(current) { current.note_request(leaving.target(), request.target()) }

  now += min(turn.wait, driver.timing.frame)
  if frame is some(sent) { driver.frame_done(now, sent.channel == watched) }
  if mute is some(current)
      and now + driver.timing.fade - current.began > current.limit(driver.timing) {
    return :late
  }

  if command == :unmute { mute = none }
  :on_time
}

// The rest is the invariant, which counts in microseconds so that its sums are exact.
spec fn is_on_schedule(
  driver: Driver,
  watched: Size,
  request: Request,
  mute: Mute?,
  now: Duration,
) -> Bool {
  watched < driver.strips.size
    and driver.on_the_bus is none
    and has_bus_to_itself(driver, watched)
    and has_request(driver.strips[watched], request)
    and not driver.strips[watched].channel.mute.is_long()
    and if mute is some(current) {
      has_time_to_finish(driver.strips[watched], current, now, driver.timing)
    } else {
      is_audible(driver.strips[watched].channel, now, driver.timing)
    }
}

spec fn has_bus_to_itself(driver: Driver, watched: Size) -> Bool {
  every index in 0..driver.strips.size {
    index == watched or not driver.strips[index].is_in_live_mute()
  }
}

// Its power is as asked, and at most its fine stage is still settling.
spec fn is_audible(channel: Channel, now: Duration, timing: Timing) -> Bool {
  channel.is_muted == false
    and channel.is_powered == channel.wants_power
    and channel.calm_at <= now + timing.zero_crossing
}

// At each stage there's time and priority left for the steps that may still be needed.
spec fn has_time_to_finish(strip: Strip, mute: Mute, now: Duration, timing: Timing) -> Bool {
  channel = strip.channel
  frame = timing.frame.micros()
  bounce = timing.bounce.micros()
  crossing = timing.zero_crossing.micros()
  settling = max(bounce, crossing)

  // Times are counted from the latest that the mute can have faded out.
  faded = mute.began.micros() + frame + timing.fade.micros()
  elapsed = now.micros() - faded
  calm = channel.calm_at.micros() - faded

  // Each correction can be needed once, while the channel could still come out too loud.
  floor = 16 * (channel.relays else 0) - 6
  gain = floor + 6 + (channel.fine else 0)
  may_lower_relays = floor > max(channel.old_setting.gain, 0)
  may_lower_fine = gain > max(max(channel.old_setting.gain, 0), floor)
  relays_spent = if may_lower_relays or not mute.is_taken_back { 0 } else { 2 * frame + bounce }
  fine_spent = if may_lower_fine or not mute.is_taken_back { 0 } else { 2 * frame + crossing }
  corrections = (if may_lower_relays { 1 } else { 0 }) + (if may_lower_fine { 1 } else { 0 })
  ceiling = max(channel.old_setting.gain, channel.target)

  channel.is_muted == true
    and channel.is_powered == channel.wants_power
    and channel.old_setting.gain == mute.old_setting
    and strip.link.misses == 0
    and mute.began <= now
    and calm <= elapsed + settling
    and match channel.stage {
      :following => false
      :moving_relays =>
        channel.silent_at.micros() <= faded and elapsed <= frame and strip.priority_left() >= 5
      :trimming => channel.relays is not none
        and channel.silent_at <= now
        and elapsed <= 2 * frame + relays_spent
        and (mute.is_taken_back or floor <= ceiling)
        and strip.priority_left() >= if may_lower_relays { 4 } else { 3 }
      :ending => channel.relays is not none
        and channel.fine is not none
        and channel.silent_at <= now
        and max(calm, elapsed - frame) <= 3 * frame + settling + relays_spent + fine_spent
        and (mute.is_taken_back or gain <= ceiling)
        and strip.priority_left() > corrections
    }
}

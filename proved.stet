// The model that the laws in proofs/ share: a board, the crew's calls, and a turn on the bus. This
// module is only here for its proofs, and users can't import it. Its model of the hardware shares
// no code with the driver or the simulator. Each law watches one channel, which may be any of them,
// while the others do anything at all.

part proofs/bus, proofs/buttons, proofs/comebacks, proofs/guards, proofs/mutes, proofs/safety
part proofs/settling, proofs/wiggles

import ./channel { Channel }
import ./gain { Fine, Gain, HalfDb, Relays }
import ./guard { Guard, Release }
import ./hardware { Command, Delay, Timing }
import ./preamp { Driver, Strip }

// A preamplifier whose every part is as slow as its data sheet allows.
pub data Board {
  is_muted: Bool,
  is_powered: Bool,
  relays: Relays,
  fine: Fine,
  fading_until: Duration,
  thumping_until: Duration,
  bouncing_until: Duration,
  switching_until: Duration,
  // The gain that it was set to when it was last unmuted or changed while unmuted.
  old_setting: Int,
}

fn Board.gain(self) -> Int { 16 * @relays + @fine }

fn Board.is_silent(self, now: Duration) -> Bool { @is_muted and now >= @fading_until }

fn Board.is_calm(self, now: Duration) -> Bool {
  now >= @thumping_until and now >= @bouncing_until and now >= @switching_until
}

// Whether a command that arrives now can't cause a click, a thump or too high a gain.
fn Board.is_harmless(self, command: Command, now: Duration, new_setting: HalfDb) -> Bool {
  limit = max(@old_setting, new_setting)
  match command {
    :mute => true
    :unmute => @is_calm(now) and @gain() <= limit
    :relays(_) | :power(_) => @is_silent(now)
    :fine(fine) => @is_silent(now) or 16 * @relays + fine <= limit
  }
}

fn Board.receive(edit self, command: Command, now: Duration, timing: Timing) {
  match command {
    :mute => (@is_muted, @fading_until) = (true, now + timing.fade)
    :unmute => @is_muted = false
    :relays(relays) => (@relays, @bouncing_until) = (relays, now + timing.bounce)
    :fine(fine) => (@fine, @switching_until) = (fine, now + timing.zero_crossing)
    :power(is_on) => (@is_powered, @thumping_until) = (is_on, now + timing.power)
  }

  if not @is_muted { @old_setting = @gain() }
}

// What the crew and the drums can do to any channel, at any time.
pub type Call =
  | set_gain(Size, HalfDb)
  | set_power(Size, Bool)
  | set_mute_button(Size, Bool)
  | set_up_again(Size)
  | listen(Size, List<F32>, Duration)
  | guard(List<Size>, HalfDb)
  | release(Size, Release)

fn make_call(edit driver: Driver, call: Call) {
  match call {
    :set_gain(channel, half_db) => driver.set_gain(channel, Gain { half_db })
    :set_power(channel, is_on) => driver.set_power(channel, is_on)
    :set_mute_button(channel, is_on) => driver.set_mute_button(channel, is_on)
    :set_up_again(channel) => driver.set_up_again(channel)
    :listen(channel, samples, now) => driver.listen(channel, samples, now)
    :guard(section, half_db) => driver.guard(section, Gain { half_db }) catch _ {}
    :release(channel, way) => driver.release(channel, way)
  }
}

// What the crew last asked of the watched channel, and its trim if it's guarded.
pub data Request { half_db: HalfDb, is_powered: Bool, is_button_on: Bool, trim: HalfDb? }

fn Request.target(self) -> HalfDb { max(@half_db - (@trim else 0), 0) }

fn request_of(strip: Strip) -> Request {
  Request {
    half_db: strip.trimmer.request,
    is_powered: strip.channel.wants_power,
    is_button_on: strip.channel.is_button_on,
    trim: strip.trimmer.guard?.trim,
  }
}

// Follows a call, after which the trim read back as `trim`. The laws take the driver's word for
// where a step or a release applies, which the claims on `listen` and `release` pin down.
fn Request.follow(edit self, call: Call, watched: Size, trim: HalfDb?) {
  match call {
    :set_gain(channel, half_db) => if channel == watched { @half_db = half_db }
    :set_power(channel, is_on) => if channel == watched { @is_powered = is_on }
    :set_mute_button(channel, is_on) => if channel == watched { @is_button_on = is_on }
    :set_up_again(_) => {}
    :listen(_, _, _) => if @trim is not none { @trim = trim }
    :guard(section, _) => if section.has(watched) and trim is not none { @trim = @trim else 0 }
    :release(_, way) => if trim is none {
      if way is :keep { @half_db = @target() }
      @trim = none
    }
  }
}

// Returns whether the watched channel was set up again.
fn make_calls(edit driver: Driver, watched: Size, edit request: Request, calls: [Call]) -> Bool {
  proved require watched < driver.channels()
  proved require has_request(driver.strips[watched], request)
  claim only_has_new_request(driver, old driver, watched, request, result)

  var is_set_up = false
  for call in calls {
    invariant only_has_new_request(driver, old driver, watched, request, is_set_up)

    make_call(edit driver, call)
    request.follow(call, watched, driver.status(watched, 0s).trim?.half_db)
    if call is :set_up_again(channel) and channel == watched { is_set_up = true }
  }

  is_set_up
}

spec fn only_has_new_request(
  after: Driver,
  before: Driver,
  watched: Size,
  request: Request,
  is_set_up: Bool,
) -> Bool {
  after.timing == before.timing
    and after.on_the_bus == before.on_the_bus
    and (if after.on_the_bus?.channel == watched {
      after.is_frame_stale == (before.is_frame_stale or is_set_up)
    })
    and after.frames_ahead_of(watched) <= before.frames_ahead_of(watched)
    and watched < after.strips.size == before.strips.size
    and has_request(after.strips[watched], request)
    and after.strips[watched].channel
      == after_calls(before.strips[watched].channel, request, is_set_up)
    and every index in 0..after.strips.size {
      after.strips[index].link.misses == before.strips[index].link.misses
        and ((after.strips[index].channel.is_muted == before.strips[index].channel.is_muted
            and after.strips[index].priority_left() == before.strips[index].priority_left())
          or (after.strips[index].priority_left() == 0 and (index != watched or is_set_up)))
    }
}

spec fn after_calls(channel: Channel, request: Request, is_set_up: Bool) -> Channel {
  known = if is_set_up { channel.after_forgetting() } else { channel }
  known.with_target(request.target()).with_switches(request.is_powered, request.is_button_on)
}

spec fn has_request(strip: Strip, request: Request) -> Bool {
  request_of(strip) == request and strip.channel.target == request.target()
}

// One chance to send a frame, with all that the crew, the drums and the bus can do to it.
pub data Turn {
  wait: Delay,
  // These come before the frame leaves, and then while it's on the bus.
  calls: List<Call>,
  later_calls: List<Call>,
  // How long the frame takes to arrive, unless it's lost, and then the same for its answer.
  travel: Delay?,
  answer: Delay?,
  // Where those calls set the watched channel up again, its board may first have come to be in any
  // state, as by a restart. `set_up_again` in proofs/safety.stet has the one exception.
  restarted: Board?,
}

// Whether it's in a mute that has stopped following the knob.
fn is_past_following(channel: Channel) -> Bool {
  channel.is_muted != false and channel.stage is :trimming | :ending
}

// Gives a channel the bus to itself for one frame, once all its waits are over, and answers it.
fn send_when_ready(
  edit channel: Channel,
  edit now: Duration,
  timing: Timing,
  may_mute: Bool = true,
) {
  now = max(now, max(channel.silent_at, channel.calm_at))
  command = channel.start(now, may_mute, timing) else return
  now += timing.frame
  channel.confirm(command, now, timing)
}

// Laws about any run of the driver. This file is only here for its proofs, and users can't import
// it. Its model of the hardware shares no code with the driver or the simulator. Each law watches
// one channel, which may be any of them, while the others do anything at all.

part proofs/bus, proofs/buttons, proofs/comebacks, proofs/guards, proofs/mutes

import ./channel { Channel }
import ./gain { Fine, Gain, HalfDb, Relays }
import ./guard { Guard, Release }
import ./hardware { Command, Delay, Timing }
import ./preamp { Driver, Strip }

// A preamplifier whose every part is as slow as its data sheet allows.
pub data Board {
  is_muted: Bool,
  is_powered: Bool,
  relays: Relays,
  fine: Fine,
  fading_until: Duration,
  thumping_until: Duration,
  bouncing_until: Duration,
  switching_until: Duration,
  // The gain that it was set to when it was last unmuted or changed while unmuted.
  old_setting: Int,
}

fn Board.gain(self) -> Int { 16 * @relays + @fine }

fn Board.is_silent(self, now: Duration) -> Bool { @is_muted and now >= @fading_until }

fn Board.is_calm(self, now: Duration) -> Bool {
  now >= @thumping_until and now >= @bouncing_until and now >= @switching_until
}

// Whether a command that arrives now can't cause a click, a thump or too high a gain.
fn Board.is_harmless(self, command: Command, now: Duration, new_setting: HalfDb) -> Bool {
  limit = max(@old_setting, new_setting)
  match command {
    :mute => true
    :unmute => @is_calm(now) and @gain() <= limit
    :relays(_) | :power(_) => @is_silent(now)
    :fine(fine) => @is_silent(now) or 16 * @relays + fine <= limit
  }
}

fn Board.receive(edit self, command: Command, now: Duration, timing: Timing) {
  match command {
    :mute => (@is_muted, @fading_until) = (true, now + timing.fade)
    :unmute => @is_muted = false
    :relays(relays) => (@relays, @bouncing_until) = (relays, now + timing.bounce)
    :fine(fine) => (@fine, @switching_until) = (fine, now + timing.zero_crossing)
    :power(is_on) => (@is_powered, @thumping_until) = (is_on, now + timing.power)
  }

  if not @is_muted { @old_setting = @gain() }
}

// What the crew and the drums can do to any channel, at any time.
pub type Call =
  | set_gain(Size, HalfDb)
  | set_power(Size, Bool)
  | set_mute_button(Size, Bool)
  | set_up_again(Size)
  | listen(Size, List<F32>, Duration)
  | guard(List<Size>, HalfDb)
  | release(Size, Release)

fn make_call(edit driver: Driver, call: Call) {
  match call {
    :set_gain(channel, half_db) => driver.set_gain(channel, Gain { half_db })
    :set_power(channel, is_on) => driver.set_power(channel, is_on)
    :set_mute_button(channel, is_on) => driver.set_mute_button(channel, is_on)
    :set_up_again(channel) => driver.set_up_again(channel)
    :listen(channel, samples, now) => driver.listen(channel, samples, now)
    :guard(section, half_db) => driver.guard(section, Gain { half_db }) catch _ {}
    :release(channel, way) => driver.release(channel, way)
  }
}

// What the crew last asked of the watched channel, and its trim if it's guarded.
pub data Request { half_db: HalfDb, is_powered: Bool, is_button_on: Bool, trim: HalfDb? }

fn Request.target(self) -> HalfDb { max(@half_db - (@trim else 0), 0) }

fn request_of(strip: Strip) -> Request {
  Request {
    half_db: strip.trimmer.request,
    is_powered: strip.channel.wants_power,
    is_button_on: strip.channel.is_button_on,
    trim: strip.trimmer.guard?.trim,
  }
}

// Follows a call, after which the trim read back as `trim`. The laws take the driver's word for
// where a step or a release applies, which the claims on `listen` and `release` pin down.
fn Request.follow(edit self, call: Call, watched: Size, trim: HalfDb?) {
  match call {
    :set_gain(channel, half_db) => if channel == watched { @half_db = half_db }
    :set_power(channel, is_on) => if channel == watched { @is_powered = is_on }
    :set_mute_button(channel, is_on) => if channel == watched { @is_button_on = is_on }
    :set_up_again(_) => {}
    :listen(_, _, _) => if @trim is not none { @trim = trim }
    :guard(section, _) => if section.has(watched) and trim is not none { @trim = @trim else 0 }
    :release(_, way) => if trim is none {
      if way is :keep { @half_db = @target() }
      @trim = none
    }
  }
}

// Returns whether the watched channel was set up again.
fn make_calls(edit driver: Driver, watched: Size, edit request: Request, calls: [Call]) -> Bool {
  proved require watched < driver.channels()
  proved require has_request(driver.strips[watched], request)
  claim only_has_new_request(driver, old driver, watched, request, result)

  var is_set_up = false
  for call in calls {
    invariant only_has_new_request(driver, old driver, watched, request, is_set_up)

    make_call(edit driver, call)
    request.follow(call, watched, driver.status(watched, 0s).trim?.half_db)
    if call is :set_up_again(channel) and channel == watched { is_set_up = true }
  }

  is_set_up
}

spec fn only_has_new_request(
  after: Driver,
  before: Driver,
  watched: Size,
  request: Request,
  is_set_up: Bool,
) -> Bool {
  after.timing == before.timing
    and after.on_the_bus == before.on_the_bus
    and (if after.on_the_bus?.channel == watched {
      after.is_frame_stale == (before.is_frame_stale or is_set_up)
    })
    and after.frames_ahead_of(watched) <= before.frames_ahead_of(watched)
    and watched < after.strips.size == before.strips.size
    and has_request(after.strips[watched], request)
    and after.strips[watched].channel
      == after_calls(before.strips[watched].channel, request, is_set_up)
    and every index in 0..after.strips.size {
      after.strips[index].link.misses == before.strips[index].link.misses
        and ((after.strips[index].channel.is_muted == before.strips[index].channel.is_muted
            and after.strips[index].priority_left() == before.strips[index].priority_left())
          or (after.strips[index].priority_left() == 0 and (index != watched or is_set_up)))
    }
}

spec fn after_calls(channel: Channel, request: Request, is_set_up: Bool) -> Channel {
  known = if is_set_up { channel.after_forgetting() } else { channel }
  known.with_target(request.target()).with_switches(request.is_powered, request.is_button_on)
}

spec fn has_request(strip: Strip, request: Request) -> Bool {
  request_of(strip) == request and strip.channel.target == request.target()
}

// One chance to send a frame, with all that the crew, the drums and the bus can do to it.
pub data Turn {
  wait: Delay,
  // These come before the frame leaves, and then while it's on the bus.
  calls: List<Call>,
  later_calls: List<Call>,
  // How long the frame takes to arrive, unless it's lost, and then the same for its answer.
  travel: Delay?,
  answer: Delay?,
  // Where those calls set the watched channel up again, its board may first have come to be in any
  // state at all, as by a restart.
  restarted: Board?,
}

// What the watched board has been sent, as far as that bears on its old setting.
type Phase =
  // It's being set up, and has been sent nothing else since its last set-up ended.
  | setting_up_untouched
  | setting_up
  // It has been sent nothing since its set-up ended.
  | untouched
  | in_use

fn Phase.after_sending(self, command: Command) -> Phase {
  match self {
    :untouched | :in_use => :in_use
    :setting_up_untouched | :setting_up => if command is :unmute { :setting_up } else { self }
  }
}

// An untouched board keeps its old setting through a restart. Any other may have been heard at any
// gain since, if it restarted before a frame that it was sent.
fn set_up_again(edit board: Board, edit phase: Phase, restarted: Board?) {
  is_untouched = phase is :untouched | :setting_up_untouched
  old_setting = board.old_setting
  board = restarted else board
  if is_untouched { board.old_setting = old_setting }
  phase = if is_untouched { :setting_up_untouched } else { :setting_up }
}

// Whatever state a board starts in, or is in when it's set up again, no frame does it harm, and a
// channel that's said to be settled is unmuted, with its button off, at exactly its target and the
// power last asked for.
// While its button is on, it's never sent an unmute, and until its board is muted, a mute is ready
// without a gap and nothing else is sent.
pub fn is_always_safe(
  channels: Size,
  timing: Timing,
  patience: Delay,
  watched: Size,
  edit board: Board,
  turns: [Turn],
) -> Bool {
  require watched < channels
  claim result

  var driver = Driver.new(channels, timing, patience), now = 0s, phase = Phase.setting_up
  var request = Request { half_db: 0, is_powered: false, is_button_on: false, trim: none }
  for turn in turns {
    // This holds at first because a new driver believes nothing, and every turn keeps it true.
    invariant is_in_step(driver, watched, board, phase, request, timing)

    now += turn.wait
    if make_calls(edit driver, watched, edit request, turn.calls) {
      set_up_again(edit board, edit phase, turn.restarted)
    }

    is_as_asked = board.gain() == request.target() and board.is_powered == request.is_powered
    is_done = is_as_asked and board.is_calm(now) and not board.is_muted and not request.is_button_on
    if driver.is_settled(watched, now) and not is_done { return false }
    if driver.status(watched, now).is_button_on != request.is_button_on { return false }
    next = driver.strips[watched].channel.next_command(now, false, timing)
    if request.is_button_on and not board.is_muted and next != :mute { return false }
    if not carry_frame(
      edit driver,
      watched,
      edit board,
      edit phase,
      edit request,
      edit now,
      timing,
      turn,
    ) {
      return false
    }
  }

  true
}

fn carry_frame(
  edit driver: Driver,
  watched: Size,
  edit board: Board,
  edit phase: Phase,
  edit request: Request,
  edit now: Duration,
  timing: Timing,
  turn: Turn,
) -> Bool {
  proved require is_in_step(driver, watched, board, phase, request, timing)
  claim result and is_in_step(driver, watched, board, phase, request, timing)

  frame = driver.next_frame(now) else return true
  is_watched = frame.channel == watched
  new_setting = request.target()
  if is_watched and frame.command is :power(is_on) and is_on != request.is_powered { return false }
  if is_watched and frame.command is :unmute {
    if driver.strips[watched].channel.known_gain() != board.gain() { return false }
  }

  if is_watched and request.is_button_on {
    if frame.command is :unmute or (not board.is_muted and frame.command is not :mute) {
      return false
    }
  }

  if is_watched { phase = phase.after_sending(frame.command) }
  is_set_up = make_calls(edit driver, watched, edit request, turn.later_calls)
  if is_watched and driver.is_settled(watched, now) { return false }
  if turn.travel is some(travel) {
    now += travel
    if is_watched {
      if not board.is_harmless(frame.command, now, new_setting) { return false }
      board.receive(frame.command, now, timing)
    }
  }

  // The answer may be from before the restart.
  is_answered = turn.travel is not none and turn.answer is not none
  if is_set_up {
    set_up_again(edit board, edit phase, turn.restarted)
  } else if is_watched and is_answered and frame.command is :unmute and phase is :setting_up {
    phase = :untouched
  }

  now += turn.answer else 0s
  driver.frame_done(now, is_answered)
  true
}

spec fn is_in_step(
  driver: Driver,
  watched: Size,
  board: Board,
  phase: Phase,
  request: Request,
  timing: Timing,
) -> Bool {
  if watched >= driver.strips.size { return false }
  channel = driver.strips[watched].channel
  driver.timing == timing
    and driver.on_the_bus is none
    and has_request(driver.strips[watched], request)
    and knows(channel, board)
    and knows_old_setting(channel, board, phase)
    // So never_chatters can start in any long mute, unless a frame for the relays is unanswered.
    and (if channel.stage is :moving_relays {
      channel.is_muted == true and channel.relays != channel.planned_relays
    })
    // So it and mutes_are_brief can start from any channel that's audible.
    and (if channel.is_muted == false {
      has_relays_at_rest(channel) and not channel.mute.is_long()
    })
}

// All that a channel believes about its board is true.
spec fn knows(channel: Channel, board: Board) -> Bool {
  (if channel.is_muted == true { board.is_muted and board.fading_until <= channel.silent_at })
    and (if channel.is_muted == false { not board.is_muted and board.old_setting == board.gain() })
    and (if channel.is_muted == false and channel.known_gain() is some(gain) {
      channel.old_setting.gain == gain
    })
    and (if channel.is_powered is some(is_on) {
      board.is_powered == is_on and board.thumping_until <= channel.calm_at
    })
    and (if channel.relays is some(relays) {
      board.relays == relays and board.bouncing_until <= channel.calm_at
    })
    and (if channel.fine is some(fine) {
      board.fine == fine and board.switching_until <= channel.calm_at
    })
}

// The old gain that it goes by is no higher than the real one, and a restart can't make it so.
spec fn knows_old_setting(channel: Channel, board: Board, phase: Phase) -> Bool {
  record = channel.old_setting
  channel.mute.is_set_up() == (phase is :setting_up | :setting_up_untouched)
    and match record.trust {
      :doubted => true
      :assumed => record.gain <= max(board.old_setting, 0)
      :sure => record.gain <= max(board.old_setting, 0)
        and (phase is :untouched
          or (phase is :setting_up_untouched
            and (channel.is_muted == true or channel.relays is none)))
    }
}

// From any state, once the requests stop and the bus answers, five frames are enough to settle. A
// mute that has stopped following the knob takes up to three more to end first. Its button is off.
pub fn always_settles(edit channel: Channel, start: Duration, timing: Timing) -> Bool {
  require not channel.is_button_on
  claim result
  claim channel.target == old channel.target and channel.wants_power == old channel.wants_power

  var now = start
  finish_mute(edit channel, edit now, timing)
  settles_in_five(edit channel, edit now, timing)
}

fn finish_mute(edit channel: Channel, edit now: Duration, timing: Timing) {
  proved require not channel.is_button_on
  claim not is_past_following(channel) and not channel.is_button_on
  claim channel.target == old channel.target and channel.wants_power == old channel.wants_power

  if is_past_following(channel) { send_when_ready(edit channel, edit now, timing) }
  if is_past_following(channel) { send_when_ready(edit channel, edit now, timing) }
  if is_past_following(channel) { send_when_ready(edit channel, edit now, timing) }
}

fn is_past_following(channel: Channel) -> Bool {
  channel.is_muted != false and channel.stage is :trimming | :ending
}

fn settles_in_five(edit channel: Channel, edit now: Duration, timing: Timing) -> Bool {
  proved require not is_past_following(channel) and not channel.is_button_on
  claim result
  claim channel.target == old channel.target and channel.wants_power == old channel.wants_power

  send_when_ready(edit channel, edit now, timing)
  send_when_ready(edit channel, edit now, timing)
  send_when_ready(edit channel, edit now, timing)
  send_when_ready(edit channel, edit now, timing)
  send_when_ready(edit channel, edit now, timing)
  channel.is_settled(max(now, channel.calm_at))
}

fn send_when_ready(
  edit channel: Channel,
  edit now: Duration,
  timing: Timing,
  may_mute: Bool = true,
) {
  now = max(now, max(channel.silent_at, channel.calm_at))
  command = channel.start(now, may_mute, timing) else return
  now += timing.frame
  channel.confirm(command, now, timing)
}

// While the targets stay within 3 dB of each other, the relays are only ever sent to one position,
// so they move once at most. The wiggle may begin while the channel is audible, or in the mute of a
// button, a power switch or a set-up, unless a frame for the relays is unanswered. The run stops if
// the channel is set up again, which chooses its relays afresh.
pub fn never_chatters(edit driver: Driver, watched: Size, low: HalfDb, turns: [Turn]) -> Bool {
  require watched < driver.channels(), not driver.is_bus_busy()
  proved require has_no_move_under_way(driver.strips[watched].channel)
  claim result

  var request = request_of(driver.strips[watched])
  var position: Relays? = none, now = 0s
  for turn in turns {
    invariant watched < driver.channels() and not driver.is_bus_busy()
    invariant has_request(driver.strips[watched], request)
    invariant holds_position(driver.strips[watched].channel, position, low)

    now += turn.wait
    if make_calls(edit driver, watched, edit request, turn.calls) { return true }
    is_wiggle = low <= request.target() <= low + 6
    if not is_wiggle { return true }
    frame = driver.next_frame(now) else continue
    if frame.channel == watched and frame.command is :relays(relays) {
      if position is not none and position != relays { return false }
      position = relays
    }

    if make_calls(edit driver, watched, edit request, turn.later_calls) { return true }
    now += turn.answer else 0s
    driver.frame_done(now, turn.answer is not none)
  }

  true
}

// The relays haven't been asked to move, or they're bound for a position that reaches the whole
// wiggle. Until they've moved, the mute may be called off, which leaves them at rest.
spec fn holds_position(channel: Channel, position: Relays?, low: HalfDb) -> Bool {
  (position is none and has_no_move_under_way(channel))
    or (channel.planned_relays is some(relays)
      and (position is none or position == relays)
      and 16 * relays - 6 <= low <= 16 * relays + 15
      and (channel.relays is none
        or channel.relays == relays
        or (position is none
          and channel.is_muted != false
          and not is_past_following(channel)
          and can_stay(channel))))
}

// In a long mute, relays that have yet to leave are chosen afresh.
spec fn has_no_move_under_way(channel: Channel) -> Bool {
  has_relays_at_rest(channel)
    or (channel.mute.is_long()
      and channel.is_muted != false
      and (channel.planned_relays is none
        or (channel.relays is not none and channel.relays != channel.planned_relays)))
}

spec fn has_relays_at_rest(channel: Channel) -> Bool {
  channel.relays == channel.planned_relays
    and (channel.is_muted == false or channel.stage is not :moving_relays)
    and can_stay(channel)
}

// The relays needn't go back to keep the gain within its limit.
spec fn can_stay(channel: Channel) -> Bool {
  channel.mute.is_long()
    or if channel.relays is some(relays) { 16 * relays - 6 <= channel.old_setting.gain }
}

// Laws about any run of one channel. This file is only here for its proofs, and users can't import
// it. Its model of the hardware shares no code with the driver or the simulator.
import ./channel { Channel }
import ./gain { Fine, HalfDb, Relays }
import ./hardware { Command, Delay, Timing }

// A preamplifier whose every part is as slow as its data sheet allows.
pub data Board {
  is_muted: Bool,
  is_powered: Bool,
  relays: Relays,
  fine: Fine,
  fading_until: Duration,
  thumping_until: Duration,
  bouncing_until: Duration,
  switching_until: Duration,
  // The gain that it was set to when it was last unmuted or changed while unmuted.
  old_setting: Int,
}

fn Board.gain(self) -> Int { 16 * @relays + @fine }

fn Board.is_silent(self, now: Duration) -> Bool { @is_muted and now >= @fading_until }

fn Board.is_calm(self, now: Duration) -> Bool {
  now >= @thumping_until and now >= @bouncing_until and now >= @switching_until
}

// Whether a command that arrives now can't cause a click, a thump or too high a gain.
fn Board.is_harmless(self, command: Command, now: Duration, new_setting: HalfDb) -> Bool {
  limit = max(@old_setting, new_setting)
  match command {
    :mute => true
    :unmute => @is_calm(now) and @gain() <= limit
    :relays(_) | :power(_) => @is_silent(now)
    :fine(fine) => @is_silent(now) or 16 * @relays + fine <= limit
  }
}

fn Board.receive(edit self, command: Command, now: Duration, timing: Timing) {
  match command {
    :mute => (@is_muted, @fading_until) = (true, now + timing.fade)
    :unmute => @is_muted = false
    :relays(relays) => (@relays, @bouncing_until) = (relays, now + timing.bounce)
    :fine(fine) => (@fine, @switching_until) = (fine, now + timing.zero_crossing)
    :power(is_on) => (@is_powered, @thumping_until) = (is_on, now + timing.power)
  }

  if not @is_muted { @old_setting = @gain() }
}

// One chance to send a frame, with all that the crew, the drums and the bus can do to it.
pub data Turn {
  wait: Delay,
  wanted: HalfDb,
  wants_power: Bool,
  may_mute: Bool,
  // The latest requests when the frame has left the bus.
  later_wanted: HalfDb,
  later_wants_power: Bool,
  // How long the frame takes to arrive, unless it's lost, and then the same for its answer.
  travel: Delay?,
  answer: Delay?,
}

// Whatever state the board starts in, no command does harm, and a channel that's said to be settled
// is unmuted at exactly what was last asked for.
pub fn is_always_safe(edit board: Board, timing: Timing, turns: [Turn]) -> Bool {
  claim result

  var channel = Channel.new(), now = 0s
  for turn in turns {
    // This holds at first because a new channel believes nothing, and every turn keeps it true.
    invariant knows(channel, board)

    if not take_turn(edit channel, edit board, edit now, timing, turn) { return false }
    is_as_asked = board.gain() == turn.later_wanted and board.is_powered == turn.later_wants_power
    if channel.is_settled(now) and not (is_as_asked and board.is_calm(now) and not board.is_muted) {
      return false
    }
  }

  true
}

fn take_turn(
  edit channel: Channel,
  edit board: Board,
  edit now: Duration,
  timing: Timing,
  turn: Turn,
) -> Bool {
  proved require knows(channel, board)
  claim result and knows(channel, board)
  claim channel.wanted == turn.later_wanted and channel.wants_power == turn.later_wants_power

  now += turn.wait
  (channel.wanted, channel.wants_power) = (turn.wanted, turn.wants_power)
  sent = channel.start(now, turn.may_mute, timing)
  (channel.wanted, channel.wants_power) = (turn.later_wanted, turn.later_wants_power)
  command = sent else return true
  travel = turn.travel else return true

  now += travel
  if not board.is_harmless(command, now, turn.wanted) { return false }
  board.receive(command, now, timing)
  answer = turn.answer else return true

  now += answer
  channel.confirm(command, now, timing)
  true
}

// All that a channel believes about its board is true.
spec fn knows(channel: Channel, board: Board) -> Bool {
  (if channel.is_muted == true { board.is_muted and board.fading_until <= channel.silent_at })
    and (if channel.is_muted == false { not board.is_muted and board.old_setting == board.gain() })
    and (if channel.is_powered is some(is_on) {
      board.is_powered == is_on and board.thumping_until <= channel.calm_at
    })
    and (if channel.relays is some(relays) {
      board.relays == relays and board.bouncing_until <= channel.calm_at
    })
    and (if channel.fine is some(fine) {
      board.fine == fine and board.switching_until <= channel.calm_at
    })
    and channel.old_gain <= max(board.old_setting, 0)
}

// From any state, once the requests stop and the bus answers, five frames are enough to settle. A
// mute that has stopped following the knob takes up to three more to end first.
pub fn always_settles(edit channel: Channel, start: Duration, timing: Timing) -> Bool {
  claim result
  claim channel.wanted == old channel.wanted and channel.wants_power == old channel.wants_power

  var now = start
  finish_mute(edit channel, edit now, timing)
  settles_in_five(edit channel, edit now, timing)
}

fn finish_mute(edit channel: Channel, edit now: Duration, timing: Timing) {
  claim not is_past_following(channel)
  claim channel.wanted == old channel.wanted and channel.wants_power == old channel.wants_power

  if is_past_following(channel) { send_when_ready(edit channel, edit now, timing) }
  if is_past_following(channel) { send_when_ready(edit channel, edit now, timing) }
  if is_past_following(channel) { send_when_ready(edit channel, edit now, timing) }
}

fn is_past_following(channel: Channel) -> Bool {
  channel.is_muted != false and channel.stage is :trimming | :ending
}

fn settles_in_five(edit channel: Channel, edit now: Duration, timing: Timing) -> Bool {
  proved require not is_past_following(channel)
  claim result
  claim channel.wanted == old channel.wanted and channel.wants_power == old channel.wants_power

  send_when_ready(edit channel, edit now, timing)
  send_when_ready(edit channel, edit now, timing)
  send_when_ready(edit channel, edit now, timing)
  send_when_ready(edit channel, edit now, timing)
  send_when_ready(edit channel, edit now, timing)
  channel.is_settled(max(now, channel.calm_at))
}

fn send_when_ready(edit channel: Channel, edit now: Duration, timing: Timing) {
  now = max(now, max(channel.silent_at, channel.calm_at))
  command = channel.start(now, true, timing) else return
  now += timing.frame
  channel.confirm(command, now, timing)
}

// While the requests stay within 3 dB of each other, the relays are only ever sent to one position,
// so they move once at most. The channel mustn't be in the middle of an earlier relay change,
// which includes a rise that hasn't been heard yet and so may have to be taken back.
pub fn never_chatters(edit channel: Channel, low: HalfDb, timing: Timing, turns: [Turn]) -> Bool {
  proved require has_relays_at_rest(channel)
  proved require every turn in turns { low <= turn.wanted <= low + 6 }
  claim result

  var position: Relays? = none, now = 0s
  for turn in turns {
    invariant (position is none and has_relays_at_rest(channel))
      or (channel.planned_relays is some(relays)
        and (position is none or position == relays)
        and 16 * relays - 6 <= low <= 16 * relays + 15
        and (channel.relays is none
          or channel.relays == relays
          or (channel.is_muted != false and not is_past_following(channel))))

    now += turn.wait
    (channel.wanted, channel.wants_power) = (turn.wanted, turn.wants_power)
    command = channel.start(now, turn.may_mute, timing) else continue
    if command is :relays(relays) {
      if position is not none and position != relays { return false }
      position = relays
    }

    (channel.wanted, channel.wants_power) = (turn.later_wanted, turn.later_wants_power)
    if turn.answer is some(answer) { channel.confirm(command, now + answer, timing) }
  }

  true
}

spec fn has_relays_at_rest(channel: Channel) -> Bool {
  channel.relays == channel.planned_relays
    and (channel.is_muted == false or channel.stage is not :moving_relays)
    and (if channel.relays is some(relays) { 16 * relays - 6 <= channel.old_gain })
}

// The gain at which a channel comes back from a long mute. These laws go by the driver's record of
// the board, which is_always_safe shows to be right whenever an unmute leaves.
part of proved

// Once a button has been on while its channel was muted, or may have been, no unmute leaves with
// more gain than the highest target since that button went off. That's from any state, whichever
// frames and answers are lost, and even if the channel is set up again.
pub fn never_brings_back_a_cut(edit driver: Driver, watched: Size, turns: [Turn]) -> Bool {
  require watched < driver.channels(), not driver.is_bus_busy()
  claim result

  var request = request_of(driver.strips[watched])
  var limit: HalfDb? = none, now = 0s
  for turn in turns {
    invariant watched < driver.channels() and not driver.is_bus_busy()
    invariant has_request(driver.strips[watched], request)
    invariant if limit is some(highest) { is_held_to(driver.strips[watched].channel, highest) }

    now += turn.wait
    _ = make_calls(edit driver, watched, edit request, turn.calls)
    frame = driver.next_frame(now)
    channel = driver.strips[watched].channel
    is_unmuting = frame is some(sent) and sent.channel == watched and sent.command is :unmute
    if request.is_button_on {
      if channel.is_muted != false { limit = 0 }
    } else if limit is some(highest) {
      limit = max(highest, request.target())
    }

    if is_unmuting and limit is some(highest) {
      if (channel.known_gain() else return false) > highest { return false }
    }

    if frame is none { continue }
    is_set_up = make_calls(edit driver, watched, edit request, turn.later_calls)
    now += turn.answer else 0s
    driver.frame_done(now, turn.answer is not none)
    if is_unmuting and turn.answer is not none and not is_set_up { limit = none }
  }

  true
}

spec fn is_held_to(channel: Channel, highest: HalfDb) -> Bool {
  channel.is_muted != false and match channel.mute.hold {
    :never_held => false
    :held => true
    :let_go(target) => target <= highest
  }
}

// A channel that's set up again is unmuted at no less than its old setting or one of its targets
// since, and never more than 13.5 dB below them all. That's from any state, whichever frames and
// answers are lost.
pub fn comes_back_loud_enough(edit driver: Driver, watched: Size, turns: [Turn]) -> Bool {
  require watched < driver.channels(), not driver.is_bus_busy()
  claim result

  old_setting = driver.strips[watched].channel.old_setting.gain
  driver.set_up_again(watched)
  ends_set_up_loud_enough(edit driver, watched, old_setting, turns)
}

// The same for a new driver, whose old setting counts as 0 dB.
pub fn starts_loud_enough(
  channels: Size,
  timing: Timing,
  patience: Delay,
  watched: Size,
  turns: [Turn],
) -> Bool {
  require watched < channels
  claim result

  var driver = Driver.new(channels, timing, patience)
  ends_set_up_loud_enough(edit driver, watched, 0, turns)
}

fn ends_set_up_loud_enough(
  edit driver: Driver,
  watched: Size,
  old_setting: Int,
  turns: [Turn],
) -> Bool {
  proved require watched < driver.channels() and not driver.is_bus_busy()
  proved require is_loud_enough(driver.strips[watched].channel, old_setting, 127)
  claim result

  var request = request_of(driver.strips[watched])
  var lowest: HalfDb = 127, now = 0s
  for turn in turns {
    invariant watched < driver.channels() and not driver.is_bus_busy()
    invariant has_request(driver.strips[watched], request)
    invariant is_loud_enough(driver.strips[watched].channel, old_setting, lowest)

    now += turn.wait
    _ = make_calls(edit driver, watched, edit request, turn.calls)
    lowest = min(lowest, request.target())
    frame = driver.next_frame(now) else continue
    if frame.channel == watched and frame.command is :unmute {
      gain = driver.strips[watched].channel.known_gain() else return false
      return gain >= min(old_setting, lowest) and gain >= lowest - 27
    }

    _ = make_calls(edit driver, watched, edit request, turn.later_calls)
    lowest = min(lowest, request.target())
    now += turn.answer else 0s
    driver.frame_done(now, turn.answer is not none)
  }

  true
}

// The relays reach the lowest target, and a mute that has stopped following the knob has the gain.
spec fn is_loud_enough(channel: Channel, old_setting: Int, lowest: HalfDb) -> Bool {
  channel.mute.is_set_up()
    and channel.old_setting.gain == old_setting
    and (channel.is_muted == true
      or (channel.is_muted is none and channel.relays is none and channel.stage is :following))
    and (channel.relays is none or channel.relays == channel.planned_relays)
    and (if channel.planned_relays is some(relays) { 16 * relays + 21 >= lowest })
    and if channel.stage is :ending and channel.known_gain() is some(gain) {
      gain >= min(old_setting, lowest)
    }
}

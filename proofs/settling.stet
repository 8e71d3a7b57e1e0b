// A channel that's left alone reaches its target.
part of proved

// From any state, once the requests stop and the bus answers, five frames are enough to settle. A
// mute that has stopped following the knob takes up to three more to end first. Its button is off.
pub fn always_settles(edit channel: Channel, start: Duration, timing: Timing) -> Bool {
  require not channel.is_button_on
  claim result
  claim channel.target == old channel.target and channel.wants_power == old channel.wants_power

  var now = start
  finish_mute(edit channel, edit now, timing)
  settles_in_five(edit channel, edit now, timing)
}

fn finish_mute(edit channel: Channel, edit now: Duration, timing: Timing) {
  proved require not channel.is_button_on
  claim not is_past_following(channel) and not channel.is_button_on
  claim channel.target == old channel.target and channel.wants_power == old channel.wants_power

  if is_past_following(channel) { send_when_ready(edit channel, edit now, timing) }
  if is_past_following(channel) { send_when_ready(edit channel, edit now, timing) }
  if is_past_following(channel) { send_when_ready(edit channel, edit now, timing) }
}

fn settles_in_five(edit channel: Channel, edit now: Duration, timing: Timing) -> Bool {
  proved require not is_past_following(channel) and not channel.is_button_on
  claim result
  claim channel.target == old channel.target and channel.wants_power == old channel.wants_power

  send_when_ready(edit channel, edit now, timing)
  send_when_ready(edit channel, edit now, timing)
  send_when_ready(edit channel, edit now, timing)
  send_when_ready(edit channel, edit now, timing)
  send_when_ready(edit channel, edit now, timing)
  channel.is_settled(max(now, channel.calm_at))
}

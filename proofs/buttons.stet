// What a mute button promises, besides what is_always_safe says of it.
part of proved

// From any state, once the requests stop and the bus answers, four frames leave a channel muted
// with nothing more to send, and with no need of a gap. When its button goes off, one more settles
// it.
pub fn gets_ready_in_silence(edit channel: Channel, start: Duration, timing: Timing) -> Bool {
  require channel.is_button_on
  claim result
  claim channel.target == old channel.target and channel.wants_power == old channel.wants_power

  var now = start
  send_when_ready(edit channel, edit now, timing, may_mute: false)
  send_when_ready(edit channel, edit now, timing, may_mute: false)
  send_when_ready(edit channel, edit now, timing, may_mute: false)
  send_when_ready(edit channel, edit now, timing, may_mute: false)
  now = max(now, max(channel.silent_at, channel.calm_at))
  if channel.is_muted != true or channel.next_command(now, true, timing) is not none {
    return false
  }

  channel.is_button_on = false
  send_when_ready(edit channel, edit now, timing, may_mute: false)
  channel.is_settled(now)
}

// A wiggle doesn't make the relays chatter.
part of proved

// While the targets stay within 3 dB of each other, the relays are only ever sent to one position,
// so they move once at most. The wiggle may begin while the channel is audible, or in the mute of a
// button, a power switch or a set-up, unless a frame for the relays is unanswered. The run stops if
// the channel is set up again, which chooses its relays afresh.
pub fn never_chatters(edit driver: Driver, watched: Size, low: HalfDb, turns: [Turn]) -> Bool {
  require watched < driver.channels(), not driver.is_bus_busy()
  proved require has_no_move_under_way(driver.strips[watched].channel)
  claim result

  var request = request_of(driver.strips[watched])
  var position: Relays? = none, now = 0s
  for turn in turns {
    invariant watched < driver.channels() and not driver.is_bus_busy()
    invariant has_request(driver.strips[watched], request)
    invariant holds_position(driver.strips[watched].channel, position, low)

    now += turn.wait
    if make_calls(edit driver, watched, edit request, turn.calls) { return true }
    is_wiggle = low <= request.target() <= low + 6
    if not is_wiggle { return true }
    frame = driver.next_frame(now) else continue
    if frame.channel == watched and frame.command is :relays(relays) {
      if position is not none and position != relays { return false }
      position = relays
    }

    if make_calls(edit driver, watched, edit request, turn.later_calls) { return true }
    now += turn.answer else 0s
    driver.frame_done(now, turn.answer is not none)
  }

  true
}

// The relays haven't been asked to move, or they're bound for a position that reaches the whole
// wiggle. Until they've moved, the mute may be called off, which leaves them at rest.
spec fn holds_position(channel: Channel, position: Relays?, low: HalfDb) -> Bool {
  (position is none and has_no_move_under_way(channel))
    or (channel.planned_relays is some(relays)
      and (position is none or position == relays)
      and 16 * relays - 6 <= low <= 16 * relays + 15
      and (channel.relays is none
        or channel.relays == relays
        or (position is none
          and channel.is_muted != false
          and not is_past_following(channel)
          and can_stay(channel))))
}

// In a long mute, relays that have yet to leave are chosen afresh.
spec fn has_no_move_under_way(channel: Channel) -> Bool {
  has_relays_at_rest(channel)
    or (channel.mute.is_long()
      and channel.is_muted != false
      and (channel.planned_relays is none
        or (channel.relays is not none and channel.relays != channel.planned_relays)))
}

spec fn has_relays_at_rest(channel: Channel) -> Bool {
  channel.relays == channel.planned_relays
    and (channel.is_muted == false or channel.stage is not :moving_relays)
    and can_stay(channel)
}

// The relays needn't go back to keep the gain within its limit.
spec fn can_stay(channel: Channel) -> Bool {
  channel.mute.is_long()
    or if channel.relays is some(relays) { 16 * relays - 6 <= channel.old_setting.gain }
}

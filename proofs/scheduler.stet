// The terms that the scheduler's claims use. The laws in proved.stet follow from those claims.
part of preamp

// A turn is worth a mute and the frames that follow it.
const frames_in_a_turn = 1 + priority_frames

// How many of its frames may yet go ahead of the others, leaving out its button's.
internal spec fn Strip.priority_left(self) -> Int {
  match @schedule.priority {
    :kept_turn => frames_in_a_turn
    :frames(left) => left
  }
}

// The frame is its own channel's next step, and no other channel has changed, except that an
// audible one may have kept its turn.
internal spec fn Driver.has_started(self, before: Driver, frame: Frame?, now: Duration) -> Bool {
  @has_moved_on(before, frame, now, is_noticed: false)
}

// The same, except that with `is_noticed`, each button that's on has then been noticed.
internal spec fn Driver.has_moved_on(
  self,
  before: Driver,
  frame: Frame?,
  now: Duration,
  is_noticed: Bool,
) -> Bool {
  @timing == before.timing
    and @strips.size == before.strips.size
    and (if frame is some(sent) { sent.channel < @strips.size })
    and every index in 0..@strips.size { @strips[index].has_aim_of(before.strips[index]) }
    and every index in 0..@strips.size {
      if frame is some(sent) and sent.channel == index {
        @strips[index].has_sent(before.strips[index], sent.command, now, @timing, is_noticed)
      } else {
        @strips[index].channel == noticed_if(is_noticed, before.strips[index].channel)
          and @strips[index].link.misses == before.strips[index].link.misses
          and (@strips[index].priority_left() == before.strips[index].priority_left()
            or (@strips[index].channel.is_muted == false
              and @strips[index].priority_left() == frames_in_a_turn))
      }
    }
}

internal spec fn noticed_if(is_noticed: Bool, channel: Channel) -> Channel {
  if is_noticed { channel.after_noticing() } else { channel }
}

internal spec fn Strip.has_sent(
  self,
  before: Strip,
  command: Command,
  now: Duration,
  timing: Timing,
  is_noticed: Bool,
) -> Bool {
  (before.channel.next_command(now, false, timing) == command
      or before.channel.next_command(now, true, timing) == command)
    and @channel == noticed_if(is_noticed, before.channel.after_sending(command))
    and @link.misses == before.link.misses
    and @priority_left() >= before.priority_left() - 1
    and (if command is :mute
        and before.channel.is_muted == false
        and not before.channel.is_button_on {
          @priority_left() == priority_frames
        })
}

// If a board that's answering has a step to take in its mute, or a button to obey, the frame is for
// such a board. Gain mutes come first, then buttons that are on, and then those that are off.
internal spec fn Driver.puts_mutes_first(self, frame: Frame?, now: Duration) -> Bool {
  every strip in @strips {
    if strip.place() is some(place)
        and strip.channel.next_command(now, false, @timing) is not none {
      frame is some(sent)
        and sent.channel < @strips.size
        and @strips[sent.channel].place() is some(ahead)
        and ahead <= place
    }
  }
}

// Where it stands among the boards that are answering and have priority left, if it's one of them.
internal spec fn Strip.place(self) -> Int? {
  if @link.misses > 0 { return none }
  if @channel.is_button_on {
    return if @channel.is_muted != true and @schedule.button_priority > 0 { 2 } else { none }
  }

  if @channel.is_muted == false { return none }
  if @channel.mute.hold is not :never_held {
    return if @schedule.button_priority > 0 { 3 } else { none }
  }

  if @priority_left() == 0 { return none }
  if @channel.mute.work is :power_switch | :set_up { 4 } else { 1 }
}

// Its button may be on, since switching that off again can leave the mute as it was.
internal spec fn Strip.is_in_live_mute(self) -> Bool {
  @channel.is_muted != false and @link.misses == 0 and @priority_left() > 0
}

// Each channel that has a step ready either gets the frame, or has fewer frames ahead of it.
internal spec fn Driver.is_fair(self, before: Driver, frame: Frame?, now: Duration) -> Bool {
  every index in 0..before.strips.size {
    if before.strips[index].is_ready(now, @timing) {
      frame is some(sent)
        and (sent.channel == index or @frames_ahead_of(index) < before.frames_ahead_of(index))
    }
  }
}

internal spec fn Strip.is_ready(self, now: Duration, timing: Timing) -> Bool {
  not @link.is_dead() and @channel.next_command(now, false, timing) is not none
}

// The most that can go before a channel's turn, if each turn before it starts a mute.
internal spec fn Driver.frames_ahead_of(self, index: Int) -> Int {
  frames_in_a_turn * turns_between(@next_turn, index, @strips.size) + @total_priority()
}

internal spec fn Driver.total_priority(self) -> Int {
  @strips.sum(strip => max(strip.priority_left(), strip.schedule.button_priority))
}

internal spec fn turns_between(from: Int, to: Int, channels: Int) -> Int {
  if from <= to { to - from } else { channels + 1 - from + to }
}

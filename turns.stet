// Decides which channel has the next frame on the bus, and whether it may start a mute.
part of preamp

// A gap needs this much to spare, since hits are noticed late, drummers come in early, and a step
// may have to wait for the bus.
const gap_margin = 16ms

// A mute may be this much later than its patience allows, to spare the hit that ends a break. It's
// never more than the patience itself. With the default, the mute is ready within 1.2 s, but on a
// crowded bus it may then have to wait for other channels.
const max_overtime = 180ms

// What a step with priority is for, starting with the most urgent. A gain change has to fit in its
// gap, and a power switch is slow anyway.
type Errand = gain_change | silencing | bringing_back | power_switch

// Finishing a mute and obeying a button come before anything else, and then starting a mute whose
// gap has come. So a crowded bus hardly lengthens a mute, or moves it.
fn Driver.start_with_priority(edit self, now: Duration) -> Frame? {
  claim @has_started(old self, result, now) and (old self).puts_mutes_first(result, now)
  claim @next_turn == old @next_turn
  claim @total_priority() == (old self).total_priority() - if result is none { 0 } else { 1 }

  var first: Size? = none
  for index, strip in @strips {
    invariant if first is some(best) {
      best < index and @strips[best].has_urgent_step(now, @timing, @patience)
    }

    invariant every earlier in 0..index {
      if @strips[earlier].has_urgent_step(now, @timing, @patience)
          and not @strips[earlier].channel.is_unmuted_with_button_off()
          and @strips[earlier].link.misses == 0 {
        first is some(best)
          and not @strips[best].channel.is_unmuted_with_button_off()
          and @strips[best].link.misses == 0
          and Int(@strips[best].errand()) <= Int(@strips[earlier].errand())
      }
    }

    if not strip.has_urgent_step(now, @timing, @patience) { continue }
    if first is some(other) and not strip.goes_before(@strips[other]) { continue }
    first = index
  }

  index = try first
  edit strip = @strips[index]
  strip.schedule.spend_priority()
  Frame { channel: index, command: try strip.channel.start(now, true, @timing) }
}

fn Strip.has_urgent_step(self, now: Duration, timing: Timing, patience: Delay) -> Bool {
  if @channel.is_unmuted_with_button_off() {
    return @schedule.priority is :kept_turn
      and not @link.is_dead()
      and @may_mute(now, timing, patience)
  }

  if @link.is_dead() { return false }
  if @channel.is_button_on {
    return @schedule.button_priority > 0 and @channel.needs_silencing()
  }

  has_priority = if @channel.mute.is_for_button() {
    @schedule.button_priority > 0
  } else {
    @schedule.has_priority()
  }

  has_priority and @channel.next_command(now, false, timing) is not none
}

// The oldest mute goes first, but a retry goes after every board that's answering. Otherwise a
// stage box that had just been unplugged would hold up the mutes of all the others. And each errand
// goes after the more urgent ones. Mutes whose gap has come go last, starting with the one that has
// waited longest.
fn Strip.goes_before(self, other: Strip) -> Bool {
  if @channel.is_unmuted_with_button_off() != other.channel.is_unmuted_with_button_off() {
    return other.channel.is_unmuted_with_button_off()
  }

  if @link.misses != other.link.misses { return @link.misses < other.link.misses }
  if @errand() != other.errand() { return Int(@errand()) < Int(other.errand()) }
  if @schedule.waiting_since is some(since) and other.schedule.waiting_since is some(rival) {
    return since < rival
  }

  @channel.silent_at < other.channel.silent_at
}

fn Strip.errand(self) -> Errand {
  if @channel.is_button_on { return :silencing }
  if @channel.mute.is_for_button() { return :bringing_back }
  if @channel.mute.makes_way() { :power_switch } else { :gain_change }
}

fn Driver.start_in_turn(edit self, now: Duration) -> Frame? {
  claim @has_started(old self, result, now) and @is_fair(old self, result, now)

  var index = @next_turn
  for turn in 0..@strips.size + 1 {
    invariant @has_started(old self, none, now) and @next_turn == old @next_turn
    invariant @total_priority() <= (old self).total_priority() + frames_in_a_turn * turn
    invariant 0 <= index <= @strips.size + 1
    invariant index == @next_turn + turn or index == @next_turn + turn - (@strips.size + 1)
    invariant every passed in 0..@strips.size {
      if turns_between(@next_turn, passed, @strips.size) < turn {
        not (old @strips)[passed].is_ready(now, @timing)
      }
    }

    if index > @strips.size { index = 0 }
    frame = if index == @strips.size {
      @start_dead_board(now)
    } else if @strips[index].link.is_dead() {
      none
    } else {
      @start_channel(index, now)
    }

    index += 1
    if frame is not none {
      @next_turn = index
      return frame
    }
  }

  none
}

fn Driver.start_dead_board(edit self, now: Duration) -> Frame? {
  claim @has_started(old self, result, now)
  claim @next_turn == old @next_turn
  claim @total_priority()
    <= (old self).total_priority() + if result is none { 0 } else { priority_frames }

  var index = @next_dead_turn
  for _ in 0..@strips.size {
    invariant @has_started(old self, none, now) and @next_turn == old @next_turn
    invariant @total_priority() <= (old self).total_priority()

    if index >= @strips.size { index = 0 }
    if @strips[index].link.is_dead() and @start_channel(index, now) is some(frame) {
      @next_dead_turn = index + 1
      return frame
    }

    index += 1
  }

  none
}

// It's inlined since most channels are idle, and a call costs more than finding that out.
inline fn Driver.start_channel(edit self, index: Size, now: Duration) -> Frame? {
  require index < @strips.size
  claim @has_started(old self, result, now)
  claim if result is some(frame) {
    frame.channel == index
  } else {
    not (old @strips)[index].is_ready(now, @timing)
  }

  claim @next_turn == old @next_turn
  claim @total_priority() - (old self).total_priority()
    <= if result is not none {
      priority_frames
    } else if @strips[index].link.is_dead() {
      0
    } else {
      frames_in_a_turn
    }

  edit strip = @strips[index]
  if not strip.link.is_dead() { strip.schedule.restore_button_priority() }
  if strip.schedule.waiting_since is none and strip.channel.is_idle() { return none }
  is_waiting = strip.needs_gap(now, @timing)
  strip.schedule.set_waiting(is_waiting, now)
  may_mute = strip.may_mute(now, @timing, @patience)
  if strip.link.is_dead() and is_waiting and not may_mute { return none }
  command = strip.channel.start(now, may_mute, @timing) else {
    if is_waiting and not strip.link.is_dead() { strip.schedule.keep_turn() }
    return none
  }

  if command is :mute { strip.schedule.start_mute() }
  Frame { channel: index, command }
}

// A dead board is tried with frames that don't interrupt it, and only waits for a gap once it's
// back. The exception is one that can't be unmuted, because a rise was taken back after its unmute
// went unanswered. It's tried with a mute, which needs a gap for as long as it's making a sound.
fn Strip.needs_gap(self, now: Duration, timing: Timing) -> Bool {
  if @channel.is_button_on { return false }
  if not @link.is_dead() {
    return @channel.has_answered_unmute() and @channel.needs_mute()
  }

  @channel.is_ending_doubtful_mute()
    and @listener.is_hearing_through_mute()
    and @channel.next_command(now, false, timing) == :mute
}

// Whether a channel that's waiting for a mute has rested from its last one, and has come to a gap
// or waited long enough.
fn Strip.may_mute(self, now: Duration, timing: Timing, patience: Delay) -> Bool {
  since = @schedule.waiting_since else return false
  if not @channel.needs_mute() or now < @schedule.rested_at { return false }

  // A mute couldn't be called off without knowing the gain, so an unanswered step is retried first.
  if @channel.has_answered_unmute() and @channel.fine is none { return false }
  length = timing.relay_mute() + gap_margin
  if @listener.rhythm.is_gap(now, length) { return true }

  overtime = now - since - patience
  time_left = min(patience, max_overtime) - overtime
  overtime >= 0s and (time_left <= 0s or not @listener.rhythm.is_hit_near(now, length, time_left))
}

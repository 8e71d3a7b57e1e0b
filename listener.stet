// Hears a drum through its channel. The driver's own mutes and rises in gain mustn't be taken for
// hits, nor its cuts hide them, so this tells the rhythm what was being done to each block. What's
// heard only ever decides when a step is taken, and never whether it's safe.
import ./channel { Channel }
import ./clock { long_ago }
import ./gain { Total }
import ./link { Link }
import ./rhythm { GainState, Rhythm, crosses_zero, is_silence }

// Sound has stopped once there has been none for this long. It's a block, and a half-cycle of the
// lowest surdo.
const sound_hold = 15ms

pub type Listener {
  pub readonly rhythm: Rhythm = Rhythm.new(),
  // When the latest block of sound ended, and the highest gain that it may have had.
  pub readonly heard_at: Duration = long_ago,
  heard_gain: Total = 0,
  // When the latest step of the fine stage left the bus.
  stepped_at: Duration = long_ago,
  // When the sound will have faded back in from its last mute.
  faded_in_at: Duration = long_ago,
  // When the latest block with sound in it began, of those heard while the mute was in doubt.
  sound_at: Duration? = none,
}

pub fn Listener.new() -> Listener { Listener {} }

// Takes in a block that ended at `now`. It's inlined since it runs for every block of every
// channel.
pub inline fn Listener.hear(
  edit self,
  samples: [F32],
  block_peak: F32,
  now: Duration,
  channel: Channel,
  link: Link,
) {
  length = max(now - replace(edit @heard_at, now), 0s)
  is_mute_in_doubt = not link.is_answering() and channel.is_muted is none
  if is_mute_in_doubt and not is_silence(block_peak) { @sound_at = now - length }

  if not @can_hear_drum(channel) {
    if channel.mute.is_for_button() { @rhythm.suspect_beat(now) } else { @rhythm.skip(now) }
    return
  }

  @follow_gain(now, channel, link)
  state = @gain_state(now, channel, link)
  if state is :steady | :stalled or @has_switched(samples, now - length, channel) {
    @rhythm.end_rise()
  }

  is_step_on_the_bus = channel.fine is none and link.is_answering()
  @rhythm.listen(block_peak, length, now, state, may_have_risen: is_step_on_the_bus)
}

// Warns the rhythm of a change of gain. A rise counts at once, and a cut once it has surely come.
inline fn Listener.follow_gain(edit self, now: Duration, channel: Channel, link: Link) {
  half_db = likely_gain(channel, link)
  if half_db > @heard_gain {
    @rhythm.expect_louder(half_db - @heard_gain)
    @heard_gain = half_db
  } else if half_db < @heard_gain {
    @rhythm.expect_quieter()
    if now >= channel.calm_at { @heard_gain = half_db }
  }
}

// A rise that's being retried has probably been obeyed, or is about to be, unless the board is
// dead.
fn likely_gain(channel: Channel, link: Link) -> Total {
  if channel.known_gain() is some(known) { return known }
  if link.is_answering() or link.is_dead() { return channel.old_setting.gain }
  max(channel.old_setting.gain, channel.nearest_gain() else 0)
}

fn Listener.gain_state(self, now: Duration, channel: Channel, link: Link) -> GainState {
  if channel.fine is not none and @is_calm(now, channel) { return :steady }
  if link.is_dead() { return :stalled }
  if now < @faded_in_at { :fading_in } else { :switching }
}

// Whether every step that has been answered has taken effect, and the sound has faded in.
fn Listener.is_calm(self, now: Duration, channel: Channel) -> Bool {
  now >= max(channel.calm_at, @faded_in_at)
}

// Whether the fine stage has met a zero crossing in this block, and so has surely switched.
fn Listener.has_switched(self, samples: [F32], began: Duration, channel: Channel) -> Bool {
  channel.fine is not none and began >= @stepped_at and crosses_zero(samples)
}

// Whether the board has said that it's unmuted, or has been heard since it was last told to mute.
fn Listener.can_hear_drum(self, channel: Channel) -> Bool {
  channel.has_answered_unmute()
    or (channel.is_ending_doubtful_mute() and @has_heard_since_mute(channel))
}

fn Listener.has_heard_since_mute(self, channel: Channel) -> Bool {
  @sound_at is some(sound) and sound >= channel.silent_at
}

// Whether there has been sound in spite of an unanswered mute, or a hit in about the last 4 s.
pub fn Listener.has_heard_drum_lately(self, now: Duration, channel: Channel) -> Bool {
  @has_heard_since_mute(channel) or @rhythm.has_beat(now)
}

// Whether the latest blocks have had sound in them, in spite of an unanswered mute.
pub fn Listener.is_hearing_through_mute(self) -> Bool {
  @sound_at is some(sound) and @heard_at - sound < sound_hold
}

// The fine stage moves on the first try, or else when a dead board comes back. But that board may
// have obeyed a rise at any time since it died, which could have been taken for a hit. `channel`
// and `link` are as they were while the step was on the bus.
pub fn Listener.note_fine_step(
  edit self,
  now: Duration,
  is_acknowledged: Bool,
  channel: Channel,
  link: Link,
) {
  @stepped_at = now
  is_back = is_acknowledged and link.is_dead()
  is_moving = link.is_answering() or is_back
  if is_moving and @can_hear_drum(channel) and @is_calm(now, channel) { @rhythm.expect_change() }
  if is_back and @rhythm.has_beat(now) { @rhythm.lose_beat(now) }
}

pub fn Listener.note_unmute(edit self, faded_in_at: Duration) { @faded_in_at = faded_in_at }

// A board that restarted has been silent ever since, and may have hidden any number of hits.
pub fn Listener.note_set_up(edit self) { @rhythm.lose_beat(@heard_at) }

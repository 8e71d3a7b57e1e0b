// Finds the drum hits in a channel's sound, and the gaps between them.
import ./clock { long_ago }
import ./ring { Ring, louder }

// The level falls by about two thirds in this time. It's long enough to bridge the half-cycles of
// the lowest surdo.
const level_release = 40ms

// The background follows the level with this lag.
const background_lag = 15ms

// A hit is a level of this many times the background. It's low enough to catch the strokes of a
// roll.
const hit_ratio: F32 = 1.6

// Anything below -60 dB of full scale is silence.
const noise_floor: F32 = 0.001

// Levels are followed this far down, so that the fine stage can't raise a true silence above that.
const lowest_level: F32 = noise_floor / 8.0

// It takes this long to measure a level afresh, which is a half-cycle of the lowest surdo.
const measuring_time = 10ms

// The start of a hit, which is never to be muted. A flam within it counts as the same hit.
const attack = 25ms

// A drummer who has been silent for this long is resting.
const rest = 1s

// A rest that's part of the pattern ends about when it did before, by this much either way.
const rest_leeway = 50ms

// The leeway when time is short. A mute can wait out three rests' ends and a hit in 170 ms.
const tight_leeway = 5ms

// Strokes that are closer than this belong to a roll or a drag. They aren't part of the pattern,
// or one flourish would hide all the gaps for several bars.
const roll = 65ms

// A roll is only over after this long without such a stroke, since some of them go unnoticed.
const roll_end = 200ms

// The time between two hits is remembered for at least this long, which is two bars of samba.
const phrase = 4s

// The highest peak since a cut in gain.
type Measurement { ends_at: Duration, highest: F32 = noise_floor }

// What the driver's own changes were doing to a block of sound.
pub type GainState =
  | steady
  // The fine stage may switch at any moment.
  | switching
  // The sound is coming back from a mute.
  | fading_in
  // A dead board has a step to take. It isn't waited for, or soft strokes would be forgotten.
  | stalled

pub type Rhythm {
  level: F32 = noise_floor,
  // This falls twice as fast, which only just bridges a surdo's half-cycles.
  quick_level: F32 = noise_floor,
  background: F32 = noise_floor,
  // Whether the level is still the one from before a cut in gain.
  has_unmeasured_cut: Bool = false,
  measurement: Measurement? = none,
  // This finds the strokes that are too soft to raise the level.
  ring: Ring = Ring.new(),
  last_hit: Duration? = none,
  last_roll: Duration? = none,
  // When a hit may last have come without being heard.
  lost_at: Duration = long_ago,
  // The shortest times between hits in this phrase and in the one before.
  phrase_start: Duration = long_ago,
  shortest: Duration = rest,
  previous_shortest: Duration = rest,
  // How long the latest rests were, newest first. A phrase has room for four.
  rests: [Duration?; 4] = [none; 4],
}

pub fn Rhythm.new() -> Rhythm { Rhythm {} }

// Takes in the peak of a block of sound that lasted for `length` and ended at `now`. If the gain
// may have risen without warning, that would pass for a soft hit, so none is taken from this block.
// It's inlined since it runs for every block of every channel.
pub inline fn Rhythm.listen(
  edit self,
  block_peak: F32,
  length: Duration,
  now: Duration,
  gain: GainState = :steady,
  may_have_risen: Bool = false,
) {
  highest = louder(block_peak, lowest_level)
  @find_hit(highest, length, now, may_have_risen)
  if gain is :steady { @measure(highest, now) } else { @allow_for_change(gain) }
}

fn Rhythm.find_hit(edit self, highest: F32, length: Duration, now: Duration, may_have_risen: Bool) {
  fall = decay(level_release, length)
  @level = louder(highest, @level * fall)
  @quick_level = louder(highest, @quick_level * fall * fall)
  stands_out = @ring.listen(highest, @level, now)
  is_soft_hit = stands_out and not (may_have_risen or is_silence(highest) or @is_drag(now))
  if @last_hit is some(hit) and now - hit < attack {
    @background = @level
  } else if is_soft_hit or @level > hit_ratio * louder(@background, noise_floor) {
    @background = @level
    @add_hit(now)
  } else {
    @background = @level + (@background - @level) * decay(background_lag, length)
  }
}

// A soft stroke this soon after a hit isn't part of the pattern, and may just be that hit's ring.
fn Rhythm.is_drag(self, now: Duration) -> Bool { @last_hit is some(hit) and now - hit < roll }

// Lets time pass in which the drum couldn't be heard. That's no loss unless a hit was due.
pub fn Rhythm.skip(edit self, now: Duration) {
  @forget_sound()
  if @is_lost(now) or @is_hit_due(now) { @lose_beat(now) }
}

// Takes it that hits may have gone unheard until now. The pattern is kept for another whole phrase.
pub fn Rhythm.lose_beat(edit self, now: Duration) { (@lost_at, @phrase_start) = (now, now) }

// Lets time pass in a silence that's long enough to hide even the first hits that there have been.
pub fn Rhythm.suspect_beat(edit self, now: Duration) {
  @forget_sound()
  @last_hit = @last_hit else now
  @lose_beat(now)
}

// A measurement that a mute has spoiled may be too low, and the ring will have moved on.
fn Rhythm.forget_sound(edit self) {
  @measurement = none
  @ring.forget()
}

fn Rhythm.is_hit_due(self, now: Duration) -> Bool {
  elapsed = now - (@last_hit else return false)
  if elapsed >= rest { return @may_end_rest(elapsed, 0s, rest_leeway) }
  elapsed >= min(@shortest, @previous_shortest)
}

// Whether it's unknown when the last hit really was, and too soon to say that the drummer has
// stopped.
fn Rhythm.is_lost(self, now: Duration) -> Bool {
  quiet = now - @lost_at
  @is_last_hit_unsure()
    and (quiet < rest
      or @rests.any(recent => recent is some(end) and quiet - rest_leeway <= end <= phrase))
}

// What's heard as the sound comes back may be the ring of an earlier hit.
fn Rhythm.is_last_hit_unsure(self) -> Bool { @last_hit is some(hit) and hit < @lost_at + attack }

// Lets go of what's left of the last hit, so that it and a change of gain don't hide the next.
pub fn Rhythm.expect_change(edit self) {
  @level = min(@level, @quick_level)
  @background = min(@background, @quick_level)
}

// Expects the sound to be louder from now on, so that a rise in gain isn't taken for a hit.
pub fn Rhythm.expect_louder(edit self, half_db: Int) {
  factor = F32(10).pow(F32(half_db) / 40.0)
  @ring.expect_louder(factor)
  @level = min(@level * factor, 1.0)
  @quick_level = min(@quick_level * factor, 1.0)
  @background = min(@background * factor, 1.0)
}

// Takes it that any rise in gain that was expected has come.
pub fn Rhythm.end_rise(edit self) { @ring.end_rise() }

// Has the level measured afresh once the gain is steady, so that the sound from before a cut
// doesn't hide the next hit. It can't be worked out from the cut's size, since it may have been
// clipping.
pub fn Rhythm.expect_quieter(edit self) { @has_unmeasured_cut = true }

// Any change spoils a measurement. A fade or a cut spoils the ring too, which only allows for
// rises.
fn Rhythm.allow_for_change(edit self, gain: GainState) {
  @measurement = none
  if gain is :fading_in or (gain is :switching and @has_unmeasured_cut) { @ring.forget() }
}

// Measures the level after a cut, from a block whose gain was steady.
fn Rhythm.measure(edit self, highest: F32, now: Duration) {
  if edit @measurement is some(measurement) {
    measurement.highest = max(measurement.highest, highest)
    if now >= measurement.ends_at {
      @level = min(@level, measurement.highest)
      @background = min(@background, measurement.highest)
      @measurement = none
    }
  }

  // This block may have begun before the cut took effect, so only the next is sure to be quieter.
  if @has_unmeasured_cut {
    @has_unmeasured_cut = false
    @measurement = Measurement { ends_at: now + measuring_time }
    @ring.forget()
  }
}

fn Rhythm.add_hit(edit self, now: Duration) {
  if now - @phrase_start >= phrase {
    @phrase_start = now
    @previous_shortest = replace(edit @shortest, rest)
  }

  if @last_hit is some(hit) {
    if now - hit < roll { @last_roll = now } else { @shortest = min(@shortest, now - hit) }
    if now - hit + rest_leeway >= rest and not @is_last_hit_unsure() {
      @rests = [now - hit, @rests[0], @rests[1], @rests[2]]
    }
  }

  @last_hit = now
}

// Whether a mute of this length could start now and be over before the next hit. Samba is too
// syncopated to predict that hit, so it's only taken to come no sooner than any recent one did. The
// first half of the gap is left alone, since the drum is still ringing loudly there.
pub fn Rhythm.is_gap(self, now: Duration, length: Duration) -> Bool {
  hit = @last_hit else return true
  if @is_rolling(now) or @is_lost(now) { return false }

  elapsed = now - hit
  if elapsed >= rest { return not @may_end_rest(elapsed, length, rest_leeway) }
  latest = min(@shortest, @previous_shortest) - length
  max(attack, latest / 2) <= elapsed <= latest
}

// Whether a mute that can't wait for a gap should still wait a little, for a hit that has just come
// or for the one that will end a rest. It has `time_left` to do so. A roll isn't worth waiting for.
pub fn Rhythm.is_hit_near(self, now: Duration, length: Duration, time_left: Duration) -> Bool {
  hit = @last_hit else return false
  if @is_rolling(now) { return false }

  // The full leeways of several rests can run together for longer than that.
  elapsed = now - hit
  has_time = @rests.any(recent => {
    clear = (recent else return false) + rest_leeway + 1ms
    elapsed <= clear <= elapsed + time_left - attack
      and not @may_end_rest(clear, length, rest_leeway)
  })

  elapsed < attack
    or @may_end_rest(elapsed, length, if has_time { rest_leeway } else { tight_leeway })
}

// Whether a hit has come recently enough that the drummer may be in the middle of a phrase.
pub fn Rhythm.has_beat(self, now: Duration) -> Bool {
  @last_hit is some(hit) and now - max(hit, @lost_at) <= phrase + rest_leeway
}

fn Rhythm.is_rolling(self, now: Duration) -> Bool {
  @last_roll is some(stroke) and now - stroke < roll_end
}

// Whether a recent rest ended during a mute that starts this long after its hit, or within `leeway`
// of it. A slow beat is all such rests.
fn Rhythm.may_end_rest(self, start: Duration, length: Duration, leeway: Duration) -> Bool {
  @rests.any(recent => recent is some(end) and start - leeway <= end <= start + length + leeway)
}

pub fn is_silence(block_peak: F32) -> Bool { block_peak <= noise_floor }

pub fn crosses_zero(samples: [F32]) -> Bool {
  samples.any(sample => sample >= 0.0) and samples.any(sample => sample <= 0.0)
}

// The fraction that's left after `elapsed`. It's close to an exponential, and much cheaper.
fn decay(time_constant: Duration, elapsed: Duration) -> F32 {
  F32(time_constant.micros()) / F32((time_constant + elapsed).micros())
}

// Returns the largest magnitude, up to full scale. A NaN or an infinity counts as full scale, so it
// can't leave the levels stuck. Magnitudes are in the same order as their bits, whose maximum is
// vectorized where that of floats wouldn't be.
pub simd fn peak(samples: [F32]) -> F32 {
  var highest: u32 = 0
  for sample in samples { highest = max(highest, sample.bits() & 0x7fff_ffff) }
  F32.from_bits(min(highest, F32(1).bits()))
}

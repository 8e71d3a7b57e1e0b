// Follows what's left of a drum's last stroke, to tell when a softer one stands out from it. A
// level that falls at a fixed rate can't, since one drum dies away many times as fast as another.
import ./clock { long_ago }

// The sound is measured in stretches of this length. Two of them bridge a surdo's zero crossing.
const stretch = 4ms

// A stroke is this many times the sound just before it. That leaves room for the ring to have died
// away since, and is more than the swell of a drum's overtones as they beat together.
const stroke_ratio: F32 = 3.0

// A dry drum needs more room than that, and has no swell. It's one whose sound has fallen by
// `dry_fall` in the last two stretches, and to less than `dry_depth` of its slow level.
const dry_stroke_ratio: F32 = 1.3
const dry_fall: F32 = 1.5
const dry_depth: F32 = 0.17

// The fine stage can raise the sound by 13.5 dB.
const max_rise: F32 = 4.74

pub type Ring {
  // The peaks of the stretch that's under way and of the three before it, newest first, as they'd
  // be after any rise that's to come. Each is 0 until it has been heard.
  peaks: [F32; 4] = [0.0; 4],
  stretch_ends_at: Duration = long_ago,
  // What a stroke has to pass, going by the latest stretches.
  latest_threshold: F32 = 1.0,
  // The lower of that and the one before, since a stroke that rises slowly may already be in those.
  threshold: F32 = 1.0,
  // How many times as loud the fine stage is about to make the sound.
  rise: F32 = 1.0,
}

pub fn Ring.new() -> Ring { Ring {} }

// Takes in the peak of a block that ended at `now`, and returns whether it stands out as a stroke.
// `level` is the sound's level with a slow release.
pub fn Ring.listen(edit self, block_peak: F32, level: F32, now: Duration) -> Bool {
  stands_out = block_peak > @threshold
  @peaks[0] = louder(block_peak * @rise, @peaks[0])
  if now >= @stretch_ends_at { @end_stretch(level, now) }
  stands_out
}

fn Ring.end_stretch(edit self, level: F32, now: Duration) {
  (left, earlier) = (louder(@peaks[0], @peaks[1]), louder(@peaks[2], @peaks[3]))
  is_dry = earlier > dry_fall * left and left < dry_depth * level
  ratio = if is_dry { dry_stroke_ratio } else { stroke_ratio }
  threshold = if earlier > 0.0 { left * ratio } else { 1.0 }
  @threshold = quieter(threshold, replace(edit @latest_threshold, threshold))
  @peaks = [0.0, @peaks[0], @peaks[1], @peaks[2]]
  @stretch_ends_at = now + stretch
}

// Forgets the sound so far, so that its return from a mute or a cut isn't taken for a stroke.
pub fn Ring.forget(edit self) { self = Ring { rise: @rise } }

// Expects the sound to get this many times as loud, at some time before `end_rise`.
pub fn Ring.expect_louder(edit self, factor: F32) {
  for edit peak in @peaks { peak *= factor }
  @latest_threshold *= factor
  @threshold *= factor
  @rise = quieter(@rise * factor, max_rise)
}

pub fn Ring.end_rise(edit self) { @rise = 1.0 }

// A level is never a NaN, and these are faster than `max` and `min`, which allow for one.
pub fn louder(a: F32, b: F32) -> F32 {
  if a > b { a } else { b }
}

fn quieter(a: F32, b: F32) -> F32 {
  if a < b { a } else { b }
}

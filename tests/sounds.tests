// The sounds that the tests play into a microphone. Times are in milliseconds.
import math { tau }
import random
import ../drums { Drummer, Instrument }
import ../simulator { Block }

// What a stroke sounds like.
pub type Shape =
  // A level that's held for 2 ms. It never crosses zero, so the fine stage is as late as it can be.
  | click
  // A sine of this pitch in hertz, which dies away with this time constant.
  | sine(F32, F32)

// A bar that's played over and over.
pub data Groove {
  // The time and the height of each stroke.
  strokes: List<(Int, F32)>,
  bar: Int,
  shape: Shape = :sine(220.0, 22.0),
  // A steady level that's heard between clicks, or added to sines.
  offset: F32 = 0.0,
}

// The age and the height of the latest stroke.
pub fn Groove.latest(self, ms: Int) -> (Int, F32) {
  var latest = (@bar, F32(0))
  for (at, height) in @strokes {
    age = (ms - at).floor_mod(@bar)
    if age < latest.0 { latest = (age, height) }
  }

  latest
}

pub fn Groove.block(self, ms: Int) -> Block {
  (age, height) = @latest(ms)
  :sine(hertz, ring) = @shape else return [if age < 2 { height } else { @offset }; 48]
  var block: Block = [0.0; 48]
  for at, edit sample in block {
    time = F32(age) + F32(at) / 48.0
    sample = @offset + height * (-time / ring).exp() * (F32(tau) * hertz * time / 1000.0).sin()
  }

  block
}

// Clicks at these times in every bar.
pub fn clicks(bar: Int, hits: [Int] = [0]) -> Groove {
  Groove { strokes: hits.map(hit => (hit, F32(0.003))), bar, shape: :click, offset: 0.0001 }
}

// Its strokes are too close together to leave a gap.
pub const the_roll = Groove { strokes: [(0, 0.003)], bar: 50, offset: 0.0001 }

// Sounds that leave no gap: the roll, and fast clicks with and without a level between them.
pub const gapless = [the_roll, clicks(50), Groove { ..clicks(40), offset: 0.0 }]

pub const plain_beat = Groove { strokes: [(0, 0.003)], bar: 100 }

pub const no_drum = Groove { strokes: [(0, 0.0)], bar: 1 }

pub const steady_level = Groove { ..no_drum, offset: 0.0001 }

// Eight clicks 100 ms apart, and then a break for the rest of the bar.
pub fn eight_hits(bar: Int = 1780, shift: Int = 0) -> Groove {
  clicks(bar, List.filled_by(8, hit => 100 * hit + shift))
}

// Draws a phrase of up to 4 s, with no roll in it.
pub fn draw_phrase(edit rng: random.Rng) -> Groove {
  var length = 0, hits = List<Int>()
  for _ in 0..=rng.below(6) {
    interval = match rng.below(3) {
      0 => 65 + rng.below(400)
      1 => 900 + rng.below(200)
      else => 65 + rng.below(3900)
    }

    if length + interval > 4000 { break }
    hits.push(length)
    length += interval
  }

  clicks(length, hits)
}

// Draws a short phrase with no break in it.
pub fn draw_beat(edit rng: random.Rng) -> Groove {
  var length = 0, hits = List<Int>()
  for _ in 0..=rng.below(3) {
    hits.push(length)
    length += 65 + rng.below(230)
  }

  clicks(length, hits)
}

// Draws a phrase of up to 4 s with up to three breaks. Their lengths are near a second and near
// each other, which leaves a mute the least room.
pub fn draw_breaks(edit rng: random.Rng) -> Groove {
  var length = 0, hits = List<Int>(), pause = 900 + rng.below(200)
  for _ in 0..=rng.below(3) {
    for interval in [65 + rng.below(if rng.chance(0.7) { 50 } else { 400 }), pause] {
      if length + interval > 4000 { break }
      hits.push(length)
      length += interval
    }

    pause += rng.below(150)
  }

  clicks(length, hits)
}

// Draws a steady pattern for a drum of any pitch and ring, at 21 dB. Each stroke peaks above
// silence, and at least 18 dB louder than what's left of the one before. Many are only just so.
pub fn draw_groove(edit rng: random.Rng) -> Groove {
  (hertz, ring) = (F32(55 + rng.below(rng.below(800) + 1)), F32(8 + rng.below(rng.below(60) + 1)))
  accent = F32(0.03 / (10.0).pow(rng.float()))

  // A stroke's first crest is lower than its height.
  crest = (-250.0 / hertz / ring).exp()
  (faintest, margin) = (0.001 / 11.2 * 1.05 / crest, 8.0 / crest)
  var strokes: List<(Int, F32)> = [(0, accent)], at = 0, height = accent
  for turns_left in reverse 0..2 + rng.below(3) {
    var interval = 70 + rng.below(if rng.chance(0.7) { 50 } else { 300 })
    if turns_left == 0 and rng.chance(0.3) { interval = 880 + rng.below(200) }
    while margin * height * (-F32(interval) / ring).exp() > accent { interval += 1 }
    at += interval
    height = max(margin * height * (-F32(interval) / ring).exp(), faintest)
    if rng.chance(0.3) { height += (accent - height) * F32(rng.float()).powi(4) }
    if turns_left > 0 { strokes.push((at, height)) }
  }

  Groove { strokes, bar: at, shape: :sine(hertz, ring) }
}

// Twelve each of the four drums.
pub fn band(tempo: Int = 140) -> List<Drummer> {
  List.filled_by(48, index => Drummer.new(Instrument.all[index % 4], tempo, seed: index))
}

// Returns each drummer's next block, this many times as loud as usual.
pub fn next_blocks(edit drummers: [Drummer], loudness: F32 = 1.0) -> List<Block> {
  var blocks = List<Block>()
  for edit drummer in drummers {
    var block = drummer.play()
    if loudness != 1.0 {
      for edit sample in block { sample *= loudness }
    }

    blocks.push(block)
  }

  blocks
}

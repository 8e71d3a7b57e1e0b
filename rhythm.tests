import math { tau }
import ./drums { Drummer, Instrument }

test "each hit is found within 12 ms, and nothing else is, whatever the block size" {
  var drummer = Drummer.new(each(Instrument.all), each(110, 150)), rhythm = Rhythm.new()
  block_ms = each(1, 5)
  var played = 0, found = 0, samples = List<F32>()
  for ms in 1..=3400 {
    for sample in drummer.play() { samples.push(sample * 100.0) }
    age = drummer.since_hit else panic("each pattern starts with a hit")
    if age <= 48 { played += 1 }
    if ms % block_ms != 0 { continue }

    rhythm.listen(peak(samples), block_ms * 1ms, ms * 1ms)
    samples.clear()
    if rhythm.last_hit == ms * 1ms { found += 1 }
    if age > 12 * 48 or found >= played { expect found == played }
  }

  expect played >= 8
}

fn hits_at(times: [Int]) -> Rhythm {
  var rhythm = Rhythm.new()
  for ms in times { rhythm.add_hit(ms * 1ms) }
  rhythm
}

// The times after the last hit, up to a rest, at which a mute of 30 ms may start.
fn gap(rhythm: Rhythm) -> (Int, Int)? {
  hit = try rhythm.last_hit
  var starts = List<Int>()
  for ms in 0..1000 {
    if rhythm.is_gap(hit + ms * 1ms, 30ms) { starts.push(ms) }
  }

  (try starts.first(), try starts.last())
}

expect gap(hits_at([0, 430, 860])) == (200, 400)
expect gap(hits_at([0, 430, 530, 860])) == (35, 70)
expect gap(hits_at([0, 100, 140, 180])) is none
expect gap(hits_at([0, 40, 80, 160])) is none
expect gap(hits_at([0, 40, 240])) == (85, 170)
expect gap(hits_at([0, 100, 4000, 4430])) == (35, 70)
expect gap(hits_at([0, 100, 4000, 4430, 8000])) == (200, 400)
expect hits_at([]).is_gap(0s, 30ms)
expect hits_at([0, 40]).is_gap(1040ms, 30ms)

// A drummer is resting after 1 s, and a roll is strokes under 65 ms apart and the 200 ms after.
expect hits_at([0, 100]).is_gap(1100ms, 30ms) and not hits_at([0, 100]).is_gap(1099ms, 30ms)
expect gap(hits_at([0, 65])) == (25, 35)
expect gap(hits_at([0, 400, 464])) == (200, 370)

// A mute of 30 ms keeps 50 ms clear of where each of the last four rests ended.
expect hits_at([0, 1500]).is_gap(2919ms, 30ms) and not hits_at([0, 1500]).is_gap(2920ms, 30ms)
expect hits_at([0, 1500]).is_gap(3051ms, 30ms) and not hits_at([0, 1500]).is_gap(3050ms, 30ms)
expect not hits_at([0, 980]).is_gap(1990ms, 30ms)
expect not hits_at([0, 1500, 2500, 3500, 4500]).is_gap(6000ms, 30ms)
expect hits_at([0, 1500, 2500, 3500, 4500, 5500]).is_gap(7000ms, 30ms)

test "sound below -60 dB of full scale is silence" {
  (level, is_hit) = each((F32(0.001), false), (F32(0.002), true))
  var rhythm = Rhythm.new()
  for ms in 1..=100 { rhythm.listen(peak([0.0]), 1ms, ms * 1ms) }
  rhythm.listen(peak([level]), 1ms, 101ms)
  expect (rhythm.last_hit is not none) == is_hit
}

test "a steady sound that's turned up isn't a hit" {
  var rhythm = Rhythm.new()
  for ms in 1..=100 { rhythm.listen(peak([0.01]), 1ms, ms * 1ms) }
  rhythm.expect_louder(40)
  for ms in 101..=200 { rhythm.listen(peak([0.1]), 1ms, ms * 1ms) }
  expect rhythm.last_hit == 1ms
}

test "a sample that isn't a number doesn't deafen it" {
  var rhythm = Rhythm.new()
  rhythm.listen(peak([each(F32.nan(), F32.infinity(), -1.0e30)]), 1ms, 1ms)
  for ms in 2..500 { rhythm.listen(peak([]), 1ms, ms * 1ms) }
  rhythm.listen(peak([0.1]), 1ms, 500ms)
  expect rhythm.last_hit == 500ms
}

test "the peak is the largest magnitude" (numbers: List<i16>) {
  var plain = F32(0)
  samples = numbers.map(number => F32(number) / 32768.0)
  for sample in samples {
    if sample.abs() > plain { plain = sample.abs() }
  }

  expect peak(samples) == plain
}

// The driver asks for 40 ms, and on a crowded bus its mute and fades can take 30.
test "no gap, anywhere in the bar, runs into a hit" {
  var drummer = Drummer.new(each(Instrument.all), each(100, 125, 140, 155)), rhythm = Rhythm.new()
  var last_gap = 0s, gaps = 0
  for ms in 1..=12_000 {
    now = ms * 1ms
    rhythm.listen(peak(drummer.play().map(sample => sample * 100.0)), 1ms, now)
    if drummer.since_hit is some(age) and age < 20 * 48 and last_gap > 0s {
      expect now - last_gap > 30ms
    }

    // The first bar is for learning the pattern.
    if now > 2500ms and rhythm.is_gap(now, 40ms) {
      last_gap = now
      gaps += 1
    }
  }

  expect gaps > 500
}

// Eight hits 100 ms apart, and then a mute between these times.
fn muted(from: Int, to: Int) -> Rhythm {
  var rhythm = hits_at([0, 100, 200, 300, 400, 500, 600, 700])
  for ms in from..=to { rhythm.skip(ms * 1ms) }
  rhythm
}

// A second of silence counts from the end of a mute that may have hidden a hit, and only then.
expect muted(740, 799).is_gap(1700ms, 30ms) and muted(1700, 2000).is_gap(2001ms, 30ms)
expect muted(740, 3000).is_gap(4000ms, 30ms) and not muted(740, 3000).is_gap(3999ms, 30ms)

test "what's heard in the 25 ms after such a mute isn't trusted as a hit" {
  (ms, is_trusted) = each((3024, false), (3025, true))
  var rhythm = muted(740, 3000)
  rhythm.add_hit(ms * 1ms)
  expect rhythm.is_gap((ms + 50) * 1ms, 30ms) == is_trusted
  expect rhythm.rests.all(length => length is none)
}

// A sine of this pitch and height that has been dying away for `age` ms.
fn tone(hertz: F32, height: F32, ring: F32, age: F32) -> F32 {
  height * (-age / ring).exp() * (F32(tau) * hertz * age / 1000.0).sin()
}

// Returns the end of each block in which a hit is found, in 600 ms of sound.
fn hits_in(block_ms: Int, sound: fn(F32) -> F32) -> List<Int> {
  var rhythm = Rhythm.new(), found = List<Int>()
  for start in 0..600 by block_ms {
    samples = List.filled_by(48 * block_ms, at => sound(F32(start) + F32(at) / 48.0))
    rhythm.listen(peak(samples), block_ms * 1ms, (start + block_ms) * 1ms)
    if rhythm.last_hit == (start + block_ms) * 1ms { found.push(start + block_ms) }
  }

  found
}

test "a stroke that's 18 dB above the last one's ring is found, whatever the block size" {
  (hertz, ring) =
    each((F32(55), F32(30)), (F32(220), F32(22)), (F32(800), F32(18)), (F32(800), F32(10)))
  at = F32(each(70..82))
  soft = 7.95 * (-at / ring).exp()
  found = hits_in(each(1..=5), ms => {
    if ms < at { tone(hertz, 1.0, ring, ms) } else { tone(hertz, soft, ring, ms - at) }
  })

  expect found.size == 2 and 0 < F32(found[1]) - at <= 10.0
}

test "a stroke that's only just above silence is found" {
  expect hits_in(1, ms => if 100.0 <= ms < 102.0 { 0.00101 } else { 0.0 }) == [101]
}

test "a deep note, or overtones that beat together, aren't taken for soft strokes" {
  block_ms = each(1, 5)
  expect hits_in(block_ms, ms => tone(20.0, 0.1, 1.0e9, ms)).size == 1
  expect hits_in(block_ms, ms => tone(220.0, 0.1, 1.0e9, ms) + tone(240.0, 0.07, 1.0e9, ms)).size
    == 1
  expect hits_in(block_ms, ms => {
    tone(55.0, 0.1, 110.0, ms) + tone(88.0, 0.05, 110.0, ms) + tone(117.0, 0.025, 110.0, ms)
  }).size == 1
}

import random
import sim
import tasks

// Only this file may write a private field, so the tests in tests/ call this.
pub fn set_patience(edit driver: Driver, patience: Delay) { driver.patience = patience }

test "a sound check half an hour before the clock's zero is heard as soon as any other" {
  start = each(0s, -30m)
  var driver = Driver.new(1), now = start
  while now - start < 305ms {
    frame = driver.next_frame(now)
    now += 1ms
    if frame is not none { driver.frame_done(now, true) }
  }

  expect driver.is_settled(0, now)
}

// Plays 12 s of drumming that keeps changing its pace, with requests and lost frames, on a clock
// that starts at `origin`. Returns each frame, with the millisecond in which it left.
fn frames_from(origin: Duration, seed: Int) -> List<(Int, Frame)> {
  var driver = Driver.new(1), rng = random.new(seed), sent = List<(Int, Frame)>(), period = 100
  for ms in 0..12_000 {
    now = origin + ms * 1ms
    if ms % 3000 == 0 { period = 70 + rng.below(600) }
    if rng.chance(0.004) { driver.set_gain(0, Gain { half_db: rng.below(128) }) }
    if rng.chance(0.0003) { driver.set_power(0, rng.chance(0.5)) }
    is_answered = rng.chance(0.9)
    if driver.is_bus_busy() { driver.frame_done(now, is_answered) }
    driver.listen(0, [if ms % period < 2 { 0.5 } else { 0.0 }], now)
    if driver.next_frame(now) is some(frame) { sent.push((ms, frame)) }
  }

  sent
}

test "it makes no difference where the clock started" (origin_ms: i32, seed: u8) {
  origin = Int(origin_ms) * each(1ms, 1s)
  sent = frames_from(0s, seed)
  expect sent.size > 20 and frames_from(origin, seed) == sent
}

test "only one frame is on the bus at a time" {
  var driver = Driver.new(2), empty = Driver.new(0)
  expect driver.next_frame(0s) == Frame { channel: 0, command: :mute }
  expect driver.next_frame(1s) is none and driver.is_bus_busy()
  expect empty.next_frame(0s) is none
}

type Misuse =
  | set_gain
  | set_power
  | set_mute_button
  | set_up_again
  | guard(List<Size>)
  | release
  | status
  | is_settled
  | listen

test "naming a channel that doesn't exist panics" {
  sim.allow_panics(1)
  misuse: Misuse = each(
    :set_gain,
    :set_power,
    :set_mute_button,
    :set_up_again,
    :guard([2]),
    :guard([0, 2]),
    :guard([0, 0, 2]),
    :release,
    :status,
    :is_settled,
    :listen,
  )
  expect tasks.isolated(() => {
    var driver = Driver.new(2)
    match misuse {
      :set_gain => driver.set_gain(channel: 2, wanted: Gain { half_db: 0 })
      :set_power => driver.set_power(2, true)
      :set_mute_button => driver.set_mute_button(2, false)
      :set_up_again => driver.set_up_again(2)
      :guard(section) => driver.guard(section, Gain.from_db(18.0)) catch _ {}
      :release => driver.release(2, :keep)
      :status => _ = driver.status(2, 0s)
      :is_settled => _ = driver.is_settled(2, 0s)
      :listen => driver.listen(2, [0.0], 0s)
    }
  }) fails tasks.StopReport { .. }
}

test "reporting a frame when there's none on the bus panics" {
  sim.allow_panics(1)
  expect tasks.isolated(() => {
    var driver = Driver.new(2)
    driver.frame_done(0s, true)
  }) fails tasks.StopReport { .. }
}

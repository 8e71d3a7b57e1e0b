// No bounce, thump or burst of gain is ever heard, and every channel ends as it was asked to. The
// show checks the first in each millisecond, and the second whenever it settles.
import random
import ../preamp { Driver, Timing }
import ../simulator { Fate, Rack }
import ./show { Index, Show, Step, quick_power, slow_hardware }

test "any requests, on a bus that loses frames, end as asked without a thump" (steps: List<Step>) {
  var show = Show.new(3, 40, quick_power)
  show.follow(steps)
}

// Generated lists are short, and seldom reach a correction in a second mute.
test "a long run of fidgeting, with lost frames, ends as asked without a thump" (seed: u16) {
  var show = Show.new(3, 40, quick_power), rng = random.new(seed), steps = List<Step>()
  for _ in 0..150 {
    index = rng.below(3)
    steps.push(match rng.below(10) {
      0 => :power(index, rng.chance(0.5))
      1..=5 => :gain(index, rng.below(128))
      else => :gain(index, 50 + rng.below(16))
    })

    steps.push(:wait(rng.below(12), :acknowledged))
    steps.push(:wait(rng.below(3), Fate.all[rng.below(3)]))
  }

  show.set_patience(0s)
  show.follow(steps)
}

type Millis = Int where 0 <= it <= 50
type DataSheet { fade: Millis, bounce: Millis, zero_crossing: Millis, power: Millis, frame: Index }

test "hardware of any speed ends as asked without a thump" (sheet: DataSheet, steps: List<Step>) {
  timing = Timing {
    fade: sheet.fade * 1ms,
    bounce: sheet.bounce * 1ms,
    zero_crossing: sheet.zero_crossing * 1ms,
    power: sheet.power * 1ms,
    frame: (sheet.frame + 1) * 1ms,
  }

  var show = Show.new(3, 40, timing)
  show.follow(steps)
}

test "the driver waits for a part that's slower than the default" {
  var show = Show.new(1, 47, each(slow_hardware))
  show.follow([:gain(0, 64)])
  show.follow([:gain(0, 9)])
  show.follow([:power(0, true)])
}

test "a change between any two relay steps stays under the larger setting" {
  var show = Show.new(1, 0, quick_power)
  from = 16 * each(0..8) + each(0, 15)
  for step in 0..8 {
    for half_db in [from, 16 * step, from, 16 * step + 15] {
      show.set_gain(0, half_db)
      _ = show.settle()
      show.wait(20)
    }
  }

  expect show.watches[0].longest_mute <= 21
}

test "a slip that's corrected at any point in its mute is never heard" {
  var show = Show.new(1, each(0, 40, 47), quick_power)
  before = show.watches[0].target
  show.set_gain(0, each(112, 127))
  show.wait(each(1..=14))
  show.set_gain(0, before + 1)
  for _ in 0..150 {
    show.wait(1)
    expect (show.rack.preamps[0].loudest else 0) <= before + 1
  }

  expect show.is_settled()
}

test "a cut that's taken back during its mute may be heard, until the next mute" {
  var show = Show.new(1, 120, quick_power)
  show.set_gain(0, 20)
  while show.rack.preamps[0].relays == 7 { show.wait(1) }
  show.wait(5)
  show.set_gain(0, 120)
  show.wait(50)
  expect show.rack.preamps[0].loudest == 37 and show.settle() <= 100ms
}

test "a bus that's slower than its data sheet is still safe" {
  var show = Show.new(2, 47, quick_power)
  show.rack = Rack.new(2, Timing { ..quick_power, frame: 3ms })
  show.driver = Driver.new(2, quick_power)
  for half_db in [64, 9, 127, 0] {
    for index in 0..2 { show.set_gain(index, half_db) }
    _ = show.settle()
  }
}

test "a driver that takes over a live rack doesn't thump" {
  var show = Show.new(2, 127, quick_power)
  show.set_power(0, true)
  _ = show.settle()
  show.driver = Driver.new(2, quick_power)
  for index in 0..2 { show.set_gain(index, 20) }
  show.set_power(0, false)
  _ = show.settle()
}

// A frame of 2 or 3 ms is often still on the bus when a button is switched.
test "buttons can be switched at any moment, on a slow bus that loses frames" (seed: u16) {
  var rng = random.new(seed)
  var show = Show.new(3, 40, Timing { ..quick_power, frame: (1 + rng.below(3)) * 1ms })
  show.set_patience(0s)
  for _ in 0..150 {
    index = rng.below(3)
    match rng.below(12) {
      0 => show.set_power(index, rng.chance(0.5))
      1 => show.driver.set_up_again(index)
      2..=5 => show.set_gain(index, rng.below(128))
      else => show.set_button(index, rng.chance(0.4))
    }

    show.wait(rng.below(10))
    show.wait(rng.below(3), Fate.all[rng.below(3)])
  }

  for index in 0..3 { show.set_button(index, false) }
  _ = show.settle()
}

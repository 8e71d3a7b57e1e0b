// A mute for a gain change is brief, whatever the knob and the other channels do.
import random
import ../preamp { Driver, Gain }
import ./show { Show, quick_power, slow_hardware }

test "48 channels that change at once are each muted only briefly" {
  var show = Show.new(48, 32, quick_power)
  for index in 0..48 { show.set_gain(index, 60 + index) }
  expect show.settle() < 250ms
  expect show.watches.all(watch => watch.longest_mute <= 26)
}

test "knobs that sweep across the relay steps are each muted only briefly" {
  (from, to) = each((20, 120), (120, 20))
  ms = each(30, 100, 400)
  var show = Show.new(8, from, quick_power)
  for at in 0..=ms {
    for index in 0..8 { show.set_gain(index, from + (to - from) * at / ms) }
    show.wait(1)
  }

  // A mute takes 21 ms, and the youngest waits for the steps of the older ones.
  _ = show.settle()
  expect show.watches.all(watch => watch.longest_mute <= 27)
}

test "a channel is heard for 50 ms between the mutes of a sweep" {
  var show = Show.new(1, 0, each(quick_power, slow_hardware[0]))
  var stretches = List<Int>(), heard_for = 0
  show.wait(1100)
  for ms in 0..400 {
    show.set_gain(0, ms * 127 / 400)
    show.wait(1)
    if show.rack.preamps[0].is_fully_open() {
      heard_for += 1
      continue
    }

    if heard_for > 0 { stretches.push(replace(edit heard_for, 0)) }
  }

  expect stretches.size >= 3 and stretches[1..].all(ms => 50 <= ms <= 53)
}

test "a knob that overshoots and is swept back doesn't hold its mute" {
  var show = Show.new(1, 20, quick_power)
  show.set_gain(0, each(113, 127))
  show.wait(each(1..=22))
  pace = each(1, 3)
  while show.watches[0].target > 20 {
    show.set_gain(0, show.watches[0].target - 1)
    show.wait(pace)
  }

  _ = show.settle()
  expect show.watches[0].longest_mute <= 49
}

test "a crowded bus doesn't lengthen a mute, even one that loses two frames" {
  var show = Show.new(48, 47, quick_power)
  show.set_gain(0, 64)
  show.set_power(0, true)
  while not show.rack.preamps[0].is_muted { show.crowd(0) }

  // The power, the relays and the fine stage are set from the 2 ms mark, with the two retries.
  first_loss = each(2..5)
  for ms in 0..100 {
    show.crowd(0, if first_loss <= ms < first_loss + 2 { :lost } else { :acknowledged })
  }

  expect show.watches[0].longest_mute == if first_loss == 2 { 36 } else { 34 }
}

test "a scene that's recalled while microphones power up doesn't lengthen another's mute" {
  var show = Show.new(48, 32)
  for index in 0..47 { show.set_power(index, true) }
  show.wait(150)
  show.set_gain(47, 100)
  show.wait(1)
  for index in 0..47 { show.set_gain(index, 100) }
  _ = show.settle()
  expect show.watches[47].longest_mute <= 21
}

test "boards that are unplugged in the middle of their mutes hardly lengthen another's" {
  var show = Show.new(9, 47, quick_power)
  for index in 0..9 { show.set_gain(index, 64) }
  show.wait(each(1..40))
  survivor = each(0, 4, 8)
  for index in 0..9 { show.rack.set_plugged_in(index, index == survivor) }
  show.wait(100)
  expect show.driver.is_settled(survivor, show.rack.now)
  expect show.watches[survivor].longest_mute <= 26
}

// Changes the last of 48 channels again and again for 5 s, while `disturb` has its way with the
// others in each millisecond. Returns the longest time from a gain mute's frame to its unmute's.
fn longest_of_many_mutes(seed: Int, disturb: fn(edit Driver, edit random.Rng)) -> Duration {
  var driver = Driver.new(48), rng = random.new(seed), muted_at = 0s, mutes = 0, longest = 0s
  is_mid_frame = each(false, true)
  for ms in 0..5000 {
    now = ms * 1ms
    if is_mid_frame { disturb(edit driver, edit rng) }
    if driver.is_bus_busy() { driver.frame_done(now, true) }
    if not is_mid_frame { disturb(edit driver, edit rng) }
    if driver.is_settled(47, now) { driver.set_gain(47, Gain { half_db: rng.below(128) }) }
    frame = driver.next_frame(now) else continue
    if frame.channel != 47 { continue }
    if frame.command is :mute { (muted_at, mutes) = (now, mutes + 1) }

    // The first mute sets the channel up, and so switches its power.
    if frame.command is :unmute and mutes > 1 { longest = max(longest, now - muted_at) }
  }

  expect mutes > 10
  longest
}

// In a gap of 40 ms, the unmute has to arrive, and the sound has to fade back in.
const room_in_a_gap = 40ms - 1ms - 2ms

test "a gain mute fits its gap while 47 other gains and powers are changed in groups" (seed: u16) {
  longest = longest_of_many_mutes(seed, (edit driver, edit rng) => {
    if not rng.chance(0.01) { return }
    (is_power, is_on, gain) = (rng.chance(0.3), rng.chance(0.5), Gain { half_db: rng.below(128) })
    for index in rng.below(47)..47 {
      if is_power { driver.set_power(index, is_on) } else { driver.set_gain(index, gain) }
    }
  })

  expect longest <= room_in_a_gap
}

test "a gain mute fits its gap while the other 47 buttons are switched in groups" (seed: u8) {
  longest = longest_of_many_mutes(seed, (edit driver, edit rng) => {
    if not rng.chance(0.02) { return }
    is_on = rng.chance(0.5)
    for index in rng.below(47)..47 {
      driver.set_mute_button(index, is_on)
      if is_on { driver.set_gain(index, Gain { half_db: rng.below(128) }) }
    }
  })

  expect longest <= room_in_a_gap
}

test "a gain mute is no longer while the other 47 channels are set up, again and again" (seed: u8) {
  longest = longest_of_many_mutes(seed, (edit driver, edit rng) => {
    if not rng.chance(0.01) { return }
    for index in rng.below(47)..47 { driver.set_up_again(index) }
  })

  expect longest <= 21ms
}

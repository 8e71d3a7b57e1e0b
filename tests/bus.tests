// A request that was replaced isn't sent, and no busy or dead channel keeps the others off the bus.
import random
import ../preamp { Driver, Gain }
import ./show { Show, quick_power }

test "requests that are replaced never reach the bus" {
  var show = Show.new(2, 40, quick_power)
  sent = show.rack.frames_sent
  for half_db in 0..=127 { show.set_gain(0, half_db) }
  show.set_gain(0, 41)
  show.set_gain(1, 100)
  show.set_power(1, true)
  show.set_gain(1, 40)
  show.set_power(1, false)
  _ = show.settle()
  expect show.rack.frames_sent == sent + 1
}

test "a button that's switched back before a frame leaves sends nothing" {
  var show = Show.new(1, 80, quick_power)
  is_on = each(false, true)
  show.set_button(0, is_on)
  show.wait(10)
  sent = show.rack.frames_sent
  show.set_button(0, not is_on)
  show.set_button(0, is_on)
  show.wait(100)
  expect show.rack.frames_sent == sent
}

test "knobs that are thrown from end to end don't keep another channel off the bus" {
  var show = Show.new(12, 32, quick_power), rng = random.new(1)
  show.wait(1)
  for ms in 0..400 {
    for index in 0..11 { show.set_gain(index, rng.below(128)) }
    if ms == 200 { show.set_gain(11, 100) }
    show.wait(1)
  }

  expect show.driver.is_settled(11, show.rack.now)
  expect show.watches.all(watch => watch.longest_mute <= 49)
  _ = show.settle()
}

test "a power switch that's flicked all through its mute gets a small share of the bus" {
  var show = Show.new(12, 32, quick_power), frames = 0
  for _ in 0..120 {
    show.set_power(0, not show.rack.preamps[0].is_powered)
    show.crowd(0)
    if show.rack.latest_frame?.channel == 0 { frames += 1 }
  }

  // That's one turn in twelve, and the frames that follow a mute.
  expect 10 <= frames <= 17
}

test "buttons that are flicked without end don't keep another channel off the bus" {
  var show = Show.new(12, 32, quick_power)
  flicked = each(1, 11)
  show.set_gain(11, 33)
  for ms in 0..400 {
    for index in 0..flicked {
      show.set_button(index, not show.rack.preamps[index].is_muted)
    }

    if ms == 200 {
      expect show.driver.is_settled(11, show.rack.now)
      show.set_gain(11, 100)
    }

    show.wait(1)
  }

  expect show.driver.is_settled(11, show.rack.now) and show.watches[11].longest_mute <= 21
}

test "a board reads back as dead from its third missed frame until it answers" {
  var show = Show.new(1, 80, quick_power)
  show.set_gain(0, 81)
  show.wait(2, :lost)
  expect not show.status(0).is_dead
  show.wait(1, :lost)
  expect show.status(0).is_dead and show.status(0).request == Gain.from_db(40.5)
  show.wait(1)
  expect not show.status(0).is_dead
}

test "boards that never answer don't keep another channel off the bus" {
  var driver = Driver.new(8), now = 0s
  while not driver.is_settled(7, now) {
    frame = driver.next_frame(now)
    now += 1ms
    if frame is some(sent) { driver.frame_done(now, sent.channel == 7) }
    expect now < 500ms
  }
}

test "a board that's plugged back in catches up, however busy the bus is" {
  var show = Show.new(12, 32, quick_power)
  for index in [0, 5, 6] { show.rack.set_plugged_in(index, false) }
  returning = each(0, 5, 6)
  show.set_gain(returning, 100)
  for _ in 0..each(200..212) { show.crowd(returning) }
  show.rack.set_plugged_in(returning, true)

  // It waits for up to three rounds to be tried, and one more for its fine stage.
  for _ in 0..80 { show.crowd(returning) }
  expect show.driver.is_settled(returning, show.rack.now)
  expect show.watches[returning].longest_mute <= 26
  for index in [0, 5, 6] { show.rack.set_plugged_in(index, true) }
  _ = show.settle()
}

test "dead boards take one frame in each round between them" {
  var show = Show.new(12, 32, quick_power), frames = [0; 12]
  for index in 4..12 {
    show.rack.set_plugged_in(index, false)
    show.set_power(index, true)
  }

  show.wait(100)
  for ms in 0..200 {
    for index in 0..4 { show.set_gain(index, 33 + ms % 13) }
    show.wait(1)
    if show.rack.latest_frame is some(frame) { frames[frame.channel] += 1 }
  }

  expect frames == [40, 40, 40, 40, 5, 5, 5, 5, 5, 5, 5, 5]
}

// A channel can be set up again at any moment, whatever state its board is in.
import random
import ../preamp { Driver, Frame, Gain, HalfDb, Timing }
import ../simulator { Fate }
import ./show { Show, powered_show, quick_power }
import ./sounds { band, gapless, steady_level }

test "a board that restarted isn't noticed, and is back within 400 ms of being set up again" {
  var show = powered_show()
  show.rack.restart(0)
  show.wait(each(0, 2000))
  expect show.is_settled() and show.rack.preamps[0].is_muted
  show.driver.set_up_again(0)
  expect not show.is_settled() and show.settle() <= 400ms
}

test "an answer from before a restart isn't believed" {
  var show = powered_show()
  show.set_gain(0, 81)

  // The restart wipes out what the board did with this frame.
  expect show.driver.next_frame(show.rack.now) == Frame { channel: 0, command: :fine(1) }
  show.rack.restart(0)
  show.driver.set_up_again(0)
  show.driver.frame_done(show.rack.now, true)
  expect not show.is_settled() and show.settle() <= 400ms
}

test "setting one channel up again doesn't discard another channel's answer" {
  var show = Show.new(2, 80, quick_power)
  show.set_gain(1, 81)
  expect show.driver.next_frame(show.rack.now) == Frame { channel: 1, command: :fine(1) }
  show.driver.set_up_again(0)
  show.driver.frame_done(show.rack.now, true)
  expect show.driver.is_settled(1, show.rack.now + 16ms)
}

test "a board that never restarted can be set up twice running" {
  var show = powered_show()
  show.driver.set_up_again(0)
  show.wait(each(0, 1, 100, 304))
  show.driver.set_up_again(0)
  expect show.settle() <= 400ms
}

test "a board that restarts in the middle of its set-up needs to be set up once more" {
  var show = Show.opening(100)
  show.set_power(0, true)
  _ = show.groove_until(2000, steady_level)
  show.rack.restart(0)
  show.driver.set_up_again(0)
  _ = show.groove_until(2100, steady_level)
  show.rack.restart(0)
  _ = show.groove_until(2310, steady_level)
  expect show.is_heard_at(0, 0) and show.is_settled()

  _ = show.groove_until(3000, steady_level)
  show.driver.set_up_again(0)
  _ = show.groove_until(3310, steady_level)
  expect show.is_heard_at(0, 50) and show.rack.preamps[0].is_powered and show.is_settled()
}

test "setting up again sends what a new driver would, even in a roll" (half_db: HalfDb) {
  var show = Show.new(1, 96, quick_power)
  roll = each(gapless)
  _ = show.groove_for(200, roll)
  var again = show.driver, fresh = Driver.new(1, quick_power)
  again.set_gain(0, Gain { half_db })
  again.set_up_again(0)
  fresh.set_gain(0, Gain { half_db })
  for ms in 0..50 {
    now = show.rack.now + ms * 1ms
    expect again.next_frame(now) == fresh.next_frame(now)
    if fresh.is_bus_busy() {
      again.frame_done(now + 1ms, true)
      fresh.frame_done(now + 1ms, true)
    }
  }

  expect again.is_settled(0, show.rack.now + 50ms)
}

// A frame of 2 or 3 ms is often still on the bus when the call is made.
test "channels can be set up again at any moment, restarted, dead or not" (seed: u16) {
  var rng = random.new(seed)
  var show = Show.new(3, 40, Timing { ..quick_power, frame: (1 + rng.below(3)) * 1ms })
  show.set_patience(0s)
  for _ in 0..8 {
    for _ in 0..20 {
      index = rng.below(3)
      match rng.below(8) {
        0 => show.set_power(index, rng.chance(0.5))
        1 => show.rack.set_plugged_in(index, rng.chance(0.6))
        2 | 3 => {
          if rng.chance(0.5) { show.rack.restart(index) }
          show.driver.set_up_again(index)
          expect not show.driver.is_settled(index, show.rack.now)
        }
        else => show.set_gain(index, rng.below(128))
      }

      show.wait(rng.below(15))
      show.wait(rng.below(3), Fate.all[rng.below(3)])
    }

    for index in 0..3 { show.rack.set_plugged_in(index, true) }
    _ = show.settle()
  }
}

test "a stage box is set up again while the band plays, and the others don't suffer" {
  var show = Show.new(48, 56)
  var drummers = band()
  _ = show.drum(edit drummers, 2000 + each(0, 330))
  for index in 0..16 {
    show.rack.restart(index)
    show.driver.set_up_again(index)
  }

  show.set_gain(47, 92)
  start = show.rack.now
  while not show.is_settled() {
    sent = show.rack.frames_sent
    _ = show.drum(edit drummers, 1)
    if show.rack.frames_sent > sent and show.rack.latest_frame is some(frame) {
      expect frame.channel < 16 or frame.channel == 47
    }

    expect not show.has_cut(47, drummers[47].since_hit)
    expect show.rack.now - start <= 2s
  }

  _ = show.settle()
  expect 0 < show.watches[47].longest_mute <= 40
}

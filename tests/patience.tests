// If no gap comes, a change goes ahead when the caller's patience runs out.
import random
import ./show { Show, quick_power }
import ./sounds { Groove, draw_breaks, draw_phrase, eight_hits, gapless, steady_level, the_roll }

test "during a roll, a cut starts at once, and is finished after a second" {
  var show = Show.new(1, 96, quick_power)
  roll = each(gapless)
  _ = show.groove_for(200, roll)
  show.set_gain(0, 40)
  _ = show.groove_for(1000, roll)
  expect show.rack.preamps[0].half_db() == 90 and show.watches[0].longest_mute == 0
  _ = show.groove_for(25, roll)
  expect show.is_settled()
}

test "during a roll, a mute starts exactly when the caller's patience runs out" {
  patience = each(3s, 100ms, 1020ms, 10s)
  var show = Show.new(1, 92)
  roll = each(gapless)
  show.set_patience(patience)
  _ = show.groove_until(4000, roll)
  show.set_gain(0, 40)
  _ = show.groove_for(20, roll)
  expect show.rack.preamps[0].half_db() == 74
  _ = show.groove_for(patience.ms() - 20, roll)
  expect show.rack.now == 4s + patience and show.watches[0].longest_mute == 0
  _ = show.groove_for(1, roll)
  expect show.rack.preamps[0].is_muted
}

test "a request that was withdrawn doesn't use up the next one's patience" {
  var show = Show.new(1, 96, quick_power)
  roll = each(gapless)
  _ = show.groove_for(200, roll)
  show.set_gain(0, 40)
  _ = show.groove_for(900, roll)
  show.set_gain(0, each(96, 90))  // The fine stage has already reached the second.
  _ = show.groove_for(200, roll)
  show.set_gain(0, 40)
  _ = show.groove_for(1000, roll)
  expect show.watches[0].longest_mute == 0
  _ = show.groove_for(25, roll)
  expect show.is_settled()
}

test "with no patience, a change doesn't wait for a gap" {
  var show = Show.new(1, 96, quick_power)
  roll = each(gapless)
  show.set_patience(0s)
  _ = show.groove_for(200, roll)
  show.set_gain(0, 40)
  _ = show.groove_for(25, roll)
  expect show.is_settled()
}

test "with no patience, a change doesn't wait for the end of a break" {
  var show = Show.new(1, 56)
  show.set_patience(0s)
  _ = show.groove_until(5 * 1780 - 10, eight_hits())
  show.set_gain(0, 92)
  _ = show.groove_for(1, eight_hits())
  expect show.rack.preamps[0].is_muted
}

test "no hit of a steady phrase is cut by patience that runs out near it" (seed: u16) {
  var show = Show.new(1, 47, quick_power), rng = random.new(seed)
  groove = if rng.chance(0.7) { draw_breaks(edit rng) } else { draw_phrase(edit rng) }
  _ = show.groove_for(2 * groove.bar + 100, groove)
  for (hit, _) in groove.strokes {
    show.groove_round_to(hit - 1180, groove)
    for _ in 0..10 {
      _ = show.groove_for(10 + rng.below(25), groove)
      var asked = copy show
      asked.set_gain(0, 64)
      (waited, _) = asked.finish_between_hits(groove)
      expect waited <= 1200
    }
  }
}

test "on a crowded bus, a mute can start more than 1.2 s after its request" {
  phrase = Groove { ..eight_hits(), shape: the_roll.shape }
  var show = Show.opening(56, channels: 48), last_mute = 0
  _ = show.groove_until(9580, phrase)
  expect show.is_settled()
  for index in 0..48 { show.set_gain(index, 92) }
  for ms in 9580..10_900 {
    sent = show.rack.frames_sent
    _ = show.groove_for(1, phrase)
    if show.rack.frames_sent > sent and show.rack.latest_frame?.command == :mute { last_mute = ms }
  }

  expect last_mute == 10_852 and show.is_settled()
}

test "a cut that follows a button waits for a second, in case the button hid a drum" {
  var show = Show.grooving(100, steady_level)
  show.set_button(0, true)
  _ = show.groove_until(6000, steady_level)
  show.set_button(0, false)
  _ = show.groove_until(6050, steady_level)
  show.set_gain(0, 20)
  expect show.groove_until(6070, steady_level).mutes == 0 and show.is_heard_at(0, 45)
  expect show.groove_until(7000, steady_level).mutes == 0
  _ = show.groove_until(7030, steady_level)
  expect show.is_heard_at(0, 10) and show.is_settled()
}

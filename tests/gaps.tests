// A mute falls between the hits of a steady pattern, also after a break or a long silence.
import random
import ../drums { Drummer, Instrument }
import ../preamp { Driver, Gain }
import ./show { Show, Silence, offset, quick_power, slow_hardware }
import ./sounds { band, clicks, draw_beat, draw_breaks, draw_phrase, eight_hits }

test "relay changes fall between the hits of every drum" {
  seed = each(0..3)
  var show = Show.new(1, 64, quick_power), rng = random.new(seed)
  var drummers = [Drummer.new(each(Instrument.all), each(110, 140, 155), seed)]
  _ = show.drum(edit drummers, 2500)
  for turn in 1..=6 {
    show.set_gain(0, 50 + 40 * (turn % 2) + rng.below(8))
    expect show.drum(edit drummers, 600 + rng.below(200)) == 0
    expect show.is_settled()
  }

  expect show.rack.preamps[0].relay_moves == 7
}

test "a power switch starts in a gap" {
  var show = Show.new(1, 47, quick_power)
  _ = show.groove_for(1200 + each(0..10) * 20, clicks(200))
  show.set_power(0, true)
  expect show.groove_for(400, clicks(200)).cut == 0 and show.is_settled()
}

test "slower hardware waits for a longer gap" {
  var show = Show.new(1, 47, each(slow_hardware))
  _ = show.groove_for(1200 + each(0..10) * 20, clicks(200))
  show.set_gain(0, 64)
  expect show.groove_for(400, clicks(200)).cut == 0 and show.is_settled()
}

test "a drum that's hit once in a slow bar isn't cut" {
  groove = clicks(each(1010, 1090, 2000))
  var show = Show.new(1, 47, quick_power)
  _ = show.groove_until(4 * groove.bar - each(5, 15, 30), groove)
  show.set_gain(0, 64)
  expect show.groove_for(700, groove).cut == 0 and show.is_settled()
}

test "no hit of any steady phrase is cut, even by a request that comes just before it" (seed: u16) {
  var show = Show.new(1, 47, quick_power), rng = random.new(seed)
  groove = draw_phrase(edit rng)
  show.set_patience(1h)
  _ = show.groove_for(2 * groove.bar + 100, groove)
  for turn, (hit, _) in groove.strokes {
    show.groove_round_to(hit - rng.below(40), groove)
    show.set_gain(0, if turn % 2 == 0 { 64 } else { 47 })
    expect show.groove_for(1200, groove).cut == 0 and show.is_settled()
  }
}

test "no hit of a steady phrase is cut by any change that comes just before another" (seed: u16) {
  var rng = random.new(seed)
  var show = Show.new(1, rng.below(96), quick_power)
  groove = if rng.chance(0.7) { draw_breaks(edit rng) } else { draw_phrase(edit rng) }
  _ = show.groove_for(2 * groove.bar + 100, groove)
  for (hit, _) in groove.strokes {
    show.groove_round_to(hit - 40, groove)
    for _ in 0..10 {
      _ = show.groove_for(rng.below(9), groove)
      var asked = copy show
      asked.set_gain(0, (show.watches[0].target + 24 + rng.below(49)) % 96)
      (waited, _) = asked.finish_between_hits(groove)
      expect waited <= 1200
    }
  }
}

test "48 channels change at once while the band plays, and no hit is cut" {
  var show = Show.new(48, 56, quick_power)
  var drummers = band()
  _ = show.drum(edit drummers, 2000 + each(0, 330, 1000))
  for index in 0..48 { show.set_gain(index, 72 + index / 2) }
  expect show.drum(edit drummers, 1000) == 0 and show.is_settled()
  expect show.watches.all(watch => watch.longest_mute <= 26)
}

test "48 channels fade together while the band plays, and no hit is cut" {
  (from, to) = each((30, 100), (100, 30))
  var show = Show.new(48, from, quick_power)
  var drummers = band(tempo: 156)
  _ = show.drum(edit drummers, 2000)
  for ms in 1..=2000 {
    for index in 0..48 { show.set_gain(index, from + (to - from) * ms / 2000) }
    expect show.drum(edit drummers, 1) == 0
  }

  expect show.drum(edit drummers, 1000) == 0 and show.is_settled()
}

test "dead boards don't lengthen the others' mutes, or make them miss their gaps" {
  (dead, tempo) = each((1, 145), (16, 145), (40, 160))
  var show = Show.new(48, 56, quick_power)
  var drummers = band(tempo)
  _ = show.drum(edit drummers, 2000)
  for index in 0..dead { show.rack.set_plugged_in(index, false) }
  for half_db in [92, 56] {
    for index in 0..48 { show.set_gain(index, half_db) }
    expect show.drum(edit drummers, 900) == 0
    for index in dead..48 { expect show.driver.is_settled(index, show.rack.now) }
  }

  expect show.watches.all(watch => watch.longest_mute <= 26)
}

type Crowd = Int where 0 <= it < 64
type Period = Int where 65 <= it <= 500

test "a crowded bus doesn't make a mute miss its gap" (others: Crowd, period: Period, delay: u8) {
  var driver = Driver.new(others + 1), muted_at: Int? = none, fine = 0
  asked_at = 2000 + Int(delay)
  for ms in 0..asked_at + 1100 {
    now = ms * 1ms
    if driver.is_bus_busy() { driver.frame_done(now, true) }
    hit = F32(10).pow(F32(fine) / 40.0) / 10.0
    driver.listen(others, [if ms % period < 2 { hit } else { 0.0 }], now)
    for index in 0..others { driver.set_gain(index, Gain { half_db: ms % 13 }) }
    if ms == asked_at { driver.set_gain(others, Gain { half_db: 64 }) }
    frame = driver.next_frame(now) else continue
    if frame.channel != others { continue }
    if frame.command is :mute { muted_at = ms }
    if frame.command is :fine(setting) { fine = setting }
  }

  // It takes one turn to move its fine stage and one to ask for a mute, and then the next gap.
  start = muted_at else panic("the channel is muted as it's set up")
  expect asked_at <= start <= asked_at + 2 * (others + 1) + period
  expect 25 <= start % period <= period - 40
}

test "of two channels that come to a gap together, the one that has waited longer goes first" {
  (first, second) = each((0, 1), (1, 0))
  var show = Show.new(2, 47, quick_power)
  while show.rack.now < 1s or not show.rack.preamps.any(preamp => preamp.is_muted) {
    ms = show.rack.now.ms()
    if ms == 1000 { show.set_gain(first, 64) }
    if ms == 1010 { show.set_gain(second, 64) }
    show.play(List.filled(2, if ms % 200 < 2 { [0.003; 48] } else { offset }))
  }

  expect show.rack.preamps[first].is_muted and not show.rack.preamps[second].is_muted
}

test "the first hit after a break isn't cut, whenever in the phrase a change is asked for" {
  groove = eight_hits(each(1780, 1760, 1770, 1790))
  var show = Show.new(1, 56)
  _ = show.groove_until(5 * groove.bar, groove)
  for _ in 0..groove.bar {
    var asked = copy show
    asked.set_gain(0, 92)
    (waited, _) = asked.finish_between_hits(groove)
    expect waited <= 1200
    _ = show.groove_for(1, groove)
  }
}

test "the first hit after a break isn't cut if it comes 40 ms early or late" {
  var show = Show.new(1, 56)
  _ = show.groove_until(4 * 1780 + 780 + each(-15, 0, 15, 40), eight_hits())
  show.set_gain(0, 92)
  shift = each(-40, 40)
  _ = show.groove_for(200, eight_hits())
  (waited, _) = show.finish_between_hits(eight_hits(shift: shift))
  expect 200 + waited <= 1200
}

test "the hit after a break isn't cut when the change itself hid the hit before it" {
  (from, to) = each((20, 64), (79, 20))
  groove = clicks(each(1037, 1000), [0, 71])
  var show = Show.new(1, from, quick_power)
  _ = show.groove_until(3 * groove.bar + each(55..72), groove)
  show.set_gain(0, to)
  (waited, _) = show.finish_between_hits(groove)
  expect waited <= 1200
}

// A new driver knows no pattern, and a set-up is how a restart ends.
type Outage = Silence where it is :power_switch | :restart | :loose_cable | :button

// A phrase with a break of over 900 ms can take more than the default patience to find again.
test "no hit of a steady phrase is cut after any long silence" (silence: Outage, seed: u16) {
  var show = Show.new(1, 47), rng = random.new(seed)
  groove = if rng.chance(0.5) { draw_phrase(edit rng) } else { draw_beat(edit rng) }
  if groove.bar >= 900 { show.set_patience(1h) }
  _ = show.groove_for(2 * groove.bar + 100 + rng.below(4000), groove)
  show.begin_silence(silence)
  while show.rack.preamps[0].is_fully_open() { _ = show.groove_for(1, groove) }
  show.rack.set_plugged_in(0, silence is :power_switch)
  if silence is not :power_switch { _ = show.groove_for(rng.below(6000), groove) }
  show.mend_silence(silence)
  while not show.rack.preamps[0].is_fully_open() { _ = show.groove_for(1, groove) }
  for _ in 0..20 {
    var asked = copy show
    asked.set_gain(0, 20)
    _ = asked.finish_between_hits(groove)
    _ = show.groove_for(rng.below(40), groove)
  }
}

test "no hit is cut after a long silence that ends while the drum is ringing" (
  silence: Outage,
  seed: u16,
) {
  var show = Show.new(1, 56), rng = random.new(seed)
  var drummers = [Drummer.new(Instrument.all[rng.below(4)], 110 + rng.below(45), seed)]
  _ = show.drum(edit drummers, 2500 + rng.below(1000))
  show.begin_silence(silence)
  while show.rack.preamps[0].is_fully_open() { _ = show.drum(edit drummers, 1) }
  show.rack.set_plugged_in(0, silence is :power_switch)
  if silence is not :power_switch { _ = show.drum(edit drummers, rng.below(2000)) }
  show.mend_silence(silence)
  while not show.rack.preamps[0].is_fully_open() { _ = show.drum(edit drummers, 1) }
  show.set_gain(0, 100)
  expect show.drum(edit drummers, 1200) == 0 and show.is_settled()
}

test "a drummer who starts while the button is on isn't cut by a change that follows it" {
  var show = Show.new(1, 20)
  if each(false, true) { _ = show.groove_for(2000, clicks(200)) }  // It may never have had a hit.
  show.wait(5000)
  show.set_button(0, true)
  show.wait(100)
  _ = show.groove_for(1000 + each(0..20) * 10, clicks(200))
  show.set_button(0, false)
  while not show.rack.preamps[0].is_fully_open() { _ = show.groove_for(1, clicks(200)) }
  show.set_gain(0, 64)
  (waited, _) = show.finish_between_hits(clicks(200))
  expect waited <= 600
}

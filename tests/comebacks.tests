// The gain at which a channel comes back from a button, a set-up or a power switch.
import random
import ../drums { Drummer }
import ../preamp { HalfDb, Timing }
import ../simulator { Fate }
import ./show { PowerSilence, Show, quick_power }
import ./sounds { steady_level, the_roll }

test "a button that went on during a cut's mute doesn't bring back a gain that was turned down" {
  var show = Show.grooving(100, the_roll)
  show.set_gain(0, 80)
  _ = show.groove_until(each(2990..=3040), the_roll)
  show.set_button(0, true)
  _ = show.groove_until(9000, the_roll)
  show.set_gain(0, 20)
  show.set_button(0, false)
  expect show.groove_until(9050, the_roll).is_between(0, 10) and show.is_settled()
  expect show.groove_until(10_500, the_roll).is_between(10, 10)
}

test "a button whose mute went unanswered doesn't bring back a gain that was turned down" {
  var show = Show.grooving(100, the_roll)
  show.set_button(0, true)
  _ = show.groove_until(2005, the_roll, :answer_lost)
  expect show.groove_until(3000, the_roll, :answer_lost).gains.is_empty()
  show.set_gain(0, 20)
  expect show.groove_until(4000, the_roll, :answer_lost).gains.is_empty()
  show.set_button(0, false)
  expect show.groove_until(4100, the_roll).is_between(0, 10) and show.is_settled()
  expect show.groove_until(5500, the_roll).is_between(10, 10)
}

test "a small cut that's made just as a button goes off is in place before the sound is back" {
  var show = Show.grooving(100, the_roll)
  show.set_button(0, true)
  _ = show.groove_until(2005, the_roll)
  expect show.groove_until(4000, the_roll).gains.is_empty()
  show.set_gain(0, 98)
  show.set_button(0, false)
  expect show.groove_until(4050, the_roll).is_between(49, 49) and show.is_settled()
}

// The watch does the checking. On a crowded bus, the button may be on and off again between two of
// its channel's turns.
test "no scene brings back a gain that was turned down under the button" (seed: u16) {
  var rng = random.new(seed)
  var show = Show.new(if rng.chance(0.5) { 1 } else { 12 }, rng.below(128), quick_power)
  show.set_patience(0s)
  for _ in 0..12 {
    match rng.below(4) {
      0 => show.set_power(0, rng.chance(0.5))
      1 => show.driver.set_up_again(0)
      else => show.set_gain(0, rng.below(128))
    }

    for _ in 0..rng.below(40) { show.crowd(0) }
    show.set_button(0, true)
    fate = if rng.chance(0.5) { Fate.all[rng.below(3)] } else { :acknowledged }
    for _ in 0..=rng.below(20) { show.crowd(0, fate) }
    show.set_gain(0, rng.below(show.watches[0].target + 1))
    for _ in 0..rng.below(2) * rng.below(20) { show.crowd(0, fate) }
    show.set_button(0, false)
    if rng.chance(0.2) { show.driver.set_up_again(0) }
    for _ in 0..rng.below(5) { show.crowd(0, fate) }
    _ = show.settle()
  }
}

test "a channel that's turned down as its set-up ends comes back between the two settings" {
  var show = Show.grooving(100, the_roll)
  show.driver.set_up_again(0)
  at = each(2000..=2340)
  expect show.groove_until(at, the_roll).is_between(50, 50)
  show.set_gain(0, 98)
  expect show.groove_until(at + 5, the_roll).is_between(49, 50)
  show.set_gain(0, 88)
  expect show.groove_until(3600, the_roll).is_between(44, 50)
  expect show.is_settled() and show.is_heard_at(0, 44)
}

test "a channel that's faded during its set-up comes back in time, between the two settings" {
  var show = Show.opening(100), drummers = [Drummer.new(:caixa)]
  _ = show.drum(edit drummers, 2000)
  show.driver.set_up_again(0)
  for start in 2000..2300 {
    var faded = copy show, players = copy drummers, is_back = false
    for ms in start..start + 800 {
      faded.set_gain(0, max(99 - (ms - start) / 10, 60))
      _ = faded.drum(edit players, 1)
      expect 60 <= (faded.rack.preamps[0].loudest else 60) <= 100
      if ms > 2005 and faded.rack.preamps[0].is_fully_open() { is_back = true }
      expect is_back or ms < 2330
    }

    expect faded.is_settled()
    _ = show.drum(edit drummers, 1)
  }
}

test "a new driver that's turned down as its set-up ends comes out no more than 14 dB down" {
  var show = Show.opening(100)
  expect show.groove_until(285, the_roll).gains.is_empty()
  show.set_gain(0, 98)
  expect show.groove_until(290, the_roll).gains.is_empty()
  show.set_gain(0, 88)
  while show.rack.preamps[0].is_muted { _ = show.groove_for(1, the_roll) }
  (show.watches[0].muted_for, show.watches[0].longest_mute) = (0, 0)
  expect show.groove_until(400, the_roll).is_between(30, 44) and show.is_settled()
  expect show.groove_until(2000, the_roll).is_between(44, 44) and show.watches[0].longest_mute == 0
}

// Lets the knob fall or jump about for the rest of the only channel's mute. Returns the gain that
// it comes back at, and the lowest target that it had meanwhile.
fn Show.come_back(edit self, edit rng: random.Rng) -> (Int, Int) {
  (pace, fall) = (1 + rng.below(20), if rng.chance(0.5) { 2 } else { 30 })
  var lowest = @watches[0].target
  for ms in 0..3000 {
    if ms < 150 and rng.below(pace) == 0 {
      lower = max(@watches[0].target - rng.below(fall), 0)
      @set_gain(0, if rng.chance(0.05) { rng.below(128) } else { lower })
      lowest = min(lowest, @watches[0].target)
    }

    @wait(1, if ms > 0 and rng.chance(0.05) { Fate.all[rng.below(3)] } else { :acknowledged })
    if not @rack.preamps[0].is_muted { return (@rack.preamps[0].half_db(), lowest) }
  }

  panic("the mute ends")
}

// The watch sees to it that it's no louder than both.
test "a channel comes back from any long mute no quieter than its old setting and its targets" (
  silence: PowerSilence,
  start: HalfDb,
  seed: u8,
) {
  var show = Show.new(1, start, Timing { power: 60ms }), rng = random.new(seed)
  if rng.chance(0.5) { show.follow([:gain(0, rng.below(128))]) }
  old_setting = show.watches[0].target
  show.wait(60)
  if rng.chance(0.5) { show.set_gain(0, rng.below(128)) }
  show.begin_silence(silence)
  show.mend_silence(silence)
  for _ in 0..10 {
    var asked = copy show
    (gain, lowest) = asked.come_back(edit rng)
    expect gain >= if silence is :new_driver { lowest - 28 } else { min(old_setting, lowest) }
    _ = asked.settle()
  }
}

// The driver takes the board to be at whatever it was sent, so it's wrong about the old setting.
test "a set-up isn't too loud after frames went to a board that had restarted" (
  start: HalfDb,
  seed: u8,
) {
  var show = Show.new(1, start, Timing { power: 60ms }), rng = random.new(seed)
  show.rack.restart(0)
  if rng.chance(0.5) {
    show.set_gain(0, min(start + rng.below(30), 127))
  } else {
    show.set_button(0, true)
    show.wait(5)
    show.set_button(0, false)
  }

  show.wait(rng.below(50))
  show.driver.set_up_again(0)
  for _ in 0..10 {
    var asked = copy show
    _ = asked.come_back(edit rng)
    _ = asked.settle()
  }
}

// These are fades of 50, 29 and 25 dB a second.
test "a set-up that can't be sure of the old setting waits for a fast fade, but not a slow one" {
  (pace, back_after, back_by) = each((10, 2680, 2720), (17, 2953, 2990), (20, 2290, 2330))
  var show = Show.grooving(101, the_roll)
  show.set_gain(0, 100)
  _ = show.groove_until(2001, the_roll)
  show.driver.set_up_again(0)
  _ = show.groove_until(2290, the_roll)
  while show.rack.preamps[0].is_muted {
    ms = show.rack.now.ms()
    show.set_gain(0, max(99 - (ms - 2290) / pace, 60))
    expect show.groove_until(ms + 1, the_roll).gains.is_empty() and ms < back_by
  }

  expect show.rack.now.ms() > back_after
  expect show.rack.preamps[0].half_db() == show.watches[0].target
}

test "a wiggling knob doesn't keep silent a set-up that can't be sure of the old setting" {
  var show = Show.opening(100), mutes = 0
  _ = show.groove_until(1000, the_roll)
  show.set_gain(0, 102)
  _ = show.groove_until(1500, the_roll)
  show.set_gain(0, 100)
  _ = show.groove_until(2000, the_roll)
  show.driver.set_up_again(0)
  for step in 0..400 {
    show.set_gain(0, 99 + step % 2)
    heard = show.groove_for(5, the_roll)
    mutes += heard.mutes
    expect heard.gains.all(gain => 99 <= gain <= 100)
    expect show.rack.now < 2310ms or show.rack.preamps[0].is_fully_open()
  }

  expect mutes == 1
}

test "a power switch that loses the frames of a cut which is taken back comes back as asked" {
  var show = Show.grooving(20, steady_level)
  show.set_power(0, true)
  _ = show.groove_until(2005, steady_level)
  expect show.groove_until(2050, steady_level).gains.is_empty()
  show.set_gain(0, 100)
  expect show.groove_until(2290, steady_level).gains.is_empty()
  show.set_gain(0, 40)
  expect show.groove_until(2300, steady_level, :lost).gains.is_empty()
  show.set_gain(0, 100)
  expect show.groove_until(2310, steady_level, :lost).gains.is_empty()
  heard = show.groove_until(2330, steady_level)
  expect heard.is_between(50, 50) and heard.mutes == 0 and show.is_settled()
  later = show.groove_until(4000, steady_level)
  expect later.is_between(50, 50) and later.mutes == 0 and show.is_heard_at(0, 50)
}

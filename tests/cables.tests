// A loose cable costs no hit that could be spared, and leaves no drum silent once it's back.
import random
import ../drums { Drummer }
import ../simulator { Fate }
import ./show { Show, quick_power }
import ./sounds { Groove, clicks, draw_beat, draw_phrase, no_drum, plain_beat }

test "a board that's plugged back in waits for a gap, whenever that is" {
  var show = Show.new(1, 56)
  _ = show.groove_until(4900, clicks(100))
  show.rack.set_plugged_in(0, false)
  _ = show.groove_for(100, clicks(100))
  show.set_gain(0, 92)
  expect show.groove_for(2000 + each(0..=100), clicks(100)).cut == 0
  show.rack.set_plugged_in(0, true)
  (_, ms) = show.finish_between_hits(clicks(100))
  expect ms <= 500
}

test "a change that follows a mute which a loose cable drew out doesn't cut a hit" {
  var show = Show.new(1, 56)
  _ = show.groove_until(5000, clicks(100))
  show.set_gain(0, 92)
  while show.rack.preamps[0].relays != 5 { _ = show.groove_for(1, clicks(100)) }
  show.rack.set_plugged_in(0, false)
  show.set_gain(0, 110)
  _ = show.groove_for(2000 + each(0..100), clicks(100))
  show.rack.set_plugged_in(0, true)
  while not show.rack.preamps[0].is_fully_open() { _ = show.groove_for(1, clicks(100)) }
  (_, ms) = show.finish_between_hits(clicks(100))
  expect ms <= 500
}

// Plays a groove, and expects that any mute of a playing board starts with time to end before the
// next hit. A loose cable may still draw it out.
fn Show.groove_through_faults(edit self, ms: Int, groove: Groove, fate: Fate) {
  for _ in 0..ms {
    was_playing = not @rack.preamps[0].is_muted and @rack.preamps[0].is_fully_open()
    _ = @groove_for(1, groove, fate)
    if was_playing and @rack.preamps[0].is_muted {
      for (hit, _) in groove.strokes {
        expect 20 <= (@rack.now.ms() - hit).floor_mod(groove.bar) <= groove.bar - 24
      }
    }
  }
}

// Frames or answers are lost from any step of a change on, and the crew may ask for more meanwhile.
// At 10 dB, the sound between the hits counts as silence.
test "a mute starts in a gap wherever a cable comes loose, and ends once it's back" (seed: u16) {
  var rng = random.new(seed)
  var show = Show.new(1, if rng.chance(0.5) { 47 } else { 20 }, quick_power)
  groove = if rng.chance(0.5) { draw_phrase(edit rng) } else { draw_beat(edit rng) }
  _ = show.groove_for(2 * groove.bar + 100 + rng.below(groove.bar), groove)
  show.set_gain(0, 64 + rng.below(20))
  last_frame = show.rack.frames_sent + rng.below(5)
  while show.rack.frames_sent < last_frame and not show.is_settled() {
    show.groove_through_faults(1, groove, :acknowledged)
  }

  // The first frame that goes unanswered may be obeyed, whatever becomes of the rest.
  (first_fate, fate) = (Fate.all[1 + rng.below(2)], Fate.all[1 + rng.below(2)])
  while show.rack.frames_sent <= last_frame and not show.is_settled() {
    show.groove_through_faults(1, groove, first_fate)
  }

  show.groove_through_faults(5, groove, fate)
  if rng.chance(0.2) { show.set_power(0, true) }
  if rng.chance(0.5) { show.set_gain(0, 20 + rng.below(80)) }
  show.groove_through_faults(rng.below(if rng.chance(0.5) { 200 } else { 5000 }), groove, fate)

  for _ in 0..20 {
    var back = copy show

    // If it's silent, a phrase with a long break can take more than the default patience to find.
    if back.watches[0].longest_mute > 24 and groove.bar >= 900 { back.set_patience(1h) }
    (back.watches[0].muted_for, back.watches[0].longest_mute) = (0, 0)
    start = back.rack.now
    while not back.is_settled() {
      back.groove_through_faults(1, groove, :acknowledged)
      expect back.rack.now - start < 6s
    }

    _ = back.settle()
    expect back.watches[0].longest_mute <= 48 + if back.watches[0].wants_power { 30 } else { 0 }
    show.groove_through_faults(rng.below(20), groove, fate)
  }
}

// A surdo rings on, so a rise can sound like a hit at any time. It also crosses zero, so the rise
// comes with whichever frame is first obeyed.
test "no hit is cut, however a cable loses the frames of a rise and their answers" (seed: u16) {
  var show = Show.new(1, 48, quick_power), rng = random.new(seed)
  var drummers = [Drummer.new(:surdo, 110 + rng.below(45), seed)]
  _ = show.drum(edit drummers, 3000 + rng.below(2000))
  for _ in 0..20 {
    var asked = copy show, players = copy drummers
    asked.set_gain(0, 92)
    _ = asked.drum(edit players, rng.below(2) * rng.below(100), :lost)
    _ = asked.drum(edit players, 1 + rng.below(2) * rng.below(30), :answer_lost)
    _ = asked.drum(edit players, rng.below(2) * rng.below(30), :lost)

    // A mute that the cable drew out can't be helped.
    while not asked.rack.preamps[0].is_fully_open() { _ = asked.drum(edit players, 1) }
    expect asked.drum(edit players, 1000) == 0 and asked.is_settled()
    _ = show.drum(edit drummers, rng.below(40))
  }
}

test "a button that goes off before its board has answered leaves the change to wait for a gap" {
  var show = Show.new(1, 56)
  _ = show.groove_until(4900 + each(0..20) * 5, clicks(100))
  show.set_gain(0, 92)
  show.set_button(0, true)
  _ = show.groove_for(each(1, 2, 3, 1000), clicks(100), :lost)
  show.set_button(0, false)
  (_, ms) = show.finish_between_hits(clicks(100))
  expect ms <= 500
}

test "a drum that started behind an unanswered mute loses no later hit once its cable is back" {
  var show = Show.grooving(56, no_drum)
  show.set_gain(0, 92)
  _ = show.groove_until(2001, no_drum, :answer_lost)
  back = 3000 + each(0..20) * 5
  _ = show.groove_until(back, plain_beat, :lost)
  _ = show.groove_until(back + 25, plain_beat)
  expect show.rack.preamps[0].relays == 5
  expect show.groove_until(back + 1500, plain_beat).cut == 0 and show.is_settled()
}

// At 34.5 dB the fine stage can go no further, so the first frame that's obeyed is the mute.
test "a board whose answers were all lost isn't kept silent" {
  var show = Show.new(1, 56)
  show.follow([:gain(0, each(56, 69))])
  _ = show.groove_until(5000, clicks(100))
  show.set_gain(0, 92)
  _ = show.groove_for(2000 + each(0..10) * 10, clicks(100), :answer_lost)
  (show.watches[0].muted_for, show.watches[0].longest_mute) = (0, 0)
  _ = show.groove_for(1300, clicks(100))
  expect show.is_settled() and show.settle() == 1ms and show.watches[0].longest_mute <= 48
}

test "a change between songs doesn't leave a drum silent while its board's answers are lost" {
  var show = Show.grooving(56, plain_beat)
  _ = show.groove_until(5000, plain_beat)
  _ = show.groove_until(10_000, no_drum)
  show.set_gain(0, 92)
  _ = show.groove_until(10_050, no_drum, :answer_lost)
  expect not show.rack.preamps[0].is_muted
  _ = show.groove_until(11_000, no_drum, :answer_lost)
  expect show.groove_until(30_000, plain_beat, :answer_lost).cut == 0
  expect show.groove_until(31_200, plain_beat).cut == 0
  expect show.is_settled() and show.is_heard_at(0, 46)
}

type Drumming = playing | resting | not_yet

// The change is asked for in each millisecond of a beat, and the answers stop before its mute.
test "a board whose mute goes unanswered is never left silent" (drumming: Drumming, seed: u8) {
  var rng = random.new(seed)
  var show = Show.new(1, rng.below(96), quick_power)
  if drumming is not :not_yet { _ = show.groove_for(500, clicks(100)) }
  groove = if drumming is :playing { plain_beat } else { no_drum }
  _ = show.groove_until(if drumming is :playing { 1000 } else { 5000 }, groove)
  for _ in 0..100 {
    var asked = copy show
    asked.set_gain(0, (show.watches[0].target + 30 + rng.below(68)) % 128)
    if rng.chance(0.2) { asked.set_power(0, true) }
    if drumming is :playing and rng.chance(0.3) {
      _ = asked.groove_for(1, groove)
      if asked.rack.preamps[0].is_muted { continue }
    }

    _ = asked.groove_for(rng.below(10), groove, :answer_lost)
    if rng.chance(0.3) { asked.set_gain(0, rng.below(128)) }
    _ = asked.groove_for(120, groove, :answer_lost)
    expect asked.watches[0].longest_mute <= 20
    _ = show.groove_for(1, groove)
  }
}

// A button silences its channel at once, and brings it back at once.
import ../drums { Drummer, Instrument }
import ../preamp { Gain }
import ./show { Show, powered_show, quick_power }
import ./sounds { band, clicks, the_roll }

test "a button silences a roll at once, and brings it back as it was" {
  var show = powered_show()
  _ = show.groove_until(2000, the_roll)
  (sent, moves) = (show.rack.frames_sent, show.rack.preamps[0].relay_moves)
  expect not show.status(0).is_button_on
  show.set_button(0, true)
  expect not show.is_settled()
  _ = show.groove_until(2005, the_roll)
  expect show.is_silent(0) and show.rack.frames_sent == sent + 1 and not show.is_settled()
  expect show.status(0).is_button_on and show.status(0).request == Gain.from_db(40.0)
  _ = show.groove_until(12_000, the_roll)
  expect show.rack.frames_sent == sent + 1

  show.set_button(0, false)
  _ = show.groove_until(12_005, the_roll)
  expect show.is_heard_at(0, 40) and show.is_settled() and not show.status(0).is_button_on
  _ = show.groove_until(14_000, the_roll)
  expect show.rack.frames_sent == sent + 2 and show.rack.preamps[0].relay_moves == moves
}

test "a gain that's asked for under the button is ready when it goes off" {
  var show = Show.new(1, 56)
  _ = show.groove_until(2000, the_roll)
  show.set_button(0, true)
  _ = show.groove_until(3000, the_roll)
  expect show.watches[0].is_silenced
  show.set_gain(0, 100)
  _ = show.groove_until(3100, the_roll)
  expect show.rack.preamps[0].half_db() == 100
  _ = show.groove_until(4000, the_roll)
  show.set_button(0, false)
  _ = show.groove_until(4005, the_roll)
  expect show.is_heard_at(0, 50) and show.groove_for(3000, the_roll).cut == 0 and show.is_settled()
}

test "a channel whose button is on from the start is set up, and never makes a sound" {
  var show = Show.opening(60, channels: 2)
  for index in 0..2 { show.set_power(index, true) }
  show.set_button(0, true)
  for _ in 0..1000 {
    show.wait(1)
    expect show.is_silent(0)
  }

  expect show.rack.preamps.all(preamp => preamp.half_db() == 60 and preamp.is_powered)
  expect show.driver.is_settled(1, show.rack.now)
}

test "switching a button to the way that it is does nothing, and it needs no rest between mutes" {
  var show = Show.new(1, 80)
  sent = show.rack.frames_sent
  show.set_button(0, false)
  _ = show.groove_until(2000, the_roll)
  expect show.rack.frames_sent == sent
  show.set_button(0, true)
  _ = show.groove_until(2005, the_roll)
  expect show.is_silent(0)
  _ = show.groove_until(2500, the_roll)
  show.set_button(0, true)
  _ = show.groove_until(3000, the_roll)
  show.set_button(0, false)
  _ = show.groove_until(3005, the_roll)
  expect show.is_heard_at(0, 40)
  _ = show.groove_until(3010, the_roll)
  show.set_button(0, true)
  _ = show.groove_until(3015, the_roll)
  expect show.is_silent(0)
  _ = show.groove_until(5000, the_roll)
  expect show.rack.frames_sent == sent + 3
}

test "a button silences a board that can't be reached as soon as it answers" {
  var show = Show.new(1, 80), drummers = [Drummer.new(each(Instrument.all))]
  _ = show.drum(edit drummers, 2000 - show.rack.now.ms())
  show.rack.set_plugged_in(0, false)
  show.set_button(0, true)
  _ = show.drum(edit drummers, 1000)
  expect show.status(0).is_dead and show.status(0).is_button_on
  show.rack.set_plugged_in(0, true)
  _ = show.drum(edit drummers, 10)
  expect show.is_silent(0)
  _ = show.drum(edit drummers, 3000)
  expect show.is_silent(0) and not show.status(0).is_dead
}

// Clicks keep the fine stage waiting, which shows when the mute is about to end.
test "a button silences a board that died as it was unmuted, without waiting for a gap" {
  var show = Show.new(1, 56)
  show.set_gain(0, 100)
  while show.rack.preamps[0].next_fine is none or not show.rack.preamps[0].is_muted {
    _ = show.groove_for(1, clicks(50))
  }

  _ = show.groove_for(100, clicks(50), :answer_lost)
  show.set_gain(0, 56)
  _ = show.groove_for(100, clicks(50), :lost)
  expect show.is_heard_at(0, 50) and show.status(0).is_dead
  show.set_button(0, true)
  _ = show.groove_for(5, clicks(50))
  expect show.is_silent(0)
}

test "a board whose answers to its button were lost is brought back at once" {
  var show = Show.new(1, 56)
  show.set_button(0, true)
  _ = show.groove_for(each(1, 5, 1000), the_roll, :answer_lost)
  expect show.rack.preamps[0].is_muted
  show.set_button(0, false)
  _ = show.groove_for(3, the_roll)
  expect show.is_heard_at(0, 28) and show.is_settled()
}

test "48 buttons that are switched together all act within 55 ms" {
  var show = Show.new(48, 56)
  var drummers = band()
  for index in 0..48 { show.set_gain(index, 2 * index) }
  _ = show.drum(edit drummers, 8000 - show.rack.now.ms())
  expect show.is_settled()
  for index in 0..48 { show.set_button(index, true) }
  _ = show.drum(edit drummers, 55)
  for index in 0..48 { expect show.is_silent(index) }
  _ = show.drum(edit drummers, 1945)
  for index in 0..48 { show.set_button(index, false) }
  _ = show.drum(edit drummers, 55)
  for index in 0..48 { expect show.is_heard_at(index, index) }
}

// A frame takes 1 ms and a fade 2 ms, so the fourth block is the first that's silent throughout.
test "a button acts at once on a crowded bus, time after time" {
  var show = Show.new(48, 40, quick_power)
  for _ in 0..each(1, 20, 47) { show.crowd(0) }
  for _ in 0..10 {
    show.set_button(0, true)
    for _ in 0..4 { show.crowd(0) }
    expect show.is_silent(0)
    show.set_button(0, false)
    for _ in 0..3 { show.crowd(0) }
    expect show.is_heard_at(0, 20)
    for _ in 0..20 { show.crowd(0) }
  }
}

type Rush = power_switch | set_up | buttons_off | scene_under_buttons

test "a button goes ahead of all that the other 47 channels do, apart from gain mutes" {
  (rush, is_on) = (each(Rush.all), each(true, false))
  var show = Show.new(48, 32)
  show.set_button(47, not is_on)
  for index in 0..47 {
    match rush {
      :power_switch => show.set_power(index, true)
      :set_up => show.driver.set_up_again(index)
      :buttons_off | :scene_under_buttons => show.set_button(index, true)
    }
  }

  show.wait(150)
  for index in 0..47 {
    if rush is not :buttons_off {
      show.set_gain(index, 100)
    } else if is_on {
      show.set_button(index, false)
    }
  }

  show.wait(1)
  show.set_button(47, is_on)
  show.wait(if is_on { 4 } else { 3 })
  expect if is_on { show.is_silent(47) } else { show.is_heard_at(47, 16) }
}

test "a button doesn't wait for its channel's turn to be set up" {
  var show = Show.new(48, 32)
  for index in 0..48 { show.driver.set_up_again(index) }
  pressed = each(0, 24, 47)
  show.set_button(pressed, true)
  show.wait(4)
  expect show.is_silent(pressed)
}

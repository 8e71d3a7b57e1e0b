// A wiggle of 3 dB moves the relays once at most.
import random
import ../preamp { HalfDb, Relays, Timing }
import ../simulator { Fate }
import ./show { PowerSilence, Show, quick_power }
import ./sounds { no_drum }

test "a wiggle of 3 dB moves the relays once at most" (start: HalfDb, low: HalfDb, seed: u8) {
  var show = Show.new(1, start, quick_power), rng = random.new(seed)
  moves = show.rack.preamps[0].relay_moves
  for _ in 0..30 {
    show.set_gain(0, min(low + rng.below(7), 127))
    show.wait(rng.below(20), if rng.chance(0.2) { :answer_lost } else { :acknowledged })
  }

  expect show.rack.preamps[0].relay_moves <= moves + 1
}

test "a wiggle moves the relays once at most, however the button is switched" (
  start: HalfDb,
  low: HalfDb,
  seed: u8,
) {
  var show = Show.new(1, start, quick_power), rng = random.new(seed)
  moves = show.rack.preamps[0].relay_moves
  for _ in 0..30 {
    show.set_gain(0, min(low + rng.below(7), 127))
    show.set_button(0, rng.chance(0.5))
    show.wait(rng.below(20), if rng.chance(0.2) { :answer_lost } else { :acknowledged })
  }

  expect show.rack.preamps[0].relay_moves <= moves + 1
}

// At 45 dB the fine stage is at the bottom of its reach, and the rise has yet to be heard.
test "a wiggle as the button goes off doesn't send the relays back to the old gain" {
  var show = Show.new(1, 56, quick_power)
  if each(false, true) { show.set_button(0, true) }  // Otherwise it goes on late in the gain mute.
  show.set_gain(0, 96)
  show.wait(10)
  show.set_button(0, true)
  show.set_gain(0, each(96, 90))
  show.wait(100)
  moves = show.rack.preamps[0].relay_moves
  show.set_button(0, false)
  show.set_gain(0, 91)
  show.wait(each(0..20))
  show.set_gain(0, 89)
  _ = show.settle()
  expect show.rack.preamps[0].relay_moves == moves + 1
}

// Asks for each gain at its time, and plays on for a second after the last. Returns each position
// that the relays moved to from the first request on, and how many times the board was muted.
fn Show.turn_knob(edit self, requests: [(Int, HalfDb)]) -> (List<Relays>, Int) {
  var positions = List<Relays>(), mutes = 0
  _ = @groove_until(requests[0].0, no_drum)
  for ms in requests[0].0..requests[requests.size - 1].0 + 1000 {
    if requests.first_where(((at, _)) => at == ms) is some((_, half_db)) { @set_gain(0, half_db) }
    relays = @rack.preamps[0].relays
    mutes += @groove_for(1, no_drum).mutes
    if @rack.preamps[0].relays != relays { positions.push(@rack.preamps[0].relays) }
  }

  expect @settle() == 1ms
  (positions, mutes)
}

test "a wiggle as a power switch ends moves the relays once" {
  var show = Show.grooving(20, no_drum)
  show.set_power(0, true)
  _ = show.groove_until(2050, no_drum)
  show.set_gain(0, 106)
  at = each(2250..=2350)
  (positions, mutes) = show.turn_knob([(2100, 91), (at, 90), (at + 2, 89)])
  expect positions == [5]
  if at == 2279 { expect mutes == 0 }
}

test "a wiggle as a set-up ends moves the relays once at most" {
  var show = Show.grooving(96, no_drum), requests: List<(Int, HalfDb)> = [(2150, 90)]
  show.driver.set_up_again(0)
  start = each(2160..=2360)
  for step in 0..40 {
    requests.push((start + 5 * step, [91, 90, 89, 90][step % 4]))
  }

  (positions, _) = show.turn_knob(requests)
  expect positions.size <= 1 and show.rack.preamps[0].half_db() == 90
}

// The knob is anywhere at first, and then near the bottom of the fine stage's reach. A wiggle
// begins in each millisecond of the mute.
test "any wiggle that begins in a long mute moves the relays once at most" (
  silence: PowerSilence,
  start: HalfDb,
  seed: u8,
) {
  var show = Show.new(1, start, Timing { power: 40ms }), rng = random.new(seed)
  show.begin_silence(silence)
  show.mend_silence(silence)
  step = 16 * (1 + rng.below(7))
  show.set_gain(0, step + rng.below(16))
  show.wait(1)
  while show.rack.preamps[0].is_muted {
    var wiggled = copy show
    low = step - rng.below(14)
    for _ in 0..12 {
      wiggled.set_gain(0, low + rng.below(7))
      wiggled.wait(
        rng.below(8),
        if rng.chance(0.1) { Fate.all[rng.below(3)] } else { :acknowledged },
      )
    }

    _ = wiggled.settle()
    expect wiggled.rack.preamps[0].relay_moves <= show.rack.preamps[0].relay_moves + 1
    if rng.chance(0.05) { show.set_gain(0, step - rng.below(7)) }
    show.wait(1)
  }
}

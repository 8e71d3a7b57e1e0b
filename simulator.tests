// Plays a constant level, which never crosses zero, and returns the output.
fn Preamp.hold(edit self, level: F32, time: Duration) -> List<F32> {
  var samples = List.filled(time.ms() * 48, level)
  @amplify(edit samples)
  samples
}

fn open_preamp(relays: Relays, fine: Fine) -> Preamp {
  var preamp = Preamp.new()
  preamp.receive(:relays(relays))
  preamp.receive(:fine(fine))
  _ = preamp.hold(0.001, 20ms)
  preamp.receive(:unmute)
  _ = preamp.hold(0.001, 2ms)
  preamp
}

test "the two stages multiply" {
  var preamp = open_preamp(5, 0)
  expect preamp.hold(0.001, 1ms)[0].is_near(0.1, 0.001) and preamp.loudest == 80
  preamp = open_preamp(3, -6)
  expect preamp.hold(0.01, 1ms)[0].is_near(0.1122, 0.001) and preamp.loudest == 42
  expect preamp.clicks == 0
}

test "the mute fades for 2 ms" {
  var preamp = open_preamp(0, 0)
  preamp.receive(:mute)
  output = preamp.hold(0.5, 2ms)
  expect output[47].is_near(0.25, 0.001) and output[94] > 0.0 and output[95] == 0.0
  expect preamp.hold(0.5, 1ms).all(sample => sample == 0.0) and preamp.loudest is none
}

test "the fine stage switches as the signal crosses zero, or after 16 ms" {
  var preamp = open_preamp(0, 0)
  preamp.receive(:fine(12))
  _ = preamp.hold(0.1, 5ms)
  expect preamp.fine == 0
  expect preamp.hold(-0.1, 1ms)[0].is_near(-0.1995, 0.001)

  preamp.receive(:fine(0))
  _ = preamp.hold(-0.1, 16ms)
  expect preamp.loudest == 12 and preamp.fine == 12
  _ = preamp.hold(-0.1, 1ms)
  expect preamp.loudest == 0
}

test "going from 24 to 32 dB without a mute clicks, and bounces through 56 dB" {
  var preamp = open_preamp(3, 0)
  preamp.receive(:relays(4))
  _ = preamp.hold(0.001, 20ms)
  expect preamp.loudest == 112 and preamp.clicks == 480 and preamp.relay_moves == 2
}

test "switching the power without a mute thumps for 300 ms" {
  var preamp = open_preamp(3, 0)
  preamp.receive(:power(true))
  expect preamp.hold(0.0, 400ms)[0] == 1.0 and preamp.clicks == 300 * 48
}

test "the same gain has less noise when it comes from the relays" {
  var by_relays = open_preamp(1, 0), by_fine = open_preamp(0, 16)
  quiet = by_relays.hold(0.0, 50ms).sum(sample => sample * sample)
  noisy = by_fine.hold(0.0, 50ms).sum(sample => sample * sample)
  expect noisy > 4.0 * quiet
}

test "a board that restarts comes back muted, at 0 dB, with the power off" {
  var preamp = open_preamp(5, 3)
  preamp.receive(:power(true))
  preamp.receive(:fine(9))
  _ = preamp.hold(0.001, 1ms)
  preamp.restart()
  expect preamp.hold(0.001, 20ms).all(sample => sample == 0.0)
  expect preamp.is_muted and preamp.half_db() == 0 and not preamp.is_powered
  expect preamp.clicks == 48 and preamp.relay_moves == 1
}

test "a rack restarts just the board that's named" {
  var rack = Rack.new(2)
  for edit preamp in rack.preamps { preamp.receive(:unmute) }
  rack.restart(1)
  expect not rack.preamps[0].is_muted and rack.preamps[1].is_muted
}

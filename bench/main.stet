// Times the driver alone through an hour's show: 64 channels of 48 kHz sound in blocks of 1 ms, and
// a new gain every 10 ms.
import random
import ../drums { Drummer, Instrument }
import ../preamp { Driver, Gain }

const channels = 64
const show_ms = 3_600_000

// Two bars at 150 beats a minute.
const loop_ms = 3200

fn recording(instrument: Instrument) -> List<F32> {
  var drummer = Drummer.new(instrument, 150), samples = List<F32>()
  for _ in 0..loop_ms { samples.extend(drummer.play()) }
  samples.map(sample => sample * 100.0)
}

fn main() {
  recordings = Instrument.all.map(instrument => recording(instrument))
  var driver = Driver.new(channels), rng = random.new(1), frames = 0
  start = Clock.monotonic()
  for ms in 0..show_ms {
    now = ms * 1ms
    if driver.is_bus_busy() { driver.frame_done(now, true) }
    for channel in 0..channels {
      at = (ms + 37 * channel) % loop_ms * 48
      driver.listen(channel, recordings[channel % 4][at..at + 48], now)
    }

    if ms % 10 == 0 {
      driver.set_gain(rng.below(channels), Gain { half_db: rng.below(128) })
    }

    if driver.next_frame(now) is not none { frames += 1 }
  }

  elapsed = Clock.monotonic() - start
  Console.print(
    "{frames} frames in {elapsed}, or {elapsed.micros() * 1000 / show_ms} ns a millisecond"
  )
}

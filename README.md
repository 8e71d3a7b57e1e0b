# preamp
A driver that changes the gain of microphone preamplifiers while the drums are playing, without a thump in the speakers.

Each preamplifier has relays of 8, 16 and 32 dB, which bounce, and a fine stage from -3 to +10.5 dB, which switches as the signal crosses zero. You ask for a gain from 0 to 63.5 dB. If the fine stage can reach it, that takes one frame on the bus and no mute. Otherwise the driver waits for a gap between drum hits, mutes for about 20 ms, and gives the relays all the gain that they can take, since they're the quieter stage. Microphone power is switched under a mute of about 300 ms. All the channels share one bus, and only the latest request for each is sent.

    A caixa goes from 28 to 40 dB, at the 20 ms mark
      Switching the relays at once: up to 56 dB, with 480 samples of clicks
      ▄▄▄▃▃██▇▄▄▃▃▃▃▂▂▂▂▁▁▁▁▁▁▁▁▁▁▇▆▆▆▆▅▅▅▅▄▄▄▃▃▃▃▂▂▂▂▁▁▆▆▅▅▅▅▅▄▄▄▃▃▃▃▂▂▂▂▁▁▁▁▁▁▁▆▆▅▅▅
      With the driver: up to 40 dB, with 0 samples of clicks
      ▄▄▄▃▃▄▃▃    ▂▃▂▂▂▂▁▁▁▁▁▁▁▁▁▁▇▆▆▆▆▅▅▅▅▄▄▄▃▃▃▃▂▂▂▂▁▁▆▆▅▅▅▅▅▄▄▄▃▃▃▃▂▂▂▂▁▁▁▁▁▁▁▆▆▅▅▅

That's from the demo. Build and run it with `stet build demo/main.stet -o tmp/demo && tmp/demo`.

## Using it
Add the package to your program with `stet add PATH_TO_THIS_FOLDER samba/preamp`. This runs it against the simulator, and prints `42.5 dB, settled: true, clicks: 0`.

```stet
import samba/preamp { Driver, Gain }
import samba/preamp/drums { Drummer }
import samba/preamp/simulator { Rack }

fn main() {
  var driver = Driver.new(channels: 1), rack = Rack.new(channels: 1), surdo = Drummer.new(:surdo)
  driver.set_power(0, true)
  driver.set_gain(0, Gain.from_db(30.0))

  for ms in 0..4000 {
    if ms == 3000 { driver.set_gain(0, Gain.from_db(42.5)) }
    var blocks = [surdo.play()]
    rack.run(edit driver, edit blocks)  // A millisecond passes, and blocks is now the output.
  }

  db = F64(rack.preamps[0].half_db()) / 2.0
  Console.print("{db} dB, settled: {driver.is_settled(0, rack.now)}, clicks: {rack.preamps[0].clicks}")
}
```

The driver does no input or output, and never waits. To put it on a bus of your own, make the last three calls below, as `Rack.run` in simulator.stet does. `now` is a Duration since any fixed moment.

| Call | What it does |
|-|-|
| `Driver.new(channels, timing, patience)` | Makes a driver. `Timing` holds the hardware's delays, and `patience` is how long a change may wait for a gap, which is 1 s by default. Every channel is set up from scratch, so ask for its gain and power first. |
| `Gain.from_db(db)` | Rounds to a whole half-decibel, and fails if that's out of range. |
| `set_gain(channel, gain)`, `set_power(channel, is_on)` | Replaces a channel's request. |
| `is_settled(channel, now)` | Says whether the channel is unmuted, at what was last asked for. |
| `listen(channel, samples, now)` | Takes a block of the channel's output, to find its hits. |
| `next_frame(now)` | Returns the frame to send, if there is one. Call it about once a millisecond. |
| `frame_done(now, is_acknowledged)` | Reports that the frame has left the bus. What isn't acknowledged is sent again. |

Naming a channel that doesn't exist, or calling `frame_done` with no frame on the bus, panics.

## What's proved
These are proved of `Driver` (proved.stet), for any number of channels, requests, sound, timing and lost frames. They take it that the hardware keeps to its `Timing`, and never acts on a frame after `frame_done`.
- No command takes an audible channel above the larger of its old setting and the latest request when that command left. NOTES.md says what "old" means when requests overlap.
- The relays and the power are only switched once the mute has faded out, and it isn't lifted until they and the fine stage have settled.
- A channel that's said to be settled is unmuted, at exactly the gain and power last asked for. Of one channel's sequencing alone: once the requests stop and it may mute, five acknowledged frames get it there, after up to three to end a mute that was under way.
- Requests that stay within 3 dB of each other move the relays once at most, after any change that was under way.

It's also proved that the relays are chosen to be at most one step below the highest that can make the gain, and that the driver's calls in the table, after `new`, never allocate.

## What's only tested
- Sharing the bus: that replaced requests aren't sent, and no channel starves the others. The four rules above are tested again through the whole driver, on simulated audio.
- That mutes are brief: 26 ms at most in the tests where 48 channels change at once.
- Finding hits and gaps, on synthetic drums only. It's a guess from the last few bars, so a hit that breaks the pattern, or that it failed to hear in those bars, can be cut. That a change goes ahead when its patience runs out is tested too.
- Rounding to half-decibels, and that gain from the relays has less noise in the simulator.

bench/main.stet runs an hour of 64 channels through the driver, which takes about 4 s and 3 MB.

# preamp
This package is a driver that changes the gain of microphone preamplifiers while the drums are playing, without a thump in the speakers. It comes with a simulated rack and synthetic drums to try it on.

Each channel's board has relays of 8, 16 and 32 dB, which bounce, and a fine stage from -3 to +10.5 dB, which switches as the signal crosses zero. If the fine stage can reach the gain that you ask for, the change needs no mute. Otherwise the driver waits for a gap between drum hits, and moves the relays under a mute of about 20 ms. Switching the microphone power takes a mute of about 300 ms. All the boards share one bus, which carries one frame at a time.

    A caixa goes from 28 to 40 dB, at the 20 ms mark
      Switching the relays at once: up to 56 dB, with 480 samples of clicks
      ▄▄▄▃▃██▇▄▄▃▃▃▃▂▂▂▂▁▁▁▁▁▁▁▁▁▁▇▆▆▆▆▅▅▅▅▄▄▄▃▃▃▃▂▂▂▂▁▁▆▆▅▅▅▅▅▄▄▄▃▃▃▃▂▂▂▂▁▁▁▁▁▁▁▆▆▅▅▅
      With the driver: up to 40 dB, with 0 samples of clicks
      ▄▄▄▃▃▄▃▃    ▂▃▂▂▂▂▁▁▁▁▁▁▁▁▁▁▇▆▆▆▆▅▅▅▅▄▄▄▃▃▃▃▂▂▂▂▁▁▆▆▅▅▅▅▅▄▄▄▃▃▃▃▂▂▂▂▁▁▁▁▁▁▁▆▆▅▅▅

That picture is from the demo, which you can run with `stet build demo/main.stet -o tmp/demo && tmp/demo`.

## Changing a gain
Add the package to your program with `stet add PATH_TO_THIS_FOLDER samba/preamp`. This program turns a surdo up while it plays, and prints `42.5 dB, settled: true, clicks: 0`.

```stet
import samba/preamp { Driver, Gain }
import samba/preamp/drums { Drummer }
import samba/preamp/simulator { Rack }

fn main() {
  var driver = Driver.new(channels: 1), rack = Rack.new(channels: 1), surdo = Drummer.new(:surdo)
  driver.set_power(0, true)
  driver.set_gain(0, Gain.from_db(30.0))

  for ms in 0..4000 {
    if ms == 3000 { driver.set_gain(0, Gain.from_db(42.5)) }
    var blocks = [surdo.play()]
    rack.run(edit driver, edit blocks)  // A millisecond passes, and blocks is now the output.
  }

  db = F64(rack.preamps[0].half_db()) / 2.0
  Console.print("{db} dB, settled: {driver.is_settled(0, rack.now)}, clicks: {rack.preamps[0].clicks}")
}
```

These are the calls that the crew makes. Channels are numbered from 0.

| Call | What it does |
|-|-|
| `Driver.new(channels, timing, patience)` | Makes a driver, which sets every board up from scratch, so ask for the gains and power first. `timing` holds the hardware's delays. `patience` is how long a change waits for a gap, and is 1 s by default. |
| `channels()` | Returns the number of channels. |
| `set_gain(channel, gain)` | Replaces the channel's *request*. `Gain.from_db` rounds to a half-decibel, and fails unless that's from 0 to 63.5 dB. |
| `set_power(channel, is_on)` | Asks for the microphone power to be on or off. |
| `set_mute_button(channel, is_on)` | Silences the channel or brings it back, without waiting for a gap. While the button is on, other changes go straight to the board. |
| `set_up_again(channel)` | Sets one board up from scratch, under a mute of about 300 ms that doesn't wait for a gap. You can call it at any moment. |
| `guard(section, limit)` | Guards a list of channels against clipping. It fails, and changes nothing, if the list is empty, repeats a channel or has one that's already guarded. |
| `release(channel, way)` | Ends the guard of the channel's section, if it has one. `:keep` makes the trimmed gains the requests, and `:restore` lets them rise again. |
| `is_settled(channel, now)` | Says whether the channel is unmuted, with its button off, at its target and the power last asked for. |
| `status(channel, now)` | Returns the channel's `request`, `target`, `trim`, `is_in_spell`, `is_dead` and `is_button_on`. |

A channel's *target* is the gain that the driver aims for. It's the request, less any guard's trim, down to 0 dB.

## Driving a bus of your own
The driver does no input or output, and never waits. To connect it, make these calls, as `Rack.run` in simulator.stet does. `now` is a Duration since any fixed moment, and may be negative.

| Call | What it does |
|-|-|
| `listen(channel, samples, now)` | Takes a block of the channel's output, with the time at which its last sample was captured. |
| `next_frame(now)` | Returns the frame to send, if there is one and the bus is free. Call it about once a millisecond. |
| `frame_done(now, is_acknowledged)` | Reports that the frame has left the bus. What isn't acknowledged is sent again. |
| `is_bus_busy()` | Says whether a frame has yet to be reported to `frame_done`. |

The driver checks that a channel exists and that `frame_done` has a frame to report, and panics if not.

**Get the sound to `listen` within 30 ms.** When it came 30 ms late, none of 492 changes cut a hit. When it came 60 ms late, over 100 did.

## Guarding against clipping
When the band plays harder than it did in rehearsal, a guard turns a whole section down by one *trim*, which keeps its balance. It isn't a limiter, and only acts after some hits have clipped, so still leave headroom.

A block is *hot* if a sample reaches 0.9 of full scale. A channel's *spell* begins with a hot block, and ends after 4 s without one. The trim grows by 3 dB, up to the limit, when a member has a hot block at least 250 ms into its spell. That member has to have been settled at its present target, above 0 dB, for the whole block. The trim stays until you release the guard.

## Limits that a crew should know
- **A change doesn't wait for ever.** When its patience runs out, it goes ahead even if that cuts a hit. By default its mute starts within 1.2 s, but that isn't promised on a crowded bus. With 48 channels, one took 1272 ms.
- **Gaps are a guess from the last few bars,** so a hit that breaks the pattern can be cut. So can a drag, or a stroke in sound that's clipping. A button, a power switch or a set-up may cut hits too.
- **A faint stroke may be missed, and then cut.** In a steady pattern, a stroke is spared if it's above -60 dB of full scale and at least 18 dB louder than what's left of the one before. That leaves out one that comes just as the gain changes, such as a low drum's stroke that begins within 2 ms of a rise.
- **A board that can't be reached stays as it is,** even if you switch its button on. `status` calls it dead after three missed frames, and the driver keeps trying it.
- **The driver never notices a restart.** A board that has lost its mains comes back muted, at 0 dB, with the power off, and its channel is still called settled. Call `set_up_again` once it's back. You can rehearse that with `rack.restart(channel)`.
- **A board that restarts in the middle of a set-up has to be set up once more.** Until then it may be heard at the wrong gain, such as 0 dB, and be called settled. The next set-up trusts that it had the right gain, and may bring it back as loud as that even if you've just turned it down.
- **A fast fade can hold a set-up silent.** If a board has been sent anything since its last set-up, the next one brings it back no louder than its target. A fade of 29 dB a second then keeps it silent until the fade ends, and one of 25 doesn't.

## What's proved
The laws are in proofs/, and their model of the hardware is in proved.stet. Unless they say otherwise, they hold for any number of channels, any calls, sound and `Timing`, and whichever frames and answers are lost.

They assume that `now` keeps true time, and that a board keeps to its `Timing`, never acts on a frame after `frame_done`, and keeps its settings. So they promise nothing for a board that has restarted until you call `set_up_again`, or for a frame that was on the bus before that call. They also assume that a board which has been sent nothing since its last set-up was last heard at that set-up's gain, which is untrue if it restarted in the middle of it.

- **Nothing thumps.** The relays and the power only switch once a mute has faded out, and it isn't lifted until they and the fine stage have settled. No frame takes an audible channel above the larger of its target when that frame left and its *old setting*, which is the gain at which it was last audible.
- **A channel that's called settled is as you asked.** Taken by itself, without the bus or the wait for a gap, a channel whose button is off settles within eight answered frames of its last change.
- **A wiggle of up to 3 dB moves the relays once at most,** unless the channel is set up again meanwhile. It may begin while the channel is audible, or in a set-up, a button's mute or a power switch that the board has answered, if no frame for the relays is unanswered. One that begins in a gain mute can move them twice.
- **A request that's replaced has no effect,** if you make no other call in between.
- **No channel is kept off the bus.** Once it has a frame ready, it waits for 14 frames at most for each channel in the driver. That leaves out a channel whose own board is dead, and the frame that starts a mute for the gain or the power.
- **A gain mute lasts 26 ms at most,** or 56 ms if a rise is taken back during it. That's with the default `Timing`, when its board answers every frame in time and no other board answers any. It assumes that you call `next_frame` in every frame's time and right after `frame_done`, and leaves out a mute that a button, the power or a set-up joins.
- **A button holds its channel silent.** While it's on, no unmute leaves, and a board that's playing is sent nothing but a mute. Once it has held a mute, the channel comes back no louder than its highest target since the button went off. A button changes no request or trim.
- **A set-up doesn't come back too quiet.** It comes back no lower than the lowest of its old setting and its targets since, where "old" goes by what the board was sent.
- **A guard keeps its section's balance.** Every member's target has the same trim, which never shrinks or passes the limit. It grows just as described above, going by the driver's own records of the sound. While a member's board answers no frame, its sound takes off 3 dB at most, unless you turn its knob.
- **The relays are chosen for low noise.** They stay if the fine stage can reach the target, and otherwise take the highest step that leaves 3 dB to wiggle in.
- **The driver doesn't allocate** in the methods in the tables, apart from `new`. That isn't claimed of `channels` and `is_bus_busy`, which only read a field.

## What's only tested
The laws mostly say what's never sent, and not when something is. The rest is tested on simulated boards and synthetic drums only:
- The whole driver reaches every request in the end. A mute starts in a gap or when its patience runs out, and a dead board catches up once it's back.
- The driver finds the hits and the gaps, also after a break or a loose cable. Soft strokes are tested on drums of 55 to 850 Hz that ring for 8 to 67 ms.
- A gain mute fits its 40 ms gap while 47 other channels are changed in groups. Lost frames make it longer, and so do many knobs that are thrown about at once.
- A button acts within 5 ms on a bus that's idle or crowded with small changes, and within 55 ms when 48 are switched together. On a busy bus with many dead boards, it can take half a second.
- A set-up takes under 400 ms unless it waits for a fade, and a power switch doesn't come back too quiet.
- The driver's records of hot blocks and spells are right, and 48 guarded drums that get 12 dB louder are turned down within 3 s.
- Gains are rounded rightly, and the driver sends the relays that were chosen.

NOTES.md has the rules that must always hold, and the finer ones that this page leaves out. bench/main.stet times the driver through an hour of 64 channels.

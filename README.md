# preamp
A driver that changes the gain of microphone preamplifiers while the drums are playing, without a thump in the speakers.

Each preamplifier has relays of 8, 16 and 32 dB, which bounce, and a fine stage from -3 to +10.5 dB, which switches as the signal crosses zero. You ask for a gain from 0 to 63.5 dB. If the fine stage can reach it, that takes one frame on the bus and no mute. Otherwise the driver waits for a gap between drum hits, mutes for about 20 ms, and gives the relays all the gain that they can take, since they're the quieter stage. Microphone power is switched under a mute of about 300 ms. All the channels share one bus, and only the latest request for each is sent.

    A caixa goes from 28 to 40 dB, at the 20 ms mark
      Switching the relays at once: up to 56 dB, with 480 samples of clicks
      ▄▄▄▃▃██▇▄▄▃▃▃▃▂▂▂▂▁▁▁▁▁▁▁▁▁▁▇▆▆▆▆▅▅▅▅▄▄▄▃▃▃▃▂▂▂▂▁▁▆▆▅▅▅▅▅▄▄▄▃▃▃▃▂▂▂▂▁▁▁▁▁▁▁▆▆▅▅▅
      With the driver: up to 40 dB, with 0 samples of clicks
      ▄▄▄▃▃▄▃▃    ▂▃▂▂▂▂▁▁▁▁▁▁▁▁▁▁▇▆▆▆▆▅▅▅▅▄▄▄▃▃▃▃▂▂▂▂▁▁▆▆▅▅▅▅▅▄▄▄▃▃▃▃▂▂▂▂▁▁▁▁▁▁▁▆▆▅▅▅

That's from the demo. Build and run it with `stet build demo/main.stet -o tmp/demo && tmp/demo`.

## Using it
Add the package to your program with `stet add PATH_TO_THIS_FOLDER samba/preamp`. This runs it against the simulator, and prints `42.5 dB, settled: true, clicks: 0`.

```stet
import samba/preamp { Driver, Gain }
import samba/preamp/drums { Drummer }
import samba/preamp/simulator { Rack }

fn main() {
  var driver = Driver.new(channels: 1), rack = Rack.new(channels: 1), surdo = Drummer.new(:surdo)
  driver.set_power(0, true)
  driver.set_gain(0, Gain.from_db(30.0))

  for ms in 0..4000 {
    if ms == 3000 { driver.set_gain(0, Gain.from_db(42.5)) }
    var blocks = [surdo.play()]
    rack.run(edit driver, edit blocks)  // A millisecond passes, and blocks is now the output.
  }

  db = F64(rack.preamps[0].half_db()) / 2.0
  Console.print("{db} dB, settled: {driver.is_settled(0, rack.now)}, clicks: {rack.preamps[0].clicks}")
}
```

The driver does no input or output, and never waits. To put it on a bus of your own, make the last three calls below, as `Rack.run` in simulator.stet does. `now` is a Duration since any fixed moment, and may be negative.

| Call | What it does |
|-|-|
| `Driver.new(channels, timing, patience)` | Makes a driver. `Timing` holds the hardware's delays, and `patience` is how long a change may wait for a gap, which is 1 s by default. It may wait up to 180 ms more, to spare the hit that ends a break. Every channel is set up from scratch, so ask for its gain and power first. |
| `Gain.from_db(db)` | Rounds to a whole half-decibel, and fails if that's out of range. |
| `set_gain(channel, gain)`, `set_power(channel, is_on)` | Replaces a channel's request. |
| `set_mute_button(channel, is_on)` | Silences a channel or brings it back, without waiting for a gap, as below. It starts off. |
| `set_up_again(channel)` | Sets one channel up from scratch, at its target and the power last asked for, under a mute of about 300 ms that doesn't wait for a gap. It's safe at any moment. The channel comes back between its old setting and the new, and may stay silent until a fast fade has ended. |
| `guard(section, limit)` | Guards a list of channels against clipping, as below. It fails, and changes nothing, if the list is empty, names a channel twice or has one that's already guarded. |
| `release(channel, way)` | Ends the guard of that channel's section, if it has one. `:keep` makes each member's target its request, and `:restore` lets each rise to its request. |
| `status(channel, now)` | Returns the channel's `request`, its `target`, its section's `trim` or none, `is_in_spell`, `is_dead` and `is_button_on`. |
| `is_settled(channel, now)` | Says whether the channel is unmuted, with its button off, at its target and the power last asked for. |
| `listen(channel, samples, now)` | Takes a block of the channel's output, to find its hits and its hot sound. |
| `next_frame(now)` | Returns the frame to send, if there is one. Call it about once a millisecond. |
| `frame_done(now, is_acknowledged)` | Reports that the frame has left the bus. What isn't acknowledged is sent again. |

Naming a channel that doesn't exist, or calling `frame_done` with no frame on the bus, panics.

**The driver never notices a restart by itself.** A board that has lost its mains comes back muted, at 0 dB, with the power off, and its channel is still called settled. Call `set_up_again` for it once it's back. To rehearse that, `rack.restart(channel)` restarts a simulated board, and `rack.set_plugged_in(channel, false)` pulls its cable.

## Soft strokes
In a steady pattern, a mute spares any stroke that's above silence, which is -60 dB of full scale at the output, and **at least 18 dB louder than what's left of the stroke before it.** A fainter one may be missed, and then it can be cut. So can a drag, a stroke in sound that's clipping, and one that comes just as the gain changes.

## The mute button
When a microphone is knocked over, its button silences that channel at once, and later brings it back as it was. It doesn't wait for a gap either way, so **it may cut a hit.**

Here the gain is changed while the button is on. This prints `at 2005 ms: silent, 28 dB`, `at 3100 ms: silent, 50 dB` and `at 4005 ms: heard, 50 dB`.

```stet
import samba/preamp { Driver, Gain }
import samba/preamp/drums { Drummer }
import samba/preamp/simulator { Rack }

fn main() {
  var driver = Driver.new(channels: 1), rack = Rack.new(channels: 1), caixa = Drummer.new(:caixa)
  driver.set_gain(0, Gain.from_db(28.0))

  for ms in 0..5000 {
    match ms {
      2000 => driver.set_mute_button(0, true)
      3000 => driver.set_gain(0, Gain.from_db(50.0))
      4000 => driver.set_mute_button(0, false)
      2005 | 3100 | 4005 => {
        sound = if rack.preamps[0].loudest is none { "silent" } else { "heard" }
        Console.print("at {ms} ms: {sound}, {F64(rack.preamps[0].half_db()) / 2.0} dB")
      }
      else => {}
    }

    var blocks = [caixa.play()]
    rack.run(edit driver, edit blocks)
  }
}
```

- While it's on, the channel isn't settled. Its knob, its power switch, setting it up again and its section's guard all still work, and leave the button on. Their changes go to the board without waiting for a gap.
- If one of those changes is still settling when the button goes off, the sound comes back once it has. For the power, that takes about 300 ms.
- It comes back no louder than its target when you switched the button off, unless you've turned it up since. That comes first even if the board never answered its mute. If you've turned such a board down, **it may stay silent until it answers, or lose a hit once it's back.**
- A button goes ahead of everything on the bus but the gain mutes that are under way, which have to fit their gaps. One that's flicked without end has to wait for its channel's turn.
- A board that can't be reached goes on playing, and is silenced as soon as it answers. `status` says whether it's dead.

## Guarding against clipping
When the band plays harder than it did in rehearsal, a guard turns a section down and keeps its balance. The section has one *trim*, and each member's *target* is your request less that trim, down to 0 dB. An unguarded channel's target is your request.

**A guard only acts after some hits have clipped.** It isn't a limiter. It lets the first 250 ms pass, and then takes off 3 dB at a time, each time in answer to more hot sound. So still leave headroom.

Here two tamborims start to play 12 dB louder. This prints `asked for 49.0 dB, now at 37.0 dB` and `asked for 46.0 dB, now at 34.0 dB`.

```stet
import samba/preamp { Driver, Gain }
import samba/preamp/drums { Drummer }
import samba/preamp/simulator { Rack }

fn main() {
  var driver = Driver.new(channels: 2), rack = Rack.new(channels: 2)
  var tamborim = Drummer.new(:tamborim)
  driver.set_gain(0, Gain.from_db(49.0))
  driver.set_gain(1, Gain.from_db(46.0))
  driver.guard([0, 1], limit: Gain.from_db(18.0))

  for ms in 0..6000 {
    var block = tamborim.play()
    if ms >= 3000 {
      for edit sample in block { sample *= 4.0 }
    }

    var blocks = [block, block]
    rack.run(edit driver, edit blocks)
  }

  for channel in 0..2 {
    status = driver.status(channel, rack.now)
    Console.print("asked for {status.request}, now at {status.target}")
  }

  driver.release(0, :keep)  // The requests are now 37 and 34 dB, and nothing is sent.
}
```

- A block is *hot* if a sample reaches 0.9 of full scale. A channel's *spell* begins with a hot block, and ends after 4 s without one. Unguarded channels have spells too, so `status` finds the ones that are near clipping.
- The trim grows by 3 dB, or by what's left of the limit, when a member has a hot block at least 250 ms into its spell. That member has to have been settled at its present target for the whole block, and that target has to be above 0 dB. The others needn't be settled, and each changes in its own gaps.
- The trim never shrinks by itself. It's kept when you turn a member's knob, switch its power or set it up again.

## What's proved
The laws are in proved.stet and proofs/. Unless they say otherwise, they hold of `Driver`, through the calls that you make, for any number of channels and any requests, buttons, guards, sound and `Timing`.

They assume that `now` keeps true time, and that the hardware keeps to its `Timing`, never acts on a frame after `frame_done`, and keeps its settings. A board that restarts doesn't keep them. So nothing is promised for its channel until you call `set_up_again`, or for a frame that was on the bus before that call. You can make it at any moment, whatever state the board is in. The laws do assume that a board which has been sent nothing since its last set-up was last heard at the gain that it was set up with, which is untrue if it restarted in the middle of that set-up.

**Most of the laws say what's never sent, and not when something is.** It's only tested that a mute for the gain or the power ever starts, that a dead board is tried again, and that a button acts within milliseconds.

Whichever frames and answers are lost:
- No frame takes an audible channel above the larger of its old setting and its target when that frame left. NOTES.md says what "old" means when requests overlap.
- A channel that's set up again comes back no quieter than the lowest of its old setting and its targets since. "Old" there goes by what the board was sent. Neither it nor a new driver's channel comes back more than 13.5 dB below its lowest target. No law keeps a channel from being too quiet after any other mute.
- The relays and the power are only switched once the mute has faded out, and it isn't lifted until they and the fine stage have settled.
- A channel that's said to be settled is unmuted, with its button off, at exactly its target and the power last asked for. One that has just been set up again isn't said to be.
- A wiggle of up to 3 dB moves the relays once at most, if the channel isn't set up again meanwhile. It may begin while the channel is audible, or during a set-up, a button's mute or a power switch that the board has answered, unless a frame for the relays is unanswered. One that begins during a gain mute can move them twice.
- A request that's replaced straight away has no effect at all. If you call `listen` in between, it can change whether a guard takes a step.
- Once a channel has a frame ready, it waits for 14 frames at most for each channel in the driver, however busy or dead the others are. With 48 channels, that's 672 frames. This leaves out the frame that starts a mute for a gain or power change, and a channel whose own board is dead.
- Urgent frames go ahead of retries, audible changes and new mutes for the gain or the power. The steps of gain mutes go first, then buttons that went on, then buttons that went off, and then the steps of power switches. Only a few frames at a time count as urgent, and only for a board that answered its last one. It's only tested that a button's or a power switch's frames do count as urgent.

Of a button, whichever frames and answers are lost:
- While it's on, no unmute leaves for its channel, though one that's already on the bus may be heard. Until the board is muted, the only frame that can leave for it is a mute, which needs no gap.
- Once it has been on while the channel was muted, the channel comes back no louder than its highest target since the button went off, even if it's set up again. That leaves out a button that's on and off again before another frame can leave.
- It reads back as you last switched it, whatever else is done. Switching it changes no request or trim, and switching it to the way that it is changes nothing.

Of a guard, whichever frames and answers are lost:
- Until it's released, every member's target is its request less the same trim, down to 0 dB. That trim never shrinks or passes the limit, and only a member's sound makes it grow.
- The trim grows exactly when "Guarding against clipping" says that it does, going by the driver's own records of peaks, spells and times. It's only tested that those records are right.
- While a member's board answers no frame, because it's dead or its mute is waiting for a gap, that member's sound takes off 3 dB at most, unless you turn its knob or release it.
- A section is refused just when it's empty, repeats a channel or overlaps another, and then nothing changes. Guarding and keeping the gains change no target, and a release ends the guard of that section alone.

Only when one board answers every frame, and no other board answers any:
- A mute for a gain change lasts 26 ms at most, however the knob is turned, or 56 ms if you or a guard take a rise back during it. That's from the mute's frame to the end of the fade back in, with the default `Timing`, and proofs/mutes.stet has the sum for any other.
- That leaves out a mute in which the power is switched, the button is on or the channel is set up again. It assumes that a frame takes no longer than `Timing` says, and that you call `next_frame` that often, and right after `frame_done`.

Of one channel by itself, without the bus or the wait for a gap, once its target and power stop changing:
- With its button off, five answered frames settle it, after up to three to end a mute that was under way. How long it waits between them is only tested.
- With its button on, four leave it muted with nothing more to send, and one more settles it when the button goes off.

Of the choice of relays, apart from the driver that sends it:
- They stay where they are if the fine stage can reach the request. Otherwise they go to the highest step that leaves 3 dB to wiggle in, either way.

It's also proved that the methods of `Driver` in the table, apart from `new`, never allocate.

## What's only tested
- That mutes are brief when several boards are answering: 26 ms at most when 48 channels change at once, with up to 40 of them dead, 27 ms when 8 are swept together, and 49 ms when 11 are thrown about at random. Those figures leave out the fade back in. With it, a mute fits its 40 ms gap while 47 other channels' gains, power or buttons are changed in groups, or they're set up again. Lost frames make it longer.
- That a mute starts: in a gap that's long enough for the hardware, even on a crowded bus, or when its patience runs out, and 50 ms after the last at the soonest. So it's only tested that the whole driver reaches every request in the end, and that setting a channel up again sends nothing to the others, and takes under 400 ms unless it has to wait for a fade.
- That a power switch comes back no quieter than a set-up does, and that a wiggle which begins in its first milliseconds moves the relays once at most.
- That a gain mute which goes unanswered is called off within 20 ms on an idle bus, whether the drum is playing, resting or yet to start.
- That the hit after a break is spared, in steady phrases of up to 4 s, and that the mute still starts within 1.2 s.
- That a board which was dead is muted in a gap, and that any silence it's in is over within 50 ms of its answers getting through, unless the power is being switched. That's with one board on the bus, and NOTES.md has two cases that may still cost a hit.
- Finding hits and gaps, on synthetic drums only. It's a guess from the last few bars, so a hit that breaks the pattern, or that it failed to hear in those bars, can be cut. So can the second stroke of a drag, and a hit that follows a rise that was taken back. Soft strokes are tested on drums of 55 to 850 Hz that ring for 8 to 67 ms. Overtones that cancel each other and then swell can be taken for one.
- Which blocks are hot, when spells begin and end, that members which are hot at once take one step, and that `status` reports spells and dead boards rightly. Guards are compared with a plain model in every millisecond, with knobs, buttons, restarts and loose cables.
- That 48 guarded drums which get 12 dB louder are turned down within 3 s, with no hit cut. Clipping can hide a hit from the driver, so other drumming may lose one.
- How soon a button acts: within 5 ms on a bus that's idle or crowded with small changes and power switches, 55 ms when 48 are switched together, and 10 ms once the only dead board is back on an idle bus. On a busy one with many dead boards, that can take half a second.
- That a gain change which follows a button still waits for a gap.
- That dead boards share one turn, and that one catches up when it's plugged back in.
- That it makes no difference where the clock started.
- Rounding to half-decibels, that the driver sends the relays that were chosen, and that gain from the relays has less noise in the simulator.

The rules on loudness, clicks, the final gain and chatter are also tested on simulated audio, and the first three on hardware of other speeds. So is a button's silence, on the default hardware and slower buses.

## What's checked at run time
That a channel exists, and that `frame_done` has a frame to report.

bench/main.stet runs an hour of 64 channels through the driver, which takes about 5 s and 3 MB.

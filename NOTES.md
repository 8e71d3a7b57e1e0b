# Notes

## Open questions about the spec
- **Can a board restart, as when a stage box loses its mains?** We assume not. Its answers don't say so, and the driver goes on calling it settled, at whatever gain and power it came back with. Today the caller has to make a new driver, which mutes every channel for 300 ms. The alternative is a call that sets one channel up again, or doing that to any board that was dead, at the cost of a 300 ms mute after each loose cable.
- **Is a drag part of a steady pattern?** We say no, so two strokes less than 65 ms apart don't narrow the gaps. If the drum also plays sixteenths, a mute can then fall on the second stroke: it did for a third of all request times, with one drag in each bar. Counting drags would leave such a drum no gap at all.
- **What are "old" and "new" when requests overlap?** A frame that's on the bus can't be called back. We take "old" as the gain that the channel was set to when it was last audible, and "new" as the latest request when a frame leaves. So a request that's corrected while its channel is muted is never heard, and a channel doesn't come out of its mute louder than both.
- **Which comes first, the limit on gain or a brief mute?** The limit. If a rise is taken back while its channel is muted, undoing it can stretch the mute to about 50 ms, which is longer than the gap that was found for it, so it may cut a hit. A knob that jitters by half a decibel is enough, and with 48 of those, up to 2 mutes in 1,600 cut a hit. It could be held to about 35 ms if every rise came out of its mute up to 10 dB short, and took one more frame.
- **Does "in whole half-decibels" round a request?** We round to the nearest half-decibel, and a tie goes down.
- **How small is a small wiggle?** We say 3 dB from end to end.
- **What's the hardware?** The spec names none, so we chose relays of 8, 16 and 32 dB, a fine stage from -3 to +10.5 dB, and requests from 0 to 63.5 dB.
- **What if no gap comes in time?** A change waits for about one second at most, and then goes ahead, even if it cuts a hit. Otherwise nobody could turn down a howl. A steady pattern can run into this too: if it has a rest of just over a second, or if the bus is too slow, as when 48 channels change at once and a frame takes 3 ms. More `patience` gives those time to find a gap.

## Rules that must always hold
1. While I can hear a channel, it's never louder than the larger of its old and new settings.
2. A channel ends up at exactly the gain that I last asked for, with the power that I last asked for, and unmuted.
3. Wiggling a knob around a relay boundary moves the relays at most once.
4. I never hear a relay bounce or the microphone power thump.
5. A mute for a gain change is brief, and falls between the hits of a steady pattern.
6. A request that I've replaced isn't sent, and no busy or dead channel keeps the others off the bus.

## Other rules
- While a relay change waits for its gap, the fine stage goes as far toward the new gain as it can, at once.
- A mute whose gap has come goes ahead of other channels' small changes, and the channel that has waited longest goes first. The steps of a gain mute go ahead of those of a power switch.
- A channel may come out of its mute at a gain between the old and the new, and the fine stage then finishes the change.
- Once the relays have moved, a mute doesn't follow the knob any further, and the rest of a sweep waits for another mute. If a rise is taken back meanwhile, the channel goes back toward its old gain, and may come out up to about 10 dB below both until its next step. A power switch's mute follows the knob until its last 24 ms.
- A channel is heard for at least 50 ms between two mutes, however little patience the driver has, unless the answer to its unmute is lost.
- Relays stay where they are while the fine stage can reach the request. So the first one closes at 11 dB on the way up and opens at 4.5 dB on the way down, and each step after it is 8 dB higher.
- A power switch starts in a gap, but its mute is longer than most gaps, so it does cut hits.
- A new driver mutes every channel at once, for as long as a power switch takes, since it doesn't know their state.
- The next hit is taken to come no sooner than the shortest interval of the last 4 to 8 s. Strokes less than 65 ms apart are a roll, and there's no gap until 200 ms after it.
- A channel with no hit in the last second, such as a held note or a howl, is changed without waiting, unless its mute would come within 50 ms of where one of its last four such silences ended. So a slow beat isn't cut either. Sound below -60 dB of full scale counts as silence.
- A hit may go unheard if the sound is clipping, or if it comes within about 30 ms of a cut in gain.
- A board that misses three frames in a row is taken to be dead. It's tried again for ever, and its channel isn't settled until it answers. All the dead boards share one turn on the bus, and one that comes back may be muted without waiting for a gap.

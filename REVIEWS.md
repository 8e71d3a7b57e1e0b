# Reviews

## 2027-01-07, at f6528cc
I called the package from a program of my own, with the simulator and the default timing and patience. Times are the rack's, and each call is made just before that millisecond's `rack.run`. The roll is 2 ms at 0.003 of full scale in every 50 ms, and 0.0001 in between.

### Bugs
**1. Turning a channel down while it's being set up again brings it back about 40 dB too quiet, for up to a second.**
- Input: one channel is settled at 50 dB, and plays the roll. Call `set_up_again` at 2000 ms. Ask for 49 dB at 2285 ms, and for 44 dB at 2290 ms.
- Right answer: it comes back between 44 and 50 dB, and ends at 44 dB. README.md says that it's set up at its target, and NOTES.md that a channel comes out of its mute between the old gain and the new. The exception there is a rise that's taken back, which allows about 10 dB below both, and this knob never rose.
- What it did: it sent `relays(0)` at 2290 ms, and was heard at **1 dB** at 2307 ms. It stayed at **10.5 dB** until a second mute, and reached 44 dB at 3329 ms. With a surdo in place of the roll, it reached 44 dB at 2645 ms.
- A plain fade does it too. With a caixa, fading from 50 to 30 dB by 0.5 dB every 10 ms dropped it below 20 dB for 40 of the 300 start times within the set-up. With a power switch in place of the set-up, none did.

**2. A wiggle of 1 dB near the end of a power switch moves the relays twice.**
- Input: one channel is settled at 28 dB, with `Drummer.new(:caixa)`. At 2000 ms, switch the power on and ask for 48 dB. Ask for 45 dB at 2150 ms, and leave the knob there. Then ask for 45.5 dB at 2321 ms (or any time up to 2328 ms), and for 44.5 dB 5 ms later.
- Right answer: the wiggle moves the relays once at most, from 48 to 40 dB. SPEC.md says that small wiggles never make a relay chatter, and rule 3 has no exception for a muted channel. The same wiggle at each other time from 2250 to 2599 ms does move them once.
- What it did: it sent `relays(4)` at 2326 ms, unmuted, muted again at 2469 ms, and sent `relays(5)` at 2472 ms. NOTES.md's line on a rise that's taken back describes this, but doesn't say that it overrules rule 3.
- It also happens when a channel at 48 dB is set up again, is turned to 45 dB after 150 ms, and is then wiggled between 44.5 and 45.5 dB, a step every 5 ms. That moved the relays more than once for 13 of 200 start times.

### For the owner to decide
README.md or NOTES.md names each of these. I tried them, and they could hurt a show.
- **A board that's plugged back in can play for half a second with its button on,** since dead boards share one turn and their buttons have no priority. With 24 of 48 boards dead, all with their buttons on, and the other 24 knobs wiggling, one that came back took up to 529 ms to go silent. With 8 dead and 40 knobs fading it took 347 ms, and with one dead, 119 ms. On an idle bus it took 4 ms with one dead, and 43 ms with 40. Should a dead board's button go first?
- **A button can bring back a gain that was turned down while it was on.** A channel is at 50 dB in the roll, and its board obeys frames but its answers are lost from 2 to 4 s. The button goes on at 2 s, the knob to 10 dB at 3 s, and the button off at 4 s. After 2 s of silence it was heard at 50 dB, and then at 45 dB for a second. Should it stay silent until the cut is made?
- **A howl can't be turned right down in the second after its button goes off.** A steady tone at 50 dB was turned to 10 dB 50 ms after the button went off, and stayed at 45 dB for 950 ms. The button itself still silences it at once.
- **A jittering knob switches a guard off.** A channel at 50 dB was clipping for 10 s, while its request flickered by 0.5 dB every 10 or 15 ms, and the guard took nothing off. With a still knob, or a flicker every 20 ms, it took off 12 dB.
- **A restart isn't noticed, even when a button is then switched off.** A board at 40 dB with the power on restarted under its button. It came back at 0 dB with the power off, and was called settled.
- **Drags get cut.** With strokes at 0, 50, 150, 250 and 350 ms in every 500, 28 of 100 relay changes cut one. Without the stroke at 50 ms, none did.

### Tried, with nothing wrong
- README.md's three examples print what it says.
- 2,500 random shows on three channels, with buttons, knobs, power, guards, restarts, loose cables and lost frames. There was no click and no sound from a channel that its button had silenced, and every channel ended as asked.
- 6,000 relay changes soon after a button went off, on all four drums at 100 to 159 bpm, about half of them with a change under the button. None cut a hit. Nor did 400 rises on a caixa that were taken back during their mutes.
- 40,000 presses of a button around its channel's own mute, on a crowded bus of 48 or 64 channels. Each channel was muted by the next frame at the latest. While all 48 channels changed their relays, a button took up to 14 ms to silence its channel, and 28 ms to bring it back.
- Blocks of 1 to 21 ms, passed to `listen` up to 10 ms late. None of 24,000 changes cut a hit.
- `Gain.from_db` at both ends, in a tie, and with infinity and NaN, and a driver with no channels.

# Reviews
Both reviews' bugs have since been fixed, apart from the mute that starts late when a whole band is changed. So have the button whose mute went unanswered, and the change between songs. The owner accepts the other points as limits.

## 2027-01-07, at f6528cc
I called the package from a program of my own, with the simulator and the default timing and patience. Times are the rack's, and each call is made just before that millisecond's `rack.run`. The roll is 2 ms at 0.003 of full scale in every 50 ms, and 0.0001 in between.

### Bugs
**1. Turning a channel down while it's being set up again brings it back about 40 dB too quiet, for up to a second.**
- Input: one channel is settled at 50 dB, and plays the roll. Call `set_up_again` at 2000 ms. Ask for 49 dB at 2285 ms, and for 44 dB at 2290 ms.
- Right answer: it comes back between 44 and 50 dB, and ends at 44 dB. README.md says that it's set up at its target, and NOTES.md that a channel comes out of its mute between the old gain and the new. The exception there is a rise that's taken back, which allows about 10 dB below both, and this knob never rose.
- What it did: it sent `relays(0)` at 2290 ms, and was heard at **1 dB** at 2307 ms. It stayed at **10.5 dB** until a second mute, and reached 44 dB at 3329 ms. With a surdo in place of the roll, it reached 44 dB at 2645 ms.
- A plain fade does it too. With a caixa, fading from 50 to 30 dB by 0.5 dB every 10 ms dropped it below 20 dB for 40 of the 300 start times within the set-up. With a power switch in place of the set-up, none did.

**2. A wiggle of 1 dB near the end of a power switch moves the relays twice.**
- Input: one channel is settled at 28 dB, with `Drummer.new(:caixa)`. At 2000 ms, switch the power on and ask for 48 dB. Ask for 45 dB at 2150 ms, and leave the knob there. Then ask for 45.5 dB at 2321 ms (or any time up to 2328 ms), and for 44.5 dB 5 ms later.
- Right answer: the wiggle moves the relays once at most, from 48 to 40 dB. SPEC.md says that small wiggles never make a relay chatter, and rule 3 has no exception for a muted channel. The same wiggle at each other time from 2250 to 2599 ms does move them once.
- What it did: it sent `relays(4)` at 2326 ms, unmuted, muted again at 2469 ms, and sent `relays(5)` at 2472 ms. NOTES.md's line on a rise that's taken back describes this, but doesn't say that it overrules rule 3.
- It also happens when a channel at 48 dB is set up again, is turned to 45 dB after 150 ms, and is then wiggled between 44.5 and 45.5 dB, a step every 5 ms. That moved the relays more than once for 13 of 200 start times.

### For the owner to decide
README.md or NOTES.md names each of these. I tried them, and they could hurt a show.
- **A board that's plugged back in can play for half a second with its button on,** since dead boards share one turn and their buttons have no priority. With 24 of 48 boards dead, all with their buttons on, and the other 24 knobs wiggling, one that came back took up to 529 ms to go silent. With 8 dead and 40 knobs fading it took 347 ms, and with one dead, 119 ms. On an idle bus it took 4 ms with one dead, and 43 ms with 40. Should a dead board's button go first?
- **A button can bring back a gain that was turned down while it was on.** A channel is at 50 dB in the roll, and its board obeys frames but its answers are lost from 2 to 4 s. The button goes on at 2 s, the knob to 10 dB at 3 s, and the button off at 4 s. After 2 s of silence it was heard at 50 dB, and then at 45 dB for a second. Should it stay silent until the cut is made?
- **A howl can't be turned right down in the second after its button goes off.** A steady tone at 50 dB was turned to 10 dB 50 ms after the button went off, and stayed at 45 dB for 950 ms. The button itself still silences it at once.
- **A jittering knob switches a guard off.** A channel at 50 dB was clipping for 10 s, while its request flickered by 0.5 dB every 10 or 15 ms, and the guard took nothing off. With a still knob, or a flicker every 20 ms, it took off 12 dB.
- **A restart isn't noticed, even when a button is then switched off.** A board at 40 dB with the power on restarted under its button. It came back at 0 dB with the power off, and was called settled.
- **Drags get cut.** With strokes at 0, 50, 150, 250 and 350 ms in every 500, 28 of 100 relay changes cut one. Without the stroke at 50 ms, none did.

### Tried, with nothing wrong
- README.md's three examples print what it says.
- 2,500 random shows on three channels, with buttons, knobs, power, guards, restarts, loose cables and lost frames. There was no click and no sound from a channel that its button had silenced, and every channel ended as asked.
- 6,000 relay changes soon after a button went off, on all four drums at 100 to 159 bpm, about half of them with a change under the button. None cut a hit. Nor did 400 rises on a caixa that were taken back during their mutes.
- 40,000 presses of a button around its channel's own mute, on a crowded bus of 48 or 64 channels. Each channel was muted by the next frame at the latest. While all 48 channels changed their relays, a button took up to 14 ms to silence its channel, and 28 ms to bring it back.
- Blocks of 1 to 21 ms, passed to `listen` up to 10 ms late. None of 24,000 changes cut a hit.
- `Gain.from_db` at both ends, in a tie, and with infinity and NaN, and a driver with no channels.

## 2027-01-07, a second look, at 412d4c3
I called the package as the review above did, and with the same roll. Its two bugs aren't repeated here. A hit is cut if a mute or its fades meet its first 20 ms. The phrase is eight of the roll's strokes, 100 ms apart, and begins again every 1780 ms.

### Bugs
**1. A soft stroke between two accents is cut by most relay changes.**
- Input: one channel is settled at 28 dB. Its drum is struck every 100 ms from time 0, an accent and a soft stroke in turn. Each is a 220 Hz sine that dies away with the caixa's time constant of 22 ms, from 0.003 of full scale for an accent and 0.0006 for a soft stroke, which is 14 dB less. Ask for 46 dB at 10,000 ms.
- Right answer: the mute falls between two strokes, by rule 5, as it does when the soft ones are 12 dB down. The pattern is steady, and a soft stroke comes out at -36 dB of full scale, 25 dB above what's left of the accent. README.md warns that a hit may go unheard, but none of the causes in NOTES.md applies: there's no silence, clipping, drag or cut in gain.
- What it did: the sound was down from 10,082 to 10,103 ms, over the stroke at 10,100 ms. It cut a stroke for **153 of the 200** times at which I could ask. With strokes 90 ms apart, 12 dB down is enough, and it cut 143 of 180. No accent was cut, and nor was anything in patterns where two soft strokes come together, like the simulator's caixa.

**2. A button can come back 30 dB above a knob that was turned down while it was on, with no frame lost.**
- Input: one channel is settled at 50 dB, and plays the roll. Ask for 40 dB at 2000 ms. Switch the button on at 3010 ms, or any time from 3005 to 3021 ms, which is during that change's mute. At 9000 ms, ask for 10 dB and then switch the button off, as a scene would.
- Right answer: it comes back at 10 dB, as it does if the button went on at 3004 or 3022 ms. The ticket and README.md say that a change which is made under the button doesn't wait for a gap. NOTES.md says that it "usually" goes first, but nobody could tell that it depends on a moment 6 s earlier.
- What it did: it sent `unmute` at 9000 ms, and was heard at **40 dB, and then at 37 dB for a second**, until another mute at 10,001 ms.

**3. A mute can start later than the promised 1.2 s when a whole band is changed.** This one is slight.
- Input: 48 channels are settled at 28 dB, and all play the phrase. Ask for 46 dB on each at 9580 ms.
- Right answer: each mute starts by 10,780 ms. NOTES.md gives the 1.2 s with no exception for a busy bus.
- What it did: the last one started at 10,852 ms, after 1272 ms. With 64 channels in the roll it was 1247 ms. With 24 channels or fewer, I never saw it pass 1.2 s.

### For the owner to decide
README.md or NOTES.md allows each of these, or promises nothing about it.
- **A scene that's recalled in the band's break cuts hits after it.** Twelve channels at 28 dB played the phrase, and were asked for 46 dB at 9750 ms. Nine fitted into the first gap. The other three ran out of patience and were muted over the hit at 10,780 ms, though another gap came 50 ms later. With 48 channels, 28 of 89 times of asking cut a hit, on up to 16 channels. With eight or fewer, none did, and the first hit after the break was always spared. Should a change wait a little longer when the gaps are back?
- **A change that's made between songs can silence a drum for as long as its board's answers are lost.** A drum stopped at 5 s and began again at 11 s. Its board obeyed frames, but its answers were lost from 10 to 30 s. Going from 28 to 46 dB at 10 s kept it silent for all 20 s. A drum or a tone that played throughout lost only 20 ms. Should that mute be called off too?
- **One lost frame lets buttons hold up a gain mute.** A channel's `relays` frame was lost just as the other 47 buttons went on. Its mute took 70 ms in place of 22, and cut a hit in a beat of 100 ms. Should the retry go ahead of the buttons?
- **Sound that reaches `listen` late costs hits, and README.md gives no limit.** With the right times on its blocks, 30 ms late did no harm. Of 492 relay changes on the four drums, 2 cut a hit at 40 ms, and 128 at 60 ms.
- **So does spill from distant drums.** With the band 20 dB down and 40 ms late in a drum's microphone, 5 of 400 changes cut a hit. At 15 ms late, none did.

### Tried, with nothing wrong
- With no button touched, it sends just what it did before the button was added, at d311d01. I compared 1.4 million frames, in 400 random shows with guards, restarts, loose cables and lost frames.
- 3,000 random shows on random hardware, with delays that are zero or aren't whole milliseconds. There was no click and no sound from a channel that its button had silenced, and every channel ended as asked.
- No hit was cut on any of the four drums by 6,400 fades at eight speeds, or by 7,600 relay changes: on seven other kinds of hardware, at 60 to 200 bpm, and between 0 and 15 dB.
- Sound that's passed to `listen` in batches of up to 43 ms cut no hit. Nor did 1,300 changes on 48 drums with 5% of the frames or their answers lost, though a mute then took up to 57 ms.
- Empty blocks, samples that are NaN or infinite, and endless patience.

# Notes

## Rules that must always hold
1. I never hear a relay bounce, the microphone power thump, or more gain than the larger of a channel's old and new settings. That includes setting it up again.
2. A channel ends up at exactly its target, with the power that I last asked for, and unmuted if its button is off. Once I've had it set up again, that's so whatever state its board was in.
3. Wiggling a knob around a relay boundary moves the relays at most once, also during a power switch or a set-up.
4. A mute for a gain change is brief, and falls between the hits of a steady pattern, also after a break or a loose cable.
5. A request that I've replaced isn't sent, except that a long mute which has stopped following the knob may repeat an unanswered relay frame.
6. No busy or dead channel keeps the others off the bus.
7. A guard never raises a gain, nor takes off more than its limit. Every member of a section ends up with the same amount taken off, unless it has reached 0 dB.
8. Each step of a guard answers hot sound that a member made at its present target. A long wait for a gap, or a dead board, never runs the gain down.
9. Once its button has silenced a channel, nothing but switching that button off lets it be heard. It then comes back no louder than its target at that moment, unless I've turned it up since. A button never changes my request or a trim.

A channel's target is my request, less its section's trim if it's guarded, and never below 0 dB. Where a rule speaks of a request, a setting or the knob, it means the target, so a guard's changes keep these rules too. A long mute is that of a power switch, a set-up or a button.

## Other rules
- The hardware has relays of 8, 16 and 32 dB and a fine stage from -3 to +10.5 dB. Requests go from 0 to 63.5 dB, and are rounded to the nearest half-decibel, and down in a tie.
- A small wiggle is 3 dB from end to end. A move of the relays that was already under way when it began isn't the wiggle's.
- When requests overlap, "old" is the gain that the channel was set to when it was last audible, and "new" is the latest request when a frame leaves. So a channel doesn't come out of its mute louder than both, and a rise that's taken back while it's muted is never heard. A cut that's taken back may be, until the next mute.
- The limit on gain comes before a brief mute. Undoing a rise that was taken back can stretch a mute to about 50 ms, which is longer than its gap.
- A drag, which is two strokes less than 65 ms apart, isn't part of a steady pattern, and doesn't narrow the gaps.
- Drags, clipping, a jittering knob and an overloaded bus may cost a hit.
- If no gap comes, a change goes ahead when the caller's patience runs out, even if it cuts a hit. Otherwise nobody could turn down a howl. In a roll it goes ahead at once. At other times it first waits out a hit that has just come, or that's expected to end a break. That takes 180 ms at most, and never longer than the patience itself, so by default the mute starts within 1.2 s of the request, or of its board's return. On a crowded bus it can be later, since it has to wait for the bus too.
- While a relay change waits for its gap, the fine stage goes as far toward the new gain as it can, at once.
- A mute whose gap has come goes ahead of other channels' small changes, and the channel that has waited longest goes first. Ahead of those go the steps of a gain mute, then buttons that were switched on, then buttons that were switched off, and then the steps of a power switch. So a button waits for the gain mutes that are under way, since rule 4 comes first.
- A channel may come out of its mute at a gain between the old and the new, and the fine stage then finishes the change.
- That goes for a channel that's set up again too, whose old setting is still the one at which I last heard it. A new driver has none, so it comes out no louder than its target, and up to 14 dB below the lowest that it has had. Until I ask for a gain, its target is 0 dB.
- If a board has been sent anything since its last set-up, the next one brings it back no louder than its target. A fade of 29 dB a second then keeps it silent until the fade ends, and one of 25 doesn't. Otherwise its old setting is trusted, which is wrong if it restarted in the middle of that last set-up.
- Once the relays have moved, a gain mute doesn't follow the knob any further, and the rest of a sweep waits for another mute. If a rise is taken back meanwhile, the channel goes back toward its old gain, and may come out up to about 10 dB below both until its next step.
- A power switch or a set-up follows the knob until its last 24 ms. If the channel would come out too loud after that, the relays follow the knob down rather than go back to the old gain, since rule 3 comes first.
- A channel is heard for at least 50 ms between two mutes, however little patience the driver has, unless the answer to its unmute is lost, I switch its button on, or its board was dead and its drum has been resting for 4 s.
- Relays stay where they are while the fine stage can reach the request. So the first one closes at 11 dB on the way up and opens at 4.5 dB on the way down, and each step after it is 8 dB higher.
- A power switch starts in a gap, but its mute is longer than most gaps, so it does cut hits.
- A new driver mutes every channel at once, for as long as a power switch takes, since it doesn't know their state.
- The driver never notices that a board has restarted. When I have a channel set up again, it keeps its requests and is set up as by a new driver, which chooses its relays afresh, without waiting for a gap, and it isn't settled until that's done. That's safe at any moment. Other channels get no mute from it, and their gain mutes still fit their gaps.
- The next hit is taken to come no sooner than the shortest interval of the last 4 to 8 s. Strokes less than 65 ms apart are a roll, and there's no gap until 200 ms after it.
- A channel with no hit in the last second, such as a held note or a howl, is changed without waiting, unless its mute would come within 50 ms of where one of its last four such silences ended. So a slow beat isn't cut either. Sound below -60 dB of full scale counts as silence.
- After a mute that may have hidden a hit, as a button's always may, after a channel is set up again, or when a dead board that was drumming comes back to a step of its fine stage, there's no gap until a hit has been heard, or a whole second of silence, or as long as a recent break of up to 4 s. If the patience runs out first, the mute may fall on that hit.
- In a steady pattern, a stroke is spared if it's above silence and at least 18 dB louder than what's left of the one before. A fainter one may be missed.
- A hit may go unheard if the sound is clipping, or if it comes within about 30 ms of a cut in gain while it's soft or the last one is still ringing. So may a soft stroke on a low drum that begins within 2 ms of a rise. That costs a hit only if a break of about a second follows.
- A board that misses three frames in a row is taken to be dead. It's tried again for ever, and its channel isn't settled until it answers. All the dead boards share one turn on the bus.
- A change on a dead board waits for a gap once the board is back, and its patience counts from then. A mute that went unanswered is called off by an unmute, so the board isn't kept silent meanwhile. That's whether or not its drum has been playing. If it has made no sound and had no hit for 4 s, it's muted again as soon as it's back.
- A mute doesn't start while a step of the fine stage is unanswered, since it couldn't be called off. A board that answers its mute and then dies stays silent until it's back.
- If a board dies just as it's unmuted after a rise, and I take that rise back, it can't be unmuted, since it might be too loud. It's muted in a gap while it's making a sound, and otherwise as soon as it's back. So a drum that's silent between its hits may lose one, since rule 1 comes first.
- A guard's limit is in whole half-decibels, like a request. With a limit of 0 dB, it never takes anything off.
- A block lasts from the end of that channel's previous block until its own last sample. Spells are timed by the ends of their blocks, so one block is never enough for a step, however long it is.
- A sample that isn't a number counts as full scale, so it's hot.
- A spell goes on through guarding, releasing, a mute and setting up again. So a channel that's guarded in the middle of one may be trimmed on its next hot block.
- The driver isn't told when in a block I turned the knob. So if I turn it to the gain that the board has had all through that block, the channel counts as settled for the whole of it. A step of the guard never has that effect.
- A member that isn't settled causes no step, however hot it is. So the guard doesn't hear a member while I keep turning its knob.
- A button goes ahead of the others for six frames at most between two of its channel's turns, since rule 6 comes first. Changes that are made while it's on take their turns.
- A button that's switched and switched back before the next frame leaves has no effect. An unmute that's already on the bus when I switch a button on is heard, until the mute that follows it.
- When I switch a button off, its mute ends as a gain mute or a power switch does. So a change that has yet to reach the board goes first, and the sound comes back once that has settled. The exception is a rise that the fine stage can make, which may follow the unmute. But if I turn the knob down just then, the relays follow it rather than go back to the old gain, since rule 3 comes first.
- If I switch a button off before its board has answered the mute, the mute is called off by an unmute, and a rise or a power switch waits for a gap. A cut has to reach the board first, since rule 9 comes before rule 4.

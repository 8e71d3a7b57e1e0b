# Notes

## Rules that must always hold
1. I never hear a relay bounce, the microphone power thump, or more gain than the larger of a channel's old and new settings. That includes setting it up again.
2. A channel ends up at exactly its target, with the power that I last asked for, and unmuted if its button is off. Once I've had it set up again, that's so whatever state its board was in.
3. Wiggling a knob around a relay boundary moves the relays at most once, also during a power switch or a set-up.
4. A mute for a gain change is brief, and falls between the hits of a steady pattern, also after a break or a loose cable.
5. A request that I've replaced isn't sent, except that a long mute which has stopped following the knob may repeat an unanswered relay frame.
6. No busy or dead channel keeps the others off the bus.
7. A guard never raises a gain, nor takes off more than its limit. Every member of a section ends up with the same amount taken off, unless it has reached 0 dB.
8. Each step of a guard answers hot sound that a member made at its present target. A long wait for a gap, or a dead board, never runs the gain down.
9. Once its button has silenced a channel, nothing but switching that button off lets it be heard. It then comes back no louder than its target at that moment, unless I've turned it up since. A button never changes my request or a trim.

Where a rule speaks of a request, a setting or the knob, it means the target, so a guard's changes keep these rules too. A long mute is that of a power switch, a set-up or a button.

## Other rules
### Gains
- A request is rounded down in a tie. Until I ask for a gain, it's 0 dB.
- The first relay closes at 11 dB on the way up and opens at 4.5 dB on the way down, and each step after it is 8 dB higher. A move of the relays that was already under way when a wiggle began isn't the wiggle's.
- While a relay change waits for its gap, the fine stage goes as far toward the new gain as it can, at once.
- A channel may come out of any mute at a gain between the old and the new, and the fine stage then finishes the change. A rise that's taken back while it's muted is never heard. A cut that's taken back may be, until the next mute.
- Once the relays have moved, a gain mute doesn't follow the knob any further, and the rest of a sweep waits for another mute. If a rise is taken back meanwhile, the channel goes back toward its old gain, and may come out up to about 10 dB below both until its next step. That can make the mute longer than its gap, since rule 1 comes before rule 4.
- A power switch or a set-up follows the knob until its last 24 ms, and a button's mute until the button goes off. If the channel would come out too loud after that, the relays follow the knob down rather than go back to the old gain, since rule 3 comes first.
- A new driver mutes every channel at once, for as long as a power switch takes. It has no old settings, so a channel comes out no louder than its target, and up to 14 dB below the lowest that it has had.
- A channel that's set up again keeps its requests, has its relays chosen afresh, and isn't settled until that's done. Other channels get no mute from it.

### Gaps
- The next hit is taken to come no sooner than the shortest interval of the last 4 to 8 s. Strokes less than 65 ms apart are a roll, and there's no gap until 200 ms after it. Two such strokes are a drag, which isn't part of a steady pattern, and doesn't narrow the gaps.
- A channel with no hit in the last second, such as a held note or a howl, is changed without waiting, unless its mute would come within 50 ms of where one of its last four such silences ended. So a slow beat isn't cut either.
- After a mute that may have hidden a hit, as a button's always may, after a channel is set up again, or when a dead board that was drumming comes back to a step of its fine stage, there's no gap until a hit has been heard, or a whole second of silence, or as long as a recent break of up to 4 s.
- When the patience runs out in a roll, the change goes ahead at once. At other times it first waits out a hit that has just come, or that's expected to end a break. That takes 180 ms at most, and never longer than the patience itself.
- A power switch starts in a gap, though its mute is longer than most.
- A channel is heard for at least 50 ms between two mutes, however little patience the driver has, unless the answer to its unmute is lost, I switch its button on, or its board was dead and its drum has been resting for 4 s.
- A hit may go unheard if it comes within about 30 ms of a cut in gain while it's soft or the last one is still ringing. That costs a hit only if a break of about a second follows. A jittering knob, a rise that's taken back or an overloaded bus may cost one too, and overtones that cancel each other and then swell can be taken for a stroke.

### The bus and loose cables
- The steps of a gain mute go first, then buttons that were switched on, then buttons that were switched off, and then the steps of a power switch. So a button waits for the gain mutes that are under way, since rule 4 comes first. Next goes a mute whose gap has come, starting with the channel that has waited longest, and then the small changes.
- A button goes ahead of the others for six frames at most between two of its channel's turns, since rule 6 comes first. Changes that are made while it's on take their turns.
- All the dead boards share one turn on the bus. A change on one waits for a gap once the board is back, and its patience counts from then. If it has made no sound and had no hit for 4 s, it's muted as soon as it's back.
- A mute that went unanswered is called off by an unmute, so the board isn't kept silent. A mute doesn't start while a step of the fine stage is unanswered, since it couldn't be called off. A board that answers its mute and then dies stays silent until it's back.
- If a board dies just as it's unmuted after a rise, and I take that rise back, it can't be unmuted, since it might be too loud. It's muted in a gap while it's making a sound, and otherwise as soon as it's back. So a drum that's silent between its hits may lose one, since rule 1 comes first.

### Guards
- A guard's limit is in whole half-decibels, like a request. With a limit of 0 dB, it never takes anything off.
- A block lasts from the end of that channel's previous block until its own last sample. Spells are timed by the ends of their blocks, so one block is never enough for a step, however long it is.
- A sample that isn't a number counts as full scale, so it's hot.
- Unguarded channels have spells too, and a spell goes on through guarding, releasing, a mute and setting up again. So a channel that's guarded in the middle of one may be trimmed on its next hot block.
- The guard doesn't hear a member while I keep turning its knob, since it isn't settled. The other members needn't be settled for a step, and each changes in its own gaps.
- The driver isn't told when in a block I turned the knob. So if I turn it to the gain that the board has had all through that block, the channel counts as settled for the whole of it. A step of the guard never has that effect.

### Buttons
- A button that's switched and switched back before the next frame leaves has no effect. An unmute that's already on the bus when I switch a button on is heard, until the mute that follows it.
- When I switch a button off, a change that has yet to reach the board goes first, and the sound comes back once that has settled. For the power, that takes about 300 ms. The exception is a rise that the fine stage can make, which may follow the unmute.
- If I switch a button off before its board has answered the mute, the mute is called off by an unmute, and a rise or a power switch waits for a gap. A cut has to reach the board first, since rule 9 comes before rule 4. So that board may stay silent until it answers, or lose a hit once it's back.

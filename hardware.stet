// What a preamplifier can be told to do, and how long it takes.
//
//     microphone (power) -> relay stage -> fine stage -> mute -> output
import ./gain { Fine, Relays }

pub type Command = mute | unmute | relays(Relays) | fine(Fine) | power(Bool)

pub type Delay = Duration where it >= 0s

// The longest that each part may take, from its data sheet. A figure that's too long only makes
// mutes longer, but one that's too short lets a thump through.
pub data Timing {
  // The mute fades the output out or in.
  fade: Delay = 2ms,
  // A relay's contacts may be open or closed until they stop bouncing.
  bounce: Delay = 10ms,
  // The fine stage switches when the signal next crosses zero, or after this long if it doesn't.
  zero_crossing: Delay = 16ms,
  // The input thumps after microphone power is switched.
  power: Delay = 300ms,
  // The bus carries one frame.
  frame: Delay = 1ms,
}

// How long a relay change interrupts the sound, on a bus that's otherwise idle. It takes frames to
// mute, move the relays, set the fine stage and unmute.
pub fn Timing.relay_mute(self) -> Duration { @frame * 4 + @fade * 2 + max(@bounce, @zero_crossing) }

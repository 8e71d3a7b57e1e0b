// A driver that changes the gain of microphone preamplifiers without a thump.
//
// It does no input or output, and never waits. Its caller passes in the time, which is a Duration
// since any fixed moment, and carries each frame to the bus.

pub module

import ./channel { Channel }
import ./gain
import ./hardware

pub type Gain = gain.Gain
pub type GainOutOfRange = gain.GainOutOfRange
pub type HalfDb = gain.HalfDb
pub type Relays = gain.Relays
pub type Fine = gain.Fine
pub type Command = hardware.Command
pub type Timing = hardware.Timing
pub type Delay = hardware.Delay

pub data Frame { channel: Size, command: Command }

// After its mute, a channel gets this many frames ahead of the others. That's enough for the power,
// the relays, the fine stage, the unmute and two retries. Without a limit, a board that had stopped
// answering would take the whole bus.
const priority_frames = 6

// A channel, and what the bus's scheduler knows about it.
type Strip { channel: Channel = Channel.new(), priority_left: Size = 0 }

pub type Driver {
  timing: Timing,
  strips: List<Strip>,
  on_the_bus: Frame? = none,
  // The channels take turns, starting with this one.
  next_turn: Size = 0,
}

// Makes a driver for channels that are numbered from 0. It assumes nothing about their state, so it
// begins by muting each one and setting it up, at 0 dB with the power off unless asked otherwise.
pub fn Driver.new(channels: Size, timing: Timing = Timing {}) -> Driver {
  Driver { timing, strips: List.filled(channels, Strip {}) }
}

pub fn Driver.channels(self) -> Size { @strips.size }

// Asks for a gain, in place of any that was asked for earlier.
pub fn Driver.set_gain(edit self, channel: Size, wanted: Gain) {
  require channel < @channels()

  @strips[channel].channel.wanted = wanted.half_db
}

// Asks for the microphone's power to be on or off, in place of any earlier request.
pub fn Driver.set_power(edit self, channel: Size, is_on: Bool) {
  require channel < @channels()

  @strips[channel].channel.wants_power = is_on
}

// Whether a channel is unmuted, at the gain and the power that were last asked for.
pub fn Driver.is_settled(self, channel: Size, now: Duration) -> Bool {
  require channel < @channels()

  @strips[channel].channel.is_settled(now)
}

// Returns the frame to put on the bus now. Returns none if there's nothing to send yet, or if the
// previous frame hasn't been reported to `frame_done`. Call it at least once in each frame's time.
pub fn Driver.next_frame(edit self, now: Duration) -> Frame? {
  if @is_bus_busy() { return none }
  @on_the_bus = @start_with_priority(now) else @start_in_turn(now)
  @on_the_bus
}

pub fn Driver.is_bus_busy(self) -> Bool { @on_the_bus is not none }

// Reports that the frame has left the bus. If the preamplifier didn't acknowledge it, it may or may
// not have acted on it, but it mustn't act on it after this call.
pub fn Driver.frame_done(edit self, now: Duration, is_acknowledged: Bool) {
  require @is_bus_busy()

  frame = @on_the_bus.take() else panic("the bus is busy")
  if is_acknowledged {
    @strips[frame.channel].channel.confirm(frame.command, now, @timing)
  }
}

// Finishing a mute comes before starting anything else, so a crowded bus doesn't lengthen it.
fn Driver.start_with_priority(edit self, now: Duration) -> Frame? {
  for index, edit strip in @strips {
    if strip.priority_left == 0 or strip.channel.is_muted == false { continue }
    command = strip.channel.start(now, false, @timing) else continue
    strip.priority_left -= 1
    return Frame { channel: index, command }
  }

  none
}

fn Driver.start_in_turn(edit self, now: Duration) -> Frame? {
  var index = @next_turn
  for _ in 0..@strips.size {
    if index >= @strips.size { index = 0 }
    edit strip = @strips[index]
    if strip.channel.start(now, true, @timing) is some(command) {
      if command is :mute { strip.priority_left = priority_frames }
      @next_turn = index + 1
      return Frame { channel: index, command }
    }

    index += 1
  }

  none
}

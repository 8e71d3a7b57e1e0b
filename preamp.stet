// A driver that changes the gain of microphone preamplifiers without a thump.
//
// It does no input or output, and never waits. Its caller passes in the time, which is a Duration
// since any fixed moment, and carries each frame to the bus.

pub module

must only panic explicitly

part turns, proofs/scheduler, proofs/sections

import ./channel { Channel }
import ./gain
import ./guard { Guard }
import ./hardware
import ./link { Link }
import ./listener { Listener }
import ./rhythm { peak }
import ./schedule { Schedule, priority_frames }
import ./spell { is_hot }
import ./trimmer { Trimmer }

pub type Gain = gain.Gain
pub type GainOutOfRange = gain.GainOutOfRange
pub type HalfDb = gain.HalfDb
pub type Relays = gain.Relays
pub type Fine = gain.Fine
pub type GuardError = guard.GuardError
pub type Release = guard.Release
pub type Command = hardware.Command
pub type Timing = hardware.Timing
pub type Delay = hardware.Delay

pub data Frame { channel: Size, command: Command }

// What the driver can tell of one channel.
pub data Status {
  // The gain that was last asked for.
  request: Gain,
  // The gain that the driver is aiming for, which is the request less any trim, down to 0 dB.
  target: Gain,
  // What its section's guard has taken off, or none if it's unguarded.
  trim: Gain?,
  // Whether its output has reached 0.9 of full scale in the last 4 s.
  is_in_spell: Bool,
  // Whether its board has missed three frames in a row, and has answered none since.
  is_dead: Bool,
  // Whether its mute button is on.
  is_button_on: Bool = false,
}

// All that the driver keeps for one channel.
internal type Strip {
  // The steps that its board needs, and whether that board is answering.
  internal readonly channel: Channel = Channel.new(),
  internal readonly link: Link = Link.new(),
  // These hear its drum, serve its guard, and keep its place on the bus.
  listener: Listener = Listener.new(),
  internal readonly trimmer: Trimmer = Trimmer {},
  internal readonly schedule: Schedule = Schedule.new(),
}
  claim @channel.target == max(@trimmer.request - (@trimmer.guard?.trim else 0), 0)

fn Strip.aim(edit self, request: HalfDb, guard: Guard?) {
  (@trimmer.request, @trimmer.guard) = (request, guard)
  @channel.target = @trimmer.target()
}

pub type Driver {
  internal readonly timing: Timing,
  patience: Delay,
  internal readonly strips: List<Strip>,
  internal readonly on_the_bus: Frame? = none,
  // Whether that frame's channel has been set up again since it left.
  internal readonly is_frame_stale: Bool = false,
  // The channels take turns, starting with this one. The turn after the last is for dead boards.
  next_turn: Size = 0,
  // They share that turn, starting with this one. If each had its own, the others would be asked so
  // seldom that they'd miss their gaps.
  next_dead_turn: Size = 0,
}
  claim if @on_the_bus is some(frame) { frame.channel < @strips.size }
  claim if @is_frame_stale { @on_the_bus is not none }
  claim @next_turn <= @strips.size + 1
  // So no two sections have the same guard.
  claim every strip in @strips {
    if strip.trimmer.guard is some(held) {
      held.first_member < @strips.size and @strips[held.first_member].trimmer.guard == held
    }
  }

// Makes a driver for channels that are numbered from 0. It assumes nothing about their state, so it
// begins by muting each one and setting it up, at 0 dB with the power off unless asked otherwise.
// A change that needs a mute waits for a gap between hits, but only for as long as `patience`, and
// then for up to 180 ms more if a hit is near.
pub fn Driver.new(channels: Size, timing: Timing = Timing {}, patience: Delay = 1s) -> Driver {
  Driver { timing, patience, strips: List.filled(channels, Strip {}) }
}

pub fn Driver.channels(self) -> Size { @strips.size }

// Makes `wanted` the channel's request, in place of any earlier one. Its target is that less any
// guard's trim.
pub fn Driver.set_gain(edit self, channel: Size, wanted: Gain) {
  require channel < @channels()
  claim never allocates
  claim @strips[channel].trimmer.request == wanted.half_db

  edit strip = @strips[channel]
  strip.aim(wanted.half_db, strip.trimmer.guard)
}

// Asks for the microphone's power to be on or off, in place of any earlier request.
pub fn Driver.set_power(edit self, channel: Size, is_on: Bool) {
  require channel < @channels()
  claim never allocates
  claim @strips[channel].channel.wants_power == is_on

  @strips[channel].channel.wants_power = is_on
}

// Switches a channel's mute button, without waiting for a gap either way. While it's on, the
// channel is silent and isn't settled, and other changes go to its board at once.
pub fn Driver.set_mute_button(edit self, channel: Size, is_on: Bool) {
  require channel < @channels()
  claim never allocates
  claim @strips[channel].channel.is_button_on == is_on
  claim if (old @strips)[channel].channel.is_button_on == is_on { identical(self, old self) }
  claim every index, strip in @strips { strip.has_aim_of((old @strips)[index]) }

  @strips[channel].channel.is_button_on = is_on
}

// Sets a channel up as a new driver would, at its target and the power that was last asked for.
// Call it when a board has restarted, which the driver never notices by itself. It's safe at any
// moment, and mutes the channel for as long as a power switch does, without waiting for a gap.
pub fn Driver.set_up_again(edit self, channel: Size) {
  require channel < @channels()
  claim never allocates
  claim every now: Duration { not @is_settled(channel, now) }

  if @on_the_bus?.channel == channel { @is_frame_stale = true }
  edit strip = @strips[channel]
  strip.channel.forget()
  strip.listener.note_set_up()

  // It waits for its turn, and then lets the other channels' gain changes go first.
  strip.schedule.give_up_priority()
}

// Puts a section of channels under one guard. While a member's sound stays hot, the guard takes
// 3 dB at a time off them all, up to `limit`, and never gives any back by itself.
pub fn Driver.guard(edit self, section: [Size], limit: Gain) fails GuardError {
  require section.all(member => member < @channels())
  claim never allocates
  claim succeeds == (old self).can_guard(section)
  claim if fails { identical(self, old self) }
  claim @has_only_aimed(old self)
  claim every index, strip in @strips {
    strip.trimmer.request == (old @strips)[index].trimmer.request
      and strip.trimmer.guard
        == if succeeds and section.has(index) {
          Guard { first_member: section[0], limit: limit.half_db, trim: 0 }
        } else {
          (old @strips)[index].trimmer.guard
        }
  }

  first_member = section.first() else fail :empty_section
  for at, member in section {
    if section[..at].has(member) { fail :named_twice(member) }
    if @strips[member].trimmer.guard is not none { fail :already_guarded(member) }
  }

  for at, member in section {
    // Only the guards change, and only those of the members that have been passed.
    invariant @has_only_aimed(old self)
    invariant every index, strip in @strips {
      strip.trimmer.request == (old @strips)[index].trimmer.request
        and strip.trimmer.guard
          == if section[..at].has(index) {
            Guard { first_member, limit: limit.half_db }
          } else {
            (old @strips)[index].trimmer.guard
          }
    }

    @strips[member].trimmer.guard = Guard { first_member, limit: limit.half_db }
  }
}

// Ends the guard of the whole section that a channel is in, if it's in one.
pub fn Driver.release(edit self, channel: Size, way: Release) {
  require channel < @channels()
  claim never allocates
  claim @has_only_aimed(old self)
  claim every index, strip in @strips {
    strip.has_left((old @strips)[index], (old @strips)[channel].trimmer.guard, way)
  }

  held = @strips[channel].trimmer.guard else return
  for edit strip in @strips {
    if strip.trimmer.guard != held { continue }
    match way {
      :keep => strip.aim(strip.channel.target, none)
      :restore => strip.aim(strip.trimmer.request, none)
    }
  }
}

// Takes in a channel's latest block of output, in which 1.0 is full scale, to find its drum hits
// and its hot sound. `now` is when the block's last sample was captured. Blocks of up to 5 ms work
// best. A channel that's never listened to is changed without waiting for a gap.
pub fn Driver.listen(edit self, channel: Size, samples: [F32], now: Duration) {
  require channel < @channels()
  claim never allocates
  claim @has_only_aimed(old self)
  spec heard = (old @strips)[channel]
  spec stepping = if peak(samples) >= 0.9 and heard.calls_for_step(now) {
    heard.trimmer.guard
  } else {
    none
  }

  claim every index, strip in @strips { strip.has_followed((old @strips)[index], stepping) }

  block_peak = peak(samples)
  if is_hot(block_peak) {
    @answer_hot_block(channel, min(@strips[channel].listener.heard_at, now), now)
  }

  edit strip = @strips[channel]
  strip.listener.hear(samples, block_peak, now, strip.channel, strip.link)
}

fn Driver.answer_hot_block(edit self, channel: Size, began: Duration, now: Duration) {
  require channel < @channels()

  edit strip = @strips[channel]
  strip.trimmer.note_hot_block(now)
  held = strip.trimmer.guard else return
  if strip.trimmer.is_step_due(began, strip.channel) { @take_step(held, now) }
}

fn Driver.take_step(edit self, held: Guard, now: Duration) {
  claim @has_only_aimed(old self)
  claim every index, strip in @strips { strip.has_followed((old @strips)[index], held) }

  if held.trim == held.limit { return }
  for edit strip in @strips {
    if strip.trimmer.guard != held { continue }
    strip.aim(strip.trimmer.request, held.after_step())
    strip.trimmer.changed_at = now
  }
}

// Whether a channel is unmuted, with its button off, at its target and the power last asked for.
pub fn Driver.is_settled(self, channel: Size, now: Duration) -> Bool {
  require channel < @channels()
  claim never allocates

  @strips[channel].channel.is_settled(now)
}

pub fn Driver.status(self, channel: Size, now: Duration) -> Status {
  require channel < @channels()
  claim never allocates

  strip = @strips[channel]
  Status {
    request: Gain { half_db: strip.trimmer.request },
    target: Gain { half_db: strip.channel.target },
    trim: strip.trimmer.guard.map(held => Gain { half_db: held.trim }),
    is_in_spell: strip.trimmer.is_in_spell(now),
    is_dead: strip.link.is_dead(),
    is_button_on: strip.channel.is_button_on,
  }
}

// Returns the frame to put on the bus now. Returns none if there's nothing to send yet, or if the
// previous frame hasn't been reported to `frame_done`. Call it at least once in each frame's time.
pub fn Driver.next_frame(edit self, now: Duration) -> Frame? {
  claim never allocates
  claim if old @is_bus_busy() {
    result is none and identical(self, old self)
  } else {
    @on_the_bus == result
      and @has_moved_on(old self, result, now, is_noticed: true)
      and (old self).puts_mutes_first(result, now)
      and @is_fair(old self, result, now)
      and every strip in @strips { strip.channel == strip.channel.after_noticing() }
  }

  if @is_bus_busy() { return none }
  @on_the_bus = @start_with_priority(now) else @start_in_turn(now)

  // On a crowded bus, a button can hold a mute and be off again before that channel's turn comes.
  for edit strip in @strips { strip.channel.notice_button() }
  @on_the_bus
}

pub fn Driver.is_bus_busy(self) -> Bool { @on_the_bus is not none }

// Reports that the frame has left the bus. If the preamplifier didn't acknowledge it, it may or may
// not have acted on it, but it mustn't act on it after this call.
pub fn Driver.frame_done(edit self, now: Duration, is_acknowledged: Bool) {
  require @is_bus_busy()
  claim never allocates

  frame = @on_the_bus.take() else panic("the bus is busy")
  is_stale = replace(edit @is_frame_stale, false)
  edit strip = @strips[frame.channel]
  if frame.command is :fine(_) {
    strip.listener.note_fine_step(now, is_acknowledged, strip.channel, strip.link)
  }

  if not is_acknowledged {
    strip.take_miss(frame.command, now, @timing)
    return
  }

  // A stale answer only shows that the board is there, since it may be from before a restart.
  if not is_stale { strip.take_answer(frame.command, now, @timing) }
  strip.link.note_answer()
}

fn Strip.take_answer(edit self, command: Command, now: Duration, timing: Timing) {
  @channel.confirm(command, now, timing)
  if command is not :unmute { return }

  @listener.note_unmute(faded_in_at: now + timing.fade)
  @trimmer.changed_at = now

  // A dead board's drum may have started unheard, so a mute that came later could cut a hit.
  is_back_in_silence = @link.is_dead() and not @listener.has_heard_drum_lately(now, @channel)
  if is_back_in_silence { @schedule.skip_rest(now) } else { @schedule.rest_from(now + timing.fade) }
}

fn Strip.take_miss(edit self, command: Command, now: Duration, timing: Timing) {
  @link.note_miss()

  // A button's mute has no gap, so it's only tried again for as long as the button is on. A dead
  // board may be obeying frames all the same, and a drum that's resting may start at any moment.
  if command is :mute and (@channel.mute.is_for_button() or @link.is_dead()) {
    @channel.call_off_mute(now, timing)
  }
}

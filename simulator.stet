// Simulated preamplifiers, and a rack of them on one bus. They work on the audio a sample at a
// time, and do whatever they're told, so a careless driver gets clicks, thumps and bursts of gain.

pub module

import random
import ./preamp { Command, Driver, Fine, Frame, Relays, Timing }

pub const sample_rate = 48_000

// A rack works a millisecond at a time.
pub type Block = [F32; 48]

// Levels are fractions of full scale. The first two are before the relays, and the rest after.
const input_noise: F32 = 0.000_001
const thump_height: F32 = 0.1
const fine_stage_noise: F32 = 0.000_01
const contact_spike: F32 = 0.2

// The factor for each half-decibel from 0 to 63.5 dB.
const factors: List<F32> = List.filled_by(128, half_db => F32(10).pow(F32(half_db) / 40.0))

// What becomes of a frame on the bus.
pub type Fate = acknowledged | lost | answer_lost

pub type Rack {
  pub readonly preamps: List<Preamp>,
  pub readonly now: Duration = 0s,
  pub readonly frames_sent: Size = 0,
  pub readonly latest_frame: Frame? = none,
  unplugged: Set<Size> = Set(),
  on_the_bus: Frame? = none,
  arrives_at: Duration = 0s,
  timing: Timing,
}

pub fn Rack.new(channels: Size, timing: Timing = Timing {}) -> Rack {
  Rack { timing, preamps: List.filled_by(channels, index => Preamp.new(timing, seed: index)) }
}

// Takes a preamplifier off the bus, or puts it back. While it's off, every frame for it is lost,
// and it goes on amplifying as it was last told to.
pub fn Rack.set_plugged_in(edit self, channel: Size, is_plugged_in: Bool) {
  require channel < @preamps.size

  if is_plugged_in { _ = @unplugged.swap_remove(channel) } else { _ = @unplugged.add(channel) }
}

// Restarts a preamplifier, as when its stage box loses the mains. The driver isn't told.
pub fn Rack.restart(edit self, channel: Size) {
  require channel < @preamps.size

  @preamps[channel].restart()
}

// Runs the driver and the rack for a millisecond, and replaces each microphone's block with its
// channel's output. `fate` applies to a frame that arrives at the end of that time.
pub fn Rack.run(edit self, edit driver: Driver, edit blocks: [Block], fate: Fate = :acknowledged) {
  require blocks.size == @preamps.size, driver.channels() == @preamps.size

  if driver.next_frame(@now) is some(frame) {
    @on_the_bus = frame
    @latest_frame = frame
    @arrives_at = @now + @timing.frame
    @frames_sent += 1
  }

  @now += 1ms
  for index, edit block in blocks {
    @preamps[index].amplify(edit block)
    driver.listen(index, block, @now)
  }

  if @now >= @arrives_at and @on_the_bus.take() is some(frame) {
    has_arrived = fate is not :lost and not @unplugged.has(frame.channel)
    if has_arrived { @preamps[frame.channel].receive(frame.command) }
    driver.frame_done(@now, has_arrived and fate is :acknowledged)
  }
}

pub type Preamp {
  // What it was last told. It starts muted, at 0 dB, with the microphone power off.
  pub readonly is_muted: Bool = true,
  pub readonly is_powered: Bool = false,
  pub readonly relays: Relays = 0,

  // The setting that the fine stage has switched to, and any that's waiting for a zero crossing.
  pub readonly fine: Fine = 0,
  pub readonly next_fine: Fine? = none,

  // The highest gain that got past the mute in the latest block, in half-decibels.
  pub readonly loudest: Int? = none,
  // How many samples of relay bounce or power thump have got past the mute.
  pub readonly clicks: Size = 0,
  pub readonly relay_moves: Size = 0,

  bouncing_relays: Relays = 0,
  previous_input: F32 = 0.0,

  // These count samples.
  fade_length: Size,
  fade_position: Size = 0,
  bounce_left: Size = 0,
  crossing_left: Size = 0,
  thump_left: Size = 0,

  timing: Timing,
  rng: random.Rng,
}

pub fn Preamp.new(timing: Timing = Timing {}, seed: Int = 0) -> Preamp {
  Preamp { timing, fade_length: max(samples_in(timing.fade), 1), rng: random.new(seed) }
}

// Comes back at once as it started, and forgets all that it was told. Only its counts go on.
pub fn Preamp.restart(edit self) {
  self = Preamp { ..Preamp.new(@timing), clicks: @clicks, relay_moves: @relay_moves, rng: @rng }
}

// The gain in half-decibels, once the relays have stopped bouncing.
pub fn Preamp.half_db(self) -> Int { 16 * @relays + @fine }

// Whether it's unmuted, and has finished fading in.
pub fn Preamp.is_fully_open(self) -> Bool { @fade_position == @fade_length }

pub fn Preamp.receive(edit self, command: Command) {
  match command {
    :mute => @is_muted = true
    :unmute => @is_muted = false
    :relays(relays) => if relays != @relays {
      @bouncing_relays = (relays ^ @relays) | (if @bounce_left > 0 { @bouncing_relays } else { 0 })
      @bounce_left = samples_in(@timing.bounce)
      @relays = relays
      @relay_moves += 1
    }
    :fine(fine) => {
      @next_fine = fine
      @crossing_left = samples_in(@timing.zero_crossing)
    }
    :power(is_on) => if is_on != @is_powered {
      @is_powered = is_on
      @thump_left = samples_in(@timing.power)
    }
  }
}

// Replaces a block of the microphone's samples with the output, and lets that much time pass.
pub fn Preamp.amplify(edit self, edit samples: [F32]) {
  @loudest = none
  for edit sample in samples { sample = @amplify_sample(sample) }
}

fn Preamp.amplify_sample(edit self, microphone: F32) -> F32 {
  is_clicking = @bounce_left > 0 or @thump_left > 0
  (first_noise, second_noise) = @rng.float32_pair()
  input = microphone + @thump() + input_noise * (first_noise - 0.5)
  @watch_for_zero(input)

  var contacts = @relays, spike = F32(0)
  if @bounce_left > 0 {
    @bounce_left -= 1
    contacts ^= @rng.below(8) & @bouncing_relays
    if contacts != @relays { spike = contact_spike }
  }

  @fade_position = (@fade_position + if @is_muted { -1 } else { 1 }).clamp(0, @fade_length)
  if @fade_position == 0 { return 0.0 }

  half_db = 16 * contacts + @fine
  @loudest = max(@loudest else half_db, half_db)
  if is_clicking { @clicks += 1 }

  coarse = input * factors[16 * contacts] + spike + fine_stage_noise * (second_noise - 0.5)
  output = if @fine >= 0 { coarse * factors[@fine] } else { coarse / factors[-@fine] }
  output.clamp(-1.0, 1.0) * F32(@fade_position) / F32(@fade_length)
}

// The input's coupling capacitors charge or drain when the power is switched.
fn Preamp.thump(edit self) -> F32 {
  if @thump_left == 0 { return 0.0 }
  remaining = F32(@thump_left) / F32(samples_in(@timing.power))
  @thump_left -= 1
  (if @is_powered { thump_height } else { -thump_height }) * remaining * remaining
}

fn Preamp.watch_for_zero(edit self, input: F32) {
  has_crossed = input * @previous_input <= 0.0
  @previous_input = input
  fine = @next_fine else return
  if has_crossed or @crossing_left == 0 {
    @fine = fine
    @next_fine = none
  } else {
    @crossing_left -= 1
  }
}

fn samples_in(time: Duration) -> Size { time.micros() / 125 * 6 }

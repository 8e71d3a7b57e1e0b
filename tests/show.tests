// What the tests in this folder share: a driver and a rack, and an audience that checks them.
import ../drums { Drummer }
import ../preamp { Delay, Driver, Frame, Gain, HalfDb, Status, Timing, set_patience }
import ../simulator { Block, Fate, Preamp, Rack }
import ./sounds { Groove, next_blocks }

// What the audience and the crew know of a channel. It takes nothing from the driver.
pub data Watch {
  target: Int = 0,
  wants_power: Bool = false,
  is_button_on: Bool = false,
  // Whether it has been silent since its button went on, with no unmute left on the bus.
  is_silenced: Bool = false,
  // If its button has held it in this silence, the highest target since the button went off.
  comeback_limit: Int? = none,
  // The gain that it was set to when it was last unmuted, or changed while unmuted.
  old_setting: Int = 0,
  // The target that was the latest when its last frame left.
  new_setting: Int = 0,
  // The gain in the previous millisecond, which may last until the signal crosses zero.
  heard: Int? = none,
  // Whether it had fully faded in when the latest millisecond began.
  was_open: Bool = false,
  muted_for: Int = 0,
  longest_mute: Int = 0,
}

// Takes in a millisecond of a preamplifier, and returns whether it was no louder than the larger of
// its old and new settings.
fn Watch.observe(edit self, preamp: Preamp) -> Bool {
  limit = max(@old_setting, @new_setting)
  if preamp.loudest is some(loudest) and loudest > max(limit, @heard else limit) { return false }
  @heard = preamp.loudest

  @muted_for = if preamp.is_muted { @muted_for + 1 } else { 0 }
  @longest_mute = max(@longest_mute, @muted_for)
  if not preamp.is_muted {
    @old_setting = 16 * preamp.relays + (preamp.next_fine else preamp.fine)
  }

  @old_setting <= limit
}

// Returns false if a button has just brought back a gain that was turned down.
fn Watch.observe_comeback(edit self, preamp: Preamp) -> Bool {
  @note_target()
  if preamp.is_muted { return true }
  limit = @comeback_limit.take() else return true
  preamp.half_db() <= limit
}

fn Watch.note_target(edit self) {
  if @comeback_limit is some(limit) and not @is_button_on { @comeback_limit = max(limit, @target) }
}

test "the watch catches a slip that was corrected during the mute, if it's heard" {
  var preamp = Preamp.new(), watch = Watch { old_setting: 40, new_setting: 127 }
  preamp.receive(:relays(7))
  expect watch.observe(preamp)
  watch.new_setting = 41
  preamp.receive(:unmute)
  expect not watch.observe(preamp)
}

// A short wait for the power makes the tests cheaper.
pub const quick_power = Timing { power: 30ms }

// Each has one part that's much slower than the default.
pub const slow_hardware = [
  Timing { ..quick_power, fade: 20ms },
  Timing { ..quick_power, bounce: 60ms },
  Timing { ..quick_power, zero_crossing: 60ms },
  Timing { ..quick_power, frame: 10ms },
  Timing { power: 500ms },
]

// A level that never crosses zero, so that the fine stage is as late as it can be.
pub const offset: Block = [0.0001; 48]

// Runs a driver and a rack, and checks the rules on loudness, clicks and buttons in every
// millisecond.
pub data Show { driver: Driver, rack: Rack, watches: List<Watch>, outputs: List<Block> = [] }

// A show whose channels have all settled at this gain.
pub fn Show.new(channels: Size, half_db: HalfDb, timing: Timing = Timing {}) -> Show {
  var show = Show.opening(half_db, channels, timing)
  _ = show.settle()
  show.wait(timing.fade.ms() + 50)  // From here on, each channel may be muted at once.
  for edit watch in show.watches { watch.longest_mute = 0 }
  show
}

// A new driver, whose channels are asked for this gain before any frame has left.
pub fn Show.opening(half_db: HalfDb, channels: Size = 1, timing: Timing = Timing {}) -> Show {
  var show = Show {
    driver: Driver.new(channels, timing),
    rack: Rack.new(channels, timing),
    watches: List.filled(channels, Watch {}),
  }

  for index in 0..channels { show.set_gain(index, half_db) }
  show
}

pub fn Show.set_gain(edit self, index: Size, half_db: HalfDb) {
  @driver.set_gain(index, Gain { half_db })
  @watches[index].target = half_db
}

pub fn Show.set_power(edit self, index: Size, is_on: Bool) {
  @driver.set_power(index, is_on)
  @watches[index].wants_power = is_on
}

pub fn Show.set_button(edit self, index: Size, is_on: Bool) {
  @driver.set_mute_button(index, is_on)
  @watches[index].is_button_on = is_on
  if not is_on { @watches[index].is_silenced = false }
  @watches[index].note_target()
}

pub fn Show.set_patience(edit self, patience: Delay) { set_patience(edit @driver, patience) }

pub fn Show.status(self, index: Size) -> Status { @driver.status(index, @rack.now) }

pub fn Show.is_silent(self, index: Size) -> Bool {
  @rack.preamps[index].is_muted and @rack.preamps[index].loudest is none
}

// Whether it has fully faded in, at this gain in decibels.
pub fn Show.is_heard_at(self, index: Size, db: Int) -> Bool {
  @rack.preamps[index].is_fully_open() and @rack.preamps[index].half_db() == 2 * db
}

pub fn Show.is_settled(self) -> Bool {
  for index in 0..@watches.size {
    if not @driver.is_settled(index, @rack.now) { return false }
  }

  true
}

pub fn Show.play(edit self, take microphones: List<Block>, fate: Fate = :acknowledged) {
  for index in 0..@watches.size {
    @watches[index].was_open = @rack.preamps[index].is_fully_open()
    if not @watches[index].is_button_on or not @is_silent(index) { continue }
    is_unmuting = @driver.on_the_bus == Frame { channel: index, command: :unmute }
    if not is_unmuting { @watches[index].is_silenced = true }

    // A button that's switched back before another frame can leave has no effect.
    if not @driver.is_bus_busy() { @watches[index].comeback_limit = 0 }
  }

  var blocks = microphones
  sent = @rack.frames_sent
  @rack.run(edit @driver, edit blocks, fate)
  if @rack.frames_sent > sent and @rack.latest_frame is some(frame) {
    @watches[frame.channel].new_setting = @watches[frame.channel].target
  }

  for index, edit watch in @watches {
    expect @rack.preamps[index].clicks == 0
    expect watch.observe(@rack.preamps[index])
    expect watch.observe_comeback(@rack.preamps[index])
    expect not watch.is_silenced or blocks[index].all(sample => sample == 0.0)
  }

  @outputs = blocks
}

pub fn Show.wait(edit self, ms: Int, fate: Fate = :acknowledged) {
  for _ in 0..ms { @play(List.filled(@watches.size, offset), fate) }
}

// Plays for a millisecond in which every channel but one has a small change to send.
pub fn Show.crowd(edit self, spared: Size, fate: Fate = :acknowledged) {
  for index in 0..@watches.size {
    if index != spared { @set_gain(index, 32 + @rack.now.ms() % 13) }
  }

  @wait(1, fate)
}

// Waits for the driver to finish, checks that each board is as asked, and returns how long it took.
pub fn Show.settle(edit self) -> Duration {
  start = @rack.now
  while not @is_settled() {
    @wait(1)
    expect @rack.now - start < 3s
  }

  @wait(1)
  for index, watch in @watches {
    preamp = @rack.preamps[index]
    expect preamp.half_db() == watch.target and preamp.is_powered == watch.wants_power
    expect not preamp.is_muted
  }

  @rack.now - start
}

pub type Index = Int where 0 <= it < 3
pub type Pause = Int where 0 <= it <= 25
pub type Step = gain(Index, HalfDb) | power(Index, Bool) | wait(Pause, Fate)

pub fn Show.follow(edit self, steps: [Step]) {
  for step in steps {
    match step {
      :gain(index, half_db) => @set_gain(index, half_db)
      :power(index, is_on) => @set_power(index, is_on)
      :wait(ms, fate) => @wait(ms, fate)
    }
  }

  _ = @settle()
}

// One channel that's playing at 40 dB, with the power on.
pub fn powered_show() -> Show {
  var show = Show.new(1, 80)
  show.follow([:power(0, true)])
  show
}

// Whether a millisecond cut a hit that came this many samples before its end. It did if any of it
// was in the hit's first 20 ms, and any of it was muted or fading.
pub fn is_cut(since_hit: Size?, was_open: Bool, preamp: Preamp) -> Bool {
  is_attack = since_hit is some(age) and age < 21 * 48
  is_attack and not (was_open and preamp.is_fully_open())
}

pub fn Show.has_cut(self, index: Size, since_hit: Size?) -> Bool {
  is_cut(since_hit, @watches[index].was_open, @rack.preamps[index])
}

// How many of these drummers, one to a channel, had a hit cut in the latest millisecond.
pub fn Show.count_cuts(self, drummers: [Drummer]) -> Int {
  var cut = 0
  for index, drummer in drummers {
    if @has_cut(index, drummer.since_hit) { cut += 1 }
  }

  cut
}

// Plays a drummer into each microphone. Returns for how many milliseconds, in all, hits were cut.
pub fn Show.drum(edit self, edit drummers: [Drummer], ms: Int, fate: Fate = :acknowledged) -> Int {
  var cut = 0
  for _ in 0..ms {
    @play(next_blocks(edit drummers), fate)
    cut += @count_cuts(drummers)
  }

  cut
}

// What the audience got of a channel: each gain that it was heard at, in half-decibels, for how
// many milliseconds its strokes were cut, and how many times it was muted.
pub data Heard { gains: Set<Int> = Set(), cut: Int = 0, mutes: Int = 0 }

pub fn Heard.is_between(self, low_db: Int, high_db: Int) -> Bool {
  @gains.all(gain => 2 * low_db <= gain <= 2 * high_db)
}

// Plays into every microphone for this many milliseconds, and returns what channel 0 made of it.
pub fn Show.groove_for(edit self, ms: Int, groove: Groove, fate: Fate = :acknowledged) -> Heard {
  expect ms >= 0
  var heard = Heard {}
  for now in @rack.now.ms()..@rack.now.ms() + ms {
    was_muted = @rack.preamps[0].is_muted
    @play(List.filled(@watches.size, groove.block(now)), fate)
    if @rack.preamps[0].is_muted and not was_muted { heard.mutes += 1 }
    if @rack.preamps[0].loudest is some(gain) { _ = heard.gains.add(gain) }
    (age, height) = groove.latest(now)
    if height > 0.0 and @has_cut(0, (age + 1) * 48) { heard.cut += 1 }
  }

  heard
}

// The same, until this many milliseconds on the rack's clock.
pub fn Show.groove_until(edit self, end: Int, groove: Groove, fate: Fate = :acknowledged) -> Heard {
  @groove_for(end - @rack.now.ms(), groove, fate)
}

// Plays on until the groove next comes to this time in the bar.
pub fn Show.groove_round_to(edit self, time: Int, groove: Groove) {
  _ = @groove_for((time - @rack.now.ms()).floor_mod(groove.bar), groove)
}

// A new driver with one channel, once it has been playing for 2 s.
pub fn Show.grooving(half_db: HalfDb, groove: Groove) -> Show {
  var show = Show.opening(half_db)
  _ = show.groove_until(2000, groove)
  expect show.is_settled()
  show
}

// Plays on until the only channel has settled, and expects that no hit is cut. Returns how many
// milliseconds passed before its mute started, and how many in all.
pub fn Show.finish_between_hits(edit self, groove: Groove) -> (Int, Int) {
  var waited: Int? = none, ms = 0
  while not @is_settled() or not @rack.preamps[0].is_fully_open() {
    expect @groove_for(1, groove).cut == 0 and ms < 5000
    if @rack.preamps[0].is_muted { waited = waited else ms }
    ms += 1
  }

  _ = @settle()
  (waited else panic("the change takes a mute"), ms)
}

// What can keep a channel silent for much longer than a gain change does.
pub type Silence = power_switch | set_up | restart | new_driver | loose_cable | button

// Those in which the driver switches the power.
pub type PowerSilence = Silence where it is :power_switch | :set_up | :restart | :new_driver

// Has the only channel fall silent. For a loose cable, that's the gain mute in which to pull it.
pub fn Show.begin_silence(edit self, silence: Silence) {
  match silence {
    :power_switch => @set_power(0, not @watches[0].wants_power)
    :set_up => @driver.set_up_again(0)
    :restart => @rack.restart(0)
    :new_driver => {
      @driver = Driver.new(1, @driver.timing)
      @set_gain(0, @watches[0].target)
      @set_power(0, @watches[0].wants_power)
    }
    :loose_cable => @set_gain(0, 80)
    :button => @set_button(0, true)
  }
}

// Does what the crew has to do, if anything, for the driver to bring that channel back.
pub fn Show.mend_silence(edit self, silence: Silence) {
  @rack.set_plugged_in(0, true)
  if silence is :restart { @driver.set_up_again(0) }
  if silence is :button { @set_button(0, false) }
}

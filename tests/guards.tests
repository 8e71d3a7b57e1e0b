// A guard turns its section down in answer to hot sound, and keeps the section's balance.
import math { tau }
import random
import ../drums { Drummer }
import ../preamp { Driver, Gain, GuardError, HalfDb, Release, Status, Timing }
import ../simulator { Block, Fate }
import ./show { Show, offset, quick_power }
import ./sounds { band, next_blocks }

test "a block is hot if any sample's magnitude is 0.9 or more, even on a muted channel" {
  (sample, is_in_spell) = each(
    (F32(0.9), true),
    (F32(-0.9), true),
    (F32(7), true),
    (F32.nan(), true),
    (F32(0.899_999_9), false),
    (F32(-0.899_999_9), false),
  )

  var driver = Driver.new(2), block: Block = [0.0; 48]
  block[each(0, 20, 47)] = sample
  driver.listen(1, block, 1ms)
  expect driver.status(1, 1ms).is_in_spell == is_in_spell
  expect not driver.status(0, 1ms).is_in_spell
}

test "a spell ends 4 s after its last hot block, wherever the clock started" {
  origin = each(0s, -30m)
  var driver = Driver.new(1)
  expect not driver.status(0, origin).is_in_spell
  driver.listen(0, [1.0], origin)
  driver.listen(0, [1.0], origin + 3s)
  driver.listen(0, [0.5], origin + 4s)
  expect driver.status(0, origin + 6999ms).is_in_spell
  expect not driver.status(0, origin + 7s).is_in_spell
}

const usual_limit = Gain.from_db(18.0)

// Each channel's trim, in half-decibels.
fn Driver.trims(self) -> List<Int?> {
  List.filled_by(@channels(), index => @status(index, 0s).trim?.half_db)
}

test "a section that's empty, repeats a channel or overlaps another is refused" {
  var driver = Driver.new(3)
  expect driver.trims() == [none, none, none]
  driver.guard([0, 1], usual_limit)
  expect driver.guard([2, 1], usual_limit) fails :already_guarded(1)
  expect driver.guard([2, 2], usual_limit) fails :named_twice(2)
  expect driver.guard([], usual_limit) fails :empty_section
  expect driver.trims() == [0, 0, none]

  driver.release(2, each(Release.all))
  expect driver.trims() == [0, 0, none]
  driver.release(0, each(Release.all))
  driver.guard([2, 1], usual_limit)
  expect driver.trims() == [none, 0, 0]
}

expect "{GuardError.empty_section}" == "a section needs at least one channel"
expect "{GuardError.named_twice(2)}" == "channel 2 is named twice"
expect "{GuardError.already_guarded(1)}" == "channel 1 is already guarded"

// A plain model of the guards, which shares no code with the driver. Gains count half-decibels, and
// times count milliseconds.
type Section { limit: Int, trim: Int = 0 }
type Member { request: Int, section: Size? = none, spell_began: Int = 0, last_hot: Int = -4000 }

// A show whose driver has to agree with that model in every millisecond. The watches take their
// targets from the model, so they hold a guard's changes to the same rules as the crew's.
type Parade { show: Show, members: List<Member>, sections: List<Section> = [] }

// Starts with each channel settled, at these gains in decibels.
fn Parade.new(gains: [Int], timing: Timing = Timing {}) -> Parade {
  var show = Show.new(gains.size, 2 * gains[0], timing)
  for index, db in gains {
    show.set_gain(index, 2 * db)
    if db != gains[0] { show.driver.set_up_again(index) }  // It gets the relays of a new driver.
  }

  _ = show.settle()
  for edit watch in show.watches { watch.longest_mute = 0 }
  Parade { show, members: gains.map(db => Member { request: 2 * db }) }
}

fn Parade.trim(self, index: Size) -> Int? { @sections[try @members[index].section].trim }

fn Parade.target(self, index: Size) -> Int {
  max(@members[index].request - (@trim(index) else 0), 0)
}

fn Parade.compare(edit self) {
  for index, member in @members {
    status = @show.status(index)
    expect status.request.half_db == member.request and status.target.half_db == @target(index)
    expect status.trim?.half_db == @trim(index)
    expect status.is_in_spell == (@show.rack.now.ms() - member.last_hot < 4000)
    expect status.is_button_on == @show.watches[index].is_button_on
    expect not (status.is_button_on and @show.driver.is_settled(index, @show.rack.now))
    @show.watches[index].target = @target(index)
  }
}

fn Parade.set_gain(edit self, index: Size, half_db: HalfDb) {
  @show.driver.set_gain(index, Gain { half_db })
  @members[index].request = half_db
  @compare()
}

fn Parade.guard(edit self, section: [Size], limit: Gain = usual_limit) {
  @show.driver.guard(section, limit)
  for index in section { @members[index].section = @sections.size }
  @sections.push(Section { limit: limit.half_db })
  @compare()
}

fn Parade.release(edit self, named: Size, way: Release) {
  @show.driver.release(named, way)
  section = @members[named].section
  for index in 0..@members.size {
    if @members[index].section != section { continue }
    if way is :keep { @members[index].request = @target(index) }
    @members[index].section = none
  }

  @compare()
}

fn Parade.play(edit self, take microphones: List<Block>, fate: Fate = :acknowledged) {
  channels = @members.size
  was_settled = List.filled_by(channels, index => @show.driver.is_settled(index, @show.rack.now))
  @show.play(microphones, fate)

  now = @show.rack.now.ms()
  var stepping = Set<Size>()
  for index in 0..channels {
    if not @is_hot(index) { continue }
    edit member = @members[index]
    if now - member.last_hot >= 4000 { member.spell_began = now }
    member.last_hot = now
    section = member.section else continue
    if now - member.spell_began >= 250 and was_settled[index] and @target(index) > 0 {
      _ = stepping.add(section)
    }
  }

  for at in stepping {
    @sections[at].trim = min(@sections[at].trim + 6, @sections[at].limit)
  }

  @compare()
}

fn Parade.is_hot(self, index: Size) -> Bool {
  @show.outputs[index].any(sample => sample.abs() >= 0.9)
}

// A cycle of "the tone", which is at 200 Hz, and is hot at 39.5 dB and not at 39 dB.
const sine: List<Block> = List.filled_by(5, ms => {
  var block: Block = [0.0; 48]
  for at, edit sample in block { sample = F32(0.01 * (tau * F64(48 * ms + at) / 240.0).sin()) }
  block
})

// Plays on until `end`, with the tone in some of the microphones and nothing in the rest.
fn Parade.play_until(edit self, end: Duration, toned: [Size] = []) {
  expect @show.rack.now < end
  while @show.rack.now < end {
    var microphones: List<Block> = List.filled(@members.size, [0.0; 48])
    for index in toned { microphones[index] = sine[@show.rack.now.ms() % 5] }
    @play(microphones)
  }
}

// Whether every channel is settled, and its board is at this gain in decibels.
fn Parade.is_at(self, gains: [Int]) -> Bool {
  @show.is_settled()
    and @show.rack.preamps.map(preamp => preamp.half_db()) == gains.map(db => 2 * db)
}

// Plays a drummer into each microphone, this many times as loud as usual, and expects that no hit
// is cut.
fn Parade.drum(edit self, edit drummers: [Drummer], loudness: F32) {
  @play(next_blocks(edit drummers, loudness))
  expect @show.count_cuts(drummers) == 0
}

test "a guard turns a hot tone down until it isn't, and the knob still moves the channel" {
  var parade = Parade.new([50])
  parade.guard([0])
  sent = parade.show.rack.frames_sent
  parade.play_until(2s)
  parade.play_until(2250ms, [0])
  expect parade.show.rack.frames_sent == sent
  parade.play_until(4s, [0])
  expect parade.is_at([38])
  expect parade.show.status(0) == Status {
    request: Gain.from_db(50.0),
    target: Gain.from_db(38.0),
    trim: Gain.from_db(12.0),
    is_in_spell: true,
    is_dead: false,
  }

  sent_by_then = parade.show.rack.frames_sent
  parade.play_until(14s)
  expect parade.show.rack.frames_sent == sent_by_then
  parade.set_gain(0, 98)
  parade.play_until(15s)
  expect parade.is_at([37])
}

test "a guard stops at its limit, and the spell goes on" {
  (limit, db) = each((7.0, 43), (0.0, 50))
  var parade = Parade.new([50])
  parade.guard([0], Gain.from_db(limit))
  parade.play_until(2s)
  parade.play_until(12s, [0])
  expect parade.is_at([db]) and parade.show.status(0).is_in_spell
}

test "two short bursts cost no gain, unless they're in one spell" {
  var apart = Parade.new([40])
  apart.guard([0])
  sent = apart.show.rack.frames_sent
  apart.play_until(5s)
  apart.play_until(5200ms, [0])

  var close = copy apart
  close.play_until(8s)
  close.play_until(8200ms, [0])
  expect close.is_at([37])

  apart.play_until(9100ms)
  expect apart.show.status(0).is_in_spell
  apart.play_until(9300ms)
  expect not apart.show.status(0).is_in_spell
  apart.play_until(9500ms)
  apart.play_until(9700ms, [0])
  apart.play_until(11s)
  expect apart.show.rack.frames_sent == sent and apart.is_at([40])
}

test "a dead board doesn't run its section's gain down" {
  var parade = Parade.new([50, 40])
  parade.guard([0, 1])
  parade.show.rack.set_plugged_in(0, false)
  parade.play_until(11s, [0])
  expect parade.show.driver.trims() == [6, 6] and parade.show.rack.preamps[1].half_db() == 74
  expect parade.show.status(0).is_dead and parade.show.status(0).is_in_spell
  parade.show.rack.set_plugged_in(0, true)
  parade.play_until(14s, [0])
  expect parade.is_at([38, 28])
}

test "a dead board doesn't stop its section's guard" {
  var parade = Parade.new([50, 40])
  parade.guard([0, 1])
  parade.show.rack.set_plugged_in(1, false)
  parade.play_until(4s, [0])
  expect parade.show.rack.preamps.map(preamp => preamp.half_db()) == [76, 80]
  parade.show.rack.set_plugged_in(1, true)
  parade.play_until(5s, [0])
  expect parade.is_at([38, 28])
}

test "a long wait for a gap doesn't run the gain down" {
  var parade = Parade.new([41]), hot_while_waiting = 0
  parade.show.set_patience(3s)
  parade.guard([0])
  for ms in 0..6000 {
    parade.play([[if ms % 50 < 2 { 0.014 } else { 0.0 }; 48]])
    expect (parade.trim(0) else 0) <= 12
    if parade.is_hot(0) and parade.show.rack.preamps[0].half_db() == 74 { hot_while_waiting += 1 }
  }

  // That's two blocks of each stroke for 3 s.
  expect 118 <= hot_while_waiting <= 122 and parade.is_at([35])
}

test "a guard's trim is kept through a restart and a power switch" {
  var parade = Parade.new([50])
  parade.show.follow([:power(0, true)])
  parade.guard([0])
  parade.play_until(3s, [0])
  expect parade.is_at([38])

  is_restart = each(true, false)
  if is_restart {
    parade.show.rack.restart(0)
    parade.show.driver.set_up_again(0)
  }

  for is_on in [is_restart, true] {
    parade.show.set_power(0, is_on)
    for _ in 0..1500 {
      parade.play([offset])
      expect (parade.show.rack.preamps[0].loudest else 0) <= 76
    }

    expect parade.is_at([38]) and parade.show.rack.preamps[0].is_powered == is_on
  }
}

test "a section keeps its balance, and can be released either way" {
  var parade = Parade.new([45, 40, 4, 40])
  parade.guard([0, 1, 2])
  while parade.show.rack.now < 3s {
    sent = parade.show.rack.frames_sent
    parade.play_until(parade.show.rack.now + 1ms, [0, 3])
    expect parade.show.rack.frames_sent == sent or parade.show.rack.latest_frame?.channel != 3
  }

  expect parade.show.driver.trims() == [12, 12, 12, none] and parade.is_at([39, 34, 0, 40])
  expect parade.show.status(3).is_in_spell
  parade.play_until(3100ms)

  (way, gains) = each((Release.keep, [39, 34, 0, 40]), (Release.restore, [45, 40, 4, 40]))
  sent_by_then = parade.show.rack.frames_sent
  parade.release(1, way)
  for index, db in gains { expect parade.show.status(index).request.half_db == 2 * db }
  parade.play_until(5s)
  expect parade.show.driver.trims() == [none, none, none, none] and parade.is_at(gains)
  expect (parade.show.rack.frames_sent == sent_by_then) == (way is :keep)

  parade.guard([2, 0])
  expect parade.show.driver.trims() == [0, none, 0, none] and parade.is_at(gains)
}

test "a release that keeps the gains finishes the guard's step that's under way" {
  var parade = Parade.new([41])
  parade.guard([0])
  while parade.trim(0) != 12 { parade.play([[0.014; 48]]) }
  parade.release(0, :keep)
  parade.play_until(3s)
  expect parade.is_at([35])
}

test "a guard trims a member whose button is on, and leaves it silent" {
  var parade = Parade.new([50, 40])
  parade.guard([0, 1])
  parade.show.set_button(1, true)
  start = parade.show.rack.now
  parade.play_until(start + 5ms, [0])
  expect parade.show.is_silent(1)
  parade.play_until(start + 5s, [0])
  expect parade.show.is_heard_at(0, 38) and parade.show.rack.preamps[1].half_db() == 56
  parade.show.set_button(1, false)
  parade.play_until(start + 5005ms, [0])
  expect parade.show.is_heard_at(1, 28)
}

test "a band that plays 12 dB louder is turned down within 3 s, and no hit is cut" {
  var parade = Parade.new(List.filled(48, 49))
  var drummers = band()
  for kind in 0..4 { parade.guard(List.filled_by(12, at => 4 * at + kind)) }
  for _ in 0..8000 { parade.drum(edit drummers, 1.0) }
  expect parade.is_at(List.filled(48, 49))
  for _ in 0..3000 { parade.drum(edit drummers, 4.0) }
  for _ in 0..4000 {
    expect parade.is_at(List.filled(48, 37))
    parade.drum(edit drummers, 4.0)
  }

  // No block of those 4 s was hot.
  for index in 0..48 { expect not parade.show.status(index).is_in_spell }
  expect parade.show.watches.all(watch => watch.longest_mute + 2 <= 40)
}

// Loud sound comes and goes in every microphone, while the crew and the cables do all they can. It
// ends with every board plugged in.
fn fidgeting_parade(seed: Int, has_buttons: Bool) -> Parade {
  var rng = random.new(seed), levels: [F32; 4] = [0.0; 4]
  var parade = Parade.new([50, 50, 50, 50], Timing { ..quick_power, zero_crossing: 2ms })
  parade.show.set_patience(rng.below(2) * 40ms)
  parade.guard([0, 1])
  for _ in 0..80 {
    index = rng.below(4)
    match rng.below(12) {
      0 => parade.show.set_power(index, rng.chance(0.5))
      1 => parade.show.rack.set_plugged_in(index, rng.chance(0.6))
      2 => {
        if rng.chance(0.5) { parade.show.rack.restart(index) }
        parade.show.driver.set_up_again(index)
      }
      3 => parade.release(index, Release.all[rng.below(2)])
      4..=6 => {
        section = [index, (index + 1) % 4, (index + 3) % 4][..1 + rng.below(3)].map(at => Size(at))
        if section.all(member => parade.trim(member) is none) {
          parade.guard(section, Gain { half_db: rng.below(128) })
        } else {
          expect parade.show.driver.guard(section, usual_limit) fails :already_guarded(_)
        }
      }
      7 | 8 => parade.set_gain(index, rng.below(128))
      else => levels[index] = [F32(0), 0.01, 0.1, 1.0][rng.below(4)]
    }

    for _ in 0..rng.below(30) {
      if has_buttons and rng.chance(0.08) { parade.show.set_button(rng.below(4), rng.chance(0.4)) }
      fate = if rng.chance(0.1) { Fate.all[rng.below(3)] } else { :acknowledged }
      parade.play(levels.map(level => [level; 48]), fate)
    }
  }

  for index in 0..4 { parade.show.rack.set_plugged_in(index, true) }
  parade
}

test "guards agree with the model and keep every rule, whatever else goes on" (seed: u16) {
  var parade = fidgeting_parade(seed, has_buttons: false)
  _ = parade.show.settle()
}

test "buttons keep every rule in a guarded show, and go off with their channels ready" (seed: u16) {
  var parade = fidgeting_parade(seed, has_buttons: true)
  edit show = parade.show
  show.wait(200)
  for index in 0..4 {
    (watch, preamp) = (show.watches[index], show.rack.preamps[index])
    expect watch.is_silenced == watch.is_button_on
    expect preamp.half_db() == watch.target and preamp.is_powered == watch.wants_power
    show.set_button(index, false)
  }

  expect show.settle() <= 5ms
}

// Two channels that are a section, and have each been hot since long before the show's time.
fn hot_pair(first: HalfDb, second: HalfDb) -> Show {
  var show = Show.new(2, first, quick_power)
  show.follow([:gain(1, second)])
  show.driver.guard([0, 1], usual_limit) catch _ { panic("neither is guarded") }
  for index in 0..2 { show.driver.listen(index, [1.0], show.rack.now - 1s) }
  show.wait(1)
  show
}

test "members that are hot at once take one step, even if it settles the second" {
  var show = hot_pair(48, 69)

  // Its fine stage is at the top of its reach, so the board stays at 34.5 dB until its mute.
  show.set_gain(1, 75)
  now = show.rack.now + 1ms
  for index in 0..2 { show.driver.listen(index, [1.0], now) }
  expect show.driver.trims() == [6, 6] and show.driver.is_settled(1, now)
  show.driver.listen(1, [1.0], now + 1ms)
  expect show.driver.trims() == [12, 12]
}

test "a long hot block causes no trim if the channel settled in the middle of it" {
  var show = hot_pair(80, 80)
  show.set_gain(0, each(81, 112))  // One ends with the fine stage, and the other an unmute.
  var driver = show.driver, now = show.rack.now
  while not driver.is_settled(0, now) {
    frame = driver.next_frame(now)
    now += 1ms
    if frame is not none { driver.frame_done(now, true) }
  }

  (began, trim) = each((now - 1ms, 0), (now, 6))
  driver.listen(0, [0.0], began)
  driver.listen(0, [1.0], began + 5ms)
  expect driver.trims() == [trim, trim]
}

test "a hot member at 0 dB takes nothing off the others" {
  var show = hot_pair(80, each(0, 1))
  show.driver.listen(1, [1.0], show.rack.now + 1ms)
  expect show.driver.trims()[0] == 6 * show.watches[1].target
}

test "a hot member whose button is on causes no step, even before it's silent" {
  var show = hot_pair(80, 80)
  show.set_button(0, true)
  show.driver.listen(0, [1.0], show.rack.now + 1ms)
  expect show.driver.trims() == [0, 0]
}

test "a request that's replaced in mid-block doesn't hold up a guard's step" {
  var show = hot_pair(80, 80)
  for half_db in [20, 80] { show.set_gain(0, half_db) }
  show.driver.listen(0, [1.0], show.rack.now + 1ms)
  expect show.driver.trims() == [6, 6]
}

test "one knock costs no gain, however long its block is" {
  var show = Show.new(1, 80, quick_power)
  show.driver.guard([0], usual_limit)
  knock = show.rack.now + 1s
  show.driver.listen(0, [1.0], knock)
  show.driver.listen(0, [1.0], knock + 249ms)
  expect show.driver.trims() == [0]
  show.driver.listen(0, [1.0], knock + 250ms)
  expect show.driver.trims() == [6]
}

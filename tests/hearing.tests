// The driver's own changes aren't taken for hits and don't hide them, and soft strokes are heard.
import random
import ../drums { Drummer, Instrument }
import ../preamp { Driver, Gain, HalfDb, Timing }
import ../simulator { Block, Fate, Preamp }
import ./show { Show, is_cut, quick_power, slow_hardware }
import ./sounds { Groove, clicks, draw_groove, plain_beat }

// What the driver expects of the coming second, in which nothing is played.
fn Show.gaps(self) -> List<Bool> {
  List.filled_by(1000, ms => @driver.strips[0].listener.rhythm.is_gap(@rack.now + ms * 1ms, 40ms))
}

test "the end of a mute isn't taken for a hit" {
  var show = Show.new(1, 64)
  show.wait(1100)
  show.follow([:power(0, true)])
  show.wait(100)
  show.set_gain(0, 30)
  expect show.settle() == 23ms
}

test "no change is taken for a hit, even of a clipped sound" (from: HalfDb, to: HalfDb, ms: u8) {
  var show = Show.new(1, from, each(quick_power, slow_hardware[0]))
  level: F32 = each(0.0001, 0.01, 0.5)
  var howl: Block = [level; 48]
  for at in 24..48 { howl[at] = -level }
  for _ in 0..1100 { show.play([howl]) }
  for at in 0..600 {
    show.set_gain(0, from + (to - from) * min(at, Int(ms)) / max(Int(ms), 1))
    show.play([howl])
  }

  expect show.is_settled() and show.gaps().all(is_gap => is_gap)
}

test "a change isn't taken for a hit, however soon it follows a cut" {
  var show = Show.new(1, 111, Timing { ..quick_power, fade: each(2ms, 20ms, 100ms) })
  show.wait(1100)
  show.set_gain(0, 90)
  show.wait(each(1..50))
  show.set_gain(0, each(117, 89, 127))
  show.wait(400)
  expect show.gaps().all(is_gap => is_gap)
}

test "a rise isn't taken for a hit, even if the knob has wiggled ever since a cut" {
  var show = Show.new(1, 96, quick_power)
  var tone: Block = [0.001; 48]
  for at in 24..48 { tone[at] = -0.001 }
  for ms in 0..1700 {
    show.set_gain(
      0,
      if ms < 1100 {
        96
      } else {
        ms % 3 + if ms < 1500 { 48 } else { 66 }
      },
    )
    show.play([tone])
  }

  expect show.gaps().all(is_gap => is_gap)
}

test "a steady sound that's turned down and up again is still changed at once" {
  var show = Show.new(1, 79, quick_power)
  show.wait(1100)
  for half_db in [58, 79] {
    show.set_gain(0, half_db)
    show.wait(200)
  }

  show.set_gain(0, 30)
  expect show.settle() == 33ms  // The mute takes 15 ms, and the fine stage then finishes.
}

test "a rise whose answer is lost isn't taken for a hit" {
  var show = Show.new(1, 64, quick_power)
  groove = clicks(600, [0, 100])
  _ = show.groove_until(4 * 600 + 545, groove)
  show.set_gain(0, 100)
  expect show.groove_for(1, groove, :answer_lost).cut + show.groove_for(20, groove, :lost).cut == 0
  _ = show.finish_between_hits(groove)
}

// The simulator's boards act on a frame just as they answer it, but a real one does so sooner.
test "a rise that's heard before it's answered isn't taken for a soft stroke" {
  var driver = Driver.new(1), factor = F32(50)
  driver.set_gain(0, Gain { half_db: 48 })
  asked_at = 2000 + each(70..95)
  for ms in 0..asked_at + 5 {
    if ms == 1000 { driver.set_gain(0, Gain { half_db: 42 }) }
    if ms == asked_at { driver.set_gain(0, Gain { half_db: 69 }) }
    frame = driver.next_frame(ms * 1ms)
    if frame?.command == :fine(21) { factor *= 4.73 }
    driver.listen(0, plain_beat.block(ms).map(sample => sample * factor), (ms + 1) * 1ms)
    if frame is not none { driver.frame_done((ms + 1) * 1ms, true) }
  }

  // The beat's gaps are from 30 to 60 ms after a stroke.
  expect List
    .filled_by(60, ms => (asked_at + 5 + ms) * 1ms)
    .all(now => { not driver.strips[0].listener.rhythm.is_gap(now, 40ms) })
}

// Any higher, and the clicks clip, which flattens them.
type Unclipped = Int where 0 <= it <= 100

test "a hit is heard soon after any change of gain" (from: Unclipped, to: Unclipped) {
  var changed = Show.new(1, from, quick_power), unchanged = Show.new(1, from, quick_power)
  _ = changed.groove_until(1220, clicks(80))
  _ = unchanged.groove_until(1220, clicks(80))
  changed.set_gain(0, to)
  expect changed.groove_for(70, clicks(80)).cut == 0
    and unchanged.groove_for(70, clicks(80)).cut == 0
  expect changed.gaps() == unchanged.gaps()
}

test "a soft hit is heard 30 ms after a cut, even if the fine stage switched late" {
  var show = Show.new(1, 79, quick_power)
  show.wait(1100)
  show.set_gain(0, 58)
  show.wait(30)
  show.play([[0.0002; 48]])
  expect not show.gaps()[0]
}

test "a wiggling knob doesn't hide the hits" {
  var show = Show.new(1, 64, quick_power), drummers = [Drummer.new(:caixa)]
  for turn in 0..each(500, 510, 520, 530, 540) {
    show.set_gain(0, 64 + 6 * (turn % 2))
    _ = show.drum(edit drummers, 2)
  }

  show.set_gain(0, 96)
  expect show.drum(edit drummers, 200) == 0 and show.is_settled()
}

test "a hit that came just after a cut in gain is still expected in the next phrase" {
  groove = clicks(3844, [0, 1385, 1674, 2611, 2686, 3705])
  var show = Show.new(1, 64, quick_power)
  _ = show.groove_until(each(2..8) * groove.bar + 2580, groove)
  show.set_gain(0, 47)
  expect show.groove_for(groove.bar + 90, groove).cut == 0
  show.set_gain(0, 64)
  expect show.groove_for(1200, groove).cut == 0 and show.is_settled()
}

test "a soft stroke between two accents isn't cut" {
  (apart, soft) = each((100, F32(0.0006)), (100, F32(0.0003)), (90, F32(0.000_75)))
  groove = Groove { strokes: [(0, 0.003), (apart, soft)], bar: 2 * apart }
  var show = Show.grooving(56, groove)
  for at in 10_000..10_200 {
    _ = show.groove_until(at, groove)
    var asked = copy show
    asked.set_gain(0, 92)
    expect asked.groove_until(at + 300, groove).cut == 0 and asked.is_settled()
  }
}

// Only rises are asked for, since a cut could take the faintest strokes below silence.
test "no stroke that stands 18 dB above the last one's ring is cut" (seed: u8) {
  var show = Show.opening(56), rng = random.new(seed)
  groove = draw_groove(edit rng)
  _ = show.groove_until(10, groove)
  show.set_gain(0, 42 + rng.below(27))
  start = (2000 / groove.bar + 3) * groove.bar
  for (at, _) in groove.strokes {
    var ms = start + at - 40
    for _ in 0..6 {
      ms += rng.below(12)
      _ = show.groove_until(ms, groove)
      var asked = copy show
      asked.set_gain(0, 70 + rng.below(16))
      while not asked.is_settled() or not asked.rack.preamps[0].is_fully_open() {
        expect asked.groove_for(10, groove).cut == 0
        expect asked.rack.now.ms() < ms + 1300
      }
    }
  }
}

test "soft strokes are still spared when a cable has been loose for a long time" {
  groove = Groove { strokes: [(0, 0.003), (100, 0.0003)], bar: 200 }
  var show = Show.grooving(56, groove)
  _ = show.groove_until(2010, groove)
  show.set_gain(0, each(92, 38))
  back = 14_000 + each(0..10) * 20
  _ = show.groove_until(back, groove, each(Fate.lost, Fate.answer_lost))
  expect show.groove_until(back + 1200, groove).cut == 0 and show.is_settled()
}

// One channel whose sound reaches the driver 30 ms late. A rack passes it on at once.
type LateFeed {
  driver: Driver = Driver.new(1),
  preamp: Preamp = Preamp.new(),
  drummer: Drummer,
  on_the_way: Deque<Block> = Deque(),
  now: Duration = 0s,
}

// Plays for a millisecond, and returns whether that cut a hit.
fn LateFeed.play(edit self) -> Bool {
  frame = @driver.next_frame(@now)
  was_open = @preamp.is_fully_open()
  var block = @drummer.play()
  @preamp.amplify(edit block)
  @now += 1ms
  @on_the_way.push_back(block)
  if @on_the_way.size > 30 and @on_the_way.pop_front() is some(late) {
    @driver.listen(0, late, @now - 30ms)
  }

  if frame is some(sent) {
    @preamp.receive(sent.command)
    @driver.frame_done(@now, true)
  }

  is_cut(@drummer.since_hit, was_open, @preamp)
}

test "no hit is cut when the sound reaches the driver 30 ms late" {
  var feed = LateFeed { drummer: Drummer.new(each(Instrument.all)) }
  feed.driver.set_gain(0, Gain.from_db(28.0))
  for at in 5000..=6708 by 14 {
    while feed.now < at * 1ms { _ = feed.play() }
    var asked = copy feed
    asked.driver.set_gain(0, Gain.from_db(46.0))
    for _ in 0..1300 { expect not asked.play() }
    expect asked.driver.is_settled(0, asked.now) and asked.preamp.half_db() == 92
  }
}

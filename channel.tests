// A channel with a bus to itself, on which a frame takes 1 ms.
type Bench { channel: Channel = Channel {}, now: Duration = 0s }

// Returns each command that's sent in this time, with the millisecond in which it left.
fn Bench.run(edit self, ms: Int, may_mute: Bool = true) -> List<(Int, Command)> {
  var sent = List<(Int, Command)>()
  for at in 0..ms {
    command = @channel.start(@now, may_mute, Timing {})
    @channel.notice_button()
    @now += 1ms
    if command is some(step) {
      @channel.confirm(step, @now, Timing {})
      sent.push((at, step))
    }
  }

  sent
}

fn Bench.aim_for(edit self, half_db: HalfDb, ms: Int = 100) -> List<(Int, Command)> {
  @channel.target = half_db
  @run(ms)
}

fn settled_at(half_db: HalfDb) -> Bench {
  var bench = Bench {}
  _ = bench.aim_for(half_db, 400)
  expect bench.channel.is_settled(bench.now)
  bench
}

test "at first nothing is known, so everything is set under a mute" {
  var bench = Bench {}
  expect bench.aim_for(20, 400)
    == [(0, :mute), (3, :power(false)), (4, :relays(1)), (5, :fine(4)), (304, :unmute)]
}

test "a change that the fine stage can reach takes one frame and no mute" {
  var bench = settled_at(40)
  expect bench.aim_for(53, 16) == [(0, :fine(21))] and not bench.channel.is_settled(bench.now)
  expect bench.run(1) == [] and bench.channel.is_settled(bench.now)
}

test "the relays move after the fade, and the mute lasts until the fine stage has switched" {
  var bench = settled_at(48)
  expect bench.aim_for(40) == [(0, :mute), (3, :relays(2)), (4, :fine(8)), (21, :unmute)]
  expect bench.aim_for(72) == [(0, :mute), (3, :relays(4)), (14, :unmute)]
}

test "the power is switched under a mute, and the gain changes in the same one" {
  var bench = settled_at(40)
  bench.channel.wants_power = true
  expect bench.aim_for(30, 400) == [(0, :mute), (3, :power(true)), (4, :fine(-2)), (304, :unmute)]
}

test "the fine stage goes part of the way while a relay change waits" {
  var bench = settled_at(104)
  bench.channel.target = 40
  expect bench.run(100, may_mute: false) == [(0, :fine(-6))] and bench.channel.needs_mute()
}

test "a slip that's corrected during the mute is never heard" {
  var bench = settled_at(40)
  expect bench.aim_for(127, 13) == [(0, :mute), (3, :relays(7))]
  expect bench.aim_for(41) == [(0, :relays(2)), (11, :unmute), (12, :fine(9))]
}

test "a knob that keeps turning doesn't prolong the mute" {
  var bench = settled_at(32)
  _ = bench.aim_for(64, 6)
  for half_db in 65..=68 { _ = bench.aim_for(half_db, 4) }
  expect bench.channel.is_muted == false
}

test "a knob that crosses more relay steps waits for another mute" {
  var bench = settled_at(32)
  expect bench.aim_for(64, 6) == [(0, :mute), (3, :relays(4))]
  expect bench.aim_for(90, 6) == []
  expect bench.aim_for(120, 5) == [(2, :unmute), (3, :mute)]
}

test "a rise that's partly taken back is corrected once by each stage" {
  var bench = settled_at(45)
  expect bench.aim_for(104, 21) == [(0, :mute), (3, :relays(6)), (4, :fine(8))]
  expect bench.aim_for(103, 5) == [(0, :fine(-6))]
  expect bench.aim_for(90, 12) == []
  expect bench.aim_for(89, 5) == [(0, :relays(3))]
  expect bench.aim_for(70, 7) == [(6, :unmute)] and bench.channel.old_setting.gain == 42
}

test "relays that go back leave the fine stage alone, since it's the slower" {
  var bench = settled_at(47)
  _ = bench.aim_for(127, 13)
  expect bench.aim_for(47) == [(0, :relays(2)), (11, :unmute)]
}

test "relays that go back go no higher than the target" {
  var bench = settled_at(72)
  _ = bench.aim_for(127, 13)
  expect bench.aim_for(8) == [(0, :relays(0)), (11, :unmute)]
}

test "a request that's withdrawn as its mute begins leaves the hysteresis where it was" {
  var bench = settled_at(40)
  bench.channel.target = 127
  expect bench.channel.start(bench.now, true, Timing {}) == :mute
  if each(false, true) { bench.channel.confirm(:mute, bench.now, Timing {}) }
  _ = bench.aim_for(40)
  expect bench.aim_for(53) == [(0, :fine(21))]
}

test "a gain that's withdrawn early in a power switch isn't sent at its end" {
  var bench = settled_at(127)
  bench.channel.wants_power = true
  expect bench.aim_for(40, 4) == [(0, :mute), (3, :power(true))]
  expect bench.aim_for(127, 280) == []
  expect bench.aim_for(126, 100) == [(0, :fine(14)), (20, :unmute)]
}

test "the gain follows the knob while the power settles" {
  var bench = settled_at(40)
  bench.channel.wants_power = true
  _ = bench.aim_for(127, 100)
  expect bench.aim_for(70, 100) == [(0, :relays(4)), (1, :fine(6))]
  expect bench.aim_for(99, 200) == [(0, :relays(6)), (1, :fine(3)), (104, :unmute)]
}

test "a wiggle across the edge of the fine stage's reach takes one mute" (ms: u8) {
  var bench = settled_at(40), mutes = 0
  for turn in 0..40 {
    sent = bench.aim_for(54 - turn % 2, Int(ms) % 30 + 1)
    mutes += sent.count(((_, command)) => command is :mute)
  }

  expect mutes == 1 and bench.channel.relays == 3
}

test "a command that isn't acknowledged is sent again" {
  var bench = settled_at(48), sent = List<Command>()
  bench.channel.target = 40
  for _ in 0..50 {
    if bench.channel.start(bench.now, true, Timing {}) is some(lost) {
      sent.push(lost)
      expect bench.run(1) == [(0, lost)]
    }

    bench.now += 1ms
  }

  expect sent == [:mute, :relays(2), :fine(8), :unmute] and bench.channel.is_settled(bench.now)
}

test "a mute that's called off ends in an unmute, and the change takes another" {
  var bench = settled_at(48)
  (bench.channel.target, bench.channel.wants_power) = (40, each(false, true))
  expect bench.channel.start(bench.now, true, Timing {}) == :mute
  bench.channel.call_off_mute(bench.now, Timing {})
  expect bench.run(100, may_mute: false) == [(0, :unmute), (1, :fine(-6))]
  expect bench.run(1) == [(0, :mute)]
}

test "the mute that sets a channel up isn't called off" {
  var bench = Bench {}
  expect bench.channel.start(bench.now, true, Timing {}) == :mute
  bench.channel.call_off_mute(bench.now, Timing {})
  expect bench.run(1, may_mute: false) == [(0, :mute)]
}

fn Bench.switch_button(edit self, is_on: Bool, ms: Int = 100) -> List<(Int, Command)> {
  @channel.is_button_on = is_on
  @run(ms, may_mute: false)
}

test "the button takes one frame each way, and doesn't wait for a gap" {
  var bench = settled_at(80)
  expect bench.switch_button(true, 0) == [] and not bench.channel.is_settled(bench.now)
  expect bench.switch_button(true) == [(0, :mute)]
  expect bench.switch_button(false, 1) == [(0, :unmute)] and bench.channel.is_settled(bench.now)
}

test "while the button is on, the board follows every request exactly" {
  var bench = settled_at(56)
  _ = bench.switch_button(true)
  expect bench.aim_for(100) == [(0, :relays(6)), (1, :fine(4))]
  expect bench.aim_for(105) == [(0, :fine(9))]
  expect bench.aim_for(20) == [(0, :relays(1)), (1, :fine(4))]
  bench.channel.wants_power = true
  expect bench.run(400) == [(0, :power(true))]
  expect bench.switch_button(false) == [(0, :unmute)]
}

test "a mute that had stopped following the knob follows it again under the button" {
  var bench = settled_at(32)
  expect bench.aim_for(64, 6) == [(0, :mute), (3, :relays(4))]
  bench.channel.target = 122
  expect bench.switch_button(true) == [(0, :relays(7)), (1, :fine(10))]
}

test "a change that's made as the button goes off is finished in the same mute" {
  var bench = settled_at(56)
  _ = bench.switch_button(true)
  _ = bench.aim_for(57)
  bench.channel.target = 100
  expect bench.switch_button(false) == [(0, :relays(6)), (1, :fine(4)), (18, :unmute)]
}

test "a channel that's forgotten keeps its button on" {
  var bench = settled_at(20)
  _ = bench.switch_button(true)
  bench.channel.forget()
  expect bench.run(400) == [(0, :mute), (3, :power(false)), (4, :relays(1)), (5, :fine(4))]
}

test "a knob that goes on down after the button is off doesn't keep the channel silent" {
  var bench = settled_at(100)
  _ = bench.switch_button(true)
  bench.channel.target = 99
  expect bench.switch_button(false, 10) == [(0, :fine(3))]
  expect bench.aim_for(98, 10) == [(7, :unmute), (8, :fine(2))]
}

test "a rise as the button goes off is made in that mute, even if it began as a gain mute" {
  var bench = settled_at(32)
  expect bench.aim_for(64, 6) == [(0, :mute), (3, :relays(4))]
  expect bench.switch_button(true) == []
  bench.channel.target = 112
  expect bench.switch_button(false) == [(0, :relays(7)), (11, :unmute)]
}

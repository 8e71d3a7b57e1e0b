// The harm that a guard must never do.
part of proved

// Anything that can be done to a driver, in any order.
pub type Event = call(Call) | next_frame(Duration) | frame_done(Duration, Bool)

fn deliver(edit driver: Driver, event: Event) {
  match event {
    :call(call) => make_call(edit driver, call)
    :next_frame(now) => _ = driver.next_frame(now)
    :frame_done(now, is_acknowledged) => driver.frame_done(now, is_acknowledged)
  }
}

// From when a section is guarded until it's released, every member's target is its request less the
// same trim, down to 0 dB. That trim never shrinks or passes the limit, and only a member's sound
// makes it grow. That's from any state, whatever other sections there are.
pub fn keeps_its_balance(
  edit driver: Driver,
  section: [Size],
  limit: HalfDb,
  member: Size,
  events: [Event],
) -> Bool {
  require section.has(member)
  claim result

  driver.guard(section, Gain { half_db: limit }) catch _ { return true }
  var trim: HalfDb = 0
  for event in events {
    invariant is_one_section(driver, section, limit, trim)

    if event is :call(:release(named, _)) and section.has(named) { return true }
    prove section.has(section[0]) and driver.strips[section[0]].trimmer.guard is not none
    deliver(edit driver, event)
    prove driver.strips[section[0]].trimmer.guard is not none
    before = replace(edit trim, driver.status(section[0], 0s).trim?.half_db else return false)
    is_member_heard = event is :call(:listen(heard, _, _)) and section.has(heard)
    if trim < before or trim > limit or (trim > before and not is_member_heard) { return false }

    status = driver.status(member, 0s)
    if status.target.half_db != max(status.request.half_db - trim, 0) { return false }
  }

  true
}

spec fn is_one_section(driver: Driver, section: [Size], limit: HalfDb, trim: HalfDb) -> Bool {
  trim <= limit
    and every member in section { member < driver.strips.size }
    and every index, strip in driver.strips {
      if section.has(index) {
        strip.trimmer.guard == Guard { first_member: section[0], limit, trim }
      } else {
        strip.trimmer.guard?.first_member != section[0]
      }
    }
}

// While a member's board answers no frame, because it's dead or because its mute is waiting for a
// gap, its sound takes one step at most, however long and hot it is. The run stops if its own knob
// is turned or its guard is released.
pub fn never_runs_down(edit driver: Driver, watched: Size, events: [Event]) -> Bool {
  require watched < driver.channels()
  claim result

  var taken_off = 0
  for event in events {
    invariant watched < driver.channels() and 0 <= taken_off <= 6
    invariant if taken_off > 0 { is_above_target(driver.strips[watched].channel) }

    if event is :frame_done(_, true) and driver.on_the_bus?.channel == watched { return true }
    if event is :call(:set_gain(channel, _)) and channel == watched { return true }
    before = driver.status(watched, 0s).trim else return true
    deliver(edit driver, event)
    after = driver.status(watched, 0s).trim else return true
    if event is :call(:listen(heard, _, _)) and heard == watched {
      taken_off += after.half_db - before.half_db
    }

    if taken_off > 6 { return false }
  }

  true
}

spec fn is_above_target(channel: Channel) -> Bool {
  if channel.known_gain() is some(gain) { gain > channel.target }
}

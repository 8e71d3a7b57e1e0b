// How the channels share the bus.
part of proved

// A request that's replaced before the next frame leaves the driver as if it had never been made,
// so nothing of it can be sent.
pub fn forgets_replaced_requests(
  driver: Driver,
  channel: Size,
  first: Request,
  second: Request,
) -> ProofOnly<Bool> {
  require channel < driver.channels()
  claim result

  var corrected = driver, direct = driver
  ask(edit corrected, channel, first)
  ask(edit corrected, channel, second)
  ask(edit direct, channel, second)
  proof_only(identical(corrected, direct))
}

fn ask(edit driver: Driver, channel: Size, request: Request) {
  driver.set_gain(channel, Gain { half_db: request.half_db })
  driver.set_power(channel, request.is_powered)
  driver.set_mute_button(channel, request.is_button_on)
}

// While a channel has a step that's ready to go, the bus is never idle, and it gets a frame before
// the others have had 14 for each channel. That's from any state, whatever the others ask for and
// whether or not they answer. Its own board mustn't be dead, and a mute's wait for a gap is left
// out.
pub fn never_starves(edit driver: Driver, watched: Size, start: Duration, turns: [Turn]) -> Bool {
  require watched < driver.channels(), not driver.is_bus_busy()
  claim result

  var request = request_of(driver.strips[watched])
  var now = start
  for frames, turn in turns {
    // `make_calls` needs this, to say what the crew's calls leave alone.
    invariant has_request(driver.strips[watched], request)
    invariant frames + driver.frames_ahead_of(watched) <= 14 * driver.channels()

    now += turn.wait
    _ = make_calls(edit driver, watched, edit request, turn.calls)
    strip = driver.strips[watched]
    if strip.link.is_dead() or strip.channel.next_command(now, false, driver.timing) is none {
      return true
    }

    frame = driver.next_frame(now) else return false
    if frame.channel == watched { return true }
    if frames >= 14 * driver.channels() { return false }

    _ = make_calls(edit driver, watched, edit request, turn.later_calls)
    now += turn.answer else 0s
    driver.frame_done(now, turn.answer is not none)
  }

  true
}

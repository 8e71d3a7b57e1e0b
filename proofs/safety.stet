// No frame does harm, and what the driver says of a channel is true.
part of proved

// Whichever frames and answers are lost:
// - No frame arrives that could cause a click, a thump or too high a gain (`Board.is_harmless`).
// - A channel that's said to be settled is unmuted and calm, with its button off, at exactly its
//   target and the power last asked for. It's never said to be while its own frame is on the bus.
// - A frame for the power carries what was last asked for.
// - When an unmute leaves, the gain that the driver has on record is the board's own.
// - The button reads back as it was last switched. While it's on, no unmute leaves, and until the
//   board is muted, a mute is ready without a gap and nothing else is sent.
//
// The board may start in any state, and be in any state when it's set up again, with one exception.
// If it has been sent nothing since its last set-up, it's taken to have kept its old setting.
// That's untrue of a board that restarted in the middle of that set-up.
pub fn is_always_safe(
  channels: Size,
  timing: Timing,
  patience: Delay,
  watched: Size,
  edit board: Board,
  turns: [Turn],
) -> Bool {
  require watched < channels
  claim result

  var driver = Driver.new(channels, timing, patience), now = 0s, phase = Phase.setting_up
  var request = Request { half_db: 0, is_powered: false, is_button_on: false, trim: none }
  for turn in turns {
    // This holds at first because a new driver believes nothing, and every turn keeps it true.
    invariant is_in_step(driver, watched, board, phase, request, timing)

    now += turn.wait
    if make_calls(edit driver, watched, edit request, turn.calls) {
      set_up_again(edit board, edit phase, turn.restarted)
    }

    if driver.is_settled(watched, now) and not is_as_asked(board, request, now) { return false }
    if driver.status(watched, now).is_button_on != request.is_button_on { return false }
    next = driver.strips[watched].channel.next_command(now, false, timing)
    if not mutes_for_button(next, board, request) { return false }
    if not carry_frame(
      edit driver,
      watched,
      edit board,
      edit phase,
      edit request,
      edit now,
      timing,
      turn,
    ) {
      return false
    }
  }

  true
}

// Lets one frame leave, arrive and be answered, or be lost. Returns false if that broke a promise.
fn carry_frame(
  edit driver: Driver,
  watched: Size,
  edit board: Board,
  edit phase: Phase,
  edit request: Request,
  edit now: Duration,
  timing: Timing,
  turn: Turn,
) -> Bool {
  proved require is_in_step(driver, watched, board, phase, request, timing)
  claim result and is_in_step(driver, watched, board, phase, request, timing)

  frame = driver.next_frame(now) else return true
  is_watched = frame.channel == watched
  new_setting = request.target()
  if is_watched {
    if not may_leave(frame.command, driver.strips[watched].channel, board, request) { return false }
    phase = phase.after_sending(frame.command)
  }

  is_set_up = make_calls(edit driver, watched, edit request, turn.later_calls)
  if is_watched and driver.is_settled(watched, now) { return false }
  if turn.travel is some(travel) {
    now += travel
    if is_watched {
      if not board.is_harmless(frame.command, now, new_setting) { return false }
      board.receive(frame.command, now, timing)
    }
  }

  // The answer may be from before the restart.
  is_answered = turn.travel is not none and turn.answer is not none
  if is_set_up {
    set_up_again(edit board, edit phase, turn.restarted)
  } else if is_watched and is_answered and frame.command is :unmute and phase is :setting_up {
    phase = :untouched
  }

  now += turn.answer else 0s
  driver.frame_done(now, is_answered)
  true
}

fn is_as_asked(board: Board, request: Request, now: Duration) -> Bool {
  board.gain() == request.target()
    and board.is_powered == request.is_powered
    and board.is_calm(now)
    and not board.is_muted
    and not request.is_button_on
}

// Whether this command is a mute, if the button is on and the board is playing.
fn mutes_for_button(command: Command?, board: Board, request: Request) -> Bool {
  not request.is_button_on or board.is_muted or command == :mute
}

// Whether a command that's leaving keeps the promises on the button, the power and the record.
fn may_leave(command: Command, channel: Channel, board: Board, request: Request) -> Bool {
  mutes_for_button(command, board, request) and match command {
    :power(is_on) => is_on == request.is_powered
    :unmute => not request.is_button_on and channel.known_gain() == board.gain()
    :mute | :relays(_) | :fine(_) => true
  }
}

// What the watched board has been sent, as far as that bears on its old setting.
type Phase =
  // It's being set up, and has been sent nothing else since its last set-up ended.
  | setting_up_untouched
  | setting_up
  // It has been sent nothing since its set-up ended.
  | untouched
  | in_use

fn Phase.after_sending(self, command: Command) -> Phase {
  match self {
    :untouched | :in_use => :in_use
    :setting_up_untouched | :setting_up => if command is :unmute { :setting_up } else { self }
  }
}

// An untouched board keeps its old setting through a restart. Any other may have been heard at any
// gain since, if it restarted before a frame that it was sent.
fn set_up_again(edit board: Board, edit phase: Phase, restarted: Board?) {
  is_untouched = phase is :untouched | :setting_up_untouched
  old_setting = board.old_setting
  board = restarted else board
  if is_untouched { board.old_setting = old_setting }
  phase = if is_untouched { :setting_up_untouched } else { :setting_up }
}

// The rest is the invariant, which ties the driver's records to the board.
spec fn is_in_step(
  driver: Driver,
  watched: Size,
  board: Board,
  phase: Phase,
  request: Request,
  timing: Timing,
) -> Bool {
  if watched >= driver.strips.size { return false }
  channel = driver.strips[watched].channel
  driver.timing == timing
    and driver.on_the_bus is none
    and has_request(driver.strips[watched], request)
    and knows(channel, board)
    and knows_old_setting(channel, board, phase)
    // So never_chatters can start in any long mute, unless a frame for the relays is unanswered.
    and (if channel.stage is :moving_relays {
      channel.is_muted == true and channel.relays != channel.planned_relays
    })
    // So it and mutes_are_brief can start from any channel that's audible.
    and (if channel.is_muted == false {
      has_relays_at_rest(channel) and not channel.mute.is_long()
    })
}

// All that a channel believes about its board is true.
spec fn knows(channel: Channel, board: Board) -> Bool {
  (if channel.is_muted == true { board.is_muted and board.fading_until <= channel.silent_at })
    and (if channel.is_muted == false { not board.is_muted and board.old_setting == board.gain() })
    and (if channel.is_muted == false and channel.known_gain() is some(gain) {
      channel.old_setting.gain == gain
    })
    and (if channel.is_powered is some(is_on) {
      board.is_powered == is_on and board.thumping_until <= channel.calm_at
    })
    and (if channel.relays is some(relays) {
      board.relays == relays and board.bouncing_until <= channel.calm_at
    })
    and (if channel.fine is some(fine) {
      board.fine == fine and board.switching_until <= channel.calm_at
    })
}

// The old gain that it goes by is no higher than the real one, and a restart can't make it so.
spec fn knows_old_setting(channel: Channel, board: Board, phase: Phase) -> Bool {
  record = channel.old_setting
  channel.mute.is_set_up() == (phase is :setting_up | :setting_up_untouched)
    and match record.trust {
      :doubted => true
      :assumed => record.gain <= max(board.old_setting, 0)
      :sure => record.gain <= max(board.old_setting, 0)
        and (phase is :untouched
          or (phase is :setting_up_untouched
            and (channel.is_muted == true or channel.relays is none)))
    }
}

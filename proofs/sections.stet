// The terms that the claims on guards use. They restate the rules with figures of their own.
part of preamp

// The bus, the turns and what's known of each board are as they were. Targets may have changed.
spec fn Driver.has_only_aimed(self, before: Driver) -> Bool {
  @timing == before.timing
    and @on_the_bus == before.on_the_bus
    and @is_frame_stale == before.is_frame_stale
    and @next_turn == before.next_turn
    and @strips.size == before.strips.size
    and @total_priority() == before.total_priority()
    and every index in 0..@strips.size {
      @strips[index].channel
          == before.strips[index].channel.with_target(@strips[index].channel.target)
        and @strips[index].link.misses == before.strips[index].link.misses
        and @strips[index].priority_left() == before.strips[index].priority_left()
        and @strips[index].schedule.button_priority == before.strips[index].schedule.button_priority
    }
}

internal spec fn Strip.has_aim_of(self, before: Strip) -> Bool {
  @trimmer.request == before.trimmer.request and @trimmer.guard == before.trimmer.guard
}

spec fn Driver.can_guard(self, section: [Size]) -> Bool {
  section.size > 0 and every at in 0..section.size {
    @strips[section[at]].trimmer.guard is none and not section[..at].has(section[at])
  }
}

// Whether a hot block that ends now is to grow its section's trim.
spec fn Strip.calls_for_step(self, now: Duration) -> Bool {
  began = min(@listener.heard_at, now)
  @trimmer.spell is some(spell)
    and now - spell.last_hot < 4s
    and now - spell.began >= 250ms
    and @channel.is_settled(began)
    and @trimmer.changed_at <= began
    and @channel.target > 0
}

// Its trim has grown by 3 dB, or by what was left of the limit, if it had this guard.
spec fn Strip.has_followed(self, before: Strip, stepping: Guard?) -> Bool {
  if before.trimmer.guard is some(held) and stepping == held {
    @trimmer.request == before.trimmer.request
      and @trimmer.guard == Guard { ..held, trim: min(held.trim + 6, held.limit) }
  } else {
    @has_aim_of(before)
  }
}

// It's unguarded, with its gain kept or restored, if it had this guard.
spec fn Strip.has_left(self, before: Strip, ending: Guard?, way: Release) -> Bool {
  if before.trimmer.guard is some(held) and ending == held {
    @trimmer.guard is none
      and @trimmer.request
        == if way is :keep { before.channel.target } else { before.trimmer.request }
  } else {
    @has_aim_of(before)
  }
}

// What a channel's guard knows of it: the crew's request, the trim, and how hot its sound has been.
import ./channel { Channel }
import ./clock { long_ago }
import ./gain { HalfDb }
import ./guard { Guard }
import ./spell { Spell, after_hot_block }

pub data Trimmer {
  request: HalfDb = 0,
  guard: Guard? = none,
  // Its latest spell of hot sound, which may be over. An unguarded channel has spells too.
  spell: Spell? = none,
  // When it was last unmuted or trimmed. Either can leave it settled at once, in mid-block.
  changed_at: Duration = long_ago,
}

// The gain that the channel should have.
pub fn Trimmer.target(self) -> HalfDb { max(@request - (@guard?.trim else 0), 0) }

pub fn Trimmer.note_hot_block(edit self, now: Duration) { @spell = after_hot_block(@spell, now) }

pub fn Trimmer.is_in_spell(self, now: Duration) -> Bool {
  @spell is some(spell) and spell.is_going_on(now)
}

// Whether a hot block that began at this time is reason for a step. The channel has to have been
// settled at its present target ever since, or the guard may already have answered that sound.
pub fn Trimmer.is_step_due(self, began: Duration, channel: Channel) -> Bool {
  @spell is some(spell)
    and spell.is_more_than_a_knock()
    and began >= @changed_at
    and channel.is_settled(began)
    and channel.target > 0
}

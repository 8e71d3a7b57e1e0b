// How much a guard against clipping takes off its section.
import ./gain { HalfDb }

// Each step takes off 3 dB.
const step = 6

// Every member of a section holds the same guard, so that making one doesn't allocate.
pub data Guard {
  // The member that was named first. It's in no other section, so it tells this one from the rest.
  first_member: Size,
  limit: HalfDb,
  trim: HalfDb = 0,
} where trim <= limit

pub fn Guard.after_step(self) -> Guard { Guard { ..self, trim: min(@trim + step, @limit) } }

// What becomes of the members' gains when their guard ends.
pub type Release =
  // Each one's target becomes its request, so nothing changes.
  | keep
  // Each one rises to its request.
  | restore

pub type GuardError = empty_section | named_twice(Size) | already_guarded(Size)

GuardError is Shown {
  fn text(self) -> Text {
    match self {
      :empty_section => "a section needs at least one channel"
      :named_twice(channel) => "channel {channel} is named twice"
      :already_guarded(channel) => "channel {channel} is already guarded"
    }
  }
}

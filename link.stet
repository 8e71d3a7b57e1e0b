// Whether a board is answering its frames.

// A board that misses a frame and then this many retries is taken to be dead. Until it answers
// again it has no priority, and no turn of its own.
const max_retries = 2

pub type Link {
  // How many frames in a row it hasn't acknowledged.
  pub readonly misses: Size = 0,
}

pub fn Link.new() -> Link { Link {} }

pub fn Link.is_answering(self) -> Bool { @misses == 0 }

pub fn Link.is_dead(self) -> Bool { @misses > max_retries }

pub fn Link.note_answer(edit self) { @misses = 0 }

pub fn Link.note_miss(edit self) {
  if not @is_dead() { @misses += 1 }
}

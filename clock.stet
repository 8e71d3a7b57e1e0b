// The caller's clock may start anywhere, even below zero, so no reading of it is special.

// When something last happened, if it never has. It's the lowest Duration, so nothing waits for it.
pub const long_ago = Duration.from_ms(Int.min_value())

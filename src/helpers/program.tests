// For tests that drive the screen.

pub const up = "\x1b[A"
pub const down = "\x1b[B"
pub const right = "\x1b[C"
pub const left = "\x1b[D"
pub const escape = "\x1b"
pub const home = "\x1b[H"
pub const end = "\x1b[F"

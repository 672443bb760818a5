// What a terminal sends for each key that the tests press.
pub const up = "\x1b[A"
pub const down = "\x1b[B"
pub const right = "\x1b[C"
pub const end = "\x1b[F"
pub const alt_up = "\x1b[1;3A"
pub const alt_down = "\x1b[1;3B"
pub const ctrl_home = "\x1b[1;5H"
pub const ctrl_end = "\x1b[1;5F"
pub const page_up = "\x1b[5~"
pub const page_down = "\x1b[6~"
pub const shift_tab = "\x1b[Z"
pub const f1 = "\x1bOP"
pub const f2 = "\x1bOQ"
pub const f3 = "\x1bOR"
pub const escape = "\x1b"
pub const backspace = "\x7f"

pub fn ctrl(letter: u8) -> Text { "{Char(letter & 0x1f)}" }

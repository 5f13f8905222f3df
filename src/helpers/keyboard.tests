// What a terminal sends for each key.

pub const escape = "\x1b"
pub const up = "\x1b[A"
pub const down = "\x1b[B"
pub const right = "\x1b[C"
pub const left = "\x1b[D"
pub const home = "\x1b[H"
pub const page_up = "\x1b[5~"
pub const page_down = "\x1b[6~"
pub const shift_tab = "\x1b[Z"
pub const backspace = "\x7f"
pub const delete = "\x1b[3~"

pub const ctrl_c = "\x03"
pub const ctrl_r = "\x12"
pub const ctrl_u = "\x15"
pub const ctrl_w = "\x17"
pub const ctrl_y = "\x19"
pub const ctrl_z = "\x1a"

// These answer a question. The first button keeps the entry, goes back or quits without exporting.
// The second removes the entry, replaces the files or exports and quits.
pub const first_button = "\r"
pub const second_button = "\t\r"

// Removes the selected entry, and answers the question.
pub const remove = "{delete}{second_button}"

pub fn pasted(text: Str) -> Text { "\x1b[200~{text}\x1b[201~" }

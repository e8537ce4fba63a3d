// Where the browser keeps things. They're spelled out here, and not taken from the program, since a
// changed key would lose what players have saved.

pub const results_key = "left-a-bit.progress"
pub const draft_key = "left-a-bit.draft"

// `puzzle` is written as in "street-3" or "night-2027-01-08".
pub fn key_of_game(puzzle: Str) -> Text { "left-a-bit.game.{puzzle}" }

pub fn is_entry_key(key: Str) -> Bool { key.starts_with("left-a-bit.listed.") }

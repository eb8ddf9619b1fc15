// The trackers and tickets in saves/, which earlier versions wrote. Every later version has to read
// them, so don't edit them or write them again. A .hex file holds the binary form of its .json.

// One outcome has been judged at horizon 5 in group "bus", and prediction number 1 is open.
pub const first_version: Str = embed "saves/first_version.json"

// Its levels are 50% and 60%, and its window is 5. Seven outcomes have been judged, and one
// prediction is open, with 9 to 15 at both levels.
pub const two_levels: Str = embed "saves/first_version_two_levels.json"

// It's just after a backlog of 3,000, with the upper side 61 misses in debt. That version would
// have given -3 to 3.5 next.
pub const backlog: Str = embed "saves/first_version_backlog.json"

// Both sides are at the median, which is a balance of 4,000,000, but the lower one holds more.
pub const pushed_back: Str = embed "saves/first_version_pushed_back.json"

// The last version without scales saved these. A forecast of 20 is open, with 19 to 24 at 50%.
pub const before_scales: Str = embed "saves/before_scales.json"
pub const before_scales_hex: Str = embed "saves/before_scales.hex"
pub const before_scales_ticket: Str = embed "saves/before_scales_ticket.json"
pub const before_scales_ticket_hex: Str = embed "saves/before_scales_ticket.hex"

// The last version without crowds saved these, and would have given 74 to 333 next. Withdrawn
// predictions had raised its patience, and its lower side had saved up hits from before a restart.
pub const before_crowds: Str = embed "saves/before_crowds.json"
pub const before_crowds_hex: Str = embed "saves/before_crowds.hex"

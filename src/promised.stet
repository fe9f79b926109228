// The limits that README.md promises, for claims and `State.rules` to check against.
// The code that keeps each promise has its own constant, on purpose, so that a slip in either one
// breaks a proof or a rule. Don't define one by the other, or use these in that code.

pub const max_tree_nodes = 2_000

// A folded node has at most one part in this many of its tree's total, which is 0.1%.
pub const folded_parts = 1_000

pub const max_minute_bytes = 10.pow(15)
pub const max_hour_bytes = 60 * 10.pow(15)

// This is from an hour's start, so it's a day after the hour ends.
pub const merge_age = 25h

// How far a post's time may be ahead of the server's clock.
pub const max_post_lead = 1h

// For each customer, counting `default`.
pub const max_links = 20

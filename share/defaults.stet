// Defaults that both the server and the page give.

// How many days before it's due a repeat comes back, unless that's changed. An errand that was
// saved before there were ready dates has this too.
pub const default_days_before = 2

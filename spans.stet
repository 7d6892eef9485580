// Bands and periods.

// The frequencies or instants from `start` up to, but not including, `end`.
pub data Span { start: Int, end: Int }

// Spans of time.

// It includes `from` and leaves out `to`, so it's empty unless `from` is the earlier.
pub data Span { from: Moment, to: Moment }

// The end of a span that hasn't ended. It's later than any time that a caller can send.
pub const end_of_time = Moment.from_seconds(300_000_000_000)

pub const all_time = Span { from: Moment.epoch(), to: end_of_time }

pub fn Span.has(self, moment: Moment) -> Bool { @from <= moment < @to }

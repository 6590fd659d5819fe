// Spans of time.

// It includes `from` and leaves out `to`, so it's empty unless `from` is the earlier.
pub data Span { from: Moment, to: Moment }

// The end of a span that hasn't ended. It's later than any time that a caller can send.
pub const end_of_time = Moment.from_seconds(300_000_000_000)

pub const all_time = Span { from: Moment.epoch(), to: end_of_time }

pub fn Span.has(self, moment: Moment) -> Bool { @from <= moment < @to }

pub fn Span.length(self) -> Duration { @to - @from }

pub fn Span.overlap(self, other: Span) -> Span {
  Span { from: max(@from, other.from), to: min(@to, other.to) }
}

// The unbroken parts of `within` that none of the spans has, in order of time.
pub fn gaps(spans: [Span], within: Span) -> List<Span> {
  var found = List<Span>(), reached = within.from
  for span in spans.sorted_by(span => span.from) {
    if span.to <= span.from { continue }
    end = min(span.from, within.to)
    if reached < end { found.push(Span { from: reached, to: end }) }
    reached = max(reached, span.to)
  }

  if reached < within.to { found.push(Span { from: reached, to: within.to }) }
  found
}

// Spans of time.

// It includes `from` and leaves out `to`, so it's empty unless `from` is the earlier.
pub data Span { from: Moment, to: Moment }

// The end of a span that hasn't ended. It's later than any time that a caller can send.
pub const end_of_time = Moment.from_seconds(300_000_000_000)

pub const all_time = Span { from: Moment.epoch(), to: end_of_time }

// Moments are whole microseconds, so a span that begins this much after one just leaves it out.
pub const tick = 1us

pub fn Span.has(self, moment: Moment) -> Bool { @from <= moment < @to }

pub fn Span.is_empty(self) -> Bool { @to <= @from }

pub fn Span.length(self) -> Duration { @to - @from }

pub fn Span.overlap(self, other: Span) -> Span {
  Span { from: max(@from, other.from), to: min(@to, other.to) }
}

pub spec fn covers(spans: [Span], moment: Moment) -> Bool {
  any span in spans { span.has(moment) }
}

pub spec fn Span.contains(self, other: Span) -> Bool { @from <= other.from and other.to <= @to }

// None begins until the earlier ones have ended.
pub spec fn is_in_order(spans: [Span]) -> Bool {
  every later in 0..spans.size {
    every earlier in 0..later { spans[earlier].to <= spans[later].from }
  }
}

// Whether one of the spans has that moment, by a binary search.
pub fn include(spans: [Span], moment: Moment) -> Bool {
  proved require is_in_order(spans) and every span in spans { span.from < span.to }
  claim result == covers(spans, moment)

  next = spans.get(spans.partition_point(span => span.to <= moment)) else return false
  next.from <= moment
}

// The unbroken parts of `within` that none of the spans has, in order of time.
pub fn gaps(spans: [Span], within: Span) -> List<Span> {
  claim every gap in result { gap.from < gap.to and within.contains(gap) }
  claim every moment: Moment {
    covers(result, moment) == (within.has(moment) and not covers(spans, moment))
  }

  // A gap ends only where `within` does, or where one of the spans begins.
  claim every gap in result { gap.to == within.to or covers(spans, gap.to) }

  claim is_in_order(result)

  var found = List<Span>(), reached = within.from
  in_order = spans.sorted_by(span => span.from)
  for index, span in in_order {
    invariant reached >= within.from
    invariant every done in in_order[..index] { done.to <= done.from or done.to <= reached }
    invariant every moment: Moment {
      covers(found, moment)
        == (within.has(moment) and moment < reached and not covers(in_order, moment))
    }

    if span.to <= span.from { continue }
    end = min(span.from, within.to)
    if reached < end { found.push(Span { from: reached, to: end }) }
    reached = max(reached, span.to)
  }

  if reached < within.to { found.push(Span { from: reached, to: within.to }) }
  found
}

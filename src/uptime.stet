// The record of when each platform watched its trough. A span is saved in the same change as its
// crossings, so a platform never counts as watching while its backlog is still to come.
import server/store
import ./spans { Span }

// The end of each span, by platform and start. Spans that touch are joined, so a platform that
// never stops has one row.
pub type Uptime { ends: store.Table<(Text, Moment), Moment> = store.Table() }
pub Uptime is store.Tables

pub fn Uptime.new() -> Uptime { Uptime {} }

pub spec fn Uptime.was_watching(self, platform: Str, moment: Moment) -> Bool {
  any start: Moment {
    @ends.row((platform, start)) is some(end) and start <= moment < end
  }
}

pub spec fn Uptime.had_begun(self, platform: Str, moment: Moment) -> Bool {
  any start: Moment { @ends.row((platform, start)) is not none and start <= moment }
}

pub fn Uptime.add(edit self, platform: Str, span: Span) {
  // Joining spans never covers an outage, and never loses time that was watched.
  claim every id: Text {
    every moment: Moment {
      @was_watching(id, moment)
        == ((old self).was_watching(id, moment) or (id == platform and span.has(moment)))
    }
  }

  claim every id: Text {
    every moment: Moment {
      if (old self).had_begun(id, moment)
          or (id == platform and span.from <= min(moment, span.to)) {
        @had_begun(id, moment)
      }
    }
  }

  // A span with no length is kept, since it shows that the platform was in service by then.
  if span.to < span.from { return }
  var joined = span
  for other in @touching(platform, span) {
    invariant joined.contains(span)
    invariant every moment: Moment {
      if joined.has(moment) {
        span.has(moment) or (old self).was_watching(platform, moment)
      }
    }

    // The only rows that have gone are inside the joined span.
    invariant every id: Text {
      every start: Moment {
        @ends.row((id, start)) == (old @ends).row((id, start))
          or (id == platform
            and @ends.row((id, start)) is none
            and (old @ends).row((id, start)) is some(end)
            and joined.from <= start
            and end <= joined.to)
      }
    }

    @ends.remove((platform, other.from))
    joined = Span { from: min(joined.from, other.from), to: max(joined.to, other.to) }
  }

  @ends.insert((platform, joined.from), joined.to)
}

// The platform's spans that overlap or touch this one, latest first.
pub fn Uptime.touching(self, platform: Str, span: Span) -> List<Span> {
  claim every other in result {
    @ends.row((platform, other.from)) == other.to
      and other.from <= span.to
      and span.from <= other.to
  }

  var found = List<Span>()
  for row in @ends.all().under(platform).through((platform, span.to)).reversed() {
    if row.value() < span.from { break }
    found.push(Span { from: row.key().1, to: row.value() })
  }

  found
}

pub fn Uptime.watched_from(self, platform: Str) -> Moment? {
  claim every moment: Moment {
    @had_begun(platform, moment) == (result is some(first) and first <= moment)
  }

  @ends.all().under(platform).limit(1).keys().first()?.1
}

pub fn Uptime.watched_until(self, platform: Str) -> Moment? {
  @ends.all().under(platform).reversed().limit(1).values().first()
}

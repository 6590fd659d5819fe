// The record of when each platform watched its trough. A span is saved in the same change as its
// crossings, so a platform never counts as watching while its backlog is still to come.
import server/store
import ./spans { Span }

// The end of each span, by platform and start. Spans that touch are joined, so a platform that
// never stops has one row.
pub type Uptime { ends: store.Table<(Text, Moment), Moment> = store.Table() }
pub Uptime is store.Tables

pub fn Uptime.new() -> Uptime { Uptime {} }

pub fn Uptime.add(edit self, platform: Str, span: Span) {
  // A span with no length is kept, since it shows that the platform was in service by then.
  if span.to < span.from { return }
  var joined = span
  for other in @touching(platform, span) {
    @ends.remove((platform, other.from))
    joined = Span { from: min(joined.from, other.from), to: max(joined.to, other.to) }
  }

  @ends.insert((platform, joined.from), joined.to)
}

// The platform's spans that overlap or touch this one, latest first.
pub fn Uptime.touching(self, platform: Str, span: Span) -> List<Span> {
  var found = List<Span>()
  for row in @ends.all().under(platform).through((platform, span.to)).reversed() {
    if row.value() < span.from { break }
    found.push(Span { from: row.key().1, to: row.value() })
  }

  found
}

pub fn Uptime.watched_from(self, platform: Str) -> Moment? {
  @ends.all().under(platform).limit(1).keys().first()?.1
}

pub fn Uptime.watched_until(self, platform: Str) -> Moment? {
  @ends.all().under(platform).reversed().limit(1).values().first()
}

// Decides whether an animal that hasn't been seen has really missed water.
//
// Watched time is never added up across an outage. A solar platform that's down each night would
// soon reach any total, for an animal that drinks each night.
import ./spans { gaps, Span }

// One platform: when it was in service, and when it reported that it was watching.
pub data Watch { service: Span, watched: List<Span> }

// A time when the animal may have been in a paddock, and that paddock's platforms.
pub data Presence { during: Span, platforms: List<Watch> }

// `overdue` has the span that shows it. `unknown` means that it's as long unseen, but may have
// drunk while nothing was watching.
pub type Standing = fine | overdue(Span) | unknown

// The animal wasn't seen at any time in `unseen`.
pub fn standing(unseen: Span, presences: [Presence], limit: Duration) -> Standing {
  if unseen.length() < limit { return :fine }
  for span in gaps(blind_spans(unseen, presences), unseen) {
    if span.length() >= limit { return :overdue(span) }
  }

  :unknown
}

// The times when the animal could have drunk unseen.
fn blind_spans(unseen: Span, presences: [Presence]) -> List<Span> {
  var blind = gaps(presences.map(presence => presence.during), unseen)
  for presence in presences { blind.append(blind_in_paddock(presence)) }
  blind
}

// The animal may use any trough, so one platform that's offline leaves its paddock blind.
fn blind_in_paddock(presence: Presence) -> List<Span> {
  var blind = gaps(presence.platforms.map(platform => platform.service), presence.during)
  for platform in presence.platforms {
    blind.append(gaps(platform.watched, platform.service.overlap(presence.during)))
  }

  blind
}

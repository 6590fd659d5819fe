// Decides whether an animal that hasn't been seen has really missed water.
//
// Watched time is never added up across an outage. A solar platform that's down each night would
// soon reach any total, for an animal that drinks each night.
import ./spans { covers, gaps, Span }

// One platform: when it was in service, when it reported that it was watching, and when its tag
// reader was dead.
pub data Watch { service: Span, watched: List<Span>, reader_dead: List<Span> = [] }

// A time when the animal may have been in a paddock, and that paddock's platforms. If it could
// be there only because a muster missed it, the paddock needn't have one in service.
pub data Presence { during: Span, platforms: List<Watch>, needs_platform: Bool = true }

// The two lists for an animal that has been unseen for the limit. `overdue` has the span that shows
// it. `unknown` means that it may have drunk while nothing was watching.
pub type Standing = overdue(Span) | unknown

// Whether the animal would have been seen, had it come to a platform at that moment.
pub spec fn is_watched(presences: [Presence], moment: Moment) -> Bool {
  (any presence in presences { presence.during.has(moment) }) and all_clear(presences, moment)
}

pub spec fn all_clear(presences: [Presence], moment: Moment) -> Bool {
  every presence in presences {
    if presence.during.has(moment) { is_clear(presence, moment) }
  }
}

spec fn is_clear(presence: Presence, moment: Moment) -> Bool {
  all_watching(presence.platforms, moment)
    and (any_serving(presence.platforms, moment) or not presence.needs_platform)
}

pub spec fn any_serving(platforms: [Watch], moment: Moment) -> Bool {
  any platform in platforms { platform.service.has(moment) }
}

pub spec fn all_watching(platforms: [Watch], moment: Moment) -> Bool {
  every platform in platforms {
    if platform.service.has(moment) {
      covers(platform.watched, moment) and not covers(platform.reader_dead, moment)
    }
  }
}

// The span is long enough, and the animal was watched for and unseen throughout.
pub spec fn shows_thirst(span: Span, unseen: Span, presences: [Presence], limit: Duration) -> Bool {
  unseen.contains(span) and span.to - span.from >= limit and every moment: Moment {
    if span.has(moment) { is_watched(presences, moment) }
  }
}

// The animal wasn't seen at any time in `unseen`.
pub fn standing(unseen: Span, presences: [Presence], limit: Duration) -> Standing {
  require limit > 0s

  // It's overdue exactly when there's a span that shows it.
  claim if result is :overdue(span) { shows_thirst(span, unseen, presences, limit) }
  claim if result is :unknown {
    every span: Span { not shows_thirst(span, unseen, presences, limit) }
  }

  for span in gaps(blind_spans(unseen, presences), unseen) {
    if span.length() >= limit { return :overdue(span) }
  }

  :unknown
}

// The times when the animal could have drunk unseen.
fn blind_spans(unseen: Span, presences: [Presence]) -> List<Span> {
  claim every moment: Moment {
    if unseen.has(moment) { covers(result, moment) == not is_watched(presences, moment) }
  }

  var blind = gaps(presences.map(presence => presence.during), unseen)
  for presence in presences { blind.append(blind_in_paddock(presence)) }
  blind
}

// The animal may use any trough, so one platform that's offline leaves its paddock blind.
fn blind_in_paddock(presence: Presence) -> List<Span> {
  claim every moment: Moment {
    covers(result, moment) == (presence.during.has(moment) and not is_clear(presence, moment))
  }

  var blind = List<Span>()
  if presence.needs_platform {
    blind = gaps(presence.platforms.map(platform => platform.service), presence.during)
  }

  for platform in presence.platforms {
    serving = platform.service.overlap(presence.during)
    blind.append(gaps(platform.watched, serving))
    blind.append(platform.reader_dead.map(dead => dead.overlap(serving)))
  }

  blind
}

// An animal that drinks at least once in every `limit` is never overdue, whenever the platforms
// fail. It's enough that they report the drinks that they watch: an unseen one wasn't watched.
pub proof fn drinker_is_never_overdue(
  unseen: Span,
  presences: [Presence],
  limit: Duration,
  drinks: [Moment],
) {
  require limit > 0s
  require every drink in drinks {
    if unseen.has(drink) { not is_watched(presences, drink) }
  }

  require every span: Span {
    if unseen.contains(span) and span.to - span.from >= limit {
      any drink in drinks { span.has(drink) }
    }
  }

  claim standing(unseen, presences, limit) is not :overdue(_)
}

// Which readings are thrown out. This is worked out for each request and never saved, so it covers
// reports that come late, and a discard that's undone leaves no trace.
import ./spans { all_time, covers, gaps, include, is_in_order, Span, tick }
import ./state { DiscardKey, State }

// For each platform that has discards, the times that they leave.
pub type ThrownOut { kept: Map<Text, List<Span>> }
  claim every _, spans in @kept {
    is_in_order(spans) and every span in spans { span.from < span.to }
  }

pub spec fn ThrownOut.holds(self, platform: Str, at: Moment) -> Bool {
  @kept.get(platform) is some(kept) and not covers(kept, at)
}

// Whether one of that platform's discards has that time, at either end or between them.
spec fn is_discarded(state: State, platform: Str, at: Moment) -> Bool {
  any key: DiscardKey {
    (its_platform, from, _) = key
    its_platform == platform
      and state.discards.row(key) is some(discard)
      and from <= at <= discard.to
  }
}

// This reads every discard, so call it once, and not for each animal.
pub fn ThrownOut.new(state: State) -> ThrownOut {
  claim every platform: Text {
    every at: Moment {
      if state.platforms.row(platform) is not none and all_time.has(at) {
        result.holds(platform, at) == is_discarded(state, platform, at)
      }
    }
  }

  var kept = Map<Text, List<Span>>()
  platforms = state.platforms.all().keys()
  for index, platform in platforms {
    invariant every id, spans in kept {
      every at: Moment {
        covers(spans, at) == (all_time.has(at) and not is_discarded(state, id, at))
      }
    }

    invariant every id in platforms[..index] {
      kept.has(id) or every at: Moment { not (all_time.has(at) and is_discarded(state, id, at)) }
    }

    discarded = discarded_times(state, platform)
    if not discarded.is_empty() { kept[platform] = gaps(discarded, all_time) }
  }

  ThrownOut { kept }
}

fn discarded_times(state: State, platform: Str) -> List<Span> {
  claim every at: Moment {
    if all_time.has(at) { covers(result, at) == is_discarded(state, platform, at) }
  }

  state.discards.all()
    .under(platform)
    .to_list()
    .map((((_, from, _), discard)) => Span { from, to: discard.to + tick })
}

pub fn ThrownOut.has(self, platform: Str, at: Moment) -> Bool {
  claim result == @holds(platform, at)

  kept = @kept.get(platform) else return false
  not include(kept, at)
}

// Which readings are thrown out. This is worked out for each request and never saved, so it covers
// reports that come late.
import ./readers { tick }
import ./spans { all_time, gaps, Span }
import ./state { State }

// For each platform that has discards, the times that they leave, in order.
pub type ThrownOut { kept: Map<Text, List<Span>> }

// This reads every discard, so call it once, and not for each animal.
pub fn ThrownOut.new(state: State) -> ThrownOut {
  var kept = Map<Text, List<Span>>()
  for platform in state.platforms.all().keys() {
    discarded = state.discards.all()
      .under(platform)
      .to_list()
      .map((((_, from, _), discard)) => { Span { from, to: discard.to + tick } })

    if not discarded.is_empty() { kept[platform] = gaps(discarded, all_time) }
  }

  ThrownOut { kept }
}

pub fn ThrownOut.has(self, platform: Str, at: Moment) -> Bool {
  kept = @kept.get(platform) else return false
  next = kept.get(kept.partition_point(span => span.to <= at)) else return true
  at < next.from
}

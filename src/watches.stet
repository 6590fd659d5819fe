// Looks up the platforms wherever an unseen animal may have been, for src/watering.stet to judge.
import ./spans { end_of_time, Span }
import ./state { Platform, State }
import ./stays { Stay }
import ./watering { all_clear, all_watching, any_serving, Presence, Standing, Watch }
import ./whereabouts { fits, is_in_order, leg, Place, Trail }

// An animal's standing, going by the platforms in every paddock that it may have been in.
pub fn standing(state: State, trail: Trail, unseen: Span, limit: Duration) -> Standing {
  require limit > 0s
  proved require is_in_order(trail.clues) and trail.start <= unseen.from
  claim if result is :overdue(span) { unseen.contains(span) and span.to - span.from >= limit }

  // Wherever the animal really was in that span, no platform there was offline. Unless a muster
  // had missed it, there was a platform, so it couldn't have drunk there unseen.
  claim if result is :overdue(span) {
    every path: List<Place> {
      if fits(path, trail) {
        every index, place in path {
          every moment: Moment {
            if place.paddock is some(paddock)
                and leg(trail, index).has(moment)
                and span.has(moment) {
              has_none_offline(state, paddock, moment)
                and (place.is_missed or has_platform(state, paddock, moment))
            }
          }
        }
      }
    }
  }

  places = whereabouts.possible_stays(trail, unseen.to)
  anyway = presences(state, places.anyway, unseen, needs_platform: true)

  // More paddocks can only hold it back, so those needn't be looked up once it's unknown.
  if watering.standing(unseen, anyway, limit) is :unknown { return :unknown }
  if_missed = presences(state, places.if_missed, unseen, needs_platform: false)
  watering.standing(unseen, anyway + if_missed, limit)
}

spec fn has_platform(state: State, paddock: Str, moment: Moment) -> Bool {
  any id: Text { is_serving(state, id, paddock, moment) }
}

// Every platform in service there has reported on that moment, and could read tags then.
spec fn has_none_offline(state: State, paddock: Str, moment: Moment) -> Bool {
  every id: Text {
    if is_serving(state, id, paddock, moment) {
      state.uptime.was_watching(id, moment) and not state.readers.was_dead(id, moment)
    }
  }
}

spec fn is_serving(state: State, id: Str, paddock: Str, moment: Moment) -> Bool {
  state.platforms.row(id) is some(platform)
    and platform.paddock == paddock
    and (platform.since <= moment or state.uptime.had_begun(id, moment))
    and moment < (platform.retired_at else end_of_time)
}

fn presences(state: State, places: [Stay], unseen: Span, needs_platform: Bool) -> List<Presence> {
  claim every place in places {
    every moment: Moment {
      if place.during.has(moment) and unseen.has(moment) and all_clear(result, moment) {
        has_none_offline(state, place.paddock, moment)
          and (has_platform(state, place.paddock, moment) or not needs_platform)
      }
    }
  }

  places.filter_map(place => {
    during = place.during.overlap(unseen)
    if during.to <= during.from { return none }
    Presence { during, platforms: watches(state, place.paddock, during), needs_platform }
  })
}

fn watches(state: State, paddock: Str, during: Span) -> List<Watch> {
  claim every moment: Moment {
    if during.has(moment) and all_watching(result, moment) {
      has_none_offline(state, paddock, moment)
    }
  }

  claim every moment: Moment {
    if any_serving(result, moment) { has_platform(state, paddock, moment) }
  }

  state.platforms.all_with_key(it => it.paddock, paddock).to_list().map(((id, platform)) => Watch {
    service: service(platform, state.uptime.watched_from(id)),
    watched: state.uptime.touching(id, during),
    reader_dead: state.readers.dead_since(id, during.from),
  })
}

// A platform may be added after it began work, so its reports count as well as its `since`.
fn service(platform: Platform, first_report: Moment?) -> Span {
  Span {
    from: min(platform.since, first_report else platform.since),
    to: platform.retired_at else end_of_time,
  }
}

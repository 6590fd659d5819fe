// Reads one animal's saved crossings, either for their weights or as sightings.
import ./sightings { Sighting }
import ./spans { Span }
import ./state { State }
import ./units { Kg }

// A weight as the platform sent it, which may since have been thrown out.
pub data Weighing { at: Moment, platform: Text, kg: Kg? }

// In order of time. No other code reads a saved weight.
pub fn weighings_of(state: State, tag: Str, during: Span) -> List<Weighing> {
  state.crossings.all().from((tag, during.from)).before((tag, during.to)).map(row => {
    (_, at, platform) = row.key()
    Weighing { at, platform, kg: row.value().kg }
  })
}

// In order of time. Every crossing is one, even if its weight was thrown out.
pub fn sightings_of(state: State, tag: Str, during: Span) -> List<Sighting> {
  state.crossings.all().from((tag, during.from)).before((tag, during.to)).map(row => {
    (_, at, id) = row.key()
    platform = state.platforms.get(id) else panic("platforms are never removed")
    Sighting { at, paddock: platform.paddock }
  })
}

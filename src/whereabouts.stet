// Which paddocks an animal may really be in. The books give it one, but it may have got through a
// fence, and a move of a whole mob may have taken it or missed it without anyone noticing.
import ./spans { end_of_time, Span }
import ./stays { Destination, Stay }

pub type News =
  | seen_in(Text)
  | named(to: Destination)                   // A worker listed its tag in a move.
  | with_mob(from: Text?, to: Destination)   // The books moved it along with a whole paddock.
  | without_it(from: Text, to: Destination)  // The books moved a whole paddock, and not it.

pub data Clue { at: Moment, news: News }

// Where it may be once this has happened, given where it may have been.
fn places_after(take places: List<Text>, news: News) -> List<Text> {
  match news {
    :seen_in(paddock) => also_in(places, :paddock(paddock))
    :named(to) => also_in([], to)
    :with_mob(from, to) => also_in(if places.all(each => each == from) { [] } else { places }, to)
    :without_it(from, to) => if places.has(from) { also_in(places, to) } else { places }
  }
}

fn also_in(take places: List<Text>, destination: Destination) -> List<Text> {
  if destination is :paddock(name) { places.push_unique(name) }
  places
}

// Every stay that it may have made since `start`, when it was in the paddock `first` or wasn't on
// the station. `clues` are in order of time.
pub fn possible_stays(start: Moment, first: Text?, clues: [Clue]) -> List<Stay> {
  var stays = List<Stay>(), places = List<Text>(), from = start
  if first is some(paddock) { places.push(paddock) }
  for clue in clues {
    stays.append(stays_in(places, Span { from, to: clue.at }))
    places = places_after(places, clue.news)
    from = clue.at
  }

  stays + stays_in(places, Span { from, to: end_of_time })
}

fn stays_in(places: [Text], during: Span) -> List<Stay> {
  places.map(paddock => Stay { paddock, during })
}

// When a paddock was grazed.
import ./spans { Span }

// An unbroken time when the books have at least one animal in the paddock.
pub type Grazing { pub readonly during: Span }

// A paddock's grazings since the books began, oldest first.
pub type History { pub readonly grazings: List<Grazing> }

// `stays` are all that any animal has had in the paddock, in any order.
pub fn History.new(stays: [Span]) -> History {
  var grazed = List<Span>()
  for stay in stays.sorted_by(stay => stay.from) {
    if edit grazed.last() is some(last) and stay.from <= last.to {
      last.to = max(last.to, stay.to)
    } else {
      grazed.push(stay)
    }
  }

  History { grazings: grazed.map(during => Grazing { during }) }
}

// How long the paddock had been empty when that grazing began, or none if it's the first.
pub fn History.rest_before(self, index: Int) -> Duration? {
  @grazings[index].during.from - (try @grazings.get(index - 1)).during.to
}

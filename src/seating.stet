// Keeps track of which laps are occupied, while a booking's infants are given theirs.
import ./flights { Flight }
import ./pairings { Pairing }

// The links are also listed by adult, so that looking at one lap doesn't go through all of a large
// group's links.
pub type Seating {
  pub readonly links: Map<Pairing, Pairing> = Map(),
  by_adult: Map<Size, List<Link>> = Map(),
}
  claim every infant, lap in @links {
    @by_adult.get(lap.traveler) is some(held) and held.has(Link { infant, lap })
  }

  claim every adult, held in @by_adult {
    every link in held {
      link.lap.traveler == adult and @links.get(link.infant) == link.lap
    }
  }

data Link { infant: Pairing, lap: Pairing }

pub fn Seating.new() -> Seating { Seating {} }

pub fn Seating.link(edit self, infant: Pairing, lap: Pairing) {
  proved require not @links.has(infant)

  @links[infant] = lap
  @by_adult.get_or_insert(lap.traveler, []).push(Link { infant, lap })
}

// The two infants would be on one adult's lap at once.
pub spec fn would_share(
  flights: [Flight],
  infant: Pairing,
  lap: Pairing,
  other: Pairing,
  other_lap: Pairing,
) -> Bool {
  lap == other_lap
    or (lap.traveler == other_lap.traveler
      and infant.entry < flights.size
      and other.entry < flights.size
      and flights[other.entry].is_same_as(flights[infant.entry]))
}

// Two infants' entries can be the same flight and still match different entries of the adult's, if
// their offsets put one departure on two days. So it isn't enough to compare the laps.
pub fn Seating.is_taken(self, flights: [Flight], infant: Pairing, lap: Pairing) -> Bool {
  claim result
    == any other, other_lap in @links { would_share(flights, infant, lap, other, other_lap) }

  held = @by_adult.get(lap.traveler) else return false
  held.any(link => link.lap == lap or flights[link.infant.entry].is_same_as(flights[infant.entry]))
}

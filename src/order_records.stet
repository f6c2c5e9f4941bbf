// The records that the new system gets. Travelers, entries and remarks count from 1 in these.
part of orders

pub data Order { locator: Text, travelers: List<Traveler> }

pub data Traveler {
  number: Int,
  name: Name,
  kind: Kind,
  journeys: List<Journey>,
  discarded_entries: List<Int>,
}

pub data Journey { origin: Text, destination: Text, flights: List<Leg> }

// One traveler on one flight.
pub data Leg {
  entry: Int,
  flight: Designator,
  origin: Text,
  destination: Text,
  departs: LocalTime,
  arrives: LocalTime,
  status: Status,
  gap_before: Gap?,
  on_lap_of: Int?,
  services: List<Service>,
}

pub data Gap { kind: journeys.Gap, minutes: Int, overland_from: Text? }

pub data Service { kind: Category, code: Text, note: Text?, remarks: List<Int> }

pub data ReviewItem {
  locator: Text,
  version: Text,
  problem: Problem,
  holds_order: Bool,
  explanation: Text,
  remark: Int?,
  text: Text?,
  traveler: Int?,
  entries: List<Int>,
  decision: Int?,
}

pub Order is Json

pub Journey is Json {
  origin as "from"
  destination as "to"
}

pub Leg is Json {
  origin as "from"
  destination as "to"
}

pub ReviewItem is Json

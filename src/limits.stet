// The supplied limits on how long a connection may be.
import json { Json }
import ./flights { Airport, is_airport }

type Minutes = Int where 0 <= it, "can't be negative"

// Both ends are allowed.
pub data Window { min_minutes: Minutes, max_minutes: Minutes }
  where min_minutes <= max_minutes, "has min_minutes above max_minutes"

type AirportPair = Text where is_airport_pair(it), "must be two different airports, such as LHR-LGW"

fn is_airport_pair(text: Str) -> Bool {
  (first, some(second)) = text.cut('-') else return false
  is_airport(first) and is_airport(second) and first != second
}

pub data Limits {
  usual: Window,
  airports: Map<Airport, Window> = Map(),
  overland: Map<AirportPair, Window> = Map(),
}

pub Limits is Json { usual as "default" }

spec fn leads(pair: Str, landing: Str, leaving: Str) -> Bool {
  pair.bytes == landing.bytes + ['-'] + leaving.bytes
}

// Returns the time allowed between landing at one airport and leaving from another or the same one.
// Returns none if the two airports don't connect at all.
pub fn Limits.window(self, landing: Airport, leaving: Airport) -> Window? {
  // An airport's own limits come before the default.
  claim if landing == leaving {
    result == if @airports.has(landing) { @airports[landing] } else { @usual }
  }

  // A change of airport has just the limits that are listed for it, in that direction.
  claim if landing != leaving {
    every pair, window in @overland {
      if leads(pair, landing, leaving) { result == window }
    }
  }

  claim if landing != leaving and result is not none {
    any pair, _ in @overland { leads(pair, landing, leaving) }
  }

  if landing == leaving { return @airports.get(landing) else @usual }
  @overland.get("{landing}-{leaving}")
}

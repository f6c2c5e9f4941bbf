// Makes every decision about one booking. The orders module only writes them out.
import ./bookings { Booking }
import ./itineraries { Itinerary }
import ./limits { Limits }
import ./review { Issue }

pub data Plan {
  itineraries: List<Itinerary>,  // one for each name
  issues: List<Issue>,
}

pub fn make_plan(booking: Booking, limits: Limits) -> Plan {
  itineraries =
    List.filled_by(booking.names.size, traveler => { Itinerary(booking.flights, traveler, limits) })

  var issues = List<Issue>()
  for traveler, itinerary in itineraries {
    issues.append(itinerary.issues(booking.flights, traveler))
  }

  Plan { itineraries, issues }
}

pub type Standing = upcoming | historical | held

pub fn Plan.standing(self, booking: Booking, as_of: Moment) -> Standing {
  if @issues.any(issue => issue.holds_order) { return :held }
  has_travel_left = @itineraries.any(itinerary => {
    itinerary.entries.any(entry => booking.flights[entry].arrives.instant > as_of)
  })

  if has_travel_left { :upcoming } else { :historical }
}

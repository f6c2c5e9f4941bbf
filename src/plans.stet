// Makes every decision about one booking. The orders module only writes them out.
import ./bookings { Booking }
import ./itineraries { Itinerary }
import ./limits { Limits }
import ./placing { place_service }
import ./remarks { is_vital, read_remark }
import ./review { Issue, Problem }
import ./services { Services }

pub data Plan {
  itineraries: List<Itinerary>,  // one for each name
  services: Services,
  issues: List<Issue>,
}

pub fn make_plan(booking: Booking, limits: Limits) -> Plan {
  itineraries = booking.travelers().map(traveler => Itinerary(booking.flights, traveler, limits))
  var issues = List<Issue>()
  for traveler, itinerary in itineraries {
    issues.append(itinerary.issues(booking.flights, traveler))
  }

  var services = Services()
  for index, text in booking.remarks {
    _ = {
      remark = read_remark(text)
      if remark.category is :infant { fail Problem.not_a_service }
      services.request(index, remark, place_service(booking, itineraries, remark))
    } catch problem {
      issues.push(Issue { problem, holds_order: is_vital(text), remark: index })
    }
  }

  issues.append(services.issues())
  Plan { itineraries, services, issues }
}

pub type Standing = upcoming | historical | held

pub fn Plan.standing(self, booking: Booking, as_of: Moment) -> Standing {
  if @issues.any(issue => issue.holds_order) { return :held }
  has_travel_left = @itineraries.any(itinerary => {
    itinerary.entries.any(entry => booking.flights[entry].arrives.instant > as_of)
  })

  if has_travel_left { :upcoming } else { :historical }
}

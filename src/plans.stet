// Makes every decision about one booking. The orders module only writes them out.
import ./bookings { Booking }
import ./itineraries { Itinerary, all_grouped, are_exact }
import ./laps {
  LapRequest, all_linked, left_out_infants, link_infants, none_shared, read_lap_request,
}
import ./limits { Limits }
import ./pairings { Pairing, is_active }
import ./placing { place_service }
import ./remarks { category_of_remark, is_vital, read_remark }
import ./review { Issue }
import ./services { Services }

pub data Plan {
  itineraries: List<Itinerary>,  // one for each name
  services: Services,
  laps: Map<Pairing, Pairing>,  // from an infant's pairing to the adult's
  issues: List<Issue>,
}

// Each of these remarks that has an assistance code is on a flight that its traveler really takes.
pub spec fn places_assistance(booking: Booking, remarks: [Text], services: Services) -> Bool {
  every index, text in remarks {
    if category_of_remark(text) == :assistance {
      any pairing: Pairing {
        pairing.traveler < booking.names.size
          and is_active(booking.flights, pairing.entry, pairing.traveler)
          and services.records(pairing, index, :assistance)
      }
    }
  }
}

pub fn make_plan(booking: Booking, limits: Limits) -> Plan {
  claim are_exact(booking, result.itineraries)
  claim all_grouped(booking, limits, result.itineraries)
  claim result.is_held() or all_linked(booking, result.laps)
  claim none_shared(booking.flights, result.laps)
  claim result.is_held() or places_assistance(booking, booking.remarks, result.services)

  itineraries = booking.travelers().map(traveler => Itinerary(booking.flights, traveler, limits))
  var issues = List<Issue>()
  for traveler, itinerary in itineraries {
    issues.append(itinerary.issues(booking.flights, traveler))
  }

  var services = Services(), lap_requests = List<LapRequest>()
  for index, text in booking.remarks {
    invariant issues.any(issue => issue.holds_order)
      or places_assistance(booking, booking.remarks[..index], services)

    _ = {
      remark = read_remark(text)
      if remark.category is :infant {
        request = read_lap_request(booking, itineraries, remark)
        services.request(index, remark, request.pairings())
        lap_requests.push(request)
      } else {
        services.request(index, remark, place_service(booking, itineraries, remark))
      }
    } catch problem {
      issues.push(Issue { problem, holds_order: is_vital(text), remark: index })
    }
  }

  laps = link_infants(booking, itineraries, lap_requests)
  issues.append(services.issues())
  issues.append(laps.issues)
  issues.append(left_out_infants(booking, itineraries, laps.links))
  Plan { itineraries, services, laps: laps.links, issues }
}

pub fn Plan.is_held(self) -> Bool { @issues.any(issue => issue.holds_order) }

pub type Standing = upcoming | historical | held

pub fn Plan.standing(self, booking: Booking, as_of: Moment) -> Standing {
  claim (result == :held) == @is_held()

  if @is_held() { return :held }
  has_travel_left = @itineraries.any(itinerary => {
    itinerary.entries.any(entry => booking.flights[entry].arrives.instant > as_of)
  })

  if has_travel_left { :upcoming } else { :historical }
}

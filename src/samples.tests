// Helpers that build test data from short texts, and remodel it.
import json
import ./bookings { Booking }
import ./decisions { read_decision }
import ./flights { Designator, Flight, LocalTime }
import ./limits { Limits }
import ./names { Name }
import ./orders { Remodeled, remodel }
import ./skipping { SkipList }

// Writes out a time in March 2027, such as "01T09:00Z" or "02T18:30-05:00".
pub fn in_march(text: Str) -> Text { "2027-03-{text[..8]}:00{text[8..]}" }

pub fn march(text: Str) -> LocalTime {
  LocalTime.read(in_march(text)) else panic("bad time in a test")
}

// Reads an entry such as "ZZ1 LHR JFK 01T09:00Z 01T12:00-05:00 HK", which may end in name numbers.
pub fn flight(text: Str) -> Flight {
  words = text.words().list()
  numbers = words[6..].map(word => word.to_int() else panic("bad name number in a test"))
  Flight {
    designator: Designator.read(words[0]) else panic("bad flight number in a test"),
    origin: words[1],
    destination: words[2],
    departs: march(words[3]),
    arrives: march(words[4]),
    status_code: words[5],
    name_numbers: if numbers.is_empty() { none } else { numbers },
  }
}

pub const ann = "LEE/ANN MRS"
pub const bo = "LEE/BO MR"
pub const cy = "LEE/CY (INF)"

// A trip to New York, which can also be flown in the evening or by way of Dublin.
pub const nonstop = "ZZ1 LHR JFK 01T10:00Z 01T13:00-05:00 HK"
pub const evening = "ZZ3 LHR JFK 01T20:00Z 01T23:00-05:00 HK"
pub const to_dublin = "ZZ5 LHR DUB 01T08:00Z 01T09:00Z HK"
pub const from_dublin = "ZZ6 DUB JFK 01T11:00Z 01T14:00-05:00 HK"
pub const home = "ZZ2 JFK LHR 08T18:00-05:00 09T06:00Z HK"

pub const to_paris = "ZZ1 LHR CDG 01T09:00Z 01T10:00Z HK"
pub const from_paris = "ZZ2 CDG LHR 05T09:00Z 05T10:00Z HK"

// Gives a confirmed entry another status, which may be followed by name numbers.
pub fn marked(entry: Str, status: Str) -> Text { entry.replace("HK", status) }

pub const limits_json = `{"default":{"min_minutes":45,"max_minutes":360},`
  + `"airports":{"JFK":{"min_minutes":90,"max_minutes":480}},`
  + `"overland":{"LHR-LGW":{"min_minutes":180,"max_minutes":600}}}`

pub fn sample_limits() -> Limits { json.decode_strict<Limits>(limits_json) }

pub fn booking(names: [Str], entries: [Str], remarks: [Str] = []) -> Booking {
  Booking {
    locator: "ABC123",
    names: names.map(name => Name.read(name) else panic("bad name in a test")),
    flights: entries.map(entry => flight(entry)),
    remarks: remarks.map(remark => "{remark}"),
    version: "v1",
  }
}

// Returns a line of the decisions. The action is its last fields, such as "dismiss":1.
pub fn decision(
  action: Str,
  locator: Str = "ABC123",
  version: Str = "v1",
  reason: Str = "asked",
) -> Text {
  "\{\"locator\":\"{locator}\",\"version\":\"{version}\",\"by\":\"desk 4\","
    + "\"reason\":\"{reason}\",{action}}"
}

pub fn accept(problem: Str, traveler: Int, entries: [Int]) -> Text {
  "\"accept\":\"{problem}\",\"traveler\":{traveler},\"entries\":{entries}"
}

// Each action becomes a decision for the sample. One that begins with "old " is for another
// version.
pub fn remodel_sample(
  sample: Booking,
  actions: [Str] = [],
  skip: Str? = none,
  as_of: Str = "01T00:00Z",
) -> Remodeled {
  decisions = List.filled_by(actions.size, at => {
    version = if actions[at].starts_with("old ") { "v0" } else { sample.version[..] }
    read_decision(at + 1, decision(actions[at].trim_prefix("old "), sample.locator, version))
  })

  skip_list = skip.map(codes => SkipList.read(codes) else panic("bad codes in a test"))
  remodel(sample, sample_limits(), march(as_of).instant, decisions, skip_list else SkipList())
}

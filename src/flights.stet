// One entry in an old booking's list of flights.
import json { Json }
import time

pub type Airport = Text where is_airport(it), "must be three capital letters"

pub fn is_airport(code: Str) -> Bool {
  code.size == 3 and code.bytes.all(letter => letter is 'A'..='Z')
}

// An airline's code and a flight number. It has no leading zeros, so ZZ0101 equals ZZ101.
pub type Designator { code: Text }

pub Designator is Shown {
  fn text(self) -> Text { @code }
}

pub Designator is FromText {
  misfit = "must be an airline and a flight number, such as ZZ101"

  fn read(text: Str) -> Designator? {
    airline = try text.slice(0, 2)
    if not airline.bytes.all(c => c is 'A'..='Z' | '0'..='9') { return none }
    if airline.bytes.all(c => c.is_digit()) { return none }

    suffix_size = if text[text.size - 1] is 'A'..='Z' { 1 } else { 0 }
    digits = try text.slice(2, text.size - suffix_size)
    if digits.size > 4 { return none }
    Designator { code: "{airline}{try digits.parse_digits(10)}{text.last_bytes(suffix_size)}" }
  }
}

// A time with the UTC offset that was supplied for it. Compare and subtract these by `instant`.
pub data LocalTime { instant: Moment, offset: time.Offset }

pub LocalTime is Shown {
  fn text(self) -> Text { time.Timestamp.of(@instant).format_with_offset(@offset) }
}

pub LocalTime is FromText {
  misfit = "must be a time with its UTC offset, such as 2027-03-01T09:00:00+01:00"

  fn read(text: Str) -> LocalTime? {
    (timestamp, offset) = time.Timestamp.parse_zoned(text) catch _ { return none }
    LocalTime { instant: timestamp.moment(), offset }
  }
}

// The date on the local calendar, which is how airlines name a flight.
pub fn LocalTime.date(self) -> time.Date { time.date(@instant + 1m * @offset) }

// Returns whether the other time is on the same date, going by this one's offset.
fn LocalTime.has_date_of(self, other: LocalTime) -> Bool {
  @date() == LocalTime { instant: other.instant, offset: @offset }.date()
}

pub type Status = confirmed | waitlisted | requested | canceled
pub Status is Json

pub type StatusCode = Text where status_of(it) is not none, "isn't a known status code"

table status_of(code: Str) -> Status? {
  "HK" or "KK" or "KL" or "RR" or "SC" or "TK" => Status.confirmed
  "HL" or "TL" or "UU"                         => Status.waitlisted
  "HN" or "NN" or "TN"                         => Status.requested
  "HX" or "NO" or "UC" or "UN" or "WK" or "XX" => Status.canceled
  else                                         => none
}

pub data Flight {
  designator: Designator,
  origin: Airport,
  destination: Airport,
  departs: LocalTime,
  arrives: LocalTime,
  status_code: StatusCode,
  name_numbers: List<Int>? = none,  // Counted from 1. None means everyone in the booking.
} where departs.instant < arrives.instant, "must arrive after it departs"

pub Flight is Json {
  designator as "flight"
  origin as "from"
  destination as "to"
  status_code as "status"
  name_numbers as "names"
}

pub fn Flight.status(self) -> Status {
  status_of(@status_code) else panic("a StatusCode is a known one")
}

// Here and in the other modules, a traveler is an index into the booking's names.
pub fn Flight.lists(self, traveler: Size) -> Bool {
  numbers = @name_numbers else return true
  numbers.has(traveler + 1)
}

// This is the local day. The instant is tested too, in case one entry gives its times in UTC.
pub fn Flight.leaves_on_day_of(self, other: Flight) -> Bool {
  @departs.date() == other.departs.date() or @departs.instant == other.departs.instant
}

// Two entries are the same flight if it leaves the same airport under the same number on one day.
pub fn Flight.is_same_as(self, other: Flight) -> Bool {
  @designator == other.designator and @origin == other.origin and @leaves_on_day_of(other)
}

// One of these may be the other, its rebooking or its alternative, if they leave on one day. But
// their offsets differ, and writing both in one of those would change whether they do.
pub fn Flight.has_unclear_day_with(self, other: Flight) -> Bool {
  if @departs.offset == other.departs.offset or @origin != other.origin { return false }
  if @designator != other.designator and @destination != other.destination { return false }

  is_one_day_here = @departs.has_date_of(other.departs)
  is_one_day_there = other.departs.has_date_of(@departs)
  if @leaves_on_day_of(other) { return not (is_one_day_here and is_one_day_there) }

  // An airport's clocks may change by an hour between two days' flights.
  (is_one_day_here or is_one_day_there) and (@departs.offset - other.departs.offset).abs() > 60
}

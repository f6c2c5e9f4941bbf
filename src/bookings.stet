// A booking in the old export: one line of JSON, with parallel lists of names, flights and remarks.
import codec
import json { Json }
import sha256
import ./flights { Flight }
import ./names { Name }

pub type Locator = Text where is_capitals_and_digits(it), "must be capital letters and digits"

pub fn is_capitals_and_digits(text: Str) -> Bool {
  not text.is_empty() and text.bytes.all(c => c is 'A'..='Z' | '0'..='9')
}

pub data Booking {
  locator: Locator,
  names: List<Name>,
  flights: List<Flight>,
  remarks: List<Text> = [],
  version: Text = "",  // This is worked out from the line, which can't give it.
}

pub Booking is Json { skip version }

pub fn Booking.travelers(self) -> List<Size> {
  claim every traveler: Size {
    result.count(each => each == traveler) == if traveler < @names.size { 1 } else { 0 }
  }

  List.filled_by(@names.size, traveler => traveler)
}

pub fn Booking.remark_numbered(self, number: Int) -> read Text? {
  if 1 <= number <= @remarks.size { @remarks[number - 1] } else { none }
}

pub data Malformed { reason: Text }

// The decoder sees one line at a time, so its line number isn't the file's.
pub fn undecodable(error: json.Error) -> Malformed {
  Malformed { reason: "{error}".replace("line 1: ", "") }
}

// Unknown fields are refused, since a misspelled "remarks" would otherwise lose every request.
pub fn read_booking(line: [u8]) -> Booking {
  var booking = json.decode_strict<Booking>(line) catch e {
    // Two travelers who share a name may not read as a name at all, as in 2LEE/AL (CHD)/BO (CHD).
    if line.utf8() is some(text) and json.try_decode<WrittenNames>(text) is some(written) {
      refuse_shared_names(written.names)
    }

    fail undecodable(e)
  }

  if booking.names.is_empty() { fail Malformed { reason: `"names": can't be empty` } }

  refuse_shared_names(booking.names.map(name => "{name}"))
  if booking.names.find_where(name => name.hides_kind()) is some(traveler) {
    fail Malformed {
      reason: "\"names[{traveler}]\": must end in (INF), (CHD) or the title MSTR, "
        + "or else leave those words out",
    }
  }

  for entry, flight in booking.flights {
    numbers = flight.name_numbers else continue
    if numbers.is_empty() or numbers.any(number => not 1 <= number <= booking.names.size) {
      fail Malformed {
        reason: "\"flights[{entry}].names\": must list numbers from 1 to {booking.names.size}",
      }
    }
  }

  booking.version = codec.hex(sha256.sha256(line.trim())[..8])
  booking
}

data WrittenNames { names: List<Text> }

WrittenNames is Json

fn refuse_shared_names(written: [Text]) {
  if written.find_where(name => name.count("/") > 1) is some(traveler) {
    fail Malformed {
      reason: "\"names[{traveler}]\": must have at most one slash, "
        + "since each traveler needs a name of their own",
    }
  }
}

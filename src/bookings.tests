import time
import ./flights { Designator }

const line = `{"locator":"K7QX2M","names":["OKAFOR/ADA MRS","OKAFOR/IFE (INF)"],"flights":[`
  + `{"flight":"ZZ0101","from":"JFK","to":"LHR","departs":"2027-03-01T22:00:00-05:00",`
  + `"arrives":"2027-03-02T10:00:00Z","status":"HK","names":[2]}],"remarks":["VGML"]}`

// Returns why the line is refused once `before` is changed to `after`.
fn refusal(before: Str, after: Str) -> Text {
  _ = read_booking(line.replace(before, after)) catch e { return e.reason }
  "accepted"
}

test "reads a booking" {
  booking = read_booking(line)
  expect booking.names.map(name => name.kind) == [:adult, :infant]
  expect booking.remarks == ["VGML"]

  flight = booking.flights[0]
  expect "{flight.designator}" == "ZZ101" and flight.status() == :confirmed
  expect "{flight.departs}" == "2027-03-01T22:00:00-05:00"
  expect flight.departs.date() == time.Date.of(2027, 3, 1)
  expect flight.arrives.instant - flight.departs.instant == 7h
  expect flight.lists(1) and not flight.lists(0)
}

test "a version is the start of the line's SHA-256, without the white space at its ends" {
  short = `{"locator":"A","names":["LEE/ANN"],"flights":[]}`
  expect read_booking(each("", " \t") + short + each("", " \r")).version == "2acee2a2880b712b"
  expect read_booking(short.replace(",", ", ")).version == "2431c8772405392f"
}

test "a line can't give its own version" {
  expect refusal(`"remarks"`, `"version":"0","remarks"`)
    == "the name at column 220 isn't allowed here"
}

test "a malformed booking is refused, with the field at fault" {
  expect refusal("-05:00", "").contains(`"flights[0].departs": must be a time with its UTC offset`)
  expect refusal("T10:00", "T03:00").contains("must arrive after it departs")
  expect refusal(`"HK"`, `"QQ"`).contains("isn't a known status code")
  expect refusal("JFK", "jfk").contains("must be three capital letters")
  expect refusal("K7QX2M", "").contains("must be capital letters and digits")
  expect refusal("(INF)", "(BABY)").contains(`"names[1]": must be a name`)
  expect refusal("OKAFOR/ADA", "/ADA").contains(`"names[0]": must be a name`)
  expect refusal("remarks", "remark") == "remark isn't allowed here. Did you mean remarks?"
  expect refusal(`"OKAFOR/ADA MRS","OKAFOR/IFE (INF)"`, "") == `"names": can't be empty`
  expect refusal("[2]", each("[3]", "[0]", "[]"))
    == `"flights[0].names": must list numbers from 1 to 2`
}

test "a name's suffix gives its kind, and MSTR is a child" {
  expect Name.read("LEE/SAM MISS (CHD)")?.kind == :child
  expect Name.read("LEE/SAM MSTR")?.kind == :child
  expect Name.read("lee/sam mstr (inf)")?.kind == :infant
  expect Name.read("SUKARNO")?.kind == :adult
}

test "an infant whose suffix has no parentheses isn't taken for an adult" {
  expect refusal("(INF)", each("INF", "INFANT", "INFT", "CHLD"))
    == `"names[1]": must end in (INF), (CHD) or the title MSTR, or else leave those words out`
}

test "however a name is marked as a child's or an infant's, it's never read as an adult's" {
  mark = each("MSTR", "mstr.", "CHD", "INF", "(CHD)", "(INF)", "[INF]", "（INF）", "INF)")
  layout = each(
    "LEE/SAM@",
    "BUDI@",
    "LEE/@ SAM",
    "LEE@/SAM",
    "LEE/SAM@ JR",
    "LEE/SAM@ DR",
    "LEE/SAM MISS@",
  )
  name = layout.replace("@", each(" ", ".", "/", "-", "\u{a0}") + mark)
  booking = read_booking(line.replace("OKAFOR/IFE (INF)", name)) catch e {
    expect e.reason.starts_with(`"names[1]": must`)
    return
  }

  expect booking.names[1].kind != :adult
}

test "INFANT, INFT and CHLD are refused just where INF is" {
  word = each("INFANT", "INFT", "CHLD", "Infant", "chld")
  layout = each(
    "LEE/CY @",
    "@",
    "@/CY",
    "LEE/@ CY MR",
    "LEE/CY-@.",
    "LEE/CY 1@",
    "LEE/CY @ MSTR",
    "LEE/CY [@]",
    "LEE/@E",
    "LEE/É@",
  )
  name = layout + each("", " (ADT)", " (CHD)", " (INF)")
  expect refusal("OKAFOR/IFE (INF)", name.replace("@", word))
    == refusal("OKAFOR/IFE (INF)", name.replace("@", "INF"))
}

test "only a name whose kind is in doubt is refused for those letters" {
  name = each(
    "ARMSTRONG/AL",
    "RAJ/INFANT MR (ADT)",
    "INFANTE/RICHD",
    "INFÉ/AL",
    "BUDI MSTR",
    "LEE/SAMMSTR (CHD)",
    "INF/AL (ADT)",
  )
  expect refusal("OKAFOR/IFE (INF)", name) == "accepted"
  expect refusal("OKAFOR/IFE (INF)", "LEE/SAMMSTR") != "accepted"
}

test "a suffix lets a real name through, and a longer word needs none" {
  names = `"RAJ/INFANT MR (ADT)","INFANTE/ANA MRS"`
  booking = read_booking(line.replace(`"OKAFOR/ADA MRS","OKAFOR/IFE (INF)"`, names))
  expect booking.names.map(name => name.kind) == [:adult, :adult]
}

const needs_own_name =
  `"names[1]": must have at most one slash, since each traveler needs a name of their own`

test "two travelers can't share a name" {
  expect refusal("OKAFOR/IFE (INF)", "2LEE/ANN MRS/BO MR") == needs_own_name
}

test "any name with a second slash is refused for that, whatever its titles and suffixes" {
  people = ["", "ANN", "ANN MRS", " MR", "AL (ADT)", "BO (CHD)", "CY (INF)", "CY INF", "DI/ED"]
  surname = each("LEE", "2LEE", "")
  for first in people {
    for second in people {
      name = "{surname}/{first}/{second}"
      expect (name, refusal("OKAFOR/IFE (INF)", name)) == (name, needs_own_name)
    }
  }
}

test "flight numbers" {
  expect Designator.read("9W012A").map(designator => "{designator}") == "9W12A"
  expect Designator.read(each("", "ZZ", "ZZA", "12345", "ZZ12345", "01MAR", "Zé1", "ZZ1é")) is none
}

test "a damaged line is read or refused, and never panics" (position: u16, new_byte: u8?) {
  var bytes = copy line.bytes
  index = Int(position) % bytes.size
  if new_byte is some(byte) { bytes[index] = byte } else { bytes.truncate(index) }
  _ = read_booking(bytes) catch e {
    expect not e.reason.is_empty()
    return
  }

  expect new_byte is not none
}

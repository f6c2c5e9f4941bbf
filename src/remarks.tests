import ./descriptions { describe }
import ./samples { ann, booking, cy, nonstop }

test "a remark with every kind of reference" {
  expect read_remark("ssr wchr/P1,2 /S3 zz0101/1MAR LHR-JFK -LEE/ANN MS .Can't do stairs - at all ")
    == Remark {
      code: "WCHR",
      category: :assistance,
      who: Who { numbers: [1, 2], names: [Name.read("LEE/ANN MS") else panic("that's a name")] },
      which: Which {
        numbers: [3],
        designator: Designator.read("ZZ101"),
        day: DayOfYear { day: 1, month: 3 },
        route: Route { origin: "LHR", destination: "JFK" },
      },
      note: "Can't do stairs - at all",
    }
}

test "a code needs no references" {
  expect read_remark("VGML")
    == Remark { code: "VGML", category: :meal, who: Who {}, which: Which {}, note: none }
  expect read_remark("XBAG ALL").who.is_everyone
}

test "numbers may be given in several words, and after a name" {
  remark = read_remark("WCHR /P1 /S4/P2,3 -LEE/ANN /S5 ZZ1 01MAR -LEE/BO")
  expect remark.who.numbers == [1, 2, 3] and remark.which.numbers == [4, 5]
  expect remark.who.names.map(name => "{name}") == ["LEE/ANN", "LEE/BO"]
  expect remark.which.designator is not none and remark.which.day is not none
}

test "a day in each month" {
  for at, month in "JAN FEB MAR APR MAY JUN JUL AUG SEP OCT NOV DEC".words().list() {
    expect read_remark("WCHR 28{month}").which
      == Which { day: DayOfYear { day: 28, month: at + 1 } }
  }
}

test "a flight of the airline S7 isn't an entry number" {
  expect read_remark("XBAG S71").which == Which { designator: Designator.read("S71") }
  expect read_remark("XBAG /S71").which == Which { numbers: [71] }
}

test "a word that can't be read is never skipped" {
  words = each(
    "/S2X",
    "/P",
    "/S1,",
    "P1",
    "RAMP",
    "ZZ1 ZZ2",
    "01MAR 02MAR",
    "LHRJFK JFKLHR",
    "-",
    "/P99999999999999999999",
    "é",
  )
  expect read_remark("WCHR {words}") fails :unreadable_reference
}

test "remarks that aren't services" {
  expect read_remark(each("OSI VIP", "", "DOCS /P1 .P/GBR")) fails :not_a_service
  expect read_remark(each("WHCR /P1", "SSR", "needs help")) fails :unknown_code
}

test "assistance under another code is noticed" {
  text =
    each("OSI pax needs wheelchair", "RMK WHEEL CHAIR", "VGML /P1 .ALSO WCHR,THANKS", " .blind")
  expect read_remark(text) fails :assistance_in_text
  expect is_vital(text, [])
  expect read_remark("VGML -MAAS/JAN").category == :meal
}

test "which remarks are vital" {
  expect is_vital(each("WCHR", "ssr blnd/P9", "INFT", "WHCR", "VGML WCHR", "SSR -LEE/ANN"), [])
  expect not is_vital(each("VGML /P9", "XBAG", "OSI VIP", ""), [])
  expect is_vital("OSI 1INF", booking([ann], []).names)
  expect not is_vital("OSI 1INF", booking([ann, cy], []).names)
}

test "any text after an assistance code is read or refused, and stays vital" (rest: Text) {
  expect is_vital("WCHC {rest}", [])
  remark = read_remark("WCHC {rest}") catch problem {
    expect problem == :unreadable_reference
    return
  }

  expect remark.category == :assistance
}

test "free text is kept without the space around it, and is none if that's all it has" (
  text: Text,
) {
  for free_text in [text[..], "", " \t", "\u{2028}", "\u{a0}23KG\u{a0}"] {
    note = read_remark("WCHR .{free_text}").note
    expect if free_text.is_blank() { note is none } else { note == "{unicode.trim(free_text)}" }
  }
}

fn on_one_flight(remarks: [Str], names: [Str] = [ann]) -> List<Text> {
  describe(booking(names, [nonstop], remarks))
}

test "a plain request in a note holds the order" {
  note = each("OSI PAX CANNOT WALK", "OSI guide dog", "OSI PAX NEEDS WCHAIR", "OSI W/CHAIR RQD")
  expect on_one_flight([note]) == ["assistance_in_text: {note}", "held"]
  expect on_one_flight(["OSI CONTACT MR WALKER", "RMK CHAIRMAN OF DOGAN LTD"]) == [
    "not_a_service: OSI CONTACT MR WALKER",
    "not_a_service: RMK CHAIRMAN OF DOGAN LTD",
    "upcoming",
  ]
}

// Returns the word in each case, between each kind of character that isn't a letter.
fn as_whole_word(word: Str) -> List<Text> {
  marks = ["", " ", "/", "-", ",", ".", "(", "'", "_", "1", "\t", "\u{a0}", "’", "\u{267f}\u{fe0f}"]
  var texts = List<Text>()
  for cased in ["{word}", word.lower_ascii(), word[..1] + word[1..].lower_ascii()] {
    for before in marks {
      for after in marks { texts.push("{before}{cased}{after}") }
    }
  }

  texts
}

// Returns longer words that have this one in them. Letters with accents are letters too.
fn inside_longer_words(word: Str) -> List<Text> {
  ["Q", "er", "É", "ü", "E\u{301}", "Ж"].flat_map(
    letters => [word + letters, letters + word].list()
  )
}

test "a plain word holds the order wherever mentions count, unless it's part of a longer word" {
  word = each("WALK", "DOG", "WCHAIR", "CHAIR")
  layout = each("OSI @", "RMK PAX .NEEDS @ TOO", " .@", "VGML .@", "XBAG /P1 .@", "XBAG /P9 @")
  for text in as_whole_word(word) {
    expect (text, on_one_flight([layout.replace("@", text)]).last()) == (text, "held")
  }

  for text in inside_longer_words(word) + ["DOG\u{306}AN"] {
    expect (text, on_one_flight([layout.replace("@", text)]).last()) == (text, "upcoming")
  }
}

test "a note about an infant holds the order if none is listed" {
  note = each("OSI 1INF LEE/CY", "RMK .travels with infant")
  expect on_one_flight([note]) == ["unlisted_infant: {note}", "held"]
  expect on_one_flight(["OSI 1INF LEE/EVE"], ["LEE/ANN MRS", "LEE/EVE (INF)"])
    == ["P2S1 lap P1", "not_a_service: OSI 1INF LEE/EVE", "upcoming"]
  expect on_one_flight(["RMK INFO SENT"]) == ["not_a_service: RMK INFO SENT", "upcoming"]
}

test "any note with a whole word for an infant holds just the orders that have no infant" {
  word = each("INF", "INFT", "INFANT")
  layout = each("OSI @", "RMK PAX .WITH @ TOO", " .@", "SSR OTHS /P1 @", "CHLD @")
  without_infant = ["LEE/ANN", "LEE/AL (CHD)"]
  for text in as_whole_word(word) {
    note = layout.replace("@", text)
    expect (note, on_one_flight([note], without_infant))
      == (note, ["unlisted_infant: {note}", "held"])
    expect (note, on_one_flight([note], ["LEE/ANN", "LEE/CY (INF)"]))
      == (note, ["P2S1 lap P1", "not_a_service: {note}", "upcoming"])
  }

  for text in inside_longer_words(word) {
    note = layout.replace("@", text)
    expect (note, on_one_flight([note], without_infant))
      == (note, ["not_a_service: {note}", "upcoming"])
  }
}

test "a word for an infant changes no other problem, and doesn't count outside a note" {
  expect on_one_flight(["OSI INFANT NEEDS OXYGEN"])
    == ["assistance_in_text: OSI INFANT NEEDS OXYGEN", "held"]
  expect on_one_flight(["INF LEE/CY"]) == ["unknown_code: INF LEE/CY", "held"]
  expect on_one_flight(["BBML .FOR INFANT"]) == ["no_such_traveler: BBML .FOR INFANT", "upcoming"]
  expect on_one_flight(["XBAG .INFANT SEAT"]) == ["P1S1 XBAG [1]", "upcoming"]
}

test "a name in a remark is read even if a booking couldn't list it" {
  expect read_remark("VGML -{each("RAJ/INFANT", "LEE/ANN/BO")}").who.names.size == 1
}

test "which codes are protected" {
  expect protected_codes(each("ssr Blnd,wchr /P1", "BLND/X WCHR.BLND")) == ["WCHR", "BLND"]
  expect protected_codes("WCHR {each("-MAAS/J", ".NOT WCHC", "BLNDÉ", "BLND\u{30c}", "SSRBLND")}")
    == ["WCHR"]
  expect protected_codes("SSR -LEE WCHR/P1") == ["WCHR"]
  text = each("OSI NEEDS WCHR", "WHCR", "WCHRS BLND", "VGML WCHR", "SSR -MAAS", " .WCHR", "SSR", "")
  expect protected_codes(text) == []
}

// Reads a coded remark: [SSR] CODE [REFERENCE...] [-NAME...] [.FREE TEXT]
import time
import unicode
import ./codes {
  Category, assistance_codes, category_of, in_capitals, mentions_assistance, mentions_infant,
  words_of,
}
import ./flights { Designator, is_airport }
import ./names { Name }
import ./review { Problem }

pub data Remark { code: Text, category: Category, who: Who, which: Which, note: Text? }

// The travelers that a remark refers to. Numbers count from 1, and may be out of range.
pub data Who { is_everyone: Bool = false, numbers: List<Int> = [], names: List<Name> = [] }

// The flights that a remark refers to. Every part that's given has to fit.
pub data Which {
  numbers: List<Int> = [],
  designator: Designator? = none,
  day: DayOfYear? = none,
  route: Route? = none,
}

pub data DayOfYear { day: Int, month: Int }
pub data Route { origin: Text, destination: Text }

// The lead is all that comes before the names and the free text, just as it's written.
data Parts { lead: Str, code: Text, references: List<Text>, names: List<Text>, note: Text? }

fn split_remark(text: Str) -> Parts {
  (head, after_dot) = text.cut_text(" .")
  free_text = unicode.trim(after_dot else "")
  (lead, after_hyphen) = head.cut_text(" -")
  var references = "{lead}", names = List<Text>()
  if after_hyphen is some(named) {
    for piece in named.split_text(" -") {
      // No name has a digit, so a word with one is a reference, even after a name.
      names.push(piece.words().filter(word => not has_digit(word)).join(" "))
      for word in piece.words() {
        if has_digit(word) { references.add(" {word}") }
      }
    }
  }

  spaced = references.upper_ascii().replace("/", " /")
  var words = spaced.words().list()
  strip_ssr(edit words, even_if_joined: false)
  code = if words.is_empty() { "" } else { words.remove(0) }
  Parts {
    lead,
    code,
    references: words.map(word => "{word}"),
    names,
    note: if free_text.is_blank() { none } else { "{free_text}" },
  }
}

// SSR is no part of the code, unless there's nothing else. A remark that joins them, as in SSRWCHR,
// isn't read as a request, but its code is still protected.
fn strip_ssr(edit words: List<Str>, even_if_joined: Bool) {
  rest = words.first()?.strip_prefix("SSR") else return
  if rest.is_empty() {
    if words.size > 1 { _ = words.remove(0) }
  } else if even_if_joined {
    words[0] = rest
  }
}

fn has_digit(word: Str) -> Bool { word.bytes.any(c => c.is_digit()) }

// Fails with a Problem unless this asks for a service or a lap. A word that can't be read is never
// skipped, since the remark would then apply to more flights than it was meant for.
pub fn read_remark(text: Str) -> Remark {
  claim if succeeds {
    result.category == category_of_remark(text) and result.code == code_of_remark(text)
  }

  claim if succeeds { result.category != :note }

  parts = split_remark(text)
  category = category_of(parts.code)
  if category is :unknown { fail Problem.unknown_code }
  if category is :note {
    fail if mentions_assistance(text) { Problem.assistance_in_text } else { Problem.not_a_service }
  }

  if category is not :assistance and parts.note is some(note) and mentions_assistance(note) {
    fail Problem.assistance_in_text
  }

  names = parts.names.map(name => Name.read(name) else fail Problem.unreadable_reference)
  var remark = Remark {
    code: parts.code,
    category,
    who: Who { names },
    which: Which {},
    note: parts.note,
  }

  for word in parts.references { remark.add_reference(word) }
  remark
}

fn Remark.add_reference(edit self, word: Str) {
  bare = word.trim_prefix("/")
  if bare == "ALL" {
    @who.is_everyone = true
  } else if read_numbers(word, "/P") is some(numbers) {
    @who.numbers.append(numbers)
  } else if read_numbers(word, "/S") is some(numbers) {
    @which.numbers.append(numbers)
  } else if @which.day is none and read_day(bare) is some(day) {
    @which.day = day
  } else if @which.route is none and read_route(bare) is some(route) {
    @which.route = route
  } else if @which.designator is none and Designator.read(bare) is some(designator) {
    @which.designator = designator
  } else {
    fail Problem.unreadable_reference
  }
}

// Reads a list such as /S1,3.
fn read_numbers(word: Str, prefix: Str) -> List<Int>? {
  var numbers = List<Int>()
  for digits in (try word.strip_prefix(prefix)).split(',') {
    numbers.push(try digits.parse_digits(10))
  }

  numbers
}

// Reads a day such as 01MAR or 1MAR.
fn read_day(word: Str) -> DayOfYear? {
  month = try time.month_names.find_where(name => word.ends_with(name[..3].upper_ascii()))
  DayOfYear { day: try word[..word.size - 3].parse_digits(10), month: month + 1 }
}

// Reads LHRJFK or LHR-JFK.
fn read_route(word: Str) -> Route? {
  origin = try word.slice(0, 3)
  destination = word[3..].trim_prefix("-")
  if is_airport(origin) and is_airport(destination) { Route { origin, destination } } else { none }
}

pub fn code_of_remark(text: Str) -> Text { split_remark(text).code }

pub fn category_of_remark(text: Str) -> Category { category_of(code_of_remark(text)) }

// Returns the assistance codes that no decision or list may drop, however badly they're written.
// That's the one that the remark is read with, and each one in a lead whose first word is one.
pub fn protected_codes(text: Str) -> List<Text> {
  claim every code in result { category_of(code) == :assistance }
  claim if category_of_remark(text) == :assistance { result.has(code_of_remark(text)) }

  parts = split_remark(text)
  lead = in_capitals(parts.lead)
  var words = words_of(lead)
  strip_ssr(edit words, even_if_joined: true)
  is_request = words.first() is some(first) and assistance_codes.has(first)
  assistance_codes.filter(code => code == parts.code or (is_request and words.has(code)))
}

// Returns whether this remark has to hold the order if it can't be placed. An unknown code may be a
// mistyped request for assistance, and an INFT or a note may be the only record of an infant.
pub fn is_vital(text: Str, names: [Name]) -> Bool {
  category_of_remark(text) is :assistance | :infant | :unknown
    or mentions_assistance(text)
    or notes_unlisted_infant(text, names)
}

// Returns whether this is a note about an infant, though none of the names is an infant's.
pub fn notes_unlisted_infant(text: Str, names: [Name]) -> Bool {
  names.all(name => name.kind is not :infant)
    and mentions_infant(text)
    and category_of_remark(text) is :note
}

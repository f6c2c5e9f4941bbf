// Draws bookings whose flights mostly connect or repeat, and whose remarks mostly describe one of
// those flights. Values that were drawn independently would hardly ever fit each other.
import json
import random { Rng }
import ./model { Entry, Party, Place, State, Zone, export_line, model_journeys }

pub type Age = adult | child | infant

pub table Person | written: Str          | age: Age {
  ann            | "LEE/ANN MRS"         | :adult
  al             | "LEE/AL MR"           | :adult
  young_ann      | "LEE/ANN MISS (CHD)"  | :child
  sam            | "O'NEIL/SAM MSTR"     | :child
  cy             | "LEE/CY (INF)"        | :infant
  di             | "O'NEIL/DI MAY (INF)" | :infant
}

// The ways that a remark may name someone, and whom each one fits.
pub table Alias | text: Str       | people: [Person] {
  ann           | "LEE/ANN"       | [:ann, :young_ann]
  mrs_lee       | "lee/mrs"       | [:ann]
  al            | "LEE/AL"        | [:al]
  mr_a_lee      | "LEE/A MR"      | [:al]
  a_lee         | "LEE/A"         | [:ann, :al, :young_ann]
  child_lee     | "LEE (CHD)"     | [:young_ann]
  oneil         | "ONEIL"         | [:sam, :di]
  cy            | "LEE/C"         | [:cy]
  di            | "O NEIL/DI-MAY" | [:di]
  an            | "LEE/AN"        | []
}

table Family | people: [Person] {
  twins      | [:ann, :al, :cy, :di]
  couple     | [:ann, :al, :cy, :sam]
  mother     | [:ann, :young_ann, :cy, :sam]
  no_baby    | [:ann, :al, :young_ann, :sam]
}

pub table Code | text: Str {
  vegan        | "VGML"
  kosher       | "KSML"
  baby_meal    | "BBML"
  bag          | "XBAG"
  wheelchair   | "WCHR"
  escort       | "MAAS"
  infant       | "INFT"
  note         | "OSI"
  mistyped     | "WHCR"
}

// What a remark says. Its numbers count from 1, and its day is in March.
pub data Request {
  code: Code,
  is_for_all: Bool = false,
  travelers: List<Int> = [],
  aliases: List<Alias> = [],
  entries: List<Int> = [],
  flight: Int? = none,
  day: Int? = none,
  route: (Place, Place)? = none,
  note: Text? = none,
}

pub fn Request.text(self) -> Text {
  var text = "{@code.text}"
  if @is_for_all { text.add(" ALL") }
  if not @travelers.is_empty() {
    text.add(" /P{@travelers.map(number => "{number}").join(",")}")
  }

  if not @entries.is_empty() {
    text.add(" /S{@entries.map(number => "{number}").join(",")}")
  }

  if @flight is some(number) { text.add(" ZZ{number}") }
  if @day is some(day) { text.add(" 0{day}MAR") }
  if @route is some((origin, destination)) { text.add(" {origin.code}{destination.code}") }
  for alias in @aliases { text.add(" -{alias.text}") }
  if @note is some(note) { text.add(" .{note}") }
  text
}

pub data Sample { people: List<Person>, entries: List<Entry>, requests: List<Request> }

pub fn Sample.line(self) -> Text {
  names = @people.map(person => json.quote(person.written)).join(",")
  export_line("[{names}]", @entries, @requests.map(request => request.text()))
}

pub fn one_of<T: Copy>(edit rng: Rng, choices: [T]) -> T { choices[rng.below(choices.size)] }

fn draw_entry(edit rng: Rng, earlier: [Entry]) -> Entry {
  fresh = Entry {
    number: rng.between(1, 4),
    origin: one_of(edit rng, Place.all),
    destination: one_of(edit rng, Place.all),
    slot: rng.between(0, 14),
    zone: if rng.chance(0.6) { :utc } else { one_of(edit rng, Zone.all) },
    state: if rng.chance(0.5) { :confirmed } else { one_of(edit rng, State.all) },
    party: if rng.chance(0.5) { :everyone } else { one_of(edit rng, Party.all) },
  }

  other = rng.choice(earlier) else return fresh
  match rng.below(6) {
    0 | 1 => Entry { ..fresh, origin: other.destination, slot: min(other.slot + 4, 24) }
    2 => Entry { ..fresh, origin: other.origin, destination: other.destination }
    3 => Entry { ..other, zone: fresh.zone, state: fresh.state, party: fresh.party }
    4 => Entry { ..other, destination: fresh.destination, state: fresh.state }
    else => fresh
  }
}

pub fn draw_request(edit rng: Rng, entries: [Entry]) -> Request {
  var request = Request { code: one_of(edit rng, Code.all), is_for_all: rng.chance(0.2) }
  while rng.chance(0.35) {
    request.travelers.push(one_of(edit rng, [1, 1, 1, 2, 2, 3, 4, 5]))
  }

  while rng.chance(0.25) { request.aliases.push(one_of(edit rng, Alias.all)) }
  while rng.chance(0.2) { request.entries.push(rng.between(1, entries.size + 1)) }
  if rng.chance(0.225) {
    request.note = one_of(edit rng, ["23KG", "NEEDS A WHEELCHAIR", "WITH 1INF"])
  }

  var first = rng.choice(entries) else return request
  var last = if rng.chance(0.7) { first } else { one_of(edit rng, entries) }
  journeys = model_journeys(entries, request.travelers.first() else 1)
  if journeys.first_where(journey => journey.size > 1) is some(legs) and rng.chance(0.7) {
    (first, last) = (entries[legs[0].0 - 1], entries[legs[legs.size - 1].0 - 1])
  }

  if rng.chance(0.2) { request.flight = first.number }
  if rng.chance(0.25) { request.day = first.local_day() + 1 }
  if rng.chance(0.5) { request.route = (first.origin, last.destination) }
  request
}

pub fn draw_samples(seed: u64, count: Size) -> List<Sample> {
  var rng = random.new(seed), samples = List<Sample>()
  for _ in 0..count {
    var entries = List<Entry>(), requests = List<Request>()
    for _ in 0..rng.below(7) { entries.push(draw_entry(edit rng, entries)) }
    while rng.chance(0.8) { requests.push(draw_request(edit rng, entries)) }
    samples.push(Sample { people: copy one_of(edit rng, Family.all).people, entries, requests })
  }

  samples
}

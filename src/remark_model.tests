// Compares where drawn remarks and infants end up with a slow model of README.md, which shares no
// code with the program. Numbers count from 1 here. A pairing is a traveler and an entry.
import ./descriptions { legs_of }
import ./draws { Code, Request, Sample, draw_samples }
import ./model {
  Entry, Party, Small, Zone, are_on_one_day, are_one_flight, model_active, model_alternatives,
  model_flight_problems, model_has_unclear_day, model_journeys, remodel_line,
}
import ./orders { Remodeled }
import ./review { Problem }

fn Sample.entry(self, number: Int) -> Entry { @entries[number - 1] }

fn Sample.listed(self, traveler: Int) -> List<Int> {
  List
    .filled_by(@entries.size, at => Int(at + 1))
    .filter(number => @entry(number).party.numbers.has(traveler))
}

fn only<T: Copy + Equal>(choices: [T]) -> T? {
  first = try choices.first()
  if choices.all(choice => choice == first) { first } else { none }
}

fn Request.names_no_flight(self) -> Bool {
  @entries.is_empty() and @flight is none and @day is none and @route is none
}

fn Request.fits_day(self, entry: Entry) -> Bool { @day is none or @day == entry.local_day() + 1 }

fn Request.fits(self, entry: Entry) -> Bool {
  (@flight is none or @flight == entry.number)
    and (@route is none or @route == (entry.origin, entry.destination))
    and @fits_day(entry)
}

fn Request.spans(self, first: Entry, last: Entry) -> Bool {
  @flight is none and @route == (first.origin, last.destination) and @fits_day(first)
}

// Returns the active entries that a remark on this one could move to.
fn Sample.replacements(self, traveler: Int, number: Int) -> List<Int> {
  active = model_active(@entries, traveler)
  if active.has(number) { return [number] }
  gone = @entry(number)
  rebookings = active.filter(other => {
    entry = @entry(other)
    (entry.origin, entry.destination) == (gone.origin, gone.destination)
      and are_on_one_day(entry, gone)
  })

  same = rebookings.filter(other => @entry(other).number == gone.number)
  if same.is_empty() { rebookings } else { same }
}

// Returns none unless the request has just one reading for this traveler.
fn Sample.flights_meant(self, request: Request, traveler: Int) -> List<Int>? {
  active = model_active(@entries, traveler)
  if request.names_no_flight() {
    return if active.is_empty() { none } else { active }
  }

  fitting = @listed(traveler).filter(number => request.fits(@entry(number)))
  if not request.entries.is_empty() {
    var meant = List<Int>()
    for number in request.entries {
      if not fitting.has(number) { return none }
      meant.push_unique(try only(@replacements(traveler, number)))
    }

    return meant
  }

  if request.route is none and fitting.any(number => @replacements(traveler, number).is_empty()) {
    return none
  }

  journeys = model_journeys(@entries, traveler)
    .map(journey => journey.map(((number, _)) => number))
    .filter(numbers => request.spans(@entry(numbers[0]), @entry(numbers[numbers.size - 1])))
  only(
    journeys
      + fitting.flat_map(number => @replacements(traveler, number)).map(number => [number].list())
  )
}

const everyone: List<Int> = [1, 2, 3, 4]

fn Sample.is_infant(self, traveler: Int) -> Bool { @people[traveler - 1].age is :infant }

// Returns those whom the request gives by number, and those that it gives by name.
fn Sample.people_given(self, request: Request) -> (Set<Int>, Set<Int>)? {
  if not request.travelers.all(number => everyone.has(number)) { return none }
  var named = Set<Int>()
  for alias in request.aliases {
    named.add(try only(everyone.filter(traveler => alias.people.has(@people[traveler - 1]))))
  }

  (Set.of(request.travelers), named)
}

// This counts the entries that were discarded too.
fn Sample.was_booked_on(self, request: Request, traveler: Int) -> Bool {
  listed = @listed(traveler)
  if not request.entries.is_empty() { return listed.any(number => request.entries.has(number)) }

  request.names_no_flight() or listed.any(first => {
    request.fits(@entry(first)) or listed.any(last => request.spans(@entry(first), @entry(last)))
  })
}

fn Sample.travelers_meant(self, request: Request) -> List<Int>? {
  (numbered, named) = try @people_given(request)
  given = numbered.union(named)
  if not given.is_empty() {
    agree = numbered.is_empty() or named.is_empty() or numbered == named
    return if agree and not request.is_for_all { given.keys() } else { none }
  }

  candidates = everyone.filter(traveler => {
    @is_infant(traveler) == (request.code is :baby_meal) and @was_booked_on(request, traveler)
  })

  if not request.is_for_all { return [try only(candidates)] }
  flying = candidates.filter(traveler => not model_active(@entries, traveler).is_empty())
  if flying.is_empty() { none } else { flying }
}

// Returns the infant of an INFT remark, and the adult if it names one.
fn Sample.infant_and_adult(self, request: Request) -> (Int, Int?)? {
  (numbered, named) = try @people_given(request)
  given = numbered.union(named).keys()
  holders = given.filter(traveler => not @is_infant(traveler))
  if request.is_for_all or holders.size > 1 { return none }
  if holders.any(traveler => @people[traveler - 1].age is :child) { return none }

  infants = if given.size > holders.size { given } else { everyone }
  (try only(infants.filter(traveler => @is_infant(traveler))), holders.first())
}

fn Request.hides_assistance(self) -> Bool {
  @note == "NEEDS A WHEELCHAIR" and @code is not :wheelchair | :escort
}

// Returns the pairings that the request is for, or no pairings if it can't be placed.
fn Sample.pairings_meant(self, request: Request) -> List<(Int, Int)> {
  if request.code is :note | :mistyped or request.hides_assistance() { return [] }
  travelers = if request.code is :infant {
    [(@infant_and_adult(request) else return []).0].list()
  } else {
    @travelers_meant(request) else return []
  }

  var pairings = List<(Int, Int)>()
  for traveler in travelers {
    for entry in (@flights_meant(request, traveler) else return []) {
      pairings.push((traveler, entry))
    }
  }

  pairings.sorted()
}

const meals: List<Code> = [:vegan, :kosher, :baby_meal]

fn Sample.has_two_meals(self, pairing: (Int, Int)) -> Bool {
  meals.count(code => {
    @requests.any(request => request.code == code and @pairings_meant(request).has(pairing))
  }) > 1
}

fn Sample.is_vital(self, request: Request) -> Bool {
  request.code is :wheelchair | :escort | :infant | :mistyped
    or request.hides_assistance()
    or (request.code is :note
      and request.note == "WITH 1INF"
      and not everyone.any(traveler => @is_infant(traveler)))
}

fn check_remarks(sample: Sample) {
  line = sample.line()
  remodeled = remodel_line(line)
  for at, request in sample.requests {
    var attached = List<(Int, Int)>()
    for traveler in remodeled.order.travelers {
      for leg in legs_of(traveler) {
        for service in leg.services.filter(each => each.remarks.has(at + 1)) {
          expect service.code == request.code.text and service.note == request.note
          attached.push((traveler.number, leg.entry))
        }
      }
    }

    pairings = sample.pairings_meant(request)
    is_meal = meals.has(request.code)
    clashing = pairings.filter(pairing => is_meal and sample.has_two_meals(pairing))
    expect (line, at, attached.sorted())
      == (line, at, pairings.filter(pairing => not clashing.has(pairing)))

    items = remodeled.review.filter(item => item.remark == at + 1)
    expect items.all(item => item.text == request.text())
    if pairings.is_empty() {
      expect items.map(item => item.holds_order) == [sample.is_vital(request)]
    } else {
      queued = items.filter(item => item.problem is not :repeated_bag)
      expect queued.map(item => (item.traveler else 0, item.entries[0])).sorted() == clashing
      expect items.all(item => not item.holds_order)
    }
  }
}

test "each remark reaches just the travelers and flights that it means, or is queued" (seed: u64) {
  for sample in draw_samples(seed, 20) { check_remarks(sample) }
}

// Without this, the draws could drift until no remark fits and the test above shows nothing.
test "the draws have every kind of reference, both placed and refused" {
  var seen = Map<(Text, Bool), Int>()
  for sample in draw_samples(1, 1500) {
    for request in sample.requests {
      pairings = sample.pairings_meant(request)
      for (kind, is_used) in [
        ("ALL", request.is_for_all),
        ("/P", not request.travelers.is_empty()),
        ("name", not request.aliases.is_empty()),
        ("no traveler", request.travelers.is_empty() and request.aliases.is_empty()),
        ("/S", not request.entries.is_empty()),
        ("flight", request.flight is not none),
        ("day", request.day is not none),
        ("route", request.route is not none),
        ("journey", request.route is not none and not sample.entries.any(e => request.fits(e))),
        ("INFT", request.code is :infant),
      ] {
        if is_used { seen.increment((kind, pairings.is_empty())) }
      }
    }
  }

  expect seen.size == 20 and seen.all((_, count) => count >= 10)
}

// This doesn't ask the model. Each remark has a code, and perhaps a traveler and an entry.
test "no remark vanishes, or reaches the wrong traveler or route" (
  entries: List<Entry>,
  asked: List<(Code, Small?, Small?)>,
) {
  requests = asked.map(((code, traveler, entry)) => Request {
    code,
    travelers: if traveler is some(number) { [number] } else { [] },
    entries: if entry is some(number) { [number] } else { [] },
  })

  remodeled = remodel_line(Sample { people: [:ann, :al, :cy, :di], entries, requests }.line())
  for at, request in requests {
    var is_attached = false
    for traveler in remodeled.order.travelers {
      for leg in legs_of(traveler) {
        if not leg.services.any(service => service.remarks.has(at + 1)) { continue }
        is_attached = true
        if request.travelers.first() is some(number) and request.code is not :infant {
          expect traveler.number == number
        }

        if request.entries.first() is some(number) {
          expect leg.origin == entries[number - 1].origin.code
          expect leg.destination == entries[number - 1].destination.code
        }
      }
    }

    expect is_attached or remodeled.review.any(item => item.remark == at + 1)
    if request.code is not :wheelchair | :escort { continue }
    if not is_attached { expect remodeled.standing == :held }
    if request.travelers.first() is some(number) and request.entries.is_empty() {
      legs = legs_of(remodeled.order.travelers[number - 1])
      expect legs.all(leg => leg.services.any(service => service.remarks.has(at + 1)))
    }
  }
}

// Returns the pairings of the infants for whom a remark names this adult.
fn Sample.pairings_named_for(self, adult: Int) -> List<(Int, Int)> {
  @requests
    .filter(request => request.code is :infant and @infant_and_adult(request)?.1 == adult)
    .flat_map(request => @pairings_meant(request))
}

// Returns the adult's pairing, if there's exactly one to choose.
fn Sample.lap_for(self, infant: Int, number: Int) -> (Int, Int)? {
  flight = @entry(number)
  adults = everyone.filter(traveler => @people[traveler - 1].age is :adult)
  named = adults.filter(adult => @pairings_named_for(adult).has((infant, number)))
  var laps = List<(Int, Int)>()
  for adult in adults {
    for own in model_active(@entries, adult) {
      seat = @entry(own)
      is_aboard = are_one_flight(seat, flight)
        and seat.destination == flight.destination
        and (seat.is_confirmed() or not flight.is_confirmed())
      is_free =
        @pairings_named_for(adult).all(((_, other)) => not are_one_flight(@entry(other), seat))
      if is_aboard and (named.has(adult) or (named.is_empty() and is_free)) {
        laps.push((adult, own))
      }
    }
  }

  if laps.size == 1 { laps[0] } else { none }
}

// Returns the traveler's confirmed entries that lack a code which an unconfirmed one has.
fn Sample.entries_unassisted(self, traveler: Int) -> List<Int> {
  active = model_active(@entries, traveler)
  var lacking = List<Int>()
  for code in [Code.wheelchair, :escort] {
    assisted = @requests
      .filter(request => request.code == code)
      .flat_map(request => @pairings_meant(request))
    if assisted.all(((owner, number)) => owner != traveler or @entry(number).is_confirmed()) {
      continue
    }

    for number in active {
      if @entry(number).is_confirmed() and not assisted.has((traveler, number)) {
        lacking.push_unique(number)
      }
    }
  }

  lacking.sorted()
}

fn Sample.is_canceled_and_active(self, traveler: Int, number: Int) -> Bool {
  model_flight_problems(@entries, traveler).has("canceled_and_active [{number}]")
}

// Lists the traveler and the entries of each review item that has this problem.
fn queued_as(remodeled: Remodeled, problem: Problem) -> List<(Int?, List<Int>)> {
  remodeled.review
    .filter(item => item.problem == problem)
    .map(item => (item.traveler, item.entries))
}

fn check_laps(sample: Sample) -> Remodeled {
  line = sample.line()
  remodeled = remodel_line(line)
  var must_hold = sample.requests.any(
    request => sample.is_vital(request) and sample.pairings_meant(request).is_empty()
  )
  var taken = List<(Int, Int, Int)>()  // An adult, their entry, and their infant's entry.
  var in_doubt = List<(Int?, List<Int>)>()
  for traveler in remodeled.order.travelers {
    for leg in legs_of(traveler) {
      var holder: Int? = none
      if sample.is_infant(traveler.number) {
        if sample.lap_for(traveler.number, leg.entry) is some((adult, own))
            and not taken.any(((other, other_own, entry)) => {
              other == adult
                and (other_own == own
                  or are_one_flight(sample.entry(entry), sample.entry(leg.entry)))
            }) {
          holder = adult
          taken.push((adult, own, leg.entry))
          if sample.entry(own).slot != sample.entry(leg.entry).slot
              or (sample.is_canceled_and_active(adult, own)
                and not sample.is_canceled_and_active(traveler.number, leg.entry)) {
            in_doubt.push((traveler.number, [leg.entry]))
            must_hold = true
          }
        } else {
          must_hold = true
        }
      }

      expect (line, traveler.number, leg.entry, leg.on_lap_of)
        == (line, traveler.number, leg.entry, holder)
    }
  }

  expect (line, queued_as(remodeled, :lap_in_doubt)) == (line, in_doubt)

  var unassisted = List<(Int?, List<Int>)>()
  for traveler in everyone {
    entries = sample.entries_unassisted(traveler)
    if not entries.is_empty() {
      unassisted.push((traveler, entries))
      must_hold = true
    }
  }

  expect (line, queued_as(remodeled, :assistance_unconfirmed)) == (line, unassisted)
  expect (line, remodeled.standing is :held)
    == (line, must_hold or model_has_unclear_day(sample.entries))
  expect remodeled.review.any(item => item.holds_order and item.problem is not :unclear_day)
    == must_hold
  remodeled
}

test "each infant is on the lap that's meant, and an order is held only when it has to be" (
  seed: u64,
) {
  for sample in draw_samples(seed, 10) {
    _ = check_laps(sample)

    // Most of those are held for a remark, so try them with just the remarks that can be placed.
    requests = sample.requests.filter(request => not sample.pairings_meant(request).is_empty())
    _ = check_laps(Sample { ..sample, requests })
  }
}

// Returns the entries that the infant's adults fly without them, alternatives aside.
fn Sample.entries_missed(self, remodeled: Remodeled, infant: Int) -> List<Int> {
  legs = legs_of(remodeled.order.travelers[infant - 1])
  adults = legs.filter_map(leg => leg.on_lap_of)
  List.filled_by(@entries.size, at => Int(at + 1)).filter(number => {
    legs.all(leg => not are_one_flight(@entry(leg.entry), @entry(number))) and adults.any(adult => {
      model_active(@entries, adult).has(number)
        and not model_alternatives(@entries, adult).has(number)
    })
  })
}

// Describes the items about this traveler that don't hold the order, other than clashing meals.
fn Sample.warnings(self, remodeled: Remodeled, traveler: Int) -> List<Text> {
  var warnings = model_flight_problems(@entries, traveler)
  if @is_infant(traveler) {
    missed = @entries_missed(remodeled, traveler)
    flying = everyone.filter(each => not model_active(@entries, each).is_empty())
    if not missed.is_empty() or not (flying.is_empty() or flying.has(traveler)) {
      warnings.push("infant_left_out {missed}")
    }
  }

  var bags = Set<(Int, Text?)>()
  for at, request in @requests {
    if request.code is not :bag { continue }
    for (owner, entry) in @pairings_meant(request) {
      if owner == traveler and not bags.add((entry, request.note)) {
        warnings.push("repeated_bag [{entry}] for remark {at + 1}")
      }
    }
  }

  warnings.sorted()
}

fn check_warnings(sample: Sample) {
  line = sample.line()
  remodeled = check_laps(sample)
  for traveler in everyone {
    queued = remodeled.review
      .filter(
        item => item.traveler == traveler
          and not item.holds_order
          and item.problem is not :meals_conflict
      )
      .map(
        item => "{item.problem} {item.entries}{item.remark.map(number => " for remark {number}") else ""}"
      )
    expect (line, traveler, queued.sorted())
      == (line, traveler, sample.warnings(remodeled, traveler))
  }
}

test "each traveler's doubtful flights, repeated bags and missed flights are queued" (seed: u64) {
  for sample in draw_samples(seed, 10) { check_warnings(sample) }
}

// Each infant has an entry of their own and Ann has two, all for ZZ1 from New York. They
// leave at one of three instants, and each entry's offset may put it on either of two days.
test "no adult holds two infants on one flight, however its entries are written" {
  var departures = List<Entry>()
  for (slot, zone) in [(0, Zone.west), (0, :utc), (2, :west), (2, :utc), (4, :west), (4, :utc)] {
    departures.push(Entry {
      number: 1,
      origin: :new_york,
      destination: :paris,
      slot,
      zone,
      state: :confirmed,
      party: :ann,
    })
  }

  first = Entry { ..departures[each(0..2)], party: :first_baby }
  second = Entry { ..departures[each(0..6)], party: :second_baby }
  entries: List<Entry> = [first, second, departures[each(0..6)], departures[each(0..6)]]
  remodeled = check_laps(Sample { people: [:ann, :al, :cy, :di], entries, requests: [] })
  laps = remodeled.order.travelers[2..].map(infant => legs_of(infant)[0].on_lap_of)
  if are_one_flight(first, second) { expect laps != [1, 1] and remodeled.standing == :held }
}

// The draws seldom give an infant two adults and several journeys. Entry 4 may be an alternative.
test "whoever is listed on each part of a trip, each flight that a baby misses is queued" {
  out = Entry {
    number: 1,
    origin: :heathrow,
    destination: :paris,
    slot: 0,
    zone: :utc,
    state: :confirmed,
    party: :ann_and_baby,
  }

  entries: List<Entry> = [
    Entry { ..out, origin: :new_york, destination: :heathrow, slot: 24, party: each(Party.all) },
    Entry { ..out, origin: :paris, destination: :new_york, slot: 12, party: each(Party.all) },
    out,
    Entry { ..out, number: 2, slot: 3, state: :waitlisted, party: each(:ann, :everyone) },
  ]
  requests: List<Request> = [Request { code: :infant, travelers: [2, 3], entries: [each(2, 4)] }]
  check_warnings(Sample { people: [:ann, :al, :cy, :sam], entries, requests })
}

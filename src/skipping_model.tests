// Compares drawn lists of codes with a slow model of README.md, which strikes remarks out of the
// export by hand and remodels that with no list.
import random
import ./bookings { read_booking }
import ./descriptions { legs_of }
import ./draws { Code, Request, Sample, draw_samples }
import ./model { remodel_line }
import ./orders { Order, ReviewItem }
import ./samples { remodel_sample }
import ./skipping { Skipped }

fn Sample.needs(self, request: Request) -> Bool {
  is_assistance = request.code is :wheelchair | :escort or request.note == "NEEDS A WHEELCHAIR"
  is_only_record = request.code is :note
    and request.note == "WITH 1INF"
    and not @people.any(person => person.age is :infant)
  is_assistance or request.code is :infant or is_only_record
}

fn laps_in(order: Order) -> List<Int?> {
  order.travelers.flat_map(legs_of).map(leg => leg.on_lap_of)
}

// Returns how many remarks were skipped.
fn check_skipping(sample: Sample, codes: [Code]) -> Size {
  booking = read_booking(sample.line())
  var requests = copy sample.requests, skipped = List<Skipped>()
  for at, request in sample.requests {
    if not codes.has(request.code) or sample.needs(request) { continue }

    // A note is queued and does nothing else.
    requests[at] = Request { code: :note, note: "GONE" }
    skipped.push(Skipped {
      locator: "A",
      version: booking.version,
      remark: at + 1,
      text: request.text(),
    })
  }

  edited = remodel_line(Sample { ..sample, requests }.line())
  queued = edited.review
    .filter(item => item.text != "OSI .GONE")
    .map(item => ReviewItem { ..item, version: booking.version })

  listed = codes.map(code => code.text).join(",")
  remodeled = remodel_sample(booking, skip: listed)
  shown = "--skip {listed}\n{sample.line()}"
  expect (shown, laps_in(remodeled.order)) == (shown, laps_in(remodel_line(sample.line()).order))
  expect (shown, remodeled.skipped) == (shown, skipped)
  expect (shown, remodeled.order) == (shown, edited.order)
  expect (shown, remodeled.review, remodeled.standing) == (shown, queued, edited.standing)
  skipped.size
}

test "skipping does what striking remarks out of the export would" (seed: u64) {
  var rng = random.new(seed)
  for sample in draw_samples(seed, 5) {
    codes = List.filled_by(rng.between(1, Code.all.size), _ => Code.all[rng.below(Code.all.size)])
    _ = check_skipping(sample, codes)
  }
}

// Without this, the draws could drift until the test above shows nothing.
test "with every code listed, the draws have many remarks that are skipped and many that aren't" {
  drawn = draw_samples(1, 200)
  skipped = drawn.sum(sample => check_skipping(sample, Code.all))
  expect 100 <= skipped <= drawn.sum(sample => sample.requests.size) - 100
}

// Compares drawn decisions with a slow model of README.md, which edits the export by hand and
// remodels that with no decisions. Numbers count from 1 here.
import json
import random { Rng }
import ./bookings { read_booking }
import ./draws { Request, Sample, draw_request, draw_samples }
import ./model { remodel_line }
import ./orders { ReviewItem }
import ./review { Problem }
import ./samples { accept, remodel_sample }

type Choice = reread(Int, Request) | dismiss(Int) | add(Request) | accept(Problem, Int, List<Int>)

data Drawn { choice: Choice, is_stale: Bool }

fn Choice.fields(self) -> Text {
  match self {
    :reread(number, request) => "\"reread\":{number},\"as\":{json.quote(request.text())}"
    :dismiss(number) => "\"dismiss\":{number}"
    :add(request) => "\"add\":{json.quote(request.text())}"
    :accept(problem, traveler, entries) => accept(problem.name, traveler, entries)
  }
}

fn Choice.accepts(self, item: ReviewItem) -> Bool {
  item.traveler is some(traveler) and self == :accept(item.problem, traveler, item.entries)
}

fn draw_decisions(edit rng: Rng, sample: Sample) -> List<Drawn> {
  var choices = List<Choice>()
  for number in 0..=sample.requests.size + 1 {
    var request = draw_request(edit rng, sample.entries)
    if sample.requests.get(number - 1) is some(was) and rng.chance(0.5) { request.code = was.code }
    if rng.chance(0.6) {
      choices.push(if rng.chance(0.4) { :reread(number, request) } else { :dismiss(number) })
    }
  }

  while rng.chance(0.4) { choices.push(:add(draw_request(edit rng, sample.entries))) }
  for item in remodel_line(sample.line()).review {
    if item.traveler is some(traveler) and rng.chance(0.7) {
      choices.push_unique(:accept(item.problem, traveler, item.entries))
    }
  }

  if rng.chance(0.2) { choices.push_unique(:accept(:flights_overlap, 1, [1, 2])) }
  rng.shuffle(edit choices)
  choices.map(choice => Drawn { choice, is_stale: rng.chance(0.1) })
}

fn Sample.outcome_of(self, drawn: Drawn, queued: [ReviewItem]) -> Text {
  if drawn.is_stale { return "stale" }
  match drawn.choice {
    :reread(number, _) | :dismiss(number) => {
      was = @requests.get(number - 1) else return "no_match"
      keeps_code = drawn.choice is :reread(_, request) and request.code == was.code
      if was.code is :wheelchair | :escort and not keeps_code { "refused" } else { "applied" }
    }
    :add(_) => "applied"
    :accept(problem, _, _) => {
      if problem is not :flights_overlap | :connection_too_short | :canceled_and_active
          | :unconfirmed_alternative | :infant_left_out | :assistance_unconfirmed {
        return "refused"
      }

      if queued.any(item => drawn.choice.accepts(item)) { "applied" } else { "no_match" }
    }
  }
}

// A dismissed remark becomes a note, which is queued and does nothing else.
fn Sample.edited_by(self, decisions: [Drawn]) -> Sample {
  var requests = copy @requests
  for drawn in decisions.filter(each => @outcome_of(each, []) == "applied") {
    match drawn.choice {
      :reread(number, request) => requests[number - 1] = request
      :dismiss(number) => requests[number - 1] = Request { code: :note, note: "GONE" }
      :add(request) => requests.push(request)
      :accept(_, _, _) => {}
    }
  }

  Sample { ..self, requests }
}

// There's no traveler 9, so this shows what the request does when it can't be placed.
fn Sample.is_held_by(self, request: Request) -> Bool {
  unplaced = Sample { ..self, requests: [Request { ..request, travelers: [9] }] }
  remodel_line(unplaced.line()).review.any(item => item.remark == 1 and item.holds_order)
}

// Returns the outcomes.
fn check_decisions(sample: Sample, decisions: [Drawn]) -> List<Text> {
  booking = read_booking(sample.line())
  actions = decisions.map(drawn => {
    if drawn.is_stale { "old {drawn.choice.fields()}" } else { drawn.choice.fields() }
  })

  remodeled = remodel_sample(booking, actions)
  edited = remodel_line(sample.edited_by(decisions).line())
  outcomes = decisions.map(drawn => sample.outcome_of(drawn, edited.review))
  shown = "{sample.line()}\n{actions.join("\n")}"
  expect (shown, remodeled.verdicts.map(verdict => "{verdict.outcome}")) == (shown, outcomes)
  expect (shown, remodeled.order) == (shown, edited.order)

  applied = decisions.filter(drawn => sample.outcome_of(drawn, edited.review) == "applied")
  kept = edited.review
    .filter(item => item.text != "OSI .GONE" and not applied.any(each => each.choice.accepts(item)))
    .map(item => ReviewItem { ..item, version: booking.version })
  expect (shown, remodeled.review.first_items(kept.size).list()) == (shown, kept)

  var stale = List<(Problem, Int?, Bool)>()
  for at, drawn in decisions {
    if not drawn.is_stale { continue }
    holds = drawn.choice is :reread(_, request) | :add(request) and sample.is_held_by(request)
    stale.push((:stale_decision, at + 1, holds))
  }

  rest = remodeled.review[kept.size..].map(item => (item.problem, item.decision, item.holds_order))
  expect (shown, rest) == (shown, stale)
  expect (remodeled.standing is :held) == remodeled.review.any(item => item.holds_order)
  outcomes
}

test "decisions do what editing the export and the queue by hand would" (seed: u64) {
  var rng = random.new(seed)
  for sample in draw_samples(seed, 5) {
    _ = check_decisions(sample, draw_decisions(edit rng, sample))
  }
}

// Without this, the draws could drift until no decision applies and the test above shows nothing.
test "the draws give each kind of decision every outcome that it can have" {
  var rng = random.new(1), seen = Map<(Text, Text), Int>()
  for sample in draw_samples(1, 300) {
    decisions = draw_decisions(edit rng, sample)
    for at, outcome in check_decisions(sample, decisions) {
      seen.increment((decisions[at].choice.fields().cut(':').0, outcome))
    }
  }

  expect seen.size == 14 and seen.all((_, count) => count >= 10)
}

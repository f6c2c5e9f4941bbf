// Remodels a whole export, a line at a time, into the contents of the output files.
import json { Json }
import ./bookings { Malformed, read_booking }
import ./ledger { Ledger }
import ./limits { Limits }
import ./orders { Remodeled, remodel }
import ./skipping { SkipList }

// One JSON record on each line.
pub type Records { pub readonly text: Text = "", pub readonly count: Size = 0 }

fn Records.add<T: Json>(edit self, record: T) {
  claim @count == old @count + 1

  json.encode_to(record, edit @text)
  @text.push('\n')
  @count += 1
}

pub type Batch {
  limits: Limits,
  as_of: Moment,
  pub readonly ledger: Ledger,
  skip_list: SkipList,
  line_of_locator: Map<Text, Int> = Map(),
  pub readonly upcoming: Records = Records {},
  pub readonly historical: Records = Records {},
  pub readonly held: Records = Records {},
  pub readonly review: Records = Records {},
  pub readonly skipped: Records = Records {},
}

pub fn Batch.new(
  take limits: Limits,
  as_of: Moment,
  take ledger: Ledger,
  take skip_list: SkipList,
) -> Batch {
  Batch { limits, as_of, ledger, skip_list }
}

pub fn Batch.add_line(edit self, line_number: Int, line: [u8]) {
  claim if succeeds and not line.trim().is_empty() {
    read_booking(line) returns booking
      and @has_filed(
        remodel(
          booking,
          old @limits,
          old @as_of,
          (old @ledger).decisions_for(booking.locator),
          old @skip_list,
        ),
        old self,
      )
  }

  if line.trim().is_empty() { return }
  booking = read_booking(line)

  // A second order for the same booking would repeat its travelers' flights.
  if @line_of_locator.get(booking.locator) is some(earlier) {
    fail Malformed { reason: "locator {booking.locator} is also on line {earlier}" }
  }

  @line_of_locator[booking.locator] = line_number
  remodeled = remodel(booking, @limits, @as_of, @ledger.decisions_for(booking.locator), @skip_list)
  match remodeled.standing {
    :upcoming => @upcoming.add(remodeled.order)
    :historical => @historical.add(remodeled.order)
    :held => @held.add(remodeled.order)
  }

  for item in remodeled.review { @review.add(item) }
  for record in remodeled.skipped { @skipped.add(record) }
  for verdict in remodeled.verdicts { @ledger.record(verdict) }
}

// The order is in the file for its standing and in no other. Its review items and its skipped
// remarks are in theirs.
spec fn Batch.has_filed(self, remodeled: Remodeled, before: Batch) -> Bool {
  @upcoming.gains(before.upcoming, remodeled.standing == :upcoming)
    and @historical.gains(before.historical, remodeled.standing == :historical)
    and @held.gains(before.held, remodeled.standing == :held)
    and @review.count == before.review.count + remodeled.review.size
    and @skipped.count == before.skipped.count + remodeled.skipped.size
}

spec fn Records.gains(self, before: Records, is_chosen: Bool) -> Bool {
  if is_chosen { @count == before.count + 1 } else { self == before }
}

pub fn Batch.outcomes(self) -> Records {
  var outcomes = Records {}
  for _, verdict in @ledger.verdicts { outcomes.add(verdict) }
  outcomes
}

pub fn Batch.summary(self) -> Text {
  "{@upcoming.count} upcoming, {@historical.count} historical, {@held.count} held; "
    + "{@review.count.with_noun("item", "items")} to review"
}

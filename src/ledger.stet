// A whole file of decisions, and what has become of each.
import format { Flat }
import ./bookings { Malformed }
import ./decisions { Decision, Item, read_decision }
import ./settling { Verdict }

// What can only be decided once for a version of a booking.
type Subject = remark(Int) | item(Item)

pub type Ledger {
  by_locator: Map<Text, List<Decision>> = Map(),
  line_of_subject: Map<(Text, Text, Subject), Int> = Map(),
  pub readonly verdicts: Map<Int, Verdict> = Map(),  // by line, in the file's order
}

pub fn Ledger.new() -> Ledger { Ledger {} }

pub fn Ledger.add_line(edit self, line_number: Int, line: [u8]) {
  if line.trim().is_empty() { return }
  decision = read_decision(line_number, line)
  written = decision.written
  if subject_of(decision) is some(subject) {
    key: (Text, Text, Subject) = (written.locator, written.version, subject)
    if @line_of_subject.get(key) is some(earlier) {
      what = if subject is :remark(number) { "remark {number}" } else { "this item" }
      fail Malformed { reason: "{what} is also decided on line {earlier}" }
    }

    @line_of_subject[key] = line_number
  }

  // This stands unless the export turns out to have the booking.
  @record(Verdict { line: line_number, written: Flat(written), outcome: :no_booking })
  @by_locator.get_or_insert(written.locator, []).push(decision)
}

fn subject_of(decision: Decision) -> Subject? {
  match decision.action {
    :reread(number, _) | :dismiss(number) => :remark(number)
    :accept(item) => :item(item)
    :add(_) => none
  }
}

// Returns the booking's decisions, in the file's order.
pub fn Ledger.decisions_for(self, locator: Str) -> [Decision] { @by_locator.get(locator) else [] }

pub fn Ledger.record(edit self, take verdict: Verdict) { @verdicts[verdict.line] = verdict }

pub fn Ledger.summary(self) -> Text {
  applied = @verdicts.count((_, verdict) => verdict.outcome is :applied)
  "decisions applied: {applied} of {@verdicts.size}"
}

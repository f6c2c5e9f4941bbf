// remodel EXPORT --limits FILE --out FOLDER [--decisions FILE] [--skip CODES] [--as-of TIME]
import cli
import file_trees
import io
import json
import system
import ./batch { Batch }
import ./bookings { Malformed }
import ./flights { LocalTime }
import ./ledger { Ledger }
import ./limits { Limits }
import ./skipping { SkipList }

// Remodels an old booking export into orders, with a queue of what needs review.
data Options {
  export: cli.File,      // the old bookings, one line of JSON for each
  limits: cli.File,      // the connection limits, as JSON
  out: cli.File,         // a new folder for the results
  decisions: cli.File?,  // the reviewers' decisions, one line of JSON for each
  skip: SkipList?,       // leave out the remarks with these codes, such as DOCS,TKNE
  as_of: LocalTime?,     // orders that ended by then are historical (default: now)
}

Options is cli.Cli {
  export as "EXPORT"
  limits as "--limits FILE"
  out as "--out FOLDER"
  decisions as "--decisions FILE"
  skip as "--skip CODES"
  as_of as "--as-of TIME"
}

// The results are saved in one go or not at all, and only if every line of both files was accepted.
claim never uses files except [files.read, save]

claim before save(_, _) {
  save never called
    and read_inputs returned _
    and Batch.add_line never failed
    and Ledger.add_line never failed
}

// Each case holds the message for the user.
type Failure = bad_input(Text) | read_failed(Text) | write_failed(Text)

fn read_limits(file: cli.File) -> Limits {
  contents = io.read(file.path()) catch e { fail Failure.read_failed("{e}") }
  json.decode_strict<Limits>(contents) catch e { fail Failure.bad_input("{file}: {e}") }
}

// Reports every malformed line before it fails, so that they can all be mended at once.
fn read_inputs(options: Options) -> Batch {
  limits = read_limits(options.limits)
  var ledger = Ledger(), malformed = 0
  if options.decisions is some(file) {
    malformed += read_lines(file, (line_number, line) => ledger.add_line(line_number, line))
  }

  as_of = options.as_of?.instant else Clock.now()
  var batch = Batch(limits, as_of, ledger, options.skip else SkipList())
  malformed += read_lines(options.export, (line_number, line) => batch.add_line(line_number, line))
  if malformed > 0 {
    fail Failure.bad_input("nothing was written: {malformed.with_noun("bad line", "bad lines")}")
  }

  batch
}

// Returns how many lines were malformed, having reported each.
fn read_lines(file: cli.File, add_line: fn(Int, [u8]) fails Malformed) -> Size {
  var line_number = 0, malformed = 0
  io.reader(file.path()).each_line(line => {
    line_number += 1
    add_line(line_number, line) catch e {
      malformed += 1
      _ = report(1, "{file}:{line_number}: {e.reason}")
    }
  }) catch e {
    fail Failure.read_failed("{e}")
  }

  malformed
}

// The folder appears whole or not at all, so orders are never seen without their review queue.
fn save(options: Options, batch: Batch) {
  tree_options = system.TreeOptions { max_total_bytes: Size.largest(), allow_empty_target: true }
  file_trees.save_tree_with(options.out.path(), tree_options, (edit tree) => {
    tree.add_file("upcoming.jsonl", add => add(batch.upcoming.text))
    tree.add_file("historical.jsonl", add => add(batch.historical.text))
    tree.add_file("held.jsonl", add => add(batch.held.text))
    tree.add_file("review.jsonl", add => add(batch.review.text))
    if options.decisions is not none {
      tree.add_file("outcomes.jsonl", add => add(batch.outcomes().text))
    }

    if options.skip is not none {
      tree.add_file("skipped.jsonl", add => add(batch.skipped.text))
    }
  }) catch e {
    fail Failure.write_failed("can't save the results in {options.out}: {e}")
  }
}

fn run(options: Options) {
  batch = read_inputs(options)
  save(options, batch)
  var summary = batch.summary()
  if options.decisions is not none { summary.add("; {batch.ledger.summary()}") }
  if options.skip is not none { summary.add("; remarks skipped: {batch.skipped.count}") }
  io.write_stdout("{summary}\n") catch e {
    _ = report(0, "the results were saved, but the summary wasn't printed: {e}")
  }
}

fn report(exit_code: u8, message: Str) -> u8 {
  io.report(exit_code, "remodel: {system.unquoted_line(message)}")
}

fn main() -> u8 {
  options = cli.read<Options>("remodel", reject_repeats: true) catch e { return cli.report(e) }
  run(options) catch failure {
    return match failure {
      :bad_input(message) => report(1, message)
      :read_failed(message) => report(2, message)
      :write_failed(message) => report(3, message)
    }
  }

  0
}

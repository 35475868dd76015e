// paid-twice [FILE...]
//
// This is the only module that touches files and streams.
import cli
import io
import json
import system
import ./checkouts
import ./events
import ./export
import ./journal { Journal }
import ./report
import ./retries

const exit_bad_events: u8 = 1
const exit_unreadable: u8 = 2
const exit_output_lost: u8 = 3

// Tells whether each checkout left its customer charged once, twice or never.
data Options {
  files: List<cli.FileOrDash>,  // events as JSON lines (default: standard input)
  find: Text?,  // show only the checkouts that name this id, such as an order's or a charge's
  json: Bool,  // print one JSON object for each checkout
  window: Duration = 5m,  // the longest gap between attempts that are grouped by timing
}

Options is cli.Cli { files as "FILE", find as "--find ID" }

// Reports each line that isn't an event, and returns how many there were.
fn read_events(take reader: io.Reader, name: Str, edit known: Journal) -> Int {
  var line_number = 0, bad_lines = 0
  reader.each_line(line => {
    line_number += 1
    if line.trim().is_empty() { return }
    known.record(events.parse(line)) catch e {
      problem = match e {
        json.Error(refusal) => events.explain(refusal)
        journal.TooMuchMoney(excess) => "{excess}"
      }

      io.print_error("paid-twice: {name}:{line_number}: {problem}")
      bad_lines += 1
    }
  })

  bad_lines
}

fn read_all(files: [cli.FileOrDash], edit known: Journal) -> Int {
  if files.is_empty() { return read_events(io.stdin(), "-", edit known) }
  var bad_lines = 0
  for file in files {
    bad_lines += read_events(io.reader_or_stdin(file.path()), file.text(), edit known)
  }

  bad_lines
}

fn main() -> u8 {
  options = cli.read<Options>("paid-twice") catch e { return cli.report(e) }
  var known = Journal.new()
  bad_lines = read_all(options.files, edit known) catch e {
    return io.report(exit_unreadable, "paid-twice: {e}")
  }

  // A skipped line could be the reversal that makes a refund wrong, so there's no partial report.
  if bad_lines > 0 {
    problem = "no report, because of {bad_lines.with_noun("bad line", "bad lines")}"
    return io.report(exit_bad_events, "paid-twice: {system.unquoted_line(problem)}")
  }

  var reviewed = checkouts.review_all(known.timeline(), options.window)
  possible = retries.find(reviewed)
  if options.find is some(id) { reviewed.retain(checkout => checkout.mentions(id)) }
  io.with_stdout(add => {
    if options.json {
      for checkout in reviewed { add(export.line(checkout, possible, known)) }
    } else {
      report.write(reviewed, possible, known, add)
    }
  }) catch e {
    return io.report(exit_output_lost, "paid-twice: the report is incomplete: {e}")
  }

  0
}

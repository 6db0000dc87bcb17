// The command. It reads the logs and prints the report, and is the only module that uses ports.
import cli
import io
import json
import system
import ./events { Attempt, EventLog }
import ./findings { Findings, Limits }
import ./report
import ./selection { Selection }
import ./timeline

// Follows each error through students' edits and runs, and reports the longest struggles.
data Options {
  logs: List<cli.File>,  // event logs in JSON Lines, or standard input if there are none
  exercises: List<cli.AnyText> = [],  // report only this exercise
  students: List<cli.AnyText> = [],  // report only this student
  top: Positive = 5,  // how many struggles to list for each exercise
  longest_pause: Period = 10m,  // a longer pause is a break, and isn't counted
  give_up_after: Period = 1h,  // how long away from an unfinished exercise means giving up
  until: Moment?,  // when the log ends, if not at its latest event
  as_json: Bool,  // print all the findings, as a line of JSON for each student and exercise
  // show where the time went, and rank errors and stalls by their own time
  with_time: Bool = false,
}

type Positive = Int where it >= 1
type Period = Duration where it > 0s, "must be longer than 0s"

Options is cli.Cli {
  logs as "LOG",
  exercises as "--exercise NAME",
  students as "--student NAME",
  longest_pause as "--break",
  as_json as "--json",
  with_time as "--time"
}

fn Options.selection(self) -> Selection {
  Selection { exercises: as_typed(@exercises), students: as_typed(@students) }
}

// Some private-use characters come escaped in an argument, but not in a log. A name that isn't
// UTF-8 stays escaped.
fn as_typed(names: [cli.AnyText]) -> Set<Text> {
  Set.of(names.map(name => system.raw_name_bytes(name.text()).into_text() else name.text()))
}

const exit_damaged_log: u8 = 1
const exit_unreadable_log: u8 = 2
const exit_unknown_name: u8 = 2
const exit_output_lost: u8 = 3

// Adds a file's events to the log. Says which lines it had to skip, and returns how many.
fn read_events(edit log: EventLog, file: cli.File?) -> Int {
  name = if file is some(named) { "{named.text()}" } else { "standard input" }
  var line_number = 0, skipped = 0
  io.reader_or_stdin(file?.path()).each_line(line => {
    line_number += 1
    log.add_line(line) catch json.Error(problem) {
      skipped += 1
      Log.line("errlife: {system.unquoted_line(name)}:{line_number}: skipped: {problem}")
    }
  })

  skipped
}

// Returns how many lines were skipped.
fn read_logs(edit log: EventLog, files: [cli.File]) -> Int {
  if files.is_empty() { return read_events(edit log, none) }

  var skipped = 0
  for file in files { skipped += read_events(edit log, file) }
  skipped
}

fn report_unknown(what: Str, names: Set<Text>) {
  for name in names.keys().sorted() { Log.line("errlife: the logs have no {what} named {name}") }
}

fn study(take log: EventLog, options: Options) -> List<Findings> {
  log_end = options.until else log.end() else return []
  log.drop_after(log_end)
  limits = Limits {
    longest_pause: options.longest_pause,
    give_up_after: options.give_up_after,
    log_end,
  }

  study_picked(log.into_attempts(), options.selection(), limits, options.with_time)
}

fn study_picked(
  take attempts: List<Attempt>,
  wanted: Selection,
  limits: Limits,
  with_time: Bool,
) -> List<Findings> {
  // Nothing is reported of a student or an exercise that wasn't asked for.
  claim every found in result {
    (wanted.students.is_empty() or wanted.students.has(found.student))
      and (wanted.exercises.is_empty() or wanted.exercises.has(found.exercise))
  }

  // All the picked work is reported, in order, and is timed against all that its student did.
  spec picked = (old attempts).filter(attempt => wanted.picks(attempt))
  claim result.size == picked.size
  claim every at, attempt in picked {
    whole_timeline = timeline.by_student(old attempts)[attempt.student]
    result[at] == Findings.of(attempt, whole_timeline, limits, with_time)
  }

  // Time on an exercise that isn't picked is still a break, so the timelines have every attempt.
  timelines = timeline.by_student(attempts)
  attempts.retain(attempt => wanted.picks(attempt))
  attempts.map(attempt => Findings.of(attempt, timelines[attempt.student], limits, with_time))
}

fn main() -> u8 {
  options = cli.read<Options>("errlife") catch e { return cli.report(e) }
  var log = EventLog()
  skipped = read_logs(edit log, options.logs) catch e {
    return io.report(exit_unreadable_log, "errlife: {e}")
  }

  // The log still has its events after --until here, and they're enough to make a name known.
  unknown = options.selection().unknown_to(log)
  if unknown.has_names() {
    report_unknown("exercise", unknown.exercises)
    report_unknown("student", unknown.students)
    return exit_unknown_name
  }

  all = study(log, options)
  io.with_stdout(add => {
    if options.as_json {
      for found in all { add("{json.encode(found)}\n") }
    } else if all.is_empty() and options.selection().has_names() {
      add("No work matches.\n")
    } else {
      add(report.as_text(all, options.top))
    }
  }) catch e {
    return io.report(exit_output_lost, "errlife: the output is incomplete: {e}")
  }

  if skipped > 0 { exit_damaged_log } else { 0 }
}

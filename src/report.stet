// The report that a teacher reads.
import printf
import time
import ./breakdown
import ./change { ChangedLine, Excerpt }
import ./findings { Ending, Findings, Hidden, LeftOff, Seen, Struggle, TimedFindings, TimedStall }
import ./replay { Fault }
import ./standing { Standing }
import ./work_clock { Elapsed }

const max_change_lines = 10

// `all` has to be in order of exercise. `top` is how many struggles or obstacles to list for each.
// Either all the findings have their `time`, or none has.
pub fn as_text(all: [Findings], top: Int) -> Text {
  if all.is_empty() { return "The log has no events.\n" }

  var page = Page {}
  for group in all.chunks_by(found => found.exercise[..]) {
    if not page.text.is_empty() { page.line("") }
    page.line("== {group[0].exercise}: {group.size.with_noun("student")} ({tally(group)}) ==")
    timed = group.filter_map(found => found.timed())
    if timed.is_empty() {
      page.longest_struggles(group, top)
    } else {
      page.where_time_went(timed)
      page.longest_obstacles(timed, top)
    }

    page.stopping_points(group, :gave_up, "Where students gave up")
    page.stopping_points(group, :still_working, "Still working when the log ends")
    page.returns(group)
    page.unreliable_stretches(group)
  }

  take page.text
}

type Page { text: Text = "" }

// Students write most of what's shown, so nothing reaches the terminal except through here.
fn Page.line(edit self, text: Str) {
  @text.add(printed(text))
  @text.add("\n")
}

fn printed(text: Str) -> Text {
  printf.replace_control_chars(text.trim_end().replace("\t", "    "))
}

fn Page.heading(edit self, title: Str) {
  @line("")
  @line(title)
}

fn Page.detail(edit self, text: Str) { @line("    {text}") }

fn Page.where_time_went(edit self, group: [TimedFindings]) {
  rows = breakdown.rows(group)
  if rows.is_empty() { return }

  var total = 0s
  for row in rows { total += row.spent }
  @heading("Where the time went ({span(total)} in all)")
  for row in rows {
    share = "{row.percent_of(total)}%"
    columns = span(row.spent).pad_start(10) + share.pad_start(6)
    @line("{columns}  {row.label} ({row.students.with_noun("student")}){caveat(row.is_reliable)}")
  }
}

// What a ranking lists. An error comes with the showing of it that's quoted.
type Cause = error(struggle: read Struggle, quoted: read Seen) | stall(read TimedStall)
type Entry { student: Str, cause: Cause, elapsed: Elapsed, shown_in: [Int], is_reliable: Bool }

fn Entry.of_error(student: Str, struggle: Struggle, quoted: Seen, take elapsed: Elapsed) -> Entry {
  Entry {
    student,
    cause: :error(struggle, quoted),
    elapsed,
    shown_in: struggle.shown_in,
    is_reliable: struggle.is_reliable,
  }
}

fn Entry.of_stall(student: Str, stall: TimedStall) -> Entry {
  Entry {
    student,
    cause: :stall(stall),
    elapsed: Elapsed { worked: stall.spent, breaks: stall.breaks },
    shown_in: stall.shown_in,
    is_reliable: stall.is_reliable,
  }
}

// A struggle is an error with all the time that it lasted.
fn Page.longest_struggles(edit self, group: [Findings], top: Int) {
  var entries = List<Entry>()
  for found in group {
    for struggle in found.errors {
      lasted = Elapsed { worked: struggle.lasted, breaks: struggle.breaks }
      entries.push(Entry.of_error(found.student, struggle, struggle.first_seen, lasted))
    }
  }

  if entries.is_empty() { return @heading("No errors.") }

  total = entries.size.with_noun("error")
  @ranking("Longest struggles", total, entries, top)
}

// An obstacle is an error or a stall with just its own time, if it has any.
fn Page.longest_obstacles(edit self, group: [TimedFindings], top: Int) {
  var entries = List<Entry>()
  for TimedFindings { found, time: spent } in group {
    for index, error in spent.errors {
      own = Elapsed { worked: error.spent, breaks: error.breaks }
      entries.push(Entry.of_error(found.student, found.errors[index], error.costliest, own))
    }

    for stall in spent.stalls { entries.push(Entry.of_stall(found.student, stall)) }
  }

  entries.retain(entry => entry.elapsed.worked > 0s)
  if entries.is_empty() { return }

  total = entries.size.with_commas()
  @ranking("Longest obstacles", total, entries, top)
}

fn Page.ranking(edit self, title: Str, total: Str, take entries: List<Entry>, top: Int) {
  // The sort is stable, so errors that began in the same run stay in order of their numbers.
  entries.sort_by(entry => {
    (-entry.elapsed.worked, -entry.shown_in.size, entry.student, entry.shown_in[0])
  })

  longest = entries.first_items(top)
  @heading("{title} ({longest.size} of {total})")
  for entry in longest { @entry(entry) }
}

fn Page.entry(edit self, entry: Entry) {
  Elapsed { worked, breaks } = entry.elapsed
  away = if breaks > 0 { ", not counting {breaks.with_noun("break")}" } else { "" }
  @heading("  {entry.student}: {span(worked)}{away}{caveat(entry.is_reliable)}")
  match entry.cause {
    :error(struggle, quoted) => @struggle(struggle, quoted)
    :stall(stall) => @stall(stall)
  }
}

// `seen` is the showing of the error that's quoted.
fn Page.struggle(edit self, struggle: Struggle, seen: Seen) {
  @error(struggle.kind, seen)
  if struggle.repeats is not none { @detail("It had been fixed before, and came back.") }
  if struggle.hidden_before is some(hidden) {
    @detail("Its line was already there, but {hiding(hidden)}.")
  }

  @shown_in(struggle.shown_in, struggle.first_seen.time)
  if struggle.hidden is some(hidden) { @detail("After it showed, it was {hiding(hidden)}.") }
  if struggle.bypass is some(bypass) { @ending(bypass, "passed the exercise without reaching it") }

  if struggle.fix is some(fix) { @ending(fix, "got past it") }
  if struggle.bypass is none and struggle.fix is none { @detail("No run ever got past it.") }
}

fn Page.stall(edit self, stall: TimedStall) {
  @detail(breakdown.stall_label(stall))
  @shown_in(stall.shown_in, stall.began)
  if stall.fix is some(fix) {
    @ending(fix, "got past it")
  } else {
    @detail("No run ever got past it.")
  }
}

fn Page.shown_in(edit self, runs: [Int], began: Moment) {
  @detail("Shown in {runs.size.with_noun("run")}, first in run {runs[0]} at {moment(began)}.")
}

fn Page.error(edit self, kind: Str, seen: Seen) {
  title = "{kind} on line {seen.line}"
  (summary, _) = seen.message.trim().cut('\n')
  @detail(if summary.is_empty() { title } else { "{title}: {summary}" })
  @detail("{gutter(seen.line)} | {seen.code}")
}

fn Page.ending(edit self, ending: Ending, how: Str) {
  summary = "Run {ending.run} {how} at {moment(ending.time)}"
  Excerpt { lines, left_out } = ending.change.excerpt(max_change_lines)
  if lines.is_empty() { return @detail("{summary}, with no change to the code.") }

  @detail("{summary}, after this change:")
  for changed in lines {
    sign = if changed.is_added { "+" } else { "-" }
    @detail("{gutter(changed.line)} {sign} {text_among(changed, lines)}")
  }

  if left_out > 0 { @detail("... and {left_out.with_noun("more line")}") }
}

// If the other side has a different line that would look the same, the spacing is spelled out.
fn text_among(changed: ChangedLine, lines: [ChangedLine]) -> Text {
  text = changed.text
  has_twin = lines.any(other => {
    other.is_added != changed.is_added
      and other.text != text
      and printed(other.text) == printed(text)
  })

  if has_twin { text.replace(" ", "·").replace("\t", "→").replace("\r", "␍") } else { text }
}

fn Page.stopping_points(edit self, group: [Findings], standing: Standing, heading: Str) {
  if not group.any(found => found.standing == standing) { return }

  @heading(heading)
  for found in group {
    if found.standing == standing and found.left_off is some(left_off) {
      @left_off(found, left_off)
    }
  }
}

fn Page.left_off(edit self, found: Findings, point: LeftOff) {
  effort = "after {span(point.worked)} and {point.runs.with_noun("run")}"
  @heading("  {found.student}: at {moment(point.time)}, {effort}{caveat(point.is_reliable)}")
  if point.stuck_on is some(number) {
    struggle = found.errors[number - 1]
    @detail("Stuck for {span(struggle.lasted)}{caveat(struggle.is_reliable)} on this:")
    @error(struggle.kind, struggle.last_seen)
  }

  if point.last_outcome is some(:stopped) { @detail("The last run was stopped before it ended.") }
  if point.last_outcome is some(:finished) { @detail("The last run ended, but didn't pass.") }
  if point.edits_since_run > 0 {
    @detail("Then made {point.edits_since_run.with_noun("edit")} without running the code.")
  }
}

fn Page.returns(edit self, group: [Findings]) {
  if group.all(found => found.returns.is_empty()) { return }

  @heading("Returns to code that was already tried")
  for found in group {
    for retry in found.returns {
      repeat = "run {retry.run} at {moment(retry.time)} has the code of run {retry.first_tried_in}"
      @line("  {found.student}: {repeat}{caveat(retry.is_reliable)}")
    }
  }
}

fn Page.unreliable_stretches(edit self, group: [Findings]) {
  if group.all(found => found.unreliable.is_empty()) { return }

  @heading("Unreliable stretches")
  for found in group {
    for stretch in found.unreliable {
      period = "{moment(stretch.from)} to {moment(stretch.to)}"
      @line("  {found.student}: {period}, {explanation(stretch.fault)}")
    }
  }
}

fn tally(group: [Findings]) -> Text {
  var counts = List<Text>()
  for standing in Standing.all {
    count = group.count(found => found.standing == standing)
    if count > 0 { counts.push("{count.with_commas()} {standing.label}") }
  }

  counts.join(", ")
}

table explanation(fault: Fault) -> Str {
  :snapshot_differs   => "the replayed text doesn't match the snapshot"
  :edit_outside_text  => "an edit reaches outside the replayed text"
  :error_outside_text => "an error is on a line that the replayed text doesn't have"
}

fn hiding(hidden: Hidden) -> Text {
  unreached = "not reached in {hidden.runs.size.with_noun("run")}"
  if hidden.behind.is_empty() { return unreached }

  "{unreached}, hidden behind {hidden.behind.join(" and ")}"
}

fn caveat(is_reliable: Bool) -> Str {
  if is_reliable { "" } else { " [unreliable]" }
}

fn gutter(line: Int) -> Text { "{line}".pad_start(5) }

fn moment(at: Moment) -> Text { "{time.date(at)} {time.format(at)[11..19]}" }

fn span(length: Duration) -> Text {
  seconds = length.seconds()
  if seconds < 60 { return "{seconds}s" }
  if seconds < 3600 { return "{seconds / 60}m {(seconds % 60).zero_pad(2)}s" }

  "{seconds / 3600}h {(seconds / 60 % 60).zero_pad(2)}m"
}

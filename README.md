# The Life of an Error

`errlife` replays what coding students typed and ran, and follows each error as its line is shifted,
moved or removed. For each exercise it reports the longest struggles, the changes that ended them,
where students gave up, and where they went back to code that they had already tried.

    stet build                          # writes tmp/main
    tmp/main sample/class.jsonl
    tmp/main --time sample/class.jsonl
    tmp/main --json sample/class.jsonl
    tmp/main --student ann sample/class.jsonl

The first run prints [sample/report.txt](sample/report.txt), which has entries like this:

    ann: 9m 10s
      TypeError on line 4: can only concatenate str (not "float") to str
          4 | print("Average: " + average(marks))
      Its line was already there, but not reached in 1 run, hidden behind SyntaxError.
      Shown in 3 runs, first in run 2 at 2027-01-05 09:02:20.
      After it showed, it was not reached in 1 run, hidden behind SyntaxError.
      Run 6 got past it at 2027-01-05 09:11:30, after this change:
          5 - print("Average: " + average(marks))
          5 + print("Average: " + str(average(marks)))

| Option | Meaning |
|-|-|
| `--exercise NAME` | [Report only](#picking-an-exercise-or-a-student) this exercise. It can be repeated |
| `--student NAME` | Report only this student. It can be repeated |
| `--top 5` | How many struggles to list for each exercise, or with `--time` how many obstacles |
| `--break 10m` | A longer pause is a break, and none of it counts as struggle |
| `--give-up-after 1h` | How long away from an unfinished exercise means giving up |
| `--until 2027-01-06T00:00:00Z` | When the log ends. Later events are left out. The default is its latest event |
| `--time` | Show [where the time went](#where-the-time-went), and rank errors and stalls by their own time |
| `--json` | Every error and finding, as one line for each student and exercise. Durations are in seconds |

It reads any number of logs, or standard input. Times are shown in UTC. It exits with 1 if it had to
skip damaged lines, which it names, with 2 for a wrong option, an unknown name or a log that can't
be read, and with 3 if output was lost.

## Picking an exercise or a student
`--exercise` and `--student` each pick any of the names that they're given. With both, work has to
match both. Names are compared whole and exactly, so `Ann` isn't `ann`. Headings, counts, rankings,
`--top`, the rows and shares of `--time`, and the lines of `--json` cover just what's picked.

All of the log is still read. It ends at its latest event, whoever's that is, unless `--until` is
given. Time on an exercise that isn't picked is still a break. Anyone's damaged lines are named, and
give exit code 1.

A name that no undamaged line has is probably misspelled. Each such name is given on standard error,
there's no report, and the exit code is 2, even if lines were damaged too. An event after `--until`
is enough to make a name known. If the names are all known but pick no work, the report is
`No work matches.`, or nothing with `--json`, and that's no failure.

## The log
Each line is a JSON object with `time` (RFC 3339), `student`, `exercise` and `type`. Other fields
are ignored. Events are replayed in order of time, and ties in the order that they're read.

| `type` | Its fields |
|-|-|
| `snapshot` | `text`, the whole file. If it's a student's first event, it's the starter code. Otherwise the file starts empty |
| `edit` | `offset`, and optionally `deleted` (a count) and `inserted` (text). They count UTF-16 code units, as a browser's editors do |
| `run` | `outcome`, and `errors` if that's an error. Optionally `skipped`, the lines with code that weren't executed, and `checked_all: true` if the compiler went on to the end after its errors |

An `outcome` is `syntax_error`, `compile_error`, `runtime_error`, `stopped` (killed or timed out
while running), `finished` (ran to its end, but didn't pass) or `passed`. Each of the `errors` has a
`line`, from 1, and a `kind`. It may have a `message`, and `calls`: the lines of the calls that led
there, outermost first. Without `calls`, an error is taken to be outside any function.

A `null` in `deleted`, `inserted`, `errors`, `skipped`, `checked_all`, `message` or `calls` means
the same as leaving the field out. In a required field, or as an item of a list, it makes a damaged
line.

## When an error counts as fixed
A run has to get past its spot, by failing only in a later stage (syntax, then compiling, then
running), by failing further on in the same stage, or by reaching its end. "Further on" follows the
calls. A runtime error isn't passed by a run that was stopped, or that lists in `skipped` its line
or any of the calls that led there when it last showed, wherever those lines now are.

A checker may list a crash for each test. If any of them is on or inside a runtime error's outermost
call, wherever that now is, and isn't further on, the run hides the error, before it first shows or
after. An error with no `calls` has no such protection. Any crash further on gets past it, even if
its own test stopped above it.

A deleted line, whether the error's own or one of its calls, counts as skipped if the lines just
above and just below its gap are both listed. If only one is, it doesn't, so a line that's deleted
from the start or the end of a branch may be passed by a run that took another. A line that's
blanked or commented out is never listed, so the same goes for it, and for a gap that's next to one.

A log without `skipped` can't show that a run took another branch, and no log shows which turn of a
loop it was in, so such an error may be called fixed and then come back. Without `skipped`, a crash
inside a new function may also get past an error that was wrapped in it, even if the crash is above
it.

Nor can a log show that a parser skipped over an earlier mistake. With a syntax error on line 2, a
student may drop a closing quote on line 3. The parser then reports only line 3, so the first error
is called fixed, and later comes back.

A line that's cut and pasted is known by its text, and may be changed before or afterward. It may be
pasted at either end of another line, with Enter before the paste or before the next run. But if an
identical one is cut or written before the next run, they're told apart by their neighbors and their
order, which may be wrong. And a line that's both moved and typed again from nothing between two
runs is taken to have been removed. So is one that's only pasted after a run, until the error shows
there again, and meanwhile `skipped` is checked at its old gap.

When an open error's line is erased or pasted over, and the next run has its stage, kind and last
message on any line written in its place, it's the same error. Unless it's found in another way, it
takes the first such report that isn't another error's. Without such a report, its new line is a
guess, usually the one that looks most like it. So a run may be said to have got past it too soon.

## How long a struggle lasted
Every time that's reported is working time: the pauses between a student's edits and runs on the
exercise, without the breaks. A pause is a break if it's longer than `--break`, or if the student
edited or ran another exercise strictly inside it, in any of the logs given. Snapshots and other
students' events make no break.

A struggle runs from the run that first showed the error to the run that got past it, or else to the
student's last edit or run. But it ends sooner if, after the error last showed, a run passes the
exercise without reaching it, as when its line was put behind a check. That's a *bypass*, and the
report shows its change as it does a fix's:

    Run 2 passed the exercise without reaching it at 2027-01-05 09:01:15, after this change:

In `--json` it's `bypass`, which is shaped like `fix`. The error still isn't fixed. That run and
later ones aren't listed as hiding it, and a later fix is reported but adds no time or breaks. If
the error shows again before it's fixed, it's still one struggle, and the passing run only hid it.

A lost edit can make two struggles of one. The log can't show that, so they stay apart. But a
struggle is also marked `[unreliable]` if another error of its stage and kind was open just before
its first run, and an unreliable stretch has any event from that error's first run to its own.

## Where the time went
A struggle goes on while its error is hidden, and a program can be wrong without any error. `--time`
instead gives each pause to one thing, by the last run at or before its start. Breaks still add no
time.

| That run | The pause belongs to | Label |
|-|-|-|
| There's none | the start | `Before the first run` |
| It has errors | the first error that it lists | the error's kind |
| `stopped` | a stall | `Stopped before it ended` |
| `finished` | a stall | `Ended, but didn't pass` |
| `passed` | the time after passing | `After passing` |

A `stopped` or `finished` run shows the open *stall* of its own outcome, or begins one, even after a
pass. A `stopped` stall is fixed by the next run that finishes or passes, and a `finished` one by
the next that passes. No other run ends or splits a stall. Its change leads from the last run that
showed it to the fix. A log can't tell an endless loop from a slow one, or a wrong answer from
unfinished work, so a stall may be either.

Two sections take the place of the longest struggles. The first covers all an exercise's students:

    Where the time went (24m 50s in all)
       13m 55s   56%  IndexError (1 student)
        8m 05s   33%  TypeError (1 student)
        1m 50s    7%  SyntaxError (1 student)
           45s    3%  NameError (1 student) [unreliable]
           15s    1%  Before the first run (3 students) [unreliable]

Each share is rounded by itself, so they needn't add up to 100%. A row is marked if an unreliable
stretch touches any of its pauses, breaks included.

The second, `Longest obstacles`, ranks errors and stalls together by their own time. An error is
given with the message that took most of that time, as it first showed. A stall is marked if an
unreliable stretch touches any event from its first run to its fix, or else to the end. Rows,
obstacles and sections with no time are left out.

With `--json`, each line ends with `time`. It has `worked`, `before_first_run`, `after_passing`,
`errors` (each error's own time, by number) and `stalls` (in the order that they began). A stall has
`outcome`, `spent`, `breaks`, `shown_in`, `fix` if it has one, and `is_reliable`. Zeros and
fractions of a second are kept.

## Other limits
An error may be called fixed, by a change that didn't fix it, when:
- a run crashes on a lower line that runs first, as with two calls on one line, or a statement of
  several lines;
- its line is joined to another for one run, and then parted. It may also be listed twice;
- two tests reach it, and the second stops above it. Only the first report's call is its own;
- its branch isn't taken, but shares a line with its `if`;
- there's no `skipped`, and its line is moved into a function or out of one;
- a compiler leaves it out while another pass has errors, or it's a missing brace at the end of the
  file and code is added below;
- its line is commented out, and tried again below. The error stays on the comment.

An error's story may be wrong in other ways:
- A crash on the line of its call always hides it, even one that came after the call returned.
- A mended error takes over a new one with its message, if the new line is part of its old text, as
  `if x > 5` is of `elif x > 5`.
- An error that comes back isn't always said to have, if its line was changed and then pasted over.
- With CRLF line ends, Enter after the last line counts as changing it, so its error isn't said to
  have been hidden before.
- "Hidden behind" names each run's first error, even if that's further on, or another test's.

The log is taken at its word:
- One event from a wrong clock can move the log's end, and make others "give up". Use `--until`.
- A student may be said to have given up, unmarked, if their passing run is damaged, or if only
  snapshots show their code changing.
- A run is damaged if an error has no line, as a linker's may not.
- If a student has events on two exercises at the same instants, the time between counts on both.

In the report:
- Only spaces, tabs and carriage returns are spelled out. The fix for a no-break or zero-width space
  is shown as two lines that look the same.
- A stall's long change may be cut before any of its new lines.
- An `--until` that's before every event gives `The log has no events.`, unless work is picked.

## What's proved, and what's only tested
The numbers are those of the rules in [NOTES.md](NOTES.md). The proofs cover the analysis, and don't
rule out a crash. What comes before and after it is only tested: reading the log and the options,
keeping events of the same instant in order, finding where the log ends, leaving out what's after
`--until`, and printing the report or the JSON. [REVIEWS.md](REVIEWS.md) has cases of the limits.

**1 and 16. An error keeps its identity.** Single steps are proved. That they add up to the rules is
only tested.
- Proved: a line that was only shifted or indented is found exactly, however many look like it. A
  line that was edited is found on a line that still has some of its characters, if any are left.
  Neither covers a blank last line.
- Proved: a line that was cut and pasted unchanged is found at any indent, if no other with its text
  was cut or written. That lines which are matched by their text really have the same text is
  checked on every call.
- Proved, for one run: if it reports an open error's kind, in the same stage, on the line where that
  error now is, it's the same error and not a new one. No error that the run reports is dropped.
- Only tested, mostly on generated sessions: identical lines that are cut or pasted over, lines that
  are split, rewritten, or both moved and changed, with Enter before the paste or after, and an
  error that's carried to a new line or is at the end of the file.

**2, 9 and 15. An error is fixed only by a run that gets past it.** It's proved that the program
follows [the rule above](#when-an-error-counts-as-fixed), and not that the student's code really ran
that line. The rule takes lines to run from top to bottom, which is only tested, on simple programs.
It can be wrong in a loop or a branch, with two calls on one line, or in a statement of several
lines. The rule also trusts that the error's line was followed rightly. So a fix can be reported too
early or too late.
- Proved: an error's fix is the first run since it last showed that gets past it by that rule. If
  there's no such run, it isn't fixed.
- Proved: a runtime error isn't fixed by a run whose `skipped` lists its line, a call that led there
  when it last showed, or both sides of the gap where one of those was deleted.
- Proved: nor is it fixed by a run that crashed on or inside its outermost call, and no further on,
  whatever else crashed. If its last run reported it twice, that's the call of the first report.
- Proved: a gap moves with the lines on both sides of it, as NOTES.md says. A gap at the end of
  the file stays there.
- Proved: two errors are never each further on than the other. If a second is further on than the
  first, and a third than the second, the third is further on than the first.
- Only tested: where a deleted line's gap is first put, and which errors are said to have been
  hidden before they showed, or to have come back.

**3 and 17. What rests on a wrong replay is marked as unreliable.** An edit that's lost after the
last snapshot may go unnoticed.
- Proved: an edit changes just the range that it names, and each run has the text that was replayed
  up to it.
- Proved: the stretch from one snapshot to the next is unreliable just when the replayed text
  differs from the later one, an edit reaches outside the text, or an error is more than one line
  past the end.
- Proved: a struggle is marked if such a stretch has any run that it names, or any event from its
  first run to its fix (or to the end, if it has none). A stall is marked just when one has an event
  from its first run to its fix or the end.
- Proved: a struggle is also marked if it may have begun in such a stretch as another error, by
  [the rule above](#how-long-a-struggle-lasted).
- Proved: a return to tried code is marked just when such a stretch has either of its two runs, or
  lies between them. Where a student left off is marked if one has their last run or a later edit.
  Without such a stretch, none of these is marked.
- Only tested, against a recorder that loses edits: that no other struggle or stopping point is
  marked, that an error which came back is marked by a stretch in its earlier life, which rows of
  `Where the time went` are marked, and that the report shows each mark.

**4. The change that's shown.**
- Proved: for an error's fix or bypass, it's the comparison of that run's code with the code of the
  last run that showed the error. Putting the error's own part first loses no part, and adds none.
- Only tested, on generated texts and sessions: the comparison itself, the order of its parts, a
  stall's change, and that the report shows the error's own line and any change of spaces or tabs.

**5. Giving up.**
- Proved: a student who passed, who only opened the exercise, or who has edited or run it within
  `--give-up-after` of the log's end isn't said to have given up.

**6 and 8. Working time.**
- Proved: a struggle's time is exactly the sum of its pauses that aren't breaks, and its breaks are
  the rest. It runs from its first run to its bypass, or else its fix, or else the end. A bypass is
  the first passing run since the error last showed, if that comes before any fix. The time on a
  whole exercise is such a sum too.
- Proved: a pause is a break just when it's longer than `--break`, or the student edited or ran
  another exercise strictly inside it.
- Only tested: that the runs listed as hiding an error stop at its bypass.

**7. Each student's work on each exercise is kept apart.**
- Proved: a line of the log changes no events but those of its own student and exercise. All that's
  found about an error, but for its time and breaks, depends on those events alone.
- Only tested, on generated classes: all that together, and that other students change no times.

**10. Nulls.** Only tested, on generated events: a `null` in an optional field is read as if the
field were left out.

**11. Every second is counted once.**
- Proved: a student's time before the first run, after passing, on each error and on each stall adds
  up to their working time on the exercise. No error gets more than it lasted.
- Proved: each pause goes where the table in [Where the time went](#where-the-time-went) says, and
  each part is the sum of its own pauses. That every run has a part to give its pauses to is checked
  on every call.
- Proved: each `stopped` or `finished` run shows a stall. A stall has all the runs of its outcome
  until the first run that can fix it, and no other of that outcome begins meanwhile.
- Only tested, against a slow model: the rows' times and students, each obstacle's breaks, the order
  of stalls, and the message that took most time. Only tested on examples: the shares, the ranking,
  and which of two joined errors gets the time.

**12. Without `--time`.** Proved: the findings have `time` just when it's asked for. Only tested, on
generated sessions: that nothing else in them, or in the rest of the report, depends on it.

**13 and 14. Picking.**
- Proved: there are no findings for a student or an exercise that wasn't picked. Work is left out
  just when an option was given and none of its names is the work's.
- Proved: all picked work has its findings, in the usual order. Its breaks still go by what the
  student did on every exercise, picked or not.
- Only tested, against the whole JSON of generated classes: that picking doesn't move the log's end,
  and which names are unknown. Only tested on examples: the report's headings, counts and rankings.

Finding returns to tried code is only tested.

The whole log is held in memory. A million events (129 MB) take two to three seconds and 170 MB,
with or without `--time`. A paste that fixes 4,000 errors takes under 20 MB to report. **But
`--json` repeats the whole change for each error.** For that paste it prints 500 MB and takes 1 GB,
and twice as many errors take four times that.

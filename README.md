# The Life of an Error

Teachers at an online coding school see finished exercises, but miss the struggle. `errlife` reads
a log of what students typed and ran, and follows each error as its line is shifted, moved or
removed. For each exercise it reports the longest struggles, the changes that ended them, where
students gave up, and where they went back to code that they had already tried.

## Running it
Build the program, and give it a log. In this one, Ann misspells a name, adds a comment above it,
and then mends it.

```sh
stet build
tmp/main <<'END'
{"time":"2027-01-05T09:00:00Z","student":"ann","exercise":"sum","type":"snapshot","text":"marks = [7, 9]\nprint(sum(mark))\n"}
{"time":"2027-01-05T09:00:30Z","student":"ann","exercise":"sum","type":"run","outcome":"runtime_error","errors":[{"line":2,"kind":"NameError","message":"name 'mark' is not defined"}]}
{"time":"2027-01-05T09:02:00Z","student":"ann","exercise":"sum","type":"edit","offset":0,"inserted":"# My marks\n"}
{"time":"2027-01-05T09:02:10Z","student":"ann","exercise":"sum","type":"run","outcome":"runtime_error","errors":[{"line":3,"kind":"NameError","message":"name 'mark' is not defined"}]}
{"time":"2027-01-05T09:04:40Z","student":"ann","exercise":"sum","type":"edit","offset":40,"inserted":"s"}
{"time":"2027-01-05T09:04:45Z","student":"ann","exercise":"sum","type":"run","outcome":"passed"}
END
```

The report has one struggle, since the error on line 3 is the one that was on line 2.

```
== sum: 1 student (1 passed) ==

Longest struggles (1 of 1 error)

  ann: 4m 15s
    NameError on line 2: name 'mark' is not defined
        2 | print(sum(mark))
    Shown in 2 runs, first in run 1 at 2027-01-05 09:00:30.
    Run 3 got past it at 2027-01-05 09:04:45, after this change:
        3 - print(sum(mark))
        3 + print(sum(marks))
```

You can also name any number of log files. `tmp/main sample/class.jsonl` reports on a class of
three, and prints [sample/report.txt](sample/report.txt).

## What's proved, and what's only tested
The proofs cover the analysis, and don't rule out a crash. Reading the log and the options, keeping
events of one instant in order, finding where the log ends, and printing are only tested. To check
all of it, run `stet prove` and `stet test --scripts`.

**An error keeps its identity.** It's proved that a line which was only shifted or indented is found
exactly, and an edited one on a line with some of its characters, if any are left. Neither covers a
blank last line. A line that's cut and pasted unchanged is proved to be found, if no other like it
was cut or written. That retyped lines really have the same text is checked on every call. It's also
proved that a report of an open error's stage and kind on its line is that error, and that no report
is dropped. That these steps add up is only tested. So are lines that are identical, split,
rewritten, or both moved and changed, and errors that turn up on a new line or at the file's end.

**An error is fixed only by a run that gets past it.** It's proved that its fix is the first run
since it last showed that meets [the rule below](#when-an-error-counts-as-fixed). So a runtime error
isn't fixed by a run that skipped its line or its calls, or in which its own call crashed short of
it. It isn't proved that the student's code really ran that line. The rule takes lines to run from
top to bottom, which is only tested, and trusts that the line was followed rightly. Where a deleted
line's error is first put is only tested. So is which errors were hidden before they showed or came
back, and which runs are returns to tried code.

**What rests on a wrong replay is marked.** It's proved that each run has the text that was replayed
up to it, and that the unreliable stretches are just those of
[the rule below](#what-is-marked-unreliable). It's proved that a struggle, a stall or a return is
marked if such a stretch has an event from its first run to its last, and so is a struggle that may
have begun in one. Where a student left off is marked if one has their last run or a later edit.
Without a stretch, none of these is marked. It's only tested that no other struggle or stopping
point is marked, that an error which came back is marked for its earlier life, and that the right
rows of `--time` are.

**The change that's shown is the right one.** It's proved to compare the last run that showed the
error with the run that ended it. The comparison itself, the order of its parts, how it's cut short
and a stall's change are only tested.

**Nobody is said to have given up** who passed, who only opened the exercise, or who has edited or
run it within `--give-up-after` of the log's end. That's proved.

**Time away is never counted.** It's proved that a pause is a break just when it's longer than
`--break`, or the student worked on another exercise inside it. The time of a struggle or an
exercise is proved to be the sum of its other pauses. That the runs listed as hiding an error stop
when its struggle does is only tested.

**Each student's work on each exercise is kept apart.** It's proved that a line of the log adds only
to its own student and exercise, and that their errors, but for times and breaks, depend on those
events alone. It's only tested that the two hold together, and that classmates change no times.

**`--time` counts every second once.** It's proved that each pause and each run goes where
[the rules below](#where-the-time-went) say, that the parts add up to the working time, and that no
error gets more than it lasted. That every run has a part for its pauses is checked on every call.
The rows, shares and ranking, an obstacle's breaks and message, the order of stalls, and which of
two joined errors gets the time are only tested. So is that the option changes nothing else.

**Picking only leaves work out.** It's proved that just the picked work has findings, in the usual
order, and that its breaks go by all that the student did. It's only tested that picking doesn't
move the log's end, and which names are unknown.

## The log
Each line is a JSON object with `time` (RFC 3339), `student`, `exercise` and `type`. Other fields
are ignored. An exercise is a single file. Events are replayed in order of time, and ties in the
order that they're read.

| `type` | Its fields |
|-|-|
| `snapshot` | `text` is the whole file. If it's a student's first event, it's the starter code. Otherwise the file starts empty. |
| `edit` | It has `offset`, and optionally `deleted` (a count) and `inserted` (text). They count UTF-16 code units, as a browser's editors do. |
| `run` | It has `outcome`, and `errors` if that's an error. It may have `skipped`, the lines with code that weren't executed, and `checked_all: true` if the compiler went on to the end after its errors. |

An `outcome` is `syntax_error`, `compile_error`, `runtime_error`, `stopped` (killed or timed out
while running), `finished` (ran to its end, but didn't pass) or `passed`. Each of the `errors` has a
`line`, from 1, and a `kind`. It may have a `message`, and `calls`: the lines of the calls that led
there, outermost first. Without `calls`, an error is taken to be outside any function.

A `null` in `deleted`, `inserted`, `errors`, `skipped`, `checked_all`, `message` or `calls` means
the same as leaving the field out. In a required field, or as an item of a list, it makes a damaged
line. A damaged line is named on standard error, and skipped.

## Options
| Option | Meaning |
|-|-|
| `--exercise NAME` | Reports only this exercise. It can be repeated. |
| `--student NAME` | Reports only this student. It can be repeated. |
| `--top 5` | Lists this many struggles for each exercise, or with `--time` this many obstacles. |
| `--break 10m` | Takes a longer pause to be a break, none of which counts as struggle. |
| `--give-up-after 1h` | Takes this long away from an unfinished exercise to mean giving up. |
| `--until 2027-01-06T00:00:00Z` | Ends the log then, and leaves out later events. By default it ends at its latest event. |
| `--time` | Shows [where the time went](#where-the-time-went), and ranks errors and stalls by their own time. |
| `--json` | Prints every error and finding, as one line for each student and exercise. Durations are in seconds. |

Times are shown in UTC. The exit code is 1 if damaged lines were skipped, 2 for a wrong option, an
unknown name or a log that can't be read, and 3 if output was lost.

### Picking an exercise or a student
`--exercise` and `--student` each pick any of the names that they're given. With both, work has to
match both. Names are compared whole and exactly, so `Ann` isn't `ann`. Headings, counts, rankings,
`--top`, the rows and shares of `--time`, and the lines of `--json` cover just what's picked.

All of the log is still read. It ends at its latest event, whoever's that is, unless `--until` is
given. Time on an exercise that isn't picked is still a break. Anyone's damaged lines are named, and
give exit code 1.

A name that no undamaged line has is probably misspelled. Each such name is given on standard error,
there's no report, and the exit code is 2, even if lines were damaged too. An event after `--until`
is enough to make a name known. If the names are all known but pick no work, the report is
`No work matches.`, or nothing with `--json`, and that's no failure.

## The rules
[NOTES.md](NOTES.md) has the finer points, such as how ties are broken.

### When it's the same error
A run goes through three stages: syntax, compiling and running. Reports of the same stage and kind
on the same line are one error, whatever their messages say, and the error goes where its line does.

A line that's cut and pasted is known by its text, and may be changed before or afterward. It may be
pasted at either end of another line, with Enter before the paste or before the next run. A deleted
line leaves a *gap*, and its error stays there.

When an open error's line is erased or pasted over, and the next run has its stage, kind and last
message on any line written in its place, it's the same error. Unless it's found in another way, it
takes the first such report that isn't another error's.

### When an error counts as fixed
A run has to get past the error's spot, by failing only in a later stage, by failing further on in
the same stage, or by reaching its end. "Further on" goes by the order of the lines along the calls.
Any other run that doesn't show the error only *hides* it.

A runtime error isn't passed by a run that was stopped, or that lists in `skipped` its line or any
of the calls that led there when it last showed, wherever those lines now are. A deleted line,
whether the error's own or one of its calls, counts as skipped if the lines just above and just
below its gap are both listed.

A checker may list a crash for each test. If any of them is on or inside a runtime error's outermost
call, wherever that now is, and isn't further on, the run hides the error, before it first shows or
after.

### How long a struggle lasted
Every time that's reported is working time: the pauses between a student's edits and runs on the
exercise, without the breaks. A pause is a break if it's longer than `--break`, or if the student
edited or ran another exercise strictly inside it, in any of the logs given. Snapshots and other
students' events make no break.

A struggle runs from the run that first showed the error to the run that got past it, or else to the
student's last edit or run. But it ends sooner if, after the error last showed, a run passes the
exercise without reaching it, as when its line was put behind a check. That's a *bypass*, and the
report shows its change as it does a fix's:

    Run 2 passed the exercise without reaching it at 2027-01-05 09:01:15, after this change:

In `--json` it's `bypass`, which is shaped like `fix`. The error still isn't fixed. That run and
later ones aren't listed as hiding it, and a later fix is reported but adds no time or breaks. If
the error shows again before it's fixed, it's still one struggle, and the passing run only hid it.

### Giving up
A student has given up if they started and never passed, and by the end of the log have left the
exercise alone for `--give-up-after`. The report says where they left off, as it does for those who
are still working.

There, `Stuck for` is how long the error lasted, including any time that it was hidden. That's so
with `--time` too, so it can be more than the same error's time under `Longest obstacles`.

### What is marked unreliable
The stretch from one snapshot to the next is unreliable if the replayed text differs from the later
one, an edit reaches outside the text, or an error is more than one line past the end. The report
lists each such stretch, and marks what rests on one as `[unreliable]`.

A struggle may also have begun in such a stretch, as another error. So it's marked if another error
of its stage and kind was open just before its first run, and an unreliable stretch has any event
from that error's first run to its own.

### Where the time went
A struggle goes on while its error is hidden, and a program can be wrong without any error. `--time`
instead gives each pause to one thing, by the last run at or before its start. Breaks still add no
time.

| That run | The pause belongs to | Label |
|-|-|-|
| There's none | the start | `Before the first run` |
| It has errors | the first error that it lists | the error's kind |
| `stopped` | a stall | `Stopped before it ended` |
| `finished` | a stall | `Ended, but didn't pass` |
| `passed` | the time after passing | `After passing` |

A `stopped` or `finished` run shows the open *stall* of its own outcome, or begins one, even after a
pass. A `stopped` stall is fixed by the next run that finishes or passes, and a `finished` one by
the next that passes. No other run ends or splits a stall. Its change leads from the last run that
showed it to the fix.

Two sections take the place of the longest struggles. The first covers all an exercise's students,
as here, from `tmp/main --time sample/class.jsonl`:

    Where the time went (24m 50s in all)
       13m 55s   56%  IndexError (1 student)
        8m 05s   33%  TypeError (1 student)
        1m 50s    7%  SyntaxError (1 student)
           45s    3%  NameError (1 student) [unreliable]
           15s    1%  Before the first run (3 students) [unreliable]

Each share is rounded by itself, so they needn't add up to 100%. A row is marked if an unreliable
stretch touches any of its pauses, breaks included.

The second, `Longest obstacles`, ranks errors and stalls together by their own time. An error is
given with the message that took most of that time, as it first showed. A stall is marked if an
unreliable stretch touches any event from its first run to its fix, or else to the end. Rows,
obstacles and sections with no time are left out.

With `--json`, each line ends with `time`. It has `worked`, `before_first_run`, `after_passing`,
`errors` (each error's own time, by number) and `stalls` (in the order that they began). A stall has
`outcome`, `spent`, `breaks`, `shown_in`, `fix` if it has one, and `is_reliable`. Zeros and
fractions of a second are kept.

## Limits
### An error may be called fixed too soon
In each of these cases, the change that's shown didn't fix it, and it may later "come back".
- The log has no `skipped`, and a run takes another branch.
- The log has no `skipped`, and the error's line is moved into a function or out of one. If it's
  wrapped in a new function, even a crash above it gets past it.
- Its branch isn't taken, but shares a line with its `if`.
- Its line is deleted from the start or the end of a branch, so a run that takes another lists only
  one side of the gap. A line that's blanked or commented out is never listed, so the same goes for
  it, and for a gap that's next to one.
- A run crashes further down a loop's body, but in an earlier turn. No log shows the turn.
- A run crashes on a lower line that runs first, as with two calls on one line, or a statement of
  several lines.
- Two tests reach the error. Only the first report's call is its own, so a run may fix it though the
  second test stops above it.
- It has no `calls`, and another test crashes further on. That gets past it, even if its own test
  stopped above it.
- A parser skips over it. With a syntax error on line 2, a student may drop a closing quote on line
  3, and the parser then reports only line 3.
- A compiler leaves it out while another pass has errors, or it's a missing brace at the end of the
  file and code is added below.

### An error may be called fixed too late
- A crash on the line of its call always hides it, even one that came after the call returned.
- Another kind of error on its line doesn't fix it, even if that's from a later step. So in
  `print(totl / 0)`, the name's error stays open behind the division's after the name is mended.
- A stopped run hides a runtime error, even if its `skipped` shows that the line ran. A typo that's
  been mended can so get all the time of an endless loop below it.

### An error's line may be lost
This too can get it called fixed too soon.
- If a line is cut, and an identical one is cut or written before the next run, they're told apart
  by their neighbors and their order, which may be wrong.
- A line that's both moved and typed again from nothing between two runs is taken to be removed.
- So is a line that's only pasted after a run, until the error shows there again. Meanwhile
  `skipped` is checked at its old gap.
- If a line is rewritten, and the next run has no report of its message in its place, its new line
  is a guess, usually the one that looks most like it.
- If a line is joined to another for one run, and then parted, its error may stay on the wrong one.
  It may also be listed twice.
- If a line is commented out, and tried again below, the error stays on the comment.

### An error's story may be wrong in other ways
- Two mistakes of one kind on a line are one struggle. With `print(a + b)`, it quotes the message
  about `a`, and shows the fix for `b`.
- An error whose line is deleted takes over a new one that has its message, on any newly written
  line. Python calls many different mistakes "invalid syntax".
- A mended error takes over a new one with its message, if the new line is part of its old text, as
  `if x > 5` is of `elif x > 5`.
- A lost edit can make two struggles of one. They stay apart, and are marked.
- An error that comes back isn't always said to have, if its line was changed and then pasted over.
- With CRLF line ends, Enter after the last line counts as changing it, so its error isn't said to
  have been hidden before.
- "Hidden behind" names each run's first error, even if that's further on, or another test's.

### The log is taken at its word
- An edit that's lost or damaged after the last snapshot may go unnoticed, since nothing contradicts
  it. A fix may then be shown "with no change to the code", unmarked.
- A repeated event counts twice, since a key can be pressed twice. A log that's given twice doubles
  its runs and its edits.
- One event from a wrong clock can move the log's end, and make others "give up". Use `--until`.
- A damaged line marks nothing by itself. So a student may be said to have given up, unmarked, if
  their passing run is damaged. The same goes if only snapshots show their code changing.
- A run is damaged if an error has no line, as a linker's may not.
- If a student has events on two exercises at the same instants, the time between counts on both.
- A log can't tell an endless loop from a slow one, or a wrong answer from unfinished work, so a
  stall may be either.

### The report may mislead
- Only spaces, tabs and carriage returns are spelled out. The fix for a no-break or zero-width space
  is shown as two lines that look the same.
- A stall's long change may be cut before any of its new lines.
- An `--until` that's before every event gives `The log has no events.`, unless work is picked.

### Time and memory
- The whole log is held in memory. A million events (129 MB) take two to three seconds and 170 MB,
  with or without `--time`.
- Time grows with the square of the number of errors in one run.
- A paste that fixes 4,000 errors takes under 20 MB to report. **But `--json` repeats the whole
  change for each error.** For that paste it prints 500 MB and takes 1 GB, and twice as many errors
  take four times that.

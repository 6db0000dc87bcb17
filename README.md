# The Life of an Error

`errlife` replays what coding students typed and ran, and follows each error as its line is shifted,
moved or removed. For each exercise it reports the longest struggles, the changes that ended them,
where students gave up, and where they went back to code that they had already tried.

    stet build                          # writes tmp/main
    tmp/main sample/class.jsonl
    tmp/main --json sample/class.jsonl

The first run prints [sample/report.txt](sample/report.txt), which has entries like this:

    ann: 9m 10s
      TypeError on line 4: can only concatenate str (not "float") to str
          4 | print("Average: " + average(marks))
      Its line was already there, but not reached in 1 run, hidden behind SyntaxError.
      Shown in 3 runs, first in run 2 at 2027-01-05 09:02:20.
      After it showed, it was not reached in 1 run, hidden behind SyntaxError.
      Run 6 got past it at 2027-01-05 09:11:30, after this change:
          5 - print("Average: " + average(marks))
          5 + print("Average: " + str(average(marks)))

| Option | Meaning |
|-|-|
| `--top 5` | How many struggles to list for each exercise |
| `--break 10m` | A longer pause is a break, and none of it counts as struggle |
| `--give-up-after 1h` | How long away from an unfinished exercise means giving up |
| `--until 2027-01-06T00:00:00Z` | When the log ends. Later events are left out. The default is its latest event |
| `--json` | Every error and finding, as one line for each student and exercise. Durations are in seconds |

It reads any number of logs, or standard input. Times are shown in UTC. It exits with 1 if it had to
skip damaged lines, which it names, with 2 for a wrong option or a log that can't be read, and with
3 if output was lost.

## The log
Each line is a JSON object with `time` (RFC 3339), `student`, `exercise` and `type`. Other fields
are ignored. Events are replayed in order of time, and ties in the order that they're read.

| `type` | Its fields |
|-|-|
| `snapshot` | `text`, the whole file. If it's a student's first event, it's the starter code. Otherwise the file starts empty |
| `edit` | `offset`, and optionally `deleted` (a count) and `inserted` (text). They count UTF-16 code units, as a browser's editors do |
| `run` | `outcome`, and `errors` if that's an error. Optionally `skipped`, the lines with code that weren't executed, and `checked_all: true` if the compiler went on to the end after its errors |

An `outcome` is `syntax_error`, `compile_error`, `runtime_error`, `stopped` (killed or timed out
while running), `finished` (ran to its end, but didn't pass) or `passed`. Each of the `errors` has a
`line`, from 1, and a `kind`. It may have a `message`, and `calls`: the lines of the calls that led
there, outermost first. Without `calls`, an error is taken to be outside any function.

## When an error counts as fixed
A run has to get past its spot, by failing only in a later stage (syntax, then compiling, then
running), by failing further on in the same stage, or by reaching its end. "Further on" follows the
calls. A runtime error's line isn't passed by a run that was stopped, or that lists it in `skipped`.
A log without `skipped` can't show that a run took another branch, and no log shows which turn of a
loop it was in, so such an error may be called fixed and then come back.

Nor can a log show that a parser skipped over an earlier mistake. With a syntax error on line 2, a
student may drop a closing quote on line 3. The parser then reports only line 3, so the first error
is called fixed, and later comes back.

## How long a struggle lasted
Every time that's reported is working time: the pauses between a student's edits and runs on the
exercise, without the breaks. A pause is a break if it's longer than `--break`, or if the student
edited or ran another exercise strictly inside it, in any of the logs given. Snapshots and other
students' events make no break.

A struggle runs from the run that first showed the error to the run that got past it, or else to the
student's last edit or run. But it ends sooner if, after the error last showed, a run passes the
exercise without reaching it, as when its line was put behind a check. That's a *bypass*, and the
report shows its change as it does a fix's:

    Run 2 passed the exercise without reaching it at 2027-01-05 09:01:15, after this change:

In `--json` it's `bypass`, which is shaped like `fix`. The error still isn't fixed. That run and
later ones aren't listed as hiding it, and a later fix is reported but adds no time or breaks. If
the error shows again before it's fixed, it's still one struggle, and the passing run only hid it.

## What's proved, and what's only tested
Proved:
- No edit fixes an error. It's fixed just when a run doesn't show it and gets past its spot.
- A struggle ends at the first run that fixes the error, or passes the exercise without showing it.
  Nothing later moves that end, except that a run which shows the error again undoes a bypass.
- A run doesn't get past a spot if it failed in an earlier stage, or in the same stage on that line.
  Nor does it get past a runtime error if it was stopped or skipped that line. A run that reached
  its end and skipped nothing gets past every spot.
- An edit changes just the range that it names, and is refused just when that's outside the text.
- After the starter code, a snapshot that differs at all from the replayed text marks an unreliable
  stretch that ends there.
- A student who passed, or who only opened the exercise, isn't said to have given up. Given events
  in order of time, nor is one who has edited or run anything within `--give-up-after`.
- Given a list of the student's edits and runs, a pause is one break, and adds no working time, if
  it's longer than `--break` or one of them is strictly inside it. Any other adds all of its time.
  No pause that's counted spans one of them. Gathering that list is only tested.

Only tested:
- Where an error's spot is after edits, and so that it keeps its identity. This is also compared
  with a model, on generated sessions.
- The order of spots along calls, errors that were hidden or came back, and returns to tried code.
- Where an unreliable stretch begins, and which findings it marks.
- Gathering a student's edits and runs from all their exercises, and the times that are reported.
  These are also compared with a model, on generated days of a class.
- That a struggle's time and the runs that hid it stop at its end, also on generated sessions.
- The change that's shown for a fix or a bypass, finding the pauses, reading and sorting the log,
  keeping students apart, and the report.

The whole log is held in memory. A million events (129 MB) take about two seconds and 170 MB.

== average: 3 students (1 passed, 1 gave up, 1 still working) ==

Longest struggles (5 of 5 errors)

  bo: 13m 55s
    IndexError on line 5: list index out of range
        5 | total += xs[i]
    Shown in 4 runs, first in run 1 at 2027-01-05 09:02:45.
    No run ever got past it.

  ann: 9m 10s
    TypeError on line 4: can only concatenate str (not "float") to str
        4 | print("Average: " + average(marks))
    Its line was already there, but not reached in 1 run, hidden behind SyntaxError.
    Shown in 3 runs, first in run 2 at 2027-01-05 09:02:20.
    After it showed, it was not reached in 1 run, hidden behind SyntaxError.
    Run 6 got past it at 2027-01-05 09:11:30, after this change:
        5 - print("Average: " + average(marks))
        5 + print("Average: " + str(average(marks)))

  ann: 1m 05s
    SyntaxError on line 5: '(' was never closed
        5 | print("Average: " + average(marks)
    Shown in 1 run, first in run 4 at 2027-01-05 09:07:00.
    Run 5 got past it at 2027-01-05 09:08:05, after this change:
        5 - print("Average: " + average(marks)
        5 + print("Average: " + average(marks))

  ann: 45s
    SyntaxError on line 2: expected ':'
        2 | def average(xs)
    Shown in 1 run, first in run 1 at 2027-01-05 09:01:35.
    Run 2 got past it at 2027-01-05 09:02:20, after this change:
        2 - def average(xs)
        2 + def average(xs):

  cy: 45s [unreliable]
    NameError on line 2: name 'mark' is not defined
        2 | print("Average:", sum(mark) / 2)
    Shown in 1 run, first in run 1 at 2027-01-05 11:01:05.
    Run 2 got past it at 2027-01-05 11:01:50, with no change to the code.

Where students gave up

  bo: at 2027-01-05 09:16:40, after 14m 00s and 4 runs
    Stuck for 13m 55s on this:
    IndexError on line 5: list index out of range
        5 | total += xs[i + 1]

Still working when the log ends

  cy: at 2027-01-05 11:01:50, after 50s and 2 runs [unreliable]
    The last run ended, but didn't pass.

Returns to code that was already tried
  ann: run 5 at 2027-01-05 09:08:05 has the code of run 3
  bo: run 3 at 2027-01-05 09:11:55 has the code of run 1

Unreliable stretches
  cy: 2027-01-05 11:01:00 to 2027-01-05 11:01:51, the replayed text doesn't match the snapshot

# Reviews

## 2027-01-08, of commit 90ab29c
I ran the built program on short sessions whose runs came from real Python and javac, on 40,000
generated sessions of typing, cutting, pasting and undoing with known answers, and on 30,000
senseless ones. I also tried odd JSON, times and options, a log that's cut short or given twice,
the program's own output as input, unknown and odd names, 10,000 runs of one file, and pastes of
100,000 lines. Nothing panicked. The slowest was 8 s, for 1,000 runs of 100 compile errors each.

### Bugs, worst first
In each, the first code is the starter snapshot, and the edits and runs are 30 s apart.

**1. The order of lines is taken for the order of running, where one statement has several steps.**
None of these cases has a loop or a branch, and README.md's limits name none of them.

a. Two calls on one line, in a log without `skipped`:

    def area(r):
        return pi * r * r
    def size():
        return 2
    print(area(size()))

Run 1 has a NameError on line 2, with `calls: [5]`. The student changes `return 2` to `return two`,
and run 2 has a NameError on line 4, with `calls: [5]`.
- Right: the first error is hidden, since `area` was never called (SPEC.md, and rule 2).
- Seen: `Run 2 got past it`, with `return two` as the fix. When that's undone, the error is a new
  struggle that "had been fixed before, and came back".

b. A statement on two lines, even with `skipped`. The code is `n = 3`, `print("n is " +`, `n)`, and
run 1 has a TypeError on line 2. The student changes line 3 to `m)`, and run 2 has a NameError
there.
- Right: the TypeError is hidden, since the `+` was never reached.
- Seen: `Run 2 got past it`, with the typo as the fix.

c. The reverse, where a real fix is missed, even with `skipped`:

    def mean(xs):
        return sum(xs) / n
    print("Mean: " + mean([1]))

Run 1 has a NameError on line 2, with `calls: [3]`. The student changes `n` to `len(xs)`. Runs 2 to
4 have a TypeError on line 3, with no calls and `skipped: []`. Line 3 is mended, and run 5 passes.
- Right: run 2 fixed the NameError, after 1m 00s. It ran line 2 and failed only after the return.
- Seen: the NameError is the longest struggle, at 3m 00s, and was "not reached in 3 runs". Its fix
  is run 5, with both changes.

**2. A moved line is lost if Enter is pressed after the paste, and the line is also changed.**
The code is `a = 1\nprint(b)\nprint(c)\nprint(a)\n`, and run 1 has a NameError on line 2. The
student cuts that line, pastes it in front of the last, presses Enter, and adds to it:

    "offset": 6, "deleted": 9
    "offset": 15, "inserted": "print(b)"
    "offset": 23, "inserted": "\n"
    "offset": 22, "inserted": ", a"

Run 2 has a NameError on line 2, which is now `print(c)`, with `skipped: [3, 4]`. That's mended, and
run 3 has the first error again, on line 3. That's mended too, and run 4 passes.
- Right: one struggle of 4m 30s, hidden in run 2 and fixed by run 4. NOTES.md says that a line is
  followed if it's changed after it's pasted (and see rules 1, 2 and 9). The program gives just that
  answer if Enter comes before the paste.
- Seen: `Run 2 got past it`, though run 2 lists its line as skipped. Run 3 starts a second struggle.
  Nothing is marked unreliable. Changing the line before it's cut failed in generated sessions too.

**3. The fix for an invisible character is printed as two lines that look the same.**
The code is `x = 1\nprint(x,\u00a0x)\n`, with a no-break space such as comes from a web page. Run 1
has a SyntaxError on line 2. The student puts a plain space there, and run 2 passes.
- Right: the difference can be seen. NOTES.md says that spacing is spelled out when a removed line
  and an added one "differ but would look the same".
- Seen: `2 - print(x, x)` and `2 + print(x, x)`. So too when a zero-width space, U+200B, is removed.

**4. With CRLF line ends, pressing Enter after the last line forgets that its error was hidden.**
The code is `x = 1\r\nif x\r\n    pass\r\nprint(y)`, and run 1 has a SyntaxError on line 2. The
student adds the colon, and `\r\n` at the very end. Run 2 has a NameError on line 4.
- Right: "Its line was already there, but not reached in 1 run", as the same session gives with LF.
- Seen: the report doesn't say so.

### Gaps for the owner to decide
README.md or NOTES.md allows each of these. I saw each one, and it could mislead a teacher.
- **Should one wrong clock end the log?** One snapshot dated 2037 makes a classmate who has just run
  their code "give up", with no warning, even under `--student`. `--until` avoids it.
- **Should work after the last snapshot count as reliable?** If the edit that fixed an error is lost
  or damaged there, the report says that the run got past it "with no change to the code", unmarked.
  A damaged line is at least named.
- **Should a repeated event count twice?** A log that's given twice doubles the runs, and shows the
  fix `x = 1` as two added lines. With no later snapshot, nothing is marked.
- **Should an error be called fixed where the log can't tell?** It's called fixed, by a change that
  didn't fix it, when:
  - a typo further down a loop's body stops an earlier turn, even with `skipped`;
  - a dropped quote further down hides a syntax error;
  - its branch isn't taken, and there's no `skipped`, or its line was deleted from the branch's
    start, or shares a line with the `if`;
  - it's wrapped in a function, the run crashes before the call, and there's no `skipped`;
  - its line is cut, and is only pasted after a run;
  - it's javac's "reached end of file", and a method is added below, with the brace still missing.
- **Is the same message enough to make one error of two?** Deleting `x = = 1`, and writing
  `for in y:` elsewhere, gives one struggle, since Python calls both "invalid syntax". It quotes the
  first line, and shows the second's fix.
- **Should two messages of one kind on a line be one error?** With `print(a + b)`,
  defining `a` and later `b` is one struggle, which quotes "name 'a' is not defined" and gives
  `b = 1` as its fix.
- **Should time count twice when two exercises have events at the same instants?** Five minutes
  between two such instants are five minutes on each.
- **Should an `--until` before every event say `The log has no events.`?** It does, without
  `--exercise` or `--student`, though the log has some.

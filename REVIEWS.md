# Reviews
Bugs 2, 5, 7, 9 and 10 have since been fixed. The owner has let the other findings' answers stand,
and closed their questions. README.md and NOTES.md give them as limits.

## 2027-01-08, of commit 90ab29c
I ran the built program on short sessions whose runs came from real Python and javac, on 40,000
generated sessions of typing, cutting, pasting and undoing with known answers, and on 30,000
senseless ones. I also tried odd JSON, times and options, a log that's cut short or given twice,
the program's own output as input, unknown and odd names, 10,000 runs of one file, and pastes of
100,000 lines. Nothing panicked. The slowest was 8 s, for 1,000 runs of 100 compile errors each.

### Bugs, worst first
In each, the first code is the starter snapshot, and the edits and runs are 30 s apart.

**1. The order of lines is taken for the order of running, where one statement has several steps.**
None of these cases has a loop or a branch, and README.md's limits name none of them.

a. Two calls on one line, in a log without `skipped`:

    def area(r):
        return pi * r * r
    def size():
        return 2
    print(area(size()))

Run 1 has a NameError on line 2, with `calls: [5]`. The student changes `return 2` to `return two`,
and run 2 has a NameError on line 4, with `calls: [5]`.
- Right: the first error is hidden, since `area` was never called (SPEC.md, and rule 2).
- Seen: `Run 2 got past it`, with `return two` as the fix. When that's undone, the error is a new
  struggle that "had been fixed before, and came back".

b. A statement on two lines, even with `skipped`. The code is `n = 3`, `print("n is " +`, `n)`, and
run 1 has a TypeError on line 2. The student changes line 3 to `m)`, and run 2 has a NameError
there.
- Right: the TypeError is hidden, since the `+` was never reached.
- Seen: `Run 2 got past it`, with the typo as the fix.

c. The reverse, where a real fix is missed, even with `skipped`:

    def mean(xs):
        return sum(xs) / n
    print("Mean: " + mean([1]))

Run 1 has a NameError on line 2, with `calls: [3]`. The student changes `n` to `len(xs)`. Runs 2 to
4 have a TypeError on line 3, with no calls and `skipped: []`. Line 3 is mended, and run 5 passes.
- Right: run 2 fixed the NameError, after 1m 00s. It ran line 2 and failed only after the return.
- Seen: the NameError is the longest struggle, at 3m 00s, and was "not reached in 3 runs". Its fix
  is run 5, with both changes.

**2. A moved line is lost if Enter is pressed after the paste, and the line is also changed.**
The code is `a = 1\nprint(b)\nprint(c)\nprint(a)\n`, and run 1 has a NameError on line 2. The
student cuts that line, pastes it in front of the last, presses Enter, and adds to it:

    "offset": 6, "deleted": 9
    "offset": 15, "inserted": "print(b)"
    "offset": 23, "inserted": "\n"
    "offset": 22, "inserted": ", a"

Run 2 has a NameError on line 2, which is now `print(c)`, with `skipped: [3, 4]`. That's mended, and
run 3 has the first error again, on line 3. That's mended too, and run 4 passes.
- Right: one struggle of 4m 30s, hidden in run 2 and fixed by run 4. NOTES.md says that a line is
  followed if it's changed after it's pasted (and see rules 1, 2 and 9). The program gives just that
  answer if Enter comes before the paste.
- Seen: `Run 2 got past it`, though run 2 lists its line as skipped. Run 3 starts a second struggle.
  Nothing is marked unreliable. Changing the line before it's cut failed in generated sessions too.

**3. The fix for an invisible character is printed as two lines that look the same.**
The code is `x = 1\nprint(x,\u00a0x)\n`, with a no-break space such as comes from a web page. Run 1
has a SyntaxError on line 2. The student puts a plain space there, and run 2 passes.
- Right: the difference can be seen. NOTES.md says that spacing is spelled out when a removed line
  and an added one "differ but would look the same".
- Seen: `2 - print(x, x)` and `2 + print(x, x)`. So too when a zero-width space, U+200B, is removed.

**4. With CRLF line ends, pressing Enter after the last line forgets that its error was hidden.**
The code is `x = 1\r\nif x\r\n    pass\r\nprint(y)`, and run 1 has a SyntaxError on line 2. The
student adds the colon, and `\r\n` at the very end. Run 2 has a NameError on line 4.
- Right: "Its line was already there, but not reached in 1 run", as the same session gives with LF.
- Seen: the report doesn't say so.

### Gaps for the owner to decide
README.md or NOTES.md allows each of these. I saw each one, and it could mislead a teacher.
- **Should one wrong clock end the log?** One snapshot dated 2037 makes a classmate who has just run
  their code "give up", with no warning, even under `--student`. `--until` avoids it.
- **Should work after the last snapshot count as reliable?** If the edit that fixed an error is lost
  or damaged there, the report says that the run got past it "with no change to the code", unmarked.
  A damaged line is at least named.
- **Should a repeated event count twice?** A log that's given twice doubles the runs, and shows the
  fix `x = 1` as two added lines. With no later snapshot, nothing is marked.
- **Should an error be called fixed where the log can't tell?** It's called fixed, by a change that
  didn't fix it, when:
  - a typo further down a loop's body stops an earlier turn, even with `skipped`;
  - a dropped quote further down hides a syntax error;
  - its branch isn't taken, and there's no `skipped`, or its line was deleted from the branch's
    start, or shares a line with the `if`;
  - it's wrapped in a function, the run crashes before the call, and there's no `skipped`;
  - its line is cut, and is only pasted after a run;
  - it's javac's "reached end of file", and a method is added below, with the brace still missing.
- **Is the same message enough to make one error of two?** Deleting `x = = 1`, and writing
  `for in y:` elsewhere, gives one struggle, since Python calls both "invalid syntax". It quotes the
  first line, and shows the second's fix.
- **Should two messages of one kind on a line be one error?** With `print(a + b)`,
  defining `a` and later `b` is one struggle, which quotes "name 'a' is not defined" and gives
  `b = 1` as its fix.
- **Should time count twice when two exercises have events at the same instants?** Five minutes
  between two such instants are five minutes on each.
- **Should an `--until` before every event say `The log has no events.`?** It does, without
  `--exercise` or `--student`, though the log has some.

## 2027-01-08, a second review, of commit 24e8204
The code is as it was, so I looked elsewhere, and the bugs are numbered on from those above. With
runs from real Python, gcc and javac, I tried joined, retyped and commented lines, pasting over the
whole file, lines that leave a function, several errors in a run, and what follows a lost edit.

I found nothing wrong in 12,000 generated sessions that shift an error by whole-file or minimal
edits, or in 300 classes whose logs were shuffled, split, put in mixed time zones, cut by `--until`
and picked by exercise. Nor with unknown fields, a 300 MB line, 200,000 damaged lines or a full
disk. Nothing panicked.

### Bugs, worst first
As above, the first code is the starter snapshot, and the events are 30 s apart.

**5. If a run has two runtime errors, the later one "fixes" an error that's only hidden.**
Here a checker calls each test, and lists every crash, without `skipped`:

    def mean(xs):
        n = len(xs)
        return total / n
    def test_mean(): mean([1])
    def test_empty(): max([])

Run 1 has a NameError on line 3, with `calls: [4]`. The student changes `len(xs)` to `xs.len`, and
run 2 has an AttributeError on line 2, with `calls: [4]`. Both also list a ValueError on line 5.
- Right: the NameError is hidden. The log shows that the same call stopped above it (rule 2).
- Seen: `Run 2 got past it`, with `xs.len` as the fix. When that's undone, the error "came back".

**6. An error stays on the wrong line if two lines are joined for one run, and then parted.**

a. The code is `print("hello there")\nprint(b)\n`, and run 1 has a NameError on line 2. The student
deletes the first newline, and run 2 has a SyntaxError on line 1. They put it back, and insert
`print(1 / 0)\n` after it. Run 3 has a ZeroDivisionError on line 2, with `skipped: [3]`.
- Right: the NameError is hidden, since `print(b)` is line 3, which was skipped (rules 1, 2 and 9).
- Seen: `Run 3 got past it`, with `print(1 / 0)` as the fix. Once that line is mended, run 4 starts
  a second struggle, which says that its line wasn't reached in the run before.

b. The code is `int main() {\n  int n = 1;\n  n = aa;\n  n = bb + 1;\n  return n;\n}\n`, and gcc
gives an error of one kind for each name. Lines 3 and 4 are joined for run 2, and parted for run 3.
`aa` is mended for run 4, and `bb` for run 5.
- Right: two struggles, fixed by runs 4 and 5.
- Seen: three. `aa` is listed twice, and one of them lasts until run 5, as long as `bb` does.

**7. A wrong time that comes from an unreliable stretch isn't marked.**
The code is `a = 1\nprint(b)\nprint(a)\n`. An edit that puts `import math\n` at the top is lost.
Then come three runs, a snapshot and two more runs. All five have the same NameError on line 3.
- Right: `Stuck for 2m 30s`, as when the edit isn't lost, or else a mark (rule 3).
- Seen: `Stuck for 30s`, and a struggle of `30s`, "first in run 4". Neither is marked. Only another
  struggle is, which quotes `print(a)` and has runs 1 to 3.

**8. A line that's moved out of a function is passed by a run that stops above it.**
The log has no `skipped`, but there's no loop, branch or new function, as in README.md's limits.

    def show():
        print("hi")
        print(total)
    show()
    print(1 / 0)

Run 1 has a NameError on line 3, with `calls: [4]`. The student cuts that line, and pastes it at the
end, without its indent. Run 2 has a ZeroDivisionError on line 4, just above it.
- Right: the NameError is hidden (rules 1 and 2).
- Seen: `Run 2 got past it`, with the move as the fix. When it next shows, it's said both to have
  "been fixed before" and not to have been reached in that run.

**9. A line that's rewritten in place is lost if other lines are written along with it.**

a. The code is `int main() {\n  int n = 3;\n  return totl;\n}\n`, and run 1 has an error on line 3.
The student pastes over the whole file. The new text has `return totl + n;`, and just above it
`  if (n < 0) {\n    n = 0;\n  }\n`. Run 2 has the same kind and message on line 6.

b. The code is `xs = [1]\nprint(xs[1])\n`, and run 1 has an IndexError on line 2. The student erases
that line's text, and puts in `# get the item\nitem = xs[2]`. Run 2 has the same error on line 3.

- Right: one struggle, still open. NOTES.md says that a line "written anew in the same place" is the
  same line. The program gives that answer if the `if` has no braces, or there's no comment.
- Seen, in both: `Run 2 got past it`, and run 2 starts a second struggle with the same message.

**10. One paste can take gigabytes of memory.**
A student pastes 6,000 lines such as `  word0,` into a C array, and gcc gives an error for each.
They replace those with the words in quotes, and pass. The log has five events, in 833 kB.
- Right: far less than the 170 MB that README.md gives for a million events. The report is 2.5 kB.
- Seen: 4.5 GB, in 6 s. It's 0.4 GB for 2,000 words and 1.6 GB for 4,000, so one student's longer
  list could cost a class its report. I didn't run it out of memory.

**11. A fixed error takes over a new one whose line happens to be part of its old text.**
The code is `x = 3\nif x < 1:\n    pass\nelif x > 5\n    pass\nprint(x)\n`, and run 1 has "expected
':'" on line 4. The student adds the colon, and `if x > 5\n    print("big")\n` at the end. Run 2 has
that message on line 7. That colon is added, and run 3 passes.
- Right: two struggles, as when the new line is `if x > 6`. By NOTES.md the same message is enough
  only if the line "was removed or split", and this one was neither.
- Seen: one struggle of 2m 30s, which quotes line 4, and shows only the change to line 7.

**12. An error that comes back in the very same code isn't said to have come back.**
The code is `n = 2\nprint(n)\nprint(total / n)\n`, and run 1 has a NameError on line 3. The student
changes `total / n` to `n`, deletes line 2, and passes. Then they paste the first code over it all.
- Right: run 3's error "had been fixed before, and came back" (NOTES.md).
- Seen: it has no `repeats`, though run 3 is listed as a return to the code of run 1.

### Gaps for the owner to decide
README.md or NOTES.md allows each of these, and the first review doesn't list it. I saw each one.
- **Has a student given up whose code is still changing?** If edits and runs stop being recorded,
  but a snapshot has new code every five minutes until the log ends, they "gave up" an hour before.
  The stretches are listed, but the count and the line that says when they gave up aren't marked.
- **Should a damaged run mark its student?** If the passing run is damaged, they "gave up", and
  "made 1 edit without running the code". Only standard error hints at it, and names no student.
- **Should an error need a line?** A linker's "undefined reference to main" has none, so its run is
  damaged. A student with only that run has "not started", with `No errors.`
- **Should a stopped run hide an error that its `skipped` shows it ran?** A typo on line 1 is
  mended, and a loop below it is stopped five times. The typo gets all that time as a struggle, and
  is said to have been "not reached in 5 runs".
- **Should a later step of the same line hide an earlier one?** In `print(totl / 0)`, the name is
  mended first. Its NameError is still "not reached", and outranks the ZeroDivisionError.
- **Should an error stay on a comment?** A student comments out `print(totl)`, and tries
  `print(totl, x)` below it. That's shown as the fix, and the same message starts a new struggle.
- **Should a compiler's passes be told apart?** javac drops "might not have been initialized" while
  there's an unknown name, so a typo further down is shown as its fix.
- **Can an error be "hidden behind" one below it?** It's said to be, when a run skips its branch and
  crashes further on.
- **Should a stall's change show some of the new code?** If ten lines are wrapped in a function, it
  shows the ten old lines, and "... and 11 more lines".

# Notes

## Rules that must always hold
1. An error stays the same error when edits only shift or move its line, whether Enter comes before
   the paste or after.
2. An error is never called fixed until a run gets past its spot. Being hidden by another error, or
   having its line deleted, isn't enough. Nor is a run that lists its line, or a call that led
   there, as skipped, or a crash in another test when its own call stopped above it.
3. If the replayed text differs from a snapshot at all, the stretch since the snapshot before is
   marked unreliable. So is whatever is reported from it, and any struggle that may have begun in it
   as another error of its stage and kind.
4. The change that's shown for a fix is just what differs between the last run that showed the error
   and the run that got past it. The same goes for a bypass, and its passing run, and for a stall.
5. A student who passed, or who may still be working, is never said to have given up.
6. Time away from the exercise is never counted as struggle. Nor is time that the log shows the
   student spent on another exercise, whether or not that one is picked.
7. One student's work on one exercise never changes the errors that are found in another's.
8. Once a student has passed, an error that never shows again gains no more time.
9. A log gives the same report whether its optional fields are `null` or left out.
10. With `--time`, every second of work is counted exactly once: a student's parts add up to their
    working time on the exercise, and no error gets more than it lasted.
11. `--time` only adds its field to the JSON, and puts its two sections in place of the struggles.
12. `--exercise` and `--student` only leave work out, and change nothing that's found about the
    rest. What's left out never gets a heading, an entry or a line of JSON, and is in no count.

## Other rules
These are the rules that neither SPEC.md nor README.md gives.

### Following a line
- A split line goes with its larger part. A line that's deleted and written anew in the same place,
  between two runs, is the same line.
- A removed line's gap is above the line that was below it, and moves with that line. If the line
  that was above it ends up further down, the gap is just below that one. If either of them is
  removed too, its own gap stands in for it.
- Lines that are pasted over are found again by their text, as cut ones are. Changing just a line's
  spaces and tabs never loses it.
- A moved line's paste may come in the edit just before its cut, not counting Enter. A line that has
  its old text exactly is preferred to one that was moved and changed.
- An open error also goes to a newly written line that has its old text, unless its own line still
  does. If its line was removed or split, the same message there is enough. A line that was only
  indented isn't newly written.
- The lines that are written in place of an erased or pasted-over one are the new, non-blank lines
  between its nearest neighbors that stayed put, whenever they were written between the two runs.
  A blank line is such a neighbor, and so is a line that one other was pasted over. So after a paste
  over the whole file, they're all its new lines. A snapshot that restores the text leaves none.
- If several rewritten errors could take one report, the oldest does.
- A blank last line and the line after the last are both the end of the file, so an error keeps its
  identity from one to the other.

### Getting past an error
- If one run has several reports of an error, skipping a call of any of them misses it. "Further on"
  goes by the first.
- A crash is on or inside an outermost call if its own path starts at that line. One that only comes
  through that line, from another outermost call, is another test's.
- An error is said to have been hidden before it showed if its line and calls were there unchanged,
  and not passed. A change elsewhere may still be what caused it. Those runs add no time.
- A fixed error that comes back is a new struggle, which says so.
- A return is a run of exactly the code of an earlier run, with a run of other code in between.

### Unreliable stretches
- An edit that reaches outside the text is left out. The next snapshot restores the text.
- An edit to half of an emoji makes its stretch unreliable, since the next snapshot won't match.
- `--until` gives the report of the log as it stood then, so a later snapshot marks nothing.
- Findings that are marked are still listed and ranked.
- A bypassed error is still open, so a stretch marks it until it's fixed, even after its struggle
  has ended.
- Where a student left off isn't marked by a stretch before their last run, though its totals of
  time and runs cover that too.
- A row of `Where the time went` is marked if a stretch has either end of one of its pauses, or lies
  between them. That includes a pause of no length, and a student who isn't counted in the row.

### The report
- Snapshots don't count as activity. A student who has only snapshots hasn't started.
- Struggles are ranked by working time, and obstacles by their own time. Ties go by how many runs
  showed them, then by student, and then in the order that they began.
- The report cuts a longer change to ten lines, and then puts the error's own line first, as it was
  and as it became. A stall's change stays in order of lines. `--json` has all.
- If a removed line and an added one differ but would look the same, the report shows their spaces
  as `·`, tabs as `→` and carriage returns as `␍`.

### With `--time`
- Among events of the same instant, the last run before a pause goes by the order of the replay.
- If a run's first report is of several errors, because their lines were joined, the oldest gets the
  time.
- A row is for a label's text, so errors of one kind share it whatever their stage. Labels with the
  same time are in order of their bytes, so capitals come first.
- Less than a second is still time, so its row or entry is listed, as `0s`.
- If two of an obstacle's messages took the same time, it gives the one that showed first. Messages
  are compared whole. A run shows an error with the message of its first report of it, even if it
  lists another error before that.

### With `--exercise` or `--student`
- The argument after either is always the name, even if it's empty or starts with a dash.
- A snapshot is enough to make a name known, and a student who has only snapshots can be picked.
- Each unknown name is given once, after any damaged lines: exercises and then students, each in
  order of their bytes. No known name is suggested, since it might be a classmate's.
- An empty log makes every name unknown, and an `--until` that's before every event gives
  `No work matches.`

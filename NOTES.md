# Notes

## Rules that must always hold
1. An error stays the same error when edits only shift or move its line.
2. An error is never called fixed until a run gets past its spot. Being hidden by another error, or
   having its line deleted, isn't enough.
3. If the replayed text differs from a snapshot at all, the stretch since the snapshot before is
   marked unreliable, and so is whatever is reported from it.
4. The change that's shown for a fix is just what differs between the last run that showed the error
   and the run that got past it. The same goes for a bypass, and its passing run, and for a stall.
5. A student who passed, or who may still be working, is never said to have given up.
6. Time away from the exercise is never counted as struggle. Nor is time that the log shows the
   student spent on another exercise.
7. One student's work on one exercise never changes the errors that are found in another's.
8. Once a student has passed, an error that never shows again gains no more time.
9. An error is never called fixed by a run that lists its line, or a call that led there, as
   skipped.
10. A log gives the same report whether its optional fields are `null` or left out.
11. With `--time`, every second of work is counted exactly once: a student's parts add up to their
    working time on the exercise, and no error gets more than it lasted.
12. `--time` only adds its field to the JSON, and puts its two sections in place of the struggles.
    Without it, no answer has any of that.
13. A student or exercise that wasn't picked never gets a heading, an entry or a line of JSON, and
    is in no count of students.
14. `--exercise` and `--student` only leave work out, and change nothing that's found about the
    rest. So time on an exercise that isn't picked is still a break, as rule 6 requires. Without
    them, all work is picked.
15. A crash in another test never fixes an error whose own call stopped above it.
16. A moved line keeps its error, whether Enter comes before the paste or after.
17. A struggle that may have begun in an unreliable stretch is marked. That's when another error of
    its stage and kind was open just before its first run, and such a stretch has any event from
    that error's first run to its own.

## Other rules
- A log is in the JSON Lines format that README.md gives, and an exercise is a single file.
- Whether a running program got past a spot goes by the order of the lines along the call path, and
  by the lines that the run says it skipped, if it says so.
- Edits after the last snapshot aren't marked unreliable, since nothing contradicts them.
- A damaged line is named, and marks nothing unreliable by itself.
- `--until` gives the report of the log as it stood then, so a later snapshot marks nothing.
- A repeated event counts twice, since a key can be pressed twice.
- An edit to half of an emoji makes its stretch unreliable, since the next snapshot won't match.
- A student has given up when they never passed, and have left the exercise alone for an hour
  (`--give-up-after`) by the end of the log.
- Reports of the same stage and kind on the same line are one error, whatever their messages say. If
  one run has several, skipping a call of any of them misses the error. "Further on" goes by the
  first, and so does which outermost call is the error's own.
- A crash is on or inside an outermost call if its own path starts at that line. One that only comes
  through that line, from another outermost call, is another test's.
- Another kind of error on the same line doesn't fix the first, which stays open behind it.
- A split line goes with its larger part. A line that's deleted and written anew in the same place,
  between two runs, is the same line.
- A removed line's spot is the gap above the line that was below it, and moves with that line. If
  the line that was above it ends up further down, the gap is just below that one. If either of them
  is removed too, its own gap stands in for it.
- Lines that are cut or pasted over are found again by their text. Identical ones are told apart by
  their neighbors, and otherwise keep their order. Changing just a line's spacing never loses it.
- A line is also followed if it's changed before it's cut, or after it's pasted. The paste may come
  in the edit just before the cut, not counting Enter. But a line that has its old text exactly is
  preferred.
- An open error also goes to a newly written line that has its old text, unless its own line still
  does. If its line was removed or split, the same message there is enough. A line that was only
  indented isn't newly written.
- The lines that are written in place of an erased or pasted-over one are the new, non-blank lines
  between its nearest neighbors that stayed put, whenever they were written between the two runs.
  A blank line is such a neighbor, and so is a line that one other was pasted over. So after a paste
  over the whole file, they're all its new lines. A snapshot that restores the text leaves none.
- If several rewritten errors could take one report, the oldest does.
- A blank last line and the line after the last are both the end of the file, so an error keeps its
  identity from one to the other.
- Runs that hid an error before it showed don't add to its struggle.
- A bypassed error is still open, so an unreliable stretch marks it until it's fixed, even after its
  struggle has ended.
- An error is said to have been hidden before it showed if its line and calls were there unchanged,
  and not passed. A change elsewhere may still be what caused it.
- A fixed error that comes back is a new struggle, which says so.
- Struggles are ranked by working time, and then by how many runs showed them. Obstacles are ranked
  by their own time, then by those runs, then by student, and then in the order that they began.
- The report cuts a longer change to ten lines, and then puts the error's own line first, as it was
  and as it became. A stall's change stays in order of lines. `--json` has all.
- If a removed line and an added one differ but would look the same, the report shows their spaces
  as `·`, tabs as `→` and carriage returns as `␍`.
- A return is a run of exactly the code of an earlier run, with a run of other code in between.
- An edit or run on another exercise at the very instant that a pause starts or ends makes no break.
- Snapshots don't count as activity. A student who has only snapshots hasn't started.
- An edit that reaches outside the text is left out. It makes its stretch unreliable, and so does an
  error that's more than one line past the end. The next snapshot restores the text.
- Where a student left off is marked by an unreliable stretch from their last run to their last
  edit. An earlier one doesn't mark it, though its totals of time and runs cover that too.
- Findings from an unreliable stretch are marked, and are still listed and ranked.
- With `--time`, a pause belongs to one thing, by the last run at or before its start: to the start
  if there's none, to the first error that it lists, to its stall, or to the time after passing.
  Events at the same instant go by the order in which they're replayed.
- If a run's first report is of several errors, because their lines were joined, the oldest gets the
  time.
- A `stopped` or `finished` run shows the open stall of its outcome, or begins one. A pass fixes
  both kinds, and a run that finishes fixes a `stopped` stall. No other run ends or splits one.
- A row of `Where the time went` is for a label's text, so errors of one kind share it whatever
  their stage. Labels with the same time are in order of their bytes, so capitals come first.
- A row is marked if an unreliable stretch has either end of one of its pauses, or lies between
  them. That includes a break, a pause of no length, and a student who isn't counted in the row.
- Less than a second is still time, so its row or entry is listed, as `0s`.
- An obstacle gives the message that took the most of the error's own time, and on a tie the one
  that showed first. Messages are compared whole. A run shows an error with the message of its first
  report of it, even if it lists another error before that.
- The argument after `--exercise` or `--student` is always the name, even if it's empty or starts
  with a dash.
- A snapshot is enough to make a name known, and a student who has only snapshots can be picked.
- Each unknown name is given once, after any damaged lines: exercises and then students, each in
  order of their bytes. No known name is suggested, since it might be a classmate's.
- With either option, an empty log makes every name unknown, and an `--until` that's before every
  event gives `No work matches.`

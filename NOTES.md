# Notes

## Open questions about the spec
- **What does the school's recorder write?** SPEC.md names no format, so this program defines one,
  in JSON Lines. It takes an exercise to be a single file.
- **What is "past that spot" while a program runs?** A traceback doesn't say which turn of a loop or
  which branch was taken. We go by the order of the lines along the call path, and by the lines that
  the run says it skipped, if it says so.
- **Are edits after the last snapshot reliable?** Nothing contradicts them, so they aren't marked.
- **When has a student given up?** We say: when they never passed, and have left the exercise alone
  for an hour by the end of the log.

## Rules that must always hold
1. An error stays the same error when edits only shift or move its line.
2. An error is never called fixed until a run gets past its spot. Being hidden by another error, or
   having its line deleted, isn't enough.
3. If the replayed text differs from a snapshot at all, the stretch since the snapshot before is
   marked unreliable, and so is whatever is reported from it.
4. The change that's shown for a fix is just what differs between the last run that showed the error
   and the run that got past it.
5. A student who passed, or who may still be working, is never said to have given up.
6. Time away from the exercise is never counted as struggle.
7. One student's work on one exercise never changes the errors that are found in another's.

# The Life of an Error

`errlife` follows each error through a coding student's edits and runs, and shows how long it lasted
and which change made it go away.

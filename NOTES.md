# Notes

## Rules that must always hold
1. A plan is called safe only if every query of every version that may be live works at every step, and
   some version is live at the end.
2. No query reads a stale copy without being reported.
3. A query that's sure to work, on the assumptions here and in README.md, isn't reported.
4. A backfilled column counts as complete only while all live writers keep it filled. Once one
   hasn't, only another backfill makes it complete.
5. A column can't be made required before it's complete.
6. A copy counts as current only if every write to its data, since it was last known to be current,
   has reached it, directly or by triggers. So creating a trigger never makes a column complete, and no
   plan is called safe if it has a synced copy of a copy that isn't synced.
7. No plan is called safe, and no rollback is permitted, if it drops a column and leaves only stale
   copies of it.
8. A step is said to permit rollback only if every query works at every stage of the way back, and
   the starting versions get their data back.
9. In a safe plan, every `undo` block can be run right after its own step, unless the state of the
   data stops it first.
10. A refused step changes nothing. A refused `replace` leaves both of its versions as they were.
11. A `replace` leaves every version but its own two live or not, as it was.
12. The order in which the starting triggers are declared changes no verdict.
13. Putting a line break before a column's attribute never changes a verdict unnoticed: the input is
    refused.

## Other rules
These are the ones that neither SPEC.md nor README.md gives.

### Input
- A line break is LF, CR LF or CR, and any of them ends a comment.
- Names are ASCII letters, digits and `_`, and case matters. A version's may also have `.` and `-`.
  No keyword is reserved.
- The hints in a syntax error list `trigger` and `replace` wherever they may come.
- `synced` says nothing about nulls. A synced copy needs its own `filled`, even if its source has one.
- A copy that can't be synced is reported at its table's line, after any other mistake in that table.

### Queries
- A query that the database may reject is reported. It writes nothing if every call is rejected. One
  that may write null to a required column still writes on its other calls, and can spoil a copy. Its
  other columns are marked just as if no call were rejected, so where a trigger carries `set a?` into a
  required copy, `a` counts as having nulls.
- A required copy isn't made stale by a `?`, since the calls that would give it null are rejected.
- If an insert names no copy, the oldest copy's value is the right one. Only then does a default fire
  triggers, and only from the oldest copy. A null that's carried from there replaces a copy's own
  default, and if that copy is required, every call is rejected.

### Steps
- A column can be added as required only if it has a default and isn't a copy.
- A backfill may be repeated. One that a live writer spoils isn't a problem by itself, but reading or
  requiring the column is.
- A backfill is refused if its source is stale or isn't another copy of the column, if it would copy
  nulls into a required column, or if it has no source and the column is stale.
- Triggers carry a backfill on through a stale copy, and through the backfill's own source. Filling a
  column that has no nulls writes no row, so it fires nothing.
- A drop is judged by the copies as it finds them, and not by what queries do afterward. Dropping the
  oldest of three makes the next one's default the right one, so a live insert may then leave both stale.
- `replace V with W` is refused for the first of these that applies: V isn't live, or doesn't exist; W
  is live already, or is V; there's no version W.
- A step on a trigger, or on a column that one uses, is refused for the first of these that applies:
  the table, the copy or its source is missing; the two aren't copies; the copy has a trigger already;
  there's no such trigger to drop; the column to drop or rename is at either end of one. Any other
  reason comes after these.

### Rollback
- A rollback may begin in a broken stage, but not pass through one or end in one.
- In an `undo` block, a backfill of a stale column that names no source counts as stopped by the data.
  A refusal to add a column as required is a mistake, since no state of the data would avoid it.

### The report
- The problems that begin at one step are listed in this order: its refusal, the mistake in its `undo`
  block, that no version is live from there on, and its broken queries. All but the last have the step's
  file and line.
- The same message for the same line is one problem, however many steps it's found at.
- Ending with no version live marks only its `retire`'s row, and costs no rollback.
- For a `replace`, the lines below its row and `--step` show things as they are after it.
- If later steps permit rollback again, after one that doesn't, they're listed apart.

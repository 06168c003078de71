# Notes

## Open questions about the spec
None.

## Rules that must always hold
1. A plan is called safe only if every query of every version that may be live works at every step.
2. No query reads a stale copy without being reported.
3. A backfilled column counts as complete only while all live writers keep it filled. Once one
   hasn't, only another backfill makes it complete.
4. A column can't be made required before it's complete.
5. A step is said to permit rollback only if every query works at every stage of the way back, and
   the starting versions get their data back.
6. A query that's sure to work, on the assumptions below, isn't reported.
7. No plan is called safe, and no rollback is permitted, if it drops a column and leaves only stale
   copies of it.
8. In a safe plan, every `undo` block can be run right after its own step, unless the state of the
   data stops it first.
9. A copy counts as current only if every write to its data, since it was last known to be current,
   has reached it, directly or by triggers. Creating a trigger never makes a column complete.
10. The order in which the starting triggers are declared changes no verdict.
11. A `replace` leaves every version but its own two live or not, as it was.
12. A refused `replace` changes nothing: both of its versions stay as they were.
13. Putting a line break before a column's attribute never changes a verdict unnoticed: the input is
    refused.
14. No plan is called safe if it has a synced copy of a copy that isn't synced.
15. No plan is called safe if it ends with no version live.

These hold with triggers as without, in plans and in rollbacks.

## Other rules
- A refused step makes the plan unsafe and changes nothing. Checking goes on, and a rollback skips it.
- A step is refused if it names what doesn't exist, or sets what's set already, as in deploying a
  live version. A backfill may be repeated.
- `replace V with W` is refused for the first of these that applies: V isn't live, or doesn't exist; W
  is live already, or is V; there's no version W. In an `undo` block each is a mistake.
- V and W are both live for a time during `replace V with W`. So a row can be unsafe for a version that
  its `live` column doesn't show, and a `replace` can't roll back a W that's broken, unless its `undo`
  block retires W first.
- A query that breaks while both versions of a `replace` are live is a problem of that step, or an
  obstacle if it's in a rollback. The `live` column, the lines below the row and `--step` show things
  as they are after it.
- A backfill that a live writer spoils isn't a problem by itself. Reading or requiring the column is.
- A backfill is refused if its source is stale or isn't another copy of the column, if it would copy
  nulls into a required column, or if it has no source and the column is stale. Filling a column's
  nulls makes its copies stale, unless triggers reach them.
- A copy mirrors one column of its own table, and only queries, backfills and triggers write it.
- Triggers carry a backfill on through a stale copy, and through the backfill's own source. Filling a
  column that has no nulls writes no row, so it fires nothing.
- A trigger's write is judged just as if the query had named the column. So where `set a?` is carried
  into a required copy, the query is reported, and `a` still counts as having nulls.
- A default fires triggers only from the oldest copy, and only if the insert names no copy. A null
  that's carried from there replaces a copy's own default. If that copy is required, every call is
  rejected.
- A step on a trigger, or on a column that one uses, is refused for the first of these that applies:
  the table, the copy or its source is missing; the two aren't copies; the copy has a trigger already;
  there's no such trigger to drop; the column to drop or rename is at either end of one. Any other
  reason comes after these. In an `undo` block each is a mistake.
- `synced` says nothing about nulls. A synced copy needs its own `filled`, even if its source has one.
- A copy that can't be synced is reported at its table's line, after any other mistake in that table.
- A column that has other copies can be dropped only while one of those is current, whether or not
  it's stale itself. A table, or a column with no copies, can always be dropped.
- A drop is judged by the copies as it finds them, and not by what queries do afterward. Dropping the
  oldest of three makes the next one's default the right one, so a live insert may then leave both stale.
- A column can be added as required only if it has a default and isn't a copy. A table is taken to
  have rows from the step after it's created.
- A query that the database may reject is reported. It writes nothing if every call is rejected. One
  that may write null to a required column still writes on its other calls, and can spoil a copy.
- A query that writes several copies is taken to give them the same value, unless only some have `?`.
  Those may get null while the others get a value, so they're stale, if they aren't required. So
  `set name, full_name?` leaves full_name stale.
- Copies that both have a default are taken to have the same one. If an insert names no copy, the
  oldest copy's value is the right one.
- Ending with no version live is one problem, at its `retire`'s file and line, and is listed after any
  mistake in that step's `undo` block. Only that row is marked for it, and it costs no rollback.
- In an `undo` block, a backfill of a stale column that names no source counts as stopped by the data.
  A refusal to add a column as required is a mistake, since no state of the data would avoid it.
- A mistake in an `undo` block has its step's file and line, and is listed before any query's problem
  that begins at that step. As with refused steps, the same message for the same line is one problem.
- Losing rollback doesn't by itself make a plan unsafe.
- A rollback goes all the way to the start. The data stays as the newer versions left it.
- A column that a rollback adds again isn't the oldest copy.
- A rollback may begin in a broken stage, but not pass through one or end in one. With `undo` blocks
  it may leave new tables and columns, and changed constraints, defaults and triggers, in place.
- A starting column that was stale may still be stale after a rollback. But if a new column has
  taken its place, its data counts as lost, unless one of its copies is current.
- The last step that permits rollback is the one before the first that doesn't. Later steps that
  permit it again are listed apart.
- Plans of hundreds of steps may be slow.
- `--step` may list `create table` without its columns, and a cause may keep the name that a column
  had at the time.
- The hints in a syntax error list `trigger` and `replace` wherever they may come.
- A line break is LF, CR LF or CR, and any of them ends a comment.
- Names are ASCII letters, digits and `_`, and case matters. A version's may also have `.` and `-`.
  No keyword is reserved, though a column with an attribute's name may need a `;` before it.

# Notes

## Open questions about the spec
- Does rule 7 cover what live queries do after the drop? For now it doesn't. Dropping the oldest of
  three copies makes the next one's default the right one. If that one is stale, and the current one's
  default differs, a live insert that names neither then leaves both stale. The drop is allowed, since
  a copy had all the data. Neither copy can then be read, overwritten by a backfill or dropped.

## Rules that must always hold
1. A plan is called safe only if every query of every version that may be live works at every step.
2. No query reads a stale copy without being reported.
3. A backfilled column counts as complete only while all live writers keep it filled. Once one
   hasn't, only another backfill makes it complete.
4. A column can't be made required before it's complete.
5. A step is said to permit rollback only if every query works at every stage of the way back, and
   the starting versions get their data back.
6. A query that's sure to work, on the assumptions below, isn't reported.
7. No plan is called safe, and no rollback is permitted, if it drops a column and leaves only stale
   copies of it.
8. In a safe plan, every `undo` block can be run right after its own step, unless the state of the
   data stops it first.

## Other rules
- A refused step makes the plan unsafe and changes nothing. Checking goes on, and a rollback skips it.
- A step is refused if it names what doesn't exist, or sets what's set already, as in deploying a
  live version. A backfill may be repeated.
- A backfill that a live writer spoils isn't a problem by itself. Reading or requiring the column is.
- A backfill is refused if its source is stale or isn't another copy of the column, if it would copy
  nulls into a required column, or if it has no source and the column is stale. Filling a column's
  nulls makes its copies stale.
- A copy mirrors one column of its own table, and only queries and backfills write it.
- `synced` says nothing about nulls. A synced copy needs its own `filled`, even if its source has one.
- A column that has other copies can be dropped only while one of those is current, whether or not
  it's stale itself. A table, or a column with no copies, can always be dropped.
- A column can be added as required only if it has a default and isn't a copy. A table is taken to
  have rows from the step after it's created.
- A query that the database may reject is reported. It writes nothing if every call is rejected. One
  that may write null to a required column still writes on its other calls, and can spoil a copy.
- A query that writes several copies is taken to give them the same value, unless only some have `?`.
  Those may get null while the others get a value, so they're stale, if they aren't required. So
  `set name, full_name?` leaves full_name stale.
- Copies that both have a default are taken to have the same one. If an insert names no copy, the
  oldest copy's value is the right one.
- Having no live version is allowed, as in a maintenance window.
- In an `undo` block, a backfill of a stale column that names no source counts as stopped by the data.
  A refusal to add a column as required is a mistake, since no state of the data would avoid it.
- A mistake in an `undo` block has its step's file and line, and is listed before any query's problem
  that begins at that step. As with refused steps, the same message for the same line is one problem.
- Losing rollback doesn't by itself make a plan unsafe.
- A rollback goes all the way to the start. The data stays as the newer versions left it.
- A column that a rollback adds again isn't the oldest copy.
- A rollback may begin in a broken stage, but not pass through one or end in one. With `undo` blocks
  it may leave new tables and columns, and changed constraints and defaults, in place.
- A starting column that was stale may still be stale after a rollback. But if a new column has
  taken its place, its data counts as lost, unless one of its copies is current.
- The last step that permits rollback is the one before the first that doesn't. Later steps that
  permit it again are listed apart.
- Plans of hundreds of steps may be slow.
- `--step` may list `create table` without its columns, and a cause may keep the name that a column
  had at the time.
- A line break is LF, CR LF or CR, and any of them ends a comment.
- Names are ASCII letters, digits and `_`, and case matters. A version's may also have `.` and `-`.
  No keyword is reserved.

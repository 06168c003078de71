# Reviews
The wide table and gaps 2, 10, 14 and 15 have since been fixed. The owner keeps the other gaps as limits.

## 2027-01-08, at 8df27d5
One bug, of speed. No crash was found, and no answer that SPEC.md, README.md or NOTES.md rules out.

### What was tried
- 10,000 random plans with copies, triggers and replaces. Each got the same verdicts with its replaces
  written as `deploy` and `retire`, with its declarations shuffled, and with keywords for names and other
  line endings. 4,012 rollbacks that `--step` permitted were run as steps, and all worked.
- A damaged copy of each of those plans, and two of the examples cut short at each byte.
- A file given twice, a link, a folder, pipes, the program's own output, a full or closed output, text
  that isn't ASCII, and wrong options.
- 5,000 versions in 5,000 files, wide tables, and the gaps below.

### Bug: a very wide table takes minutes
This 8 KB input has one table of 1,000 columns, 100 updates and 60 steps. Few teams have such a table,
but Postgres allows it, and README.md names no limit on width.

    awk -v T=1 -v W=1000 'BEGIN {
      for (t = 0; t < T; t++) { print "table t" t " {"; for (c = 0; c < W; c++) print "c" c; print "}" }
      print "version v1 {"; for (q = 0; q < 100; q++) print "q" q ": update t" q % T " set c" q
      print "}\nplan from v1 {"; for (s = 0; s < 60; s++) print "add column t" s % T ".n" s
      print "}" }' | tmp/main -

It should say SAFE in seconds, as it does for as many columns, queries and steps in ten tables (2 s with
`T=10`, `W=100`). It said SAFE after 207 s. With 500 columns it took 38 s, and with 250, 12 s.

### For the owner to decide
None of these breaks a rule as it stands, but each could hurt a user.

1. **A new table or column can take an old one's name, with no warning.** This is SAFE, though v1 comes
   back to an empty table. Every step permits rollback, though that drops the rows that v1 has added
   since. The same goes for a column, and swapping two columns' names under v1 is SAFE too.

       table t { a required }
       version v1 { w: insert into t (a); r: select a from t }
       plan from v1 { retire v1; rename table t to old; create table t { a required }; deploy v1 }

2. **An attribute on a line of its own becomes a column.** If `a required` is broken over two lines, the
   table has two optional columns, `a` and `required`, so an insert that leaves out `a` is SAFE.
3. **Replacing a version with a broken one is said to permit no rollback,** though `replace v2 with v1`
   is what a team would run. This is the open question in NOTES.md.

Earlier tickets settled the rest. They're listed since the output doesn't warn of them.

4. **Two defaults are taken to be equal.** With `id required default` and a live `insert into t ()`,
   `add column t.big copy of id default; backfill t.big from id` makes `big` complete, and reading it is
   SAFE. If its default is 0, or another sequence, each new row has the wrong id there.
5. **A safe plan can end with only stale copies.** With `table t { a; b copy of a default; c copy of a
   synced }` and a live `insert into t ()`, `drop column t.a` is SAFE, and leaves `b` and `c` stale.
6. **A typo in an `undo` block can go unreported.** If `t.a` may have nulls, `deploy v2 undo { require
   t.a; retire v22 }` is SAFE. It's said to lose rollback, but `v22` is never mentioned.
7. **A refused drop is shown as permitting rollback.** With `table t { a; b copy of a }`, the plan
   `drop column t.a` is UNSAFE, but that step is named as the last that permits rollback. A real
   database would drop the data.
8. **A listed rollback can't always be run as printed.** `--step` shows `create table t { a required }`
   in an `undo` block as `create table t`.

## 2027-01-08, second review, at 4b0c65a
No bug was found.

### What was tried
- 30,000 random plans that are larger than the tests draw: a table that starts with 4 to 6 columns,
  mostly copies with triggers, five versions, and 10 to 25 steps with `undo` blocks. Each step's verdict
  and rollback, one `--step` and the exit code were compared with a new model that keeps rows. No plan
  was SAFE that the model found unsafe, and two were UNSAFE that it found safe. In all, 1,604 differed
  somewhere, and each of those met one of two cautious rules that the model leaves out: a call that's
  rejected for its null still marks the other columns, and `backfill T.D` never mends a stale copy.
  The 19,785 plans that met neither rule all agreed.
- README.md's two worked plans, and all 23 cases that the tickets in the history gave.
- Every byte at the end of a comment, a 100 MB input, slow non-blocking pipes in and out, `-` twice, odd
  file names, and odd numbers for `--step`.
- Releases of 62 steps like test/large.sh, each larger in one way. With four running at once, 3,000
  tables took 21 s and 1.2 GB, 100 columns a table 57 s, an `undo` block on every step 33 s, and 20 live
  versions of 2,000 queries each 130 s. Alone, 62 deploys with no `retire` took 124 s. Those last two
  aren't counted as bugs, since SPEC.md has old and new code live together only briefly.

### For the owner to decide
These are in addition to the eight above. None breaks a rule as it stands.

9. **A forgotten `copy of` makes a plan that loses writes SAFE.** What v1 writes after the backfill
   never reaches `full_name`, and goes with the drop. A move to another table is SAFE in the same way,
   and there the user can't say `copy of` at all.

       table u { name required }
       version v1 { w: update u set name }; version v2 { r: select full_name from u }
       plan from v1 { add column u.full_name; backfill u.full_name; replace v1 with v2; drop column u.name }

10. **A `synced` copy of a stale copy counts as current.** With `table t { a required; b copy of a;
    c copy of b synced }`, reading `c?` and dropping `a` is SAFE. A user may mean only that `c` matches
    `b`, and then the only good data is dropped.
11. **The original column can't be declared stale.** A safe plan can leave it so, by deploying and
    retiring a job that writes only the copy. The next plan, or the second half of one that's split as
    README.md advises, starts with the original current, so reading it and dropping the copy is SAFE.
    As one plan, that's UNSAFE. The user has to know to turn `copy of` around.
12. **A backfill that destroys meaningful nulls permits rollback.** With `table t { deleted_at }` and a
    live `select from t where deleted_at?`, `backfill t.deleted_at` is SAFE, and `--step 1` says
    "Rollback is possible." Nothing can tell afterward which rows were null.
13. **A rollback can lose a constraint without saying so.** If `a` is `required default` and `b` is its
    synced copy, `drop column t.a undo { add column t.a copy of b; backfill t.a from b }` permits
    rollback, though `a` comes back with neither attribute.
14. **A plan that forgets its `deploy` is SAFE.** `plan from v1 { retire v1; drop table t }` ends with
    nothing live, and exits with 0. A declared v2 isn't checked, even if its table doesn't exist.
15. **A release with many problems needs far more memory than README.md's 80 MB.** Take the word
    `required` out of the input that test/large.sh makes, as a first draft might. It's rightly UNSAFE,
    with 73,220 problems, but took 21 s and 990 MB, against 5 s and 74 MB. With longer names it took
    30 s and 1.3 GB, which a small CI machine may not have.

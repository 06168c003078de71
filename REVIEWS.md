# Reviews

## 2027-01-08, at 8df27d5
One bug, of speed. No crash was found, and no answer that SPEC.md, README.md or NOTES.md rules out.

### What was tried
- 10,000 random plans with copies, triggers and replaces. Each got the same verdicts with its replaces
  written as `deploy` and `retire`, with its declarations shuffled, and with keywords for names and other
  line endings. 4,012 rollbacks that `--step` permitted were run as steps, and all worked.
- A damaged copy of each of those plans, and two of the examples cut short at each byte.
- A file given twice, a link, a folder, pipes, the program's own output, a full or closed output, text
  that isn't ASCII, and wrong options.
- 5,000 versions in 5,000 files, wide tables, and the gaps below.

### Bug: a very wide table takes minutes
This 8 KB input has one table of 1,000 columns, 100 updates and 60 steps. Few teams have such a table,
but Postgres allows it, and README.md names no limit on width.

    awk -v T=1 -v W=1000 'BEGIN {
      for (t = 0; t < T; t++) { print "table t" t " {"; for (c = 0; c < W; c++) print "c" c; print "}" }
      print "version v1 {"; for (q = 0; q < 100; q++) print "q" q ": update t" q % T " set c" q
      print "}\nplan from v1 {"; for (s = 0; s < 60; s++) print "add column t" s % T ".n" s
      print "}" }' | tmp/main -

It should say SAFE in seconds, as it does for as many columns, queries and steps in ten tables (2 s with
`T=10`, `W=100`). It said SAFE after 207 s. With 500 columns it took 38 s, and with 250, 12 s.

### For the owner to decide
None of these breaks a rule as it stands, but each could hurt a user.

1. **A new table or column can take an old one's name, with no warning.** This is SAFE, though v1 comes
   back to an empty table. Every step permits rollback, though that drops the rows that v1 has added
   since. The same goes for a column, and swapping two columns' names under v1 is SAFE too.

       table t { a required }
       version v1 { w: insert into t (a); r: select a from t }
       plan from v1 { retire v1; rename table t to old; create table t { a required }; deploy v1 }

2. **An attribute on a line of its own becomes a column.** If `a required` is broken over two lines, the
   table has two optional columns, `a` and `required`, so an insert that leaves out `a` is SAFE.
3. **Replacing a version with a broken one is said to permit no rollback,** though `replace v2 with v1`
   is what a team would run. This is the open question in NOTES.md.

Earlier tickets settled the rest. They're listed since the output doesn't warn of them.

4. **Two defaults are taken to be equal.** With `id required default` and a live `insert into t ()`,
   `add column t.big copy of id default; backfill t.big from id` makes `big` complete, and reading it is
   SAFE. If its default is 0, or another sequence, each new row has the wrong id there.
5. **A safe plan can end with only stale copies.** With `table t { a; b copy of a default; c copy of a
   synced }` and a live `insert into t ()`, `drop column t.a` is SAFE, and leaves `b` and `c` stale.
6. **A typo in an `undo` block can go unreported.** If `t.a` may have nulls, `deploy v2 undo { require
   t.a; retire v22 }` is SAFE. It's said to lose rollback, but `v22` is never mentioned.
7. **A refused drop is shown as permitting rollback.** With `table t { a; b copy of a }`, the plan
   `drop column t.a` is UNSAFE, but that step is named as the last that permits rollback. A real
   database would drop the data.
8. **A listed rollback can't always be run as printed.** `--step` shows `create table t { a required }`
   in an `undo` block as `create table t`.

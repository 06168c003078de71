step  live   rollback  action
   0  v1               start
   1  v1     yes       deploy v9  <- REFUSED
   2  v1     yes       deploy v1  <- REFUSED
   3  v1     yes       retire v2  <- REFUSED
   4  v1     yes       create table t  <- REFUSED
   5  v1     yes       create table u  <- REFUSED
   6  v1     yes       drop table u  <- REFUSED
   7  v1     yes       rename table u to w  <- REFUSED
   8  v1     yes       rename table t to t  <- REFUSED
   9  v1     yes       relax u.a  <- REFUSED
  10  v1     yes       relax t.age  <- REFUSED
  11  v1     yes       relax t.plain  <- REFUSED
  12  v1     yes       add column t.plain default  <- REFUSED
  13  v1     yes       add column t.age required  <- REFUSED
  14  v1     yes       require t.plain  <- REFUSED
  15  v1     yes       backfill t.alias  <- REFUSED
  16  v1     yes       backfill t.alias from plain  <- REFUSED
  17  v1     yes       backfill t.name from alias  <- REFUSED
  18  v1     yes       drop column t.name  <- REFUSED
  19  v1     yes       backfill t.title from note  <- REFUSED
  20  v1     yes       backfill t.memo from note
                         t.memo may have nulls (copied from note, which had nulls)
  21  v1     no        backfill t.note
                         t.note is complete
                         t.memo may be stale (note was backfilled without it)
                         t.title may be stale (note was backfilled without it)
  22  v1 v2  no        deploy v2  <- UNSAFE
  23  v1     no        retire v2
  24  v1     no        add column t.age
                         t.age may have nulls (not backfilled yet)
  25  v1     no        backfill t.age
                         t.age may have nulls (v1/add doesn't keep it filled)
  26  v1     no        set default t.age
  27  v1     no        backfill t.age
                         t.age is complete
  28  v1     no        drop default t.age
                         t.age may have nulls (v1/add doesn't keep it filled)
  29  v1     no        drop trigger t.memo from note  <- REFUSED
  30  v1     no        create trigger t.memo from note
  31  v1     no        create trigger t.memo from title  <- REFUSED
  32  v1     no        drop column t.memo  <- REFUSED

Last step that still permits rollback: 20 (backfill t.memo from note)
No rollback after step 21: it doesn't bring back the data of t.memo

mistakes.roll:25: step 1: can't deploy v9: there's no version v9
mistakes.roll:26: step 2: can't deploy v1: v1 is live already
mistakes.roll:27: step 3: can't retire v2: v2 isn't live
mistakes.roll:28: step 4: can't create table t: the table t exists already
mistakes.roll:29: step 5: can't create table u: u.a exists already
mistakes.roll:30: step 6: can't drop table u: there's no table u
mistakes.roll:31: step 7: can't rename table u to w: there's no table u
mistakes.roll:32: step 8: can't rename table t to t: the table t exists already
mistakes.roll:33: step 9: can't relax u.a: there's no table u
mistakes.roll:34: step 10: can't relax t.age: there's no column t.age
mistakes.roll:35: step 11: can't relax t.plain: the column is like that already
mistakes.roll:36: step 12: can't add column t.plain default: t.plain exists already
mistakes.roll:37: step 13: can't add column t.age required: t.age can't be required before it's backfilled
mistakes.roll:38: step 14: can't require t.plain: t.plain may have nulls (not declared filled)
mistakes.roll:39: step 15: can't backfill t.alias: t.alias is a stale copy, so say what to backfill it from
mistakes.roll:40: step 16: can't backfill t.alias from plain: t.alias isn't declared as a copy of plain
mistakes.roll:41: step 17: can't backfill t.name from alias: t.alias may be stale (not declared synced)
mistakes.roll:42: step 18: can't drop column t.name: t.name has data that its copies lack
mistakes.roll:43: step 19: can't backfill t.title from note: t.note may have nulls (not declared filled)
mistakes.roll:17: step 22: v2/lost uses the table gone, which doesn't exist
mistakes.roll:18: step 22: v2/joined uses gone.id, which doesn't exist
mistakes.roll:18: step 22: v2/joined uses t.age, which doesn't exist
mistakes.roll:19: step 22: v2/clear may leave t.name null, but it's required
mistakes.roll:20: step 22: v2/eager needs a value in t.plain, which may have nulls (not declared filled)
mistakes.roll:21: step 22: v2/behind reads t.alias, which may be stale (not declared synced)
mistakes.roll:53: step 29: can't drop trigger t.memo from note: there's no such trigger
mistakes.roll:55: step 31: can't create trigger t.memo from title: t.memo has a trigger already
mistakes.roll:56: step 32: can't drop column t.memo: t.memo is used by a trigger
UNSAFE: 28 problems.

# Has every kind of refusal, fault and cause. mistakes.out is the report.
table t {
  id required default
  plain
  name required
  alias copy of name
  note
  memo copy of note synced
  title copy of note synced required
}

version v1 {
  add: insert into t (name, note, memo, title)
}

version v2 {
  lost: select from gone
  joined: select gone.id from t where age
  clear: update t set name?
  eager: select plain from t
  behind: select alias? from t
}

plan from v1 {
  deploy v9
  deploy v1
  retire v2
  create table t {}
  create table u { a; a }
  drop table u
  rename table u to w
  rename table t to t
  relax u.a
  relax t.age
  relax t.plain
  add column t.plain default
  add column t.age required
  require t.plain
  backfill t.alias
  backfill t.alias from plain
  backfill t.name from alias
  drop column t.name
  backfill t.title from note
  backfill t.memo from note
  backfill t.note
  deploy v2
  retire v2
  add column t.age
  backfill t.age
  set default t.age
  backfill t.age
  drop default t.age
  drop trigger t.memo from note
  create trigger t.memo from note
  create trigger t.memo from title
  drop column t.memo
}

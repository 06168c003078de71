// One stage of a release: the tables, and the versions that may be using them.
part proofs/database

import ./declared_tables { adds_trigger, is_as_complete_as_declared }
import ./definitions {
  accounts_for, accounts_for_writers, alteration_of, is_valid, may_run, names_exist, only_spoils,
  reaches, remembers, runs, table_name_after, tries_to_store_null,
}
import ./effects { can_take, can_take_but_for_data, is_changed, is_deployed, leads_to }
import ./exposure { any_leaves_stale, any_stores_null, have_run, is_exposed }
import ./faults { Fault, faults_of, may_go_through }
import ./syntax { Action, Location, Query, TableDeclaration, TriggerDeclaration }
import ./tables { Table }
import ./versions { Versions }

// Why a step can't be taken.
pub type Refusal =
  | no_version(Text)
  | already_live(Text)
  | not_live(Text)
  | no_table(Text)
  | table_exists(Text)
  | by_table(table_name: Text, tables.Refusal)

pub fn Refusal.is_due_to_data(self) -> Bool {
  self is :by_table(_, reason) and reason.is_due_to_data()
}

pub data QueryFault { version: Text, query: Text, at: Location, fault: Fault }

pub type Database {
  pub readonly schema: Map<Text, Table>,
  pub readonly live: Versions,
  pub readonly next_table_id: Int,
}
  // A column counts as filled, or as current, only while every live writer keeps it so.
  claim accounts_for_writers(@schema, @live)

  // So a table that's created is never taken for one that was dropped.
  claim every _, owner in @schema { owner.id < @next_table_id }

  // Nor is one table taken for another, if a rollback leaves it under the other's name.
  claim every name, owner in @schema {
    every other_name, other in @schema { name == other_name or owner.id != other.id }
  }

pub fn Database.new() -> Database { Database { schema: Map(), live: Map(), next_table_id: 0 } }

// Adds a table that was there before the plan. The starting versions are deployed after the last
// one.
pub fn Database.adopt(edit self, declared: TableDeclaration) {
  proved require @live.is_empty()
  claim identical(@live, old @live)
  claim if succeeds {
    not (old @schema).has(declared.name)
      and @schema.get(declared.name) is some(made)
      and is_as_complete_as_declared(made, declared.columns)
      and made.triggers.is_empty()
      and every other: Text {
        other == declared.name or identical(@schema.get(other), (old @schema).get(other))
      }
  }

  if @schema.has(declared.name) { fail Refusal.table_exists(declared.name) }
  @schema[declared.name] = Table.existing(@next_table_id, declared.columns) catch e {
    fail Refusal.by_table(declared.name, e)
  }

  @next_table_id += 1
}

// Adds a trigger that was there before the plan, if it could be created by a step.
pub fn Database.adopt_trigger(edit self, declared: TriggerDeclaration) {
  proved require @live.is_empty()
  claim identical(@live, old @live)
  claim if succeeds { adds_trigger(old @schema, declared, @schema) }

  name = declared.table_name
  edit target = @schema.get(name) else fail Refusal.no_table(name)
  target.alter(:create_trigger(declared.column, declared.source)) catch e {
    fail Refusal.by_table(name, e)
  }
}

// Takes a step, and then lets the live versions run any of their queries, any number of times.
pub fn Database.apply(edit self, action: Action, declared_versions: Versions) {
  claim succeeds == can_take(old self, action, declared_versions)
  claim if succeeds { leads_to(old self, action, declared_versions, self) }
  claim if fails { identical(self, old self) }
  claim if fails reason {
    reason.is_due_to_data() == can_take_but_for_data(old self, action, declared_versions)
  }

  // A version may be live from the step that brings it up until the step that takes it down.
  claim if succeeds { is_deployed(old @live, action, declared_versions, @live) }

  claim if succeeds and action is :deploy(_) | :replace(_, _) {
    is_exposed(old @schema, @live, @schema)
  }

  // A replace takes down one version, brings up the other, and touches no third.
  claim if succeeds and action is :replace(outgoing, incoming) {
    not @live.has(outgoing) and @live.has(incoming) and every name: Text {
      name == outgoing or name == incoming or identical(@live.get(name), (old @live).get(name))
    }
  }

  // Nothing but a backfill that gets to it makes a column complete. Retiring the writer doesn't,
  // and nor does creating a trigger.
  claim every table_name, before in old @schema {
    every name, _ in before.columns {
      if @schema.get(table_name) is some(after)
          and after.is_complete(name)
          and not before.is_complete(name) {
        action is :alter(altered, :backfill(column) | :backfill_from(column, _))
          and altered == table_name
          and (column == name or reaches(before, column, name))
      }
    }
  }

  // Nulls and staleness each follow a column through renames, until a backfill that can mend them.
  claim if succeeds {
    every table_name, before in old @schema {
      every name, _ in before.columns {
        if @schema.get(table_name_after(action, table_name)) is some(after) {
          remembers(before, after, name, alteration_of(action, table_name))
        }
      }
    }
  }

  // A column is made required only when it's complete, so that breaks no writer that worked.
  claim if succeeds and action is :alter(table_name, :make_required(column)) {
    (old @schema).get(table_name) is some(before) and before.is_complete(column)
  }

  claim if action is :alter(_, :make_required(_)) {
    every _, version in @live {
      every query in version.queries {
        if runs(query, old @schema) { runs(query, @schema) }
      }
    }
  }

  match action {
    :deploy(name) => {
      if @live.has(name) { fail Refusal.already_live(name) }
      @live[name] = declared_versions.get(name) else fail Refusal.no_version(name)
    }
    :retire(name) => if @live.swap_remove(name) is none { fail Refusal.not_live(name) }
    :replace(outgoing, incoming) => {
      if not @live.has(outgoing) { fail Refusal.not_live(outgoing) }
      if @live.has(incoming) { fail Refusal.already_live(incoming) }
      @live[incoming] = declared_versions.get(incoming) else fail Refusal.no_version(incoming)
      _ = @live.swap_remove(outgoing)
    }
    :create_table(declared) => {
      if @schema.has(declared.name) { fail Refusal.table_exists(declared.name) }
      @schema[declared.name] = Table.empty(@next_table_id, declared.columns) catch e {
        fail Refusal.by_table(declared.name, e)
      }

      @next_table_id += 1
    }
    :drop_table(name) => if @schema.swap_remove(name) is none { fail Refusal.no_table(name) }
    :rename_table(name, new_name) => {
      if @schema.has(new_name) { fail Refusal.table_exists(new_name) }
      renamed = @schema.swap_remove(name) else fail Refusal.no_table(name)
      @schema[new_name] = renamed
    }
    :alter(name, alteration) => {
      edit target = @schema.get(name) else fail Refusal.no_table(name)
      target.alter(alteration) catch e { fail Refusal.by_table(name, e) }
    }
  }

  // This is the first half of leads_to, and the live queries make the second.
  prove is_changed(old @schema, action, @schema, old @next_table_id)
  spec changed = @schema
  expose_to_writers(edit @schema, @live)
  proof requiring_breaks_nothing(old @schema, action, old @next_table_id, changed, @live, @schema)
}

// Every query of each of these versions is valid.
pub spec fn Database.serves(self, running: Versions) -> Bool {
  every _, version in running {
    every query in version.queries { is_valid(query, @schema) }
  }
}

// The faults name each query of these versions that isn't valid, and no other.
pub spec fn Database.is_described_by(self, faults: [QueryFault], running: Versions) -> Bool {
  (every name, version in running {
    every query in version.queries {
      is_valid(query, @schema) or any found in faults { is_about(found, name, query) }
    }
  }) and every found in faults { @is_at_fault(found, running) }
}

// The fault names a query of these versions that isn't valid.
pub spec fn Database.is_at_fault(self, found: QueryFault, running: Versions) -> Bool {
  any name, version in running {
    any query in version.queries {
      is_about(found, name, query) and not is_valid(query, @schema)
    }
  }
}

pub spec fn is_about(found: QueryFault, version: Text, query: Query) -> Bool {
  found.version == version and found.query == query.name and found.at == query.at
}

pub fn Database.faults_among(self, running: Versions) -> List<QueryFault> {
  claim result.is_empty() == @serves(running)
  claim @is_described_by(result, running)

  var found = List<QueryFault>()
  for name, version in running { found += faults_in(name, version.queries, @schema) }
  found
}

pub fn Database.first_fault_among(self, running: Versions) -> QueryFault? {
  claim (result is none) == @serves(running)
  claim if result is some(found) { @is_at_fault(found, running) }

  for name, version in running {
    for query in version.queries {
      if faults_of(query, @schema).first() is some(fault) {
        return QueryFault { version: name, query: query.name, at: query.at, fault }
      }
    }
  }

  none
}

fn faults_in(
  version: Text,
  queries: [Frozen<Query>],
  schema: Map<Text, Table>,
) -> List<QueryFault> {
  claim every query in queries {
    is_valid(query, schema) or any listed in result { is_about(listed, version, query) }
  }

  claim every listed in result {
    any query in queries {
      is_about(listed, version, query) and not is_valid(query, schema)
    }
  }

  var found = List<QueryFault>()
  for query in queries {
    found += faults_of(query, schema)
      .map(fault => QueryFault { version, query: query.name, at: query.at, fault })
  }

  found
}

// One pass is enough, since what a query spoils doesn't depend on what's spoiled already.
fn expose_to_writers(edit schema: Map<Text, Table>, live: Versions) {
  claim is_exposed(old schema, live, schema)
  claim accounts_for_writers(schema, live)

  for version_name, version in live {
    invariant only_spoils(old schema, schema)
    invariant every table_name, was in old schema {
      every name: Text {
        nulled = any key, done in live {
          not _rest.has(key) and any_stores_null(done.queries, old schema, table_name, name)
        }

        outdated = any key, done in live {
          not _rest.has(key) and any_leaves_stale(done.queries, old schema, table_name, name)
        }

        schema[table_name].nulls.has(name) == (was.nulls.has(name) or nulled)
          and schema[table_name].stale.has(name) == (was.stale.has(name) or outdated)
      }
    }

    proof marks_dont_matter(old schema, schema, version.queries)
    expose_to_all(edit schema, version_name, version.queries)
  }

  proof exposure_accounts(old schema, live, schema)
}

fn expose_to_all(edit schema: Map<Text, Table>, version: Str, queries: [Frozen<Query>]) {
  claim have_run(old schema, queries, schema)

  for at, query in queries {
    invariant have_run(old schema, queries[..at], schema)

    proof marks_dont_matter(old schema, schema, [query])
    expose_to(edit schema, version, query)
  }
}

// A query that the database always rejects writes nothing.
fn expose_to(edit schema: Map<Text, Table>, version: Str, query: Frozen<Query>) {
  claim have_run(old schema, [query], schema)
  claim if may_run(query, old schema) { accounts_for(schema[query.table_name], query) }

  is_writer = query.verb == :insert or not query.writes.is_empty()
  if is_writer and may_go_through(query, schema) {
    schema[query.table_name].expose_to(version, query)
  }
}

// Which columns the live queries spoil between steps. As in definitions.stet, none of this runs,
// and none of it calls the code that it judges.
import ./definitions { leaves_stale, may_run, only_spoils, tries_to_store_null }
import ./syntax { Query }
import ./tables { Table }
import ./versions { Versions }

// Some call of one of the queries goes through, and stores a null in this column.
pub spec fn any_stores_null(
  queries: [Frozen<Query>],
  schema: Map<Text, Table>,
  table_name: Text,
  name: Text,
) -> Bool {
  any query in queries {
    query.table_name == table_name
      and may_run(query, schema)
      and schema[table_name].columns.get(name) is some(column)
      and not column.is_required
      and tries_to_store_null(query, name, schema[table_name])
  }
}

// Some call of one of the queries goes through, and leaves this copy behind.
pub spec fn any_leaves_stale(
  queries: [Frozen<Query>],
  schema: Map<Text, Table>,
  table_name: Text,
  name: Text,
) -> Bool {
  any query in queries {
    query.table_name == table_name
      and may_run(query, schema)
      and schema[table_name].columns.get(name) is some(column)
      and leaves_stale(query, name, column, schema[table_name])
  }
}

// The queries have run. A column is marked exactly if it was before, or one of them spoils it.
pub spec fn have_run(
  before: Map<Text, Table>,
  queries: [Frozen<Query>],
  after: Map<Text, Table>,
) -> Bool {
  only_spoils(before, after) and every table_name, was in before {
    every name: Text {
      now = after[table_name]
      now.nulls.has(name)
          == (was.nulls.has(name) or any_stores_null(queries, before, table_name, name))
        and now.stale.has(name)
          == (was.stale.has(name) or any_leaves_stale(queries, before, table_name, name))
    }
  }
}

// The same goes for the queries of all the live versions.
pub spec fn is_exposed(before: Map<Text, Table>, live: Versions, after: Map<Text, Table>) -> Bool {
  only_spoils(before, after) and every table_name, was in before {
    every name: Text {
      nulled = any _, version in live { any_stores_null(version.queries, before, table_name, name) }
      outdated = any _, version in live {
        any_leaves_stale(version.queries, before, table_name, name)
      }

      after[table_name].nulls.has(name) == (was.nulls.has(name) or nulled)
        and after[table_name].stale.has(name) == (was.stale.has(name) or outdated)
    }
  }
}

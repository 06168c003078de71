// Lemmas for the claims in database.stet.
part of database

// What a query spoils depends on the columns alone.
proof fn marks_dont_matter(
  before: Map<Text, Table>,
  after: Map<Text, Table>,
  queries: [Frozen<Query>],
) {
  require only_spoils(before, after)
  claim every query in queries { may_run(query, before) == may_run(query, after) }
  claim every table_name: Text {
    every name: Text {
      any_stores_null(queries, before, table_name, name)
          == any_stores_null(queries, after, table_name, name)
        and any_leaves_stale(queries, before, table_name, name)
          == any_leaves_stale(queries, after, table_name, name)
    }
  }
}

// Running the live queries a second time would spoil nothing more.
proof fn exposure_accounts(before: Map<Text, Table>, live: Versions, after: Map<Text, Table>) {
  require is_exposed(before, live, after)
  claim accounts_for_writers(after, live)

  prove every _, version in live {
    every query in version.queries {
      if may_run(query, after) { accounts_for(after[query.table_name], query) }
    }
  } by {
    marks_dont_matter(before, after, version.queries)
  }
}

// Deploying versions one at a time spoils what deploying them together would.
pub proof fn exposures_add_up(
  first: Map<Text, Table>,
  some_live: Versions,
  between: Map<Text, Table>,
  all_live: Versions,
  last: Map<Text, Table>,
) {
  require is_exposed(first, some_live, between), is_exposed(between, all_live, last)
  require every name, _ in some_live { identical(all_live.get(name), some_live.get(name)) }
  claim is_exposed(first, all_live, last)

  prove every _, version in all_live {
    every table_name: Text {
      every name: Text {
        any_stores_null(version.queries, first, table_name, name)
            == any_stores_null(version.queries, between, table_name, name)
          and any_leaves_stale(version.queries, first, table_name, name)
            == any_leaves_stale(version.queries, between, table_name, name)
      }
    }
  } by {
    marks_dont_matter(first, between, version.queries)
  }
}

// A live query that ran kept the column filled, or it wouldn't have been complete.
proof fn requiring_breaks_nothing(
  before: Map<Text, Table>,
  action: Action,
  new_id: Int,
  changed: Map<Text, Table>,
  live: Versions,
  after: Map<Text, Table>,
) {
  require is_changed(before, action, changed, new_id), only_spoils(changed, after)
  require if action is :alter(table_name, :make_required(column)) {
    accounts_for_writers(before, live)
      and before.get(table_name) is some(was)
      and was.is_complete(column)
  }

  claim if action is :alter(_, :make_required(_)) {
    every _, version in live {
      every query in version.queries {
        if runs(query, before) { runs(query, after) }
      }
    }
  }

  if action is :alter(table_name, :make_required(column)) {
    prove every name: Text { before.has(name) == after.has(name) }
    prove every name, was in before { tables.differ_only_in_requirements(was, after[name]) }
    prove every name, was in before {
      every other, now in after[name].columns {
        if now.is_required {
          was.requires(other) or (name == table_name and other == column)
        }
      }
    }

    prove every _, version in live {
      every query in version.queries {
        if runs(query, before) { runs(query, after) }
      }
    } by {
      prove may_run(query, before)
      prove names_exist(query, after)
      prove every name, _ in after[query.table_name].columns {
        tries_to_store_null(query, name, before[query.table_name])
          == tries_to_store_null(query, name, after[query.table_name])
      } by {
        tables.requirements_dont_matter(
          query,
          name,
          before[query.table_name],
          after[query.table_name],
        )
      }
    }
  }
}

// A version that was live has spoiled all that it can, so it makes no difference if it stays.
pub proof fn outgoing_spoils_no_more(
  before: Map<Text, Table>,
  outgoing: Text,
  was_live: Versions,
  running: Versions,
  live: Versions,
  after: Map<Text, Table>,
) {
  require accounts_for_writers(before, was_live), is_exposed(before, live, after)
  require was_live.has(outgoing), not live.has(outgoing)
  require every name: Text {
    identical(running.get(name), if name == outgoing { was_live.get(name) } else { live.get(name) })
  }

  claim is_exposed(before, running, after)

  queries = was_live[outgoing].queries
  prove every table_name, was in before {
    every name: Text {
      (if any_stores_null(queries, before, table_name, name) { was.nulls.has(name) })
        and if any_leaves_stale(queries, before, table_name, name) { was.stale.has(name) }
    }
  }
}

// The same versions make the same marks, and a query's validity depends on nothing else.
pub proof fn exposures_agree(
  before: Map<Text, Table>,
  running: Versions,
  first: Map<Text, Table>,
  also_running: Versions,
  second: Map<Text, Table>,
) {
  require is_exposed(before, running, first), is_exposed(before, also_running, second)
  require every name: Text { identical(running.get(name), also_running.get(name)) }
  claim every query: Query { is_valid(query, first) == is_valid(query, second) }

  prove every name, _ in running {
    also_running.has(name) and identical(running[name], also_running[name])
  }

  prove every name, _ in also_running {
    running.has(name) and identical(running[name], also_running[name])
  }

  prove every table_name, _ in before {
    every name: Text {
      first[table_name].nulls.has(name) == second[table_name].nulls.has(name)
        and first[table_name].stale.has(name) == second[table_name].stale.has(name)
    }
  }

  prove only_spoils(first, second)
  prove only_spoils(second, first)
}

// Lemmas for the claims in database.stet.
part of database

// What a query spoils depends on the columns alone.
proof fn marks_dont_matter(before: Map<Text, Table>, after: Map<Text, Table>, queries: [Query]) {
  require only_spoils(before, after)
  claim every query in queries { may_run(query, before) == may_run(query, after) }
  claim every table_name: Text {
    every name: Text {
      writes_null(queries, before, table_name, name)
          == writes_null(queries, after, table_name, name)
        and outdates(queries, before, table_name, name)
          == outdates(queries, after, table_name, name)
    }
  }
}

// Running the live queries a second time would spoil nothing more.
proof fn exposure_accounts(before: Map<Text, Table>, live: Versions, after: Map<Text, Table>) {
  require is_exposed(before, live, after)
  claim accounts_for_writers(after, live)

  prove every _, version in live {
    every query in version.queries {
      if may_run(query, after) { accounts_for(after[query.table_name], query) }
    }
  } by {
    marks_dont_matter(before, after, version.queries)
    prove if may_run(query, before) {
      every name, column in before[query.table_name].columns {
        (column.is_required
            or not leaves_null(query, name, column)
            or writes_null(version.queries, before, query.table_name, name))
          and (not leaves_stale(query, name, column, before[query.table_name].columns)
            or outdates(version.queries, before, query.table_name, name))
      }
    }
  }
}

// Lemmas for the claims in database.stet.
part of database

// What a query spoils depends on the columns alone.
proof fn marks_dont_matter(
  before: Map<Text, Table>,
  after: Map<Text, Table>,
  queries: [Frozen<Query>],
) {
  require only_spoils(before, after)
  claim every query in queries { may_run(query, before) == may_run(query, after) }
  claim every table_name: Text {
    every name: Text {
      writes_null(queries, before, table_name, name)
          == writes_null(queries, after, table_name, name)
        and outdates(queries, before, table_name, name)
          == outdates(queries, after, table_name, name)
    }
  }
}

// Running the live queries a second time would spoil nothing more.
proof fn exposure_accounts(before: Map<Text, Table>, live: Versions, after: Map<Text, Table>) {
  require is_exposed(before, live, after)
  claim accounts_for_writers(after, live)

  prove every _, version in live {
    every query in version.queries {
      if may_run(query, after) { accounts_for(after[query.table_name], query) }
    }
  } by {
    marks_dont_matter(before, after, version.queries)
  }
}

// Deploying versions one at a time spoils what deploying them together would.
pub proof fn exposures_add_up(
  first: Map<Text, Table>,
  some_live: Versions,
  between: Map<Text, Table>,
  all_live: Versions,
  last: Map<Text, Table>,
) {
  require is_exposed(first, some_live, between), is_exposed(between, all_live, last)
  require every name, _ in some_live { identical(all_live.get(name), some_live.get(name)) }
  claim is_exposed(first, all_live, last)

  prove every _, version in all_live {
    every table_name: Text {
      every name: Text {
        writes_null(version.queries, first, table_name, name)
            == writes_null(version.queries, between, table_name, name)
          and outdates(version.queries, first, table_name, name)
            == outdates(version.queries, between, table_name, name)
      }
    }
  } by {
    marks_dont_matter(first, between, version.queries)
  }
}

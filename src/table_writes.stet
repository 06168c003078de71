// What a query does to a table's rows: which columns it may leave null, and which stale.
part of tables

// Records what a query of this table may do to its rows.
pub fn Table.expose_to(edit self, version: Str, query: Query) {
  claim identical(@columns, old @columns) and @id == old @id
  claim identical(@triggers, old @triggers) and @next_column_id == old @next_column_id
  claim accounts_for(self, query)

  // No copy counts as current if it may be null where another current copy has a value.
  claim every name, column in @columns {
    every other_name, _ in @columns {
      if are_copies(self, name, other_name)
          and not column.is_required
          and tries_to_store_null(query, name, self)
          and not tries_to_store_null(query, other_name, self) {
        @stale.has(name) or @stale.has(other_name)
      }
    }
  }

  // Nor does one count as current if the query writes its data, and that doesn't get to it.
  claim every name, column in @columns {
    if sets_a_copy(query, column, @columns) and not @stale.has(name) {
      sets(query, name) or any written, _ in query.writes { reaches(self, written, name) }
    }
  }

  // Nothing is forgotten, and nothing is spoiled without a reason.
  claim every name: Text {
    @nulls.has(name)
      == ((old @nulls).has(name)
        or (@columns.get(name) is some(column)
          and not column.is_required
          and tries_to_store_null(query, name, self)))
  }

  claim every name: Text {
    @stale.has(name)
      == ((old @stale).has(name)
        or (@columns.get(name) is some(column) and leaves_stale(query, name, column, self)))
  }

  proof disagreement_is_stale(query, self)
  footprint = @footprint(query)
  for name, column in @columns {
    // Only an insert can spoil data that it names no copy of.
    if query.verb != :insert and not footprint.written.has(column.origin) { continue }

    if not column.is_required and @may_leave_null(query, name) and not @nulls.has(name) {
      @nulls[name] = :writer(version, query.name)
    }

    if @may_leave_stale(query, name, column, footprint) and not @stale.has(name) {
      @stale[name] = :writer(version, query.name)
    }
  }
}

// What a query does to each group of copies, by their origin. It's worked out once for the query,
// so that the columns of a wide table don't each search the others for their copies.
type Footprint {
  written: Set<Int>,       // The query writes one of the copies.
  given_values: Set<Int>,  // It writes one without `?`.
  defaulted: Set<Int>,     // It's an insert, and the oldest copy has a default.
}

fn Table.footprint(self, query: Query) -> Footprint {
  claim is_footprint(result, query, @columns)

  var written = Set<Int>(), given_values = Set<Int>(), defaulted = Set<Int>()
  for name, write in query.writes {
    invariant every origin: Int {
      written.has(origin) == any done, column in @columns {
        column.origin == origin and sets(query, done) and not _rest.has(done)
      }
    }

    invariant every origin: Int {
      given_values.has(origin) == any done, column in @columns {
        column.origin == origin
          and sets(query, done)
          and not sets_as_nullable(query, done)
          and not _rest.has(done)
      }
    }

    column = @columns.get(name) else continue
    written.add(column.origin)
    if write == :not_null { given_values.add(column.origin) }
  }

  if query.verb == :insert {
    for _, column in @columns {
      invariant every origin: Int {
        defaulted.has(origin) == any done, other in @columns {
          other.origin == origin
            and other.has_default
            and is_oldest(other, @columns)
            and not _rest.has(done)
        }
      }

      if column.has_default and @is_oldest(column) { defaulted.add(column.origin) }
    }
  }

  Footprint { written, given_values, defaulted }
}

// This asks of one column what a Footprint's `written` says of them all. Only triggers need it, and
// they're also followed for faults.stet, which has no footprint. Making one for each query that's
// checked would slow the many tables that have no triggers.
fn Table.is_a_copy_written(self, query: Query, column: Column) -> Bool {
  claim result == sets_a_copy(query, column, @columns)

  @columns.any((name, other) => other.origin == column.origin and query.writes_to(name))
}

pub fn Table.may_leave_null(self, query: Query, name: Text) -> Bool {
  proved require @columns.has(name)
  claim result == tries_to_store_null(query, name, self)

  source = @supplier(query, name)
  query.may_write_null_to(source) or @gets_nothing(query, source)
}

pub fn Table.is_omitted(self, query: Query, name: Text) -> Bool {
  proved require @columns.has(name)
  claim result == omits(query, name, self)

  query.verb == :insert and @gets_nothing(query, @supplier(query, name))
}

// Says whether the query inserts a row that has no value for the column, before any trigger fires.
fn Table.gets_nothing(self, query: Query, name: Str) -> Bool {
  query.verb == :insert and not query.writes_to(name) and not @columns[name].has_default
}

fn Table.may_leave_stale(
  self,
  query: Query,
  name: Text,
  column: Column,
  footprint: Footprint,
) -> Bool {
  proved require @columns.get(name) == column, is_footprint(footprint, query, @columns)
  claim result == leaves_stale(query, name, column, self)

  proof oldest_exists(@columns, column)

  // The database rejects a call that would give a required column null.
  source = @supplier(query, name)
  if query.writes_to(source) {
    return not column.is_required
      and query.may_write_null_to(source)
      and footprint.given_values.has(column.origin)
  }

  if footprint.written.has(column.origin) { return true }

  // Where an insert names no copy, the right value is what the oldest one gets.
  query.verb == :insert and footprint.defaulted.has(column.origin) != @columns[source].has_default
}

// Returns the column whose value this one ends up with. That's itself, unless a trigger writes it.
// It's asked of each column for each query, so a table that has no triggers mustn't pay for a call.
inline fn Table.supplier(self, query: Query, name: Text) -> Str {
  claim result == supplier(query, name, @columns, @triggers)
  claim result == name or are_copies(self, name, result)

  proof supplier_is_a_copy(query, name, self)
  if @triggers.is_empty() or not @triggers.has(name) { return name }
  @trail(name).first_where(source => @fires(query, source)) else name
}

// Says whether the query itself sets off the triggers that have this column as their source.
fn Table.fires(self, query: Query, name: Str) -> Bool {
  claim result == fires(query, name, @columns)

  query.writes_to(name)
    or (query.verb == :insert
      and @columns.get(name) is some(column)
      and @is_oldest(column)
      and not @is_a_copy_written(query, column))
}

fn Table.is_oldest(self, column: Column) -> Bool {
  claim result == is_oldest(column, @columns)

  // Ids count up, so no copy is older than the original. That spares most columns the search.
  column.id == column.origin
    or @columns.all((_, other) => other.origin != column.origin or other.id >= column.id)
}

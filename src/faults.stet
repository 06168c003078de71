// Checks one query against the tables as they stand.
import ./definitions { is_valid, may_run, meets_requirements, reads_good_data, runs }
import ./marks { Cause }
import ./syntax { ColumnName, Query }
import ./tables { Table }

pub type Fault =
  | no_table(table_name: Text)
  | no_column(ColumnName)
  | leaves_required_null(ColumnName)
  | reads_nulls(ColumnName, Cause)
  | reads_stale(ColumnName, Cause)

pub fn faults_of(query: Query, schema: Map<Text, Table>) -> List<Fault> {
  claim result.is_empty() == is_valid(query, schema)

  rejections(query, schema) + wrong_answers(query, schema)
}

// Returns the reasons why the database may refuse to run the query.
fn rejections(query: Query, schema: Map<Text, Table>) -> List<Fault> {
  claim result.is_empty() == runs(query, schema)

  table_name = query.table_name
  target = schema.get(table_name) else return [:no_table(table_name)]
  unreadable = query.reads.filter(read => not has_column(schema, read.name))
  unwritable = query.writes.filter((column, _) => not target.columns.has(column))
  unreadable.map(read => Fault.no_column(read.name))
    + unwritable.map((column, _) => Fault.no_column(ColumnName { table_name, column }))
    + unmet_requirements(query, target)
}

// A query that may write null to a required column is rejected only on the calls that do.
pub fn may_go_through(query: Query, schema: Map<Text, Table>) -> Bool {
  claim result == may_run(query, schema)

  target = schema.get(query.table_name) else return false
  query.reads.all(read => has_column(schema, read.name))
    and query.writes.all((column, _) => target.columns.has(column))
    and target.columns.all(
      (name, column) => not (column.is_required and target.is_omitted(query, name))
    )
}

fn has_column(schema: Map<Text, Table>, name: ColumnName) -> Bool {
  schema.get(name.table_name) is some(source) and source.columns.has(name.column)
}

fn unmet_requirements(query: Query, target: Table) -> List<Fault> {
  claim result.is_empty() == meets_requirements(query, target)

  var faults = List<Fault>()
  for name, column in target.columns {
    if column.is_required and target.may_leave_null(query, name) {
      faults.push(:leaves_required_null(ColumnName { table_name: query.table_name, column: name }))
    }
  }

  faults
}

// Returns the reads that would go through, and give the application bad data.
fn wrong_answers(query: Query, schema: Map<Text, Table>) -> List<Fault> {
  claim result.is_empty() == reads_good_data(query, schema)

  var faults = List<Fault>()
  for read in query.reads {
    source = schema.get(read.name.table_name) else continue  // That's one of the rejections.
    if source.stale.get(read.name.column) is some(cause) {
      faults.push(:reads_stale(read.name, cause))
    } else if not read.accepts_null and source.nulls.get(read.name.column) is some(cause) {
      faults.push(:reads_nulls(read.name, cause))
    }
  }

  faults
}

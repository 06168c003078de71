import ./helpers { query_of, table_of }

fn faults_in(query: Str) -> List<Fault> {
  schema: Map<Text, tables.Table> = Map.of_pairs([
    ("users", table_of("id required default; name required; email; alias copy of name filled")),
    ("orders", table_of("total required")),
  ])
  faults_of(query_of(query), schema)
}

fn user(column: Str) -> ColumnName { ColumnName { table_name: "users", column } }

test "a query that fits the tables has no faults" {
  query = each(
    "select name, email?, orders.total from users where id",
    "insert into users (name)",
    "update users set email?, alias where id",
    "delete from orders",
  )
  expect faults_in(query).is_empty()
}

test "all that a query names has to exist" {
  expect faults_in("select from carts") == [:no_table("carts")]
  expect faults_in("select users.age from orders") == [:no_column(user("age"))]
  expect faults_in("update users set age where city")
    == [:no_column(user("city")), :no_column(user("age"))]
  expect faults_in("select carts.id from users")
    == [:no_column(ColumnName { table_name: "carts", column: "id" })]
}

test "a write can't leave a required column null, and a default doesn't replace a null that's given" {
  expect faults_in("insert into users (email)") == [:leaves_required_null(user("name"))]
  expect faults_in("insert into users (id?, name)") == [:leaves_required_null(user("id"))]
  expect faults_in("update users set name?") == [:leaves_required_null(user("name"))]
}

test "a read may accept nulls, but never a stale copy" {
  expect faults_in("select email from users") == [:reads_nulls(user("email"), :from_the_start)]
  expect faults_in("delete from users where alias?")
    == [:reads_stale(user("alias"), :from_the_start)]
}

# An application that moves from users.name to users.full_name over four versions.
table users {
  id required default
  name required
  email
}

version v1 {
  profile: select name, email? from users where id
  sign_up: insert into users (name, email?)
  rename: update users set name where id
  close: delete from users where id
}

# Writes both columns.
version v2 extends v1 {
  sign_up: insert into users (name, full_name, email?)
  rename: update users set name, full_name where id
}

# Reads the new column.
version v3 extends v2 {
  profile: select full_name, email? from users where id
}

# Stops writing the old one.
version v4 extends v3 {
  sign_up: insert into users (full_name, email?)
  rename: update users set full_name where id
}

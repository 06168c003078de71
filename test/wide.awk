# Usage: awk -v release=NAME -v steps=N -f wide.awk
# Prints a release with one table of 1,000 columns, in which each step adds another column.
BEGIN {
  if (release == "updates") print_updates()
  else if (release == "long_queries") print_long_queries()
  else if (release == "short_inserts") print_short_inserts()
  else if (release == "copies") print_copies()
  else if (release == "triggers") print_triggers()
  else exit 2

  print "plan from v1 {"
  for (s = 0; s < steps; s++) print "add column t.n" s
  print "}"
}

function print_updates(   q) {
  print_plain_table("", "")
  print "version v1 {"
  for (q = 0; q < 100; q++) print "q" q ": update t set c" q
  print "}"
}

# Each query names every column.
function print_long_queries(   all, c, q) {
  print_plain_table(" required", " required")
  for (c = 0; c < 1000; c++) all = all (c ? ", " : "") "c" c
  print "version v1 {"
  for (q = 0; q < 8; q++) {
    print "add" q ": insert into t (" all ")\nset" q ": update t set " all
    print "get" q ": select " all " from t"
  }

  print "}"
}

# Each insert leaves out all columns but one.
function print_short_inserts(   q) {
  print_plain_table("", " default")
  print "version v1 {"
  for (q = 0; q < 25; q++) print "q" q ": insert into t (c" q ")"
  print "}"
}

# The queries write both copies of a pair.
function print_copies(   q) {
  print_table_of_pairs()
  print "version v1 {"
  for (q = 0; q < 100; q++) print "set" q ": update t set c" q "?, d" q "?"
  for (q = 0; q < 10; q++) print "add" q ": insert into t (c" q ", d" q ")"
  print "get: select d0?, d499? from t\n}"
}

# The queries write one copy of a pair, and a trigger writes the other.
function print_triggers(   c, q) {
  print_table_of_pairs()
  for (c = 0; c < 500; c++) print "trigger t.d" c " from c" c
  print "version v1 {"
  for (q = 0; q < 100; q++) print "set" q ": update t set c" q
  print "add: insert into t (c0)\nget: select d0?, d499? from t\n}"
}

function print_plain_table(even_attributes, odd_attributes,   c) {
  print "table t {"
  for (c = 0; c < 1000; c++) print "c" c (c % 2 ? odd_attributes : even_attributes)
  print "}"
}

function print_table_of_pairs(   c) {
  print "table t {"
  for (c = 0; c < 500; c++) print "c" c "\nd" c " copy of c" c " synced"
  print "}"
}

// Puts the checker's findings into words.
import ./database
import ./faults { Fault }
import ./marks { Cause }
import ./rollback { Obstacle, UndoMistake }
import ./syntax { Action }
import ./tables { Table }

pub fn query_fault(found: database.QueryFault) -> Text {
  "{found.version}/{found.query} {fault(found.fault)}"
}

fn fault(found: Fault) -> Text {
  match found {
    :no_table(name) => "uses the table {name}, which doesn't exist"
    :no_column(name) => "uses {name}, which doesn't exist"
    :leaves_required_null(name) => "may leave {name} null, but it's required"
    :reads_nulls(name, cause) => "needs a value in {name}, which {has_nulls(cause)}"
    :reads_stale(name, cause) => "reads {name}, which {is_stale(cause)}"
  }
}

pub fn obstacle(found: Obstacle) -> Text {
  match found {
    :irreversible(step) => "step {step} drops data, and has no undo block"
    :refused(move, reason) => "undoing step {move.undoes}, {refused(move.action, reason)}"
    :breaks(some(move), broken) =>
      "undoing step {move.undoes} by '{move.action}', {query_fault(broken)}"
    :breaks(none, broken) => "there's nothing to undo, and {query_fault(broken)}"
    :other_versions => "it doesn't end with just the starting versions live"
    :data_lost(name) => "it doesn't bring back the data of {name}"
  }
}

pub fn undo_mistake(found: UndoMistake) -> Text {
  "in its undo block, {refused(found.action, found.reason)}"
}

pub const shutdown = "no version is live from here to the end of the plan"

pub fn refused(action: Action, reason: database.Refusal) -> Text {
  "can't {action}: {refusal(reason)}"
}

pub fn refusal(reason: database.Refusal) -> Text {
  match reason {
    :no_version(name) => "there's no version {name}"
    :already_live(name) => "{name} is live already"
    :not_live(name) => "{name} isn't live"
    :no_table(name) => "there's no table {name}"
    :table_exists(name) => "the table {name} exists already"
    :by_table(name, detail) => table_refusal(name, detail)
  }
}

fn table_refusal(name: Str, reason: tables.Refusal) -> Text {
  match reason {
    :no_column(column) => "there's no column {name}.{column}"
    :name_taken(column) => "{name}.{column} exists already"
    :already_so => "the column is like that already"
    :required_too_soon(column) => "{name}.{column} can't be required before it's backfilled"
    :has_nulls(column, cause) => "{name}.{column} {has_nulls(cause)}"
    :is_stale(column, cause) => "{name}.{column} {is_stale(cause)}"
    :not_a_copy(column, source) => "{name}.{column} isn't declared as a copy of {source}"
    :needs_source(column) => "{name}.{column} is a stale copy, so say what to backfill it from"
    :no_current_copy(column) => "{name}.{column} has data that its copies lack"
    :has_trigger(column) => "{name}.{column} has a trigger already"
    :no_trigger => "there's no such trigger"
    :used_by_trigger(column) => "{name}.{column} is used by a trigger"
  }
}

pub const complete = "is complete"

// A stale column is no use to any reader, so its nulls aren't mentioned as well.
pub fn completeness(owner: Table, column: Str) -> Text {
  if owner.stale.get(column) is some(cause) { return is_stale(cause) }
  if owner.nulls.get(column) is some(cause) { has_nulls(cause) } else { complete }
}

fn has_nulls(cause: Cause) -> Text { "may have nulls ({explanation(cause, "filled")})" }

fn is_stale(cause: Cause) -> Text { "may be stale ({explanation(cause, "synced")})" }

fn explanation(cause: Cause, attribute: Str) -> Text {
  match cause {
    :from_the_start => "not declared {attribute}"
    :never_backfilled => "not backfilled yet"
    :writer(version, query) => "{version}/{query} doesn't keep it {attribute}"
    :nulls_in_source(source) => "copied from {source}, which had nulls"
    :filled_alone(other) => "{other} was backfilled without it"
  }
}

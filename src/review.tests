// Compares the checker with the model, on random releases.
import ./helpers { release_of }
import ./model { Outcome }
import ./model_text { action_title }
import ./samples { Dice }

// What the checker and the model have to agree on after a step.
data Findings {
  is_refused: Bool,
  undo_mistake: Text?,
  bad_queries: Set<Text>,
  nulls: Set<Text>,
  stale: Set<Text>,
  permits_rollback: Bool,
}

fn Review.findings(self, number: Int) -> Findings {
  stage = @stages[number]
  var nulls = Set<Text>(), stale = Set<Text>()
  for table_name, owner in stage.state.schema {
    nulls.extend(owner.nulls.map((name, _) => "{table_name}.{name}"))
    stale.extend(owner.stale.map((name, _) => "{table_name}.{name}"))
  }

  Findings {
    is_refused: stage.refusal is not none,
    undo_mistake: @undo_mistakes.get(number).map(found => "{found.action}"),
    bad_queries: Set.of(stage.faults().map(found => "{found.version}/{found.query}")),
    nulls,
    stale,
    permits_rollback: not @obstacles.has(number),
  }
}

fn findings_of(outcome: Outcome) -> Findings {
  columns = outcome.world.column_states()
  Findings {
    is_refused: outcome.is_refused,
    undo_mistake: outcome.undo_mistake.map(action => action_title(action)),
    bad_queries: Set.of(outcome.faults().map(fault => "{fault.cut(' ').0}")),
    nulls: Set.of(columns.filter(column => column.has_null).map(column => column.name)),
    stale: Set.of(columns.filter(column => column.is_stale).map(column => column.name)),
    permits_rollback: outcome.permits_rollback,
  }
}

fn compare_with_model(take dice: Dice) {
  for _ in 0..500 {
    sample = dice.release()
    reviewed = Review.of(release_of(sample.text))

    // The text is on both sides so that a failure shows it.
    for number, outcome in sample.outcomes {
      expect (number, reviewed.findings(number), sample.text)
        == (number, findings_of(outcome), sample.text)
      expect reviewed.stages[number].first_fault == reviewed.stages[number].faults().first()
    }
  }
}

test "the checker agrees with a database that runs the queries" {
  compare_with_model(Dice(each(0..40), has_triggers: each(false, true)))
}

test "the checker agrees with the model on plans that replace versions" {
  compare_with_model(Dice(each(40..50), has_triggers: each(false, true), has_replaces: true))
}

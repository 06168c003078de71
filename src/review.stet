// The verdict on a whole plan.
import ./release { Release }
import ./reversals { only_data_stops }
import ./rollback { Obstacle, Rollback, UndoMistake, undo_mistake }
import ./stages { Stage, is_walk, walk }

pub data Review {
  stages: List<Stage>,  // Stage 0 is the start, and stage n follows step n.
  obstacles: List<Obstacle?>,  // For each step, what stands in the way of rolling back after it.
  undo_mistakes: Map<Int, UndoMistake>,  // By the number of the step.
}

pub fn Review.of(planned: Release) -> Review {
  claim is_walk(
    result.stages,
    planned.start,
    planned.steps.map(step => step.action),
    planned.versions,
  )
  claim result.obstacles.size == planned.steps.size
  claim every index, obstacle in result.obstacles {
    obstacle == Rollback.of(planned, result.stages[..index + 2]).obstacle
  }

  claim every number, _ in result.undo_mistakes { 1 <= number <= planned.steps.size }
  claim every index, step in planned.steps {
    result.undo_mistakes.get(index + 1)
      == undo_mistake(step, result.stages[index + 1], planned.versions)
  }

  // In a safe plan, every undo block can be run right after its step, unless the data stops it.
  claim if result.is_safe() {
    every index, step in planned.steps {
      if step.undo is some(block) {
        way = walk(result.stages[index + 1].state, block, planned.versions)
        only_data_stops(block, way, planned.versions)
      }
    }
  }

  // A safe plan doesn't leave the site down.
  claim if result.is_safe() { not result.stages[planned.steps.size].state.live.is_empty() }

  reached = walk(planned.start, planned.steps.map(step => step.action), planned.versions)
  var obstacles = List<Obstacle?>(), undo_mistakes = Map<Int, UndoMistake>()
  for number in 1..reached.size {
    obstacles.push(Rollback.of(planned, reached[..number + 1]).obstacle)
    if undo_mistake(planned.steps[number - 1], reached[number], planned.versions) is some(found) {
      undo_mistakes[number] = found
    }
  }

  Review { stages: reached, obstacles, undo_mistakes }
}

pub fn Review.is_safe(self) -> Bool {
  claim result
    == (@undo_mistakes.is_empty()
      and (if @stages.last() is some(end) { not end.state.live.is_empty() })
      and every stage in @stages { stage.refusal is none and stage.is_healthy() })

  @undo_mistakes.is_empty() and @shutdown_step() is none and @stages.all(stage => stage.is_safe())
}

// Returns the step from which no version is live to the end of the plan, if there is one.
pub fn Review.shutdown_step(self) -> Int? {
  claim (result is not none) == (@stages.last() is some(end) and end.state.live.is_empty())
  claim if result is some(number) {
    0 <= number < @stages.size
      and (number == 0 or not @stages[number - 1].state.live.is_empty())
      and every later in number..@stages.size { @stages[later].state.live.is_empty() }
  }

  last_live = @stages.find_last_where(stage => not stage.state.live.is_empty()) else -1
  if last_live + 1 < @stages.size { last_live + 1 } else { none }
}

// Returns 0 if not even the first step permits rollback. An undo block can reopen the way back at a
// later step, but naming that one would suggest that all the steps before it permit it too.
pub fn Review.last_rollback_step(self) -> Int {
  claim 0 <= result <= @obstacles.size
  claim every index in 0..result { @obstacles[index] is none }
  claim result == @obstacles.size or @obstacles[result] is not none

  @obstacles.find_where(obstacle => obstacle is not none) else @obstacles.size
}

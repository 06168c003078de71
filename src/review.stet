// The verdict on a whole plan.
import ./database { Refusal }
import ./release { Release }
import ./reversals { only_data_stops }
import ./rollback { Obstacle, Rollback, UndoMistake, undo_mistake }
import ./stages { Stage, is_walk, walk }

// Everything here goes by the number of the step, and the start counts as step 0.
pub type Review {
  pub readonly stages: List<Stage>,
  pub readonly obstacles: Map<Int, Obstacle>,  // What stands in the way of rolling back after it.
  pub readonly undo_mistakes: Map<Int, UndoMistake>,
}
  claim not @stages.is_empty()
  claim every number, _ in @obstacles { 1 <= number < @stages.size }
  claim every number, _ in @undo_mistakes { 1 <= number < @stages.size }

pub fn Review.of(planned: Release) -> Review {
  claim is_walk(
    result.stages,
    planned.start,
    planned.steps.map(step => step.action),
    planned.versions,
  )
  claim every number in 1..result.stages.size {
    result.obstacles.get(number) == Rollback.of(planned, result.stages[..number + 1]).obstacle
  }

  claim every number in 1..result.stages.size {
    result.undo_mistakes.get(number)
      == undo_mistake(planned.steps[number - 1], result.stages[number], planned.versions)
  }

  // In a safe plan, every undo block can be run right after its step, unless the data stops it.
  claim if result.is_safe() {
    every index, step in planned.steps {
      if step.undo is some(block) {
        way = walk(result.stages[index + 1].state, block, planned.versions)
        only_data_stops(block, way, planned.versions)
      }
    }
  }

  // A safe plan doesn't leave the site down.
  claim if result.is_safe() { not result.stages[planned.steps.size].state.live.is_empty() }

  reached = walk(planned.start, planned.steps.map(step => step.action), planned.versions)
  var obstacles = Map<Int, Obstacle>(), undo_mistakes = Map<Int, UndoMistake>()
  for number in 1..reached.size {
    invariant every done, _ in obstacles { 1 <= done < number }
    invariant every done in 1..number {
      obstacles.get(done) == Rollback.of(planned, reached[..done + 1]).obstacle
    }

    invariant every done, _ in undo_mistakes { 1 <= done < number }
    invariant every done in 1..number {
      undo_mistakes.get(done)
        == undo_mistake(planned.steps[done - 1], reached[done], planned.versions)
    }

    if Rollback.of(planned, reached[..number + 1]).obstacle is some(found) {
      obstacles[number] = found
    }

    if undo_mistake(planned.steps[number - 1], reached[number], planned.versions) is some(found) {
      undo_mistakes[number] = found
    }
  }

  Review { stages: reached, obstacles, undo_mistakes }
}

// What can make a step unsafe. The verdict, the marks on the rows and the list of problems all come
// from these.
pub type Hazard =
  | refused(Refusal)
  | undo_mistake(UndoMistake)
  | shutdown        // No version is live from here to the end of the plan.
  | broken_queries  // There may be thousands, so Stage.faults lists them only when asked.

// Returns them in the order in which they're reported.
pub fn Review.hazards_at(self, number: Int) -> List<Hazard> {
  require 0 <= number < @stages.size
  claim result.is_empty()
    == (@stages[number].refusal is none
      and not @undo_mistakes.has(number)
      and @shutdown_step() != number
      and @stages[number].is_healthy())

  stage = @stages[number]
  var found = List<Hazard>()
  if stage.refusal is some(reason) { found.push(:refused(reason)) }
  if @undo_mistakes.get(number) is some(mistake) { found.push(:undo_mistake(mistake)) }
  if @shutdown_step() == number { found.push(:shutdown) }
  if stage.first_fault is not none { found.push(:broken_queries) }
  found
}

pub fn Review.is_safe(self) -> Bool {
  claim result
    == (@undo_mistakes.is_empty()
      and (if @stages.last() is some(end) { not end.state.live.is_empty() })
      and every stage in @stages { stage.refusal is none and stage.is_healthy() })

  for number in 0..@stages.size {
    if not @hazards_at(number).is_empty() { return false }
  }

  true
}

// Returns the step from which no version is live to the end of the plan, if there is one.
fn Review.shutdown_step(self) -> Int? {
  claim (result is not none) == (@stages.last() is some(end) and end.state.live.is_empty())
  claim if result is some(number) {
    0 <= number < @stages.size
      and (number == 0 or not @stages[number - 1].state.live.is_empty())
      and every later in number..@stages.size { @stages[later].state.live.is_empty() }
  }

  last_live = @stages.find_last_where(stage => not stage.state.live.is_empty()) else -1
  if last_live + 1 < @stages.size { last_live + 1 } else { none }
}

// Returns 0 if not even the first step permits rollback. An undo block can reopen the way back at a
// later step, but naming that one would suggest that all the steps before it permit it too.
pub fn Review.last_rollback_step(self) -> Int {
  claim 0 <= result < @stages.size
  claim every number in 1..=result { not @obstacles.has(number) }
  claim result == @stages.size - 1 or @obstacles.has(result + 1)

  for number in 1..@stages.size {
    if @obstacles.has(number) { return number - 1 }
  }

  @stages.size - 1
}

// The verdict on a whole plan.
import ./release { Release }
import ./stages { Stage, is_walk, walk }

// Stage 0 is the start, and stage n follows step n.
pub data Review { stages: List<Stage> }

pub fn Review.of(planned: Release) -> Review {
  claim is_walk(
    result.stages,
    planned.start,
    planned.steps.map(step => step.action),
    planned.versions,
  )

  Review { stages: walk(planned.start, planned.steps.map(step => step.action), planned.versions) }
}

pub fn Review.is_safe(self) -> Bool {
  claim result == every stage in @stages { stage.refusal is none and stage.state.is_healthy() }

  @stages.all(stage => stage.is_safe())
}

// Ends a cutover whose call was aborted by an error or a panic in the controller's code.

import ./progress { Stage }
import ./requests { Plan, move_traffic_back, release }

// An abort skips `must finish`, but it does run cleanups. There's one for all stages, and not one
// for each thing to undo, because the new path has to stay if moving the traffic back aborts too.
pub unique type Fallback { plan: Plan, stage: Stage } cleanup end_after_abort(plan, stage)

pub fn Fallback.new(take plan: Plan) -> Fallback { Fallback { plan, stage: :reserving } }

pub fn Fallback.advance(edit self, stage: Stage) {
  replace(edit self, Fallback { plan: @plan, stage }).dismiss()
}

pub fn Fallback.dismiss(take self) { @cancel_cleanup() }

// This doesn't know how far the stage had got, so it may repeat a request or release a hop that
// was never asked. Neither changes anything.
fn end_after_abort(plan: Plan, stage: Stage) {
  match stage {
    :reserving => release(plan.flow, plan.new_path, keeping: plan.old_path)
    :shifting => {
      move_traffic_back(plan)
      release(plan.flow, plan.new_path, keeping: plan.old_path)
    }
    :committing => release(plan.flow, plan.old_path, keeping: plan.new_path)
  }
}

// Ends a cutover whose call was aborted by an error or a panic in the controller's code.

import ./progress { Stage }
import ./requests { Plan, move_traffic_back, release }
import ./signalling { Signalling }

// An abort skips `must finish`, but it does run cleanups. There's one for all stages, and not one
// for each thing to undo, because the new path has to stay if moving the traffic back aborts too.
pub unique type Fallback { plan: Plan, stage: Stage } cleanup end_after_abort(plan, stage)

pub fn Fallback.new(take plan: Plan) -> Fallback { Fallback { plan, stage: :reserving } }

pub fn Fallback.advance(edit self, stage: Stage) {
  replace(edit self, Fallback { plan: @plan, stage }).dismiss()
}

pub fn Fallback.dismiss(take self) { @cancel_cleanup() }

// This doesn't know how far the stage had got, so it may repeat a request or release a hop that
// was never asked. Neither changes anything.
fn end_after_abort(plan: Plan, stage: Stage) {
  spec kept = if stage is :committing { plan.new_path } else { plan.old_path }
  spec abandoned = if stage is :committing { plan.old_path } else { plan.new_path }

  claim never uses Signalling.reserve

  // It only moves traffic back, only if some may have moved, and before it releases anything.
  claim before Signalling.shift(flow, split) {
    stage is :shifting
      and flow == plan.flow
      and split.old_path == plan.old_path
      and split.new_path == plan.new_path
      and split.old_percent == 100
      and split.new_percent == 0
      and not Signalling.release called
  }

  // It never releases a link of the path that stays, wherever on that path a shared link is.
  claim before Signalling.release(flow, link) {
    flow == plan.flow and abandoned.has(link) and not kept.has(link)
  }

  // If traffic may have moved, nothing is released until the controller says that it's back.
  claim before Signalling.release(_, _) {
    stage is not :shifting or last Signalling.shift(_, _) returned :applied
  }

  // It ends with the traffic back, and with nothing left on the other path.
  claim if stage is :shifting { last Signalling.shift(_, _) returned :applied }
  claim every link in abandoned { kept.has(link) or Signalling.release(link: link) called }

  match stage {
    :reserving => release(plan.flow, plan.new_path, keeping: plan.old_path)
    :shifting => {
      move_traffic_back(plan)
      release(plan.flow, plan.new_path, keeping: plan.old_path)
    }
    :committing => release(plan.flow, plan.old_path, keeping: plan.new_path)
  }
}

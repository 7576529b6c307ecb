// Ends a cutover whose call was aborted by an error or a panic in the controller's code.

import ./paths { has_no_repeats }
import ./progress {
  Outcome, Stage, all_confirmed, is_all_on_new_path, is_all_on_old_path, make_before_break,
}
import ./requests { Plan, move_traffic_back, release }
import ./signalling { Signalling }

// Carries out a plan, with a fallback that's ready for an abort at any request.
pub fn run_with_fallback(plan: Plan) -> Outcome {
  proved require has_no_repeats(plan.new_path) and plan.steps.last() == 100

  // The fallback has the cutover's plan, and stays for as long as the cutover lasts.
  claim before Fallback.new(given) { given == plan }
  claim before make_before_break(given, _) { given == plan and Fallback.new returned _ }
  claim before Fallback.dismiss(_) { make_before_break returned _ }

  // It enters a stage once the one before is complete, and before any request of the new one.
  claim before Fallback.advance(_, stage) {
    match stage {
      :reserving => false
      :shifting => all_confirmed(plan.new_path) and Signalling.shift never called
      :committing => is_all_on_new_path()
      :rolling_back => is_all_on_old_path()
    }
  }

  // No stage is skipped, and traffic stays where it is once a path is to be released.
  claim if succeeds {
    Signalling.shift never called or Fallback.advance(stage: :shifting) called
  }

  claim if succeeds {
    (result is :committed) == (Fallback.advance(stage: :committing) called)
  }

  claim if succeeds {
    after Fallback.advance(_, stage) returned _ {
      stage is :shifting or Signalling.shift never called
    }
  }

  // It's out of the shifting stage for good before the first release, so an abort can't lead to a
  // shift that names a path that's being torn down.
  claim before Fallback.advance(_, _) { Signalling.release never called }
  claim if succeeds {
    not (last Fallback.advance(_, stage) returned _ and stage is :shifting)
  }

  var fallback = Fallback.new(plan)
  outcome = make_before_break(plan, stage => fallback.advance(stage))
  fallback.dismiss()
  outcome
}

// An abort skips `must finish`, but it does run cleanups. There's one for all stages, and not one
// for each thing to undo, because the new path has to stay if moving the traffic back aborts too.
unique type Fallback { plan: Plan, stage: Stage } cleanup end_after_abort(plan, stage)

fn Fallback.new(take plan: Plan) -> Fallback {
  claim result.plan == plan and result.stage is :reserving

  Fallback { plan, stage: :reserving }
}

fn Fallback.advance(edit self, stage: Stage) {
  claim @plan == old @plan and @stage == stage

  replace(edit self, Fallback { plan: @plan, stage }).cancel_cleanup()
}

fn Fallback.dismiss(take self) { @cancel_cleanup() }

// This doesn't know how far the stage had got, so it may repeat a request or release a hop that
// was never asked. Neither changes anything.
fn end_after_abort(plan: Plan, stage: Stage) {
  spec kept = if stage is :committing { plan.new_path } else { plan.old_path }
  spec abandoned = if stage is :committing { plan.old_path } else { plan.new_path }

  claim never uses Signalling.reserve

  // It only moves traffic back, only if some may have moved, and before it releases anything.
  claim before Signalling.shift(flow, split) {
    stage is :shifting
      and flow == plan.flow
      and split.old_path == plan.old_path
      and split.new_path == plan.new_path
      and split.old_percent == 100
      and split.new_percent == 0
      and not Signalling.release called
  }

  // It never releases a link of the path that stays, wherever on that path a shared link is.
  claim before Signalling.release(flow, link) {
    flow == plan.flow and abandoned.has(link) and not kept.has(link)
  }

  // If traffic may have moved, nothing is released until the controller says that it's back.
  claim before Signalling.release(_, _) {
    stage is not :shifting or last Signalling.shift(_, _) returned :applied
  }

  // It ends with the traffic back, and with nothing left on the other path.
  claim if stage is :shifting { last Signalling.shift(_, _) returned :applied }
  claim every link in abandoned { kept.has(link) or Signalling.release(link: link) called }

  match stage {
    :reserving | :rolling_back => release(plan.flow, plan.new_path, keeping: plan.old_path)
    :shifting => {
      move_traffic_back(plan)
      release(plan.flow, plan.new_path, keeping: plan.old_path)
    }
    :committing => release(plan.flow, plan.old_path, keeping: plan.new_path)
  }
}

// Runs a cutover, or finishes one, with a fallback that's ready for an abort at any request.

import ./cleanups { has_not_fallen_back }
import ./fallback { Fallback, is_same_cutover }
import ./history {
  all_confirmed, has_left_intact, is_all_on_new_path, is_all_on_old_path, is_moved_back,
}
import ./outcome { Outcome }
import ./paths { has_no_repeats }
import ./plan { Plan }
import ./progress { finish, make_before_break }
import ./requests { is_canceled }
import ./signalling { Notice, Signalling }

// Carries out a plan. Returns none if a cancel leaves it unfinished.
pub fn run_with_fallback(plan: Plan) -> Outcome? {
  proved require has_no_repeats(plan.new_path) and plan.steps.last() == 100
  proved require not plan.new_path.is_empty()

  // The fallback has the cutover's plan, and stays for as long as the cutover lasts.
  claim before Fallback.start_cutover(given) { given == plan }
  claim before Fallback.armed_for(given, _) { given == plan }
  claim before make_before_break(given, _) { given == plan and Fallback.start_cutover returned _ }
  claim before Fallback.dismiss(_, _) { make_before_break returned _ }

  // It prepares for each hop just before that's asked, and has no other cleanups until the first
  // was.
  claim before Signalling.reserve(_, link, _) {
    last Fallback.prepare_for_hop(_, prepared) returned _ and prepared == link
  }

  claim before Fallback.prepare_for_hop(_, link) {
    plan.new_path.get(Signalling.reserve.calls.size) == link
      and Fallback.prepare_for_stage never called
  }

  claim before Fallback.armed_for(_, _) { Signalling.reserve called }

  // It enters a stage once the one before is complete, and before any request of the new one.
  claim before Fallback.prepare_for_stage(_, stage) {
    match stage {
      :reserving => false
      :shifting => all_confirmed(plan.new_path) and Signalling.shift never called
      :committing => is_all_on_new_path()
      :rolling_back => is_all_on_old_path()
    }
  }

  // No stage is skipped, and traffic stays where it is once a path is to be released.
  claim if succeeds {
    Signalling.shift never called or Fallback.prepare_for_stage(stage: :shifting) called
  }

  claim if succeeds {
    (result is some(:committed)) == (Fallback.prepare_for_stage(stage: :committing) called)
  }

  claim if succeeds {
    after Fallback.prepare_for_stage(_, stage) returned _ {
      stage is :shifting or Signalling.shift never called
    }
  }

  // It's out of the shifting stage for good before the first release or trim, so a cutover is never
  // called unfinished once a path is being torn down.
  claim before Fallback.prepare_for_stage(_, _) {
    Signalling.release never called and Signalling.trim never called
  }

  claim if succeeds {
    (result is none)
      == (last Fallback.prepare_for_stage(_, stage) returned _ and stage is :shifting)
  }

  // Without an abort, the fallback adds no release or trim to the cutover's own.
  claim if succeeds { has_not_fallen_back() }
  claim if result is some(:committed) {
    has_left_intact(plan.flow, plan.new_path, plan.new_bandwidth)
  }

  claim if result is some(:rolled_back(_)) {
    has_left_intact(plan.flow, plan.old_path, plan.old_bandwidth)
  }

  // If the call was canceled once it had made a request, its notice says how it ended.
  claim if succeeds {
    Signalling.reserve never called
      or has_given_notice_if_canceled(plan, result is some(:committed), result is none)
  }

  claim if succeeds { Signalling.notify never called or is_canceled returned true }

  var fallback = Fallback.start_cutover(plan)
  outcome = make_before_break(plan, next => fallback.prepare_for(next))
  prove fallback.plan == plan
  prove Signalling.notify never called
  prove Signalling.reserve never called
    or (fallback.pending is some(pending)
      and is_notice_of(plan, outcome is some(:committed), outcome is none, pending.notice))

  fallback.dismiss(was_canceled: outcome is none or is_canceled())
  outcome
}

// Rolls back an unfinished cutover. Returns false if a cancel leaves it unfinished again.
pub fn finish_with_fallback(plan: Plan) -> Bool {
  proved require not plan.new_path.is_empty()

  // The fallback has the cutover's plan, starts in the shifting stage, and stays until the end.
  claim before Fallback.armed_for(given, _) { given == plan }
  claim before finish(given, _) {
    given == plan and last Fallback.armed_for(_, stage) returned _ and stage is :shifting
  }

  claim before Fallback.dismiss(_, _) { finish returned _ }

  // It leaves that stage once the traffic is back, and before the first release or trim.
  claim before Fallback.prepare_for_stage(_, stage) {
    stage is :rolling_back
      and is_moved_back()
      and Signalling.release never called
      and Signalling.trim never called
  }

  claim if succeeds { result == (Fallback.prepare_for_stage called) }
  claim if succeeds { has_not_fallen_back() }
  claim if succeeds { has_given_notice_if_canceled(plan, false, not result) }

  var fallback = Fallback.start_finishing(plan)
  is_finished = finish(plan, next => fallback.prepare_for(next))
  fallback.dismiss(was_canceled: not is_finished or is_canceled())
  is_finished
}

spec fn has_given_notice_if_canceled(plan: Plan, is_committed: Bool, is_unfinished: Bool) -> Bool {
  Signalling.notify.calls.size <= 1
    and (Signalling.notify called) == (is_unfinished or last is_canceled returned true)
    and (after Signalling.notify(_) returned _ {
      Signalling.reserve never called
        and Signalling.shift never called
        and Signalling.release never called
        and Signalling.trim never called
    })
    and (every Signalling.notify(notice) returned _ {
      is_notice_of(plan, is_committed, is_unfinished, notice)
    })
}

spec fn is_notice_of(plan: Plan, is_committed: Bool, is_unfinished: Bool, notice: Notice) -> Bool {
  match notice {
    :committed(flow, bandwidth, path) =>
      is_committed and (flow, bandwidth, path) == (plan.flow, plan.new_bandwidth, plan.new_path)
    :rolled_back(flow, bandwidth, path) => not is_committed
      and not is_unfinished
      and (flow, bandwidth, path) == (plan.flow, plan.old_bandwidth, plan.old_path)
    :unfinished(cutover) => is_unfinished and is_same_cutover(cutover, plan)
  }
}

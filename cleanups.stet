// The requests that an aborted call still makes. Each is the cleanup of a value that was made
// beforehand, and that's canceled if it turns out not to be needed.

import ./paths { Bandwidth, LinkId }
import ./plan { Plan, Stage }
import ./requests { release, trim }
import ./signalling { FlowId, Notice, Signalling }

pub unique type PendingNotice { pub readonly notice: Notice } cleanup notify(notice)

pub fn PendingNotice.new(take notice: Notice) -> PendingNotice { PendingNotice { notice } }
pub fn PendingNotice.cancel(take self) { @cancel_cleanup() }

pub fn notify(notice: Notice) {
  claim never uses Signalling except [Signalling.notify]
  claim Signalling.notify.calls.map(call => call.args.notice) == [notice]

  Signalling.notify(notice)
}

// Each link has its own, so a router that's down doesn't strand the rest of a path.
pub unique type Release { pub readonly flow: FlowId, pub readonly link: LinkId }
  cleanup release_after_abort(flow, link)

pub fn Release.new(flow: FlowId, link: LinkId) -> Release { Release { flow, link } }
pub fn Release.cancel(take self) { @cancel_cleanup() }

fn release_after_abort(flow: FlowId, link: LinkId) {
  claim never uses Signalling except [Signalling.release]
  claim before Signalling.release(whose, released) { whose == flow and released == link }
  claim Signalling.release called

  Signalling.release(flow, link)
}

pub unique type Trim {
  pub readonly flow: FlowId,
  pub readonly link: LinkId,
  pub readonly bandwidth: Bandwidth,
} cleanup trim_after_abort(flow, link, bandwidth)

pub fn Trim.new(flow: FlowId, link: LinkId, bandwidth: Bandwidth) -> Trim {
  Trim { flow, link, bandwidth }
}

pub fn Trim.cancel(take self) { @cancel_cleanup() }

fn trim_after_abort(flow: FlowId, link: LinkId, bandwidth: Bandwidth) {
  claim never uses Signalling except [Signalling.trim]
  claim before Signalling.trim(whose, trimmed, amount) {
    whose == flow and trimmed == link and amount == bandwidth
  }

  claim Signalling.trim called

  Signalling.trim(flow, link, bandwidth)
}

// Stands in for all of a stage's `Release`s while they're being made or canceled, since the
// caller's limit on time can abort any loop. It can't replace them: in a native library, a cleanup
// that's made during an abort doesn't run, so the first release that failed would be the last.
pub unique type ReleaseStandIn {
  pub readonly plan: Plan,
  pub readonly stage: Stage,
  trims: TrimStandIn?,
} cleanup release_all_after_abort(plan, stage)

// Stands in for the stage's `Trim`s in the same way. It's a cleanup of its own, so that the trims
// are made even if a release fails.
unique type TrimStandIn { plan: Plan, stage: Stage } cleanup trim_all_after_abort(plan, stage)

// It brings a `TrimStandIn` with it, if the stage has any trims.
pub fn ReleaseStandIn.new(plan: Plan, stage: Stage) -> ReleaseStandIn {
  claim result.plan == plan and result.stage == stage
  claim match result.trims {
    some(trims) => trims.plan == plan and trims.stage == stage
    none => every link in plan.new_path { trimmed_to(plan, stage, link) is none }
  }

  has_trims = plan.shared_trim(stage) is not none
  ReleaseStandIn { plan, stage, trims: if has_trims { TrimStandIn { plan, stage } } else { none } }
}

pub fn ReleaseStandIn.cancel(take self) {
  if @trims.take() is some(trims) { trims.cancel_cleanup() }
  @cancel_cleanup()
}

fn release_all_after_abort(plan: Plan, stage: Stage) {
  claim never uses Signalling except [Signalling.release]

  // It never releases a shared link, wherever on the paths that is.
  claim before Signalling.release(flow, link) {
    flow == plan.flow and is_left_behind(plan, stage, link)
  }

  claim every link in plan.old_path + plan.new_path {
    not is_left_behind(plan, stage, link) or Signalling.release(link: link) called
  }

  release(plan, stage, plan.abandoned_path(stage))
}

fn trim_all_after_abort(plan: Plan, stage: Stage) {
  claim never uses Signalling except [Signalling.trim]
  claim before Signalling.trim(flow, link, amount) {
    flow == plan.flow and trimmed_to(plan, stage, link) == amount
  }

  claim every link in plan.new_path {
    trimmed_to(plan, stage, link) is none or Signalling.trim(link: link) called
  }

  trim(plan, stage, plan.new_path)
}

// Whether none of the cleanups that release or trim has run.
pub spec fn has_not_fallen_back() -> Bool {
  release_after_abort never called
    and release_all_after_abort never called
    and trim_after_abort never called
    and trim_all_after_abort never called
}

// Whether a link is only on the path that has none of the traffic at this stage.
spec fn is_left_behind(plan: Plan, stage: Stage, link: LinkId) -> Bool {
  match stage {
    :reserving | :rolling_back => plan.new_path.has(link) and not plan.old_path.has(link)
    :shifting => false
    :committing => plan.old_path.has(link) and not plan.new_path.has(link)
  }
}

// What an abort at this stage has to trim a link to, if anything.
pub spec fn trimmed_to(plan: Plan, stage: Stage, link: LinkId) -> Bandwidth? {
  Plan { old_bandwidth, new_bandwidth, .. } = plan
  is_shared = plan.old_path.has(link) and plan.new_path.has(link)
  match stage {
    :reserving | :rolling_back if is_shared and new_bandwidth > old_bandwidth => old_bandwidth
    :committing if is_shared and new_bandwidth < old_bandwidth => new_bandwidth
    else => none
  }
}

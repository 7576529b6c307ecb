// A cutover in progress, and the two ways to end it.

import tasks
import ./paths { Bandwidth, LinkId }
import ./signalling { FlowId, Percent, Signalling, Split }

// Why a hop didn't confirm, or a step wasn't applied.
pub type Fault =
  | refused(Text)  // The controller refused, for this reason.
  | timed_out      // There was no answer within the deadline.
  | malformed      // The answer was invalid, such as a confirmation that named another link.
  | canceled       // The caller gave up on the cutover.

// Why a cutover was rolled back.
pub type Cause =
  | no_room(link: LinkId, spare: Bandwidth)  // The flow doesn't fit here, so nothing was signalled.
  | hop_failed(link: LinkId, fault: Fault)  // This hop didn't confirm, so no traffic moved.
  | step_failed(percent: Percent, fault: Fault)  // This step wasn't applied.

// What a cutover is to do.
pub data Plan {
  flow: FlowId,
  bandwidth: Bandwidth,
  old_path: List<LinkId>,
  new_path: List<LinkId>,
  steps: List<Percent>,
  deadline: Duration,
}

// Returns the weights that put `new_percent` of the traffic on the new path, and the rest on the
// old.
fn Plan.split(self, new_percent: Percent) -> Split {
  Split { old_path: @old_path, old_percent: 100 - new_percent, new_path: @new_path, new_percent }
}

pub unique type Cutover {
  plan: Plan,

  // How many of the new path's hops were asked. One that didn't answer may hold bandwidth too.
  asked: Size = 0,

  may_have_moved: Bool = false,
  fallback: Fallback,
} must finish

// An error or a panic in the controller's code aborts the call, which skips `must finish`. This
// ends the cutover in that case. There's one for all stages, and not one for each thing to undo,
// because the new path has to stay if moving the traffic back is aborted too.
unique type Fallback { plan: Plan, stage: Stage } cleanup end_after_abort(plan, stage)

type Stage = reserving | shifting | committing

// Keeps a controller that refuses at once from being asked again in a tight loop.
const retry_pause = 100ms

pub fn Cutover.begin(take plan: Plan) -> Cutover {
  Cutover { plan, fallback: Fallback { plan, stage: :reserving } }
}

// Reserves the new path one hop at a time, and stops at the first that doesn't confirm.
pub fn Cutover.reserve_new_path(edit self) fails Cause {
  for at, link in @plan.new_path {
    @asked = at + 1
    if reserve(@plan, link) is some(fault) { fail :hop_failed(link, fault) }
  }
}

// Takes the operator's steps in order, and stops at the first that isn't applied.
pub fn Cutover.shift_traffic(edit self) fails Cause {
  @fallback.advance(:shifting)
  for percent in @plan.steps {
    outcome = shift(@plan, percent)

    // Only a refusal says that nothing moved. A step that timed out may have been applied.
    if outcome is not some(:refused(_)) { @may_have_moved = true }
    if outcome is some(fault) { fail :step_failed(percent, fault) }
  }
}

// Releases the old path, once all of the traffic is on the new one.
pub fn Cutover.commit(take self) {
  @fallback.advance(:committing)
  Cutover { plan, fallback, .. } = take self
  release(plan.flow, plan.old_path, keeping: plan.new_path)
  fallback.cancel_cleanup()
}

// Puts all of the traffic back on the old path, and then releases the new one.
pub fn Cutover.roll_back(take self) {
  Cutover { plan, asked, may_have_moved, fallback } = take self
  if may_have_moved { move_traffic_back(plan) }
  release(plan.flow, plan.new_path[..asked], keeping: plan.old_path)
  fallback.cancel_cleanup()
}

fn Fallback.advance(edit self, stage: Stage) {
  replace(edit self, Fallback { plan: @plan, stage }).cancel_cleanup()
}

// This doesn't know how far the stage had got, so it may repeat a request or release a hop that
// was never asked. Neither changes anything.
fn end_after_abort(plan: Plan, stage: Stage) {
  match stage {
    :reserving => release(plan.flow, plan.new_path, keeping: plan.old_path)
    :shifting => {
      move_traffic_back(plan)
      release(plan.flow, plan.new_path, keeping: plan.old_path)
    }
    :committing => release(plan.flow, plan.old_path, keeping: plan.new_path)
  }
}

// Never gives up, since neither path can be released while it may be carrying traffic.
fn move_traffic_back(plan: Plan) {
  tasks.uncanceled(forever, () => {
    while shift(plan, 0) is not none { _ = tasks.sleep(retry_pause) }
  })
}

fn reserve(plan: Plan, link: LinkId) -> Fault? {
  answer =
    tasks.limit_waits(plan.deadline, () => Signalling.reserve(plan.flow, link, plan.bandwidth))
  match answer {
    :confirmed(_) => none
    :refused(reason) => :refused(reason)
    :malformed => :malformed
    :timed_out | :canceled => unanswered()
  }
}

fn shift(plan: Plan, new_percent: Percent) -> Fault? {
  split = plan.split(new_percent)
  match tasks.limit_waits(plan.deadline, () => Signalling.shift(plan.flow, split)) {
    :applied => none
    :refused(reason) => :refused(reason)
    :malformed => :malformed
    :timed_out | :canceled => unanswered()
  }
}

// The caller's own deadline ends a wait just as ours does, but the network isn't to blame for it.
fn unanswered() -> Fault {
  if tasks.is_canceled() { :canceled } else { :timed_out }
}

// Releases each of `links` that isn't on the path that the flow is keeping.
fn release(flow: FlowId, links: [LinkId], keeping: [LinkId]) {
  // A canceled call may only reach the controller from a cleanup.
  as_cleanup(() => {
    for link in links {
      if not keeping.has(link) { Signalling.release(flow, link) }
    }
  })
}

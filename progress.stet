// A cutover in progress, and the two ways to end it.

import ./paths { Bandwidth, LinkId }
import ./requests { Fault, Plan, move_traffic_back, release, reserve, shift }
import ./signalling { Percent }

// How a cutover ended.
pub type Outcome =
  | committed           // All of the traffic is on the new path, and the old one is released.
  | rolled_back(Cause)  // All of the traffic is on the old path, and the new one is released.

// Why a cutover was rolled back.
pub type Cause =
  | no_room(link: LinkId, spare: Bandwidth)  // The flow doesn't fit here, so nothing was signalled.
  | hop_failed(link: LinkId, fault: Fault)  // This hop didn't confirm, so no traffic moved.
  | step_failed(percent: Percent, fault: Fault)  // This step wasn't applied.

pub type Stage = reserving | shifting | committing

// Carries out a plan, and calls `on_stage` before each stage after the first.
pub fn make_before_break(plan: Plan, on_stage: fn(Stage)) -> Outcome {
  var cutover = Cutover { plan }
  {
    cutover.reserve_new_path()
    on_stage(:shifting)
    cutover.shift_traffic()
  } catch cause {
    cutover.roll_back()
    return :rolled_back(cause)
  }

  on_stage(:committing)
  cutover.commit()
  :committed
}

unique type Cutover {
  plan: Plan,

  // How many of the new path's hops were asked. One that didn't answer may hold bandwidth too.
  asked: Size = 0,

  may_have_moved: Bool = false,
} must finish

// Reserves the new path one hop at a time, and stops at the first that doesn't confirm.
fn Cutover.reserve_new_path(edit self) fails Cause {
  for at, link in @plan.new_path {
    @asked = at + 1
    if reserve(@plan, link) is some(fault) { fail :hop_failed(link, fault) }
  }
}

// Takes the operator's steps in order, and stops at the first that isn't applied.
fn Cutover.shift_traffic(edit self) fails Cause {
  for percent in @plan.steps {
    outcome = shift(@plan, percent)

    // Only a refusal says that nothing moved. A step that timed out may have been applied.
    if outcome is not some(:refused(_)) { @may_have_moved = true }
    if outcome is some(fault) { fail :step_failed(percent, fault) }
  }
}

// Releases the old path, once all of the traffic is on the new one.
fn Cutover.commit(take self) {
  Cutover { plan, .. } = take self
  release(plan.flow, plan.old_path, keeping: plan.new_path)
}

// Puts all of the traffic back on the old path, and then releases the new one.
fn Cutover.roll_back(take self) {
  Cutover { plan, asked, may_have_moved } = take self
  if may_have_moved { move_traffic_back(plan) }
  release(plan.flow, plan.new_path[..asked], keeping: plan.old_path)
}

// The requests that a cutover is made of, with their deadlines.

import tasks
import ./history { is_between_paths }
import ./outcome { Fault }
import ./paths { LinkId }
import ./plan { Plan, Stage }
import ./signalling { Percent, Signalling, Split }
import ./window { Allowance }

// Keeps a controller that refuses at once from being asked again in a tight loop.
const retry_pause = 100ms

// Returns none if the hop confirmed.
pub fn reserve(plan: Plan, link: LinkId, allowed: Allowance) -> Fault? {
  // A shared link gives up nothing yet, so a rollback never has to win any back.
  keeps_old = plan.old_bandwidth > plan.new_bandwidth and plan.is_shared(link)
  amount = if keeps_old { plan.old_bandwidth } else { plan.new_bandwidth }
  await_answer(allowed, () => match Signalling.reserve(plan.flow, link, amount) {
    :confirmed(_) => none
    :refused(reason) => :refused(reason)
    :malformed => :malformed
    :timed_out | :canceled => :timed_out
  })
}

// Puts `new_percent` of the traffic on the new path, and the rest on the old. Returns none if that
// was applied.
pub fn shift(plan: Plan, new_percent: Percent, allowed: Allowance) -> Fault? {
  split = Split {
    old_path: plan.old_path,
    old_percent: 100 - new_percent,
    new_path: plan.new_path,
    new_percent,
  }

  await_answer(allowed, () => match Signalling.shift(plan.flow, split) {
    :applied => none
    :refused(reason) => :refused(reason)
    :malformed => :malformed
    :timed_out | :canceled => :timed_out
  })
}

// Gives a request the time that it's allowed, and works out who is to blame if it gets no answer.
//
// Each operation's answers are a type of their own, so `request` has to turn them into a fault. It
// gives `:timed_out` for any that's missing.
fn await_answer(allowed: Allowance, request: fn() -> Fault?) -> Fault? {
  waited = tasks.within(allowed.time, request)
  (:whole(fault) | :cut_short(fault)) = waited
  if fault is not some(:timed_out) { return fault }

  // The caller's own deadline ends a wait just as ours does, but the network isn't to blame for it.
  if is_canceled() { return :canceled }

  // A wait that wasn't cut short ended in the controller's own answer that it had timed out.
  if waited is :cut_short(_) and allowed.is_rest_of_window { :out_of_time } else { :timed_out }
}

// Returns whether the traffic is back. It only gives up if the call is canceled, since neither path
// can be released while it may be carrying traffic. That outranks the window.
pub fn move_traffic_back(plan: Plan) -> Bool {
  claim if result {
    last Signalling.shift(_, split) returned :applied and split.old_percent == 100
  } else {
    is_canceled returned true
  }

  claim every Signalling.shift(flow, split) returned _ {
    is_between_paths(plan, flow, split) and split.new_percent == 0
  }

  var deadline = plan.deadline
  while not is_canceled() {
    invariant every Signalling.shift(_, _) returned answer { answer is not :applied }

    start = Clock.monotonic()
    allowed = Allowance { time: deadline, is_rest_of_window: false }
    if shift(plan, 0, allowed) is none { return true }

    // A step may have failed because the router needs longer than the deadline for every shift. The
    // tries grow slowly, since one that was only lost keeps a router that has recovered waiting.
    deadline = max(deadline, plan.deadline + (Clock.monotonic() - start))
    _ = tasks.sleep(retry_pause)
  }

  false
}

// Releases each of the abandoned path's `links` that isn't shared.
pub fn release(plan: Plan, stage: Stage, links: [LinkId]) {
  claim every link in links {
    not plan.must_release(stage, link) or Signalling.release(link: link) called
  }

  claim every Signalling.release(flow, link) returned _ {
    flow == plan.flow and plan.must_release(stage, link)
  }

  // A canceled call may only reach the controller from a cleanup.
  as_cleanup(() => {
    for link in links {
      if plan.must_release(stage, link) { Signalling.release(plan.flow, link) }
    }
  })
}

// Trims each of the new path's `links` that's shared, if it was asked for more than it now needs.
pub fn trim(plan: Plan, stage: Stage, links: [LinkId]) {
  claim if plan.shared_trim(stage) is not none {
    Signalling.trim.calls.map(call => call.args.link)
      == links.filter(link => plan.old_path.has(link))
  } else {
    Signalling.trim never called
  }

  claim if plan.shared_trim(stage) is some(bandwidth) {
    every link in links {
      not plan.old_path.has(link) or Signalling.trim(plan.flow, link, bandwidth) called
    }
  }

  claim every Signalling.trim(flow, link, amount) returned _ {
    flow == plan.flow
      and links.has(link)
      and plan.old_path.has(link)
      and plan.shared_trim(stage) == amount
  }

  bandwidth = plan.shared_trim(stage) else return
  as_cleanup(() => {
    for link in links {
      if plan.is_shared(link) { Signalling.trim(plan.flow, link, bandwidth) }
    }
  })
}

// Goes between two requests, before the look at the clock.
//
// After a millisecond of work, the runtime ends the caller's poll at the next wait. If that's a
// request, it goes out at the next poll, however late that is. This takes the pause in its place,
// and the runtime doesn't pause at the first wait after it, or at a call's first. `yield_now` won't
// do, since the millisecond can run out just after it.
pub fn let_poll_end() { _ = tasks.sleep(0s) }

// Whether the caller has dropped or canceled the call. Claims can't name the one in `tasks`.
pub fn is_canceled() -> Bool { tasks.is_canceled() }

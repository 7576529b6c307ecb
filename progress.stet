// A cutover in progress, and the ways to end it.

import ./history {
  all_confirmed, has_left_intact, has_looked_since_pause, has_paused_since_request,
  has_seen_window_close, has_trimmed_shared, is_all_on_new_path, is_all_on_old_path,
  is_between_paths, is_moved_back, really_happened, to_reserve, was_just_allowed,
}
import ./outcome { Cause, Fault, Outcome }
import ./paths { LinkId, has_no_repeats }
import ./plan { Plan, Stage }
import ./requests { is_canceled, let_poll_end, move_traffic_back, release, reserve, shift, trim }
import ./signalling { Percent, Signalling }
import ./window { Allowance, allowance }

// What a cutover is about to ask, or to begin.
pub type Next = hop(LinkId) | stage(Stage)

// Carries out a plan, or returns none if a cancel leaves it unfinished.
//
// It calls `on_next` before each hop, and each stage after the first. The claims leave that out,
// since it only arranges what's to happen if the call is interrupted.
//
// The claims are grouped by subject, and cite the rules of NOTES.md that they keep. One that's
// marked "No harm" follows from its neighbors, and is there in case those are wrong. Rule 3 is
// claimed on `Flow.move_to`, and rule 8 in runners.stet and fallback.stet. Rule 9 is only tested.
pub fn make_before_break(plan: Plan, on_next: fn(Next)) -> Outcome? {
  proved require has_no_repeats(plan.new_path) and plan.steps.last() == 100

  // ---- Hops ----

  // Each is asked at most once, for the new bandwidth or, if it's shared, the greater of the two
  // (rule 2).
  claim before Signalling.reserve(flow, link, amount) {
    flow == plan.flow
      and amount == to_reserve(plan, link)
      and not Signalling.reserve(link: link) called
  } except [on_next]

  // They're asked in the path's order, and none after one that didn't confirm.
  claim before Signalling.reserve(_, link, _) {
    plan.new_path.get(Signalling.reserve.calls.size) == link
      and (every Signalling.reserve(_, _, _) returned answer { answer is :confirmed(_) })
  } except [on_next]

  // No harm: a reservation leaves a link with enough for each path across it (rule 7).
  claim before Signalling.reserve(_, link, amount) {
    amount >= plan.new_bandwidth and (amount >= plan.old_bandwidth or not plan.old_path.has(link))
  } except [on_next]

  // ---- Shifts ----

  // Traffic only moves after every hop has confirmed, and before any release (rules 1 and 7).
  claim before Signalling.shift(_, _) {
    all_confirmed(plan.new_path) and not Signalling.release called
  } except [on_next]

  // The weights are for this flow's two paths, and add up to the whole flow (rule 4).
  claim before Signalling.shift(flow, split) { is_between_paths(plan, flow, split) } except [
    on_next,
  ]

  // Each shift is the operator's next step until one fails or is canceled, or the window closes.
  // After that, traffic only moves back (rule 10).
  claim before Signalling.shift(_, split) {
    if (every Signalling.shift(_, _) returned answer { answer is :applied })
        and not is_canceled returned true
        and not has_seen_window_close() {
      plan.steps.get(Signalling.shift.calls.size) == split.new_percent
    } else {
      split.new_percent == 0
    }
  } except [on_next]

  // A rollback only shifts, and so only waits, while the new path may have some of the traffic.
  claim before Signalling.shift(_, _) {
    Cutover.shift_traffic never failed _ or not is_all_on_old_path()
  } except [on_next]

  // ---- Releases ----

  // A link is only released if it's on just one of the two paths (rule 2).
  claim before Signalling.release(flow, link) {
    flow == plan.flow and plan.old_path.has(link) != plan.new_path.has(link)
  } except [on_next]

  // No link is released while it may be carrying traffic (rules 1 and 7).
  claim before Signalling.release(_, link) {
    if plan.old_path.has(link) {
      all_confirmed(plan.new_path) and is_all_on_new_path()
    } else {
      is_all_on_old_path()
    }
  } except [on_next]

  // A hop that was never asked isn't released.
  claim before Signalling.release(_, link) {
    plan.old_path.has(link) or Signalling.reserve(link: link) called
  } except [on_next]

  // A commit leaves nothing on the old path (rule 5).
  claim if result is some(:committed) {
    every link in plan.old_path {
      plan.new_path.has(link) or Signalling.release(link: link) called
    }
  } except [on_next]

  // A rollback leaves nothing on the new path, even at a hop that didn't answer (rule 5).
  claim if result is some(:rolled_back(_)) {
    after Signalling.reserve(_, link, _) returned _ {
      plan.old_path.has(link) or Signalling.release(link: link) called
    }
  } except [on_next]

  // ---- Trims ----

  // Only a shared link that was asked is trimmed, to the smaller bandwidth once that's the flow's.
  claim before Signalling.trim(flow, link, amount) {
    flow == plan.flow
      and plan.old_path.has(link)
      and Signalling.reserve(link: link) called
      and if plan.new_bandwidth < plan.old_bandwidth {
        amount == plan.new_bandwidth and all_confirmed(plan.new_path) and is_all_on_new_path()
      } else {
        plan.new_bandwidth > plan.old_bandwidth
          and amount == plan.old_bandwidth
          and is_all_on_old_path()
      }
  } except [on_next]

  // No harm: a trim leaves a link with enough for each path that may be carrying traffic (rule 7).
  claim before Signalling.trim(_, _, amount) {
    (amount >= plan.old_bandwidth or is_all_on_new_path())
      and (amount >= plan.new_bandwidth or is_all_on_old_path())
  } except [on_next]

  // The trims come last, so no traffic moves onto a link that has been trimmed (rule 7).
  claim after Signalling.trim(_, _, _) returned _ {
    Signalling.reserve never called
      and Signalling.shift never called
      and Signalling.release never called
  } except [on_next]

  // A commit to less, or a rollback from more, trims each shared link that it asked, in order
  // (rule 5).
  spec is_trimming = match result {
    some(:committed) => plan.new_bandwidth < plan.old_bandwidth
    some(:rolled_back(_)) => plan.new_bandwidth > plan.old_bandwidth
    none => false
  }

  claim if is_trimming {
    has_trimmed_shared(plan, plan.new_path[..Signalling.reserve.calls.size])
  } else {
    Signalling.trim never called
  } except [on_next]

  // ---- Deadlines and the window ----

  // Each hop and step has the time that the clock has just allowed it.
  claim before requests.reserve(_, _, allowed) { was_just_allowed(plan, allowed) } except [on_next]
  claim before requests.shift(_, _, allowed) {
    was_just_allowed(plan, allowed) or Cutover.shift_traffic failed _
  } except [on_next]

  // Once the window has closed, it asks for no hop, and only shifts to save traffic that may be on
  // the new path (rule 10).
  claim before Signalling.reserve(_, _, _) { not has_seen_window_close() } except [on_next]
  claim before requests.shift(_, percent, allowed) {
    last allowance(_, plan.window_end) returned some(allowed)
      or (percent == 0 and not is_all_on_old_path())
  } except [on_next]

  // Without a window, it never runs out of time.
  claim if plan.window_end is none {
    not has_seen_window_close()
      and result
        is not some(:rolled_back(:hop_failed(_, :out_of_time) | :step_failed(_, :out_of_time)))
  } except [on_next]

  // ---- Pauses and cancels ----

  // Before each hop and step it pauses, and only then looks for a cancel and at the clock. So
  // neither is out of date when the request goes out (rules 10 and 11).
  claim before requests.reserve(_, _, _) {
    has_paused_since_request() and has_looked_since_pause()
  } except [on_next]

  claim before requests.shift(_, _, _) {
    (has_paused_since_request() and has_looked_since_pause()) or Cutover.shift_traffic failed _
  } except [on_next]

  // It pauses before a rollback's first try too, so a late poll doesn't use up that try's deadline.
  claim before requests.shift(_, _, _) {
    after Cutover.shift_traffic failed _ { let_poll_end called }
  } except [on_next]

  // It asks for no hop or shift once it has seen a cancel.
  claim before Signalling.reserve(_, _, _) { last is_canceled returned false } except [on_next]
  claim before Signalling.shift(_, _) { last is_canceled returned false } except [on_next]

  // ---- Endings ----

  // A commit has taken the operator's steps, and has all of the traffic on the new path (rule 5).
  claim if result is some(:committed) {
    all_confirmed(plan.new_path)
      and is_all_on_new_path()
      and Signalling.shift.calls.map(call => call.args.split.new_percent) == plan.steps
  } except [on_next]

  // A rollback has all of the traffic on the old path (rule 5).
  claim if result is some(:rolled_back(_)) { is_all_on_old_path() } except [on_next]

  // It only rolls back because a hop or a step failed, was canceled or ran out of time, and it says
  // which, and how (rule 6).
  claim if result is some(:rolled_back(cause)) { really_happened(plan, cause) } except [on_next]

  // It blames the step that failed, and not a later try at moving the traffic back (rule 6).
  claim if result is some(:rolled_back(cause)) and cause is :step_failed(_, _) {
    Cutover.shift_traffic failed cause
  } except [on_next]

  // It's only left unfinished by a cancel, once a shift has been requested, and with both paths up
  // (rules 5 and 11).
  claim if result is none {
    is_canceled returned true and Signalling.shift called and Signalling.release never called
  } except [on_next]

  // ---- For callers' proofs ----

  // These follow from the claims above. `Flow.move_to` says them of the whole call, and its proof
  // needs them in this form.
  spec kept_path = if result is some(:committed) { plan.new_path } else { plan.old_path }
  spec kept_bandwidth = if result is some(:committed) {
    plan.new_bandwidth
  } else {
    plan.old_bandwidth
  }

  claim has_left_intact(plan.flow, kept_path, kept_bandwidth) except [on_next]
  claim if result is not none {
    after Signalling.reserve(_, link, amount) returned _ {
      not kept_path.has(link) or amount == kept_bandwidth or Signalling.trim(link: link) called
    }
  } except [on_next]

  claim every Signalling.shift(flow, split) returned _ {
    is_between_paths(plan, flow, split)
  } except [on_next]

  claim after Signalling.shift(_, _) returned _ { Signalling.reserve never called } except [on_next]
  claim after Signalling.release(_, _) returned _ {
    Signalling.reserve never called and Signalling.shift never called
  } except [on_next]

  var cutover = Cutover { plan }
  {
    cutover.reserve_new_path(on_next)
    prove all_confirmed(plan.new_path)
    on_next(:stage(:shifting))
    cutover.shift_traffic()
  } catch cause {
    spec asked = plan.new_path[..cutover.asked]
    prove (cutover.traffic is not :maybe_on_new_path) == is_all_on_old_path()
    if not cutover.roll_back(is_finishing: false, on_next) { return none }
    prove every link in asked {
      plan.old_path.has(link) or Signalling.release(link: link) called
    }

    prove if plan.new_bandwidth > plan.old_bandwidth {
      every link in asked {
        not plan.old_path.has(link) or Signalling.trim(link: link) called
      }
    }

    prove every Signalling.reserve(_, link, amount) returned _ {
      asked.has(link)
        and (not plan.old_path.has(link) or amount == max(plan.old_bandwidth, plan.new_bandwidth))
    }

    return :rolled_back(cause)
  }

  on_next(:stage(:committing))
  cutover.commit()
  :committed
}

// Rolls back a cutover that an earlier call left unfinished, and calls `on_next` once the traffic
// is back. Returns false if a cancel leaves it unfinished again. The plan's steps aren't used.
pub fn finish(plan: Plan, on_next: fn(Next)) -> Bool {
  claim never uses Signalling except [
    Signalling.shift,
    Signalling.release,
    Signalling.trim,
    on_next,
  ]

  // It only moves traffic back, and before it releases anything or sees a cancel.
  claim before Signalling.shift(flow, split) {
    flow == plan.flow
      and split.old_path == plan.old_path
      and split.new_path == plan.new_path
      and split.old_percent == 100
      and split.new_percent == 0
      and not Signalling.release called
      and last is_canceled returned false
  } except [on_next]

  // It never releases a link of the old path, wherever on that path a shared link is.
  claim before Signalling.release(flow, link) {
    flow == plan.flow and plan.new_path.has(link) and not plan.old_path.has(link)
  } except [on_next]

  // Nothing is released until the controller says that the traffic is back.
  claim before Signalling.release(_, _) { is_moved_back() } except [on_next]

  // Once the traffic is back, it trims just the shared links that hold too much, last and in order.
  claim before Signalling.trim(flow, link, amount) {
    flow == plan.flow
      and plan.old_path.has(link)
      and plan.new_path.has(link)
      and amount == plan.old_bandwidth
      and is_moved_back()
  } except [on_next]

  claim after Signalling.trim(_, _, _) returned _ {
    Signalling.shift never called and Signalling.release never called
  } except [on_next]

  claim if result and plan.new_bandwidth > plan.old_bandwidth {
    has_trimmed_shared(plan, plan.new_path)
      and (every link in plan.new_path {
        not plan.old_path.has(link) or Signalling.trim(plan.flow, link, plan.old_bandwidth) called
      })
  } else {
    Signalling.trim never called
  } except [on_next]

  // It ends with the traffic back, and with nothing left on the new path.
  claim if result {
    is_moved_back()
      and (every link in plan.new_path {
        plan.old_path.has(link) or Signalling.release(link: link) called
      })
  } except [on_next]

  // Only a cancel stops it, and then both paths are still up.
  claim if not result {
    is_canceled returned true and Signalling.release never called
  } except [on_next]

  cutover = Cutover { plan, asked: plan.new_path.size, traffic: :maybe_on_new_path }
  cutover.roll_back(is_finishing: true, on_next)
}

unique type Cutover {
  plan: Plan,

  // How many of the new path's hops were asked. One that didn't answer may hold bandwidth too.
  asked: Size = 0,
  traffic: Traffic = :never_shifted,
} where asked <= plan.new_path.size must finish

// Where the traffic is, by the controller's answers. It decides how a rollback goes.
type Traffic =
  // No shift was asked, or each was refused. There's nothing to move back, even after a cancel.
  | never_shifted
  // Steps of 0 have left it on the old path. There's nothing to move back, but the shifting has
  // begun, so a cancel leaves the cutover unfinished.
  | shifted_to_old_path
  // The new path may have some of it, so a rollback has to move it back.
  | maybe_on_new_path

// Only a refusal says that nothing moved. A step that failed otherwise may have been applied.
table Traffic.after_step(self, percent: Percent, fault: Fault?) -> Traffic {
  _                  | _ | some(:refused(_)) => self
  :maybe_on_new_path | 0 | some(_)           => :maybe_on_new_path
  _                  | 0 | _                 => :shifted_to_old_path
  _                  | _ | _                 => :maybe_on_new_path
}

// Reserves the new path one hop at a time, and stops at the first that doesn't confirm.
fn Cutover.reserve_new_path(edit self, on_next: fn(Next)) fails Cause {
  claim if (old @asked) == 0 { @asked == Signalling.reserve.calls.size } except [on_next]
  claim every Signalling.reserve(_, link, amount) returned _ {
    @plan.new_path[..@asked].has(link) and amount == to_reserve(@plan, link)
  } except [on_next]

  for at, link in @plan.new_path {
    invariant every Signalling.reserve(_, asked, _) returned _ { @plan.new_path[..at].has(asked) }
    invariant at > 0 or requests.reserve never called

    allowed = allow_request(@plan, is_first: at == 0) catch fault { fail :hop_failed(link, fault) }
    on_next(:hop(link))
    @asked = at + 1
    if reserve(@plan, link, allowed) is some(fault) { fail :hop_failed(link, fault) }
  }
}

// Takes the operator's steps in order, and stops at the first that isn't applied.
fn Cutover.shift_traffic(edit self) fails Cause {
  claim every Signalling.shift(flow, split) returned _ { is_between_paths(@plan, flow, split) }
  claim if @traffic is :never_shifted {
    every Signalling.shift(_, _) returned answer { answer is :refused(_) }
  }

  claim if (old @traffic) is not :maybe_on_new_path {
    (@traffic is not :maybe_on_new_path) == is_all_on_old_path()
  }

  claim if succeeds and @plan.steps.last() == 100 { is_all_on_new_path() }
  claim if succeeds {
    Signalling.shift.calls.map(call => call.args.split.new_percent) == @plan.steps
  }

  // It asks for nothing after a step that fails, so that's the only one that it can blame.
  claim before Signalling.shift(_, _) {
    every Signalling.shift(_, _) returned answer { answer is :applied }
  }

  // If the window has closed between two steps, it names the next.
  claim if has_seen_window_close() {
    fails :step_failed(percent, :out_of_time)
      and @plan.steps.get(Signalling.shift.calls.size) == percent
  }

  for percent in @plan.steps {
    allowed = allow_request(@plan, is_first: false) catch fault {
      fail :step_failed(percent, fault)
    }

    outcome = shift(@plan, percent, allowed)
    @traffic = @traffic.after_step(percent, outcome)
    if outcome is some(fault) { fail :step_failed(percent, fault) }
  }
}

// Releases the old path and trims the shared links, once all of the traffic is on the new one.
fn Cutover.commit(take self) {
  claim every link in @plan.old_path {
    @plan.new_path.has(link) or Signalling.release(link: link) called
  }

  Cutover { plan, .. } = take self
  release(plan, :committing, plan.old_path)
  trim(plan, :committing, plan.new_path)
}

// Puts all of the traffic back on the old path, and then releases the new one and trims the shared
// links. Returns false, and gives up nothing, if the call is canceled while it's shifting.
fn Cutover.roll_back(take self, is_finishing: Bool, on_next: fn(Next)) -> Bool {
  Cutover { plan, asked, traffic } = take self
  can_roll_back = match traffic {
    :never_shifted => true
    :shifted_to_old_path => not is_canceled()
    :maybe_on_new_path => {
      pause_before_request(is_first: is_finishing)
      move_traffic_back(plan)
    }
  }

  if not can_roll_back { return false }

  // A call that has asked for nothing has nothing to clean up, even if it's stopped.
  if asked > 0 { on_next(:stage(:rolling_back)) }
  release(plan, :rolling_back, plan.new_path[..asked])
  trim(plan, :rolling_back, plan.new_path[..asked])
  true
}

// Returns how long the next hop or step may wait, or fails with why it mustn't be asked. The pause
// comes first, since the call can be dropped or its window can close before the next poll.
fn allow_request(plan: Plan, is_first: Bool) -> Allowance fails Fault {
  pause_before_request(is_first)

  // A canceled request never reaches the controller, so it mustn't count as one that was asked.
  if is_canceled() { fail :canceled }
  allowance(plan.deadline, plan.window_end) else fail :out_of_time
}

// Lets the caller's poll end here, and not between the look at the clock and the request.
//
// A call's first request needs no pause, since the runtime never ends a poll there. With one, the
// first poll of a long move would end with nothing asked. That request is a cutover's first hop, or
// the first try at finishing one.
fn pause_before_request(is_first: Bool) {
  if not is_first { let_poll_end() }
}

// Moves a flow to a new path, which is built before the old one is released.

must only panic explicitly

import ./cleanups { has_not_fallen_back }
import ./fallback { is_same_cutover }
import ./history { all_confirmed, is_all_on_new_path, is_all_on_old_path, is_moved_back }
import ./outcome { Outcome }
import ./paths { Bandwidth, Hop, LinkId, first_full_hop, has_no_repeats, links_of }
import ./plan { Plan }
import ./progress { make_before_break }
import ./requests { is_canceled }
import ./runners { finish_with_fallback, run_with_fallback }
import ./signalling { FlowId, Percent, Signalling, Unfinished }

// Nothing else can go around the claims on these two.
claim never uses Signalling except [Flow.move_to, Flow.finish]

// A flow, and the path that it's on. A cutover has it to itself, so two can't overlap.
pub type Flow { id: FlowId, bandwidth: Bandwidth, links: List<LinkId> }

// Describes a flow that's already up, and holds `bandwidth` on each link of `path`.
export fn Flow.new(id: FlowId, bandwidth: Bandwidth, path: [LinkId]) -> Flow {
  require not path.is_empty(), "the path has no links"
  require has_no_repeats(path), "the path repeats a link"
  claim result.id == id and result.bandwidth == bandwidth and result.links == path

  Flow { id, bandwidth, links: copy path }
}

// Returns the path that carries the flow's traffic.
export fn Flow.path(self) -> List<LinkId> {
  claim result == @links

  @links
}

// Returns what the flow holds on each link of its path.
export fn Flow.bandwidth(self) -> Bandwidth {
  claim result == @bandwidth

  @bandwidth
}

// Moves the flow to the proposed path, or else leaves it where it was and says why.
//
// Each of `steps` is the new path's total share of the traffic after that step, as in
// `[10, 50, 100]`. The controller has `deadline` to answer for each hop and each step.
//
// If the call is interrupted, it gives the controller a notice of where it left the flow. If that's
// unfinished, this Flow is closed, and `finish` returns a new one.
export fn Flow.cut_over(
  edit self,
  proposed: [Hop],
  steps: [Percent],
  deadline: Duration,
) waits -> Outcome {
  require not proposed.is_empty(), "the proposed path has no hops"
  require has_no_repeats(links_of(proposed)), "the proposed path repeats a link"
  require steps.last() == 100, "the last step must be 100"
  require deadline > 0s, "the deadline must be positive"

  claim @has_moved_once(old self, proposed, old @bandwidth, result)
  claim before Flow.move_to(flow, wanted, hops, shares, limit, length) {
    (flow, wanted, hops, shares, limit) == (old self, old @bandwidth, proposed, steps, deadline)
      and length is none
  }

  moved = @once_moved(@bandwidth, proposed)
  outcome = @move_to(@bandwidth, proposed, steps, deadline, window: none)
  if outcome is :committed { self = moved }
  outcome
}

// Cuts the flow over as `cut_over` does, but to a new bandwidth, which it takes only if the cutover
// commits. The proposed path may be the one that it's on.
//
// Keep the flow's traffic within the smaller of the two bandwidths until the cutover has ended.
export fn Flow.resize(
  edit self,
  bandwidth: Bandwidth,
  proposed: [Hop],
  steps: [Percent],
  deadline: Duration,
) waits -> Outcome {
  require not proposed.is_empty(), "the proposed path has no hops"
  require has_no_repeats(links_of(proposed)), "the proposed path repeats a link"
  require steps.last() == 100, "the last step must be 100"
  require deadline > 0s, "the deadline must be positive"

  claim @has_moved_once(old self, proposed, bandwidth, result)
  claim before Flow.move_to(flow, wanted, hops, shares, limit, length) {
    (flow, wanted, hops, shares, limit) == (old self, bandwidth, proposed, steps, deadline)
      and length is none
  }

  moved = @once_moved(bandwidth, proposed)
  outcome = @move_to(bandwidth, proposed, steps, deadline, window: none)
  if outcome is :committed { self = moved }
  outcome
}

// Cuts the flow over as `cut_over` does, but rolls back as out of time if it hasn't committed when
// `window` has passed since the call began.
//
// If the new path may have some of the traffic by then, the call overruns its window for as long as
// it takes to move that back.
export fn Flow.cut_over_within(
  edit self,
  proposed: [Hop],
  steps: [Percent],
  deadline: Duration,
  window: Duration,
) waits -> Outcome {
  require not proposed.is_empty(), "the proposed path has no hops"
  require has_no_repeats(links_of(proposed)), "the proposed path repeats a link"
  require steps.last() == 100, "the last step must be 100"
  require deadline > 0s, "the deadline must be positive"
  require window > 0s, "the window must be positive"

  claim @has_moved_once(old self, proposed, old @bandwidth, result)
  claim before Flow.move_to(flow, wanted, hops, shares, limit, length) {
    (flow, wanted, hops, shares, limit) == (old self, old @bandwidth, proposed, steps, deadline)
      and length == window
  }

  moved = @once_moved(@bandwidth, proposed)
  outcome = @move_to(@bandwidth, proposed, steps, deadline, window)
  if outcome is :committed { self = moved }
  outcome
}

// Changes the flow's bandwidth as `resize` does, with a window as `cut_over_within` has.
export fn Flow.resize_within(
  edit self,
  bandwidth: Bandwidth,
  proposed: [Hop],
  steps: [Percent],
  deadline: Duration,
  window: Duration,
) waits -> Outcome {
  require not proposed.is_empty(), "the proposed path has no hops"
  require has_no_repeats(links_of(proposed)), "the proposed path repeats a link"
  require steps.last() == 100, "the last step must be 100"
  require deadline > 0s, "the deadline must be positive"
  require window > 0s, "the window must be positive"

  claim @has_moved_once(old self, proposed, bandwidth, result)
  claim before Flow.move_to(flow, wanted, hops, shares, limit, length) {
    (flow, wanted, hops, shares, limit) == (old self, bandwidth, proposed, steps, deadline)
      and length == window
  }

  moved = @once_moved(bandwidth, proposed)
  outcome = @move_to(bandwidth, proposed, steps, deadline, window)
  if outcome is :committed { self = moved }
  outcome
}

// Returns the flow as a commit would leave it. This is made before the cutover, since a limit that
// aborted the call afterward would give no notice.
fn Flow.once_moved(self, bandwidth: Bandwidth, proposed: [Hop]) -> Flow {
  Flow { id: @id, bandwidth, links: links_of(proposed) }
}

// Whether one move made every request, and had this outcome. The flow takes the new path and
// bandwidth if that committed, and otherwise doesn't change.
spec fn Flow.has_moved_once(
  self,
  former: Flow,
  proposed: [Hop],
  bandwidth: Bandwidth,
  outcome: Outcome,
) -> Bool {
  Flow.move_to.calls.size == 1
    and Flow.finish never called
    and Flow.move_to returned outcome
    and if outcome is :committed {
      @id == former.id and @bandwidth == bandwidth and @links == proposed.map(hop => hop.link)
    } else {
      self == former
    }
}

// Makes the cutover for each of the four exports above. They can't share the rest:
// - Only an export's own `require` rejects a bad argument, where a helper's would abort the call.
// - A `before` claim can't go in a spec function.
// - Passing the Flow as `edit` counts as a write, even to an inline function, and then an error in
//   the first request would close it. So this only reads it, and each export updates it.
fn Flow.move_to(
  self,
  bandwidth: Bandwidth,
  proposed: [Hop],
  steps: [Percent],
  deadline: Duration,
  window: Duration?,
) -> Outcome {
  proved require not proposed.is_empty()
    and has_no_repeats(links_of(proposed))
    and steps.last() == 100

  // No link is asked for more than its spare capacity plus what the flow holds there.
  claim before Signalling.reserve(_, link, amount) {
    any hop in proposed { hop.link == link and amount <= hop.spare + @held_on(link) }
  }

  // A link only counts as full if it is, so one that's shared only needs room for an increase.
  claim if result is :rolled_back(:no_room(link, spare)) {
    proposed.has(Hop { link, spare }) and bandwidth > spare + @held_on(link)
  }

  // If any link is full, the first is reported and nothing is signalled.
  spec first_full = proposed.first_where(hop => { bandwidth > hop.spare + @held_on(hop.link) })

  claim if first_full is some(hop) {
    result == :rolled_back(:no_room(hop.link, hop.spare)) and make_before_break never called
  }

  // Otherwise the outcome is that of one cutover, of this flow and as the caller asked.
  claim make_before_break.calls.size <= 1
  claim result is :rolled_back(:no_room(_, _)) or make_before_break returned some(result)
  claim before make_before_break(plan, _) {
    plan.flow == @id
      and plan.old_bandwidth == @bandwidth
      and plan.old_path == @links
      and plan.new_bandwidth == bandwidth
      and plan.new_path == proposed.map(hop => hop.link)
      and plan.steps == steps
      and plan.deadline == deadline
      and match window {
        none => plan.window_end is none
        some(length) => last Clock.monotonic returned start and plan.window_end == start + length
      }
  }

  // The window has begun by the time that it looks for room, which can be slow on a long path.
  claim before make_before_break(_, _) {
    after first_full_hop(_, _, _, _) returned _ { Clock.monotonic never called }
  }

  // That cutover makes every request, so its rules hold even for a call that never returns. The
  // only other way to the controller is the fallback, which does nothing unless it's interrupted.
  claim never uses Signalling except [
    make_before_break,
    cleanups.release_after_abort,
    cleanups.release_all_after_abort,
    cleanups.trim_after_abort,
    cleanups.trim_all_after_abort,
    cleanups.notify,
  ]
  claim if succeeds { has_not_fallen_back() }

  claim if succeeds { Signalling.notify never called or is_canceled returned true }

  // The rest is what the controller sees of a call that returns. These can't be `before` rules,
  // since a proof can't cover the calls that a cleanup makes after an abort.

  // All of the reservations come first, then the shifts, the releases and the trims.
  claim if succeeds {
    (after Signalling.shift(_, _) returned _ { Signalling.reserve never called })
      and (after Signalling.release(_, _) returned _ {
        Signalling.reserve never called and Signalling.shift never called
      })
      and (after Signalling.trim(_, _, _) returned _ {
        Signalling.reserve never called
          and Signalling.shift never called
          and Signalling.release never called
      })
  }

  // Traffic only moves if every hop confirmed, and none of it goes anywhere but the two paths.
  claim if succeeds {
    Signalling.shift never called or all_confirmed(links_of(proposed))
  }

  claim if succeeds {
    every Signalling.shift(flow, split) returned _ {
      flow == @id
        and split.old_path == @links
        and split.new_path == links_of(proposed)
        and split.old_percent + split.new_percent == 100
    }
  }

  // The flow takes the new path and bandwidth if the cutover commits.
  spec kept_path = if result is :committed { proposed.map(hop => hop.link) } else { @links }
  spec kept_bandwidth = if result is :committed { bandwidth } else { @bandwidth }

  // The flow ends up with all of its traffic on one path, and has released no link of that path.
  claim if result is :committed {
    all_confirmed(kept_path) and is_all_on_new_path()
  } else {
    is_all_on_old_path()
  }

  claim if succeeds {
    every Signalling.release(flow, link) returned _ { flow == @id and not kept_path.has(link) }
  }

  // It has released every other link that it held or asked for.
  claim if succeeds {
    every link in @links { kept_path.has(link) or Signalling.release(link: link) called }
  }

  claim if succeeds {
    after Signalling.reserve(_, link, _) returned _ {
      kept_path.has(link) or Signalling.release(link: link) called
    }
  }

  // It holds exactly its bandwidth on that path, since any link that was asked for more is trimmed.
  claim if succeeds {
    every Signalling.reserve(_, link, amount) returned _ {
      not kept_path.has(link) or amount >= kept_bandwidth
    }
  }

  claim if succeeds {
    after Signalling.reserve(_, link, amount) returned _ {
      not kept_path.has(link) or amount == kept_bandwidth or Signalling.trim(link: link) called
    }
  }

  claim if succeeds {
    every Signalling.trim(flow, link, amount) returned _ {
      flow == @id and kept_path.has(link) and amount == kept_bandwidth
    }
  }

  window_end = window.map(length => Clock.monotonic() + length)
  if first_full_hop(proposed, bandwidth, @links, @bandwidth) is some(hop) {
    return :rolled_back(:no_room(hop.link, hop.spare))
  }

  plan = Plan {
    flow: @id,
    old_bandwidth: @bandwidth,
    old_path: @links,
    new_bandwidth: bandwidth,
    new_path: links_of(proposed),
    steps,
    deadline,
    window_end,
  }

  // The caller has given up on the call, and has its notice. The flow is on no one path, so the
  // call ends in an abort, which closes the Flow just as an error in a step does.
  run_with_fallback(plan) else panic("the cutover was canceled, and is unfinished")
}

// Rolls back a cutover that a notice said was unfinished, and returns its flow, on the old path and
// with the old bandwidth.
//
// Finish each just once, before any other cutover of that flow. If this call is interrupted, it
// gives a notice that takes the place of the last. The first try at moving the traffic back has
// `deadline` to be applied.
export fn Flow.finish(cutover: Unfinished, deadline: Duration) waits -> Flow {
  require not cutover.old_path.is_empty(), "the old path has no links"
  require not cutover.new_path.is_empty(), "the new path has no links"
  require has_no_repeats(cutover.old_path), "the old path repeats a link"
  require has_no_repeats(cutover.new_path), "the new path repeats a link"
  require deadline > 0s, "the deadline must be positive"

  // One rollback, of this cutover, makes every request but the fallback's.
  claim progress.finish.calls.size <= 1
  claim before progress.finish(plan, _) {
    is_same_cutover(cutover, plan) and plan.deadline == deadline
  }

  claim never uses Signalling except [
    progress.finish,
    cleanups.release_after_abort,
    cleanups.release_all_after_abort,
    cleanups.trim_after_abort,
    cleanups.trim_all_after_abort,
    cleanups.notify,
  ]
  claim if succeeds { has_not_fallen_back() }

  claim if succeeds { Signalling.notify never called or is_canceled returned true }

  // The flow that it returns has all of its traffic on the old path, and holds nothing else.
  claim result.id == cutover.flow and result.bandwidth == cutover.old_bandwidth
  claim result.links == cutover.old_path and is_moved_back()
  claim every link in cutover.new_path {
    result.links.has(link) or Signalling.release(link: link) called
  }

  // Each shared link that held more is trimmed to the flow's bandwidth.
  claim if cutover.new_bandwidth > result.bandwidth {
    every link in cutover.new_path {
      not result.links.has(link) or Signalling.trim(result.id, link, result.bandwidth) called
    }
  }

  Unfinished { flow, old_bandwidth, old_path, new_bandwidth, new_path } = cutover
  plan = Plan { flow, old_bandwidth, old_path, new_bandwidth, new_path, steps: [], deadline }
  if not finish_with_fallback(plan) { panic("finishing was canceled, and is unfinished") }
  Flow { id: flow, bandwidth: old_bandwidth, links: old_path }
}

spec fn Flow.held_on(self, link: LinkId) -> Int {
  if @links.has(link) { @bandwidth } else { 0 }
}

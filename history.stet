// The words that claims use for a call's requests, and the controller's answers so far.

import ./outcome { Cause, Fault }
import ./paths { Bandwidth, LinkId }
import ./plan { Plan }
import ./requests { is_canceled, let_poll_end }
import ./signalling { FlowId, Signalling, Split }
import ./window { Allowance, allowance }

pub spec fn is_between_paths(plan: Plan, flow: FlowId, split: Split) -> Bool {
  flow == plan.flow
    and split.old_path == plan.old_path
    and split.new_path == plan.new_path
    and split.old_percent + split.new_percent == 100
}

// Whether no link of this path was released, and each trim left one of them with this bandwidth.
pub spec fn has_left_intact(flow: FlowId, path: [LinkId], bandwidth: Bandwidth) -> Bool {
  (every Signalling.release(whose, link) returned _ { whose == flow and not path.has(link) })
    and (every Signalling.trim(whose, link, amount) returned _ {
      whose == flow and path.has(link) and amount == bandwidth
    })
}

pub spec fn to_reserve(plan: Plan, link: LinkId) -> Bandwidth {
  if plan.old_path.has(link) {
    max(plan.old_bandwidth, plan.new_bandwidth)
  } else {
    plan.new_bandwidth
  }
}

pub spec fn has_trimmed_shared(plan: Plan, links: [LinkId]) -> Bool {
  Signalling.trim.calls.map(call => call.args.link) == links.filter(link => plan.old_path.has(link))
}

pub spec fn all_confirmed(links: [LinkId]) -> Bool {
  every link in links { Signalling.reserve(link: link) returned :confirmed(link) }
}

pub spec fn is_all_on_new_path() -> Bool {
  last Signalling.shift(_, split) returned :applied and split.new_percent == 100
}

// Whether each shift that may have put traffic on the new path was followed by one that moved it
// all back.
pub spec fn is_all_on_old_path() -> Bool {
  after Signalling.shift(_, split) returned answer {
    answer is :refused(_)
      or split.new_percent == 0
      or any Signalling.shift(_, later) returned :applied { later.new_percent == 0 }
  }
}

pub spec fn has_seen_window_close() -> Bool { allowance returned none }

// Whether the latest look at the clock gave a request this long.
pub spec fn was_just_allowed(plan: Plan, allowed: Allowance) -> Bool {
  last allowance(plan.deadline, plan.window_end) returned some(allowed)
}

// Whether the caller's poll has had a chance to end since the last request, if there was one.
pub spec fn has_paused_since_request() -> Bool {
  (after requests.reserve(_, _, _) returned _ { let_poll_end called })
    and (after requests.shift(_, _, _) returned _ { let_poll_end called })
}

// Whether it has looked for a cancel, and at the clock, since the last such chance.
pub spec fn has_looked_since_pause() -> Bool {
  after let_poll_end returned _ { is_canceled called and allowance called }
}

pub spec fn is_moved_back() -> Bool {
  last Signalling.shift(_, split) returned :applied and split.old_percent == 100
}

// Whether the answers, a cancel or the clock bear out the cause that's reported.
pub spec fn really_happened(plan: Plan, cause: Cause) -> Bool {
  match cause {
    :no_room(_, _) => false  // A plan is only made if there's room.
    :hop_failed(link, fault) => Signalling.shift never called
      and ((is_stopped_by(fault) and plan.new_path.get(Signalling.reserve.calls.size) == link)
        or any Signalling.reserve(_, asked, _) returned answer {
          asked == link and match answer {
            :confirmed(_) => false
            :refused(reason) => fault == :refused(reason)
            :malformed => fault is :malformed
            :timed_out | :canceled => fault is :timed_out | :canceled | :out_of_time
          }
        })
    :step_failed(percent, fault) => is_stopped_by(fault)
      or any Signalling.shift(_, split) returned answer {
        split.new_percent == percent and match answer {
          :applied => false
          :refused(reason) => fault == :refused(reason)
          :malformed => fault is :malformed
          :timed_out | :canceled => fault is :timed_out | :canceled | :out_of_time
        }
      }
  }
}

// Whether this kept the next request from being asked.
spec fn is_stopped_by(fault: Fault) -> Bool {
  (fault is :canceled and is_canceled returned true)
    or (fault is :out_of_time and has_seen_window_close())
}

// Sees that a call that's interrupted releases and trims what it safely can, and gives its notice.

import ./paths { Bandwidth, LinkId, has_no_repeats }
import ./progress {
  Next, Outcome, Stage, all_confirmed, finish, has_left_intact, is_all_on_new_path,
  is_all_on_old_path, is_moved_back, make_before_break,
}
import ./requests { Plan, is_canceled }
import ./signalling { FlowId, Notice, Signalling, Unfinished }

// Carries out a plan, with a fallback that's ready for an abort at any request. Returns none if
// a cancel leaves it unfinished.
pub fn run_with_fallback(plan: Plan) -> Outcome? {
  proved require has_no_repeats(plan.new_path) and plan.steps.last() == 100
  proved require not plan.new_path.is_empty()

  // The fallback has the cutover's plan, and stays for as long as the cutover lasts.
  claim before Fallback.idle(given) { given == plan }
  claim before Fallback.new(given, _) { given == plan }
  claim before make_before_break(given, _) { given == plan and Fallback.idle returned _ }
  claim before Fallback.dismiss(_, _) { make_before_break returned _ }

  // It covers each hop just before that's asked, and has no other cleanups until the first was.
  claim before Signalling.reserve(_, link, _) {
    last Fallback.cover(_, covered) returned _ and covered == link
  }

  claim before Fallback.cover(_, link) {
    plan.new_path.get(Signalling.reserve.calls.size) == link and Fallback.advance never called
  }

  claim before Fallback.new(_, _) { Signalling.reserve called }

  // It enters a stage once the one before is complete, and before any request of the new one.
  claim before Fallback.advance(_, stage) {
    match stage {
      :reserving => false
      :shifting => all_confirmed(plan.new_path) and Signalling.shift never called
      :committing => is_all_on_new_path()
      :rolling_back => is_all_on_old_path()
    }
  }

  // No stage is skipped, and traffic stays where it is once a path is to be released.
  claim if succeeds {
    Signalling.shift never called or Fallback.advance(stage: :shifting) called
  }

  claim if succeeds {
    (result is some(:committed)) == (Fallback.advance(stage: :committing) called)
  }

  claim if succeeds {
    after Fallback.advance(_, stage) returned _ {
      stage is :shifting or Signalling.shift never called
    }
  }

  // It's out of the shifting stage for good before the first release or trim, so a cutover is never
  // called unfinished once a path is being torn down.
  claim before Fallback.advance(_, _) {
    Signalling.release never called and Signalling.trim never called
  }

  claim if succeeds {
    (result is none) == (last Fallback.advance(_, stage) returned _ and stage is :shifting)
  }

  // Without an abort, the fallback adds no release or trim to the cutover's own.
  claim if succeeds { has_not_fallen_back() }
  claim if result is some(:committed) {
    has_left_intact(plan.flow, plan.new_path, plan.new_bandwidth)
  }

  claim if result is some(:rolled_back(_)) {
    has_left_intact(plan.flow, plan.old_path, plan.old_bandwidth)
  }

  // If the call was canceled once it had made a request, its notice says how it ended.
  claim if succeeds {
    Signalling.reserve never called
      or has_given_notice_if_canceled(plan, result is some(:committed), result is none)
  }

  claim if succeeds { Signalling.notify never called or is_canceled returned true }

  var fallback = Fallback.idle(plan)
  outcome = make_before_break(plan, next => fallback.prepare(next))
  prove fallback.plan == plan
  prove Signalling.notify never called
  prove Signalling.reserve never called
    or (fallback.pending is some(pending)
      and is_notice_of(plan, outcome is some(:committed), outcome is none, pending.notice))

  fallback.dismiss(was_canceled: outcome is none or is_canceled())
  outcome
}

// Finishes a cutover, which starts out just as it was left, with its traffic shifting. Returns
// false if a cancel leaves it unfinished again.
pub fn finish_with_fallback(plan: Plan) -> Bool {
  proved require not plan.new_path.is_empty()

  claim before Fallback.new(given, _) { given == plan }
  claim before finish(given, _) {
    given == plan and last Fallback.new(_, stage) returned _ and stage is :shifting
  }

  claim before Fallback.dismiss(_, _) { finish returned _ }

  // It leaves that stage once the traffic is back, and before the first release or trim.
  claim before Fallback.advance(_, stage) {
    stage is :rolling_back
      and is_moved_back()
      and Signalling.release never called
      and Signalling.trim never called
  }

  claim if succeeds { result == (Fallback.advance called) }
  claim if succeeds { has_not_fallen_back() }
  claim if succeeds { has_given_notice_if_canceled(plan, false, not result) }

  var fallback = Fallback.new(plan, :shifting)
  is_finished = finish(plan, next => fallback.prepare(next))
  fallback.dismiss(was_canceled: not is_finished or is_canceled())
  is_finished
}

spec fn has_given_notice_if_canceled(plan: Plan, is_committed: Bool, is_unfinished: Bool) -> Bool {
  Signalling.notify.calls.size <= 1
    and (Signalling.notify called) == (is_unfinished or last is_canceled returned true)
    and (after Signalling.notify(_) returned _ {
      Signalling.reserve never called
        and Signalling.shift never called
        and Signalling.release never called
        and Signalling.trim never called
    })
    and (every Signalling.notify(notice) returned _ {
      is_notice_of(plan, is_committed, is_unfinished, notice)
    })
}

spec fn is_notice_of(plan: Plan, is_committed: Bool, is_unfinished: Bool, notice: Notice) -> Bool {
  match notice {
    :committed(flow, bandwidth, path) =>
      is_committed and (flow, bandwidth, path) == (plan.flow, plan.new_bandwidth, plan.new_path)
    :rolled_back(flow, bandwidth, path) => not is_committed
      and not is_unfinished
      and (flow, bandwidth, path) == (plan.flow, plan.old_bandwidth, plan.old_path)
    :unfinished(cutover) => is_unfinished and is_same_cutover(cutover, plan)
  }
}

// Whether nothing at all has been asked of the controller.
spec fn is_silent() -> Bool {
  has_not_fallen_back()
    and Signalling.release never called
    and Signalling.trim never called
    and Signalling.notify never called
}

// Whether none of the cleanups that release or trim has run.
pub spec fn has_not_fallen_back() -> Bool {
  release_after_abort never called
    and tear_down_after_abort never called
    and trim_after_abort never called
    and trim_all_after_abort never called
}

pub spec fn is_same_cutover(cutover: Unfinished, plan: Plan) -> Bool {
  cutover.flow == plan.flow
    and (cutover.old_bandwidth, cutover.new_bandwidth) == (plan.old_bandwidth, plan.new_bandwidth)
    and (cutover.old_path, cutover.new_path) == (plan.old_path, plan.new_path)
}

// An abort skips `must finish`, but it does run cleanups, and one that aborts too doesn't stop the
// others. It only runs those that were made beforehand, newest first, so the notice is made first.
unique type Fallback {
  plan: Plan,
  stage: Stage,
  pending: PendingNotice?,
  releases: List<Release>,
  trims: List<Trim>,
}

unique type PendingNotice { notice: Notice } cleanup notify(notice)

// Each link has its own, so a router that's down doesn't strand the rest of a path.
unique type Release { flow: FlowId, link: LinkId } cleanup release_after_abort(flow, link)

unique type Trim { flow: FlowId, link: LinkId, bandwidth: Bandwidth }
  cleanup trim_after_abort(flow, link, bandwidth)

// Stands in for those while they're being made or canceled, since the caller's limit on time can
// abort any loop. It can't replace them: in a native library, a cleanup that's made during an abort
// doesn't run, so the first release that failed would be the last.
unique type Teardown { plan: Plan, stage: Stage, trimming: Trimming? }
  cleanup tear_down_after_abort(plan, stage)

// It's a cleanup of its own, so that the trims are made even if a release fails.
unique type Trimming { plan: Plan, stage: Stage } cleanup trim_all_after_abort(plan, stage)

fn Teardown.new(plan: Plan, stage: Stage) -> Teardown {
  claim result.plan == plan and result.stage == stage
  claim match result.trimming {
    some(trimming) => trimming.plan == plan and trimming.stage == stage
    none => every link in plan.new_path { trimmed_to(plan, stage, link) is none }
  }

  has_trims = plan.has_excess_over(kept_bandwidth(plan, stage))
  Teardown { plan, stage, trimming: if has_trims { Trimming { plan, stage } } else { none } }
}

fn Teardown.cancel(take self) {
  if @trimming.take() is some(trimming) { trimming.cancel_cleanup() }
  @cancel_cleanup()
}

// It has no cleanups, so a call that's stopped before its first request signals nothing.
fn Fallback.idle(take plan: Plan) -> Fallback {
  claim result.plan == plan and result.stage is :reserving
  claim result.pending is none and result.releases.is_empty() and result.trims.is_empty()

  // Growing this takes more memory, and could reach the caller's limit with half a path reserved.
  var releases = List<Release>()
  releases.reserve(plan.new_path.size)
  Fallback { plan, stage: :reserving, pending: none, releases, trims: [] }
}

fn Fallback.prepare(edit self, next: Next) {
  claim @plan == old @plan
  claim if succeeds { is_silent() }

  match next {
    :hop(link) => @cover(link)
    :stage(stage) => @advance(stage)
  }
}

// Adds what it takes to undo one more hop of the new path.
fn Fallback.cover(edit self, link: LinkId) {
  claim @plan == old @plan and @stage == old @stage
  claim if succeeds { is_silent() }
  claim @pending is some(pending)
    and pending.notice == match old @pending {
      some(former) => former.notice
      none => :rolled_back(@plan.flow, @plan.old_bandwidth, @plan.old_path)
    }

  claim if @plan.old_path.has(link) {
    @released() == (old self).released()
  } else {
    @released() == (old self).released() + [(@plan.flow, link)]
  }

  claim if @plan.old_path.has(link) and @plan.new_bandwidth > @plan.old_bandwidth {
    @trimmed() == (old self).trimmed() + [(@plan.flow, link, @plan.old_bandwidth)]
  } else {
    @trimmed() == (old self).trimmed()
  }

  if @pending is none {
    @pending = PendingNotice { notice: notice_at(@plan, :reserving) }
  }

  if not @plan.old_path.has(link) {
    @releases.push(Release { flow: @plan.flow, link })
  } else if @plan.has_excess_over(@plan.old_bandwidth) {
    @trims.push(Trim { flow: @plan.flow, link, bandwidth: @plan.old_bandwidth })
  }
}

spec fn Fallback.released(self) -> [(FlowId, LinkId)] {
  @releases.map(release => (release.flow, release.link))
}

spec fn Fallback.trimmed(self) -> [(FlowId, LinkId, Bandwidth)] {
  @trims.map(trim => (trim.flow, trim.link, trim.bandwidth))
}

// It doesn't know how far the stage will get, so it may repeat a release or a trim, or make one for
// a hop that was never asked. Neither changes anything.
fn Fallback.new(take plan: Plan, stage: Stage) -> Fallback {
  claim result.plan == plan and result.is_ready_for(stage)
  claim if succeeds { is_silent() }

  // Until then, what stands in for its cleanups is for the same stage.
  claim before Teardown.new(given, at) { given == plan and at == stage }
  claim stage is :shifting or Teardown.new called

  pending = PendingNotice { notice: notice_at(plan, stage) }
  if stage is :shifting {
    return Fallback { plan, stage, pending, releases: [], trims: [] }
  }

  (kept, abandoned) = kept_and_abandoned(plan, stage)
  stand_in = Teardown.new(plan, stage)
  bandwidth = kept_bandwidth(plan, stage)
  var trims = List<Trim>()
  if plan.has_excess_over(bandwidth) {
    for link in plan.new_path {
      if plan.old_path.has(link) { trims.push(Trim { flow: plan.flow, link, bandwidth }) }
    }
  }

  var releases = List<Release>()
  for link in abandoned {
    if not kept.has(link) { releases.push(Release { flow: plan.flow, link }) }
  }

  stand_in.cancel()
  Fallback { plan, stage, pending, releases, trims }
}

fn Fallback.advance(edit self, stage: Stage) {
  claim @plan == old @plan and @is_ready_for(stage)
  claim if succeeds { is_silent() }
  claim never uses Teardown.new except [Fallback.leave_stage, Fallback.new]
  claim before Fallback.leave_stage(left) { left.plan == old @plan and left.stage == old @stage }
  claim before Fallback.new(given, at) { given == old @plan and at == stage }

  @leave_stage()
  self = Fallback.new(copy @plan, stage)
}

fn Fallback.leave_stage(edit self) {
  claim @plan == old @plan and @pending is none and @releases.is_empty() and @trims.is_empty()
  claim if succeeds { is_silent() }

  // Its notice stands until the end, so what stands in for its cleanups is for the same stage.
  claim before Teardown.new(given, at) { given == old @plan and at == old @stage }
  claim ((old @releases).is_empty() and (old @trims).is_empty()) or Teardown.new called

  if not @releases.is_empty() or not @trims.is_empty() {
    stand_in = Teardown.new(@plan, @stage)
    @cancel_requests()
    stand_in.cancel()
  }

  // The old notice is now false, so it goes before a limit on memory can abort making the new one.
  if @pending.take() is some(outdated) { outdated.cancel_cleanup() }
}

// A cancel isn't an abort, so the call has made its releases and trims, and only the notice is
// left.
fn Fallback.dismiss(take self, was_canceled: Bool) {
  claim if succeeds {
    has_not_fallen_back() and Signalling.release never called and Signalling.trim never called
  }

  claim if succeeds {
    if was_canceled and @pending is some(pending) {
      Signalling.notify.calls.size == 1
        and every Signalling.notify(notice) returned _ { notice == pending.notice }
    } else {
      Signalling.notify never called
    }
  }

  @cancel_requests()
  if @pending.take() is some(pending) {
    if was_canceled { as_cleanup(() => notify(pending.notice)) }
    pending.cancel_cleanup()
  }
}

fn Fallback.cancel_requests(edit self) {
  for unneeded in take replace(edit @releases, []) { unneeded.cancel_cleanup() }
  for unneeded in take replace(edit @trims, []) { unneeded.cancel_cleanup() }
}

fn notice_at(plan: Plan, stage: Stage) -> Notice {
  Plan { flow, old_bandwidth, old_path, new_bandwidth, new_path, .. } = plan
  match stage {
    :reserving | :rolling_back => :rolled_back(flow, old_bandwidth, old_path)
    :shifting => :unfinished(Unfinished { flow, old_bandwidth, old_path, new_bandwidth, new_path })
    :committing => :committed(flow, new_bandwidth, new_path)
  }
}

// Returns the path that an abort at this stage leaves the flow on, and then the other.
fn kept_and_abandoned(plan: Plan, stage: Stage) -> ([LinkId], [LinkId]) {
  if stage is :committing {
    (plan.new_path[..], plan.old_path[..])
  } else {
    (plan.old_path[..], plan.new_path[..])
  }
}

fn kept_bandwidth(plan: Plan, stage: Stage) -> Bandwidth {
  if stage is :committing { plan.new_bandwidth } else { plan.old_bandwidth }
}

// Whether its cleanups only release links that the notice says have no traffic, and all of those,
// and make just that stage's trims.
spec fn Fallback.is_ready_for(self, stage: Stage) -> Bool {
  @stage == stage
    and @only_trims_for(stage)
    and @pending is some(pending)
    and match pending.notice {
      :committed(flow, bandwidth, path) => stage is :committing
        and (flow, bandwidth, path) == (@plan.flow, @plan.new_bandwidth, @plan.new_path)
        and @only_releases(@plan.old_path, keeping: path)
      :rolled_back(flow, bandwidth, path) => stage is :reserving | :rolling_back
        and (flow, bandwidth, path) == (@plan.flow, @plan.old_bandwidth, @plan.old_path)
        and @only_releases(@plan.new_path, keeping: path)
      :unfinished(cutover) =>
        stage is :shifting and is_same_cutover(cutover, @plan) and @releases.is_empty()
    }
}

spec fn Fallback.only_releases(self, links: [LinkId], keeping: [LinkId]) -> Bool {
  (every release in @releases {
    release.flow == @plan.flow and links.has(release.link) and not keeping.has(release.link)
  })
    and (every link in links {
      keeping.has(link) or any release in @releases { release.link == link }
    })
}

spec fn Fallback.only_trims_for(self, stage: Stage) -> Bool {
  (every trim in @trims {
    trim.flow == @plan.flow and trimmed_to(@plan, stage, trim.link) == trim.bandwidth
  })
    and (every link in @plan.new_path {
      trimmed_to(@plan, stage, link) is none or any trim in @trims { trim.link == link }
    })
}

// What an abort at this stage has to trim a link to, if anything.
spec fn trimmed_to(plan: Plan, stage: Stage, link: LinkId) -> Bandwidth? {
  Plan { old_bandwidth, new_bandwidth, .. } = plan
  is_shared = plan.old_path.has(link) and plan.new_path.has(link)
  match stage {
    :reserving | :rolling_back if is_shared and new_bandwidth > old_bandwidth => old_bandwidth
    :committing if is_shared and new_bandwidth < old_bandwidth => new_bandwidth
    else => none
  }
}

fn release_after_abort(flow: FlowId, link: LinkId) {
  claim never uses Signalling except [Signalling.release]
  claim before Signalling.release(whose, released) { whose == flow and released == link }
  claim Signalling.release called

  Signalling.release(flow, link)
}

fn tear_down_after_abort(plan: Plan, stage: Stage) {
  claim never uses Signalling except [Signalling.release]

  // It never releases a shared link, wherever on the paths that is.
  claim before Signalling.release(flow, link) {
    flow == plan.flow and is_left_behind(plan, stage, link)
  }

  claim every link in plan.old_path + plan.new_path {
    not is_left_behind(plan, stage, link) or Signalling.release(link: link) called
  }

  if stage is :shifting { return }
  (kept, abandoned) = kept_and_abandoned(plan, stage)
  requests.release(plan.flow, abandoned, keeping: kept)
}

// Whether a link is only on the path that has none of the traffic at this stage.
spec fn is_left_behind(plan: Plan, stage: Stage, link: LinkId) -> Bool {
  match stage {
    :reserving | :rolling_back => plan.new_path.has(link) and not plan.old_path.has(link)
    :shifting => false
    :committing => plan.old_path.has(link) and not plan.new_path.has(link)
  }
}

fn trim_after_abort(flow: FlowId, link: LinkId, bandwidth: Bandwidth) {
  claim never uses Signalling except [Signalling.trim]
  claim before Signalling.trim(whose, trimmed, amount) {
    whose == flow and trimmed == link and amount == bandwidth
  }

  claim Signalling.trim called

  Signalling.trim(flow, link, bandwidth)
}

fn trim_all_after_abort(plan: Plan, stage: Stage) {
  claim never uses Signalling except [Signalling.trim]
  claim before Signalling.trim(flow, link, amount) {
    flow == plan.flow and trimmed_to(plan, stage, link) == amount
  }

  claim every link in plan.new_path {
    trimmed_to(plan, stage, link) is none or Signalling.trim(link: link) called
  }

  if stage is :shifting { return }
  requests.trim(plan, plan.new_path, kept_bandwidth(plan, stage))
}

fn notify(notice: Notice) {
  claim never uses Signalling except [Signalling.notify]
  claim Signalling.notify.calls.map(call => call.args.notice) == [notice]

  Signalling.notify(notice)
}

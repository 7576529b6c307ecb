// Holds the cleanups that suit how far a call has got, in case it's interrupted.
//
// A call takes its Fallback through three steps, in the order of this file:
// 1. `start_cutover` or `start_finishing` makes it.
// 2. `prepare_for` updates its cleanups before each hop and each stage.
// 3. `dismiss` cancels them once the call has ended. If the call is aborted first, they run.

import ./cleanups {
  PendingNotice, Release, ReleaseStandIn, Trim, has_not_fallen_back, notify, trimmed_to,
}
import ./paths { Bandwidth, LinkId }
import ./plan { Plan, Stage }
import ./progress { Next }
import ./signalling { FlowId, Notice, Signalling, Unfinished }

// An abort skips `must finish`, but it does run cleanups, and one that aborts too doesn't stop the
// others. It only runs those that were made beforehand, newest first, so the notice is made first.
pub unique type Fallback {
  pub readonly plan: Plan,
  stage: Stage,
  pub readonly pending: PendingNotice?,
  releases: List<Release>,
  trims: List<Trim>,
}

// It has no cleanups yet, so a call that's stopped before its first request signals nothing.
pub fn Fallback.start_cutover(take plan: Plan) -> Fallback {
  claim result.plan == plan and result.stage is :reserving
  claim result.pending is none and result.releases.is_empty() and result.trims.is_empty()

  // Growing this takes more memory, and could reach the caller's limit with half a path reserved.
  var releases = List<Release>()
  releases.reserve(plan.new_path.size)
  Fallback { plan, stage: :reserving, pending: none, releases, trims: [] }
}

// A cutover that's being finished starts out just as it was left, with its traffic shifting.
pub fn Fallback.start_finishing(take plan: Plan) -> Fallback {
  claim result.plan == plan and result.is_ready_for(:shifting)
  claim if succeeds { is_silent() }

  Fallback.armed_for(plan, :shifting)
}

pub fn Fallback.prepare_for(edit self, next: Next) {
  claim @plan == old @plan
  claim if succeeds { is_silent() }

  match next {
    :hop(link) => @prepare_for_hop(link)
    :stage(stage) => @prepare_for_stage(stage)
  }
}

// Adds what it takes to undo one more hop of the new path.
fn Fallback.prepare_for_hop(edit self, link: LinkId) {
  claim @plan == old @plan and @stage == old @stage
  claim if succeeds { is_silent() }
  claim @pending is some(pending)
    and pending.notice == match old @pending {
      some(former) => former.notice
      none => :rolled_back(@plan.flow, @plan.old_bandwidth, @plan.old_path)
    }

  claim if @plan.old_path.has(link) {
    @released() == (old self).released()
  } else {
    @released() == (old self).released() + [(@plan.flow, link)]
  }

  claim if @plan.old_path.has(link) and @plan.new_bandwidth > @plan.old_bandwidth {
    @trimmed() == (old self).trimmed() + [(@plan.flow, link, @plan.old_bandwidth)]
  } else {
    @trimmed() == (old self).trimmed()
  }

  if @pending is none { @pending = PendingNotice.new(notice_at(@plan, :reserving)) }

  if @plan.must_release(:reserving, link) {
    @releases.push(Release.new(@plan.flow, link))
  } else if @plan.shared_trim(:reserving) is some(bandwidth) {
    @trims.push(Trim.new(@plan.flow, link, bandwidth))
  }
}

// Replaces its cleanups with those of the stage that's about to begin.
fn Fallback.prepare_for_stage(edit self, stage: Stage) {
  claim @plan == old @plan and @is_ready_for(stage)
  claim if succeeds { is_silent() }
  claim never uses ReleaseStandIn.new except [Fallback.disarm, Fallback.armed_for]
  claim before Fallback.disarm(left) { left.plan == old @plan and left.stage == old @stage }
  claim before Fallback.armed_for(given, at) { given == old @plan and at == stage }

  @disarm()
  self = Fallback.armed_for(copy @plan, stage)
}

// Cancels its cleanups, and gives the notice if the call was canceled. A cancel isn't an abort, so
// the call has made its own releases and trims.
pub fn Fallback.dismiss(take self, was_canceled: Bool) {
  claim if succeeds {
    has_not_fallen_back() and Signalling.release never called and Signalling.trim never called
  }

  claim if succeeds {
    if was_canceled and @pending is some(pending) {
      Signalling.notify.calls.size == 1
        and every Signalling.notify(notice) returned _ { notice == pending.notice }
    } else {
      Signalling.notify never called
    }
  }

  @cancel_releases_and_trims()
  if @pending.take() is some(pending) {
    if was_canceled { as_cleanup(() => notify(pending.notice)) }
    pending.cancel()
  }
}

// Makes all of a stage's cleanups. It doesn't know how far the stage will get, so they may repeat a
// release or a trim, or make one for a hop that was never asked. Neither changes anything.
fn Fallback.armed_for(take plan: Plan, stage: Stage) -> Fallback {
  claim result.plan == plan and result.is_ready_for(stage)
  claim if succeeds { is_silent() }

  // What stands in until they're made is for the same stage.
  claim before ReleaseStandIn.new(given, at) { given == plan and at == stage }
  claim stage is :shifting or ReleaseStandIn.new called

  pending = PendingNotice.new(notice_at(plan, stage))
  if stage is :shifting {
    return Fallback { plan, stage, pending, releases: [], trims: [] }
  }

  stand_in = ReleaseStandIn.new(plan, stage)
  var trims = List<Trim>()
  if plan.shared_trim(stage) is some(bandwidth) {
    for link in plan.new_path {
      if plan.is_shared(link) { trims.push(Trim.new(plan.flow, link, bandwidth)) }
    }
  }

  var releases = List<Release>()
  for link in plan.abandoned_path(stage) {
    if plan.must_release(stage, link) { releases.push(Release.new(plan.flow, link)) }
  }

  stand_in.cancel()
  Fallback { plan, stage, pending, releases, trims }
}

// Cancels all of its cleanups.
fn Fallback.disarm(edit self) {
  claim @plan == old @plan and @pending is none and @releases.is_empty() and @trims.is_empty()
  claim if succeeds { is_silent() }

  // Its notice stands until the end, so what stands in for its cleanups is for the same stage.
  claim before ReleaseStandIn.new(given, at) { given == old @plan and at == old @stage }
  claim ((old @releases).is_empty() and (old @trims).is_empty()) or ReleaseStandIn.new called

  if not @releases.is_empty() or not @trims.is_empty() {
    stand_in = ReleaseStandIn.new(@plan, @stage)
    @cancel_releases_and_trims()
    stand_in.cancel()
  }

  // The old notice is now false, so it goes before a limit on memory can abort making the new one.
  if @pending.take() is some(outdated) { outdated.cancel() }
}

fn Fallback.cancel_releases_and_trims(edit self) {
  for unneeded in take replace(edit @releases, []) { unneeded.cancel() }
  for unneeded in take replace(edit @trims, []) { unneeded.cancel() }
}

fn notice_at(plan: Plan, stage: Stage) -> Notice {
  Plan { flow, old_bandwidth, old_path, new_bandwidth, new_path, .. } = plan
  match stage {
    :reserving | :rolling_back => :rolled_back(flow, old_bandwidth, old_path)
    :shifting => :unfinished(Unfinished { flow, old_bandwidth, old_path, new_bandwidth, new_path })
    :committing => :committed(flow, new_bandwidth, new_path)
  }
}

// Whether its cleanups only release links that the notice says have no traffic, and all of those,
// and make just that stage's trims.
spec fn Fallback.is_ready_for(self, stage: Stage) -> Bool {
  @stage == stage
    and @only_trims_for(stage)
    and @pending is some(pending)
    and match pending.notice {
      :committed(flow, bandwidth, path) => stage is :committing
        and (flow, bandwidth, path) == (@plan.flow, @plan.new_bandwidth, @plan.new_path)
        and @only_releases(@plan.old_path, keeping: path)
      :rolled_back(flow, bandwidth, path) => stage is :reserving | :rolling_back
        and (flow, bandwidth, path) == (@plan.flow, @plan.old_bandwidth, @plan.old_path)
        and @only_releases(@plan.new_path, keeping: path)
      :unfinished(cutover) =>
        stage is :shifting and is_same_cutover(cutover, @plan) and @releases.is_empty()
    }
}

spec fn Fallback.only_releases(self, links: [LinkId], keeping: [LinkId]) -> Bool {
  (every release in @releases {
    release.flow == @plan.flow and links.has(release.link) and not keeping.has(release.link)
  })
    and (every link in links {
      keeping.has(link) or any release in @releases { release.link == link }
    })
}

spec fn Fallback.only_trims_for(self, stage: Stage) -> Bool {
  (every trim in @trims {
    trim.flow == @plan.flow and trimmed_to(@plan, stage, trim.link) == trim.bandwidth
  })
    and (every link in @plan.new_path {
      trimmed_to(@plan, stage, link) is none or any trim in @trims { trim.link == link }
    })
}

spec fn Fallback.released(self) -> [(FlowId, LinkId)] {
  @releases.map(release => (release.flow, release.link))
}

spec fn Fallback.trimmed(self) -> [(FlowId, LinkId, Bandwidth)] {
  @trims.map(trim => (trim.flow, trim.link, trim.bandwidth))
}

// Whether nothing at all has been asked of the controller.
spec fn is_silent() -> Bool {
  has_not_fallen_back()
    and Signalling.release never called
    and Signalling.trim never called
    and Signalling.notify never called
}

pub spec fn is_same_cutover(cutover: Unfinished, plan: Plan) -> Bool {
  cutover.flow == plan.flow
    and (cutover.old_bandwidth, cutover.new_bandwidth) == (plan.old_bandwidth, plan.new_bandwidth)
    and (cutover.old_path, cutover.new_path) == (plan.old_path, plan.new_path)
}

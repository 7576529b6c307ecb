// Ends a cutover whose call was aborted by an error or a panic in the controller's code.

import ./paths { LinkId, has_no_repeats }
import ./progress {
  Outcome, Stage, all_confirmed, is_all_on_new_path, is_all_on_old_path, make_before_break,
}
import ./requests { Plan, move_traffic_back, release }
import ./signalling { FlowId, Signalling }

// Carries out a plan, with a fallback that's ready for an abort at any request.
pub fn run_with_fallback(plan: Plan) -> Outcome {
  proved require has_no_repeats(plan.new_path) and plan.steps.last() == 100

  // The fallback has the cutover's plan, and stays for as long as the cutover lasts.
  claim before Fallback.new(given, _) { given == plan }
  claim before make_before_break(given, _) {
    given == plan and last Fallback.new(_, stage) returned _ and stage is :reserving
  }

  claim before Fallback.dismiss(_) { make_before_break returned _ }

  // It enters a stage once the one before is complete, and before any request of the new one.
  claim before Fallback.advance(_, stage) {
    match stage {
      :reserving => false
      :shifting => all_confirmed(plan.new_path) and Signalling.shift never called
      :committing => is_all_on_new_path()
      :rolling_back => is_all_on_old_path()
    }
  }

  // No stage is skipped, and traffic stays where it is once a path is to be released.
  claim if succeeds {
    Signalling.shift never called or Fallback.advance(stage: :shifting) called
  }

  claim if succeeds {
    (result is :committed) == (Fallback.advance(stage: :committing) called)
  }

  claim if succeeds {
    after Fallback.advance(_, stage) returned _ {
      stage is :shifting or Signalling.shift never called
    }
  }

  // It's out of the shifting stage for good before the first release, so an abort can't lead to a
  // shift that names a path that's being torn down.
  claim before Fallback.advance(_, _) { Signalling.release never called }
  claim if succeeds {
    not (last Fallback.advance(_, stage) returned _ and stage is :shifting)
  }

  var fallback = Fallback.new(plan, :reserving)
  outcome = make_before_break(plan, stage => fallback.advance(stage))
  fallback.dismiss()
  outcome
}

// An abort skips `must finish`, but it does run cleanups, and one that aborts too doesn't stop the
// others. It only runs those that were made beforehand.
unique type Fallback { plan: Plan, retreat: Retreat?, releases: List<Release> }

// While traffic is shifting there's just this one, because the new path has to stay if moving the
// traffic back aborts too.
unique type Retreat { plan: Plan } cleanup retreat_after_abort(plan)

// At other times each link has its own, so a router that's down doesn't strand the rest of a path.
unique type Release { flow: FlowId, link: LinkId } cleanup release_after_abort(flow, link)

// It doesn't know how far the stage will get, so it may repeat a release, or release a hop that was
// never asked. Neither changes anything.
fn Fallback.new(take plan: Plan, stage: Stage) -> Fallback {
  claim result.plan == plan and result.is_ready_for(stage)

  if stage is :shifting {
    return Fallback { plan, retreat: Retreat { plan }, releases: [] }
  }

  kept = if stage is :committing { plan.new_path } else { plan.old_path }
  abandoned = if stage is :committing { plan.old_path } else { plan.new_path }
  var releases = List<Release>()
  for link in abandoned {
    if not kept.has(link) { releases.push(Release { flow: plan.flow, link }) }
  }

  Fallback { plan, retreat: none, releases }
}

fn Fallback.advance(edit self, stage: Stage) {
  claim @plan == old @plan and @is_ready_for(stage)

  // This goes first. A limit on memory could abort the next line, and traffic mustn't then move
  // back to a path that's been released.
  if @retreat.take() is some(retreat) { retreat.cancel_cleanup() }
  replace(edit self, Fallback.new(@plan, stage)).cancel_cleanups()
}

fn Fallback.dismiss(take self) { @cancel_cleanups() }

fn Fallback.cancel_cleanups(take self) {
  Fallback { retreat, releases, .. } = take self
  if take retreat is some(unneeded) { unneeded.cancel_cleanup() }
  for unneeded in take releases { unneeded.cancel_cleanup() }
}

// Whether its cleanups are just those that would end a cutover that was aborted at this stage.
spec fn Fallback.is_ready_for(self, stage: Stage) -> Bool {
  match stage {
    :shifting => @retreat is some(retreat) and retreat.plan == @plan and @releases.is_empty()
    :committing => @only_releases(@plan.old_path, keeping: @plan.new_path)
    :reserving | :rolling_back => @only_releases(@plan.new_path, keeping: @plan.old_path)
  }
}

spec fn Fallback.only_releases(self, links: [LinkId], keeping: [LinkId]) -> Bool {
  @retreat is none
    and (every release in @releases {
      release.flow == @plan.flow and links.has(release.link) and not keeping.has(release.link)
    })
    and (every link in links {
      keeping.has(link) or any release in @releases { release.link == link }
    })
}

fn release_after_abort(flow: FlowId, link: LinkId) {
  claim never uses Signalling except [Signalling.release]
  claim before Signalling.release(whose, released) { whose == flow and released == link }
  claim Signalling.release called

  Signalling.release(flow, link)
}

fn retreat_after_abort(plan: Plan) {
  claim never uses Signalling.reserve

  // It only moves traffic back, and before it releases anything.
  claim before Signalling.shift(flow, split) {
    flow == plan.flow
      and split.old_path == plan.old_path
      and split.new_path == plan.new_path
      and split.old_percent == 100
      and split.new_percent == 0
      and not Signalling.release called
  }

  // It never releases a link of the old path, wherever on that path a shared link is.
  claim before Signalling.release(flow, link) {
    flow == plan.flow and plan.new_path.has(link) and not plan.old_path.has(link)
  }

  // Nothing is released until the controller says that the traffic is back.
  claim before Signalling.release(_, _) { last Signalling.shift(_, _) returned :applied }

  // It ends with the traffic back, and with nothing left on the new path.
  claim last Signalling.shift(_, _) returned :applied
  claim every link in plan.new_path {
    plan.old_path.has(link) or Signalling.release(link: link) called
  }

  move_traffic_back(plan)
  release(plan.flow, plan.new_path, keeping: plan.old_path)
}

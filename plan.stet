// What a cutover is to do, and which links it has to release or trim if it ends at each stage.
//
// Commits, rollbacks and the cleanups after an abort all ask here.

import ./paths { Bandwidth, LinkId }
import ./signalling { FlowId, Percent }
import ./window { WindowEnd }

pub data Plan {
  flow: FlowId,
  old_bandwidth: Bandwidth,
  old_path: List<LinkId>,
  new_bandwidth: Bandwidth,
  new_path: List<LinkId>,
  steps: List<Percent>,
  deadline: Duration,
  window_end: WindowEnd = none,
}

// In the last two stages, all of the traffic is on one path, and the other is being released.
pub type Stage = reserving | shifting | committing | rolling_back

// Returns the path that the flow gives up. While traffic is shifting, it needs both.
pub fn Plan.abandoned_path(self, stage: Stage) -> [LinkId] {
  match stage {
    :reserving | :rolling_back => @new_path[..]
    :shifting => []
    :committing => @old_path[..]
  }
}

// Whether a link of the abandoned path has to be released, which it does unless it's shared.
pub fn Plan.must_release(self, stage: Stage, link: LinkId) -> Bool {
  if stage is :committing { not @new_path.has(link) } else { not @old_path.has(link) }
}

// Returns what the shared links have to be trimmed to, or none if they hold no more than they need.
pub fn Plan.shared_trim(self, stage: Stage) -> Bandwidth? {
  match stage {
    :reserving | :rolling_back if @new_bandwidth > @old_bandwidth => @old_bandwidth
    :committing if @new_bandwidth < @old_bandwidth => @new_bandwidth
    else => none
  }
}

// Whether a link of the new path is on the old one too.
pub fn Plan.is_shared(self, link: LinkId) -> Bool { @old_path.has(link) }

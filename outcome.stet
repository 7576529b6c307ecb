// What a cutover returns.

import ./paths { Bandwidth, LinkId }
import ./signalling { Percent }

// How a cutover ended.
pub type Outcome =
  | committed           // All of the traffic is on the new path, and the old one is released.
  | rolled_back(Cause)  // All of the traffic is on the old path, and the new one is released.

// Why a cutover was rolled back.
pub type Cause =
  | no_room(link: LinkId, spare: Bandwidth)  // The flow doesn't fit here, so nothing was signalled.
  | hop_failed(link: LinkId, fault: Fault)  // This hop didn't confirm, so no traffic moved.
  | step_failed(percent: Percent, fault: Fault)  // This step wasn't applied.

// Why a hop didn't confirm, or a step wasn't applied.
pub type Fault =
  | refused(Text)  // The controller refused, for this reason.
  | timed_out      // There was no answer within the deadline.
  | malformed      // The answer was invalid, such as a confirmation that named another link.
  | canceled       // The caller gave up on the cutover.
  | out_of_time    // The cutover's window closed first, so the router isn't to blame.

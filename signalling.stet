// What the library asks of the controller.

import ./paths { Bandwidth, LinkId }

// The controller's name for a flow.
pub type FlowId = distinct u64

// A share of a flow's traffic.
pub type Percent = Int where 0 <= it <= 100

// How a flow's traffic is to be divided between its two paths. The shares add up to 100.
pub data Split {
  old_path: List<LinkId>,
  old_percent: Percent,
  new_path: List<LinkId>,
  new_percent: Percent,
}

// Where a call that was interrupted left its flow.
pub type Notice =
  // All of the traffic is on this path, which is the new one, with the new bandwidth.
  | committed(flow: FlowId, bandwidth: Bandwidth, path: List<LinkId>)
  // All of the traffic is on this path, which is the old one, with the old bandwidth.
  | rolled_back(flow: FlowId, bandwidth: Bandwidth, path: List<LinkId>)
  // Both paths are still reserved, and either may have some of the traffic.
  | unfinished(Unfinished)

// All that it takes to finish a cutover that was interrupted while traffic was moving.
pub data Unfinished {
  flow: FlowId,
  old_bandwidth: Bandwidth,
  old_path: List<LinkId>,
  new_bandwidth: Bandwidth,
  new_path: List<LinkId>,
}

// The controller's way of reaching the network.
//
// A flow's requests have to reach each device in the order that they were made, even one that the
// library has stopped waiting for. A request that arrived late would undo the rollback after it.
pub port Signalling {
  // Makes the flow's one reservation on the link `bandwidth` in total. If the flow already holds
  // that much there, as on a shared link, nothing more is charged. A confirmation names the link
  // that it came from. A refusal gives a reason, and leaves what the flow holds there as it was.
  reserve(flow: FlowId, link: LinkId, bandwidth: Bandwidth) within forever
    -> confirmed(LinkId) | refused(Text)
    guarded claim if result is :confirmed(named) { named == link }

  // Sets both of the flow's weights at once, and answers when they're in force. A refusal gives a
  // reason, and leaves the weights as they were.
  shift(flow: FlowId, split: Split) within forever -> applied | refused(Text)

  // Gives up the flow's reservation on the link, if it has one. The library doesn't wait for the
  // hop, which may be down, so the controller has to queue the request and see it through.
  release(flow: FlowId, link: LinkId)

  // Lowers the flow's reservation on the link to `bandwidth`, and does nothing if it's no higher.
  // As with a release, the controller has to queue the request and see it through.
  trim(flow: FlowId, link: LinkId, bandwidth: Bandwidth)

  // Takes the last word of a call that was interrupted by an error, a panic, a drop or a cancel.
  // It may run inside the drop, so it has to record the notice and leave acting on it for later.
  notify(notice: Notice)
}

import ./network { Network, Reply, bandwidth, flow_id, hops, path }
import ./progress { Fault }
import ./signalling { Signalling }

// Each test's flow starts on links 1 and 2.
with Signalling = Network.new([1, 2])

fn new_flow() -> Flow { Flow.new(flow_id, bandwidth, path([1, 2])) }

fn reply_with(replies: [Reply]) {
  for reply in replies { Signalling.replies.push_back(reply) }
}

fn requests() -> Text { Signalling.log.join(", ") }

// Whether the library and the network agree that the flow is on this path, and on no other.
fn is_on(flow: Flow, ids: [u64]) -> Bool {
  flow.path() == path(ids) and Signalling.is_only_on(path(ids))
}

test "the new path is reserved, then traffic moves, and then the old path is released" {
  var flow = new_flow()
  expect flow.cut_over(hops([3, 4]), [100], 1s) == :committed
  expect requests() == "reserve 3, reserve 4, shift 100, release 1, release 2"
  expect is_on(flow, [3, 4])
}

test "a shared link that looks full confirms, and keeps its reservation" {
  var flow = new_flow()
  proposed = [Hop { link: LinkId(1), spare: 0 }, Hop { link: LinkId(3), spare: bandwidth }]
  expect flow.cut_over(proposed, [100], 1s) == :committed
  expect requests() == "reserve 1, reserve 3, shift 100, release 2"
  expect is_on(flow, [1, 3])
}

test "nothing is signalled if a link is full" {
  var flow = new_flow()
  proposed = [Hop { link: LinkId(3), spare: 10 }, Hop { link: LinkId(4), spare: 9 }]
  expect flow.cut_over(proposed, [100], 1s) == :rolled_back(:no_room(LinkId(4), 9))
  expect requests() == ""
  expect is_on(flow, [1, 2])
}

test "a hop that fails is named, and only the new links that were asked are released" {
  (reply, fault) = each(
    (Reply.refuse, Fault.refused("no")),
    (Reply.slow, Fault.timed_out),
    (Reply.garbled, Fault.malformed),
  )
  reply_with([:prompt, :prompt, reply])
  var flow = new_flow()
  expect flow.cut_over(hops([1, 3, 4, 5]), [100], 1s) == :rolled_back(:hop_failed(LinkId(4), fault))
  expect requests() == "reserve 1, reserve 3, reserve 4, release 3, release 4"
  expect is_on(flow, [1, 2])
}

test "a shared link that refuses isn't released" {
  reply_with([:prompt, :refuse])
  var flow = new_flow()
  expect flow.cut_over(hops([3, 2]), [100], 1s)
    == :rolled_back(:hop_failed(LinkId(2), :refused("no")))
  expect is_on(flow, [1, 2])
}

test "if the first step is refused, there's no traffic to move back" {
  reply_with([:prompt, :refuse])
  var flow = new_flow()
  expect flow.cut_over(hops([3]), [100], 1s) == :rolled_back(:step_failed(100, :refused("no")))
  expect requests() == "reserve 3, shift 100, release 3"
  expect is_on(flow, [1, 2])
}

test "after a step times out, the new path stays until the traffic is known to be back" {
  reply_with([:prompt, :slow, :refuse, :slow, :garbled])
  var flow = new_flow()
  expect flow.cut_over(hops([3]), [100], 1s) == :rolled_back(:step_failed(100, :timed_out))
  expect requests() == "reserve 3, shift 100, shift 0, shift 0, shift 0, shift 0, release 3"
  expect is_on(flow, [1, 2])
}

test "traffic moves in the operator's steps" {
  var flow = new_flow()
  expect flow.cut_over(hops([1, 3]), [10, 50, 100], 1s) == :committed
  expect requests() == "reserve 1, reserve 3, shift 10, shift 50, shift 100, release 2"
  expect is_on(flow, [1, 3])
}

test "if a later step is refused, the earlier ones are undone" {
  reply_with([:prompt, :prompt, :refuse])
  var flow = new_flow()
  expect flow.cut_over(hops([3]), [10, 50, 100], 1s)
    == :rolled_back(:step_failed(50, :refused("no")))
  expect requests() == "reserve 3, shift 10, shift 50, shift 0, release 3"
  expect is_on(flow, [1, 2])
}

test "moving to the same links releases none of them" {
  var flow = new_flow()
  ids: List<u64> = each([1, 2], [2, 1])
  expect flow.cut_over(hops(ids), [50, 100], 1s) == :committed
  expect Signalling.release never called
  expect is_on(flow, ids)
}

test "the next cutover starts from where the last one ended" {
  var flow = new_flow()
  expect flow.cut_over(hops([3, 4]), [100], 1s) == :committed
  expect flow.cut_over([Hop { link: LinkId(1), spare: 0 }], [100], 1s)
    == :rolled_back(:no_room(LinkId(1), 0))
  expect flow.cut_over([Hop { link: LinkId(4), spare: 0 }], [100], 1s) == :committed
  expect is_on(flow, [4])
}

// Cutovers with a window. Each flow holds 10 on links 1, 2 and 3, and is moved to links 1, 4 and 3.

import sim
import ./cutover { Flow }
import ./network { Network, Reply, bandwidth, flow_id, hops, path }
import ./paths { LinkId }
import ./progress { Cause, Outcome }
import ./requests { Fault }
import ./signalling { Percent, Signalling }

with Signalling = Network.new([1, 2, 3])

fn reply_with(replies: [Reply]) {
  for reply in replies { Signalling.replies.push_back(reply) }
}

fn requests() -> Text { Signalling.log.join(", ") }

// Returns the outcome and how long it took, once it has checked that the flow is on one path.
fn timed_cutover(
  deadline: Duration,
  window: Duration,
  steps: [Percent] = [50, 100],
) -> (Outcome, Duration) {
  sim.set_max_delay(0ms)
  var flow = Flow.new(flow_id, bandwidth, path([1, 2, 3]))
  start = Clock.monotonic()
  outcome = flow.cut_over_within(hops([1, 4, 3]), steps, deadline, window)
  expect flow.path() == path(if outcome is :committed { [1, 4, 3] } else { [1, 2, 3] })
  expect Signalling.is_only_on(flow.path()) and Signalling.notices == []
  (outcome, Clock.monotonic() - start)
}

test "a cutover that's done in time doesn't wait for its window to close" {
  expect timed_cutover(1s, 10s) == (:committed, 0s)
  expect requests() == "reserve 1, reserve 4, reserve 3, shift 50, shift 100, release 2"
}

test "a silent hop has timed out only if its deadline came before the window closed" {
  (deadline, fault): (Duration, Fault) =
    each((299ms, :timed_out), (300ms, :out_of_time), (301ms, :out_of_time), (10s, :out_of_time))
  reply_with([:prompt, :slow])
  expect timed_cutover(deadline, 300ms)
    == (:rolled_back(:hop_failed(LinkId(4), fault)), min(deadline, 300ms))
  expect requests() == "reserve 1, reserve 4, release 4"
}

test "hops that each meet the deadline run out of time together, and the next try has its own" {
  Signalling.lag = 400ms
  reply_with([Reply.slow; 6])
  expect timed_cutover(1s, 1s) == (:rolled_back(:hop_failed(LinkId(3), :out_of_time)), 1s)
  expect requests() == "reserve 1, reserve 4, reserve 3, release 4"
  expect timed_cutover(1s, 1201ms) == (:committed, 1200ms)
}

test "a resize that runs out of time trims the shared links that it asked" {
  with Signalling = Network.new([1, 2, 3], 15) {
    Signalling.lag = 400ms
    reply_with([Reply.slow; 3])
    var flow = Flow.new(flow_id, bandwidth, path([1, 2, 3]))
    expect flow.resize_within(15, hops([1, 4, 3], 15), [50, 100], 1s, 1s)
      == :rolled_back(:hop_failed(LinkId(3), :out_of_time))
    expect requests() == "reserve 1, reserve 4, reserve 3, release 4, trim 1 to 10, trim 3 to 10"
    expect flow.bandwidth() == bandwidth and Signalling.is_only_on(flow.path())
  }
}

test "the controller's own answer that a request timed out isn't put down to the window" {
  Signalling.reserve.answer_next(each(:timed_out, :canceled))
  expect timed_cutover(10s, 1s) == (:rolled_back(:hop_failed(LinkId(1), :timed_out)), 0s)
}

test "if the window closes in a step, the new path stays until the traffic is back" {
  (applied, percent, shifts): (Size, Percent, Text) =
    each((3, 50, "shift 50"), (4, 100, "shift 50, shift 100"))
  Signalling.lag = 2s
  reply_with(List.filled(applied, Reply.prompt) + [:slow, :refuse, :slow])
  expect timed_cutover(10s, 1s)
    == (:rolled_back(:step_failed(percent, :out_of_time)), 1s + 100ms + 2s)
  expect requests() == "reserve 1, reserve 4, reserve 3, {shifts}, shift 0, shift 0, release 4"
}

test "a rollback keeps its cause if the window closes while it moves the traffic back" {
  Signalling.lag = 2s
  reply_with([:prompt, :prompt, :prompt, :prompt, :refuse, :slow])
  expect timed_cutover(10s, 1s) == (:rolled_back(:step_failed(100, :refused("no"))), 2s)
}

test "a rollback only overruns the window if the new path may have some of the traffic" {
  // Each slow answer takes 2 s, so the window closes during the first.
  (steps, replies, shifts, took): (List<Percent>, List<Reply>, List<Percent>, Duration) = each(
    ([0, 100], [:slow], [0], 1s),
    ([50, 0, 0, 100], [:prompt, :prompt, :slow], [50, 0, 0], 1s),
    ([0, 100], [:prompt, :refuse, :slow], [0, 100, 0], 1s),
    ([0, 100], [:prompt, :slow, :slow], [0, 100, 0], 3s),
    ([50, 0, 100], [:prompt, :slow, :slow], [50, 0, 0], 3s),
    ([50, 0, 100], [:prompt, :refuse, :slow], [50, 0, 0], 2s),
    ([50, 0, 100], [:prompt, :garbled, :slow], [50, 0, 0], 2s),
  )
  Signalling.lag = 2s
  reply_with(List.filled(3, Reply.prompt) + replies)
  expect timed_cutover(10s, 1s, steps).1 == took
  expect Signalling.shift.calls.map(call => call.args.split.new_percent) == shifts
}

test "the window cuts a pause short, if the traffic never left the old path" {
  reply_with([:prompt, :prompt, :prompt, :garbled, :refuse, :refuse])
  expect timed_cutover(10s, 150ms, [0, 100]) == (:rolled_back(:step_failed(0, :malformed)), 150ms)
  expect requests() == "reserve 1, reserve 4, reserve 3, shift 0, shift 0, shift 0, release 4"
}

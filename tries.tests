// The tries at moving the traffic back, in a rollback and in finishing.

import sim
import ./cutover { Flow }
import ./inputs { FewReplies, deadlines }
import ./network { Network, Reply, hops, new_flow, path, unfinished }
import ./signalling { Signalling }
import ./window { timed_cutover }

// Unless a test says otherwise, its flow starts on links 1 and 2.
with Signalling = Network.new([1, 2])

test "after a step times out, the new path stays until the traffic is known to be back" {
  Signalling.reply_with([:prompt, :slow, :refuse, :slow, :garbled])
  var flow = new_flow([1, 2])
  expect flow.cut_over(hops([3]), [100], 1s) == :rolled_back(:step_failed(100, :timed_out))
  expect Signalling.requests()
    == "reserve 3, shift 100, shift 0, shift 0, shift 0, shift 0, release 3"
  expect Signalling.agrees_on(flow, [1, 2])
}

test "the first try at moving the traffic back has the whole deadline, and tries are 100 ms apart" {
  sim.set_max_delay(0ms)
  deadline = each(deadlines)
  (lag, replies, took): (Duration, List<Reply>, Duration) = each(
    (deadline - 1ms, [:slow], deadline - 1ms),
    (deadline + 1ms, [:slow], deadline + 100ms),
    (0s, [:refuse, :garbled, :refuse], 300ms),
  )
  Signalling.lag = lag
  Signalling.reply_with([Reply.prompt, :prompt, :refuse] + replies)
  var flow = new_flow([1, 2])
  start = Clock.monotonic()
  expect flow.cut_over(hops([3]), [50, 100], deadline)
    == :rolled_back(:step_failed(100, :refused("no")))
  expect Clock.monotonic() - start == took
  expect Signalling.agrees_on(flow, [1, 2])
}

test "a try that runs out of time adds its time to the deadline of those after it" {
  sim.set_max_delay(0ms)
  Signalling.reply_with([:prompt, :garbled, :slow, :slow, :refuse, :slow])
  var flow = new_flow([1, 2])
  start = Clock.monotonic()
  expect flow.cut_over(hops([3]), [100], 1s) == :rolled_back(:step_failed(100, :malformed))
  expect Clock.monotonic() - start == 1s + 2s + 3s + 4 * 100ms
}

test "a rollback ends even if every shift takes longer than the deadline" {
  Signalling.lag = 1500ms
  Signalling.reply_with([Reply.prompt] + List.filled(100, Reply.slow))
  var flow = new_flow([1, 2])
  expect flow.cut_over(hops([3]), [50, 100], 1s) == :rolled_back(:step_failed(50, :timed_out))
  expect Signalling.requests() == "reserve 3, shift 50, shift 0, shift 0, release 3"
  expect Signalling.agrees_on(flow, [1, 2])
}

type Millis = Int where 1 <= it <= 23 * 3_600_000

test "a rollback ends if the controller keeps applying requests, however slowly" (
  least_deadline: Millis,
  lag: Millis,
  others: FewReplies,
) {
  // It takes a try for each deadline in the lag, so this keeps them to a few hundred.
  deadline = max(least_deadline, lag / 300)
  Signalling.lag = Duration.from_ms(lag)
  Signalling.reply_with([:prompt, :garbled])
  for _ in 0..lag / deadline + 2 { Signalling.reply_with(others + [:slow]) }
  sim.set_max_delay(0ms)
  var flow = new_flow([1, 2])
  expect flow.cut_over(hops([3]), [100], Duration.from_ms(deadline))
    == :rolled_back(:step_failed(100, :malformed))
  expect Signalling.agrees_on(flow, [1, 2])

  // It didn't just outlast the slow replies.
  expect not Signalling.replies.is_empty()
}

test "a router that needs 450 ms gets that on the fifth try, if the deadline is 100 ms" {
  with Signalling = Network.new([1, 2, 3]) {
    Signalling.lag = 450ms
    Signalling.reply_with(List.filled(3, Reply.prompt) + List.filled(10, Reply.slow))
    expect timed_cutover(100ms, 1h) == (:rolled_back(:step_failed(50, :timed_out)), 1950ms)
    expect Signalling.requests()
      == "reserve 1, reserve 4, reserve 3, shift 50, " + "shift 0, ".repeat(5) + "release 4"
  }
}

test "after an outage of 4 s, a rollback asks again within a second" {
  with Signalling = Network.new([1, 2, 3]) {
    start = Clock.monotonic()
    Signalling.outage_end = start + 4s
    expect timed_cutover(100ms, 5s) == (:rolled_back(:step_failed(50, :timed_out)), 4500ms)
    expect Signalling.requests()
      == "reserve 1, reserve 4, reserve 3, shift 50, " + "shift 0, ".repeat(9) + "release 4"
    expect Signalling.shift_times.map(time => (time - start).ms())
      == [0, 100, 300, 600, 1000, 1500, 2100, 2800, 3600, 4500]
  }
}

type ShortMillis = Int where 1 <= it <= 10_000
type OutageSeconds = Int where 1 <= it <= 600

test "after any outage, the traffic is back as soon as README.md says" (
  deadline_ms: ShortMillis,
  outage_seconds: OutageSeconds,
  is_finishing: Bool,
) {
  sim.set_max_delay(0ms)
  (deadline, outage) = (deadline_ms * 1ms, outage_seconds * 1s)
  with Signalling = if is_finishing { Network.between([1, 2], [3]) } else { Network.new([1, 2]) } {
    recovery = Clock.monotonic() + outage
    Signalling.outage_end = recovery
    if is_finishing {
      _ = Flow.finish(unfinished([1, 2], [3]), deadline)
    } else {
      var flow = new_flow([1, 2])
      expect flow.cut_over(hops([3]), [100], deadline) is :rolled_back(_)
    }

    most_lag = deadline + 100ms + (2 * deadline.ms() * outage.ms()).isqrt() * 1ms
    expect recovery <= Clock.monotonic() <= recovery + most_lag
    expect Signalling.is_only_on(path([1, 2]))
  }
}

test "however many tries have failed at once, one that gets no answer is given up on time" {
  sim.set_max_delay(0ms)
  reply = each(Reply.refuse, Reply.garbled)
  Signalling.reply_with([Reply.prompt, :garbled] + List.filled(100, reply) + [:slow])
  var flow = new_flow([1, 2])
  start = Clock.monotonic()
  expect flow.cut_over(hops([3]), [100], 1s) == :rolled_back(:step_failed(100, :malformed))
  expect Clock.monotonic() - start == 101 * 100ms + 1s
}

test "finishing keeps the new path until the traffic is known to be back" {
  reply = each(Reply.refuse, Reply.slow, Reply.garbled)
  failures = each(0, 1, 1500)
  with Signalling = Network.between([1, 2], [3, 2, 4]) {
    Signalling.lag = 48h  // The simulator times an answer out after a day, so this never comes.
    Signalling.reply_with(List.filled(failures, reply))
    flow = Flow.finish(unfinished([1, 2], [3, 2, 4]), 10s)
    expect Signalling.requests() == "shift 0, ".repeat(failures + 1) + "release 3, release 4"
    expect Signalling.agrees_on(flow, [1, 2])
  }
}

test "finishing moves the traffic back however slowly the controller does that" {
  lag = each(11s, 10m, 23h)
  with Signalling = Network.between([1, 2], [3]) {
    Signalling.lag = lag
    Signalling.reply_with(List.filled(lag.seconds() / 10 + 2, Reply.slow))
    expect Signalling.agrees_on(Flow.finish(unfinished([1, 2], [3]), 10s), [1, 2])
    expect not Signalling.replies.is_empty()
  }
}

test "finishing times its tries as a rollback does" {
  sim.set_max_delay(0ms)
  with Signalling = Network.between([1, 2], [3]) {
    Signalling.reply_with([:slow, :slow, :refuse, :slow])
    start = Clock.monotonic()
    expect Signalling.agrees_on(Flow.finish(unfinished([1, 2], [3]), 1s), [1, 2])
    expect Clock.monotonic() - start == 1s + 2s + 3s + 4 * 100ms
  }
}

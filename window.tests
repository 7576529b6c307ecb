// Cutovers with a window. Most flows hold 10 on links 1, 2 and 3, and move to links 1, 4 and 3.

import sim
import ./cutover { Flow }
import ./inputs { FewReplies, Route, demands, without_repeats }
import ./network { Network, Reply, bandwidth, hops, new_flow, path }
import ./outcome { Cause, Fault, Outcome }
import ./paths { Bandwidth, LinkId }
import ./signalling { Percent, Signalling }

with Signalling = Network.new([1, 2, 3])

// Returns the outcome and how long it took, once it has checked that the flow is on one path.
pub fn timed_cutover(
  deadline: Duration,
  window: Duration,
  steps: [Percent] = [50, 100],
) -> (Outcome, Duration) {
  sim.set_max_delay(0ms)
  var flow = new_flow([1, 2, 3])
  start = Clock.monotonic()
  outcome = flow.cut_over_within(hops([1, 4, 3]), steps, deadline, window)
  expect flow.path() == path(if outcome is :committed { [1, 4, 3] } else { [1, 2, 3] })
  expect Signalling.is_only_on(flow.path()) and Signalling.notices == []
  (outcome, Clock.monotonic() - start)
}

test "a cutover that's done in time doesn't wait for its window to close" {
  expect timed_cutover(1s, 10s) == (:committed, 0s)
  expect Signalling.requests() == "reserve 1, reserve 4, reserve 3, shift 50, shift 100, release 2"
}

test "a silent hop has timed out only if its deadline came before the window closed" {
  (deadline, fault): (Duration, Fault) =
    each((299ms, :timed_out), (300ms, :out_of_time), (301ms, :out_of_time), (10s, :out_of_time))
  Signalling.reply_with([:prompt, :slow])
  expect timed_cutover(deadline, 300ms)
    == (:rolled_back(:hop_failed(LinkId(4), fault)), min(deadline, 300ms))
  expect Signalling.requests() == "reserve 1, reserve 4, release 4"
}

test "hops that each meet the deadline run out of time together, and the next try has its own" {
  Signalling.lag = 400ms
  Signalling.reply_with([Reply.slow; 6])
  expect timed_cutover(1s, 1s) == (:rolled_back(:hop_failed(LinkId(3), :out_of_time)), 1s)
  expect Signalling.requests() == "reserve 1, reserve 4, reserve 3, release 4"
  expect timed_cutover(1s, 1201ms) == (:committed, 1200ms)
}

test "a resize that runs out of time trims the shared links that it asked" {
  with Signalling = Network.new([1, 2, 3], 15) {
    Signalling.lag = 400ms
    Signalling.reply_with([Reply.slow; 3])
    var flow = new_flow([1, 2, 3])
    expect flow.resize_within(15, hops([1, 4, 3], 15), [50, 100], 1s, 1s)
      == :rolled_back(:hop_failed(LinkId(3), :out_of_time))
    expect Signalling.requests()
      == "reserve 1, reserve 4, reserve 3, release 4, trim 1 to 10, trim 3 to 10"
    expect flow.bandwidth() == bandwidth and Signalling.is_only_on(flow.path())
  }
}

test "the controller's own answer that a request timed out isn't put down to the window" {
  Signalling.reserve.answer_next(each(:timed_out, :canceled))
  expect timed_cutover(10s, 1s) == (:rolled_back(:hop_failed(LinkId(1), :timed_out)), 0s)
}

test "if the window closes in a step, the new path stays until the traffic is back" {
  (applied, percent, shifts): (Size, Percent, Text) =
    each((3, 50, "shift 50"), (4, 100, "shift 50, shift 100"))
  Signalling.lag = 2s
  Signalling.reply_with(List.filled(applied, Reply.prompt) + [:slow, :refuse, :slow])
  expect timed_cutover(10s, 1s)
    == (:rolled_back(:step_failed(percent, :out_of_time)), 1s + 100ms + 2s)
  expect Signalling.requests()
    == "reserve 1, reserve 4, reserve 3, {shifts}, shift 0, shift 0, release 4"
}

test "a rollback keeps its cause if the window closes while it moves the traffic back" {
  Signalling.lag = 2s
  Signalling.reply_with([:prompt, :prompt, :prompt, :prompt, :refuse, :slow])
  expect timed_cutover(10s, 1s) == (:rolled_back(:step_failed(100, :refused("no"))), 2s)
}

test "a rollback only overruns the window if the new path may have some of the traffic" {
  // Each slow answer takes 2 s, so the window closes during the first.
  (steps, replies, shifts, took): (List<Percent>, List<Reply>, List<Percent>, Duration) = each(
    ([0, 100], [:slow], [0], 1s),
    ([50, 0, 0, 100], [:prompt, :prompt, :slow], [50, 0, 0], 1s),
    ([0, 100], [:prompt, :refuse, :slow], [0, 100], 0s),
    ([0, 100], [:prompt, :slow, :slow], [0, 100, 0], 3s),
    ([50, 0, 100], [:prompt, :slow, :slow], [50, 0, 0], 3s),
    ([50, 0, 100], [:prompt, :refuse, :slow], [50, 0, 0], 2s),
    ([50, 0, 100], [:prompt, :garbled, :slow], [50, 0, 0], 2s),
  )
  Signalling.lag = 2s
  Signalling.reply_with(List.filled(3, Reply.prompt) + replies)
  expect timed_cutover(10s, 1s, steps).1 == took
  expect Signalling.shift.calls.map(call => call.args.split.new_percent) == shifts
}

test "a step of 0 that fails leaves nothing to move back, even within the window" {
  Signalling.reply_with([:prompt, :prompt, :prompt, :garbled, :refuse, :refuse])
  expect timed_cutover(10s, 150ms, [0, 100]) == (:rolled_back(:step_failed(0, :malformed)), 0s)
  expect Signalling.requests() == "reserve 1, reserve 4, reserve 3, shift 0, release 4"
}

test "a resize on the same path overruns its window too, and its trims wait" {
  sim.set_max_delay(0ms)
  with Signalling = Network.new([1, 2], 15) {
    Signalling.lag = 2s
    Signalling.reply_with([:prompt, :prompt, :slow, :slow])
    var flow = new_flow([1, 2])
    start = Clock.monotonic()
    expect flow.resize_within(15, hops([1, 2], 15), [100], 10s, 1s)
      == :rolled_back(:step_failed(100, :out_of_time))
    expect Clock.monotonic() - start == 3s
    expect Signalling.requests()
      == "reserve 1, reserve 2, shift 100, shift 0, trim 1 to 10, trim 2 to 10"
  }
}

test "whatever is lost or delayed, a flow with a window ends up with one path and its bandwidth" {
  wanted: Bandwidth = each(4, 15)
  with Signalling = Network.new([1, 2, 3], wanted) {
    // Some of these windows close just as an answer comes.
    Signalling.lag = 100ms
    Signalling.reply_with([Reply.slow; 5])
    window = each(100ms, 300ms, 450ms, 500ms)
    var flow = new_flow([1, 2, 3])
    outcome = simulate(
      except: [:late_request],
      () => flow.resize_within(wanted, hops([1, 4, 3], wanted), [50, 100], 200ms, window),
    )
    expect flow.bandwidth() == if outcome is :committed { wanted } else { bandwidth }
    expect Signalling.is_only_on(flow.path(), flow.bandwidth()) and Signalling.notices == []
  }
}

type Share = Int where 0 <= it <= 2
type FewShares = List<Share> where it.size <= 3

type Trial {
  from: List<u64>,
  to: List<u64>,
  wanted: Bandwidth,
  steps: List<Percent>,
  replies: List<Reply>,
  lag: Duration,
}

type Run { outcome: Outcome, log: List<Text>, took: Duration }

const trial_deadline = 100ms

// Runs it on a network of its own, which fails the test if a packet could drop.
fn Trial.run(self, window: Duration?) -> Run {
  with Signalling = Network.new(@from, @wanted) {
    Signalling.lag = @lag
    Signalling.reply_with(@replies)
    var flow = new_flow(@from)
    proposed = hops(@to, @wanted)
    start = Clock.monotonic()
    outcome = match window {
      some(limit) => flow.resize_within(@wanted, proposed, @steps, trial_deadline, limit)
      none => flow.resize(@wanted, proposed, @steps, trial_deadline)
    }

    (kept, held) = if outcome is :committed { (@to, @wanted) } else { (@from, bandwidth) }
    expect flow.path() == path(kept) and flow.bandwidth() == held
    expect Signalling.is_only_on(path(kept), held) and Signalling.notices == []
    Run { outcome, log: Signalling.log, took: Clock.monotonic() - start }
  }
}

// Counting hops and then steps, returns the one that's waiting when the window closes, if any is.
fn Trial.waiting_at(self, window: Duration) -> Size? {
  var now = 0s
  for at, reply in @replies.first_items(@to.size + @steps.size) {
    if reply is :slow { now += min(@lag, trial_deadline) }
    if now > window { return at }
    if reply is :refuse | :garbled or (reply is :slow and @lag > trial_deadline) { break }
  }

  none
}

test "a window changes nothing until it closes, and then the cutover only undoes its work" (
  old_route: Route,
  new_route: Route,
  shares: FewShares,
  slow_start: Share,
  replies: FewReplies,
  is_lag_too_long: Bool,
) {
  sim.set_max_delay(0ms)
  to = without_repeats(new_route)
  trial = Trial {
    from: without_repeats(old_route),
    to,
    wanted: each(demands),
    steps: shares.map(share => Percent(50 * share)) + [100],

    // With a bad reply among the first few, the window would seldom close in a step.
    replies: List.filled(slow_start * to.size, Reply.slow) + replies,
    lag: if is_lag_too_long { 150ms } else { 50ms },
  }

  unlimited = trial.run(none)

  // Each lag, deadline and pause is a multiple of 50 ms, so a window closes inside every wait.
  var window = 25ms
  while window < unlimited.took {
    run = trial.run(window)
    if trial.waiting_at(window) is some(at) {
      cause: Cause = if at < to.size {
        :hop_failed(LinkId(to[at]), :out_of_time)
      } else {
        :step_failed(trial.steps[at - to.size], :out_of_time)
      }

      expect run.outcome == :rolled_back(cause) and run.log[..at + 1] == unlimited.log[..at + 1]

      // The new path may have traffic from the step that's waiting, or from the one before it.
      may_carry = at >= to.size and trial.steps[..at - to.size + 1].last_items(2).sum() > 0
      expect may_carry or run.took == window
      expect run.log[at + 1..].all(request => {
        request.starts_with("release")
          or request.starts_with("trim")
          or (may_carry and request == "shift 0")
      })
    } else {
      expect run.outcome == unlimited.outcome and window <= run.took <= unlimited.took
    }

    window += 50ms
  }

  expect trial.run(window) == unlimited
}

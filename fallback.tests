// Interrupts calls by a cancel, or by a panic in the controller, as hosts/rust/tests does.

import sim
import tasks
import ./cutover { Flow }
import ./inputs { FewReplies, Route, demands, without_repeats }
import ./network {
  Network, Reply, bandwidth, committed, holding, hops, new_flow, path, rolled_back, unfinished,
}
import ./outcome { Outcome }
import ./paths { Bandwidth, LinkId }
import ./signalling { FlowId, Notice, Percent, Signalling, Split, Unfinished }

port Bugs {
  // Numbers the requests from 1, and says which of them end in a panic.
  is_next_fatal() -> Bool

  // Whether every release or trim of this link panics before it gets to the network.
  is_stuck(link: LinkId) -> Bool
}

shared type BugsAt { fatal: List<Int>, stuck: List<LinkId>, requests: Int = 0 }

BugsAt is Bugs {
  fn is_next_fatal(edit self) -> Bool {
    @requests += 1
    @fatal.has(@requests)
  }

  fn is_stuck(self, link: LinkId) -> Bool { @stuck.has(link) }
}

// A controller that passes each request on to the network, and may then panic.
type Buggy {}

Buggy is Signalling {
  fn reserve(self, flow: FlowId, link: LinkId, amount: Bandwidth) -> Signalling.reserve {
    is_fatal = Bugs.is_next_fatal()
    answer = Signalling.reserve(flow, link, amount)
    if is_fatal { panic("a bug in the controller") }
    answer
  }

  fn shift(self, flow: FlowId, split: Split) -> Signalling.shift {
    is_fatal = Bugs.is_next_fatal()
    answer = Signalling.shift(flow, split)
    if is_fatal { panic("a bug in the controller") }
    answer
  }

  fn release(self, flow: FlowId, link: LinkId) {
    if Bugs.is_stuck(link) { panic("a bug in the controller") }
    Signalling.release(flow, link)
    if Bugs.is_next_fatal() { panic("a bug in the controller") }
  }

  fn trim(self, flow: FlowId, link: LinkId, amount: Bandwidth) {
    if Bugs.is_stuck(link) { panic("a bug in the controller") }
    Signalling.trim(flow, link, amount)
    if Bugs.is_next_fatal() { panic("a bug in the controller") }
  }

  fn notify(self, notice: Notice) { Signalling.notify(notice) }
}

// Makes the call that a controller would, to move a flow and give it this bandwidth.
fn move(
  edit flow: Flow,
  to: [u64],
  wanted: Bandwidth,
  steps: [Percent],
  deadline: Duration,
) -> Outcome {
  if wanted == bandwidth { return flow.cut_over(hops(to), steps, deadline) }
  flow.resize(wanted, hops(to, wanted), steps, deadline)
}

// Runs a cutover whose controller panics at these requests, and at each release or trim of a stuck
// link. Returns whether it was aborted.
fn is_aborted(
  from: [u64],
  to: [u64],
  steps: [Percent],
  fatal: [Int],
  stuck: [u64] = [],
  wanted: Bandwidth = bandwidth,
) -> Bool {
  // A stuck link may be tried once by the cutover, and once by the fallback.
  sim.allow_panics(fatal.size + 2 * stuck.size)
  with Bugs = BugsAt { fatal, stuck: path(stuck) }, Signalling = Buggy {} {
    tasks.isolated(() => {
      var flow = new_flow(from)
      _ = move(edit flow, to, wanted, steps, 10s)
      false
    }) catch _ {
      true
    }
  }
}

fn is_finish_aborted(cutover: Unfinished, fatal: Int) -> Bool {
  sim.allow_panics(1)
  with Bugs = BugsAt { fatal: [fatal], stuck: [] }, Signalling = Buggy {} {
    tasks.isolated(() => {
      expect Flow.finish(cutover, 10s).path() == cutover.old_path
      false
    }) catch _ {
      true
    }
  }
}

test "an abort at any request keeps the shared links, wherever they are on the paths" {
  // The paths share every third link, back from the last, in the same or the opposite order.
  size = each(1..=12)
  from = List.filled_by(size, at => u64(size - at))
  renamed = from.map(id => if id % 3 == 1 { id } else { id + 100 })
  to = each(renamed, renamed.reversed())
  releases = from.count(id => not to.has(id))
  fatal = each(1..=to.size + 2 + releases)
  with Signalling = Network.new(from) {
    expect is_aborted(from, to, [50, 100], [fatal])
    if to.size < fatal <= to.size + 2 {
      expect Signalling.is_between(path(from), path(to))
    } else {
      expect Signalling.is_only_on(path(if fatal > to.size { to } else { from }))
    }
  }
}

test "an abort in a rollback's releases doesn't wait on a router that refuses every shift" {
  with Signalling = Network.new([1, 2]) {
    Signalling.reply_with([Reply.prompt, :prompt] + List.filled(100, Reply.refuse))
    expect is_aborted([1, 2], [3, 4], [100], [4])
    expect Signalling.log.filter(request => request.starts_with("shift")) == ["shift 100"]
    expect Signalling.is_only_on(path([1, 2]))
  }
}

type FewSteps = List<Percent> where it.size <= 3
type Gap = Int where 1 <= it <= 6
type FewGaps = List<Gap> where it.size <= 3

test "whatever the network answers, an abort at any request ends with one true notice" (
  old_route: Route,
  new_route: Route,
  early_steps: FewSteps,
  replies: List<Reply>,
  later_aborts: FewGaps,
) {
  from = without_repeats(old_route)
  to = without_repeats(new_route)
  steps = early_steps + [100]
  is_smooth = replies.first_items(to.size + steps.size).all(reply => reply is :prompt)
  wanted = each(demands)

  // Each pass aborts one request later, until the cutover has ended by then.
  var fatal = 1
  loop {
    with Signalling = Network.new(from, wanted) {
      Signalling.reply_with(replies)
      was_aborted =
        is_aborted(from, to, steps, [fatal] + later_aborts.map(gap => fatal + gap), wanted: wanted)
      expect was_aborted == (fatal <= Signalling.log.size)

      is_committed = is_smooth and fatal > to.size + steps.size
      (kept, held) = if is_committed { (path(to), wanted) } else { (path(from), bandwidth) }
      if not was_aborted {
        expect Signalling.is_only_on(kept, held)
        expect Signalling.notices == []
        break
      }

      if Signalling.log[fatal - 1].starts_with("shift") {
        expect Signalling.notices == [:unfinished(unfinished(from, to, wanted))]
        expect Signalling.log[fatal..] == ["notice"]
      } else {
        expect Signalling.is_only_on(kept, held)
        expect Signalling.notices
          == [if is_committed { committed(to, wanted) } else { rolled_back(from) }]
        expect Signalling.log.last() == "notice"
      }
    }

    fatal += 1
  }
}

test "whatever the network answers, only the links whose own requests abort are left with too much" (
  old_route: Route,
  new_route: Route,
  early_steps: FewSteps,
  replies: List<Reply>,
  stuck_route: Route,
) {
  from = without_repeats(old_route)
  to = without_repeats(new_route)
  stuck = without_repeats(stuck_route)
  steps = early_steps + [100]
  is_smooth = replies.first_items(to.size + steps.size).all(reply => reply is :prompt)
  wanted = each(demands)
  (kept, held) = if is_smooth { (path(to), wanted) } else { (path(from), bandwidth) }
  with Signalling = Network.new(from, wanted) {
    Signalling.reply_with(replies)
    was_aborted = is_aborted(from, to, steps, [], stuck, wanted)
    notice = if is_smooth { committed(to, wanted) } else { rolled_back(from) }
    expect Signalling.notices == if was_aborted { [notice] } else { [] }
    expect Signalling.carrying == [(kept, held)]
    expect Signalling.reserved.all(
      (link, amount) => (kept.has(link) and amount == held) or stuck.has(u64(link))
    )
  }
}

test "however often finishing is aborted, its notices lead to the old path" (
  old_route: Route,
  new_route: Route,
  replies: List<Reply>,
  aborts: FewGaps,
) {
  from = without_repeats(old_route)
  to = without_repeats(new_route)
  wanted = each(demands)
  cutover = unfinished(from, to, wanted)
  with Signalling = Network.between(from, to, wanted) {
    Signalling.reply_with(replies)

    // There's no request 0, so the last call isn't aborted.
    for fatal in aborts.map(gap => Int(gap)) + [0] {
      Signalling.log.clear()
      Signalling.notices.clear()
      if not is_finish_aborted(cutover, fatal) {
        expect Signalling.notices == []
        break
      }

      if not Signalling.log[fatal - 1].starts_with("shift") {
        expect Signalling.notices == [rolled_back(from)] and Signalling.log.last() == "notice"
        break
      }

      expect Signalling.notices == [:unfinished(cutover)] and Signalling.log[fatal..] == ["notice"]
    }

    expect Signalling.is_only_on(path(from))
  }
}

// Runs a cutover that's canceled after this long. Returns the flow, unless it was aborted.
fn flow_after_cancel(
  from: [u64],
  to: [u64],
  wanted: Bandwidth,
  steps: [Percent],
  after: Duration,
) -> Flow? {
  sim.allow_panics(1)
  tasks.isolated(() => {
    var flow = new_flow(from)
    _ = tasks.limit_waits(after, () => move(edit flow, to, wanted, steps, 100ms))
    some(flow)
  }) catch _ {
    none
  }
}

// Each lag, deadline and pause is a multiple of 50 ms, so one of these falls inside every wait.
fn cancel_time(pass: Int) -> Duration { 25ms + 50ms * pass }

test "a cancel during any wait ends the cutover at once, with one true notice" (
  old_route: Route,
  new_route: Route,
  early_steps: FewSteps,
  replies: FewReplies,
  is_lag_too_long: Bool,
) {
  sim.set_max_delay(0ms)
  from = without_repeats(old_route)
  to = without_repeats(new_route)
  wanted = each(demands)

  // Each pass cancels later, until the cutover has ended by then.
  var pass = 0
  loop {
    with Signalling = Network.new(from, wanted) {
      Signalling.lag = if is_lag_too_long { 150ms } else { 50ms }
      Signalling.reply_with(replies)
      start = Clock.monotonic()
      kept = flow_after_cancel(from, to, wanted, early_steps + [100], cancel_time(pass))
      if Clock.monotonic() - start < cancel_time(pass) {
        expect kept is some(flow) and Signalling.is_only_on(flow.path(), flow.bandwidth())
        expect Signalling.notices == []
        break
      }

      // A drop can't wait.
      expect Clock.monotonic() - start == cancel_time(pass)
      expect Signalling.log.last() == "notice"
      if Signalling.log.any(request => request.starts_with("shift")) {
        expect kept is none and Signalling.notices == [:unfinished(unfinished(from, to, wanted))]
      } else {
        expect kept == new_flow(from) and Signalling.is_only_on(path(from))
        expect Signalling.notices == [rolled_back(from)]
      }
    }

    pass += 1
  }
}

test "a cutover that's canceled before its first request signals nothing" {
  with Signalling = Network.new([1, 2], 15) {
    var flow = new_flow([1, 2])
    expect tasks.limit_waits(0s, () => move(edit flow, [1, 3], 15, [100], 1s))
      == :rolled_back(:hop_failed(LinkId(1), :canceled))
    expect Signalling.log == []
  }
}

test "a cancel leaves the cutover unfinished once a shift is asked, even if it's a step of 0" {
  sim.set_max_delay(0ms)
  applied = each(0, 1, 2)
  with Signalling = Network.new([1, 2]) {
    Signalling.reply_with(List.filled(1 + applied, Reply.prompt) + [:slow])
    expect flow_after_cancel([1, 2], [3], bandwidth, [0, 0, 100], 50ms) is none
    expect Signalling.notices == [:unfinished(unfinished([1, 2], [3]))]
  }
}

test "a cancel that ties with a hop's confirmation doesn't release the next hop" {
  sim.set_max_delay(0ms)
  with Signalling = Network.new([1, 2]) {
    Signalling.lag = 50ms
    Signalling.reply_with([:slow, :slow])
    simulate(only: [], () => {
      var flow = new_flow([1, 2])
      _ = tasks.cancel_when(
        () => flow.cut_over(hops([3, 4]), [100], 1s),
        () => { _ = tasks.sleep(50ms) },
      )
    })

    expect Signalling.log.has("release 4") == Signalling.log.has("reserve 4")
    expect Signalling.notices == [rolled_back([1, 2])] and Signalling.is_only_on(path([1, 2]))
  }
}

test "a cancel that ties with the last hop's confirmation is a rollback, if no shift went out" {
  sim.set_max_delay(0ms)
  sim.allow_panics(1)
  after = each(50ms, 51ms)
  with Signalling = Network.new([1, 2]) {
    Signalling.lag = 50ms
    Signalling.reply_with([:slow, :slow])
    simulate(
      only: [],
      () => tasks.isolated(() => {
        var flow = new_flow([1, 2])
        _ = tasks.cancel_when(
          () => flow.cut_over(hops([3]), [100], 1s),
          () => { _ = tasks.sleep(after) },
        )
      }) catch _ {},
    )

    if Signalling.log.has("shift 100") {
      expect Signalling.notices == [:unfinished(unfinished([1, 2], [3]))]
    } else {
      expect Signalling.notices == [rolled_back([1, 2])] and Signalling.is_only_on(path([1, 2]))
    }
  }
}

test "however often finishing is canceled, it ends at once with the same notice" (
  replies: FewReplies,
  passes: FewGaps,
) {
  sim.set_max_delay(0ms)
  wanted = each(demands)
  cutover = unfinished([1, 2], [3, 2], wanted)
  with Signalling = Network.between([1, 2], [3, 2], wanted) {
    Signalling.lag = 150ms
    Signalling.reply_with(replies)
    for after in passes.map(pass => cancel_time(pass - 1)) + [1h] {
      Signalling.notices.clear()
      sim.allow_panics(1)
      start = Clock.monotonic()
      kept: List<LinkId>? = tasks.isolated(() => {
        some(tasks.limit_waits(after, () => Flow.finish(cutover, 100ms)).path())
      }) catch _ {
        none
      }

      if Clock.monotonic() - start < after {
        expect kept == path([1, 2]) and Signalling.notices == []
        break
      }

      expect Clock.monotonic() - start == after
      expect kept is none and Signalling.notices == [:unfinished(cutover)]
    }

    expect Signalling.is_only_on(path([1, 2]))
  }
}

test "however many releases abort, the other links are released and then the notice is given" {
  from = List.filled_by(40, at => u64(at + 1))
  stuck = from.filter(id => id % 4 != 0)
  with Signalling = Network.new(from) {
    expect is_aborted(from, [99], [100], [], stuck)
    expect Signalling.reserved == holding(path(stuck + [99]), bandwidth)
    expect Signalling.notices == [committed([99])] and Signalling.log.last() == "notice"
  }
}

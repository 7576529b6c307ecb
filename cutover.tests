import sim
import tasks
import ./inputs { SmallId, deadlines }
import ./network { Network, Reply, bandwidth, hops, new_flow, path, unfinished }
import ./outcome { Cause, Fault }
import ./signalling { Signalling }

// Each test's flow starts on links 1 and 2.
with Signalling = Network.new([1, 2])

test "the new path is reserved, then traffic moves, and then the old path is released" {
  var flow = new_flow([1, 2])
  expect flow.cut_over(hops([3, 4]), [100], 1s) == :committed
  expect Signalling.requests() == "reserve 3, reserve 4, shift 100, release 1, release 2"
  expect Signalling.agrees_on(flow, [3, 4])
}

test "a shared link that looks full confirms, and keeps its reservation" {
  var flow = new_flow([1, 2])
  proposed = [Hop { link: LinkId(1), spare: 0 }, Hop { link: LinkId(3), spare: bandwidth }]
  expect flow.cut_over(proposed, [100], 1s) == :committed
  expect Signalling.requests() == "reserve 1, reserve 3, shift 100, release 2"
  expect Signalling.agrees_on(flow, [1, 3])
}

test "nothing is signalled if a link is full" {
  var flow = new_flow([1, 2])
  proposed = [Hop { link: LinkId(3), spare: 10 }, Hop { link: LinkId(4), spare: 9 }]
  expect flow.cut_over(proposed, [100], 1s) == :rolled_back(:no_room(LinkId(4), 9))
  expect Signalling.requests() == ""
  expect Signalling.agrees_on(flow, [1, 2])
}

test "a hop that fails is named, and only the new links that were asked are released" {
  (reply, fault) = each(
    (Reply.refuse, Fault.refused("no")),
    (Reply.slow, Fault.timed_out),
    (Reply.garbled, Fault.malformed),
  )
  Signalling.reply_with([:prompt, :prompt, reply])
  var flow = new_flow([1, 2])
  expect flow.cut_over(hops([1, 3, 4, 5]), [100], 1s) == :rolled_back(:hop_failed(LinkId(4), fault))
  expect Signalling.requests() == "reserve 1, reserve 3, reserve 4, release 3, release 4"
  expect Signalling.agrees_on(flow, [1, 2])
}

test "a shared link that refuses isn't released" {
  Signalling.reply_with([:prompt, :refuse])
  var flow = new_flow([1, 2])
  expect flow.cut_over(hops([3, 2]), [100], 1s)
    == :rolled_back(:hop_failed(LinkId(2), :refused("no")))
  expect Signalling.agrees_on(flow, [1, 2])
}

test "if the first step is refused, there's no traffic to move back" {
  Signalling.reply_with([:prompt, :refuse])
  var flow = new_flow([1, 2])
  expect flow.cut_over(hops([3]), [100], 1s) == :rolled_back(:step_failed(100, :refused("no")))
  expect Signalling.requests() == "reserve 3, shift 100, release 3"
  expect Signalling.agrees_on(flow, [1, 2])
}

test "traffic moves in the operator's steps" {
  var flow = new_flow([1, 2])
  expect flow.cut_over(hops([1, 3]), [10, 50, 100], 1s) == :committed
  expect Signalling.requests() == "reserve 1, reserve 3, shift 10, shift 50, shift 100, release 2"
  expect Signalling.agrees_on(flow, [1, 3])
}

test "if a later step is refused, the earlier ones are undone" {
  Signalling.reply_with([:prompt, :prompt, :refuse])
  var flow = new_flow([1, 2])
  expect flow.cut_over(hops([3]), [10, 50, 100], 1s)
    == :rolled_back(:step_failed(50, :refused("no")))
  expect Signalling.requests() == "reserve 3, shift 10, shift 50, shift 0, release 3"
  expect Signalling.agrees_on(flow, [1, 2])
}

test "a rollback doesn't wait to move back traffic that never left" {
  sim.set_max_delay(0ms)
  with Signalling = Network.new([1, 2, 3]) {
    Signalling.reply_with(List.filled(4, Reply.prompt) + List.filled(100, Reply.refuse))
    var flow = new_flow([1, 2, 3])
    start = Clock.monotonic()
    expect flow.cut_over(hops([1, 4, 3]), [0, 100], 1s)
      == :rolled_back(:step_failed(100, :refused("no")))
    expect Clock.monotonic() == start
    expect Signalling.requests() == "reserve 1, reserve 4, reserve 3, shift 0, shift 100, release 4"
    expect Signalling.agrees_on(flow, [1, 2, 3])
  }
}

test "after a step of 0, a rollback only shifts if a later step may have been applied" {
  (reply, back): (Reply, Text) = each((:refuse, ""), (:slow, "shift 0, "))
  with Signalling = Network.new([1, 2, 3], 15) {
    Signalling.reply_with(List.filled(5, Reply.prompt) + [reply])
    var flow = new_flow([1, 2, 3])
    expect flow.resize(15, hops([1, 4, 3], 15), [50, 0, 100], 1s)
      is :rolled_back(:step_failed(100, _))
    expect Signalling.requests()
      == "reserve 1, reserve 4, reserve 3, shift 50, shift 0, shift 100, "
        + "{back}release 4, trim 1 to 10, trim 3 to 10"
    expect Signalling.agrees_on(flow, [1, 2, 3])
  }
}

test "moving to the same links releases none of them" {
  var flow = new_flow([1, 2])
  ids: List<u64> = each([1, 2], [2, 1])
  expect flow.cut_over(hops(ids), [50, 100], 1s) == :committed
  expect Signalling.release never called
  expect Signalling.agrees_on(flow, ids)
}

test "the next cutover starts from where the last one ended" {
  var flow = new_flow([1, 2])
  expect flow.cut_over(hops([3, 4]), [100], 1s) == :committed
  expect flow.cut_over([Hop { link: LinkId(1), spare: 0 }], [100], 1s)
    == :rolled_back(:no_room(LinkId(1), 0))
  expect flow.cut_over([Hop { link: LinkId(4), spare: 0 }], [100], 1s) == :committed
  expect Signalling.agrees_on(flow, [4])
}

test "each hop has the whole deadline, and no longer" {
  sim.set_max_delay(0ms)
  Signalling.reply_with([:slow, :slow])
  var flow = new_flow([1, 2])
  expect flow.cut_over(hops([3, 4]), [100], 61s) == :committed

  Signalling.reply_with([:slow])
  start = Clock.monotonic()
  expect flow.cut_over(hops([5]), [100], 59s) == :rolled_back(:hop_failed(LinkId(5), :timed_out))
  expect Clock.monotonic() - start == 59s
}

test "every hop and every step may take all but a moment of the deadline" {
  sim.set_max_delay(0ms)
  deadline = each(deadlines)
  Signalling.lag = deadline - 1ms
  Signalling.reply_with([Reply.slow; 5])
  var flow = new_flow([1, 2])
  expect flow.cut_over(hops([3, 2]), [10, 50, 100], deadline) == :committed
  expect Signalling.agrees_on(flow, [3, 2])
}

test "any hop or step that takes a moment too long is given up at the deadline" {
  sim.set_max_delay(0ms)
  deadline = each(deadlines)
  (earlier, cause): (Size, Cause) = each(
    (0, :hop_failed(LinkId(3), :timed_out)),
    (1, :hop_failed(LinkId(2), :timed_out)),
    (2, :step_failed(50, :timed_out)),
    (3, :step_failed(100, :timed_out)),
  )
  Signalling.lag = deadline + 1ms
  Signalling.reply_with(List.filled(earlier, Reply.prompt) + [:slow])
  var flow = new_flow([1, 2])
  start = Clock.monotonic()
  expect flow.cut_over(hops([3, 2]), [50, 100], deadline) == :rolled_back(cause)
  expect Clock.monotonic() - start == deadline
  expect Signalling.agrees_on(flow, [1, 2])
}

test "a cutover that's canceled before any shift rolls back, and doesn't blame the network" {
  Signalling.reply_with([:slow])
  var flow = new_flow([1, 2])
  expect tasks.limit_waits(1s, () => flow.cut_over(hops([3]), [100], 30s))
    == :rolled_back(:hop_failed(LinkId(3), :canceled))
  expect Signalling.requests() == "reserve 3, release 3, notice"
  expect Signalling.agrees_on(flow, [1, 2])
}

test "whatever is lost or delayed, the flow ends up on one path" {
  var flow = new_flow([1, 2])

  // The port rules out a request that arrives after a later one.
  outcome = simulate(except: [:late_request], () => flow.cut_over(hops([3, 2, 4]), [50, 100], 1s))
  expect Signalling.agrees_on(flow, if outcome is :committed { [3, 2, 4] } else { [1, 2] })
}

type Attempt { hops: List<(SmallId, Bool)>, steps: List<Percent>, replies: List<Reply> }

test "a series of cutovers commits just those with room and no bad reply" (attempts: [Attempt]) {
  var flow = new_flow([1, 2]), current: List<u64> = [1, 2]
  for attempt in attempts {
    var ids = List<u64>(), proposed = List<Hop>(), has_room = true
    for (id, is_full) in attempt.hops {
      if ids.has(id) { continue }
      ids.push(id)
      proposed.push(Hop {
        link: LinkId(id),
        spare: if is_full { bandwidth - 1 } else { bandwidth },
      })

      if is_full and not current.has(id) { has_room = false }
    }

    if ids.is_empty() { continue }
    steps = attempt.steps + [100]
    is_smooth = attempt.replies.first_items(ids.size + steps.size).all(reply => reply is :prompt)

    Signalling.replies.clear()
    Signalling.reply_with(attempt.replies)
    expect (flow.cut_over(proposed, steps, 1s) is :committed) == (has_room and is_smooth)
    if has_room and is_smooth { current = ids }
    expect Signalling.agrees_on(flow, current)
  }
}

test "a shared link keeps the old bandwidth until a smaller one commits, and is trimmed last" {
  with Signalling = Network.new([1, 2, 3], 4) {
    var flow = new_flow([1, 2, 3])
    expect flow.resize(4, hops([3, 4, 1], 4), [100], 1s) == :committed
    expect Signalling.requests()
      == "reserve 3, reserve 4, reserve 1, shift 100, release 2, trim 3 to 4, trim 1 to 4"
    expect flow.bandwidth() == 4 and Signalling.is_only_on(path([3, 4, 1]), 4)
  }
}

test "a rollback from a larger bandwidth trims the shared links that it asked, and no others" {
  with Signalling = Network.new([1, 2, 3], 15) {
    Signalling.reply_with([:prompt, :prompt, each(Reply.refuse, Reply.slow, Reply.garbled)])
    var flow = new_flow([1, 2, 3])
    expect flow.resize(15, hops([3, 4, 1, 2], 15), [100], 1s) is :rolled_back(_)
    expect Signalling.requests()
      == "reserve 3, reserve 4, reserve 1, release 4, trim 3 to 10, trim 1 to 10"
    expect Signalling.agrees_on(flow, [1, 2, 3])
  }
}

test "whatever is lost or delayed, a resized flow ends up with one path and its bandwidth" {
  wanted: Bandwidth = each(4, 15)
  with Signalling = Network.new([1, 2], wanted) {
    var flow = new_flow([1, 2])
    outcome = simulate(
      except: [:late_request],
      () => flow.resize(wanted, hops([3, 2, 4], wanted), [50, 100], 1s),
    )
    expect flow.bandwidth() == if outcome is :committed { wanted } else { bandwidth }
    expect Signalling.is_only_on(flow.path(), flow.bandwidth())
  }
}

type Amount = Bandwidth where it <= 12
type Resize { wanted: Amount, hops: List<(SmallId, Amount)>, replies: List<Reply> }

test "each of a series of resizes starts from the last, and trims just what it should" (
  resizes: [Resize],
) {
  var flow = new_flow([1, 2]), current: List<u64> = [1, 2], held = bandwidth
  for Resize { wanted, hops: spares, replies } in resizes {
    spare_on = Map.of_pairs(spares.map(((id, spare)) => (u64(id), u64(spare))))
    ids = spare_on.keys()
    if ids.is_empty() { continue }
    proposed = ids.map(id => Hop { link: LinkId(id), spare: spare_on[id] })
    full = ids.first_where(id => wanted > spare_on[id] + if current.has(id) { held } else { 0 })
    failure = replies.first_items(ids.size + 2).find_where(reply => reply is not :prompt)

    Signalling.log.clear()
    Signalling.replies.clear()
    Signalling.old_bandwidth = held
    Signalling.new_bandwidth = wanted
    Signalling.reply_with(replies)
    outcome = flow.resize(wanted, proposed, [50, 100], 1s)

    var trims = List<Text>()
    if full is some(id) {
      expect outcome == :rolled_back(:no_room(LinkId(id), spare_on[id]))
        and Signalling.requests() == ""
    } else if failure is some(at) {
      expect outcome is :rolled_back(_)
      asked = ids.first_items(at + 1).filter(id => current.has(id))
      if wanted > held { trims = asked.map(id => "trim {id} to {held}") }
    } else {
      expect outcome == :committed
      if wanted < held {
        trims = ids.filter(id => current.has(id)).map(id => "trim {id} to {wanted}")
      }

      current = ids
      held = wanted
    }

    expect Signalling.log.last_items(trims.size) == trims
      and Signalling.log.count(request => request.starts_with("trim")) == trims.size
    expect flow.path() == path(current) and flow.bandwidth() == held
    expect Signalling.is_only_on(path(current), held)
  }
}

test "finishing trims as a rollback does" {
  (wanted, trims): (Bandwidth, Text) = each((15, ", trim 3 to 10, trim 1 to 10"), (4, ""))
  with Signalling = Network.between([1, 2, 3], [3, 4, 1], wanted) {
    flow = Flow.finish(unfinished([1, 2, 3], [3, 4, 1], wanted), 1s)
    expect Signalling.requests() == "shift 0, release 4" + trims
    expect Signalling.agrees_on(flow, [1, 2, 3])
  }
}

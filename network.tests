// A network for the tests to move one flow across. It fails the test as soon as a packet could
// drop, a shift names a path that isn't up, or a notice is false.

import sim
import ./cutover { Flow }
import ./paths { Bandwidth, Hop, LinkId }
import ./signalling { FlowId, Notice, Percent, Signalling, Split, Unfinished }

pub const flow_id = FlowId(7)
pub const bandwidth: Bandwidth = 10

pub fn path(ids: [u64]) -> List<LinkId> { ids.map(id => LinkId(id)) }

pub fn new_flow(ids: [u64]) -> Flow { Flow.new(flow_id, bandwidth, path(ids)) }

// Hops that have just enough room for the flow, if they aren't shared.
pub fn hops(ids: [u64], spare: Bandwidth = bandwidth) -> List<Hop> {
  ids.map(id => Hop { link: LinkId(id), spare })
}

pub fn committed(to: [u64], new_bandwidth: Bandwidth = bandwidth) -> Notice {
  :committed(flow_id, new_bandwidth, path(to))
}

pub fn rolled_back(from: [u64]) -> Notice { :rolled_back(flow_id, bandwidth, path(from)) }

pub fn unfinished(from: [u64], to: [u64], new_bandwidth: Bandwidth = bandwidth) -> Unfinished {
  Unfinished {
    flow: flow_id,
    old_bandwidth: bandwidth,
    old_path: path(from),
    new_bandwidth,
    new_path: path(to),
  }
}

pub fn holding(links: [LinkId], amount: Bandwidth) -> Map<LinkId, Bandwidth> {
  Map.of(links, link => (link, amount))
}

// How a device takes a request. A slow one acts on it at once, but takes `lag` to answer.
pub type Reply = prompt | refuse | slow | garbled

pub shared type Network {
  // What the flow holds on each link where it has a reservation.
  pub reserved: Map<LinkId, Bandwidth>,

  // The paths that have some of the traffic, each with its bandwidth.
  pub carrying: List<(List<LinkId>, Bandwidth)>,

  // The bandwidths of the two paths in the cutover that's being tested.
  pub old_bandwidth: Bandwidth = bandwidth,
  pub new_bandwidth: Bandwidth,

  // Each request so far, as in "reserve 3".
  pub log: List<Text> = [],

  pub notices: List<Notice> = [],

  // The replies to the next requests. Those after them are prompt.
  pub replies: Deque<Reply> = Deque(),

  // Unless a test changes it, this is longer than the deadline.
  pub lag: Duration = 60s,

  // Shifts that are asked before this are lost.
  pub outage_end: MonotonicTime? = none,

  // When each shift was asked.
  pub shift_times: List<MonotonicTime> = [],
}

pub fn Network.new(ids: [u64], new_bandwidth: Bandwidth = bandwidth) -> Network {
  Network {
    reserved: holding(path(ids), bandwidth),
    carrying: [(path(ids), bandwidth)],
    new_bandwidth,
  }
}

// A network on which a cutover was left with some of the traffic on each path.
pub fn Network.between(from: [u64], to: [u64], new_bandwidth: Bandwidth = bandwidth) -> Network {
  carrying = [(path(from), bandwidth), (path(to), new_bandwidth)]
  Network { reserved: needed_by(carrying), carrying, new_bandwidth }
}

// Queues the replies to the next requests.
pub fn Network.reply_with(edit self, replies: [Reply]) {
  for reply in replies { @replies.push_back(reply) }
}

pub fn Network.requests(self) -> Text { @log.join(", ") }

// Each link needs the most that any path across it does.
fn needed_by(paths: [(List<LinkId>, Bandwidth)]) -> Map<LinkId, Bandwidth> {
  var needed = Map<LinkId, Bandwidth>()
  for (links, amount) in paths {
    for link in links { needed[link] = max(amount, needed.get(link) else 0) }
  }

  needed
}

// Whether the flow is wholly on this path, holds just this much there, and nothing anywhere else.
pub fn Network.is_only_on(self, links: [LinkId], amount: Bandwidth = bandwidth) -> Bool {
  @carrying == [(copy links, amount)] and @reserved == holding(links, amount)
}

// Whether the library and the network agree that the flow is on this path, and on no other.
pub fn Network.agrees_on(self, flow: Flow, ids: [u64]) -> Bool {
  flow.path() == path(ids) and flow.bandwidth() == bandwidth and @is_only_on(path(ids))
}

// Whether the flow holds just these two paths, and has no traffic anywhere else.
pub fn Network.is_between(self, old_path: [LinkId], new_path: [LinkId]) -> Bool {
  both = [(copy old_path, @old_bandwidth), (copy new_path, @new_bandwidth)]
  @carrying.all(carried => both.has(carried)) and @reserved == needed_by(both)
}

fn Network.can_carry(self, links: [LinkId], amount: Bandwidth) -> Bool {
  links.all(link => @reserved.get(link) is some(held) and held >= amount)
}

fn Network.expect_no_loss(self) {
  expect @carrying.all(((links, amount)) => @can_carry(links, amount))
}

pub Network is Signalling {
  fn reserve(edit self, flow: FlowId, link: LinkId, amount: Bandwidth) -> Signalling.reserve {
    expect flow == flow_id and amount == max(@new_bandwidth, @reserved.get(link) else 0)
    @log.push("reserve {u64(link)}")
    reply = @replies.pop_front() else :prompt
    if reply is :refuse { return :refused("no") }

    @reserved[link] = amount
    if reply is :slow { Sim.delay(@lag.ms()) }
    if reply is :garbled { :malformed } else { :confirmed(link) }
  }

  fn shift(edit self, flow: FlowId, split: Split) -> Signalling.shift {
    expect flow == flow_id and split.old_percent + split.new_percent == 100
    expect @can_carry(split.old_path, @old_bandwidth) and @can_carry(split.new_path, @new_bandwidth)
    @log.push("shift {split.new_percent}")
    now = Clock.monotonic()
    @shift_times.push(now)
    if @outage_end is some(end) and now < end {
      Sim.delay(23h.ms())
      return :timed_out
    }

    reply = @replies.pop_front() else :prompt
    if reply is :refuse { return :refused("no") }

    @carrying = []
    if split.old_percent > 0 { @carrying.push((split.old_path, @old_bandwidth)) }
    if split.new_percent > 0 { @carrying.push((split.new_path, @new_bandwidth)) }
    @expect_no_loss()
    if reply is :slow { Sim.delay(@lag.ms()) }
    if reply is :garbled { :malformed } else { :applied }
  }

  fn release(edit self, flow: FlowId, link: LinkId) {
    expect flow == flow_id
    @log.push("release {u64(link)}")
    _ = @reserved.swap_remove(link)
    @expect_no_loss()
  }

  fn trim(edit self, flow: FlowId, link: LinkId, amount: Bandwidth) {
    expect flow == flow_id and @old_bandwidth != @new_bandwidth
    @log.push("trim {u64(link)} to {amount}")
    if edit @reserved.get(link) is some(held) { held = min(held, amount) }
    @expect_no_loss()
  }

  fn notify(edit self, notice: Notice) {
    match notice {
      :committed(_, amount, links) | :rolled_back(_, amount, links) =>
        expect @carrying == [(links, amount)]
      :unfinished(cutover) => expect @is_between(cutover.old_path, cutover.new_path)
    }

    @log.push("notice")
    @notices.push(notice)
  }
}

import ./inputs { Route, demands, without_repeats }
import ./network { Network, bandwidth, flow_id, path }

// A test can't aim a stop at the loops that this covers, so it runs the cleanup by dropping it.
test "what stands in between two stages leaves shared links just enough, wherever they are" (
  old_route: Route,
  new_route: Route,
) {
  from = without_repeats(old_route)
  to = without_repeats(new_route)
  wanted = each(demands)
  plan = Plan {
    flow: flow_id,
    old_bandwidth: bandwidth,
    old_path: path(from),
    new_bandwidth: wanted,
    new_path: path(to),
    steps: [100],
    deadline: 1s,
  }

  stage = each(Stage.reserving, Stage.committing, Stage.rolling_back)
  (kept, held) = if stage is :committing { (path(to), wanted) } else { (path(from), bandwidth) }
  with Signalling = Network.between(from, to, wanted) {
    Signalling.carrying = [(kept, held)]
    stand_in = ReleaseStandIn.new(plan, stage)
    _ = take stand_in
    expect Signalling.is_only_on(kept, held)
  }
}

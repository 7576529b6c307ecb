// Paths through the network, and whether a flow fits on one.

// The controller's name for a link, in one direction.
pub type LinkId = distinct u64

// An amount of bandwidth, in any unit, as long as the controller always uses the same one.
pub type Bandwidth = u64

// One link of a proposed path.
pub data Hop {
  link: LinkId,

  // What nobody has reserved on the link. It doesn't include what this flow holds there.
  spare: Bandwidth,
}

pub fn links_of(hops: [Hop]) -> List<LinkId> { hops.map(hop => hop.link) }

// A path that crossed a link twice would carry the flow there twice, on a single reservation.
pub fn has_no_repeats(path: [LinkId]) -> Bool {
  every later in 0..path.size {
    every earlier in 0..later { path[earlier] != path[later] }
  }
}

// Returns the first hop that has no room for `wanted`, for a flow that holds `held` along
// `current`.
pub fn first_full_hop(
  proposed: [Hop],
  wanted: Bandwidth,
  current: [LinkId],
  held: Bandwidth,
) -> Hop? {
  // A shared link only needs room for the increase.
  proposed.first_where(hop => {
    hop.spare < wanted and (not current.has(hop.link) or wanted - hop.spare > held)
  })
}

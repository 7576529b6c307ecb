// What the generated tests draw from.

import ./network { Reply, bandwidth }
import ./paths { Bandwidth }

// There are few links, so that paths often share some.
pub type SmallId = u64 where 1 <= it <= 9

pub type Route = List<SmallId> where not it.is_empty()

// Makes a path of a route, by keeping the first of each id.
pub fn without_repeats(ids: [u64]) -> List<u64> { Set.of(ids).keys() }

// Each reply can add a wait, and some tests run a whole cutover again for every wait.
pub type FewReplies = List<Reply> where it.size <= 12

// Less than the flow holds, the same, and more.
pub const demands: List<Bandwidth> = [4, bandwidth, 15]

// `Sim.delay` can't hold an answer for over a day, even if the caller has no deadline.
pub const deadlines: List<Duration> = [2ms, 1s, 59s, 2h, 23h]

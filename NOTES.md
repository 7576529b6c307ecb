# Notes

## Open questions about the spec
- **What if traffic can't be moved back?** The spec says that a cutover is never half-done, but a
  step can fail after some traffic has moved, and the request to move it back can fail too. The
  library then keeps both paths reserved and asks again until the controller applies it. So the call
  can last as long as the outage does, or about twice that if the router was silent, since the tries
  get longer. A cap on them would shorten that, but would never let a still slower router finish.
- **May a controller's `Err`s or a dropped future leave a cutover half-done?** They can now. After
  an `Err` or a panic in `shift`, a second one stops the rollback. So does dropping the future, as a
  timeout or a `select!` does, if `shift` really waits. No packet drops, but both paths stay
  reserved and the traffic may stay split. Stet can't catch the first or wait in the second. The
  alternative is an operation that hands the whole rollback to the controller, to queue as it does a
  release.
- **Should the caller be told how an aborted call ended?** It gets only its own error, whether the
  library committed or rolled back, so it has to go by the last shift that it applied. The
  alternative is an operation that reports the ending.
- **Does a late answer count if it's there when the library looks?** Yes, as when the controller's
  method blocks its thread past the deadline and then confirms. The alternative is to time each
  answer, which would also roll back for one that a busy executor was slow to deliver.
- **Does a release wait for an answer?** No. The hop that timed out is unlikely to answer a release
  either, and waiting for it would hold back the report of which hop failed. The controller takes
  each release on, and has to see it through.
- **Can a request that timed out arrive after the one that undoes it?** The library assumes not. The
  controller has to deliver a flow's requests to each device in the order that they were made.
  Otherwise a late step could put traffic on a path that's been released. The alternative is to
  number the requests, so that a device can ignore an old one.
- **Can a cutover change the flow's bandwidth?** No. The spec only moves a flow, so it holds the
  same bandwidth on each link before and after.

## What must always hold
1. No traffic moves to the new path, and the old path isn't released, until every hop of the new
   path has confirmed.
2. A link that both paths share is charged the flow's bandwidth once, and is never released.
3. No link is asked for more than its spare capacity plus what the flow already holds there.
4. The weights on the two paths always add up to the whole flow.
5. Every cutover ends committed or rolled back, with all of the traffic on one path and nothing left
   reserved on the other. A rollback names the hop or the step that failed.
6. No link is released while it may be carrying the flow's traffic.

## Other rules
- Hops are reserved one at a time, in the path's order, and each has the whole deadline. Those after
  one that fails aren't asked.
- A controller's own answer of `TimedOut` or `Canceled` is reported as `TimedOut`.
- A shared link has to confirm like any other.
- If any link has no room, the first is reported and nothing is signalled.
- A rollback also releases the hop that failed, unless it's shared.
- Steps needn't rise, and each is requested as soon as the one before is applied. To linger on a
  step, the controller delays its answer, within the deadline.
- A rollback moves the traffic back in one step, and pauses for 100 ms between tries. Each try has
  the whole deadline, or twice as long as the longest try before it took, if that's more.
- After an `Err` or a panic in the controller, the library may repeat a request, or release a hop of
  the new path that it never asked. It never asks for a shift once it has released a link.
- A call that reaches the caller's `Limits::memory` is aborted. It may then leave links reserved on
  either path, but it keeps those that have the traffic.
- A flow may move to the links that it's already on, which releases nothing.
- Links are only ids, so the controller has to see that a proposed path joins the flow's two ends.

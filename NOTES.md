# Notes

## Open questions about the spec
- **May a call that `Limits` stops just before its first shift be called unfinished?** It can be, in
  a `--cancelable` build, if the stop lands after the last hop confirms. The ticket asks for rolled
  back, but the library has to be ready to say unfinished before it asks, and can't learn that the
  request never left. Both paths are up, so finishing it is safe. A drop isn't affected.
- **Does a notice that fails have to be repeated?** The ticket only allows it. After a drop it's
  given once more. After an abort it isn't, since a native library can't run anything further then.

## What must always hold
1. No traffic moves to the new path, and the old path isn't released, until every hop of the new
   path has confirmed.
2. A link that both paths share is charged the flow's bandwidth once, and is never released.
3. No link is asked for more than its spare capacity plus what the flow already holds there.
4. The weights on the two paths always add up to the whole flow.
5. Every cutover ends committed or rolled back, with all of the traffic on one path and nothing left
   reserved on the other, or else the controller is given all that it needs to finish it. A rollback
   that returns names the hop or the step that failed.
6. No link is released while it may be carrying the flow's traffic, however often a call is
   interrupted.
7. A notice of committed or rolled back names the path that has all of the traffic.

## Other rules
- Hops are reserved one at a time, in the path's order, and each has the whole deadline. Those after
  one that fails aren't asked.
- An answer that's there when the library looks counts, even if it's late.
- A controller's own answer of `TimedOut` or `Canceled` is reported as `TimedOut`, and doesn't
  interrupt the call.
- A shared link has to confirm like any other.
- If any link has no room, the first is reported and nothing is signalled.
- A rollback also releases the hop that failed, unless it's shared.
- A release doesn't wait for an answer. The controller takes it on, and has to see it through.
- The controller has to deliver a flow's requests to each device in the order that they were made.
- A cutover never changes the flow's bandwidth.
- Steps needn't rise, and each is requested as soon as the one before is applied. To linger on a
  step, the controller delays its answer, within the deadline.
- A rollback moves the traffic back in one step, and pauses for 100 ms between tries. Each try has
  the whole deadline, or twice as long as the longest try before it took, if that's more. The tries
  only end when one is applied or the call is interrupted, and both paths stay reserved meanwhile.
- A flow may move to the links that it's already on, which releases nothing.
- Links are only ids, so the controller has to see that a proposed path joins the flow's two ends.

### Interrupted calls
- A call is interrupted if, once it has made a request, the controller returns `Err` or panics, or
  the caller drops or cancels it. It then gives one notice, after all of its other requests, and
  only repeats it if giving it fails. No other call gives one.
- The notice is committed if the last step had been applied, and rolled back if no shift had been
  requested or a rollback had all of the traffic on the old path. The other path is released first.
- Otherwise it's unfinished. The call asks for no further shift and releases nothing, and its `Flow`
  rejects any further cutover.
- Finishing an unfinished cutover rolls it back, with a rollback's tries. If that's interrupted, its
  notice is unfinished until the traffic is back, and rolled back after that.
- A `Flow` that was left unfinished is closed, so `path` is rejected too.
- After an `Err`, a panic or a stop by `Limits`, the library may repeat a release, or release a hop
  of the new path that it never asked. It never asks for a shift once it has released a link.
- A call that reaches the caller's `Limits::memory` is aborted. It may then leave links reserved on
  either path, or give no notice. It keeps the links that have the traffic, and never gives a false
  notice.

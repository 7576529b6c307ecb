# Notes

## Open questions about the spec
None.

## What must always hold
1. No traffic moves to the new path, and the old path isn't released, until every hop of the new
   path has confirmed.
2. A link that both paths share is charged once, for the greater of the old and new bandwidths, and
   is never released.
3. No link is asked for more than its spare capacity plus what the flow already holds there.
4. The weights on the two paths always add up to the whole flow.
5. Every cutover ends committed or rolled back, with all of the traffic on one path and nothing left
   reserved on the other, or else the controller is given all that it needs to finish it. A rollback
   that returns names the hop or the step that failed.
6. No link is released while it may be carrying the flow's traffic, however often a call is
   interrupted.
7. A notice of committed or rolled back names the path that has all of the traffic, and its
   bandwidth.
8. While a path may be carrying traffic, each of its links keeps at least that path's bandwidth,
   however often a call is interrupted.
9. Once a commit's or a rollback's requests are carried out, the flow holds exactly its bandwidth on
   each link of its path, and nothing elsewhere.
10. A cutover that ends within its window makes just the requests that it would make without one,
    and has the same outcome.
11. A cutover that runs out of time leaves the flow's path and bandwidth as they were.
12. A poll that begins after the window has closed asks for no hop, and no shift except one that
    moves the traffic back.
13. Unless `Limits` stopped it, a call that's dropped before it has asked for any shift is never
    unfinished.

## Other rules
- Hops are reserved one at a time, in the path's order, and each has the whole deadline unless a
  window closes first. Those after one that fails aren't asked.
- A request's deadline counts from when the controller is asked, however late the call is polled.
- An answer that's there when the library looks counts, even if it's late.
- A controller's own answer of `TimedOut` or `Canceled` is reported as `TimedOut`, and doesn't
  interrupt the call.
- A shared link has to confirm like any other.
- If any link has no room, the first is reported and nothing is signalled.
- A rollback also releases the hop that failed, unless it's shared.
- A release doesn't wait for an answer. The controller takes it on, and has to see it through.
- The controller has to deliver a flow's requests to each device in the order that they were made.
- Steps needn't rise, and each is requested as soon as the one before is applied. To linger on a
  step, the controller delays its answer, within the deadline.
- A rollback only shifts if the new path may have some of the traffic. That's when a step above 0
  was asked and not refused, and no 0 has been applied since. Finishing always shifts.
- A rollback moves the traffic back in one step, and pauses for 100 ms between tries. Each try has
  the deadline plus as long as the longest try before it took. The tries only end when one is
  applied or the call is interrupted, and both paths stay reserved meanwhile.
- A flow may move to the links that it's already on, which releases nothing.
- Links are only ids, so the controller has to see that a proposed path joins the flow's two ends.

### Changing the bandwidth
- A flow takes a new bandwidth only if its cutover commits.
- A link has room if the new bandwidth is at most its spare capacity plus what the flow holds there,
  so a shared link can be full.
- A link that's only on the new path is asked for the new bandwidth.
- A trim lowers the flow's reservation on a link, and does nothing if it's no higher. Like a
  release, it doesn't wait.
- A commit to a smaller bandwidth trims every shared link to the new one. A rollback from a larger
  bandwidth trims to the old one every shared link that it asked, including a hop that failed.
- Trims come after the releases, in the new path's order, and there are no others.

### Windows
- A cutover or a resize may have a window, which has to be positive, and counts from the call's
  start. Finishing has none.
- A hop or a step has until its deadline passes or the window closes. It has timed out if the
  deadline came first, and is otherwise out of time, even in a tie.
- Once the window has closed, no further hop or step is asked. The call rolls back, and names the
  one that it was waiting for, or was about to ask, as out of time. A hop that wasn't asked isn't
  released or trimmed, and the same goes after a drop.
- A late answer still counts, so a late refusal is a refusal, and a last step that's applied late
  commits.
- A full link is reported as that, however short the window is.
- A rollback that began for another cause keeps that cause if the window then closes.
- A call may overrun its window to move back traffic that may be on the new path, however long the
  tries take. That includes a change of bandwidth on the same path, whose trims wait too.
- Running out of time isn't an interruption. There's no notice, and the flow can be cut over again.

### Interrupted calls
- A call is interrupted if, once it has made a request, the controller returns `Err` or panics, or
  the caller drops or cancels it. It then gives one notice, after all of its other requests. No
  other call gives one.
- A call that `Limits` stops before its first request returns the error, and signals nothing. A stop
  in the last instant before that request counts as one just after it.
- A notice that fails needn't be repeated. After a drop it's given once more, but not otherwise.
- The notice is committed if the last step had been applied, and rolled back if no shift had been
  requested or a rollback had all of the traffic on the old path. That ending's releases and trims
  come first, and one that fails doesn't stop the others.
- Otherwise it's unfinished, even if the only steps so far were of 0, and has both bandwidths. The
  call asks for no further shift, releases and trims nothing, and its `Flow` rejects any further
  cutover.
- Just after `Limits` stops a call between two stages, though, a release that fails may stop the
  later releases, and a trim the later trims.
- A call that `Limits` stops just before its first shift may be unfinished.
- Finishing an unfinished cutover rolls it back, with a rollback's tries and trims. If that's
  interrupted, its notice is unfinished until the traffic is back, and rolled back after that.
- A `Flow` that was left unfinished is closed, so `path` and `bandwidth` are rejected too.
- After an `Err`, a panic or a stop by `Limits`, the library may make its releases and trims in any
  order, repeat one, or release or trim a hop that it never asked. It never asks for a shift once it
  has released or trimmed a link.
- A call that reaches the caller's `Limits::memory` is aborted. It may then leave links reserved on
  either path or untrimmed, or give no notice. It keeps the links that have the traffic, and never
  gives a false notice.

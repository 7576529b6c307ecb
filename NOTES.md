# Notes

## Open questions about the spec
None.

## What must always hold
1. No traffic moves to the new path, and the old path isn't released, until every hop of the new
   path has confirmed, shared or not.
2. A link that both paths share is charged once, for the greater of the old and new bandwidths, and
   is never released.
3. No link is asked for more than its spare capacity plus what the flow already holds there.
4. The weights on the two paths always add up to the whole flow.
5. Every cutover ends committed or rolled back, or else the controller is given all that it needs to
   finish it. Once an ending's requests are carried out, all of the traffic is on one path, and the
   flow holds exactly its bandwidth on each link of that path, and nothing elsewhere.
6. A flow only takes the new path and bandwidth if its cutover commits. A rollback that returns,
   even one that ran out of time, names the hop or the step that failed.
7. While a path may be carrying traffic, none of its links is released or left with less than that
   path's bandwidth, however often a call is interrupted.
8. A notice of committed or rolled back names the path that has all of the traffic, and its
   bandwidth.
9. A cutover that ends within its window makes just the requests that it would make without one, and
   has the same outcome.
10. A poll that begins after the window has closed asks for no hop, and no shift except one that
    moves the traffic back.
11. Unless `Limits` stopped it, a call that's dropped before it has asked for any shift is never
    unfinished.

## Other rules
### Hops and steps
- Steps needn't rise, and each is requested as soon as the one before is applied. To linger on a
  step, the controller delays its answer, within the deadline.
- A request's deadline counts from when the controller is asked, however late the call is polled.
- An answer that's there when the library looks counts, even after the deadline or the window. So a
  late refusal is a refusal, and a last step that's applied late commits.
- A controller's own answer of `TimedOut` or `Canceled` is reported as `TimedOut`.
- A rollback releases or trims the hop that failed like any other that it asked. It does neither to
  a hop that it never asked, even after a drop or once the window has closed.
- A flow may move to the links that it's already on, which releases nothing.
- Links are only ids, so the controller has to see that a proposed path joins the flow's two ends.

### Windows
- If a request's deadline passes just as the window closes, it's out of time.
- A full link is reported as that, however short the window is.
- A rollback that began for another cause keeps that cause if the window then closes.

### Interrupted calls
- A call that's interrupted while it's shifting is unfinished even if its only steps so far were
  of 0. Its `Flow` then rejects every call, including `path` and `bandwidth`.
- A notice that fails after a drop is given once more. One that fails otherwise isn't repeated.
- After an `Err`, a panic or a stop by `Limits`, the library may make its releases and trims in any
  order, repeat one, or release or trim a hop that it never asked. It never asks for a shift once it
  has released or trimmed a link.

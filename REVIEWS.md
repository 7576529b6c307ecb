# Reviews

## 2027-01-07, at 17c8a2b
I called the built crate from Rust, with and without `--cancelable`:
- 600,000 random resizes against a model of the network, with refusals, silence, late and invalid
  answers, errors, panics, windows, drops and `Limits`, finishing each that was left unfinished.
- Deadlines and windows from 1 µs to the largest, odd steps, a million steps, 40,000 hops, nested
  calls, 100,000 calls at once, late polls, slow releases in a drop, and sweeps of `Limits`.

None released or starved a link that had traffic, or gave a notice that named the wrong path.

### Bugs
Bugs 1 and 2 show when a poll returns `Pending` although the controller has answered every request.
With 40,000 hops on each path and no link shared, the first poll did that every time, after the last
reservation. With 3 hops it takes a busy machine: about 1 call in 4,000 to 16,000, with 32 threads
calling on 4 cores, or with one thread beside 8 busy processes. Both builds do it.

In each, flow 7 holds 10, every link has room, and the controller answers at once unless it says
otherwise.

**1. A hop or a step is asked after the window has closed, and can commit.**
- Input: `cut_over_within` from links 0..40,000 to 40,000..80,000, with steps `[100]`, a deadline of
  10 s and a window of 5 s. Poll once, which returns `Pending` at about 1.4 s with no shift asked.
  Wait 6 s, as a busy executor might, and then await it.
- Right: no shift, the new path released, and step 100 out of time. NOTES.md and the ticket say that
  once the window has closed, no further hop or step is asked.
- Seen: it asks for shift 0/100 at 7.4 s, releases the old path and returns `Committed`. So all of
  the traffic moves outside the maintenance window, with no warning.
- From 1, 2, 3 to 1, 4, 3, with a window of 300 ms and the second poll 400 ms later, 60 of 640,000
  calls on one thread did the same, and 27 more reserved a hop after the window had closed.
- The wait also comes out of the deadline. Take the long paths, a deadline of 1 s, a window of 100
  s, a second poll 1.2 s later, and a router that applies each shift in 5 ms. That should commit,
  since each step has the whole deadline. It gives the shift up within 0.2 ms of asking, and blames
  the healthy router, with `StepFailed { percent: 100, fault: TimedOut }`. Hops on the short path
  were blamed in the same way.

**2. A call that's dropped before any shift is left unfinished.**
- Input: `cut_over` on those long paths, with steps `[50, 100]` and no `Limits`. Poll once, and drop
  it. The only requests so far are the reservations.
- Right: the new path released, and a notice of `RolledBack`. README.md and NOTES.md promise that if
  no shift had been requested, and only make an exception for `Limits`.
- Seen: nothing is released, the notice is `Unfinished`, and the `Flow` is closed. Both paths stay
  reserved until the controller calls `finish`. On the short path, 67 of 960,000 calls did the same.
- Another 38 of those gave `reserve 1, release 4` and `RolledBack`, though link 4 was never asked.
  NOTES.md only allows that after an `Err`, a panic or `Limits`.

**3. A call that's stopped before its first request can still release, trim and give a notice.**
This is minor, since the notice is true and the requests change nothing.
- Input: `resize` from 10 to 15, on paths of 3 to 3,000 hops that share every third link. Sweep
  `Limits::time` from 0 up to the time that the call takes.
- Right: an error and no requests, if it hadn't reserved anything. NOTES.md says that only a call
  that has made a request is interrupted, and that no other gives a notice.
- Seen: 25 of 7,600 calls reserved nothing, but released every new link, trimmed every shared one
  and gave a notice of `RolledBack`.

### For the owner to decide
- **A window doesn't bound a call once a step has been asked.** This is NOTES.md's open question,
  and the ticket says otherwise. With a window of 100 ms and a router that never answers a shift,
  the call was still trying to move the traffic back when I stopped it after 5 s. Releasing on time
  could drop packets, so the other safe choice is to return an unfinished cutover.
- **A call without a window can wait forever with the traffic already on the old path.** With steps
  `[0, 100]` and a router that applies 0 and then refuses every shift, it asked for 100/0 ten times
  a second, with both paths reserved, until I stopped it. The notice was `Unfinished`.
- **Nothing catches a notice that's finished twice,** as README.md warns. After a `finish` and then
  a commit to 1, 4, 3, the same notice moved the traffic to the released 1, 2, 3, released link 4
  and returned `Ok`. That would drop the flow, and a saved notice replayed after a crash can do it.
- **Only about 32,700 calls can wait at once,** with Linux's default `vm.max_map_count`, and no page
  says so. Of 40,000, the last 7,255 failed with an error that blames `Limits::memory`, though none
  was set. They signalled nothing, and their flows stayed open.

## 2027-01-07, at aa790eb
A second review of the same code, which looked where the first hadn't. I called released crates from
Rust, and for slow cleanups, leaks and file descriptors a plain `--cancelable` build:
- 500,000 resizes, each compared with the exact requests and outcome that NOTES.md gives. They had
  the largest ids and bandwidths, links with just enough room or one short, and odd or long reasons.
  Any thread could poll any call, threads ended while calls waited, and some were hit by signals.
- 25,200 runs with one or two interruptions, at each request of a resize or of `finish`, such as a
  stop by `Limits` in the cleanup after an `Err`, or a drop after a stop. None starved a link, lost
  a notice, gave a false one or left an open `Flow` on the wrong path.
- A poll 6 s after a stop, cleanups that take 10 s, and 30,000 calls stopped or dropped together.
  A request that's given up is always dropped before the releases that undo it.
- Deadlines under 2 ms, which are rounded up to whole milliseconds. None ended early.
- No file descriptors left, a fork, small stacks, a drop as a thread ends, and 900,000 calls, most
  of them failed or dropped, which leaked no memory. An idle `Flow` takes about 4 KB.

### Bugs
I found no new bug. The three above are still open, and bug 3 has a case that needs no timing and no
`--cancelable`. A `cut_over` from links 0..10,000 to 10,000..20,000, with `Limits::memory(500_000)`,
reserves nothing, but releases all 10,000 new links and gives a notice of `RolledBack`.

### For the owner to decide
README.md or NOTES.md allows each of these. Flow 7 holds 10, and every link has room.
- **`Limits::memory` does leave links reserved, and its notice doesn't say so.** Move from links
  0..12,000 to three new ones, with a limit of 100,000 bytes, steps `[50, 100]`, and 100 refused.
  The traffic moves back and the notice is `RolledBack`, but none of the three is released. In a
  resize, I also saw `Committed` with none of 11,999 old links released. The notice only names the
  path that's kept, so README.md's `recover` can't free them. I only saw this on paths of 10,000
  hops or more, and never saw a notice go missing.
- **A release that fails just once can leave its link reserved.** Move from 1, 2, 3 to 1, 4, 3, and
  return `Err` from reserve 4 and from the first release 4. That release is never asked again, the
  notice is `RolledBack`, and the call's error is the first one. README.md only warns of a release
  that "keeps failing", and one that's the call's first error is asked again.
- **After an outage, a rollback can wait nearly as long again, past the window.** Take a deadline of
  100 ms, a window of 16 s, and a router that loses every shift for 15 s and then applies each at
  once. The try at 13.6 s was given 13 s, so the call returned at 26.7 s, with both paths reserved
  and the traffic's place unknown until then. Nothing caps the doubling. README.md says that a
  window is overrun "for as long as your controller takes to apply that", which here is no time.
- **A resize in place overruns its window, though there's nothing to release.** Grow to 15 on the
  same 1, 2, 3, with a window of 100 ms and a router that never answers a shift. It was still asking
  for 100/0 when I dropped it after 5 s, and was then `Unfinished`. The reason that NOTES.md gives
  for overrunning doesn't apply, since every split puts all of the traffic on the same links. So
  this case could return on time, as the ticket asks, however the open question is settled.

# cutover

A library that a Rust network controller calls to move a flow to a new path without dropping
packets. It reserves each hop of the new path, shifts traffic in the operator's steps, and only then
releases the old path. If a hop or a step fails, it rolls back and says which. If the call is
interrupted, it gives the controller a notice of where it left the flow. A cutover can also change
the flow's bandwidth, and can be given a window for the whole call.

## Try it
Build the crate, and run the demo, whose network is kept in memory:

    stet release --lib rust cutover.stet -o dist/rust
    cargo run --quiet --manifest-path hosts/rust/Cargo.toml

```text
[1, 3]: committed
  reserve 1, reserve 3, shift 90/10, shift 50/50, shift 0/100, release 2
[1, 5]: rolled back, HopFailed { link: LinkId(5), fault: TimedOut }
  reserve 1, reserve 5, release 5
[1, 4] at 30: Committed
  reserve 1, reserve 4, shift 0/100, release 3, trim 1 to 30
[1, 5] within 50 ms: RolledBack(HopFailed { link: LinkId(5), fault: OutOfTime })
  reserve 1, reserve 5, release 5
```
`test/hosts.sh` runs the Rust tests, which need Rust 1.85 or later, and `slow/polls.sh` repeats
those of late polls with `--cancelable`.

## Use it
Add `stet_cutover = { path = "dist/rust" }` to your dependencies. The future runs on any executor.
```rust
use stet_cutover::stet::{CallError, Micros};
use stet_cutover::{Flow, FlowId, Hop, LinkId, Outcome, Signalling};

async fn reroute(controller: &impl Signalling) -> Result<(), CallError> {
    // Flow 7 holds 80 on links 1 and 2. Keep the Flow, since it follows each cutover.
    let mut flow = Flow::new(FlowId(7), 80, &[LinkId(1), LinkId(2)])?;

    // Link 1 has only 20 to spare, but the flow already holds what it needs there.
    let proposed = [Hop { link: LinkId(1), spare: 20 }, Hop { link: LinkId(3), spare: 100 }];

    // The new path gets 10%, then 50% and then all of the traffic. Each answer may take 2 s.
    match flow.cut_over(&proposed, &[10, 50, 100], Micros(2_000_000), controller).await? {
        Outcome::Committed => println!("now on {:?}", flow.path()?),
        Outcome::RolledBack(cause) => println!("still on the old path: {cause:?}"),
    }
    Ok(())
}
```
Your controller implements `Signalling`, as [hosts/rust/src/lib.rs](hosts/rust/src/lib.rs) does:

| Method | What it has to do |
|-|-|
| `async reserve` | Make the flow's reservation on a link this much **in total**, so that a shared link isn't charged again. Answer `Confirmed` with that link, or `Refused`. |
| `async shift` | Set both paths' weights at once. Answer `Applied` when they're in force, or `Refused`. |
| `release` | Queue the teardown of the flow's reservation on a link, if it has one, and see it through. |
| `trim` | Queue lowering the flow's reservation on a link to this much, if it's higher, and see it through. |
| `notify` | Record the `Notice` of an interrupted call, to act on once that call has ended. |

- **Keep a flow's requests to each device in order,** even those that timed out.
- **Await, and don't block.** The deadline can't interrupt a method that blocks its thread, and that
  method's answer counts however late it is.
- **Only answer `Refused` if nothing changed.** If you can't tell, let the request time out.
- **A rollback waits until the traffic is back.** It asks again for as long as that takes, and keeps
  both paths reserved meanwhile. Each try has the deadline plus as long as the longest try before it
  took, so any router gets long enough in the end. There's a pause of 100 ms between tries.
- **A rollback only shifts if the new path may have some of the traffic.** That's when a step above
  0 was asked and not refused, and no 0 has been applied since. `Flow::finish` always shifts.
- **A rollback can lag behind a router's recovery** by one try and one pause, since it can't tell a
  lost request from a slow one. If you poll promptly, that's at most the deadline + 100 ms +
  √(2 × the deadline × the outage). With a deadline of 100 ms, it asks again within 2 s of the end
  of a 15 s outage, and within 30 s of the end of an hour's. The same goes for `Flow::finish`.
- **If `shift` can't reach its router, you can answer `TimedOut`.** The call then rolls back by
  itself, where an `Err` would interrupt it.

## Change a flow's bandwidth
`resize` is a cutover to a new bandwidth, larger or smaller. The proposed path may be the one that
the flow is on.
```rust
use stet_cutover::stet::{CallError, Micros};
use stet_cutover::{Flow, FlowId, Hop, LinkId, Signalling};

async fn grow(controller: &impl Signalling) -> Result<(), CallError> {
    let mut flow = Flow::new(FlowId(7), 10, &[LinkId(1), LinkId(2)])?;

    // To grow to 15, the flow needs 5 to spare on link 1, where it holds 10, and 15 on link 3.
    let proposed = [Hop { link: LinkId(1), spare: 5 }, Hop { link: LinkId(3), spare: 15 }];
    let outcome = flow.resize(15, &proposed, &[50, 100], Micros(2_000_000), controller).await?;

    // It has 15 if the cutover committed, and otherwise still has 10.
    println!("{outcome:?}, with {}", flow.bandwidth()?);
    Ok(())
}
```
**Keep the flow's traffic within the smaller of the two bandwidths until the cutover has ended.** An
unfinished cutover hasn't ended until you finish it.

A shared link is asked for the greater of the two, so a rollback never has to win any back. After
the releases, a commit to a smaller bandwidth trims the shared links to the new one, and a rollback
from a larger bandwidth trims those that it asked to the old one.

## Keep a cutover within a window
The deadline is for each answer, so a long path can take many times that. `cut_over_within` and
`resize_within` also take a window, which is for the whole call and starts when it's first polled.
```rust
use stet_cutover::stet::{CallError, Micros};
use stet_cutover::{Cause, Fault, Flow, Hop, Outcome, Signalling};

async fn maintain(
    flow: &mut Flow,
    proposed: &[Hop],
    controller: &impl Signalling,
) -> Result<(), CallError> {
    // Each answer may take 2 s, and all of them together 10 s.
    let (deadline, window) = (Micros::from_secs(2), Micros::from_secs(10));
    match flow.cut_over_within(proposed, &[50, 100], deadline, window, controller).await? {
        Outcome::Committed => println!("now on {:?}", flow.path()?),
        Outcome::RolledBack(
            Cause::HopFailed { fault: Fault::OutOfTime, .. }
            | Cause::StepFailed { fault: Fault::OutOfTime, .. },
        ) => println!("no router is to blame, so try again in the next window"),
        Outcome::RolledBack(cause) => println!("still on the old path: {cause:?}"),
    }
    Ok(())
}
```
Once the window closes, the call asks for no further hop or step. It rolls back, and names the one
that it was waiting for, or was about to ask, as `OutOfTime`. One that missed its own deadline first
has `TimedOut`. There's no notice, and the flow can be cut over again.
- **Leave time after the window to move the traffic back.** If the new path may have some of the
  traffic when the window closes, releasing it would drop packets. So the call first moves the
  traffic back, and overruns its window until your controller has applied one of its tries.
  So does a resize on the same path, whose trims have to wait. Otherwise it waits for nothing more.
- An answer that's already there counts, even if it's late. If it's the last step's, that commits.
- The window can't interrupt a method of yours that blocks, or the library's own work of checking
  the arguments and undoing the reservations. That adds about 5 ms on a path of 1,000 hops, and
  1.6 s on one of 40,000.

## If a call is interrupted
Once a call has made a request, it's interrupted if one of your methods returns `Err` or panics, or
if you drop its future or cancel it. You still get your own error or panic. The call's last request
is then `notify`, which comes before the call or the drop returns:

| Notice | When | What the call did |
|-|-|-|
| `Committed` | The last step had been applied. | It released the old path, and made a commit's trims. |
| `RolledBack` | No shift had been requested, or a rollback had the traffic back. | It released the new path, and made a rollback's trims. |
| `Unfinished` | Any other time. | It kept both paths and trimmed nothing. The traffic may be on either. |

`Committed` has the new bandwidth, `RolledBack` has the old, and `Unfinished` has both.

An interruption usually closes the `Flow`, and always does if the cutover is unfinished. So get the
next one from the notice:
```rust
use stet_cutover::stet::{CallError, Micros};
use stet_cutover::{Flow, Notice, Signalling};

async fn recover(notice: Notice, controller: &impl Signalling) -> Result<Flow, CallError> {
    match notice {
        Notice::Committed { flow, bandwidth, path }
        | Notice::RolledBack { flow, bandwidth, path } => Flow::new(flow, bandwidth, &path),

        // This moves the traffic back, and then releases and trims, as a rollback does.
        Notice::Unfinished(cutover) => Flow::finish(&cutover, Micros(2_000_000), controller).await,
    }
}
```
- **Finish each unfinished cutover just once, before any other cutover of that flow.** Finishing a
  stale one would put the traffic on a path that may have been released.
- **Keep the notice until `finish` returns its `Flow`, or gives you another in its place.** That one
  is `Unfinished` until the traffic is back, and `RolledBack` after that. A notice is plain data, so
  you can save it and finish after a restart.
- **If you saved an `Unfinished` that has just one `bandwidth`,** from before `resize` was added,
  finish it by giving that as both `old_bandwidth` and `new_bandwidth`.
- **Don't let `notify` fail,** since the notice may not be given again. It can run inside a drop, so
  don't drop a call while you hold a lock that `notify`, `release` or `trim` needs.
- A link whose `release` or `trim` keeps failing keeps what it holds, and the others are still
  released and trimmed. But if `Limits` has just stopped the call between two stages, a release that
  fails can stop the later releases, and a trim the later trims.
- To cancel a call by `Limits::time` or `stop_when`, build with `--cancelable`. One that's stopped
  just before its first shift may then be `Unfinished`, and you finish it like any other.
- A call that your limits stop before its first request returns the error, and signals nothing. But
  a stop in the last instant before that request (about 2 ms, for `time` and `stop_when`) can't be
  told from one just after it. You then get the notice, and at most a release or a trim of the first
  hop, which changes nothing.
- A call that reaches `Limits::memory` may leave links reserved or untrimmed, or give no notice, but
  never gives a false one.

## What's proved
These hold of `cut_over`, `resize` and their `_within` forms, whatever your controller answers and
however late, until the call ends or is aborted. An *abort* is when an `Err`, a panic or `Limits`
cuts it short.
- No traffic moves, and no link of the old path is released, until every new hop has confirmed.
- Hops are asked in order until one fails, each at most once, for the new bandwidth or, on a shared
  link, the greater of the two. A shared link is never released.
- No link is asked for more than the spare capacity that you gave, plus what the flow holds there.
  A link is only full if the new bandwidth is more than that. If any is, the first is reported and
  nothing is signalled.
- The weights in each request add up to 100. They follow your steps until one fails, the call is
  canceled or it finds the window closed. After that they only put all traffic on the old path, and
  only while your answers say that the new one may have some.
- A link is only released once the controller's answers say that its path has none of the traffic.
- No reservation or trim leaves a link with less than the bandwidth of a path across it that may,
  by the controller's answers, have some of the traffic.
- A commit to a smaller bandwidth, or a rollback from a larger one, trims each shared link that it
  asked, after the releases and in the new path's order. There are no other trims.
- A call that returns has either committed or rolled back. A commit has taken all of your steps, and
  asked to release every link that's only on the old path. A rollback has all of the traffic on the
  old path, and has asked to release every new link that it tried to reserve. `Flow::path` is then
  the path that has the traffic, and `Flow::bandwidth` is that path's. Each link of it that was
  asked for more has been trimmed to exactly that.
- It only rolls back for a link that had no room, a hop that didn't confirm, a step that wasn't
  applied, a cancel or a window that had closed. Unless it was a cancel, it names that link or step,
  and says whether the answer was a refusal (with your reason), invalid or missing. If the window
  closed between two requests, it names the next.
- It reads the clock before each hop and step, and doesn't ask if the window had closed by then. The
  only exception is a shift that moves back traffic that may be on the new path.
- A cutover that runs out of time leaves the flow's path and bandwidth as they were, like any other
  rollback. One without a window never runs out of time.
- A call that isn't canceled or aborted gives no notice, and is never left unfinished. That goes for
  `Flow::finish` too.

These hold of `Flow::finish` in the same way:
- It only asks to put all of the traffic on the old path, and releases and trims nothing until you
  answer that it's there. It never releases a link of the old path, or trims one below the old
  bandwidth.
- If it returns, it has asked to release every link that's only on the new path, and made a
  rollback's trims. Its `Flow` has the notice's id, old bandwidth and old path.

**After a drop,** which normally cancels the call, and as long as it isn't aborted:
- If it has made a request, it gives one notice, after its other requests, with the flow and the
  right paths and bandwidths.
- It asks for no hop or shift once it has seen the cancel, and releases no new hop that it didn't
  ask.
- `Committed` and `RolledBack` name the path that your answers say has all of the traffic.
  `Unfinished` means that it has released and trimmed nothing.

**After an abort,** a cleanup that was prepared beforehand makes the releases and trims, and gives
the notice. It's proved that the right cleanup is prepared for each stage, before that stage's first
request. That it then runs is only tested.
- A cutover starts with no cleanup, and adds the hops one at a time, each before it's asked.
- While hops are being reserved, it releases the added ones that are only on the new path. Once a
  rollback has the traffic back, it releases all such links. Either way it says `RolledBack`.
- While traffic is moving either way, it releases and trims nothing, and says `Unfinished`.
- Once the last step is applied, it releases just the links that are only on the old path, and says
  `Committed`.
- With `RolledBack` or `Committed`, it trims just the shared links that may hold too much, to the
  bandwidth that the flow keeps. It never releases a shared link, or moves traffic.

**Checked on every call:** that each confirmation names the hop that was asked, and the arguments.
Paths can't be empty or repeat a link, steps run from 0 to 100 and end at 100, and the deadline and
the window have to be positive.

**Only tested:**
- That an abort runs the cleanup, even between two stages, that a release or a trim that fails
  doesn't stop the others, and that the notice comes once and last.
- That a call that's stopped before its first request signals nothing.
- Whether the `Flow` stays open after an interruption.
- That a drop cancels the call, which then ends without waiting or asking for another hop or shift.
  So one that's dropped before its first shift is rolled back, even between two requests.
- That each hop and step gets its whole deadline and no more, for deadlines from 2 ms to 23 hours,
  and the timing of the tries at moving the traffic back, including the lag after an outage.
- That a wait ends when the window closes, and that a cutover that ends within its window makes just
  the requests that it would make without one, and has the same outcome.
- That a request goes out in the same poll that read the clock for it. So however late a poll is,
  it asks for no hop or step after the window has closed, and takes nothing from a deadline.
- Whether a missing answer is reported as `TimedOut`, `OutOfTime` or `Canceled`.
- That a call does return, once the controller lets the traffic move back, however slowly.

Nothing here can check that your controller does what it answers, or that it finishes each
unfinished cutover just once.

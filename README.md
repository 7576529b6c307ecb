# cutover

This library lets a Rust network controller move a flow to a new path without dropping packets. A
*cutover* reserves each hop of the new path, shifts the traffic in the steps that you choose, and
only then releases the old path. If a hop or a step fails, it rolls back and tells you which. A link
that both paths share keeps a single reservation, so it doesn't count as full.

## Try it
You need Stet, and Rust 1.85 or later. These commands build the crate and run a demo, whose network
is kept in memory:
```sh
stet release --lib rust cutover.stet -o dist/rust
cargo run --quiet --manifest-path hosts/rust/Cargo.toml
```
```text
[1, 3]: committed
  reserve 1, reserve 3, shift 90/10, shift 50/50, shift 0/100, release 2
[1, 5]: rolled back, HopFailed { link: LinkId(5), fault: TimedOut }
  reserve 1, reserve 5, release 5
[1, 4] at 30: Committed
  reserve 1, reserve 4, shift 0/100, release 3, trim 1 to 30
[1, 5] within 50 ms: RolledBack(HopFailed { link: LinkId(5), fault: OutOfTime })
  reserve 1, reserve 5, release 5
```

## Run a cutover
Add `stet_cutover = { path = "dist/rust" }` to your dependencies, with the path to the crate that
you built. Your controller implements `Signalling`, which is how the library reaches the network.
This whole program has one that prints each request and agrees to it:
```rust
use stet_cutover::stet::{block_on, BoxError, CallError, Micros};
use stet_cutover::*;

struct Printer;

impl Signalling for Printer {
    async fn reserve(
        &self,
        _: FlowId,
        link: LinkId,
        bandwidth: u64,
    ) -> Result<SignallingReserve, BoxError> {
        println!("reserve {bandwidth} on {}", link.0);
        Ok(SignallingReserve::Confirmed(link))
    }

    async fn shift(&self, _: FlowId, split: Split) -> Result<SignallingShift, BoxError> {
        println!("shift {}/{}", split.old_percent, split.new_percent);
        Ok(SignallingShift::Applied)
    }

    fn release(&self, _: FlowId, link: LinkId) -> Result<(), BoxError> {
        println!("release {}", link.0);
        Ok(())
    }

    fn trim(&self, _: FlowId, link: LinkId, bandwidth: u64) -> Result<(), BoxError> {
        println!("trim {} to {bandwidth}", link.0);
        Ok(())
    }

    fn notify(&self, notice: Notice) -> Result<(), BoxError> {
        println!("{notice:?}");
        Ok(())
    }
}

fn main() -> Result<(), CallError> {
    // Flow 7 holds 80 on links 1 and 2. Keep the Flow, since it follows each cutover.
    let mut flow = Flow::new(FlowId(7), 80, &[LinkId(1), LinkId(2)])?;

    // Link 1 has only 20 to spare, but the flow already holds what it needs there.
    let proposed = [Hop { link: LinkId(1), spare: 20 }, Hop { link: LinkId(3), spare: 100 }];

    // The new path gets 10%, then 50% and then all of the traffic. Each answer may take 2 s.
    let cutover = flow.cut_over(&proposed, &[10, 50, 100], Micros::from_secs(2), &Printer);

    // The future runs on any executor.
    match block_on(cutover)? {
        Outcome::Committed => println!("now on {:?}", flow.path()?),
        Outcome::RolledBack(cause) => println!("still on the old path: {cause:?}"),
    }
    Ok(())
}
```
It reserves 80 on links 1 and 3, shifts three times, releases link 2, and ends on links 1 and 3.

| Method | What your controller has to do |
|-|-|
| `reserve` | Make the flow's reservation on a link this much **in total**. Answer `Confirmed` with that link, or `Refused`. |
| `shift` | Set both paths' weights at once. Answer `Applied` when they're in force, or `Refused`. |
| `release` | Queue the teardown of the flow's reservation on a link, if it has one, and see it through. |
| `trim` | Queue lowering the flow's reservation on a link to this much, if it's higher, and see it through. |
| `notify` | Record the `Notice` of an interrupted call, and act on it once that call has ended. |

- Keep a flow's requests to each device in order, even those that timed out.
- Await, and don't block, since a deadline can't interrupt a method that blocks its thread.
- Only answer `Refused` if nothing changed. If you can't tell, or can't reach the router, answer
  `TimedOut` or let the request time out. The call then rolls back, where an `Err` would interrupt
  it.

**A rollback waits until the traffic is back.** The new path may have some of the traffic if a step
above 0 was asked and not refused, and no 0 has been applied since. Only then does a rollback shift.
It asks for all of the traffic on the old path until that's applied, and keeps both paths reserved
meanwhile. The tries are 100 ms apart, and each has the deadline plus as long as the longest one
before it took, so any router gets long enough in the end.

## Change a flow's bandwidth
`flow.resize(bandwidth, &proposed, &steps, deadline, &controller)` is a cutover to a larger or
smaller bandwidth. The proposed path may be the one that the flow is on. **Keep the flow's traffic
within the smaller of the two bandwidths** until the cutover has committed or rolled back.

A shared link is asked for the greater of the two, and only needs room for an increase. If it ends
up holding more than the flow needs, it's trimmed after the releases.

## Keep a cutover within a window
The deadline is for each answer, so a long path can take many times that. `cut_over_within` and
`resize_within` take a window after the deadline. It's for the whole call, from its first poll.

Once the window closes, the call asks for no further hop or step, and rolls back. It names the one
that it was waiting for, or was about to ask, as `OutOfTime`. One that missed its own deadline first
has `TimedOut`. There's no notice, and the flow can be cut over again.

**Leave time after the window to move the traffic back.** A rollback that has to shift overruns the
window for as long as its tries take, even in a resize on the same path. Otherwise it waits for
nothing more.

## If a call is interrupted
Once a call has made a request, it's interrupted if one of your methods returns `Err` or panics, or
if you drop its future or stop it with the crate's `Limits`. You still get your own error or panic.
The call's last request is then `notify`, which comes before the call or the drop returns:

| Notice | When it's given | What the call did |
|-|-|-|
| `Committed` | The last step had been applied. | It made a commit's releases and trims. |
| `RolledBack` | No shift had been requested, or a rollback had the traffic back. | It made a rollback's releases and trims. |
| `Unfinished` | It's given at any other time. | It released and trimmed nothing, since the traffic may be on either path. |

The first two have the path and the bandwidth that the flow kept, and `Unfinished` has the old and
the new. An interruption usually closes the `Flow`, and always does if the cutover is unfinished. So
get the next one from the notice:
```rust
use stet_cutover::stet::{CallError, Micros};
use stet_cutover::{Flow, Notice, Signalling};

async fn recover(notice: Notice, controller: &impl Signalling) -> Result<Flow, CallError> {
    let deadline = Micros::from_secs(2);
    match notice {
        Notice::Committed { flow, bandwidth, path }
        | Notice::RolledBack { flow, bandwidth, path } => Flow::new(flow, bandwidth, &path),

        // This is a rollback that always shifts, and has no window.
        Notice::Unfinished(cutover) => Flow::finish(&cutover, deadline, controller).await,
    }
}
```
- **Finish each unfinished cutover just once, before any other cutover of that flow.** Finishing a
  stale one would put the traffic on a path that may have been released.
- Keep the notice until `finish` returns its `Flow`, or gives you another in its place. That one is
  `Unfinished` until the traffic is back, and `RolledBack` after that. A notice is plain data, so
  you can save it and finish after a restart.
- Don't let `notify` fail, since the notice may not be given again.
- Don't drop a call while you hold a lock that `notify`, `release` or `trim` needs.

## Rare limits
- A release or a trim that fails even once while an interrupted call cleans up may not be asked
  again, so its link keeps what it holds. The other links are still released and trimmed.
- A deadline that's far too short makes a rollback slow. With 100 ms, a router that needs 3 s for
  each shift takes 30 tries and 50 s.
- After an outage, a rollback or `finish` can lag behind the router's recovery by one try and one
  pause. If you poll promptly, that's at most the deadline + 100 ms + √(2 × the deadline × the
  outage). With a deadline of 100 ms, it's under 2 s after a 15 s outage.
- A window can't interrupt the library's own work of checking the arguments and undoing the
  reservations. That adds about 5 ms on a path of 1,000 hops, and 1.6 s on one of 40,000.
- Only about 32,500 calls can wait at once with Linux's default `vm.max_map_count`. Later ones fail
  as if `Limits::memory` had been reached, and signal nothing.

The rest only apply if you put `Limits` on a call. Its `time` and `stop_when` need a crate that was
built with `--cancelable`.
- A call that's stopped before its first request returns the error, and signals nothing. But a stop
  in about the last 2 ms before that request counts as one just after it. You then get the notice,
  and at most a release or a trim of the first hop, which changes nothing.
- A call that's stopped just before its first shift may be `Unfinished`.
- If a call is stopped just as it begins to shift, commit or roll back, a release that fails can
  stop the later releases, and a trim the later trims.
- A call that reaches `Limits::memory` may leave links reserved or untrimmed, and its notice doesn't
  say so. It may also give no notice. It keeps the links that have the traffic, and the notice never
  names the wrong path.

## What's proved
The proofs hold whatever your controller answers, and however late. They follow a call until it ends
or is *aborted*, which is when an `Err`, a panic or `Limits` cuts it short. Nothing can check that
your controller does what it answers, or that it finishes each unfinished cutover just once.

These are proved of `cut_over`, `resize` and their `_within` forms:
- No traffic moves, and no link of the old path is released, until every new hop has confirmed.
- Hops are asked in order until one fails, each at most once. They're asked for the new bandwidth
  or, on a shared link, the greater of the two. A shared link is never released.
- No link is asked for more than its spare capacity plus what the flow holds there. A link is only
  full if the new bandwidth is more than that. If any is, the first is reported and nothing is
  signalled.
- The weights always add up to 100. They follow your steps until the cutover rolls back, and after
  that only put all of the traffic on the old path, while the new one may have some.
- No link is released, or left with too little, while your answers say that it may have traffic.
- A commit to a smaller bandwidth, or a rollback from a larger one, trims each shared link that it
  asked, after the releases and in the new path's order. There are no other trims.
- A call that returns has committed or rolled back, and a commit has taken all of your steps. The
  `Flow` then has the path with all of the traffic, and that path's bandwidth. The call has
  asked to trim each link of it that was asked for more, and to release every other link that the
  flow held or asked for.
- It only rolls back for a full link, a hop or a step that failed, a cancel or a closed window.
  Unless it was a cancel, it names the link or the step, and says whether the answer was a refusal,
  invalid or missing.
- It reads the clock before each hop and step, and doesn't ask if the window had closed by then. A
  cutover without a window never runs out of time.
- A call that isn't canceled gives no notice, and is never left unfinished.

It's also proved that `Flow::finish` only moves the traffic back, and releases and trims nothing
until you answer that it's there. If it returns, it has made a rollback's releases and trims, and
its `Flow` has the old path and bandwidth.

A drop normally cancels the call. It's proved that a canceled call asks for no hop or shift once it
has seen that. If it has made any requests, it follows them with one notice, which agrees with your
answers about where the traffic is.

After an abort, cleanups that were prepared beforehand make the releases and trims, and give the
notice. It's proved that the right ones are ready before each hop is asked, and before the cutover
begins to shift, commit or roll back. They never release a shared link, or move traffic. That they
then run is only tested.

## What's checked on every call
Each confirmation has to name the hop that was asked. A path can't be empty or repeat a link, the
steps run from 0 to 100 and end at 100, and the deadline and the window have to be positive.

## What's only tested
- An abort runs its cleanups, one that fails doesn't stop the others, and the notice comes once and
  last. A call that's stopped before its first request signals nothing.
- A drop cancels the call, which then ends without waiting. So one that's dropped before its first
  shift is rolled back.
- An interruption closes the `Flow` if its path may be out of date.
- Each hop and step gets its whole deadline and no more, for deadlines from 2 ms to 23 hours. A
  missing answer is rightly reported as `TimedOut`, `OutOfTime` or `Canceled`.
- A wait ends when the window closes, and a window that doesn't close changes nothing.
- A request goes out in the same poll that read the clock for it. So a late poll asks for no hop or
  step after the window has closed, and takes nothing from a deadline.
- A rollback's tries are timed as this page says, and the call returns once the controller lets the
  traffic move back, however slowly.

[NOTES.md](NOTES.md) has the finer rules, and [AGENTS.md](AGENTS.md) says where the code and the
tests are, and how to run them.

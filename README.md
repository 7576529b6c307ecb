# cutover

A library that a Rust network controller calls to move a flow to a new path without dropping
packets. It reserves each hop of the new path, shifts traffic in the operator's steps, and only then
releases the old path. If a hop or a step fails, it rolls back and says which. If the call is
interrupted, it gives the controller a notice of where it left the flow.

## Try it
Build the crate, and run the demo, whose network is kept in memory:

    stet release --lib rust cutover.stet -o dist/rust
    cargo run --quiet --manifest-path hosts/rust/Cargo.toml

```text
[1, 3]: committed
  reserve 1, reserve 3, shift 90/10, shift 50/50, shift 0/100, release 2
[1, 5]: rolled back, HopFailed { link: LinkId(5), fault: TimedOut }
  reserve 1, reserve 5, release 5
```
`test/hosts.sh` runs the Rust tests, which need Rust 1.85 or later.

## Use it
Add `stet_cutover = { path = "dist/rust" }` to your dependencies. The future runs on any executor.
```rust
use stet_cutover::stet::{CallError, Micros};
use stet_cutover::{Flow, FlowId, Hop, LinkId, Outcome, Signalling};

async fn reroute(controller: &impl Signalling) -> Result<(), CallError> {
    // Flow 7 holds 80 on links 1 and 2. Keep the Flow, since it follows each cutover.
    let mut flow = Flow::new(FlowId(7), 80, &[LinkId(1), LinkId(2)])?;

    // Link 1 has only 20 to spare, but the flow already holds what it needs there.
    let proposed = [Hop { link: LinkId(1), spare: 20 }, Hop { link: LinkId(3), spare: 100 }];

    // The new path gets 10%, then 50% and then all of the traffic. Each answer may take 2 s.
    match flow.cut_over(&proposed, &[10, 50, 100], Micros(2_000_000), controller).await? {
        Outcome::Committed => println!("now on {:?}", flow.path()?),
        Outcome::RolledBack(cause) => println!("still on the old path: {cause:?}"),
    }
    Ok(())
}
```
Your controller implements `Signalling`, as [hosts/rust/src/lib.rs](hosts/rust/src/lib.rs) does:

| Method | What it has to do |
|-|-|
| `async reserve` | Make the flow's reservation on a link this much **in total**, so that a shared link isn't charged again. Answer `Confirmed` with that link, or `Refused`. |
| `async shift` | Set both paths' weights at once. Answer `Applied` when they're in force, or `Refused`. |
| `release` | Queue the teardown of the flow's reservation on a link, if it has one, and see it through. |
| `notify` | Record the `Notice` of an interrupted call, to act on once that call has ended. |

- **Keep a flow's requests to each device in order,** even those that timed out.
- **Await, and don't block.** The deadline can't interrupt a method that blocks its thread, and that
  method's answer counts however late it is.
- **Only answer `Refused` if nothing changed.** If you can't tell, let the request time out.
- **A rollback waits until the traffic is back.** It asks again for as long as that takes, and keeps
  both paths reserved meanwhile. If a try runs out of time, the next gets twice as long.
- **If `shift` can't reach its router, you can answer `TimedOut`.** The call then rolls back by
  itself, where an `Err` would interrupt it.

## If a call is interrupted
Once a call has made a request, it's interrupted if one of your methods returns `Err` or panics, or
if you drop its future or cancel it. You still get your own error or panic. The call's last request
is then `notify`, which comes before the call or the drop returns:

| Notice | When | What the call did |
|-|-|-|
| `Committed` | The last step had been applied. | It released the old path. |
| `RolledBack` | No shift had been requested, or a rollback had the traffic back. | It released the new path. |
| `Unfinished` | Any other time. | It kept both paths, and the traffic may be on either. |

An interruption usually closes the `Flow`, and always does if the cutover is unfinished. So get the
next one from the notice:
```rust
use stet_cutover::stet::{CallError, Micros};
use stet_cutover::{Flow, Notice, Signalling};

async fn recover(notice: Notice, controller: &impl Signalling) -> Result<Flow, CallError> {
    match notice {
        Notice::Committed { flow, bandwidth, path }
        | Notice::RolledBack { flow, bandwidth, path } => Flow::new(flow, bandwidth, &path),

        // This moves the traffic back as a rollback does, and then releases the new path.
        Notice::Unfinished(cutover) => Flow::finish(&cutover, Micros(2_000_000), controller).await,
    }
}
```
- **Finish each unfinished cutover just once, before any other cutover of that flow.** Finishing a
  stale one would put the traffic on a path that may have been released.
- **Keep the notice until `finish` returns its `Flow`, or gives you another in its place.** That one
  is `Unfinished` until the traffic is back, and `RolledBack` after that. A notice is plain data, so
  you can save it and finish after a restart.
- **Don't let `notify` fail,** since the notice may not be given again. It can run inside a drop, so
  don't drop a call while you hold a lock that `notify` or `release` needs.
- A link whose `release` keeps failing stays reserved, and the others are still released.
- To cancel a call by `Limits::time` or `stop_when`, build with `--cancelable`. One that's stopped
  just before its first shift may then be `Unfinished`, and you finish it like any other.
- A call that reaches `Limits::memory` may leave links reserved or give no notice, but never gives a
  false one.

## What's proved
These hold of `Flow::cut_over` whatever the controller answers, and however late, up to any `Err` or
panic of its own:
- No traffic moves, and no link of the old path is released, until every new hop has confirmed.
- Hops are asked in order until one fails, each at most once and for just the flow's bandwidth. A
  shared link is never released, and never counts as full.
- No link is asked for more than the spare capacity that you gave, plus what the flow holds there.
  If any has no room, the first is reported and nothing is signalled.
- The weights in each request add up to 100. They follow your steps until one fails or the call is
  canceled, and after that they only put all of the traffic back on the old path.
- A link is only released once the controller's answers say that its path has none of the traffic.
- A call that returns has either committed or rolled back. A commit has taken all of your steps, and
  asked to release every link that's only on the old path. A rollback has all of the traffic on the
  old path, and has asked to release every new link that it tried to reserve. `Flow::path` is then
  the path that has the traffic.
- It only rolls back for a link that had no room, a hop that didn't confirm, a step that wasn't
  applied or a cancel. Unless it was a cancel, it names that link or step, and says whether the
  answer was a refusal (with your reason), invalid or missing.

These hold of `Flow::finish` in the same way:
- It only asks to put all of the traffic on the old path, and releases nothing until you answer that
  it's there. It never releases a link of the old path.
- If it returns, it has asked to release every link that's only on the new path, and its `Flow` has
  the notice's id, bandwidth and old path.

**After a drop,** which either call sees as a cancel, and if none of your methods then fails:
- It gives one notice, after its other requests, with the flow, its bandwidth and the right paths.
  `Committed` and `RolledBack` name the path that your answers say has all of the traffic, and
  `Unfinished` means that it has released nothing.
- A call that isn't canceled or aborted gives no notice, and is never left unfinished.

**After an abort,** by an `Err`, a panic or `Limits`, a fallback makes the releases and gives the
notice. No proof covers an aborted call as a whole, but these two parts of it are proved:
- The fallback is told the cutover's paths, and is told of each stage (reserving, shifting, and
  then committing or rolling back) after the one before is complete and before the stage's first
  request.
- Given those, it has the right notice ready for each stage. While shifting, it has no release
  ready. At the other stages it has a separate one for just those links that are only on the path
  that the flow isn't keeping. It never moves traffic.

**Checked on every call:** that each confirmation names the hop that was asked, and the arguments.
Paths can't be empty or repeat a link, steps run from 0 to 100 and end at 100, and the deadline has
to be positive.

**Only tested:**
- That an abort runs the fallback, with what it was last told, that a release that fails doesn't
  stop the others, and that the notice comes once and last. The same goes for an abort by `Limits`
  between two stages, and for the state of the `Flow` after any interruption.
- That a drop is seen as a cancel, and that the call then ends without waiting or asking for another
  shift.
- That each hop and step gets its whole deadline and no more, for deadlines from 2 ms to 23 hours,
  and the timing of the tries at moving the traffic back.
- Whether a missing answer is reported as `TimedOut` or as `Canceled`.
- That a call does return, once the controller lets the traffic move back, however slowly.

Nothing here can check that your controller does what it answers, or that it finishes each
unfinished cutover just once.

# cutover

A library that a Rust network controller calls to move a flow to a new path without dropping
packets. It reserves each hop of the new path, shifts traffic in the operator's steps, and only then
releases the old path. If a hop or a step fails, it rolls back and says which.

## Try it
Build the crate, and run the demo, whose network is kept in memory:

    stet release --lib rust cutover.stet -o dist/rust
    cargo run --quiet --manifest-path hosts/rust/Cargo.toml

```text
[1, 3]: committed
  reserve 1, reserve 3, shift 90/10, shift 50/50, shift 0/100, release 2
[1, 5]: rolled back, HopFailed { link: LinkId(5), fault: TimedOut }
  reserve 1, reserve 5, release 5
```
`test/hosts.sh` runs the Rust tests, which need Rust 1.85 or later.

## Use it
Add `stet_cutover = { path = "dist/rust" }` to your dependencies. The future runs on any executor.
```rust
use stet_cutover::stet::{CallError, Micros};
use stet_cutover::{Flow, FlowId, Hop, LinkId, Outcome, Signalling};

async fn reroute(controller: &impl Signalling) -> Result<(), CallError> {
    // Flow 7 holds 80 on links 1 and 2. Keep the Flow, since it follows each cutover.
    let mut flow = Flow::new(FlowId(7), 80, &[LinkId(1), LinkId(2)])?;

    // Link 1 has only 20 to spare, but the flow already holds what it needs there.
    let proposed = [Hop { link: LinkId(1), spare: 20 }, Hop { link: LinkId(3), spare: 100 }];

    // The new path gets 10%, then 50% and then all of the traffic. Each answer may take 2 s.
    match flow.cut_over(&proposed, &[10, 50, 100], Micros(2_000_000), controller).await? {
        Outcome::Committed => println!("now on {:?}", flow.path()?),
        Outcome::RolledBack(cause) => println!("still on the old path: {cause:?}"),
    }
    Ok(())
}
```
Your controller implements `Signalling`, as [hosts/rust/src/lib.rs](hosts/rust/src/lib.rs) does:

| Method | What it has to do |
|-|-|
| `async reserve` | Make the flow's reservation on a link this much **in total**, so that a shared link isn't charged again. Answer `Confirmed` with that link, or `Refused`. |
| `async shift` | Set both paths' weights at once. Answer `Applied` when they're in force, or `Refused`. |
| `release` | Queue the teardown of the flow's reservation on a link, if it has one, and see it through. |

- **Keep a flow's requests to each device in order,** even those that timed out.
- **Await, and don't block.** The deadline can't interrupt a method that blocks its thread, and that
  method's answer counts however late it is.
- **Only answer `Refused` if nothing changed.** If you can't tell, let the request time out.
- **A rollback waits until the traffic is back.** It asks again for as long as that takes, and keeps
  both paths reserved meanwhile. If a try runs out of time, the next gets twice as long.
- **An `Err` or a panic in your method aborts the call,** and comes back to you. The library first
  rolls back, or finishes the commit if it had begun one. A link whose `release` keeps failing stays
  reserved, and the others are still released. The `Flow` is usually closed, so make it again from
  your own records.
- **If `shift` can't reach its router, answer `TimedOut`,** which is retried, and not `Err`. After
  an `Err` or a panic in `shift`, a second one in either `shift` or `release` stops the rollback.
  What it hadn't released stays reserved, and the traffic may still be on both paths.
- **Don't drop the future.** To stop a cutover, refuse its next request. A dropped one rolls back
  only if it needn't wait for `shift`. Otherwise both paths stay reserved, and the `Flow` is
  unusable. If you build with `--cancelable`, a call that `Limits::time` stops only gets 5 s to roll
  back.

## What's proved
These hold of `Flow::cut_over` whatever the controller answers, and however late, up to any `Err` or
panic of its own:
- No traffic moves, and no link of the old path is released, until every new hop has confirmed.
- Hops are asked in order until one fails, each at most once and for just the flow's bandwidth. A
  shared link is never released, and never counts as full.
- No link is asked for more than the spare capacity that you gave, plus what the flow holds there.
  If any has no room, the first is reported and nothing is signalled.
- The weights in each request add up to 100. They follow your steps until one fails, and after that
  they only put all of the traffic back on the old path.
- A link is only released once the controller's answers say that its path has none of the traffic.
- A call that returns has either committed or rolled back. A commit has taken all of your steps, and
  asked to release every link that's only on the old path. A rollback has all of the traffic on the
  old path, and has asked to release every new link that it tried to reserve. `Flow::path` is then
  the path that has the traffic.
- It only rolls back for a link that had no room, a hop that didn't confirm or a step that wasn't
  applied. It names that one, and says whether the answer was a refusal (with your reason), invalid
  or missing.

**After an `Err` or a panic,** a fallback ends the cutover. No proof covers an aborted call as a
whole, but these two parts of it are proved:
- The fallback is told the cutover's paths, and is told of each stage (reserving, shifting, and
  then committing or rolling back) after the one before is complete and before the stage's first
  request.
- Given those, it never releases a shared link. While shifting, it releases nothing until you answer
  that the traffic is back, and if it gets to its end, it has asked to release every link that's
  only on the new path. At the other stages it moves no traffic, and has a separate release ready
  for each link that's only on the path that the flow isn't keeping.

**Checked on every call:** that each confirmation names the hop that was asked, and the arguments.
Paths can't be empty or repeat a link, steps run from 0 to 100 and end at 100, and the deadline has
to be positive.

**Only tested:**
- That an `Err` or a panic runs the fallback, with what it was last told, and lets it wait for as
  long as it needs, and that a release that fails doesn't stop the separate ones. The same goes for
  the state of the `Flow` afterward, and for a dropped future.
- That each hop and step gets its whole deadline and no more, for deadlines from 2 ms to 23 hours,
  and the timing of the tries at moving the traffic back.
- Whether a missing answer is reported as `TimedOut` or as `Canceled`.
- That a call does return, once the controller lets the traffic move back, however slowly.

Nothing here can check that your controller does what it answers.

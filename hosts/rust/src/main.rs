//! Moves a flow once, tries a path with a hop that never answers, and then shrinks the flow. Last,
//! it tries that hop again, with a window that closes before the deadline.

use controller::Controller;
use stet_cutover::stet::{block_on, CallError, Micros};
use stet_cutover::Outcome;

fn main() -> Result<(), CallError> {
    let controller = Controller::new(100);
    controller.silence(5);

    // The flow leaves only 20 to spare on link 1, which both proposed paths share.
    let mut flow = controller.add_flow(7, 80, &[1, 2])?;
    let deadline = Micros(200_000);

    for path in [[1, 3], [1, 5]] {
        let hops = controller.hops(&path);
        match block_on(flow.cut_over(&hops, &[10, 50, 100], deadline, &controller))? {
            Outcome::Committed => println!("{path:?}: committed"),
            Outcome::RolledBack(cause) => println!("{path:?}: rolled back, {cause:?}"),
        }
        println!("  {}", controller.take_log().join(", "));
    }

    let hops = controller.hops(&[1, 4]);
    let outcome = block_on(flow.resize(30, &hops, &[100], deadline, &controller))?;
    println!("[1, 4] at 30: {outcome:?}");
    println!("  {}", controller.take_log().join(", "));

    let (hops, window) = (controller.hops(&[1, 5]), Micros(50_000));
    let outcome = block_on(flow.cut_over_within(&hops, &[100], deadline, window, &controller))?;
    println!("[1, 5] within 50 ms: {outcome:?}");
    println!("  {}", controller.take_log().join(", "));
    Ok(())
}

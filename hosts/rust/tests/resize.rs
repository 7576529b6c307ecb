//! The exact requests and notices of cutovers to a new bandwidth.
//!
//! Flow 7 holds 10 on links 1, 2 and 3, and is moved to links 1, 4 and 3 in steps of 50 and 100.

mod common;

use common::*;
use stet_cutover::stet::{block_on, CallError, ErrorKind, Micros};
use stet_cutover::{Cause, Fault, Flow, Hop, LinkId, Notice, Outcome};

const NEW_PATH: [u64; 3] = [1, 4, 3];

const GROWING: &str = "reserve 15 on 1, reserve 15 on 4, reserve 15 on 3, shift 50/50, shift 0/100";
const SHRINKING: &str =
    "reserve 10 on 1, reserve 4 on 4, reserve 10 on 3, shift 50/50, shift 0/100";

fn hops(path: [u64; 3], spare: [u64; 3]) -> [Hop; 3] {
    [0, 1, 2].map(|at| Hop { link: LinkId(path[at]), spare: spare[at] })
}

async fn resize(
    controller: &TestController,
    flow: &mut Flow,
    bandwidth: u64,
) -> Result<Outcome, CallError> {
    flow.resize(bandwidth, &controller.hops(&NEW_PATH), &[50, 100], LONG_DEADLINE, controller).await
}

fn resize_along(
    controller: &TestController,
    flow: &mut Flow,
    bandwidth: u64,
    hops: [Hop; 3],
) -> Outcome {
    block_on(flow.resize(bandwidth, &hops, &[50, 100], LONG_DEADLINE, controller)).unwrap()
}

#[test]
fn a_flow_grows_and_its_next_cutover_starts_from_that() {
    let (controller, mut flow) = TestController::with_flow();
    let outcome = resize_along(&controller, &mut flow, 15, hops(NEW_PATH, [5, 15, 5]));
    assert_eq!(outcome, Outcome::Committed);
    assert_eq!(controller.take_log(), format!("{GROWING}, release 2"));
    controller.assert_only_on(&flow, 15, &NEW_PATH);

    let back = hops(OLD_PATH, [0, 15, 0]);
    block_on(flow.cut_over(&back, &[50, 100], LONG_DEADLINE, &controller)).unwrap();
    assert_eq!(
        controller.take_log(),
        "reserve 15 on 1, reserve 15 on 2, reserve 15 on 3, shift 50/50, shift 0/100, release 4"
    );
    controller.assert_only_on(&flow, 15, &OLD_PATH);
}

#[test]
fn a_shared_link_is_full_if_it_has_no_room_for_the_increase() {
    let controller = TestController::new(u64::MAX);
    let mut flow = controller.add_flow(7, 10, &OLD_PATH);
    let outcome = resize_along(&controller, &mut flow, 15, hops(NEW_PATH, [5, 15, 4]));
    assert_eq!(outcome, Outcome::RolledBack(Cause::NoRoom { link: LinkId(3), spare: 4 }));
    assert_eq!(controller.take_log(), "");
    controller.assert_only_on(&flow, 10, &OLD_PATH);

    let outcome = resize_along(&controller, &mut flow, u64::MAX, hops(NEW_PATH, [u64::MAX; 3]));
    assert_eq!(outcome, Outcome::Committed);
    controller.assert_only_on(&flow, u64::MAX, &NEW_PATH);
}

#[test]
fn a_flow_shrinks_by_trimming_its_shared_links_last() {
    let (controller, mut flow) = TestController::with_flow();
    let outcome = resize_along(&controller, &mut flow, 4, hops(NEW_PATH, [0, 4, 0]));
    assert_eq!(outcome, Outcome::Committed);
    assert_eq!(controller.take_log(), format!("{SHRINKING}, release 2, trim 1 to 4, trim 3 to 4"));
    controller.assert_only_on(&flow, 4, &NEW_PATH);
}

#[test]
fn a_flow_shrinks_on_its_own_links_in_the_opposite_order() {
    let (controller, mut flow) = TestController::with_flow();
    let outcome = resize_along(&controller, &mut flow, 4, hops([3, 2, 1], [0; 3]));
    assert_eq!(outcome, Outcome::Committed);
    assert_eq!(
        controller.take_log(),
        "reserve 10 on 3, reserve 10 on 2, reserve 10 on 1, shift 50/50, shift 0/100, \
         trim 3 to 4, trim 2 to 4, trim 1 to 4"
    );
    controller.assert_only_on(&flow, 4, &[3, 2, 1]);
}

#[test]
fn a_flow_that_holds_nothing_needs_room_on_every_link_and_is_trimmed_back_to_nothing() {
    let controller = TestController::new(5);
    let mut flow = controller.add_flow(7, 0, &OLD_PATH);
    let outcome = resize_along(&controller, &mut flow, 5, hops(NEW_PATH, [5, 5, 4]));
    assert_eq!(outcome, Outcome::RolledBack(Cause::NoRoom { link: LinkId(3), spare: 4 }));
    assert_eq!(controller.take_log(), "");

    controller.once("reserve 5 on 3", Reply::Refuse);
    let outcome = resize_along(&controller, &mut flow, 5, hops(NEW_PATH, [5; 3]));
    assert_eq!(outcome, hop_failed(3, refused()));
    assert_eq!(
        controller.take_log(),
        "reserve 5 on 1, reserve 5 on 4, reserve 5 on 3, release 4, trim 1 to 0, trim 3 to 0"
    );
    controller.assert_only_on(&flow, 0, &OLD_PATH);
}

#[test]
fn a_rollback_from_a_smaller_bandwidth_trims_nothing() {
    let (controller, mut flow) = TestController::with_flow();
    controller.always("shift 0/100", Reply::Refuse);
    let outcome = resize_along(&controller, &mut flow, 4, hops(NEW_PATH, [0, 4, 0]));
    assert_eq!(outcome, step_failed(100, refused()));
    assert_eq!(controller.take_log(), format!("{SHRINKING}, shift 100/0, release 4"));
    controller.assert_only_on(&flow, 10, &OLD_PATH);
}

#[test]
fn a_rollback_doesnt_trim_a_shared_link_that_it_never_asked() {
    let (controller, mut flow) = TestController::with_flow();
    controller.always("reserve 15 on 4", Reply::Refuse);
    assert_eq!(block_on(resize(&controller, &mut flow, 15)).unwrap(), hop_failed(4, refused()));
    assert_eq!(controller.take_log(), "reserve 15 on 1, reserve 15 on 4, release 4, trim 1 to 10");
    controller.assert_only_on(&flow, 10, &OLD_PATH);
}

#[test]
fn a_rollback_trims_the_shared_link_that_timed_out() {
    let (controller, mut flow) = TestController::with_flow();
    controller.always("reserve 15 on 3", Reply::Hang);
    let proposed = controller.hops(&NEW_PATH);
    let outcome = block_on(flow.resize(15, &proposed, &[50, 100], ms(200), &controller)).unwrap();
    assert_eq!(outcome, hop_failed(3, Fault::TimedOut));
    assert_eq!(
        controller.take_log(),
        "reserve 15 on 1, reserve 15 on 4, reserve 15 on 3, release 4, trim 1 to 10, trim 3 to 10"
    );
    controller.assert_only_on(&flow, 10, &OLD_PATH);
}

#[test]
fn an_unfinished_resize_trims_nothing_until_its_finished() {
    let (controller, mut flow) = TestController::with_flow();
    let cutover = unfinished(15, &NEW_PATH);
    controller.always("shift 0/100", Reply::Hang);
    drop(start(resize(&controller, &mut flow, 15)));
    assert_eq!(controller.take_log(), format!("{GROWING}, notice"));
    assert_eq!(controller.take_notices(), [Notice::Unfinished(cutover.clone())]);
    assert_eq!(flow.bandwidth().unwrap_err().kind, ErrorKind::HandleClosed);

    controller.always("shift 100/0", Reply::Error);
    block_on(Flow::finish(&cutover, LONG_DEADLINE, &controller)).unwrap_err();
    assert_eq!(controller.take_log(), "shift 100/0, notice");
    assert_eq!(controller.take_notices(), [Notice::Unfinished(cutover.clone())]);
    assert_eq!(controller.reserved([1, 2, 3, 4]), [15, 10, 15, 15]);

    controller.clear_script();
    let flow = block_on(Flow::finish(&cutover, LONG_DEADLINE, &controller)).unwrap();
    assert_eq!(controller.take_log(), "shift 100/0, release 4, trim 1 to 10, trim 3 to 10");
    controller.assert_only_on(&flow, 10, &OLD_PATH);
}

#[test]
fn an_error_in_a_step_of_0_leaves_a_resize_unfinished() {
    let (controller, mut flow) = TestController::with_flow();
    let (hops, cutover) = (controller.hops(&NEW_PATH), unfinished(15, &NEW_PATH));
    controller.once("shift 100/0", Reply::Error);
    block_on(flow.resize(15, &hops, &[0, 100], ms(300), &controller)).unwrap_err();
    assert_eq!(
        controller.take_log(),
        "reserve 15 on 1, reserve 15 on 4, reserve 15 on 3, shift 100/0, notice"
    );
    assert_eq!(controller.take_notices(), [Notice::Unfinished(cutover.clone())]);

    let flow = block_on(Flow::finish(&cutover, ms(300), &controller)).unwrap();
    assert_eq!(controller.take_log(), "shift 100/0, release 4, trim 1 to 10, trim 3 to 10");
    controller.assert_only_on(&flow, 10, &OLD_PATH);
}

#[test]
fn a_rollback_after_a_step_of_0_trims_without_shifting_even_if_its_release_fails() {
    let (controller, mut flow) = TestController::with_flow();
    controller.once("shift 0/100", Reply::Refuse);
    controller.always("release 4", Reply::Error);
    let hops = controller.hops(&NEW_PATH);
    let result = block_on(flow.resize(15, &hops, &[50, 0, 100], ms(300), &controller));
    assert_eq!(cause_of(result), "release 4 broke");
    assert_eq!(
        controller.take_log(),
        "reserve 15 on 1, reserve 15 on 4, reserve 15 on 3, shift 50/50, shift 100/0, shift 0/100, \
         release 4, release 4, trim 3 to 10, trim 1 to 10, notice"
    );
    assert_eq!(controller.take_notices(), [rolled_back()]);
    assert_eq!(controller.reserved([1, 2, 3, 4]), [10, 10, 10, 15]);
}

#[test]
fn a_trim_or_a_release_that_fails_doesnt_stop_the_others() {
    for (failing, reserved) in [("trim 1 to 4", [10, 0, 4, 4]), ("release 2", [4, 10, 4, 4])] {
        let (controller, mut flow) = TestController::with_flow();
        controller.always(failing, Reply::Error);
        let result = block_on(resize(&controller, &mut flow, 4));
        assert_eq!(cause_of(result), format!("{failing} broke"));
        assert_eq!(controller.reserved([1, 2, 3, 4]), reserved);
        assert!(controller.take_log().ends_with(", notice"));
        assert_eq!(controller.take_notices(), [committed(4, &NEW_PATH)]);
    }
}

#[test]
fn a_trim_that_fails_while_rolling_back_doesnt_stop_the_others() {
    for reply in [Reply::Refuse, Reply::Error, Reply::Hang] {
        let (controller, mut flow) = TestController::with_flow();
        controller.always("reserve 15 on 3", reply);
        controller.always("trim 1 to 10", Reply::Error);
        match reply {
            Reply::Hang => drop(start(resize(&controller, &mut flow, 15))),
            _ => assert!(block_on(resize(&controller, &mut flow, 15)).is_err()),
        }
        assert_eq!(controller.reserved([1, 2, 3, 4]), [15, 10, 10, 0]);
        assert!(controller.take_log().ends_with(", notice"));
        assert_eq!(controller.take_notices(), [rolled_back()]);
    }
}

#[test]
fn a_drop_in_a_reservation_trims_before_its_notice() {
    let (controller, mut flow) = TestController::with_flow();
    controller.once("reserve 15 on 4", Reply::Hang);
    drop(start(resize(&controller, &mut flow, 15)));
    assert_eq!(
        controller.take_log(),
        "reserve 15 on 1, reserve 15 on 4, release 4, trim 1 to 10, notice"
    );
    assert_eq!(controller.take_notices(), [rolled_back()]);
    controller.assert_only_on(&flow, 10, &OLD_PATH);

    assert_eq!(block_on(resize(&controller, &mut flow, 15)).unwrap(), Outcome::Committed);
    controller.assert_only_on(&flow, 15, &NEW_PATH);
}

#[test]
fn an_error_in_the_first_request_keeps_the_flow() {
    let (controller, mut flow) = TestController::with_flow();
    controller.always("reserve 15 on 1", Reply::Error);
    block_on(resize(&controller, &mut flow, 15)).unwrap_err();
    controller.assert_only_on(&flow, 10, &OLD_PATH);
}

#[test]
fn a_flow_shrinks_to_nothing_where_it_is() {
    let (controller, mut flow) = TestController::with_flow();
    assert_eq!(resize_along(&controller, &mut flow, 0, hops(OLD_PATH, [0; 3])), Outcome::Committed);
    assert_eq!(
        controller.take_log(),
        "reserve 10 on 1, reserve 10 on 2, reserve 10 on 3, shift 50/50, shift 0/100, \
         trim 1 to 0, trim 2 to 0, trim 3 to 0"
    );
    controller.assert_only_on(&flow, 0, &OLD_PATH);
}

#[test]
fn a_resize_rejects_what_a_cutover_does() {
    let (controller, mut flow) = TestController::with_flow();
    for (path, last_step, deadline, why) in [
        (&[][..], 100, 1, "no hops"),
        (&[1, 4, 1], 100, 1, "repeats a link"),
        (&[1], 50, 1, "last step"),
        (&[1], 100, 0, "must be positive"),
    ] {
        let hops = controller.hops(path);
        let result = block_on(flow.resize(15, &hops, &[last_step], Micros(deadline), &controller));
        assert_rejected(result, why);
    }
    assert_eq!(controller.take_log(), "");
}

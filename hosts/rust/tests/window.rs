//! The exact requests of cutovers with a window, on the real clock.
//!
//! Flow 7 holds 10 on links 1, 2 and 3, and is moved to links 1, 4 and 3 in steps of 50 and 100.

mod common;

use std::thread;
use std::time::Duration;

use common::*;
use stet_cutover::stet::{block_on, CallError, Micros};
use stet_cutover::{Cause, Fault, Flow, LinkId, Notice, Outcome};

const NEW_PATH: [u64; 3] = [1, 4, 3];

const RESERVING: &str = "reserve 10 on 1, reserve 10 on 4, reserve 10 on 3";
const STOPPED_AT_4: &str = "reserve 10 on 1, reserve 10 on 4, release 4";

async fn cut_over(
    controller: &TestController,
    flow: &mut Flow,
    deadline: Micros,
    window: Micros,
) -> Result<Outcome, CallError> {
    let hops = controller.hops(&NEW_PATH);
    flow.cut_over_within(&hops, &[50, 100], deadline, window, controller).await
}

fn step_out_of_time(percent: i64) -> Outcome {
    step_failed(percent, Fault::OutOfTime)
}

/// Checks that these were the requests, and that the flow holds 10 on its old path alone.
fn assert_rolled_back(controller: &TestController, flow: &Flow, requests: &str) {
    assert_eq!(controller.take_log(), requests);
    controller.assert_only_on(flow, 10, &OLD_PATH);
}

#[test]
fn a_cutover_commits_without_waiting_for_its_window_to_close() {
    for window in [ms(10_000), Micros(1 << 60)] {
        let (controller, mut flow) = TestController::with_flow();
        let outcome = taking(0, cut_over(&controller, &mut flow, ms(1000), window));
        assert_eq!(outcome, Outcome::Committed);
        assert_eq!(
            controller.take_log(),
            format!("{RESERVING}, shift 50/50, shift 0/100, release 2")
        );
        assert_eq!(flow.path().unwrap(), links(&NEW_PATH));
    }
}

#[test]
fn a_silent_hop_is_out_of_time_and_the_next_cutover_has_its_own_window() {
    let (controller, mut flow) = TestController::with_flow();
    controller.always("reserve 10 on 4", Reply::Hang);
    let outcome = taking(300, cut_over(&controller, &mut flow, ms(10_000), ms(300)));
    assert_eq!(outcome, hop_failed(4, Fault::OutOfTime));
    assert_rolled_back(&controller, &flow, STOPPED_AT_4);

    controller.clear_script();
    let outcome = taking(0, cut_over(&controller, &mut flow, ms(10_000), ms(300)));
    assert_eq!(outcome, Outcome::Committed);
}

#[test]
fn hops_that_each_meet_the_deadline_run_out_of_time_together() {
    let hops = ["reserve 10 on 1", "reserve 10 on 4", "reserve 10 on 3"];
    let (controller, mut flow) = TestController::with_flow();
    for hop in hops {
        controller.always(hop, Reply::Lag(400));
    }
    let outcome = taking(1000, cut_over(&controller, &mut flow, ms(1000), ms(1000)));
    assert_eq!(outcome, hop_failed(3, Fault::OutOfTime));
    assert_rolled_back(&controller, &flow, &format!("{RESERVING}, release 4"));

    let proposed = controller.hops(&NEW_PATH);
    let outcome = taking(1200, flow.cut_over(&proposed, &[50, 100], ms(1000), &controller));
    assert_eq!(outcome, Outcome::Committed);
}

#[test]
fn a_resize_that_runs_out_of_time_trims_and_keeps_its_bandwidth() {
    let hops = ["reserve 15 on 1", "reserve 15 on 4", "reserve 15 on 3"];
    let (controller, mut flow) = TestController::with_flow();
    for hop in hops {
        controller.always(hop, Reply::Lag(400));
    }
    let (proposed, limit) = (controller.hops(&NEW_PATH), ms(1000));
    let outcome =
        taking(1000, flow.resize_within(15, &proposed, &[50, 100], limit, limit, &controller));
    assert_eq!(outcome, hop_failed(3, Fault::OutOfTime));
    let requests = hops.join(", ") + ", release 4, trim 1 to 10, trim 3 to 10";
    assert_rolled_back(&controller, &flow, &requests);

    controller.clear_script();
    let outcome =
        taking(0, flow.resize_within(15, &proposed, &[50, 100], limit, limit, &controller));
    assert_eq!((outcome, flow.bandwidth().unwrap()), (Outcome::Committed, 15));
}

#[test]
fn a_resize_to_less_that_runs_out_of_time_trims_nothing() {
    let (controller, mut flow) = TestController::with_flow();
    controller.always("reserve 10 on 3", Reply::Hang);
    let hops = controller.hops(&NEW_PATH);
    let resize = flow.resize_within(4, &hops, &[50, 100], ms(300), ms(200), &controller);
    assert_eq!(taking(200, resize), hop_failed(3, Fault::OutOfTime));
    let requests = "reserve 10 on 1, reserve 4 on 4, reserve 10 on 3, release 4";
    assert_rolled_back(&controller, &flow, requests);
}

#[test]
fn a_hop_that_misses_its_deadline_first_has_timed_out() {
    let (controller, mut flow) = TestController::with_flow();
    controller.always("reserve 10 on 4", Reply::Hang);
    let outcome = taking(200, cut_over(&controller, &mut flow, ms(200), ms(10_000)));
    assert_eq!(outcome, hop_failed(4, Fault::TimedOut));
    assert_rolled_back(&controller, &flow, STOPPED_AT_4);
}

#[test]
fn whichever_came_first_is_the_fault_even_if_the_call_is_polled_after_both() {
    for (deadline, window, fault) in [(200, 500, Fault::TimedOut), (500, 200, Fault::OutOfTime)] {
        let (controller, mut flow) = TestController::with_flow();
        controller.always("reserve 10 on 4", Reply::Hang);
        let call = start(cut_over(&controller, &mut flow, ms(deadline), ms(window)));
        thread::sleep(Duration::from_millis(600));
        assert_eq!(block_on(call).unwrap(), hop_failed(4, fault));
    }
}

#[test]
fn a_late_answer_counts_but_nothing_more_is_asked() {
    let (at_1, at_4, at_3) = ("reserve 10 on 1", "reserve 10 on 4", "reserve 10 on 3");
    let moved_back = format!("{RESERVING}, shift 50/50, shift 100/0, release 4");
    for (request, reply, outcome, requests) in [
        (at_1, &Reply::Agree, hop_failed(4, Fault::OutOfTime), at_1),
        (at_4, &Reply::Refuse, hop_failed(4, refused()), STOPPED_AT_4),
        (at_4, &Reply::GiveUp, hop_failed(4, Fault::TimedOut), STOPPED_AT_4),
        (at_3, &Reply::Agree, step_out_of_time(50), &format!("{RESERVING}, release 4")),
        ("shift 50/50", &Reply::Agree, step_out_of_time(100), &moved_back),
    ] {
        let (controller, mut flow) = TestController::with_flow();
        controller.always(request, Reply::Block(500, reply));
        assert_eq!(taking(500, cut_over(&controller, &mut flow, ms(10_000), ms(300))), outcome);
        assert_rolled_back(&controller, &flow, requests);
    }
}

#[test]
fn a_last_step_thats_applied_late_commits() {
    let (controller, mut flow) = TestController::with_flow();
    controller.always("shift 0/100", Reply::Block(500, &Reply::Agree));
    let outcome = taking(500, cut_over(&controller, &mut flow, ms(10_000), ms(300)));
    assert_eq!(outcome, Outcome::Committed);
    assert_eq!(controller.take_log(), format!("{RESERVING}, shift 50/50, shift 0/100, release 2"));
}

#[test]
fn a_window_that_closes_in_a_step_is_overrun_until_the_traffic_is_back() {
    let (controller, mut flow) = TestController::with_flow();
    controller.always("shift 0/100", Reply::Hang);
    controller.always("shift 100/0", Reply::Lag(400));
    let outcome = taking(700, cut_over(&controller, &mut flow, ms(10_000), ms(300)));
    assert_eq!(outcome, step_out_of_time(100));
    let requests = format!("{RESERVING}, shift 50/50, shift 0/100, shift 100/0, release 4");
    assert_rolled_back(&controller, &flow, &requests);
}

#[test]
fn a_window_has_to_be_positive_and_a_full_link_is_reported_however_short_it_is() {
    let (controller, mut flow) = TestController::with_flow();
    let mut hops = controller.hops(&NEW_PATH);
    for (deadline, window, why) in [
        (1, 0, "the window must be positive"),
        (1, -1, "the window must be positive"),
        (0, 1, "the deadline must be positive"),
    ] {
        let (deadline, window) = (Micros(deadline), Micros(window));
        for result in [
            block_on(cut_over(&controller, &mut flow, deadline, window)),
            block_on(flow.resize_within(15, &hops, &[50, 100], deadline, window, &controller)),
        ] {
            assert_rejected(result, why);
        }
    }

    hops[1].spare = 9;
    let outcome =
        taking(0, flow.cut_over_within(&hops, &[50, 100], ms(1000), Micros(1), &controller));
    assert_eq!(outcome, Outcome::RolledBack(Cause::NoRoom { link: LinkId(4), spare: 9 }));
    assert_rolled_back(&controller, &flow, "");
}

#[test]
fn a_drop_within_the_window_releases_and_gives_its_notice() {
    let (controller, mut flow) = TestController::with_flow();
    controller.always("reserve 10 on 4", Reply::Hang);
    drop(start(cut_over(&controller, &mut flow, ms(10_000), ms(10_000))));
    assert_rolled_back(&controller, &flow, &format!("{STOPPED_AT_4}, notice"));
    assert_eq!(controller.take_notices(), [rolled_back()]);
}

/// Some of these windows close between the library's look at the clock and its next request.
#[test]
fn a_window_of_a_few_microseconds_only_undoes_what_was_asked() {
    let mut out_of_time = 0;
    for window in (1..=200).cycle().take(20_000) {
        let (controller, mut flow) = TestController::with_flow();
        let outcome =
            block_on(cut_over(&controller, &mut flow, ms(10_000), Micros(window))).unwrap();
        let requests = match outcome {
            Outcome::Committed => continue,
            _ if outcome == hop_failed(1, Fault::OutOfTime) => "",
            _ if outcome == hop_failed(4, Fault::OutOfTime) => "reserve 10 on 1",
            _ if outcome == hop_failed(3, Fault::OutOfTime) => STOPPED_AT_4,
            _ if outcome == step_out_of_time(50) => &format!("{RESERVING}, release 4"),
            _ => {
                assert_eq!(outcome, step_out_of_time(100));
                &format!("{RESERVING}, shift 50/50, shift 100/0, release 4")
            }
        };
        assert_rolled_back(&controller, &flow, requests);
        out_of_time += 1;
    }
    assert!(out_of_time > 0);
}

#[test]
fn a_drop_while_the_window_is_overrun_leaves_the_cutover_unfinished() {
    let (controller, mut flow) = TestController::with_flow();
    controller.always("shift 50/50", Reply::Block(500, &Reply::Agree));
    controller.always("shift 100/0", Reply::Hang);
    drop(start(cut_over(&controller, &mut flow, ms(10_000), ms(300))));
    assert_eq!(controller.take_log(), format!("{RESERVING}, shift 50/50, shift 100/0, notice"));
    assert_eq!(controller.take_notices(), [Notice::Unfinished(unfinished(10, &NEW_PATH))]);
    assert_eq!(controller.reserved([1, 2, 3, 4]), [10; 4]);
}

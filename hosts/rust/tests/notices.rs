//! The exact requests and notices of calls that are interrupted.
//!
//! Flow 7 holds 10 on links 1, 2 and 3, and is moved to links 1, 4 and 5 in steps of 50 and 100.

mod common;

use std::future::Future;
use std::panic::{catch_unwind, AssertUnwindSafe};
use std::process::Command;
use std::time::Duration;
use std::{env, thread};

use common::*;
use stet_cutover::stet::{block_on, CallError, ErrorKind, Micros};
use stet_cutover::{Fault, Flow, Notice, Outcome, Unfinished};

const NEW_PATH: [u64; 3] = [1, 4, 5];

const RESERVING: &str = "reserve 10 on 1, reserve 10 on 4, reserve 10 on 5";
const UP_TO_FIRST_STEP: &str = "reserve 10 on 1, reserve 10 on 4, reserve 10 on 5, shift 50/50";
const UP_TO_LAST_STEP: &str =
    "reserve 10 on 1, reserve 10 on 4, reserve 10 on 5, shift 50/50, shift 0/100";
const STOPPED_AT_4: &str = "reserve 10 on 1, reserve 10 on 4, release 4";

async fn cut_over(controller: &TestController, flow: &mut Flow) -> Result<Outcome, CallError> {
    flow.cut_over(&controller.hops(&NEW_PATH), &[50, 100], LONG_DEADLINE, controller).await
}

async fn finish(controller: &TestController) -> Result<Flow, CallError> {
    Flow::finish(&unfinished(10, &NEW_PATH), LONG_DEADLINE, controller).await
}

/// Polls a call until the script has been played, and then drops it.
fn drop_at_end_of_script(controller: &TestController, call: impl Future) {
    let mut call = start(call);
    while !controller.is_script_over() {
        thread::sleep(Duration::from_millis(10));
        assert!(poll_once(&mut call).is_pending());
    }
}

/// Checks that the cutover stopped after these requests, and was handed to the controller.
fn assert_left_unfinished(controller: &TestController, flow: &mut Flow, requests: &str) {
    assert_eq!(controller.take_log(), format!("{requests}, notice"));
    assert_eq!(controller.take_notices(), [Notice::Unfinished(unfinished(10, &NEW_PATH))]);
    assert_eq!(controller.reserved(ALL_LINKS), [10; 5]);

    assert_eq!(block_on(cut_over(controller, flow)).unwrap_err().kind, ErrorKind::HandleClosed);
    assert_eq!(controller.take_log(), "");
}

#[test]
fn an_error_in_a_step_leaves_the_cutover_unfinished() {
    let (controller, mut flow) = TestController::with_flow();
    controller.once("shift 0/100", Reply::Error);
    assert_eq!(cause_of(block_on(cut_over(&controller, &mut flow))), "shift 0/100 broke");
    assert_left_unfinished(&controller, &mut flow, UP_TO_LAST_STEP);

    let mut flow = block_on(finish(&controller)).unwrap();
    assert_eq!(controller.take_log(), "shift 100/0, release 4, release 5");
    assert_eq!(flow.path().unwrap(), links(&OLD_PATH));

    assert_eq!(block_on(cut_over(&controller, &mut flow)).unwrap(), Outcome::Committed);
    assert_eq!(controller.take_log(), format!("{UP_TO_LAST_STEP}, release 2, release 3"));
    assert_eq!(controller.reserved(ALL_LINKS), [10, 0, 0, 10, 10]);
}

#[test]
fn finishing_gives_a_notice_each_time_that_its_interrupted() {
    let (controller, mut flow) = TestController::with_flow();
    controller.once("shift 0/100", Reply::Error);
    block_on(cut_over(&controller, &mut flow)).unwrap_err();
    assert_left_unfinished(&controller, &mut flow, UP_TO_LAST_STEP);

    controller.once("shift 100/0", Reply::Error);
    assert_eq!(cause_of(block_on(finish(&controller))), "shift 100/0 broke");
    assert_left_unfinished(&controller, &mut flow, "shift 100/0");

    controller.once("shift 100/0", Reply::Refuse);
    controller.always("release 4", Reply::Error);
    assert_eq!(cause_of(block_on(finish(&controller))), "release 4 broke");
    assert_eq!(
        controller.take_log(),
        "shift 100/0, shift 100/0, release 4, release 5, release 4, notice"
    );
    assert_eq!(controller.take_notices(), [rolled_back()]);
    assert_eq!(controller.reserved(ALL_LINKS), [10, 10, 10, 10, 0]);
}

#[test]
fn finishing_keeps_the_new_path_until_the_traffic_is_back() {
    for reply in [Reply::Error, Reply::Panic] {
        let (controller, mut flow) = TestController::with_flow();
        controller.once("shift 50/50", reply);
        _ = block_on_catching(cut_over(&controller, &mut flow));
        assert_left_unfinished(&controller, &mut flow, UP_TO_FIRST_STEP);

        for reply in [Reply::Refuse, Reply::Hang, Reply::Refuse] {
            controller.once("shift 100/0", reply);
        }
        block_on(Flow::finish(&unfinished(10, &NEW_PATH), ms(200), &controller)).unwrap();
        assert_eq!(controller.take_log(), "shift 100/0, ".repeat(4) + "release 4, release 5");
    }
}

#[test]
fn finishing_rejects_bad_arguments_and_signals_nothing() {
    let (controller, _flow) = TestController::with_flow();
    let (valid, repeating) = (unfinished(10, &NEW_PATH), links(&[1, 4, 1]));
    for (cutover, deadline, why) in [
        (Unfinished { old_path: vec![], ..valid.clone() }, 1, "the old path has no links"),
        (Unfinished { new_path: vec![], ..valid.clone() }, 1, "the new path has no links"),
        (Unfinished { old_path: repeating.clone(), ..valid.clone() }, 1, "the old path repeats"),
        (Unfinished { new_path: repeating.clone(), ..valid.clone() }, 1, "the new path repeats"),
        (valid.clone(), 0, "must be positive"),
        (valid.clone(), -1, "must be positive"),
    ] {
        assert_rejected(block_on(Flow::finish(&cutover, Micros(deadline), &controller)), why);
    }
    assert_eq!(controller.take_log(), "");
}

#[test]
fn an_error_in_a_commits_release_gives_a_notice_of_committed() {
    let (controller, mut flow) = TestController::with_flow();
    controller.always("release 2", Reply::Error);
    assert_eq!(cause_of(block_on(cut_over(&controller, &mut flow))), "release 2 broke");
    assert_eq!(
        controller.take_log(),
        format!("{UP_TO_LAST_STEP}, release 2, release 3, release 2, notice")
    );
    assert_eq!(controller.take_notices(), [committed(10, &NEW_PATH)]);
    assert_eq!(controller.reserved(ALL_LINKS), [10, 10, 0, 10, 10]);
}

#[test]
fn a_panic_in_a_rollbacks_release_gives_a_notice_of_rolled_back() {
    let (controller, mut flow) = TestController::with_flow();
    controller.once("shift 50/50", Reply::Refuse);
    controller.once("release 4", Reply::Panic);
    let panic = block_on_catching(cut_over(&controller, &mut flow)).unwrap_err();
    assert_eq!(panic.downcast_ref::<String>().unwrap(), "release 4 has a bug");
    assert_eq!(
        controller.take_log(),
        format!("{UP_TO_FIRST_STEP}, release 4, release 5, release 4, notice")
    );
    assert_eq!(controller.take_notices(), [rolled_back()]);
    assert_eq!(controller.reserved(ALL_LINKS), [10, 10, 10, 0, 0]);
}

#[test]
fn a_step_that_times_out_gives_no_notice() {
    let (controller, mut flow) = TestController::with_flow();
    controller.once("shift 0/100", Reply::Hang);
    let hops = controller.hops(&NEW_PATH);
    let outcome = block_on(flow.cut_over(&hops, &[50, 100], ms(200), &controller)).unwrap();
    assert_eq!(outcome, step_failed(100, Fault::TimedOut));
    assert_eq!(
        controller.take_log(),
        format!("{UP_TO_LAST_STEP}, shift 100/0, release 4, release 5")
    );
}

#[test]
fn a_drop_in_a_step_leaves_the_cutover_unfinished() {
    for (step, requests) in [("shift 50/50", UP_TO_FIRST_STEP), ("shift 0/100", UP_TO_LAST_STEP)] {
        let (controller, mut flow) = TestController::with_flow();
        controller.once(step, Reply::Hang);
        drop_at_end_of_script(&controller, cut_over(&controller, &mut flow));
        assert_left_unfinished(&controller, &mut flow, requests);
    }
}

/// The first ends in the pause after a try, and the second while the next try waits.
const STALLED_TRIES: [&[Reply]; 2] = [&[Reply::Refuse], &[Reply::Refuse, Reply::Hang]];

#[test]
fn a_drop_in_a_rollback_leaves_the_cutover_unfinished() {
    for tries in STALLED_TRIES {
        let (controller, mut flow) = TestController::with_flow();
        controller.once("shift 0/100", Reply::Refuse);
        for &reply in tries {
            controller.once("shift 100/0", reply);
        }
        drop_at_end_of_script(&controller, cut_over(&controller, &mut flow));
        let requests = UP_TO_LAST_STEP.to_owned() + &", shift 100/0".repeat(tries.len());
        assert_left_unfinished(&controller, &mut flow, &requests);
    }
}

#[test]
fn a_drop_in_finishing_gives_the_same_notice_again() {
    let (controller, mut flow) = TestController::with_flow();
    controller.once("shift 0/100", Reply::Hang);
    drop_at_end_of_script(&controller, cut_over(&controller, &mut flow));
    assert_left_unfinished(&controller, &mut flow, UP_TO_LAST_STEP);
    for tries in STALLED_TRIES {
        for &reply in tries {
            controller.once("shift 100/0", reply);
        }
        drop_at_end_of_script(&controller, finish(&controller));
        let requests = vec!["shift 100/0"; tries.len()].join(", ");
        assert_left_unfinished(&controller, &mut flow, &requests);
    }

    assert_eq!(block_on(finish(&controller)).unwrap().path().unwrap(), links(&OLD_PATH));
    assert_eq!(controller.reserved(ALL_LINKS), [10, 10, 10, 0, 0]);
}

#[test]
fn a_drop_in_a_reservation_rolls_back_and_keeps_the_flow() {
    let (controller, mut flow) = TestController::with_flow();
    controller.once("reserve 10 on 4", Reply::Hang);
    drop_at_end_of_script(&controller, cut_over(&controller, &mut flow));
    assert_eq!(controller.take_log(), format!("{STOPPED_AT_4}, notice"));
    assert_eq!(controller.take_notices(), [rolled_back()]);
    assert_eq!(flow.path().unwrap(), links(&OLD_PATH));

    assert_eq!(block_on(cut_over(&controller, &mut flow)).unwrap(), Outcome::Committed);
    assert_eq!(controller.take_notices(), []);
}

/// The crate warns of this one on standard error, since a link is left reserved.
#[test]
fn a_release_that_fails_during_a_drop_gives_one_notice() {
    let (controller, mut flow) = TestController::with_flow();
    controller.once("reserve 10 on 5", Reply::Hang);
    controller.always("release 4", Reply::Error);
    drop_at_end_of_script(&controller, cut_over(&controller, &mut flow));
    assert_eq!(
        controller.take_log(),
        format!("{RESERVING}, release 4, release 5, release 4, notice")
    );
    assert_eq!(controller.take_notices(), [rolled_back()]);
}

#[test]
fn a_drop_before_any_request_signals_nothing() {
    let (controller, mut flow) = TestController::with_flow();
    drop(cut_over(&controller, &mut flow));
    assert_eq!(controller.take_log(), "");
    assert_eq!(flow.path().unwrap(), links(&OLD_PATH));
}

#[test]
fn dropping_prints_nothing_on_standard_error() {
    let mut these_tests = Command::new(env::current_exe().unwrap());
    let drops = these_tests.args(["a_drop_in", "--nocapture"]).output().unwrap();
    assert_eq!(String::from_utf8_lossy(&drops.stderr), "");
    assert!(String::from_utf8_lossy(&drops.stdout).contains("a_drop_in_a_step"));
}

#[test]
fn a_notice_that_fails_while_dropping_is_given_once_more() {
    for (request, requests, notice) in [
        ("reserve 10 on 4", STOPPED_AT_4, rolled_back()),
        ("shift 0/100", UP_TO_LAST_STEP, Notice::Unfinished(unfinished(10, &NEW_PATH))),
    ] {
        let (controller, mut flow) = TestController::with_flow();
        controller.once(request, Reply::Hang);
        controller.once("notice", Reply::Error);
        drop(start(cut_over(&controller, &mut flow)));
        assert_eq!(controller.take_log(), format!("{requests}, notice, notice"));
        assert_eq!(controller.take_notices(), [notice]);
    }
}

#[test]
fn a_notice_that_fails_doesnt_hide_the_first_error() {
    let (controller, mut flow) = TestController::with_flow();
    controller.once("shift 0/100", Reply::Error);
    controller.once("notice", Reply::Error);
    assert_eq!(cause_of(block_on(cut_over(&controller, &mut flow))), "shift 0/100 broke");
    assert_eq!(controller.take_log(), format!("{UP_TO_LAST_STEP}, notice"));
}

#[test]
fn a_panic_in_the_callers_task_drops_the_call_and_gives_its_notice() {
    let (controller, mut flow) = TestController::with_flow();
    controller.once("shift 0/100", Reply::Hang);
    let task = AssertUnwindSafe(|| {
        let _call = start(cut_over(&controller, &mut flow));
        panic!("a bug beside the call");
    });
    let panic = catch_unwind(task).unwrap_err();
    assert_eq!(panic.downcast_ref(), Some(&"a bug beside the call"));
    assert_left_unfinished(&controller, &mut flow, UP_TO_LAST_STEP);
}

//! What happens when the controller's own code goes wrong in the middle of a cutover.
//!
//! Flow 7 holds 10 on links 1, 2 and 3, and is moved in steps of 50 and 100.

mod common;

use std::time::{Duration, Instant};

use common::*;
use stet_cutover::stet::{block_on, CallError, ErrorKind};
use stet_cutover::{Fault, Flow, Notice, Outcome};

const NEW_PATH: [u64; 3] = [1, 4, 5];

/// The requests of a move to that path, if nothing goes wrong.
const REQUESTS: [&str; 7] = [
    "reserve 10 on 1",
    "reserve 10 on 4",
    "reserve 10 on 5",
    "shift 50/50",
    "shift 0/100",
    "release 2",
    "release 3",
];

const ON_OLD_PATH: [u64; 5] = [10, 10, 10, 0, 0];
const ON_NEW_PATH: [u64; 5] = [10, 0, 0, 10, 10];
const ON_BOTH_PATHS: [u64; 5] = [10; 5];

async fn cut_over(
    controller: &TestController,
    flow: &mut Flow,
    to: &[u64],
) -> Result<Outcome, CallError> {
    flow.cut_over(&controller.hops(to), &[50, 100], LONG_DEADLINE, controller).await
}

/// Runs a cutover, and checks that this `Error` or `Panic` comes back from it.
fn abort_cutover(controller: &TestController, flow: &mut Flow, to: &[u64], mishap: Reply) {
    match block_on_catching(cut_over(controller, flow, to)) {
        Ok(result) => assert!(mishap == Reply::Error && result.is_err()),
        Err(_) => assert!(mishap == Reply::Panic),
    }
}

fn last_shift(controller: &TestController) -> Option<String> {
    controller.requests().into_iter().rfind(|request| request.starts_with("shift"))
}

/// Checks how a move to `NEW_PATH` was left that was interrupted at this request.
fn assert_interrupted(controller: &TestController, request: &str) {
    let (reserved, shift) = match (request.split_once(' '), &controller.take_notices()[..]) {
        (Some(("reserve", _)), [Notice::RolledBack { .. }]) => (ON_OLD_PATH, None),
        (Some(("shift", _)), [Notice::Unfinished(_)]) => (ON_BOTH_PATHS, Some(request)),
        (Some(("release", _)), [Notice::Committed { .. }]) => (ON_NEW_PATH, Some("shift 0/100")),
        (_, notices) => panic!("at {request}, the notices were {notices:?}"),
    };
    assert_eq!(controller.reserved(ALL_LINKS), reserved, "at {request}");
    assert_eq!(last_shift(controller).as_deref(), shift, "at {request}");
}

/// Every path of one to three different links, out of links 1 to 5.
fn short_paths() -> Vec<Vec<u64>> {
    let mut paths: Vec<Vec<u64>> = (1..=5).map(|link| vec![link]).collect();
    for size in 1..3 {
        for path in paths.clone().into_iter().filter(|path| path.len() == size) {
            let unused = (1..=5).filter(|link| !path.contains(link));
            paths.extend(unused.map(|link| [&path[..], &[link]].concat()));
        }
    }
    paths
}

#[test]
fn an_error_at_any_request_ends_the_cutover_or_hands_it_over() {
    for request in REQUESTS {
        let (controller, mut flow) = TestController::with_flow();
        controller.once(request, Reply::Error);
        let result = block_on(cut_over(&controller, &mut flow, &NEW_PATH));
        assert_eq!(cause_of(result), format!("{request} broke"));
        assert_interrupted(&controller, request);

        // The flow can't be used with a path that's out of date.
        if request == REQUESTS[0] {
            controller.assert_only_on(&flow, 10, &OLD_PATH);
        } else {
            assert_eq!(flow.path().unwrap_err().kind, ErrorKind::HandleClosed);
            assert_eq!(flow.bandwidth().unwrap_err().kind, ErrorKind::HandleClosed);
        }
    }
}

#[test]
fn a_panic_at_any_request_ends_the_cutover_or_hands_it_over() {
    for request in REQUESTS {
        let (controller, mut flow) = TestController::with_flow();
        controller.once(request, Reply::Panic);
        abort_cutover(&controller, &mut flow, &NEW_PATH, Reply::Panic);
        assert_interrupted(&controller, request);
    }
}

#[test]
fn an_abort_keeps_the_shared_links_wherever_they_are() {
    for new_path in short_paths() {
        // Each request goes with the links that an abort there has to keep.
        let (old, new) = (&OLD_PATH[..], &new_path[..]);
        let both = &[old, new].concat()[..];
        let hops = new.iter().map(|link| (format!("reserve 10 on {link}"), old));
        let steps = ["shift 50/50", "shift 0/100"].map(|step| (step.to_owned(), both));
        let left_behind = old.iter().filter(|link| !new.contains(link));
        let releases = left_behind.map(|link| (format!("release {link}"), new));

        for (request, kept) in hops.chain(steps).chain(releases) {
            for mishap in [Reply::Error, Reply::Panic] {
                let (controller, mut flow) = TestController::with_flow();
                controller.once(&request, mishap);
                abort_cutover(&controller, &mut flow, new, mishap);
                let held = ALL_LINKS.map(|link| if kept.contains(&link) { 10 } else { 0 });
                assert_eq!(controller.reserved(ALL_LINKS), held, "to {new:?}, at {request}");
            }
        }
    }
}

#[test]
fn both_paths_stay_if_moving_the_traffic_back_is_an_error() {
    let (controller, mut flow) = TestController::with_flow();
    controller.once("shift 0/100", Reply::Refuse);
    controller.once("shift 100/0", Reply::Error);
    abort_cutover(&controller, &mut flow, &NEW_PATH, Reply::Error);
    assert_eq!(controller.reserved(ALL_LINKS), ON_BOTH_PATHS);
    assert!(matches!(controller.take_notices()[..], [Notice::Unfinished(_)]));
}

#[test]
fn an_abort_in_a_rollbacks_releases_asks_for_no_more_shifts() {
    for mishap in [Reply::Error, Reply::Panic] {
        let (controller, mut flow) = TestController::with_flow();
        controller.once("shift 0/100", Reply::Refuse);
        controller.once("release 4", mishap);
        abort_cutover(&controller, &mut flow, &NEW_PATH, mishap);
        assert_eq!(controller.reserved(ALL_LINKS), ON_OLD_PATH);
        assert_eq!(
            controller.requests()[5..],
            ["shift 100/0", "release 4", "release 5", "release 4", "notice"]
        );
    }
}

#[test]
fn a_commit_releases_the_rest_of_the_old_path_if_one_of_its_routers_is_down() {
    let (controller, mut flow) = TestController::with_flow();
    controller.always("release 1", Reply::Error);
    controller.always("release 2", Reply::Error);
    abort_cutover(&controller, &mut flow, &[4, 5], Reply::Error);
    assert_eq!(controller.reserved(ALL_LINKS), [10, 10, 0, 10, 10]);
}

#[test]
fn whichever_routers_are_down_only_their_links_stay_reserved() {
    for unreachable in short_paths() {
        let (controller, mut flow) = TestController::with_flow();
        for link in &unreachable {
            controller.always(&format!("release {link}"), Reply::Error);
        }
        _ = block_on(cut_over(&controller, &mut flow, &[4, 5]));
        let is_held = |link| link > 3 || unreachable.contains(&link);
        let held = ALL_LINKS.map(|link| if is_held(link) { 10 } else { 0 });
        assert_eq!(controller.reserved(ALL_LINKS), held, "without {unreachable:?}");
    }
}

#[test]
fn a_rollback_releases_the_rest_of_the_new_path_if_one_of_its_routers_is_down() {
    for (request, reply) in [
        ("reserve 10 on 5", Reply::Error),
        ("shift 50/50", Reply::Refuse),
        ("shift 0/100", Reply::Refuse),
    ] {
        let (controller, mut flow) = TestController::with_flow();
        controller.once(request, reply);
        controller.always("release 4", Reply::Error);
        abort_cutover(&controller, &mut flow, &NEW_PATH, Reply::Error);
        assert_eq!(controller.reserved(ALL_LINKS), [10, 10, 10, 10, 0]);
    }
}

#[test]
fn a_rollback_ends_even_if_every_shift_takes_longer_than_the_deadline() {
    let (controller, mut flow) = TestController::with_flow();
    controller.once("shift 50/50", Reply::Hang);
    for _ in 0..20 {
        controller.once("shift 100/0", Reply::Lag(250));
    }
    let hops = controller.hops(&NEW_PATH);
    let outcome = block_on(flow.cut_over(&hops, &[50, 100], ms(100), &controller)).unwrap();
    assert_eq!(outcome, step_failed(50, Fault::TimedOut));
    assert_eq!(controller.reserved(ALL_LINKS), ON_OLD_PATH);

    let tries = controller.take_log().matches("shift 100/0").count();
    assert!(tries <= 3, "it took {tries} tries");
}

#[test]
fn a_try_that_the_controller_blocked_on_makes_the_next_one_longer() {
    let (controller, mut flow) = TestController::with_flow();
    controller.once("shift 50/50", Reply::Hang);
    controller.once("shift 100/0", Reply::Block(400, &Reply::Refuse));
    controller.once("shift 100/0", Reply::Lag(600));
    let hops = controller.hops(&[1, 4, 3]);
    let outcome = taking(1400, flow.cut_over(&hops, &[50, 100], ms(300), &controller));
    assert_eq!(outcome, step_failed(50, Fault::TimedOut));
    assert_eq!(
        controller.requests()[3..],
        ["shift 50/50", "shift 100/0", "shift 100/0", "release 4"]
    );
    controller.assert_only_on(&flow, 10, &OLD_PATH);
}

#[test]
fn tries_that_the_controller_gave_up_on_at_once_dont_make_the_next_one_longer() {
    let (controller, mut flow) = TestController::with_flow();
    controller.once("shift 50/50", Reply::GiveUp);
    for _ in 0..10 {
        controller.once("shift 100/0", Reply::GiveUp);
    }
    controller.once("shift 100/0", Reply::Hang);
    let (hops, start) = (controller.hops(&NEW_PATH), Instant::now());
    let outcome = block_on(flow.cut_over(&hops, &[50, 100], ms(100), &controller)).unwrap();
    assert_eq!(outcome, step_failed(50, Fault::TimedOut));
    assert_eq!(controller.reserved(ALL_LINKS), ON_OLD_PATH);
    assert_eq!(last_shift(&controller).as_deref(), Some("shift 100/0"));

    // It needs about 1.2 s. A deadline that had doubled ten times would be over 100 s.
    assert!(start.elapsed() < Duration::from_secs(30));
}

#[test]
fn a_drop_at_any_request_ends_the_cutover_or_hands_it_over() {
    // The library doesn't wait for a release, so a call can't be dropped there.
    for request in &REQUESTS[..5] {
        let (controller, mut flow) = TestController::with_flow();
        controller.once(request, Reply::Hang);
        drop(start(cut_over(&controller, &mut flow, &NEW_PATH)));
        assert_interrupted(&controller, request);
        if request.starts_with("reserve") {
            assert_eq!(flow.path().unwrap(), links(&OLD_PATH));
        } else {
            assert_eq!(flow.path().unwrap_err().kind, ErrorKind::HandleClosed);
        }
    }
}

#[test]
fn a_confirmation_only_counts_for_the_hop_that_it_names() {
    // These are an earlier hop, a later one, a link of the old path and one of neither.
    for named in [1, 5, 2, 9] {
        let (controller, mut flow) = TestController::with_flow();
        controller.once("reserve 10 on 4", Reply::Confirm(named));
        let outcome = block_on(cut_over(&controller, &mut flow, &NEW_PATH)).unwrap();
        assert_eq!(outcome, hop_failed(4, Fault::Malformed));
        assert_eq!(controller.reserved(ALL_LINKS), ON_OLD_PATH);
        assert_eq!(last_shift(&controller), None);
    }
}

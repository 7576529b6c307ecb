//! Cutovers that keep the flow's bandwidth, and have no window.

mod common;

use std::sync::Barrier;
use std::thread;

use common::*;
use stet_cutover::stet::{block_on, CallError, Micros};
use stet_cutover::{Fault, Flow, FlowId, Hop, LinkId, Outcome};

const DEADLINE: Micros = Micros(500_000);

fn cut_over(
    flow: &mut Flow,
    hops: &[Hop],
    controller: &TestController,
) -> Result<Outcome, CallError> {
    block_on(flow.cut_over(hops, &[25, 100], DEADLINE, controller))
}

#[test]
fn a_flow_that_fills_a_shared_link_can_move() {
    let controller = TestController::new(100);
    let mut flow = controller.add_flow(7, 100, &[1, 2]);
    let outcome = cut_over(&mut flow, &controller.hops(&[1, 3]), &controller).unwrap();
    assert_eq!(outcome, Outcome::Committed);
    assert_eq!(flow.path().unwrap(), links(&[1, 3]));
    assert_eq!(controller.reserved([1, 2, 3]), [100, 0, 100]);
    assert_eq!(
        controller.take_log(),
        "reserve 100 on 1, reserve 100 on 3, shift 75/25, shift 0/100, release 2"
    );
}

#[test]
fn a_silent_hop_times_out_and_is_released() {
    let controller = TestController::new(100);
    controller.always("reserve 60 on 4", Reply::Hang);
    let mut flow = controller.add_flow(7, 60, &[1, 2]);
    let outcome = cut_over(&mut flow, &controller.hops(&[1, 3, 4]), &controller).unwrap();
    assert_eq!(outcome, hop_failed(4, Fault::TimedOut));
    assert_eq!(flow.path().unwrap(), links(&[1, 2]));
    assert_eq!(controller.reserved([1, 2, 3, 4]), [60, 60, 0, 0]);
}

#[test]
fn the_old_path_stays_if_a_step_is_refused_after_an_earlier_one_of_100() {
    let (controller, mut flow) = TestController::with_flow();
    controller.once("shift 0/100", Reply::Agree);
    controller.once("shift 0/100", Reply::Refuse);
    let hops = controller.hops(&[1, 4, 3]);
    let outcome = block_on(flow.cut_over(&hops, &[100, 50, 100], ms(300), &controller)).unwrap();
    assert_eq!(outcome, step_failed(100, refused()));
    assert_eq!(
        controller.take_log(),
        "reserve 10 on 1, reserve 10 on 4, reserve 10 on 3, \
         shift 0/100, shift 50/50, shift 0/100, shift 100/0, release 4"
    );
    controller.assert_only_on(&flow, 10, &OLD_PATH);
}

#[test]
fn of_several_flows_that_race_for_a_link_only_one_gets_it() {
    let controller = &TestController::new(100);
    let start = &Barrier::new(4);
    let outcomes = thread::scope(|scope| {
        let racers = [1, 2, 3, 4].map(|id| {
            scope.spawn(move || {
                let mut flow = controller.add_flow(id, 60, &[id]);
                let hops = controller.hops(&[10 + id, 20]);
                start.wait(); // Each has now seen room on link 20.
                (id, cut_over(&mut flow, &hops, controller).unwrap())
            })
        });
        racers.map(|racer| racer.join().unwrap())
    });

    let refused = hop_failed(20, Fault::Refused("the link is full".into()));
    assert_eq!(outcomes.iter().filter(|(_, outcome)| *outcome == refused).count(), 3);
    assert_eq!(controller.reserved([20]), [60]);
    for (id, outcome) in outcomes {
        let expected = if outcome == Outcome::Committed { [0, 60] } else { [60, 0] };
        assert_eq!(controller.reserved([id, 10 + id]), expected);
    }
}

#[test]
fn bad_arguments_are_rejected_before_anything_is_signalled() {
    assert_rejected(Flow::new(FlowId(7), 60, &[]), "no links");
    assert_rejected(Flow::new(FlowId(7), 60, &[LinkId(1), LinkId(1)]), "repeats a link");

    let controller = TestController::new(100);
    let mut flow = controller.add_flow(7, 60, &[1]);
    let mut attempt = |path: &[u64], steps: &[i64], deadline| {
        block_on(flow.cut_over(&controller.hops(path), steps, deadline, &controller))
    };
    assert_rejected(attempt(&[], &[100], DEADLINE), "no hops");
    assert_rejected(attempt(&[2, 3, 2], &[100], DEADLINE), "repeats a link");
    assert_rejected(attempt(&[2], &[100], Micros(0)), "must be positive");
    assert_rejected(attempt(&[2], &[], DEADLINE), "last step");
    assert_rejected(attempt(&[2], &[50, 50], DEADLINE), "last step");
    assert_rejected(attempt(&[2], &[101, 100], DEADLINE), "101");
    assert_rejected(attempt(&[2], &[-1, 100], DEADLINE), "-1");
    assert_eq!(controller.take_log(), "");
    assert_eq!(attempt(&[2], &[100], DEADLINE).unwrap(), Outcome::Committed);
}

#[test]
fn a_very_long_path_moves() {
    let old_path: Vec<u64> = (0..10_000).collect();
    let new_path: Vec<u64> = (5_000..15_000).collect();
    let controller = TestController::new(u64::MAX);
    let mut flow = controller.add_flow(7, u64::MAX, &old_path);
    let steps: Vec<i64> = (0..=100).collect();
    let hops = controller.hops(&new_path);
    let outcome = block_on(flow.cut_over(&hops, &steps, Micros(1 << 60), &controller)).unwrap();
    assert_eq!(outcome, Outcome::Committed);
    for link in 0..15_000 {
        assert_eq!(controller.reserved([link]), [if link < 5_000 { 0 } else { u64::MAX }]);
    }
}

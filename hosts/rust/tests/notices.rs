//! The exact requests and notices of calls that are interrupted.
//!
//! Flow 7 holds 10 on links 1, 2 and 3, and is moved to links 1, 4 and 5 in steps of 50 and 100.

use std::collections::VecDeque;
use std::future::{pending, Future};
use std::panic::{catch_unwind, AssertUnwindSafe};
use std::process::Command;
use std::sync::Mutex;
use std::task::{Context, Waker};
use std::time::Duration;
use std::{env, thread};

use controller::Controller;
use stet_cutover::stet::{block_on, BoxError, CallError, ErrorKind, Micros};
use stet_cutover::{
    Cause, Fault, Flow, FlowId, LinkId, Notice, Outcome, Signalling, SignallingReserve,
    SignallingShift, Split, Unfinished,
};

#[derive(Clone, Copy)]
enum Reply {
    Error,
    Panic,
    Hang,
    Refuse,
}

/// A controller that carries out each request, unless it's the one that's next in its script.
struct Scripted {
    inner: Controller,
    deadline: Micros,
    script: Mutex<VecDeque<(&'static str, Reply)>>,
    /// Every release of this link is an error.
    unreachable: Option<u64>,
    log: Mutex<Vec<String>>,
}

const UP_TO_FIRST_STEP: &str = "reserve 1, reserve 4, reserve 5, shift 50/50";
const UP_TO_LAST_STEP: &str = "reserve 1, reserve 4, reserve 5, shift 50/50, shift 0/100";

fn links(path: [u64; 3]) -> Vec<LinkId> {
    path.map(LinkId).into()
}

fn committed() -> Notice {
    Notice::Committed { flow: FlowId(7), bandwidth: 10, path: links([1, 4, 5]) }
}

fn rolled_back() -> Notice {
    Notice::RolledBack { flow: FlowId(7), bandwidth: 10, path: links([1, 2, 3]) }
}

fn unfinished() -> Unfinished {
    let (old_path, new_path) = (links([1, 2, 3]), links([1, 4, 5]));
    Unfinished { flow: FlowId(7), old_bandwidth: 10, old_path, new_bandwidth: 10, new_path }
}

impl Scripted {
    fn new(script: &[(&'static str, Reply)]) -> (Self, Flow) {
        let inner = Controller::new(100);
        let flow = inner.add_flow(7, 10, &[1, 2, 3]).unwrap();
        let scripted = Scripted {
            inner,
            deadline: Micros::from_secs(60),
            script: Mutex::new(script.iter().copied().collect()),
            unreachable: None,
            log: Mutex::default(),
        };
        (scripted, flow)
    }

    async fn cut_over(&self, flow: &mut Flow) -> Result<Outcome, CallError> {
        flow.cut_over(&self.inner.hops(&[1, 4, 5]), &[50, 100], self.deadline, self).await
    }

    async fn finish(&self) -> Result<Flow, CallError> {
        Flow::finish(&unfinished(), self.deadline, self).await
    }

    /// Polls a call until the script has been played, and then drops it.
    fn drop_at_end_of_script(&self, call: impl Future) {
        let mut call = Box::pin(call);
        loop {
            assert!(call.as_mut().poll(&mut Context::from_waker(Waker::noop())).is_pending());
            if self.script.lock().unwrap().is_empty() {
                return;
            }
            thread::sleep(Duration::from_millis(10));
        }
    }

    fn play(&self, script: &[(&'static str, Reply)]) {
        self.script.lock().unwrap().extend(script);
    }

    /// Logs a request, and fails it or returns its reply if the script has one.
    fn receive(&self, request: String) -> Result<Option<Reply>, BoxError> {
        let mut script = self.script.lock().unwrap();
        let is_next = script.front().is_some_and(|(next, _)| *next == request);
        let reply = if is_next { script.pop_front().map(|(_, reply)| reply) } else { None };
        drop(script);
        self.log.lock().unwrap().push(request.clone());
        match reply {
            Some(Reply::Error) => Err(format!("{request} broke").into()),
            Some(Reply::Panic) => panic!("{request} has a bug"),
            other => Ok(other),
        }
    }

    fn take_log(&self) -> String {
        std::mem::take(&mut *self.log.lock().unwrap()).join(", ")
    }

    fn reserved(&self) -> [u64; 5] {
        [1, 2, 3, 4, 5].map(|link| self.inner.reserved(link))
    }

    /// Checks that the cutover stopped after these requests, and was handed to the controller.
    fn assert_left_unfinished(&self, flow: &mut Flow, requests: &str) {
        assert_eq!(self.take_log(), format!("{requests}, notice"));
        assert_eq!(self.inner.take_notices(), [Notice::Unfinished(unfinished())]);
        assert_eq!(self.reserved(), [10; 5]);

        assert_eq!(block_on(self.cut_over(flow)).unwrap_err().kind, ErrorKind::HandleClosed);
        assert_eq!(self.take_log(), "");
    }
}

impl Signalling for Scripted {
    async fn reserve(
        &self,
        flow: FlowId,
        link: LinkId,
        bandwidth: u64,
    ) -> Result<SignallingReserve, BoxError> {
        let answer = self.inner.reserve(flow, link, bandwidth).await;
        let reply = self.receive(format!("reserve {}", link.0))?;
        match reply {
            Some(Reply::Hang) => pending().await,
            _ => answer,
        }
    }

    async fn shift(&self, _flow: FlowId, split: Split) -> Result<SignallingShift, BoxError> {
        let reply = self.receive(format!("shift {}/{}", split.old_percent, split.new_percent))?;
        match reply {
            Some(Reply::Hang) => pending().await,
            Some(Reply::Refuse) => Ok(SignallingShift::Refused("the router is busy".into())),
            _ => Ok(SignallingShift::Applied),
        }
    }

    fn release(&self, flow: FlowId, link: LinkId) -> Result<(), BoxError> {
        self.receive(format!("release {}", link.0))?;
        if self.unreachable == Some(link.0) {
            return Err(format!("release {} broke", link.0).into());
        }
        self.inner.release(flow, link)
    }

    fn trim(&self, flow: FlowId, link: LinkId, bandwidth: u64) -> Result<(), BoxError> {
        self.receive(format!("trim {}", link.0))?;
        self.inner.trim(flow, link, bandwidth)
    }

    fn notify(&self, notice: Notice) -> Result<(), BoxError> {
        self.receive("notice".into())?;
        self.inner.notify(notice)
    }
}

fn cause_of<T: std::fmt::Debug>(result: Result<T, CallError>) -> String {
    result.unwrap_err().cause.unwrap().to_string()
}

#[test]
fn an_error_in_a_step_leaves_the_cutover_unfinished() {
    let (controller, mut flow) = Scripted::new(&[("shift 0/100", Reply::Error)]);
    assert_eq!(cause_of(block_on(controller.cut_over(&mut flow))), "shift 0/100 broke");
    controller.assert_left_unfinished(&mut flow, UP_TO_LAST_STEP);

    let mut flow = block_on(controller.finish()).unwrap();
    assert_eq!(controller.take_log(), "shift 100/0, release 4, release 5");
    assert_eq!(flow.path().unwrap(), links([1, 2, 3]));

    assert_eq!(block_on(controller.cut_over(&mut flow)).unwrap(), Outcome::Committed);
    assert_eq!(controller.take_log(), format!("{UP_TO_LAST_STEP}, release 2, release 3"));
    assert_eq!(controller.reserved(), [10, 0, 0, 10, 10]);
}

#[test]
fn finishing_gives_a_notice_each_time_that_its_interrupted() {
    let (mut controller, mut flow) = Scripted::new(&[
        ("shift 0/100", Reply::Error),
        ("shift 100/0", Reply::Error),
        ("shift 100/0", Reply::Refuse),
    ]);
    block_on(controller.cut_over(&mut flow)).unwrap_err();
    controller.assert_left_unfinished(&mut flow, UP_TO_LAST_STEP);

    assert_eq!(cause_of(block_on(controller.finish())), "shift 100/0 broke");
    controller.assert_left_unfinished(&mut flow, "shift 100/0");

    controller.unreachable = Some(4);
    assert_eq!(cause_of(block_on(controller.finish())), "release 4 broke");
    assert_eq!(
        controller.take_log(),
        "shift 100/0, shift 100/0, release 4, release 5, release 4, notice"
    );
    assert_eq!(controller.inner.take_notices(), [rolled_back()]);
    assert_eq!(controller.reserved(), [10, 10, 10, 10, 0]);
}

#[test]
fn finishing_keeps_the_new_path_until_the_traffic_is_back() {
    for reply in [Reply::Error, Reply::Panic] {
        let tries = [Reply::Refuse, Reply::Hang, Reply::Refuse].map(|reply| ("shift 100/0", reply));
        let (mut controller, mut flow) =
            Scripted::new(&[&[("shift 50/50", reply)], &tries[..]].concat());
        _ = catch_unwind(AssertUnwindSafe(|| block_on(controller.cut_over(&mut flow))));
        controller.assert_left_unfinished(&mut flow, UP_TO_FIRST_STEP);

        controller.deadline = Micros::from_millis(200);
        block_on(controller.finish()).unwrap();
        assert_eq!(controller.take_log(), "shift 100/0, ".repeat(4) + "release 4, release 5");
    }
}

#[test]
fn finishing_rejects_bad_arguments_and_signals_nothing() {
    let (controller, _flow) = Scripted::new(&[]);
    let repeating = links([1, 4, 1]);
    for (cutover, deadline, why) in [
        (Unfinished { old_path: vec![], ..unfinished() }, 1, "the old path has no links"),
        (Unfinished { new_path: vec![], ..unfinished() }, 1, "the new path has no links"),
        (Unfinished { old_path: repeating.clone(), ..unfinished() }, 1, "the old path repeats"),
        (Unfinished { new_path: repeating.clone(), ..unfinished() }, 1, "the new path repeats"),
        (unfinished(), 0, "must be positive"),
        (unfinished(), -1, "must be positive"),
    ] {
        let error = block_on(Flow::finish(&cutover, Micros(deadline), &controller)).unwrap_err();
        assert_eq!(error.kind, ErrorKind::InvalidArgument);
        assert!(error.to_string().contains(why), "{error}");
    }
    assert_eq!(controller.take_log(), "");
}

#[test]
fn an_error_in_a_commits_release_gives_a_notice_of_committed() {
    let (mut controller, mut flow) = Scripted::new(&[]);
    controller.unreachable = Some(2);
    assert_eq!(cause_of(block_on(controller.cut_over(&mut flow))), "release 2 broke");
    assert_eq!(
        controller.take_log(),
        format!("{UP_TO_LAST_STEP}, release 2, release 3, release 2, notice")
    );
    assert_eq!(controller.inner.take_notices(), [committed()]);
    assert_eq!(controller.reserved(), [10, 10, 0, 10, 10]);
}

#[test]
fn a_panic_in_a_rollbacks_release_gives_a_notice_of_rolled_back() {
    let (controller, mut flow) =
        Scripted::new(&[("shift 50/50", Reply::Refuse), ("release 4", Reply::Panic)]);
    let panic = catch_unwind(AssertUnwindSafe(|| block_on(controller.cut_over(&mut flow))));
    assert_eq!(panic.unwrap_err().downcast_ref::<String>().unwrap(), "release 4 has a bug");
    assert_eq!(
        controller.take_log(),
        format!("{UP_TO_FIRST_STEP}, release 4, release 5, release 4, notice")
    );
    assert_eq!(controller.inner.take_notices(), [rolled_back()]);
    assert_eq!(controller.reserved(), [10, 10, 10, 0, 0]);
}

#[test]
fn a_step_that_times_out_gives_no_notice() {
    let (mut controller, mut flow) = Scripted::new(&[("shift 0/100", Reply::Hang)]);
    controller.deadline = Micros::from_millis(200);
    let cause = Cause::StepFailed { percent: 100, fault: Fault::TimedOut };
    assert_eq!(block_on(controller.cut_over(&mut flow)).unwrap(), Outcome::RolledBack(cause));
    assert_eq!(
        controller.take_log(),
        format!("{UP_TO_LAST_STEP}, shift 100/0, release 4, release 5")
    );
}

#[test]
fn a_drop_in_a_step_leaves_the_cutover_unfinished() {
    for (step, requests) in [("shift 50/50", UP_TO_FIRST_STEP), ("shift 0/100", UP_TO_LAST_STEP)] {
        let (controller, mut flow) = Scripted::new(&[(step, Reply::Hang)]);
        controller.drop_at_end_of_script(controller.cut_over(&mut flow));
        controller.assert_left_unfinished(&mut flow, requests);
    }
}

/// The first ends in the pause after a try, and the second while the next try waits.
const STALLED_TRIES: [&[(&str, Reply)]; 2] = [
    &[("shift 100/0", Reply::Refuse)],
    &[("shift 100/0", Reply::Refuse), ("shift 100/0", Reply::Hang)],
];

#[test]
fn a_drop_in_a_rollback_leaves_the_cutover_unfinished() {
    for tries in STALLED_TRIES {
        let (controller, mut flow) = Scripted::new(&[("shift 0/100", Reply::Refuse)]);
        controller.play(tries);
        controller.drop_at_end_of_script(controller.cut_over(&mut flow));
        let requests = UP_TO_LAST_STEP.to_owned() + &", shift 100/0".repeat(tries.len());
        controller.assert_left_unfinished(&mut flow, &requests);
    }
}

#[test]
fn a_drop_in_finishing_gives_the_same_notice_again() {
    let (controller, mut flow) = Scripted::new(&[("shift 0/100", Reply::Hang)]);
    controller.drop_at_end_of_script(controller.cut_over(&mut flow));
    controller.assert_left_unfinished(&mut flow, UP_TO_LAST_STEP);
    for tries in STALLED_TRIES {
        controller.play(tries);
        controller.drop_at_end_of_script(controller.finish());
        controller.assert_left_unfinished(&mut flow, &vec!["shift 100/0"; tries.len()].join(", "));
    }

    assert_eq!(block_on(controller.finish()).unwrap().path().unwrap(), links([1, 2, 3]));
    assert_eq!(controller.reserved(), [10, 10, 10, 0, 0]);
}

#[test]
fn a_drop_in_a_reservation_rolls_back_and_keeps_the_flow() {
    let (controller, mut flow) = Scripted::new(&[("reserve 4", Reply::Hang)]);
    controller.drop_at_end_of_script(controller.cut_over(&mut flow));
    assert_eq!(controller.take_log(), "reserve 1, reserve 4, release 4, notice");
    assert_eq!(controller.inner.take_notices(), [rolled_back()]);
    assert_eq!(flow.path().unwrap(), links([1, 2, 3]));

    assert_eq!(block_on(controller.cut_over(&mut flow)).unwrap(), Outcome::Committed);
    assert_eq!(controller.inner.take_notices(), []);
}

/// The crate warns of this one on standard error, since a link is left reserved.
#[test]
fn a_release_that_fails_during_a_drop_gives_one_notice() {
    let (mut controller, mut flow) = Scripted::new(&[("reserve 5", Reply::Hang)]);
    controller.unreachable = Some(4);
    controller.drop_at_end_of_script(controller.cut_over(&mut flow));
    assert_eq!(
        controller.take_log(),
        "reserve 1, reserve 4, reserve 5, release 4, release 5, release 4, notice"
    );
    assert_eq!(controller.inner.take_notices(), [rolled_back()]);
}

#[test]
fn a_drop_before_any_request_signals_nothing() {
    let (controller, mut flow) = Scripted::new(&[]);
    drop(controller.cut_over(&mut flow));
    assert_eq!(controller.take_log(), "");
    assert_eq!(flow.path().unwrap(), links([1, 2, 3]));
}

#[test]
fn dropping_prints_nothing_on_standard_error() {
    let mut these_tests = Command::new(env::current_exe().unwrap());
    let drops = these_tests.args(["a_drop_in", "--nocapture"]).output().unwrap();
    assert_eq!(String::from_utf8_lossy(&drops.stderr), "");
    assert!(String::from_utf8_lossy(&drops.stdout).contains("a_drop_in_a_step"));
}

#[test]
fn a_notice_that_fails_while_dropping_is_given_once_more() {
    for (request, requests, notice) in [
        ("reserve 4", "reserve 1, reserve 4, release 4", rolled_back()),
        ("shift 0/100", UP_TO_LAST_STEP, Notice::Unfinished(unfinished())),
    ] {
        let (controller, mut flow) =
            Scripted::new(&[(request, Reply::Hang), ("notice", Reply::Error)]);
        let mut call = Box::pin(controller.cut_over(&mut flow));
        assert!(call.as_mut().poll(&mut Context::from_waker(Waker::noop())).is_pending());
        drop(call);
        assert_eq!(controller.take_log(), format!("{requests}, notice, notice"));
        assert_eq!(controller.inner.take_notices(), [notice]);
    }
}

#[test]
fn a_notice_that_fails_doesnt_hide_the_first_error() {
    let (controller, mut flow) =
        Scripted::new(&[("shift 0/100", Reply::Error), ("notice", Reply::Error)]);
    assert_eq!(cause_of(block_on(controller.cut_over(&mut flow))), "shift 0/100 broke");
    assert_eq!(controller.take_log(), format!("{UP_TO_LAST_STEP}, notice"));
}

#[test]
fn a_panic_in_the_callers_task_drops_the_call_and_gives_its_notice() {
    let (controller, mut flow) = Scripted::new(&[("shift 0/100", Reply::Hang)]);
    let task = AssertUnwindSafe(|| {
        let mut call = Box::pin(controller.cut_over(&mut flow));
        _ = call.as_mut().poll(&mut Context::from_waker(Waker::noop()));
        panic!("a bug beside the call");
    });
    assert!(catch_unwind(task).is_err());
    controller.assert_left_unfinished(&mut flow, UP_TO_LAST_STEP);
}

//! The exact requests of cutovers with a window, on the real clock.
//!
//! Flow 7 holds 10 on links 1, 2 and 3, and is moved to links 1, 4 and 3 in steps of 50 and 100.

use std::future::{pending, poll_fn, Future};
use std::sync::Mutex;
use std::task::{Context, Poll, Waker};
use std::thread;
use std::time::{Duration, Instant};

use controller::Controller;
use stet_cutover::stet::{block_on, BoxError, CallError, ErrorKind, Micros};
use stet_cutover::{
    Cause, Fault, Flow, FlowId, LinkId, Notice, Outcome, Signalling, SignallingReserve,
    SignallingShift, Split,
};

/// Each of these times is in milliseconds.
#[derive(Clone, Copy)]
enum Reply {
    Hang,
    Lag(u64),
    Block(u64),
    BlockAndRefuse(u64),
    BlockAndGiveUp(u64),
}

/// A controller that carries out each request at once, but may be slow to answer.
struct Slow {
    inner: Controller,
    replies: Vec<(&'static str, Reply)>,
    log: Mutex<Vec<String>>,
}

const RESERVING: &str = "reserve 10 on 1, reserve 10 on 4, reserve 10 on 3";
const STOPPED_AT_4: &str = "reserve 10 on 1, reserve 10 on 4, release 4";

fn ms(count: u64) -> Micros {
    Micros(1000 * count as i64)
}

fn hop_failed(link: u64, fault: Fault) -> Outcome {
    Outcome::RolledBack(Cause::HopFailed { link: LinkId(link), fault })
}

fn step_out_of_time(percent: i64) -> Outcome {
    Outcome::RolledBack(Cause::StepFailed { percent, fault: Fault::OutOfTime })
}

/// Runs a call, and checks that it took this many milliseconds, or on a busy machine a little more.
fn taking(least: u64, call: impl Future<Output = Result<Outcome, CallError>>) -> Outcome {
    let start = Instant::now();
    let outcome = block_on(call).unwrap();
    let took = start.elapsed().as_millis() as u64;
    assert!((least..least + 1000).contains(&took), "it took {took} ms");
    outcome
}

async fn sleep(time: Duration) {
    let end = Instant::now() + time;
    poll_fn(|context| {
        let Some(left) = end.checked_duration_since(Instant::now()) else { return Poll::Ready(()) };
        let waker = context.waker().clone();
        thread::spawn(move || {
            thread::sleep(left);
            waker.wake();
        });
        Poll::Pending
    })
    .await
}

impl Slow {
    fn new(replies: &[(&'static str, Reply)]) -> (Self, Flow) {
        let inner = Controller::new(100);
        let flow = inner.add_flow(7, 10, &[1, 2, 3]).unwrap();
        (Slow { inner, replies: replies.into(), log: Mutex::default() }, flow)
    }

    async fn cut_over(
        &self,
        flow: &mut Flow,
        deadline: Micros,
        window: Micros,
    ) -> Result<Outcome, CallError> {
        flow.cut_over_within(&self.inner.hops(&[1, 4, 3]), &[50, 100], deadline, window, self).await
    }

    /// Logs a request, and returns its reply once that's due.
    async fn receive(&self, request: String) -> Option<Reply> {
        let reply = self.replies.iter().find(|(to, _)| *to == request).map(|(_, reply)| *reply);
        self.log.lock().unwrap().push(request);
        match reply? {
            Reply::Hang => pending().await,
            Reply::Lag(lag) => sleep(Duration::from_millis(lag)).await,
            Reply::Block(lag) | Reply::BlockAndRefuse(lag) | Reply::BlockAndGiveUp(lag) => {
                thread::sleep(Duration::from_millis(lag))
            }
        }
        reply
    }

    fn take_log(&self) -> String {
        std::mem::take(&mut *self.log.lock().unwrap()).join(", ")
    }

    /// Checks that these were the requests, and that the flow holds 10 on its old path alone.
    fn assert_rolled_back(&self, flow: &Flow, requests: &str) {
        assert_eq!(self.take_log(), requests);
        assert_eq!(flow.path().unwrap(), [1, 2, 3].map(LinkId));
        assert_eq!(flow.bandwidth().unwrap(), 10);
        assert_eq!([1, 2, 3, 4].map(|link| self.inner.reserved(link)), [10, 10, 10, 0]);
    }
}

impl Signalling for Slow {
    async fn reserve(
        &self,
        flow: FlowId,
        link: LinkId,
        bandwidth: u64,
    ) -> Result<SignallingReserve, BoxError> {
        let answer = self.inner.reserve(flow, link, bandwidth).await;
        match self.receive(format!("reserve {bandwidth} on {}", link.0)).await {
            Some(Reply::BlockAndRefuse(_)) => Ok(SignallingReserve::Refused("no".into())),
            Some(Reply::BlockAndGiveUp(_)) => Ok(SignallingReserve::TimedOut),
            _ => answer,
        }
    }

    async fn shift(&self, _flow: FlowId, split: Split) -> Result<SignallingShift, BoxError> {
        self.receive(format!("shift {}/{}", split.old_percent, split.new_percent)).await;
        Ok(SignallingShift::Applied)
    }

    fn release(&self, flow: FlowId, link: LinkId) -> Result<(), BoxError> {
        self.log.lock().unwrap().push(format!("release {}", link.0));
        self.inner.release(flow, link)
    }

    fn trim(&self, flow: FlowId, link: LinkId, bandwidth: u64) -> Result<(), BoxError> {
        self.log.lock().unwrap().push(format!("trim {} to {bandwidth}", link.0));
        self.inner.trim(flow, link, bandwidth)
    }

    fn notify(&self, notice: Notice) -> Result<(), BoxError> {
        self.log.lock().unwrap().push("notice".into());
        self.inner.notify(notice)
    }
}

#[test]
fn a_cutover_commits_without_waiting_for_its_window_to_close() {
    for window in [ms(10_000), Micros(1 << 60)] {
        let (slow, mut flow) = Slow::new(&[]);
        assert_eq!(taking(0, slow.cut_over(&mut flow, ms(1000), window)), Outcome::Committed);
        assert_eq!(slow.take_log(), format!("{RESERVING}, shift 50/50, shift 0/100, release 2"));
        assert_eq!(flow.path().unwrap(), [1, 4, 3].map(LinkId));
    }
}

#[test]
fn a_silent_hop_is_out_of_time_and_the_next_cutover_has_its_own_window() {
    let (mut slow, mut flow) = Slow::new(&[("reserve 10 on 4", Reply::Hang)]);
    let outcome = taking(300, slow.cut_over(&mut flow, ms(10_000), ms(300)));
    assert_eq!(outcome, hop_failed(4, Fault::OutOfTime));
    slow.assert_rolled_back(&flow, STOPPED_AT_4);

    slow.replies.clear();
    assert_eq!(taking(0, slow.cut_over(&mut flow, ms(10_000), ms(300))), Outcome::Committed);
}

#[test]
fn hops_that_each_meet_the_deadline_run_out_of_time_together() {
    let hops = ["reserve 10 on 1", "reserve 10 on 4", "reserve 10 on 3"];
    let (slow, mut flow) = Slow::new(&hops.map(|hop| (hop, Reply::Lag(400))));
    let outcome = taking(1000, slow.cut_over(&mut flow, ms(1000), ms(1000)));
    assert_eq!(outcome, hop_failed(3, Fault::OutOfTime));
    slow.assert_rolled_back(&flow, &format!("{RESERVING}, release 4"));

    let proposed = slow.inner.hops(&[1, 4, 3]);
    let outcome = taking(1200, flow.cut_over(&proposed, &[50, 100], ms(1000), &slow));
    assert_eq!(outcome, Outcome::Committed);
}

#[test]
fn a_resize_that_runs_out_of_time_trims_and_keeps_its_bandwidth() {
    let hops = ["reserve 15 on 1", "reserve 15 on 4", "reserve 15 on 3"];
    let (mut slow, mut flow) = Slow::new(&hops.map(|hop| (hop, Reply::Lag(400))));
    let (proposed, limit) = (slow.inner.hops(&[1, 4, 3]), ms(1000));
    let outcome = taking(1000, flow.resize_within(15, &proposed, &[50, 100], limit, limit, &slow));
    assert_eq!(outcome, hop_failed(3, Fault::OutOfTime));
    slow.assert_rolled_back(&flow, &(hops.join(", ") + ", release 4, trim 1 to 10, trim 3 to 10"));

    slow.replies.clear();
    let outcome = taking(0, flow.resize_within(15, &proposed, &[50, 100], limit, limit, &slow));
    assert_eq!((outcome, flow.bandwidth().unwrap()), (Outcome::Committed, 15));
}

#[test]
fn a_hop_that_misses_its_deadline_first_has_timed_out() {
    let (slow, mut flow) = Slow::new(&[("reserve 10 on 4", Reply::Hang)]);
    let outcome = taking(200, slow.cut_over(&mut flow, ms(200), ms(10_000)));
    assert_eq!(outcome, hop_failed(4, Fault::TimedOut));
    slow.assert_rolled_back(&flow, STOPPED_AT_4);
}

#[test]
fn whichever_came_first_is_the_fault_even_if_the_call_is_polled_after_both() {
    for (deadline, window, fault) in [(200, 500, Fault::TimedOut), (500, 200, Fault::OutOfTime)] {
        let (slow, mut flow) = Slow::new(&[("reserve 10 on 4", Reply::Hang)]);
        let mut call = Box::pin(slow.cut_over(&mut flow, ms(deadline), ms(window)));
        assert!(call.as_mut().poll(&mut Context::from_waker(Waker::noop())).is_pending());
        thread::sleep(Duration::from_millis(600));
        assert_eq!(block_on(call).unwrap(), hop_failed(4, fault));
    }
}

#[test]
fn a_late_answer_counts_but_nothing_more_is_asked() {
    let (refused, late) = (Fault::Refused("no".into()), Reply::Block(500));
    let (at_1, at_4, at_3) = ("reserve 10 on 1", "reserve 10 on 4", "reserve 10 on 3");
    let moved_back = format!("{RESERVING}, shift 50/50, shift 100/0, release 4");
    for (request, reply, outcome, requests) in [
        (at_1, late, hop_failed(4, Fault::OutOfTime), at_1),
        (at_4, Reply::BlockAndRefuse(500), hop_failed(4, refused), STOPPED_AT_4),
        (at_4, Reply::BlockAndGiveUp(500), hop_failed(4, Fault::TimedOut), STOPPED_AT_4),
        (at_3, late, step_out_of_time(50), &format!("{RESERVING}, release 4")),
        ("shift 50/50", late, step_out_of_time(100), &moved_back),
    ] {
        let (slow, mut flow) = Slow::new(&[(request, reply)]);
        assert_eq!(taking(500, slow.cut_over(&mut flow, ms(10_000), ms(300))), outcome);
        slow.assert_rolled_back(&flow, requests);
    }
}

#[test]
fn a_last_step_thats_applied_late_commits() {
    let (slow, mut flow) = Slow::new(&[("shift 0/100", Reply::Block(500))]);
    assert_eq!(taking(500, slow.cut_over(&mut flow, ms(10_000), ms(300))), Outcome::Committed);
    assert_eq!(slow.take_log(), format!("{RESERVING}, shift 50/50, shift 0/100, release 2"));
}

#[test]
fn a_window_that_closes_in_a_step_is_overrun_until_the_traffic_is_back() {
    let (slow, mut flow) =
        Slow::new(&[("shift 0/100", Reply::Hang), ("shift 100/0", Reply::Lag(400))]);
    assert_eq!(taking(700, slow.cut_over(&mut flow, ms(10_000), ms(300))), step_out_of_time(100));
    let requests = format!("{RESERVING}, shift 50/50, shift 0/100, shift 100/0, release 4");
    slow.assert_rolled_back(&flow, &requests);
}

#[test]
fn a_window_has_to_be_positive_and_a_full_link_is_reported_however_short_it_is() {
    let (slow, mut flow) = Slow::new(&[]);
    let mut hops = slow.inner.hops(&[1, 4, 3]);
    for (deadline, window, why) in [
        (1, 0, "the window must be positive"),
        (1, -1, "the window must be positive"),
        (0, 1, "the deadline must be positive"),
    ] {
        let (deadline, window) = (Micros(deadline), Micros(window));
        for result in [
            block_on(slow.cut_over(&mut flow, deadline, window)),
            block_on(flow.resize_within(15, &hops, &[50, 100], deadline, window, &slow)),
        ] {
            let error = result.unwrap_err();
            assert_eq!(error.kind, ErrorKind::InvalidArgument);
            assert!(error.to_string().contains(why), "{error}");
        }
    }

    hops[1].spare = 9;
    let outcome = taking(0, flow.cut_over_within(&hops, &[50, 100], ms(1000), Micros(1), &slow));
    assert_eq!(outcome, Outcome::RolledBack(Cause::NoRoom { link: LinkId(4), spare: 9 }));
    slow.assert_rolled_back(&flow, "");
}

#[test]
fn a_drop_within_the_window_releases_and_gives_its_notice() {
    let (slow, mut flow) = Slow::new(&[("reserve 10 on 4", Reply::Hang)]);
    let mut call = Box::pin(slow.cut_over(&mut flow, ms(10_000), ms(10_000)));
    assert!(call.as_mut().poll(&mut Context::from_waker(Waker::noop())).is_pending());
    drop(call);
    slow.assert_rolled_back(&flow, &format!("{STOPPED_AT_4}, notice"));
    let path = [1, 2, 3].map(LinkId).into();
    let notice = Notice::RolledBack { flow: FlowId(7), bandwidth: 10, path };
    assert_eq!(slow.inner.take_notices(), [notice]);
}

/// Some of these windows close between the library's look at the clock and its next request.
#[test]
fn a_window_of_a_few_microseconds_only_undoes_what_was_asked() {
    let mut out_of_time = 0;
    for window in (1..=200).cycle().take(20_000) {
        let (slow, mut flow) = Slow::new(&[]);
        let outcome = block_on(slow.cut_over(&mut flow, ms(10_000), Micros(window))).unwrap();
        let requests = match outcome {
            Outcome::Committed => continue,
            _ if outcome == hop_failed(1, Fault::OutOfTime) => "",
            _ if outcome == hop_failed(4, Fault::OutOfTime) => "reserve 10 on 1",
            _ if outcome == hop_failed(3, Fault::OutOfTime) => STOPPED_AT_4,
            _ if outcome == step_out_of_time(50) => &format!("{RESERVING}, release 4"),
            _ => {
                assert_eq!(outcome, step_out_of_time(100));
                &format!("{RESERVING}, shift 50/50, shift 100/0, release 4")
            }
        };
        slow.assert_rolled_back(&flow, requests);
        out_of_time += 1;
    }
    assert!(out_of_time > 0);
}

#[test]
fn a_drop_while_the_window_is_overrun_leaves_the_cutover_unfinished() {
    let (slow, mut flow) =
        Slow::new(&[("shift 50/50", Reply::Block(500)), ("shift 100/0", Reply::Hang)]);
    let mut call = Box::pin(slow.cut_over(&mut flow, ms(10_000), ms(300)));
    assert!(call.as_mut().poll(&mut Context::from_waker(Waker::noop())).is_pending());
    drop(call);
    assert_eq!(slow.take_log(), format!("{RESERVING}, shift 50/50, shift 100/0, notice"));
    assert!(matches!(slow.inner.take_notices()[..], [Notice::Unfinished(_)]));
    assert_eq!([1, 2, 3, 4].map(|link| slow.inner.reserved(link)), [10; 4]);
}

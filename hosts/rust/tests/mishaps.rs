//! What happens when the controller's own code goes wrong in the middle of a cutover.

use std::collections::BTreeMap;
use std::future::{pending, poll_fn, Future};
use std::ops::RangeInclusive;
use std::panic::{catch_unwind, AssertUnwindSafe};
use std::sync::atomic::{AtomicUsize, Ordering};
use std::task::{Context, Poll, Waker};
use std::thread;
use std::time::{Duration, Instant};

use controller::Controller;
use stet_cutover::stet::{block_on, BoxError, CallError, ErrorKind, Micros};
use stet_cutover::{
    Cause, Fault, Flow, FlowId, LinkId, Notice, Outcome, Signalling, SignallingReserve,
    SignallingShift, Split,
};

#[derive(Clone, Copy, PartialEq)]
enum Mishap {
    Error,
    Panic,
    Hang,
    Lag(Duration),
    GiveUp,
    Refuse,
    Confirm(u64),
}

/// A controller that carries out every request, and has a mishap just after some of them.
///
/// By default its flow moves from links 1, 2 and 3 to links 1, 4 and 5. Requests 1 to 3 are then
/// the reservations, 4 and 5 are the steps, and 6 and 7 are the releases.
struct Faulty {
    inner: Controller,
    new_path: Vec<u64>,
    deadline: Micros,
    mishaps: BTreeMap<usize, Mishap>,
    requests: AtomicUsize,
    /// Every release of one of these links is an error, and does nothing.
    unreachable: Vec<u64>,
}

const ON_OLD_PATH: [u64; 5] = [60, 60, 60, 0, 0];
const ON_NEW_PATH: [u64; 5] = [60, 0, 0, 60, 60];
const ON_BOTH_PATHS: [u64; 5] = [60; 5];

impl Faulty {
    fn new(mishap: Mishap, after: RangeInclusive<usize>) -> (Self, Flow) {
        Self::moving_to(&[1, 4, 5], after.map(|request| (request, mishap)).collect())
    }

    fn moving_to(new_path: &[u64], mishaps: BTreeMap<usize, Mishap>) -> (Self, Flow) {
        let inner = Controller::new(100);
        let flow = inner.add_flow(7, 60, &[1, 2, 3]).unwrap();
        let faulty = Faulty {
            inner,
            new_path: new_path.into(),
            deadline: Micros::from_secs(5),
            mishaps,
            requests: AtomicUsize::new(0),
            unreachable: Vec::new(),
        };
        (faulty, flow)
    }

    async fn cut_over(&self, flow: &mut Flow) -> Result<Outcome, CallError> {
        flow.cut_over(&self.inner.hops(&self.new_path), &[50, 100], self.deadline, self).await
    }

    /// Runs a cutover, and checks that this `Error` or `Panic` comes back from it.
    fn abort_cutover(&self, flow: &mut Flow, mishap: Mishap) {
        match catch_unwind(AssertUnwindSafe(|| block_on(self.cut_over(flow)))) {
            Ok(result) => assert!(mishap == Mishap::Error && result.is_err()),
            Err(_) => assert!(mishap == Mishap::Panic),
        }
    }

    /// Starts a cutover, and drops its future at the first request that hangs.
    fn drop_cutover(&self, flow: &mut Flow) {
        let mut future = Box::pin(self.cut_over(flow));
        assert!(future.as_mut().poll(&mut Context::from_waker(Waker::noop())).is_pending());
    }

    fn next_mishap(&self) -> Result<Option<Mishap>, BoxError> {
        let request = self.requests.fetch_add(1, Ordering::SeqCst) + 1;
        match self.mishaps.get(&request).copied() {
            Some(Mishap::Error) => Err("the session broke".into()),
            Some(Mishap::Panic) => panic!("a bug in the controller"),
            other => Ok(other),
        }
    }

    fn reserved(&self) -> [u64; 5] {
        [1, 2, 3, 4, 5].map(|link| self.inner.reserved(link))
    }

    fn last_shift(&self) -> Option<String> {
        self.inner.take_log().into_iter().rfind(|request| request.starts_with("shift"))
    }

    /// Checks how a cutover was left that was interrupted at this request.
    fn assert_interrupted(&self, request: usize) {
        let (reserved, shift) = match (request, &self.inner.take_notices()[..]) {
            (1..=3, [Notice::RolledBack { .. }]) => (ON_OLD_PATH, None),
            (4, [Notice::Unfinished(_)]) => (ON_BOTH_PATHS, Some("shift 50/50")),
            (5, [Notice::Unfinished(_)]) => (ON_BOTH_PATHS, Some("shift 0/100")),
            (6..=7, [Notice::Committed { .. }]) => (ON_NEW_PATH, Some("shift 0/100")),
            (_, notices) => panic!("at request {request}, the notices were {notices:?}"),
        };
        assert_eq!(self.reserved(), reserved, "at request {request}");
        assert_eq!(self.last_shift().as_deref(), shift, "at request {request}");
    }

    /// Checks how a cutover ended whose hop or step failed at this request.
    fn assert_ended(&self, request: usize) {
        let (reserved, shift) = (ON_OLD_PATH, (request > 3).then_some("shift 100/0"));
        assert_eq!(self.reserved(), reserved, "at request {request}");
        assert_eq!(self.last_shift().as_deref(), shift, "at request {request}");
    }
}

async fn sleep(time: Duration) {
    let end = Instant::now() + time;
    poll_fn(|context| {
        let Some(left) = end.checked_duration_since(Instant::now()) else { return Poll::Ready(()) };
        let waker = context.waker().clone();
        thread::spawn(move || {
            thread::sleep(left);
            waker.wake();
        });
        Poll::Pending
    })
    .await
}

impl Signalling for Faulty {
    async fn reserve(
        &self,
        flow: FlowId,
        link: LinkId,
        bandwidth: u64,
    ) -> Result<SignallingReserve, BoxError> {
        let answer = self.inner.reserve(flow, link, bandwidth).await;
        let mishap = self.next_mishap()?;
        match mishap {
            Some(Mishap::Hang) => pending().await,
            Some(Mishap::Confirm(other)) => Ok(SignallingReserve::Confirmed(LinkId(other))),
            _ => answer,
        }
    }

    async fn shift(&self, flow: FlowId, split: Split) -> Result<SignallingShift, BoxError> {
        let answer = self.inner.shift(flow, split).await;
        let mishap = self.next_mishap()?;
        match mishap {
            Some(Mishap::Hang) => pending().await,
            Some(Mishap::Lag(lag)) => {
                sleep(lag).await;
                answer
            }
            Some(Mishap::GiveUp) => Ok(SignallingShift::TimedOut),
            Some(Mishap::Refuse) => Ok(SignallingShift::Refused("the router is busy".into())),
            _ => answer,
        }
    }

    fn release(&self, flow: FlowId, link: LinkId) -> Result<(), BoxError> {
        if self.unreachable.contains(&link.0) {
            return Err("there's no session with that router".into());
        }
        self.inner.release(flow, link)?;
        self.next_mishap().map(|_| ())
    }

    fn trim(&self, flow: FlowId, link: LinkId, bandwidth: u64) -> Result<(), BoxError> {
        self.inner.trim(flow, link, bandwidth)
    }

    fn notify(&self, notice: Notice) -> Result<(), BoxError> {
        self.inner.notify(notice)
    }
}

#[test]
fn an_error_at_any_request_ends_the_cutover_or_hands_it_over() {
    for request in 1..=7 {
        let (faulty, mut flow) = Faulty::new(Mishap::Error, request..=request);
        let error = block_on(faulty.cut_over(&mut flow)).unwrap_err();
        assert_eq!(error.cause.unwrap().to_string(), "the session broke");
        faulty.assert_interrupted(request);

        // The flow can't be used with a path that's out of date.
        if request > 1 {
            assert_eq!(flow.path().unwrap_err().kind, ErrorKind::HandleClosed);
            assert_eq!(flow.bandwidth().unwrap_err().kind, ErrorKind::HandleClosed);
        } else {
            assert_eq!(flow.path().unwrap(), [1, 2, 3].map(LinkId));
            assert_eq!(flow.bandwidth().unwrap(), 60);
        }
    }
}

#[test]
fn a_panic_at_any_request_ends_the_cutover_or_hands_it_over() {
    for request in 1..=7 {
        let (faulty, mut flow) = Faulty::new(Mishap::Panic, request..=request);
        catch_unwind(AssertUnwindSafe(|| block_on(faulty.cut_over(&mut flow)))).unwrap_err();
        faulty.assert_interrupted(request);
    }
}

/// Every path of one to three different links, out of links 1 to 5.
fn short_paths() -> Vec<Vec<u64>> {
    let mut paths: Vec<Vec<u64>> = (1..=5).map(|link| vec![link]).collect();
    for size in 1..3 {
        for path in paths.clone().into_iter().filter(|path| path.len() == size) {
            let unused = (1..=5).filter(|link| !path.contains(link));
            paths.extend(unused.map(|link| [&path[..], &[link]].concat()));
        }
    }
    paths
}

#[test]
fn an_abort_keeps_the_shared_links_wherever_they_are() {
    let old_path = vec![1, 2, 3];
    for new_path in short_paths() {
        let last_step = new_path.len() + 2;
        let releases = old_path.iter().filter(|link| !new_path.contains(link)).count();
        for request in 1..=last_step + releases {
            for mishap in [Mishap::Error, Mishap::Panic] {
                let (faulty, mut flow) = Faulty::moving_to(&new_path, [(request, mishap)].into());
                faulty.abort_cutover(&mut flow, mishap);
                let kept = if request <= new_path.len() {
                    old_path.clone()
                } else if request <= last_step {
                    [&old_path[..], &new_path].concat()
                } else {
                    new_path.clone()
                };
                let held = [1, 2, 3, 4, 5].map(|link| if kept.contains(&link) { 60 } else { 0 });
                assert_eq!(faulty.reserved(), held, "to {new_path:?}, at request {request}");
            }
        }
    }
}

#[test]
fn both_paths_stay_if_moving_the_traffic_back_is_an_error() {
    let mishaps = [(5, Mishap::Refuse), (6, Mishap::Error)];
    let (faulty, mut flow) = Faulty::moving_to(&[1, 4, 5], mishaps.into());
    block_on(faulty.cut_over(&mut flow)).unwrap_err();
    assert_eq!(faulty.reserved(), ON_BOTH_PATHS);
    assert!(matches!(faulty.inner.take_notices()[..], [Notice::Unfinished(_)]));
}

#[test]
fn an_abort_in_a_rollbacks_releases_asks_for_no_more_shifts() {
    for mishap in [Mishap::Error, Mishap::Panic] {
        // The second step is refused, request 6 moves the traffic back, and 7 is the first release.
        let mishaps = [(5, Mishap::Refuse), (7, mishap)];
        let (faulty, mut flow) = Faulty::moving_to(&[1, 4, 5], mishaps.into());
        faulty.abort_cutover(&mut flow, mishap);
        assert_eq!(faulty.reserved(), ON_OLD_PATH);
        let log = faulty.inner.take_log();
        assert_eq!(log[5..7], ["shift 100/0", "release 4"]);
        assert_eq!(log[7..], ["release 5", "release 4", "notice"]);
    }
}

#[test]
fn a_commit_releases_the_rest_of_the_old_path_if_one_of_its_routers_is_down() {
    let (mut faulty, mut flow) = Faulty::moving_to(&[4, 5], [].into());
    faulty.unreachable = vec![1, 2];
    faulty.abort_cutover(&mut flow, Mishap::Error);
    assert_eq!(faulty.reserved(), [60, 60, 0, 60, 60]);
}

#[test]
fn whichever_routers_are_down_only_their_links_stay_reserved() {
    for unreachable in short_paths() {
        let (mut faulty, mut flow) = Faulty::moving_to(&[4, 5], [].into());
        faulty.unreachable = unreachable.clone();
        _ = block_on(faulty.cut_over(&mut flow));
        let is_held = |link| link > 3 || unreachable.contains(&link);
        let held = [1, 2, 3, 4, 5].map(|link| if is_held(link) { 60 } else { 0 });
        assert_eq!(faulty.reserved(), held, "without {unreachable:?}");
    }
}

#[test]
fn a_rollback_releases_the_rest_of_the_new_path_if_one_of_its_routers_is_down() {
    // A hop's reservation is an error, the first step is refused, or the second is.
    for mishap in [(3, Mishap::Error), (4, Mishap::Refuse), (5, Mishap::Refuse)] {
        let (mut faulty, mut flow) = Faulty::moving_to(&[1, 4, 5], [mishap].into());
        faulty.unreachable = vec![4];
        faulty.abort_cutover(&mut flow, Mishap::Error);
        assert_eq!(faulty.reserved(), [60, 60, 60, 60, 0]);
    }
}

#[test]
fn a_rollback_ends_even_if_every_shift_takes_longer_than_the_deadline() {
    let (mut faulty, mut flow) = Faulty::new(Mishap::Lag(Duration::from_millis(250)), 5..=24);
    faulty.mishaps.insert(4, Mishap::Hang);
    faulty.deadline = Micros::from_millis(100);
    let cause = Cause::StepFailed { percent: 50, fault: Fault::TimedOut };
    assert_eq!(block_on(faulty.cut_over(&mut flow)).unwrap(), Outcome::RolledBack(cause));
    assert_eq!(faulty.reserved(), ON_OLD_PATH);

    let tries = faulty.inner.take_log().iter().filter(|request| *request == "shift 100/0").count();
    assert!(tries <= 3, "it took {tries} tries");
}

#[test]
fn tries_that_the_controller_gave_up_on_at_once_dont_make_the_next_one_longer() {
    let (mut faulty, mut flow) = Faulty::new(Mishap::GiveUp, 4..=14);
    faulty.mishaps.insert(15, Mishap::Hang);
    faulty.deadline = Micros::from_millis(100);
    let start = Instant::now();
    let cause = Cause::StepFailed { percent: 50, fault: Fault::TimedOut };
    assert_eq!(block_on(faulty.cut_over(&mut flow)).unwrap(), Outcome::RolledBack(cause));
    faulty.assert_ended(4);

    // It needs about 1.2 s. A deadline that had doubled ten times would be over 100 s.
    assert!(start.elapsed() < Duration::from_secs(30));
}

#[test]
fn a_drop_at_any_request_ends_the_cutover_or_hands_it_over() {
    for request in 1..=5 {
        let (faulty, mut flow) = Faulty::new(Mishap::Hang, request..=request);
        faulty.drop_cutover(&mut flow);
        faulty.assert_interrupted(request);
        if request <= 3 {
            assert_eq!(flow.path().unwrap(), [1, 2, 3].map(LinkId));
        } else {
            assert_eq!(flow.path().unwrap_err().kind, ErrorKind::HandleClosed);
        }
    }
}

#[test]
fn a_confirmation_only_counts_for_the_hop_that_it_names() {
    // These are an earlier hop, a later one, a link of the old path and one of neither.
    for named in [1, 5, 2, 9] {
        let (faulty, mut flow) = Faulty::new(Mishap::Confirm(named), 2..=2);
        let cause = Cause::HopFailed { link: LinkId(4), fault: Fault::Malformed };
        assert_eq!(block_on(faulty.cut_over(&mut flow)).unwrap(), Outcome::RolledBack(cause));
        faulty.assert_ended(2);
    }
}

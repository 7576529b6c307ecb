//! What happens when the controller's own code goes wrong in the middle of a cutover.

use std::future::{pending, Future};
use std::ops::RangeInclusive;
use std::panic::{catch_unwind, AssertUnwindSafe};
use std::sync::atomic::{AtomicUsize, Ordering};
use std::task::{Context, Waker};

use controller::Controller;
use stet_cutover::stet::{block_on, BoxError, CallError, ErrorKind, Micros};
use stet_cutover::{
    Cause, Fault, Flow, FlowId, LinkId, Outcome, Signalling, SignallingReserve, SignallingShift,
    Split,
};

#[derive(Clone, Copy, PartialEq)]
enum Mishap {
    Error,
    Panic,
    Hang,
    Confirm(u64),
}

/// A controller that carries out every request, and has a mishap just after some of them.
///
/// Its flow moves from links 1, 2 and 3 to links 1, 4 and 5. Requests 1 to 3 are then the
/// reservations, 4 and 5 are the steps, and 6 and 7 are the releases.
struct Faulty {
    inner: Controller,
    mishap: Mishap,
    after: RangeInclusive<usize>,
    requests: AtomicUsize,
}

const ON_OLD_PATH: [u64; 5] = [60, 60, 60, 0, 0];
const ON_NEW_PATH: [u64; 5] = [60, 0, 0, 60, 60];
const ON_BOTH_PATHS: [u64; 5] = [60; 5];

impl Faulty {
    fn new(mishap: Mishap, after: RangeInclusive<usize>) -> (Self, Flow) {
        let inner = Controller::new(100);
        let flow = inner.add_flow(7, 60, &[1, 2, 3]).unwrap();
        (Faulty { inner, mishap, after, requests: AtomicUsize::new(0) }, flow)
    }

    async fn cut_over(&self, flow: &mut Flow) -> Result<Outcome, CallError> {
        flow.cut_over(&self.inner.hops(&[1, 4, 5]), &[50, 100], Micros(5_000_000), self).await
    }

    /// Starts a cutover, and drops its future at the first request that hangs.
    fn drop_cutover(&self, flow: &mut Flow) {
        let mut future = Box::pin(self.cut_over(flow));
        assert!(future.as_mut().poll(&mut Context::from_waker(Waker::noop())).is_pending());
    }

    fn next_mishap(&self) -> Result<Option<Mishap>, BoxError> {
        let request = self.requests.fetch_add(1, Ordering::SeqCst) + 1;
        match self.after.contains(&request).then_some(self.mishap) {
            Some(Mishap::Error) => Err("the session broke".into()),
            Some(Mishap::Panic) => panic!("a bug in the controller"),
            other => Ok(other),
        }
    }

    fn reserved(&self) -> [u64; 5] {
        [1, 2, 3, 4, 5].map(|link| self.inner.reserved(link))
    }

    fn last_shift(&self) -> Option<String> {
        self.inner.take_log().into_iter().rfind(|request| request.starts_with("shift"))
    }

    /// Checks how a cutover ended that was interrupted at this request.
    fn assert_ended(&self, request: usize) {
        let (reserved, shift) = match request {
            1..=3 => (ON_OLD_PATH, None),
            4..=5 => (ON_OLD_PATH, Some("shift 100/0")),
            _ => (ON_NEW_PATH, Some("shift 0/100")),
        };
        assert_eq!(self.reserved(), reserved, "at request {request}");
        assert_eq!(self.last_shift().as_deref(), shift, "at request {request}");
    }
}

impl Signalling for Faulty {
    async fn reserve(
        &self,
        flow: FlowId,
        link: LinkId,
        bandwidth: u64,
    ) -> Result<SignallingReserve, BoxError> {
        let answer = self.inner.reserve(flow, link, bandwidth).await;
        let mishap = self.next_mishap()?;
        match mishap {
            Some(Mishap::Hang) => pending().await,
            Some(Mishap::Confirm(other)) => Ok(SignallingReserve::Confirmed(LinkId(other))),
            _ => answer,
        }
    }

    async fn shift(&self, flow: FlowId, split: Split) -> Result<SignallingShift, BoxError> {
        let answer = self.inner.shift(flow, split).await;
        if self.next_mishap()? == Some(Mishap::Hang) {
            pending::<()>().await;
        }
        answer
    }

    fn release(&self, flow: FlowId, link: LinkId) -> Result<(), BoxError> {
        self.inner.release(flow, link)?;
        self.next_mishap().map(|_| ())
    }
}

#[test]
fn an_error_at_any_request_still_ends_the_cutover() {
    for request in 1..=7 {
        let (faulty, mut flow) = Faulty::new(Mishap::Error, request..=request);
        let error = block_on(faulty.cut_over(&mut flow)).unwrap_err();
        assert_eq!(error.cause.unwrap().to_string(), "the session broke");
        faulty.assert_ended(request);

        // The flow can't be used with a path that's out of date.
        if request > 1 {
            assert_eq!(flow.path().unwrap_err().kind, ErrorKind::HandleClosed);
        }
    }
}

#[test]
fn a_panic_at_any_request_still_ends_the_cutover() {
    for request in 1..=7 {
        let (faulty, mut flow) = Faulty::new(Mishap::Panic, request..=request);
        catch_unwind(AssertUnwindSafe(|| block_on(faulty.cut_over(&mut flow)))).unwrap_err();
        faulty.assert_ended(request);
    }
}

#[test]
fn both_paths_stay_if_moving_the_traffic_back_is_an_error_too() {
    let (faulty, mut flow) = Faulty::new(Mishap::Error, 5..=6);
    block_on(faulty.cut_over(&mut flow)).unwrap_err();
    assert_eq!(faulty.reserved(), ON_BOTH_PATHS);
}

#[test]
fn a_dropped_cutover_rolls_back_if_that_needs_no_waiting() {
    for request in 1..=5 {
        let (faulty, mut flow) = Faulty::new(Mishap::Hang, request..=request);
        faulty.drop_cutover(&mut flow);
        faulty.assert_ended(request);
        assert_eq!(flow.path().unwrap(), [1, 2, 3].map(LinkId));
    }
}

#[test]
fn a_dropped_cutover_keeps_both_paths_if_it_would_have_to_wait() {
    let (faulty, mut flow) = Faulty::new(Mishap::Hang, 5..=6);
    faulty.drop_cutover(&mut flow);
    assert_eq!(faulty.reserved(), ON_BOTH_PATHS);
    assert!(flow.path().is_err());
}

#[test]
fn a_confirmation_only_counts_for_the_hop_that_it_names() {
    // These are an earlier hop, a later one, a link of the old path and one of neither.
    for named in [1, 5, 2, 9] {
        let (faulty, mut flow) = Faulty::new(Mishap::Confirm(named), 2..=2);
        let cause = Cause::HopFailed { link: LinkId(4), fault: Fault::Malformed };
        assert_eq!(block_on(faulty.cut_over(&mut flow)).unwrap(), Outcome::RolledBack(cause));
        faulty.assert_ended(2);
    }
}

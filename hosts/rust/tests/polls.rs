//! Calls whose poll ends between two requests, though the controller has answered every one.
//!
//! That happens once the library has run for about a millisecond, as it does on a long path or a
//! busy machine.

use std::future::{poll_fn, ready, Future};
use std::panic::{catch_unwind, resume_unwind, AssertUnwindSafe};
use std::pin::Pin;
use std::sync::atomic::{AtomicBool, Ordering};
use std::sync::{Arc, Mutex};
use std::task::{Context, Poll, Waker};
use std::thread;
use std::time::{Duration, Instant};

use stet_cutover::stet::{block_on, BoxError, Micros};
use stet_cutover::{
    Cause, Fault, Flow, FlowId, Hop, LinkId, Notice, Outcome, Signalling, SignallingReserve,
    SignallingShift, Split, Unfinished,
};

#[derive(Clone, Debug, PartialEq)]
enum Request {
    Reserve(u64),
    /// This is the new path's share.
    Shift(i64),
    Release(u64),
    Trim(u64, u64),
    Notify(Notice),
}

/// A controller that agrees to every request, for flow 7, which holds 10 on its old path.
struct Mover {
    flow: Mutex<Flow>,
    old_path: Vec<LinkId>,
    new_path: Vec<LinkId>,
    bandwidth: u64,
    steps: Vec<i64>,
    /// How long it takes to answer for a hop, and for a shift.
    lags: Mutex<[Duration; 2]>,
    log: Mutex<Vec<Request>>,
}

type Call = Pin<Box<dyn Future<Output = Outcome>>>;

fn ms(count: u64) -> Duration {
    Duration::from_millis(count)
}

fn micros(time: Duration) -> Micros {
    Micros(time.as_micros() as i64)
}

fn poll_once(call: &mut Call) -> Poll<Outcome> {
    call.as_mut().poll(&mut Context::from_waker(Waker::noop()))
}

/// Polls a call once, and returns what's left of it.
fn after_one_poll(mut call: Call) -> Call {
    match poll_once(&mut call) {
        Poll::Ready(outcome) => Box::pin(ready(outcome)),
        Poll::Pending => call,
    }
}

async fn lag(time: Duration) {
    let start = Instant::now();
    poll_fn(|context| {
        if start.elapsed() >= time {
            return Poll::Ready(());
        }
        context.waker().wake_by_ref();
        Poll::Pending
    })
    .await
}

impl Mover {
    fn new(old_path: &[u64], new_path: &[u64], bandwidth: u64, steps: &[i64]) -> Arc<Self> {
        let [old_path, new_path] =
            [old_path, new_path].map(|path| Vec::from_iter(path.iter().copied().map(LinkId)));
        let flow = Mutex::new(Flow::new(FlowId(7), 10, &old_path).unwrap());
        let (lags, log) = Default::default();
        Arc::new(Mover { flow, old_path, new_path, bandwidth, steps: steps.into(), lags, log })
    }

    fn long(steps: &[i64]) -> Arc<Self> {
        Mover::new(&Vec::from_iter(0..40_000), &Vec::from_iter(40_000..80_000), 10, steps)
    }

    fn start(self: &Arc<Self>, deadline: Duration, window: Duration) -> Call {
        let hops = Vec::from_iter(self.new_path.iter().map(|&link| Hop { link, spare: 100 }));
        let (mover, deadline, window) = (self.clone(), micros(deadline), micros(window));
        Box::pin(async move {
            let Mover { flow, bandwidth, steps, .. } = &*mover;
            let mut flow = flow.lock().unwrap();
            flow.resize_within(*bandwidth, &hops, steps, deadline, window, &*mover).await.unwrap()
        })
    }

    fn set_lags(&self, for_hops: Duration, for_shifts: Duration) {
        *self.lags.lock().unwrap() = [for_hops, for_shifts];
    }

    fn record(&self, request: Request) {
        self.log.lock().unwrap().push(request);
    }

    fn log(&self) -> Vec<Request> {
        self.log.lock().unwrap().clone()
    }

    /// Returns the hops and then the steps, as a cutover that commits asks for them.
    fn forward(&self) -> Vec<Request> {
        let hops = self.new_path.iter().map(|link| Request::Reserve(link.0));
        hops.chain(self.steps.iter().map(|&percent| Request::Shift(percent))).collect()
    }

    /// Returns how many of those have been asked.
    fn asked(&self) -> usize {
        self.log().iter().zip(self.forward()).take_while(|(made, due)| *made == due).count()
    }

    /// Returns all of the requests of a cutover that's rolled back once this many were asked.
    fn rolled_back_after(&self, asked: usize) -> Vec<Request> {
        let mut requests = self.forward()[..asked].to_vec();
        if asked > self.new_path.len() {
            requests.push(Request::Shift(0));
        }
        let mut old_links = Vec::from_iter(self.old_path.iter().map(|link| link.0));
        old_links.sort();
        let hops = self.new_path.iter().take(asked).map(|link| link.0);
        let (shared, new): (Vec<_>, Vec<_>) =
            hops.partition(|link| old_links.binary_search(link).is_ok());
        requests.extend(new.into_iter().map(Request::Release));
        if self.bandwidth > 10 {
            requests.extend(shared.into_iter().map(|link| Request::Trim(link, 10)));
        }
        requests
    }

    /// Checks that a call went no further than this many hops and steps, and then ran out of time.
    fn assert_out_of_time(&self, asked: usize, outcome: Outcome) {
        let fault = Fault::OutOfTime;
        let expected = match self.forward().get(asked) {
            Some(&Request::Reserve(link)) => Cause::HopFailed { link: LinkId(link), fault },
            Some(&Request::Shift(percent)) => Cause::StepFailed { percent, fault },
            _ => return assert_eq!(outcome, Outcome::Committed),
        };
        assert_eq!(outcome, Outcome::RolledBack(expected));
        assert!(self.log() == self.rolled_back_after(asked), "after {asked} requests");
    }

    /// Drops a call, which has to undo just the hops that were asked, unless a shift was too.
    fn assert_dropping_ends(&self, call: Call) {
        let asked = self.asked();
        drop(call);
        let (flow, old_path, new_path) = (FlowId(7), self.old_path.clone(), self.new_path.clone());
        let (mut requests, notice) = if asked <= new_path.len() {
            let notice = Notice::RolledBack { flow, bandwidth: 10, path: old_path };
            (self.rolled_back_after(asked), notice)
        } else {
            let (old_bandwidth, new_bandwidth) = (10, self.bandwidth);
            let cutover = Unfinished { flow, old_bandwidth, old_path, new_bandwidth, new_path };
            (self.forward()[..asked].to_vec(), Notice::Unfinished(cutover))
        };
        requests.push(Request::Notify(notice));
        assert!(self.log() == requests, "after {asked} requests");
    }
}

impl Signalling for Mover {
    async fn reserve(
        &self,
        _: FlowId,
        link: LinkId,
        _: u64,
    ) -> Result<SignallingReserve, BoxError> {
        self.record(Request::Reserve(link.0));
        let [time, _] = *self.lags.lock().unwrap();
        lag(time).await;
        Ok(SignallingReserve::Confirmed(link))
    }

    async fn shift(&self, _: FlowId, split: Split) -> Result<SignallingShift, BoxError> {
        self.record(Request::Shift(split.new_percent));
        let [_, time] = *self.lags.lock().unwrap();
        lag(time).await;
        Ok(SignallingShift::Applied)
    }

    fn release(&self, _: FlowId, link: LinkId) -> Result<(), BoxError> {
        self.record(Request::Release(link.0));
        Ok(())
    }

    fn trim(&self, _: FlowId, link: LinkId, bandwidth: u64) -> Result<(), BoxError> {
        self.record(Request::Trim(link.0, bandwidth));
        Ok(())
    }

    fn notify(&self, notice: Notice) -> Result<(), BoxError> {
        self.record(Request::Notify(notice));
        Ok(())
    }
}

/// Runs `work` as a busy machine would, by stalling this thread at any instruction for over 1 ms.
fn with_stalls<T>(work: impl FnOnce() -> T) -> T {
    const SIGALRM: i32 = 14;
    extern "C" {
        fn signal(number: i32, handler: extern "C" fn(i32)) -> usize;
        fn pthread_self() -> usize;
        fn pthread_kill(thread: usize, number: i32) -> i32;
    }
    extern "C" fn stall(_: i32) {
        thread::sleep(Duration::from_micros(1_200));
    }

    // SAFETY: The handler only sleeps, and this thread outlives the one that signals it.
    unsafe { signal(SIGALRM, stall) };
    let (this_thread, is_done) = (unsafe { pthread_self() }, AtomicBool::new(false));
    thread::scope(|scope| {
        scope.spawn(|| {
            while !is_done.load(Ordering::SeqCst) {
                unsafe { pthread_kill(this_thread, SIGALRM) };
                thread::sleep(ms(2));
            }
        });
        let result = catch_unwind(AssertUnwindSafe(work));
        is_done.store(true, Ordering::SeqCst);
        result.unwrap_or_else(|panic| resume_unwind(panic))
    })
}

/// Returns moves from 1, 2, 3 to 1, 4, 3 that have been polled once, and haven't ended. At least 20
/// of them have paused before each hop and step after the first.
fn paused_moves(deadline: Duration, window: Duration) -> Vec<(Arc<Mover>, Call)> {
    with_stalls(|| {
        let (mut paused, mut counts, start) = (Vec::new(), [0; 6], Instant::now());
        for bandwidth in [4, 10, 15].into_iter().cycle() {
            if counts[1..5].iter().all(|&count| count >= 20) {
                break;
            }
            assert!(start.elapsed() < ms(60_000), "too few calls have paused: {counts:?}");
            let mover = Mover::new(&[1, 2, 3], &[1, 4, 3], bandwidth, &[50, 100]);
            let mut call = mover.start(deadline, window);
            if poll_once(&mut call).is_pending() {
                counts[mover.asked()] += 1;
                paused.push((mover, call));
            }
        }
        paused
    })
}

#[test]
fn a_long_move_thats_polled_after_its_window_has_closed_moves_no_traffic() {
    let mover = Mover::long(&[100]);
    let call = after_one_poll(mover.start(ms(10_000), ms(5_000)));
    let asked = mover.asked();
    thread::sleep(ms(6_000));
    mover.assert_out_of_time(asked, block_on(call));
}

#[test]
fn a_long_move_thats_polled_late_gives_its_shift_the_whole_deadline() {
    let mover = Mover::long(&[100]);
    mover.set_lags(ms(0), ms(5));
    let call = after_one_poll(mover.start(ms(1_000), ms(100_000)));
    thread::sleep(ms(1_200));
    assert_eq!(block_on(call), Outcome::Committed);
    let shifts = mover.log().into_iter().filter(|request| matches!(request, Request::Shift(_)));
    assert_eq!(Vec::from_iter(shifts), [Request::Shift(100)]);
}

#[test]
fn wherever_a_poll_ends_one_that_begins_after_the_window_only_rolls_back() {
    let paused = paused_moves(ms(60_000), ms(2_000));
    thread::sleep(ms(2_000));
    for (mover, call) in paused {
        let asked = mover.asked();
        mover.assert_out_of_time(asked, block_on(call));
    }
}

#[test]
fn wherever_a_poll_ends_the_next_request_has_its_whole_deadline() {
    let paused = paused_moves(ms(2_000), ms(600_000));
    thread::sleep(ms(2_000));
    for (mover, call) in paused {
        mover.set_lags(ms(2), ms(2));
        assert_eq!(block_on(call), Outcome::Committed);
        assert_eq!(mover.asked(), 5);
    }
}

#[test]
fn a_long_move_thats_dropped_before_its_first_shift_is_rolled_back() {
    let mover = Mover::long(&[50, 100]);
    mover.set_lags(ms(0), Duration::MAX);
    let call = after_one_poll(mover.start(ms(10_000), ms(600_000)));
    mover.assert_dropping_ends(call);
}

#[test]
fn wherever_a_poll_ends_a_drop_undoes_just_the_hops_that_were_asked() {
    for (mover, call) in paused_moves(ms(60_000), ms(600_000)) {
        mover.assert_dropping_ends(call);
        assert_eq!(mover.flow.lock().unwrap().path().is_ok(), mover.asked() <= 3);
    }
}

//! Calls whose poll ends between two requests, though the controller has answered every one.
//!
//! That happens once the library has run for about a millisecond, as it does on a long path or a
//! busy machine.

mod common;

use std::cell::RefCell;
use std::collections::BTreeSet;
use std::future::{ready, Future};
use std::panic::{catch_unwind, resume_unwind, AssertUnwindSafe};
use std::pin::Pin;
use std::rc::Rc;
use std::sync::atomic::{AtomicBool, Ordering};
use std::task::Poll;
use std::thread;
use std::time::{Duration, Instant};

use common::*;
use stet_cutover::stet::{block_on, Micros};
use stet_cutover::{Fault, Flow, FlowId, Notice, Outcome, Unfinished};

/// A move of flow 7, which holds 10 on its old path.
struct PolledMove {
    controller: TestController,
    flow: RefCell<Flow>,
    old_path: Vec<u64>,
    new_path: Vec<u64>,
    bandwidth: u64,
    steps: Vec<i64>,
}

type Call = Pin<Box<dyn Future<Output = Outcome>>>;

/// Polls a call once, and returns what's left of it.
fn after_one_poll(mut call: Call) -> Call {
    match poll_once(&mut call) {
        Poll::Ready(outcome) => Box::pin(ready(outcome)),
        Poll::Pending => call,
    }
}

impl PolledMove {
    fn new(old_path: &[u64], new_path: &[u64], bandwidth: u64, steps: &[i64]) -> Rc<Self> {
        let controller = TestController::new(100);
        let flow = RefCell::new(controller.add_flow(7, 10, old_path));
        let (old_path, new_path, steps) = (old_path.into(), new_path.into(), steps.into());
        Rc::new(PolledMove { controller, flow, old_path, new_path, bandwidth, steps })
    }

    fn long(steps: &[i64]) -> Rc<Self> {
        PolledMove::new(&Vec::from_iter(0..40_000), &Vec::from_iter(40_000..80_000), 10, steps)
    }

    #[allow(clippy::await_holding_refcell_ref)] // Only one call has the flow at a time.
    fn call(self: &Rc<Self>, deadline: Micros, window: Micros) -> Call {
        let (polled, hops) = (self.clone(), self.controller.hops(&self.new_path));
        Box::pin(async move {
            let PolledMove { controller, flow, bandwidth, steps, .. } = &*polled;
            let mut flow = flow.borrow_mut();
            let call = flow.resize_within(*bandwidth, &hops, steps, deadline, window, controller);
            call.await.unwrap()
        })
    }

    /// Returns each link of the new path, and whether it's shared.
    fn new_links(&self) -> impl Iterator<Item = (u64, bool)> + '_ {
        let old_links = BTreeSet::from_iter(&self.old_path);
        self.new_path.iter().map(move |link| (*link, old_links.contains(link)))
    }

    /// Returns the hops and then the steps, as a cutover that commits asks for them.
    fn forward(&self) -> Vec<String> {
        let hops = self.new_links().map(|(link, is_shared)| {
            let amount = if is_shared { self.bandwidth.max(10) } else { self.bandwidth };
            format!("reserve {amount} on {link}")
        });
        hops.chain(self.steps.iter().map(|step| format!("shift {}/{step}", 100 - step))).collect()
    }

    /// Returns how many of those have been asked.
    fn asked(&self) -> usize {
        let made = self.controller.requests();
        made.iter().zip(self.forward()).take_while(|(made, due)| *made == due).count()
    }

    /// Returns all of the requests of a cutover that's rolled back once this many were asked.
    fn rolled_back_after(&self, asked: usize) -> Vec<String> {
        let mut requests = self.forward()[..asked].to_vec();
        if asked > self.new_path.len() {
            requests.push("shift 100/0".into());
        }
        let (shared, new): (Vec<_>, Vec<_>) =
            self.new_links().take(asked).partition(|&(_, is_shared)| is_shared);
        requests.extend(new.iter().map(|(link, _)| format!("release {link}")));
        if self.bandwidth > 10 {
            requests.extend(shared.iter().map(|(link, _)| format!("trim {link} to 10")));
        }
        requests
    }

    /// Checks that a call went no further than this many hops and steps, and then ran out of time.
    fn assert_out_of_time(&self, asked: usize, outcome: Outcome) {
        let expected = if let Some(&link) = self.new_path.get(asked) {
            hop_failed(link, Fault::OutOfTime)
        } else if let Some(&percent) = self.steps.get(asked - self.new_path.len()) {
            step_failed(percent, Fault::OutOfTime)
        } else {
            return assert_eq!(outcome, Outcome::Committed);
        };
        assert_eq!(outcome, expected);
        let requests = self.rolled_back_after(asked);
        assert!(self.controller.requests() == requests, "after {asked} requests");
    }

    /// Drops a call, which has to undo just the hops that were asked, unless a shift was too.
    fn assert_dropping_ends(&self, call: Call) {
        let asked = self.asked();
        drop(call);
        let (flow, old_path, new_path) = (FlowId(7), links(&self.old_path), links(&self.new_path));
        let (mut requests, notice) = if asked <= new_path.len() {
            let notice = Notice::RolledBack { flow, bandwidth: 10, path: old_path };
            (self.rolled_back_after(asked), notice)
        } else {
            let (old_bandwidth, new_bandwidth) = (10, self.bandwidth);
            let cutover = Unfinished { flow, old_bandwidth, old_path, new_bandwidth, new_path };
            (self.forward()[..asked].to_vec(), Notice::Unfinished(cutover))
        };
        requests.push("notice".into());
        assert!(self.controller.requests() == requests, "after {asked} requests");
        assert!(self.controller.take_notices() == [notice], "after {asked} requests");
    }
}

/// Runs `work` as a busy machine would, by stalling this thread at any instruction for over 1 ms.
fn with_stalls<T>(work: impl FnOnce() -> T) -> T {
    const SIGALRM: i32 = 14;
    extern "C" {
        fn signal(number: i32, handler: extern "C" fn(i32)) -> usize;
        fn pthread_self() -> usize;
        fn pthread_kill(thread: usize, number: i32) -> i32;
    }
    extern "C" fn stall(_: i32) {
        thread::sleep(Duration::from_micros(1_200));
    }

    // SAFETY: The handler only sleeps, and this thread outlives the one that signals it.
    unsafe { signal(SIGALRM, stall) };
    let (this_thread, is_done) = (unsafe { pthread_self() }, AtomicBool::new(false));
    thread::scope(|scope| {
        scope.spawn(|| {
            while !is_done.load(Ordering::SeqCst) {
                unsafe { pthread_kill(this_thread, SIGALRM) };
                thread::sleep(Duration::from_millis(2));
            }
        });
        let result = catch_unwind(AssertUnwindSafe(work));
        is_done.store(true, Ordering::SeqCst);
        result.unwrap_or_else(|panic| resume_unwind(panic))
    })
}

/// Returns moves from 1, 2, 3 to 1, 4, 3 that have been polled once, and haven't ended. At least 20
/// of them have paused before each hop and step after the first.
fn paused_moves(deadline: Micros, window: Micros) -> Vec<(Rc<PolledMove>, Call)> {
    with_stalls(|| {
        let (mut paused, mut counts, start) = (Vec::new(), [0; 6], Instant::now());
        for bandwidth in [4, 10, 15].into_iter().cycle() {
            if counts[1..5].iter().all(|&count| count >= 20) {
                break;
            }
            assert!(start.elapsed().as_secs() < 60, "too few calls have paused: {counts:?}");
            let polled = PolledMove::new(&OLD_PATH, &[1, 4, 3], bandwidth, &[50, 100]);
            let mut call = polled.call(deadline, window);
            if poll_once(&mut call).is_pending() {
                counts[polled.asked()] += 1;
                paused.push((polled, call));
            }
        }
        paused
    })
}

#[test]
fn a_long_move_thats_polled_after_its_window_has_closed_moves_no_traffic() {
    let polled = PolledMove::long(&[100]);
    let call = after_one_poll(polled.call(ms(10_000), ms(5_000)));
    let asked = polled.asked();
    thread::sleep(Duration::from_millis(6_000));
    polled.assert_out_of_time(asked, block_on(call));
}

#[test]
fn a_long_move_thats_polled_late_gives_its_shift_the_whole_deadline() {
    let polled = PolledMove::long(&[100]);
    polled.controller.always("shift 0/100", Reply::Lag(5));
    let call = after_one_poll(polled.call(ms(1_000), ms(100_000)));
    thread::sleep(Duration::from_millis(1_200));
    assert_eq!(block_on(call), Outcome::Committed);
    let shifts = polled.controller.requests().into_iter().filter(|made| made.starts_with("shift"));
    assert_eq!(Vec::from_iter(shifts), ["shift 0/100"]);
}

#[test]
fn wherever_a_poll_ends_one_that_begins_after_the_window_only_rolls_back() {
    let paused = paused_moves(ms(60_000), ms(2_000));
    thread::sleep(Duration::from_millis(2_000));
    for (polled, call) in paused {
        let asked = polled.asked();
        polled.assert_out_of_time(asked, block_on(call));
    }
}

#[test]
fn wherever_a_poll_ends_the_next_request_has_its_whole_deadline() {
    let paused = paused_moves(ms(2_000), ms(600_000));
    thread::sleep(Duration::from_millis(2_000));
    for (polled, call) in paused {
        for request in polled.forward() {
            polled.controller.always(&request, Reply::Lag(2));
        }
        assert_eq!(block_on(call), Outcome::Committed);
        assert_eq!(polled.asked(), 5);
    }
}

#[test]
fn a_long_move_thats_dropped_before_its_first_shift_is_rolled_back() {
    let polled = PolledMove::long(&[50, 100]);
    polled.controller.always("shift 50/50", Reply::Hang);
    let call = after_one_poll(polled.call(ms(10_000), ms(600_000)));
    polled.assert_dropping_ends(call);
}

#[test]
fn wherever_a_poll_ends_a_drop_undoes_just_the_hops_that_were_asked() {
    for (polled, call) in paused_moves(ms(60_000), ms(600_000)) {
        polled.assert_dropping_ends(call);
        assert_eq!(polled.flow.borrow().path().is_ok(), polled.asked() <= 3);
    }
}

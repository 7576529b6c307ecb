//! Cutovers that are aborted by the caller's `Limits`, which can happen between any two requests.

use std::iter::successors;
use std::ops::Range;
use std::sync::atomic::{AtomicBool, Ordering};
use std::sync::Arc;
use std::thread;
use std::time::Duration;

use controller::Controller;
use stet_cutover::stet::{block_on, BoxError, Limits, Micros};
use stet_cutover::{
    Flow, FlowId, LinkId, Notice, Signalling, SignallingReserve, SignallingShift, Split, Unfinished,
};

/// A controller that moves its flow between two paths, in steps of 50 and 100.
struct Mover {
    inner: Controller,
    old_path: Vec<u64>,
    new_path: Vec<u64>,
    /// What the flow is to hold on the new path. It holds 60 on the old one.
    bandwidth: u64,
    is_last_step_refused: bool,
    /// Every release of this link is an error.
    unreachable: Option<u64>,
    /// It raises `stop` as it answers the shift that gives the new path this share.
    stop_at: Option<i64>,
    /// It raises `stop` as it confirms this link.
    stop_at_hop: Option<u64>,
    stop: Arc<AtomicBool>,
}

#[derive(Clone, Copy, Debug, PartialEq)]
enum Call {
    Resize,
    /// Its window closes before its first hop.
    LateResize,
    Finish,
}

impl Mover {
    fn new(old_path: Range<u64>, new_path: Range<u64>, is_last_step_refused: bool) -> Self {
        Mover {
            inner: Controller::new(100),
            old_path: old_path.collect(),
            new_path: new_path.collect(),
            bandwidth: 60,
            is_last_step_refused,
            unreachable: None,
            stop_at: None,
            stop_at_hop: None,
            stop: Arc::default(),
        }
    }

    /// Every third link is shared, but neither end is.
    fn with_shared_links(size: u64, bandwidth: u64, is_last_step_refused: bool) -> Self {
        let new_path = (0..size).map(|link| if link % 3 == 1 { link } else { size + link });
        let apart = Mover::new(0..size, 0..0, is_last_step_refused);
        Mover { new_path: new_path.collect(), bandwidth, ..apart }
    }

    fn raise_stop(&self) {
        self.stop.store(true, Ordering::SeqCst);
        thread::sleep(Duration::from_millis(20));
    }

    fn is_aborted(&self, limits: Limits) -> bool {
        let mut flow: Flow = self.inner.add_flow(7, 60, &self.old_path).unwrap();
        let hops = self.inner.hops(&self.new_path);
        let (steps, deadline) = (&[50, 100], Micros::from_secs(60));
        let result = match self.bandwidth {
            60 => block_on(limits.over(flow.cut_over(&hops, steps, deadline, self))),
            other => block_on(limits.over(flow.resize(other, &hops, steps, deadline, self))),
        };
        result.is_err()
    }

    /// Makes a call, and returns whether it was aborted, and its requests.
    fn run(&self, call: Call, limits: Limits) -> (bool, Vec<String>) {
        let mut flow = self.inner.add_flow(7, 60, &self.old_path).unwrap();
        let (hops, deadline) = (self.inner.hops(&self.new_path), Micros::from_secs(60));
        let is_aborted = if call == Call::Finish {
            let [old_path, new_path] = [&self.old_path, &self.new_path]
                .map(|path| path.iter().copied().map(LinkId).collect());
            let (flow, old_bandwidth, new_bandwidth) = (FlowId(7), 60, self.bandwidth);
            let cutover = Unfinished { flow, old_bandwidth, old_path, new_bandwidth, new_path };
            block_on(limits.over(Flow::finish(&cutover, deadline, self))).is_err()
        } else {
            let window = if call == Call::LateResize { Micros(1) } else { deadline };
            let resize = flow.resize_within(self.bandwidth, &hops, &[100], deadline, window, self);
            block_on(limits.over(resize)).is_err()
        };
        (is_aborted, self.inner.take_log())
    }

    /// Returns how many links of the old path are reserved, and how many of the new.
    #[cfg(feature = "cancelable")]
    fn held(&self) -> [usize; 2] {
        [&self.old_path, &self.new_path]
            .map(|path| path.iter().filter(|&&link| self.inner.reserved(link) == 60).count())
    }

    /// Returns whether each link of the old path has enough for it, and the same of the new.
    fn are_up(&self) -> [bool; 2] {
        [(&self.old_path, 60), (&self.new_path, self.bandwidth)]
            .map(|(path, needed)| path.iter().all(|&link| self.inner.reserved(link) >= needed))
    }

    /// Returns whether the flow holds just what these paths need, given each one's bandwidth.
    #[cfg(feature = "cancelable")]
    fn holds_only(&self, on_old: u64, on_new: u64) -> bool {
        self.old_path.iter().zip(&self.new_path).all(|(&old, &new)| {
            let needed = if old == new { [on_old.max(on_new); 2] } else { [on_old, on_new] };
            [old, new].map(|link| self.inner.reserved(link)) == needed
        })
    }

    fn last_applied_shift(&self) -> Option<String> {
        self.inner.take_log().into_iter().rfind(|request| request.starts_with("shift"))
    }
}

impl Signalling for Mover {
    async fn reserve(
        &self,
        flow: FlowId,
        link: LinkId,
        bandwidth: u64,
    ) -> Result<SignallingReserve, BoxError> {
        if self.stop_at_hop == Some(link.0) {
            self.raise_stop();
        }
        self.inner.reserve(flow, link, bandwidth).await
    }

    async fn shift(&self, flow: FlowId, split: Split) -> Result<SignallingShift, BoxError> {
        if self.stop_at == Some(split.new_percent) {
            self.raise_stop();
        }
        if self.is_last_step_refused && split.new_percent == 100 {
            return Ok(SignallingShift::Refused("the router is busy".into()));
        }
        self.inner.shift(flow, split).await
    }

    fn release(&self, flow: FlowId, link: LinkId) -> Result<(), BoxError> {
        if self.unreachable == Some(link.0) {
            return Err("there's no session with that router".into());
        }
        self.inner.release(flow, link)
    }

    fn trim(&self, flow: FlowId, link: LinkId, bandwidth: u64) -> Result<(), BoxError> {
        self.inner.trim(flow, link, bandwidth)
    }

    fn notify(&self, notice: Notice) -> Result<(), BoxError> {
        self.inner.notify(notice)
    }
}

#[test]
fn a_cutover_that_runs_out_of_memory_keeps_its_traffic_and_gives_no_false_notice() {
    // With the longest old path, some of these limits are reached as the commit begins.
    let mut aborted_commits = 0;
    let movers: [fn() -> Mover; 6] = [
        || Mover::new(0..24_000, 24_000..24_001, false),
        || Mover::new(0..1, 1..6_001, true),
        || Mover::new(0..6_000, 6_000..12_000, false),
        || Mover::new(0..6_000, 6_000..12_000, true),
        || Mover::with_shared_links(6_000, 40, false),
        || Mover::with_shared_links(6_000, 80, true),
    ];
    for new_mover in movers {
        // Each limit is higher by half, until it's enough.
        let Mover { old_path, new_path, .. } = new_mover();
        let least = 4 * (old_path.len() + new_path.len()) as u64;
        for limit in successors(Some(least), |limit| Some(limit * 3 / 2)) {
            let mover = new_mover();
            if !mover.is_aborted(Limits::new().memory(limit)) {
                break;
            }

            let shift = mover.last_applied_shift();
            let is_all_on_old = matches!(shift.as_deref(), None | Some("shift 100/0"));
            let is_all_on_new = shift.as_deref() == Some("shift 0/100");
            let [is_old_up, is_new_up] = mover.are_up();
            assert!(is_old_up || is_all_on_new, "within {limit}");
            assert!(is_new_up || is_all_on_old, "within {limit}");

            let is_true = match mover.inner.take_notices()[..] {
                [] => true,
                [Notice::Committed { bandwidth, .. }] => {
                    is_all_on_new && bandwidth == mover.bandwidth
                }
                [Notice::RolledBack { bandwidth, .. }] => is_all_on_old && bandwidth == 60,
                [Notice::Unfinished(_)] => {
                    is_old_up && is_new_up && !is_all_on_old && !is_all_on_new
                }
                _ => false,
            };
            assert!(is_true, "within {limit}");
            aborted_commits += usize::from(is_all_on_new);
        }
    }
    assert!(aborted_commits > 0);
}

#[test]
fn a_cutover_that_runs_out_of_memory_only_signals_if_it_has_reserved_something() {
    let mover = Mover::new(0..10_000, 10_000..20_000, false);
    assert!(mover.is_aborted(Limits::new().memory(500_000)));
    let log = mover.inner.take_log();
    assert!(log.is_empty() || log[0] == "reserve 10000", "it made {} requests", log.len());
}

fn begins_by_asking(log: &[String]) -> bool {
    log.first().is_some_and(|first| first.starts_with("reserve") || first.starts_with("shift"))
}

#[test]
fn no_limit_on_memory_makes_a_call_signal_before_it_has_asked_for_anything() {
    for size in [3_600, 5_000, 9_000] {
        for call in [Call::Resize, Call::LateResize, Call::Finish] {
            for limit in (1..).map(|step| step * 4 * size) {
                let mover = Mover::with_shared_links(size, 80, false);
                let (is_aborted, log) = mover.run(call, Limits::new().memory(limit));
                if begins_by_asking(&log) {
                    break;
                }
                assert_eq!(log.len(), 0, "{call:?} of {size} hops, within {limit}");
                if !is_aborted {
                    break;
                }
            }
        }
    }
}

#[cfg(feature = "cancelable")]
#[test]
fn a_limit_on_time_only_makes_a_call_undo_the_request_that_it_was_about_to_make() {
    for (call, last_instant) in [
        (Call::Resize, &["release 5000", "notice"][..]),
        (Call::LateResize, &[]),
        (Call::Finish, &["notice"]),
    ] {
        for limit in successors(Some(Duration::from_millis(1)), |limit| Some(*limit * 11 / 10)) {
            let mover = Mover::with_shared_links(5_000, 80, false);
            let (is_aborted, log) = mover.run(call, Limits::new().time(limit));
            if begins_by_asking(&log) || !is_aborted {
                break;
            }
            let made = Vec::from_iter(log.iter().map(String::as_str));
            assert!(last_instant.ends_with(&made), "{call:?} made {} requests", log.len());
        }
    }
}

#[cfg(feature = "cancelable")]
#[test]
fn a_cutover_thats_stopped_releases_all_that_its_notice_says() {
    // On the longer paths, the library is still busy with the stage that follows when it's stopped.
    for size in [3, 20_000] {
        for (stop_at, is_last_step_refused) in [(50, false), (100, false), (100, true), (0, true)] {
            let mut mover = Mover::new(0..size, size..2 * size, is_last_step_refused);
            mover.stop_at = Some(stop_at);
            assert!(mover.is_aborted(Limits::new().stop_when(mover.stop.clone())));

            let all = size as usize;
            let notices = mover.inner.take_notices();
            let held = match (stop_at, is_last_step_refused, &notices[..]) {
                (100, false, [Notice::Committed { .. }]) => [0, all],
                (0, _, [Notice::RolledBack { .. }]) => [all, 0],
                (50, _, [Notice::Unfinished(_)]) | (100, true, [Notice::Unfinished(_)]) => [all; 2],
                _ => panic!("at {stop_at}, on {size} hops, it gave the wrong notices"),
            };
            assert_eq!(mover.held(), held, "at {stop_at}, on {size} hops");
        }
    }
}

#[cfg(feature = "cancelable")]
#[test]
fn a_cutover_thats_stopped_between_stages_leaves_its_shared_links_just_enough() {
    for (size, bandwidth) in [(3, 40), (3, 60), (3, 80), (21_000, 40), (21_000, 60), (21_000, 80)] {
        // It's stopped as it starts to shift, to commit, and to roll back.
        for (stop_at, is_last_step_refused) in [(None, false), (Some(100), false), (Some(0), true)] {
            let mut mover = Mover::with_shared_links(size, bandwidth, is_last_step_refused);
            mover.stop_at = stop_at;
            mover.stop_at_hop = stop_at.is_none().then_some(2 * size - 1);
            assert!(mover.is_aborted(Limits::new().stop_when(mover.stop.clone())));

            let case = format!("at {stop_at:?}, on {size} hops, to {bandwidth}");
            let (on_old, on_new) = match (stop_at, &mover.inner.take_notices()[..]) {
                (Some(100), [Notice::Committed { .. }]) => (0, bandwidth),
                (None | Some(0), [Notice::RolledBack { .. }]) => (60, 0),
                (None, [Notice::Unfinished(_)]) => (60, bandwidth),
                _ => panic!("{case}, it gave the wrong notices"),
            };
            assert!(mover.holds_only(on_old, on_new), "{case}");
            assert_eq!(mover.inner.take_log().last().unwrap(), "notice", "{case}");
        }
    }
}

#[cfg(feature = "cancelable")]
#[test]
fn a_cutover_thats_stopped_between_stages_trims_even_if_a_release_fails() {
    let mut mover = Mover::with_shared_links(21_000, 40, false);
    mover.stop_at = Some(100);
    mover.unreachable = Some(0);
    assert!(mover.is_aborted(Limits::new().stop_when(mover.stop.clone())));
    assert!(matches!(mover.inner.take_notices()[..], [Notice::Committed { .. }]));
    assert!(mover.new_path.iter().all(|&link| mover.inner.reserved(link) == 40));
}

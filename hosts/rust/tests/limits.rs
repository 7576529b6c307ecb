//! Cutovers that are aborted by the caller's `Limits`, which can happen between any two requests.

use std::iter::successors;
use std::ops::Range;
use std::sync::atomic::{AtomicBool, Ordering};
use std::sync::Arc;
use std::thread;
use std::time::Duration;

use controller::Controller;
use stet_cutover::stet::{block_on, BoxError, Limits, Micros};
use stet_cutover::{
    Flow, FlowId, LinkId, Notice, Signalling, SignallingReserve, SignallingShift, Split,
};

/// A controller that moves its flow between two paths, in steps of 50 and 100.
struct Mover {
    inner: Controller,
    old_path: Vec<u64>,
    new_path: Vec<u64>,
    is_last_step_refused: bool,
    /// It raises `stop` as it answers the shift that gives the new path this share.
    stop_at: Option<i64>,
    /// It raises `stop` as it confirms this link.
    stop_at_hop: Option<u64>,
    stop: Arc<AtomicBool>,
}

impl Mover {
    fn new(old_path: Range<u64>, new_path: Range<u64>, is_last_step_refused: bool) -> Self {
        Mover {
            inner: Controller::new(100),
            old_path: old_path.collect(),
            new_path: new_path.collect(),
            is_last_step_refused,
            stop_at: None,
            stop_at_hop: None,
            stop: Arc::default(),
        }
    }

    /// Every third link is shared, but neither end is.
    #[cfg(feature = "cancelable")]
    fn with_shared_links(size: u64, is_last_step_refused: bool) -> Self {
        let new_path = (0..size).map(|link| if link % 3 == 1 { link } else { size + link });
        Mover { new_path: new_path.collect(), ..Mover::new(0..size, 0..0, is_last_step_refused) }
    }

    fn raise_stop(&self) {
        self.stop.store(true, Ordering::SeqCst);
        thread::sleep(Duration::from_millis(20));
    }

    fn is_aborted(&self, limits: Limits) -> bool {
        let mut flow: Flow = self.inner.add_flow(7, 60, &self.old_path).unwrap();
        let hops = self.inner.hops(&self.new_path);
        let cutover = flow.cut_over(&hops, &[50, 100], Micros::from_secs(60), self);
        block_on(limits.over(cutover)).is_err()
    }

    /// Returns how many links of the old path are reserved, and how many of the new.
    fn held(&self) -> [usize; 2] {
        [&self.old_path, &self.new_path]
            .map(|path| path.iter().filter(|&&link| self.inner.reserved(link) == 60).count())
    }

    fn last_applied_shift(&self) -> Option<String> {
        self.inner.take_log().into_iter().rfind(|request| request.starts_with("shift"))
    }
}

impl Signalling for Mover {
    async fn reserve(
        &self,
        flow: FlowId,
        link: LinkId,
        bandwidth: u64,
    ) -> Result<SignallingReserve, BoxError> {
        if self.stop_at_hop == Some(link.0) {
            self.raise_stop();
        }
        self.inner.reserve(flow, link, bandwidth).await
    }

    async fn shift(&self, flow: FlowId, split: Split) -> Result<SignallingShift, BoxError> {
        if self.stop_at == Some(split.new_percent) {
            self.raise_stop();
        }
        if self.is_last_step_refused && split.new_percent == 100 {
            return Ok(SignallingShift::Refused("the router is busy".into()));
        }
        self.inner.shift(flow, split).await
    }

    fn release(&self, flow: FlowId, link: LinkId) -> Result<(), BoxError> {
        self.inner.release(flow, link)
    }

    fn trim(&self, flow: FlowId, link: LinkId, bandwidth: u64) -> Result<(), BoxError> {
        self.inner.trim(flow, link, bandwidth)
    }

    fn notify(&self, notice: Notice) -> Result<(), BoxError> {
        self.inner.notify(notice)
    }
}

#[test]
fn a_cutover_that_runs_out_of_memory_keeps_its_traffic_and_gives_no_false_notice() {
    // With the longest old path, some of these limits are reached as the commit begins.
    let mut aborted_commits = 0;
    for (old_size, new_size, is_last_step_refused) in
        [(24_000, 1, false), (1, 6_000, true), (6_000, 6_000, false), (6_000, 6_000, true)]
    {
        // Each limit is higher by half, until it's enough.
        for limit in successors(Some(4 * (old_size + new_size)), |limit| Some(limit * 3 / 2)) {
            let new_path = old_size..old_size + new_size;
            let mover = Mover::new(0..old_size, new_path, is_last_step_refused);
            if !mover.is_aborted(Limits::new().memory(limit)) {
                break;
            }

            let shift = mover.last_applied_shift();
            let is_all_on_old = matches!(shift.as_deref(), None | Some("shift 100/0"));
            let is_all_on_new = shift.as_deref() == Some("shift 0/100");
            let [old_held, new_held] = mover.held();
            let is_old_up = old_held == mover.old_path.len();
            let is_new_up = new_held == mover.new_path.len();
            assert!(is_old_up || is_all_on_new, "within {limit}");
            assert!(is_new_up || is_all_on_old, "within {limit}");

            let is_true = match mover.inner.take_notices()[..] {
                [] => true,
                [Notice::Committed { .. }] => is_all_on_new,
                [Notice::RolledBack { .. }] => is_all_on_old,
                [Notice::Unfinished(_)] => {
                    is_old_up && is_new_up && !is_all_on_old && !is_all_on_new
                }
                _ => false,
            };
            assert!(is_true, "within {limit}");
            aborted_commits += usize::from(is_all_on_new);
        }
    }
    assert!(aborted_commits > 0);
}

#[cfg(feature = "cancelable")]
#[test]
fn a_cutover_thats_stopped_releases_all_that_its_notice_says() {
    // On the longer paths, the library is still busy with the stage that follows when it's stopped.
    for size in [3, 20_000] {
        for (stop_at, is_last_step_refused) in [(50, false), (100, false), (100, true), (0, true)] {
            let mut mover = Mover::new(0..size, size..2 * size, is_last_step_refused);
            mover.stop_at = Some(stop_at);
            assert!(mover.is_aborted(Limits::new().stop_when(mover.stop.clone())));

            let all = size as usize;
            let notices = mover.inner.take_notices();
            let held = match (stop_at, is_last_step_refused, &notices[..]) {
                (100, false, [Notice::Committed { .. }]) => [0, all],
                (0, _, [Notice::RolledBack { .. }]) => [all, 0],
                (50, _, [Notice::Unfinished(_)]) | (100, true, [Notice::Unfinished(_)]) => [all; 2],
                _ => panic!("at {stop_at}, on {size} hops, it gave the wrong notices"),
            };
            assert_eq!(mover.held(), held, "at {stop_at}, on {size} hops");
        }
    }
}

#[cfg(feature = "cancelable")]
#[test]
fn a_cutover_thats_stopped_between_stages_keeps_its_shared_links() {
    for size in [3, 21_000] {
        // It's stopped as it starts to shift, to commit, and to roll back.
        for (stop_at, is_last_step_refused) in [(None, false), (Some(100), false), (Some(0), true)] {
            let mut mover = Mover::with_shared_links(size, is_last_step_refused);
            mover.stop_at = stop_at;
            mover.stop_at_hop = stop_at.is_none().then_some(2 * size - 1);
            assert!(mover.is_aborted(Limits::new().stop_when(mover.stop.clone())));

            let (all, shared) = (size as usize, size as usize / 3);
            let held = match (stop_at, &mover.inner.take_notices()[..]) {
                (Some(100), [Notice::Committed { .. }]) => [shared, all],
                (None | Some(0), [Notice::RolledBack { .. }]) => [all, shared],
                (None, [Notice::Unfinished(_)]) => [all; 2],
                _ => panic!("at {stop_at:?}, on {size} hops, it gave the wrong notices"),
            };
            assert_eq!(mover.held(), held, "at {stop_at:?}, on {size} hops");
        }
    }
}

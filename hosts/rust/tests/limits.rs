//! Cutovers that are aborted by the caller's `Limits`, which can happen between any two requests.

mod common;

use std::iter::successors;
use std::ops::Range;

use common::*;
use stet_cutover::stet::{block_on, Limits, Micros};
use stet_cutover::{Flow, FlowId, Notice, Unfinished};

/// A move of flow 7, which holds 60 on its old path.
struct LimitedMove {
    controller: TestController,
    old_path: Vec<u64>,
    new_path: Vec<u64>,
    /// What the flow is to hold on the new path.
    bandwidth: u64,
}

#[derive(Clone, Copy, Debug, PartialEq)]
enum Call {
    Resize,
    /// Its window closes before its first hop.
    LateResize,
    Finish,
}

impl LimitedMove {
    fn new(old_path: Range<u64>, new_path: Range<u64>) -> Self {
        let (old_path, new_path) = (old_path.collect(), new_path.collect());
        LimitedMove { controller: TestController::new(100), old_path, new_path, bandwidth: 60 }
    }

    /// Every third link is shared, but neither end is.
    fn with_shared_links(size: u64, bandwidth: u64) -> Self {
        let new_path = (0..size).map(|link| if link % 3 == 1 { link } else { size + link });
        LimitedMove { new_path: new_path.collect(), bandwidth, ..LimitedMove::new(0..size, 0..0) }
    }

    fn refusing_last_step(self) -> Self {
        self.controller.always("shift 0/100", Reply::Refuse);
        self
    }

    /// Moves the flow in steps of 50 and 100, and returns whether that was aborted.
    fn is_aborted(&self, limits: Limits) -> bool {
        let controller = &self.controller;
        let mut flow = controller.add_flow(7, 60, &self.old_path);
        let (hops, steps, deadline) = (controller.hops(&self.new_path), &[50, 100], LONG_DEADLINE);
        let result = match self.bandwidth {
            60 => block_on(limits.over(flow.cut_over(&hops, steps, deadline, controller))),
            other => block_on(limits.over(flow.resize(other, &hops, steps, deadline, controller))),
        };
        result.is_err()
    }

    /// Makes a call, and returns whether it was aborted, and its requests.
    fn run(&self, call: Call, limits: Limits) -> (bool, Vec<String>) {
        let (controller, bandwidth, deadline) = (&self.controller, self.bandwidth, LONG_DEADLINE);
        let mut flow = controller.add_flow(7, 60, &self.old_path);
        let hops = controller.hops(&self.new_path);
        let is_aborted = if call == Call::Finish {
            let (old_path, new_path) = (links(&self.old_path), links(&self.new_path));
            let (flow, old_bandwidth, new_bandwidth) = (FlowId(7), 60, bandwidth);
            let cutover = Unfinished { flow, old_bandwidth, old_path, new_bandwidth, new_path };
            block_on(limits.over(Flow::finish(&cutover, deadline, controller))).is_err()
        } else {
            let window = if call == Call::LateResize { Micros(1) } else { deadline };
            let resize = flow.resize_within(bandwidth, &hops, &[100], deadline, window, controller);
            block_on(limits.over(resize)).is_err()
        };
        (is_aborted, controller.requests())
    }

    /// Returns whether each link of the old path has enough for it, and the same of the new.
    fn are_up(&self) -> [bool; 2] {
        [(&self.old_path, 60), (&self.new_path, self.bandwidth)].map(|(path, needed)| {
            path.iter().all(|&link| self.controller.reserved([link]) >= [needed])
        })
    }
}

fn begins_by_asking(log: &[String]) -> bool {
    log.first().is_some_and(|first| first.starts_with("reserve") || first.starts_with("shift"))
}

#[test]
fn a_cutover_that_runs_out_of_memory_keeps_its_traffic_and_gives_no_false_notice() {
    // With the longest old path, some of these limits are reached as the commit begins.
    let mut aborted_commits = 0;
    let moves: [fn() -> LimitedMove; 6] = [
        || LimitedMove::new(0..24_000, 24_000..24_001),
        || LimitedMove::new(0..1, 1..6_001).refusing_last_step(),
        || LimitedMove::new(0..6_000, 6_000..12_000),
        || LimitedMove::new(0..6_000, 6_000..12_000).refusing_last_step(),
        || LimitedMove::with_shared_links(6_000, 40),
        || LimitedMove::with_shared_links(6_000, 80).refusing_last_step(),
    ];
    for new_move in moves {
        // Each limit is higher by half, until it's enough.
        let LimitedMove { old_path, new_path, .. } = new_move();
        let least = 4 * (old_path.len() + new_path.len()) as u64;
        for limit in successors(Some(least), |limit| Some(limit * 3 / 2)) {
            let limited = new_move();
            if !limited.is_aborted(Limits::new().memory(limit)) {
                break;
            }

            let is_all_on_old = limited.controller.new_percent() == 0;
            let is_all_on_new = limited.controller.new_percent() == 100;
            let [is_old_up, is_new_up] = limited.are_up();
            assert!(is_old_up || is_all_on_new, "within {limit}");
            assert!(is_new_up || is_all_on_old, "within {limit}");

            let is_true = match limited.controller.take_notices()[..] {
                [] => true,
                [Notice::Committed { bandwidth, .. }] => {
                    is_all_on_new && bandwidth == limited.bandwidth
                }
                [Notice::RolledBack { bandwidth, .. }] => is_all_on_old && bandwidth == 60,
                [Notice::Unfinished(_)] => {
                    is_old_up && is_new_up && !is_all_on_old && !is_all_on_new
                }
                _ => false,
            };
            assert!(is_true, "within {limit}");
            aborted_commits += usize::from(is_all_on_new);
        }
    }
    assert!(aborted_commits > 0);
}

#[test]
fn a_cutover_that_runs_out_of_memory_only_signals_if_it_has_reserved_something() {
    let logs = [300_000, 400_000, 500_000].map(|limit| {
        let limited = LimitedMove::new(0..10_000, 10_000..20_000);
        assert!(limited.is_aborted(Limits::new().memory(limit)));
        limited.controller.requests()
    });
    for log in &logs {
        assert!(log.is_empty() || log[0] == "reserve 60 on 10000", "made {} requests", log.len());
    }

    // Without this, a library that needed less memory would leave the silent case untested.
    assert!(logs.iter().any(|log| log.is_empty()));
}

#[test]
fn no_limit_on_memory_makes_a_call_signal_before_it_has_asked_for_anything() {
    for size in [3_600, 5_000, 9_000] {
        for call in [Call::Resize, Call::LateResize, Call::Finish] {
            for limit in (1..).map(|step| step * 4 * size) {
                let limited = LimitedMove::with_shared_links(size, 80);
                let (is_aborted, log) = limited.run(call, Limits::new().memory(limit));
                if begins_by_asking(&log) {
                    break;
                }
                assert_eq!(log.len(), 0, "{call:?} of {size} hops, within {limit}");
                if !is_aborted {
                    break;
                }
            }
        }
    }
}

/// `Limits::time` and `stop_when` only work on a crate that's built with `--cancelable`.
#[cfg(feature = "cancelable")]
mod stops {
    use std::time::Duration;

    use super::*;

    /// The replies to one or two requests, of which the last stops the call.
    type Script<'a> = &'a [(&'a str, Reply)];

    const STOP: Reply = Reply::Stop(&Reply::Agree);
    const IN_FIRST_STEP: Script = &[("shift 50/50", STOP)];
    const AT_COMMIT: Script = &[("shift 0/100", STOP)];
    const AT_REFUSAL: Script = &[("shift 0/100", Reply::Stop(&Reply::Refuse))];
    const AT_ROLLBACK: Script = &[("shift 0/100", Reply::Refuse), ("shift 100/0", STOP)];

    impl LimitedMove {
        /// Moves the flow until the script stops it, and returns the notices.
        fn stop(&self, script: Script) -> Vec<Notice> {
            for &(request, reply) in script {
                self.controller.always(request, reply);
            }
            assert!(self.is_aborted(Limits::new().stop_when(self.controller.stop_flag())));
            self.controller.take_notices()
        }

        /// Whether the flow holds just what its paths need, given each one's bandwidth.
        fn holds_only(&self, on_old: u64, on_new: u64) -> bool {
            self.old_path.iter().zip(&self.new_path).all(|(&old, &new)| {
                let needed = if old == new { [on_old.max(on_new); 2] } else { [on_old, on_new] };
                self.controller.reserved([old, new]) == needed
            })
        }
    }

    #[test]
    fn a_limit_on_time_only_makes_a_call_undo_the_request_that_it_was_about_to_make() {
        for (call, last_instant) in [
            (Call::Resize, &["release 5000", "notice"][..]),
            (Call::LateResize, &[]),
            (Call::Finish, &["notice"]),
        ] {
            let least = Duration::from_millis(1);
            for limit in successors(Some(least), |limit| Some(*limit * 11 / 10)) {
                let limited = LimitedMove::with_shared_links(5_000, 80);
                let (is_aborted, log) = limited.run(call, Limits::new().time(limit));
                if begins_by_asking(&log) || !is_aborted {
                    break;
                }
                let made = Vec::from_iter(log.iter().map(String::as_str));
                assert!(last_instant.ends_with(&made), "{call:?} made {} requests", log.len());
            }
        }
    }

    #[test]
    fn a_cutover_thats_stopped_releases_all_that_its_notice_says() {
        // On the longer paths, the library is still busy with the next stage when it's stopped.
        for size in [3, 20_000] {
            for script in [IN_FIRST_STEP, AT_COMMIT, AT_REFUSAL, AT_ROLLBACK] {
                let limited = LimitedMove::new(0..size, size..2 * size);
                let case = format!("with {script:?}, on {size} hops");
                let (on_old, on_new) = match (script, &limited.stop(script)[..]) {
                    (AT_COMMIT, [Notice::Committed { .. }]) => (0, 60),
                    (AT_ROLLBACK, [Notice::RolledBack { .. }]) => (60, 0),
                    (IN_FIRST_STEP | AT_REFUSAL, [Notice::Unfinished(_)]) => (60, 60),
                    _ => panic!("{case}, it gave the wrong notices"),
                };
                assert!(limited.holds_only(on_old, on_new), "{case}");
            }
        }
    }

    #[test]
    fn a_cutover_thats_stopped_between_stages_leaves_its_shared_links_just_enough() {
        for size in [3, 21_000] {
            for bandwidth in [40, 60, 80] {
                let last_hop = format!("reserve {bandwidth} on {}", 2 * size - 1);
                let at_last_hop: Script = &[(&last_hop, STOP)];
                for script in [at_last_hop, AT_COMMIT, AT_ROLLBACK] {
                    let limited = LimitedMove::with_shared_links(size, bandwidth);
                    let case = format!("with {script:?}, on {size} hops, to {bandwidth}");
                    let (on_old, on_new) = match limited.stop(script)[..] {
                        [Notice::Committed { .. }] if script == AT_COMMIT => (0, bandwidth),
                        [Notice::RolledBack { .. }] if script != AT_COMMIT => (60, 0),
                        [Notice::Unfinished(_)] if script == at_last_hop => (60, bandwidth),
                        _ => panic!("{case}, it gave the wrong notices"),
                    };
                    assert!(limited.holds_only(on_old, on_new), "{case}");
                    assert!(limited.controller.take_log().ends_with(", notice"), "{case}");
                }
            }
        }
    }

    #[test]
    fn a_cutover_thats_stopped_between_stages_trims_even_if_a_release_fails() {
        let limited = LimitedMove::with_shared_links(21_000, 40);
        limited.controller.always("release 0", Reply::Error);
        assert!(matches!(limited.stop(AT_COMMIT)[..], [Notice::Committed { .. }]));
        assert!(limited.new_path.iter().all(|&link| limited.controller.reserved([link]) == [40]));
    }
}

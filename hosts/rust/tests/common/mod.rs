//! The controller that every test uses, and the helpers that they share.

// Each test file is a crate of its own, and none of them uses all of this.
#![allow(dead_code)]

pub mod test_controller;

use std::fmt::Debug;
use std::future::Future;
use std::panic::{catch_unwind, AssertUnwindSafe};
use std::pin::Pin;
use std::task::{Context, Poll, Waker};
use std::thread;
use std::time::Instant;

use stet_cutover::stet::{block_on, CallError, ErrorKind, Micros};
use stet_cutover::{Cause, Fault, FlowId, LinkId, Notice, Outcome, Unfinished};

pub use test_controller::{Reply, TestController};

/// The path that flow 7 starts on, where it holds 10, unless a test says otherwise.
pub const OLD_PATH: [u64; 3] = [1, 2, 3];

/// The links that the tests of short paths use.
pub const ALL_LINKS: [u64; 5] = [1, 2, 3, 4, 5];

/// A deadline that no test waits for.
pub const LONG_DEADLINE: Micros = Micros(60_000_000);

pub fn ms(count: u64) -> Micros {
    Micros(1000 * count as i64)
}

pub fn links(path: &[u64]) -> Vec<LinkId> {
    path.iter().copied().map(LinkId).collect()
}

pub fn hop_failed(link: u64, fault: Fault) -> Outcome {
    Outcome::RolledBack(Cause::HopFailed { link: LinkId(link), fault })
}

pub fn step_failed(percent: i64, fault: Fault) -> Outcome {
    Outcome::RolledBack(Cause::StepFailed { percent, fault })
}

/// The fault of a request whose reply was `Refuse`.
pub fn refused() -> Fault {
    Fault::Refused("no".into())
}

pub fn committed(bandwidth: u64, new_path: &[u64]) -> Notice {
    Notice::Committed { flow: FlowId(7), bandwidth, path: links(new_path) }
}

pub fn rolled_back() -> Notice {
    Notice::RolledBack { flow: FlowId(7), bandwidth: 10, path: links(&OLD_PATH) }
}

pub fn unfinished(new_bandwidth: u64, new_path: &[u64]) -> Unfinished {
    let (old_path, new_path) = (links(&OLD_PATH), links(new_path));
    Unfinished { flow: FlowId(7), old_bandwidth: 10, old_path, new_bandwidth, new_path }
}

/// Returns the message of the controller's error that ended a call.
pub fn cause_of<T: Debug>(result: Result<T, CallError>) -> String {
    result.unwrap_err().cause.unwrap().to_string()
}

pub fn assert_rejected<T: Debug>(result: Result<T, CallError>, why: &str) {
    let error = result.unwrap_err();
    assert_eq!(error.kind, ErrorKind::InvalidArgument);
    assert!(error.to_string().contains(why), "{error}");
}

/// Runs a call, and checks that it took this many milliseconds, or on a busy machine a little more.
pub fn taking(least: u64, call: impl Future<Output = Result<Outcome, CallError>>) -> Outcome {
    let start = Instant::now();
    let outcome = block_on(call).unwrap();
    let took = start.elapsed().as_millis() as u64;
    assert!((least..least + 1000).contains(&took), "it took {took} ms");
    outcome
}

/// Runs a call, and returns the panic that comes back from it, if one does.
pub fn block_on_catching<F: Future>(call: F) -> thread::Result<F::Output> {
    catch_unwind(AssertUnwindSafe(|| block_on(call)))
}

pub fn poll_once<F: Future + ?Sized>(call: &mut Pin<Box<F>>) -> Poll<F::Output> {
    call.as_mut().poll(&mut Context::from_waker(Waker::noop()))
}

/// Runs a call up to its first wait, and returns it, for the test to resume or to drop.
pub fn start<F: Future>(call: F) -> Pin<Box<F>> {
    let mut call = Box::pin(call);
    assert!(poll_once(&mut call).is_pending());
    call
}

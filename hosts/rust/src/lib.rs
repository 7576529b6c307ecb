//! A small controller for a network that's kept in memory.
//!
//! A real one would send each request down its session with the router, and await the reply.

use std::collections::BTreeMap;
use std::sync::{Mutex, MutexGuard};

use stet_cutover::stet::{BoxError, CallError};
use stet_cutover::{
    Flow, FlowId, Hop, LinkId, Notice, Signalling, SignallingReserve, SignallingShift, Split,
};

/// Every link has the same capacity.
pub struct Controller {
    capacity: u64,
    state: Mutex<State>,
}

#[derive(Default)]
struct State {
    /// The bandwidth that's reserved, by link and then by flow.
    reservations: BTreeMap<u64, BTreeMap<u64, u64>>,
    silent_links: Vec<u64>,
    log: Vec<String>,
    notices: Vec<Notice>,
}

impl Controller {
    pub fn new(capacity: u64) -> Self {
        Controller { capacity, state: Mutex::default() }
    }

    /// Puts a flow on its first path, which has to have room for it.
    pub fn add_flow(&self, id: u64, bandwidth: u64, path: &[u64]) -> Result<Flow, CallError> {
        let links: Vec<_> = path.iter().map(|&link| LinkId(link)).collect();
        let flow = Flow::new(FlowId(id), bandwidth, &links)?;
        for &link in path {
            assert!(self.book(id, link, bandwidth), "link {link} has no room");
        }
        Ok(flow)
    }

    /// Describes a proposed path, with what each of its links has to spare now.
    pub fn hops(&self, path: &[u64]) -> Vec<Hop> {
        let hop = |&link| Hop { link: LinkId(link), spare: self.capacity - self.reserved(link) };
        path.iter().map(hop).collect()
    }

    /// Returns what all flows together have reserved on a link.
    pub fn reserved(&self, link: u64) -> u64 {
        self.state().reservations.get(&link).map_or(0, |flows| flows.values().sum())
    }

    /// Makes a link take reservations without ever confirming them.
    pub fn silence(&self, link: u64) {
        self.state().silent_links.push(link);
    }

    /// Returns the requests that were made since the last call.
    pub fn take_log(&self) -> Vec<String> {
        std::mem::take(&mut self.state().log)
    }

    /// Returns the notices that were given since the last call.
    pub fn take_notices(&self) -> Vec<Notice> {
        std::mem::take(&mut self.state().notices)
    }

    /// Replaces the flow's reservation on a link, if the other flows leave room for it.
    fn book(&self, flow: u64, link: u64, bandwidth: u64) -> bool {
        let mut state = self.state();
        let flows = state.reservations.entry(link).or_default();
        let others: u64 = flows.iter().filter(|(&id, _)| id != flow).map(|(_, held)| held).sum();
        let fits = bandwidth <= self.capacity - others;
        if fits {
            flows.insert(flow, bandwidth);
        }
        fits
    }

    fn state(&self) -> MutexGuard<'_, State> {
        self.state.lock().expect("no thread panics while it holds the state")
    }
}

impl Signalling for Controller {
    async fn reserve(
        &self,
        flow: FlowId,
        link: LinkId,
        bandwidth: u64,
    ) -> Result<SignallingReserve, BoxError> {
        self.state().log.push(format!("reserve {}", link.0));
        if !self.book(flow.0, link.0, bandwidth) {
            return Ok(SignallingReserve::Refused("the link is full".into()));
        }
        if self.state().silent_links.contains(&link.0) {
            std::future::pending::<()>().await;
        }
        Ok(SignallingReserve::Confirmed(link))
    }

    async fn shift(&self, _flow: FlowId, split: Split) -> Result<SignallingShift, BoxError> {
        self.state().log.push(format!("shift {}/{}", split.old_percent, split.new_percent));
        Ok(SignallingShift::Applied)
    }

    fn release(&self, flow: FlowId, link: LinkId) -> Result<(), BoxError> {
        let mut state = self.state();
        state.log.push(format!("release {}", link.0));
        if let Some(flows) = state.reservations.get_mut(&link.0) {
            flows.remove(&flow.0);
        }
        Ok(())
    }

    fn trim(&self, flow: FlowId, link: LinkId, bandwidth: u64) -> Result<(), BoxError> {
        let mut state = self.state();
        state.log.push(format!("trim {} to {bandwidth}", link.0));
        if let Some(held) = state.reservations.get_mut(&link.0).and_then(|on| on.get_mut(&flow.0)) {
            *held = bandwidth.min(*held);
        }
        Ok(())
    }

    fn notify(&self, notice: Notice) -> Result<(), BoxError> {
        let mut state = self.state();
        state.log.push("notice".into());
        state.notices.push(notice);
        Ok(())
    }
}

/// Makes `cargo test` compile and run the examples in README.md.
#[cfg(doctest)]
#[doc = include_str!("../../../README.md")]
struct ReadmeExamples;

//! The demo's controller, with a log, and with replies that a test can script.
//!
//! The log and the script both write requests as "reserve 10 on 4", "shift 100/0" (the old path's
//! share is first), "release 4", "trim 1 to 10" and "notice".

use std::future::{pending, poll_fn};
use std::sync::atomic::{AtomicBool, AtomicI64, Ordering};
use std::sync::{Arc, Mutex};
use std::task::Poll;
use std::thread;
use std::time::{Duration, Instant};

use controller::Controller;
use stet_cutover::stet::BoxError;
use stet_cutover::{
    Flow, FlowId, Hop, LinkId, Notice, Signalling, SignallingReserve, SignallingShift, Split,
};

use super::{links, ALL_LINKS, OLD_PATH};

/// How the controller takes a request.
///
/// One that goes wrong leaves the library the most to do. So a reservation or a shift is carried
/// out unless it's refused, and a release, a trim or a notice that fails isn't.
#[derive(Clone, Copy, Debug, PartialEq)]
pub enum Reply {
    /// Confirms or applies it at once, as it does any request that isn't in the script.
    Agree,
    /// Refuses it, with the reason "no".
    Refuse,
    /// Answers at once that it has timed out.
    GiveUp,
    /// Confirms this link, whichever one was asked.
    Confirm(u64),
    /// Returns an `Err` such as "release 4 broke".
    Error,
    /// Panics with a message such as "release 4 has a bug".
    Panic,
    /// Never answers.
    Hang,
    /// Agrees after this many milliseconds.
    Lag(u64),
    /// Blocks its thread for this many milliseconds, and then gives the other reply.
    Block(u64, &'static Reply),
    /// Raises `stop_flag`, blocks until the library can see that, and then gives the other reply.
    Stop(&'static Reply),
}

struct Scripted {
    request: String,
    reply: Reply,
    is_repeated: bool,
}

pub struct TestController {
    network: Controller,
    script: Mutex<Vec<Scripted>>,
    log: Mutex<Vec<String>>,
    new_percent: AtomicI64,
    stop_flag: Arc<AtomicBool>,
}

impl TestController {
    /// Every link has this capacity.
    pub fn new(capacity: u64) -> Self {
        let (script, log, new_percent, stop_flag) = Default::default();
        TestController { network: Controller::new(capacity), script, log, new_percent, stop_flag }
    }

    /// Puts flow 7 on `OLD_PATH`, where it holds 10 and has just room to grow to 15.
    pub fn with_flow() -> (Self, Flow) {
        let controller = TestController::new(15);
        let flow = controller.add_flow(7, 10, &OLD_PATH);
        (controller, flow)
    }

    pub fn add_flow(&self, id: u64, bandwidth: u64, path: &[u64]) -> Flow {
        self.network.add_flow(id, bandwidth, path).unwrap()
    }

    pub fn hops(&self, path: &[u64]) -> Vec<Hop> {
        self.network.hops(path)
    }

    /// Returns what's reserved on each of these links.
    pub fn reserved<const N: usize>(&self, links: [u64; N]) -> [u64; N] {
        links.map(|link| self.network.reserved(link))
    }

    /// Returns the new path's share of the traffic, by the last shift that was carried out.
    pub fn new_percent(&self) -> i64 {
        self.new_percent.load(Ordering::SeqCst)
    }

    /// Returns the flag to give to `Limits::stop_when`.
    pub fn stop_flag(&self) -> Arc<AtomicBool> {
        self.stop_flag.clone()
    }

    /// Checks that the library and the network agree that the flow has this, and that it holds
    /// nothing on the rest of links 1 to 5.
    pub fn assert_only_on(&self, flow: &Flow, bandwidth: u64, path: &[u64]) {
        assert_eq!((flow.bandwidth().unwrap(), flow.path().unwrap()), (bandwidth, links(path)));
        let held = ALL_LINKS.map(|link| if path.contains(&link) { bandwidth } else { 0 });
        assert_eq!(self.reserved(ALL_LINKS), held);
    }

    /// Scripts one reply to a request. Those for the same request are given in order.
    pub fn once(&self, request: &str, reply: Reply) {
        let scripted = Scripted { request: request.into(), reply, is_repeated: false };
        self.script.lock().unwrap().push(scripted);
    }

    /// Scripts the reply to a request, however often it's made.
    pub fn always(&self, request: &str, reply: Reply) {
        let scripted = Scripted { request: request.into(), reply, is_repeated: true };
        self.script.lock().unwrap().push(scripted);
    }

    pub fn clear_script(&self) {
        self.script.lock().unwrap().clear();
    }

    /// Whether each reply that was scripted by `once` has been given.
    pub fn is_script_over(&self) -> bool {
        self.script.lock().unwrap().iter().all(|scripted| scripted.is_repeated)
    }

    /// Returns the requests in the log, and leaves them there.
    pub fn requests(&self) -> Vec<String> {
        self.log.lock().unwrap().clone()
    }

    /// Empties the log, and returns its requests with commas between them.
    pub fn take_log(&self) -> String {
        std::mem::take(&mut *self.log.lock().unwrap()).join(", ")
    }

    pub fn take_notices(&self) -> Vec<Notice> {
        self.network.take_notices()
    }

    /// Logs a request, and returns how to reply to it.
    fn receive(&self, request: &str) -> Reply {
        self.log.lock().unwrap().push(request.into());
        match self.next_reply(request) {
            Reply::Block(time, reply) => {
                thread::sleep(Duration::from_millis(time));
                *reply
            }
            Reply::Stop(reply) => {
                self.stop_flag.store(true, Ordering::SeqCst);
                thread::sleep(Duration::from_millis(20));
                *reply
            }
            reply => reply,
        }
    }

    fn next_reply(&self, request: &str) -> Reply {
        let mut script = self.script.lock().unwrap();
        match script.iter().position(|scripted| scripted.request == request) {
            Some(at) if script[at].is_repeated => script[at].reply,
            Some(at) => script.remove(at).reply,
            None => Reply::Agree,
        }
    }

    /// Takes a request that the library doesn't wait for.
    fn accept(&self, request: &str) -> Result<(), BoxError> {
        self.receive(request).fail_if_scripted(request)
    }
}

impl Reply {
    fn fail_if_scripted(self, request: &str) -> Result<(), BoxError> {
        match self {
            Reply::Error => Err(format!("{request} broke").into()),
            Reply::Panic => panic!("{request} has a bug"),
            _ => Ok(()),
        }
    }

    async fn wait_if_scripted(self) {
        match self {
            Reply::Hang => pending().await,
            Reply::Lag(time) => sleep(Duration::from_millis(time)).await,
            _ => {}
        }
    }
}

async fn sleep(time: Duration) {
    let end = Instant::now() + time;
    poll_fn(|context| {
        let Some(left) = end.checked_duration_since(Instant::now()) else { return Poll::Ready(()) };
        let waker = context.waker().clone();
        thread::spawn(move || {
            thread::sleep(left);
            waker.wake();
        });
        Poll::Pending
    })
    .await
}

impl Signalling for TestController {
    async fn reserve(
        &self,
        flow: FlowId,
        link: LinkId,
        bandwidth: u64,
    ) -> Result<SignallingReserve, BoxError> {
        let request = format!("reserve {bandwidth} on {}", link.0);
        let reply = self.receive(&request);
        if reply == Reply::Refuse {
            return Ok(SignallingReserve::Refused("no".into()));
        }
        let answer = self.network.reserve(flow, link, bandwidth).await;
        reply.fail_if_scripted(&request)?;
        reply.wait_if_scripted().await;
        match reply {
            Reply::GiveUp => Ok(SignallingReserve::TimedOut),
            Reply::Confirm(named) => Ok(SignallingReserve::Confirmed(LinkId(named))),
            _ => answer,
        }
    }

    async fn shift(&self, flow: FlowId, split: Split) -> Result<SignallingShift, BoxError> {
        let request = format!("shift {}/{}", split.old_percent, split.new_percent);
        let reply = self.receive(&request);
        if reply == Reply::Refuse {
            return Ok(SignallingShift::Refused("no".into()));
        }
        self.new_percent.store(split.new_percent, Ordering::SeqCst);
        let answer = self.network.shift(flow, split).await;
        reply.fail_if_scripted(&request)?;
        reply.wait_if_scripted().await;
        match reply {
            Reply::GiveUp => Ok(SignallingShift::TimedOut),
            _ => answer,
        }
    }

    fn release(&self, flow: FlowId, link: LinkId) -> Result<(), BoxError> {
        self.accept(&format!("release {}", link.0))?;
        self.network.release(flow, link)
    }

    fn trim(&self, flow: FlowId, link: LinkId, bandwidth: u64) -> Result<(), BoxError> {
        self.accept(&format!("trim {} to {bandwidth}", link.0))?;
        self.network.trim(flow, link, bandwidth)
    }

    fn notify(&self, notice: Notice) -> Result<(), BoxError> {
        self.accept("notice")?;
        self.network.notify(notice)
    }
}

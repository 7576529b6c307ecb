//! The exact requests and notices of cutovers to a new bandwidth.
//!
//! Flow 7 holds 10 on links 1, 2 and 3, and is moved to links 1, 4 and 3 in steps of 50 and 100.

use std::future::{pending, Future};
use std::sync::Mutex;
use std::task::{Context, Waker};

use controller::Controller;
use stet_cutover::stet::{block_on, BoxError, CallError, ErrorKind, Micros};
use stet_cutover::{
    Cause, Fault, Flow, FlowId, Hop, LinkId, Notice, Outcome, Signalling, SignallingReserve,
    SignallingShift, Split, Unfinished,
};

#[derive(Clone, Copy)]
enum Reply {
    Error,
    Hang,
    Refuse,
}

/// A controller that carries out each request, unless it has another reply for it.
struct Resizer {
    inner: Controller,
    deadline: Micros,
    replies: Vec<(&'static str, Reply)>,
    log: Mutex<Vec<String>>,
}

const GROWING: &str = "reserve 15 on 1, reserve 15 on 4, reserve 15 on 3, shift 50/50, shift 0/100";
const SHRINKING: &str =
    "reserve 10 on 1, reserve 4 on 4, reserve 10 on 3, shift 50/50, shift 0/100";

fn links(path: [u64; 3]) -> Vec<LinkId> {
    path.map(LinkId).into()
}

fn hops(path: [u64; 3], spare: [u64; 3]) -> [Hop; 3] {
    [0, 1, 2].map(|at| Hop { link: LinkId(path[at]), spare: spare[at] })
}

fn drop_at_first_wait(call: impl Future) {
    assert!(Box::pin(call).as_mut().poll(&mut Context::from_waker(Waker::noop())).is_pending());
}

impl Resizer {
    fn new(replies: &[(&'static str, Reply)]) -> (Self, Flow) {
        let inner = Controller::new(u64::MAX);
        let flow = inner.add_flow(7, 10, &[1, 2, 3]).unwrap();
        let deadline = Micros::from_secs(60);
        (Resizer { inner, deadline, replies: replies.into(), log: Mutex::default() }, flow)
    }

    async fn resize(&self, flow: &mut Flow, bandwidth: u64) -> Result<Outcome, CallError> {
        flow.resize(bandwidth, &self.inner.hops(&[1, 4, 3]), &[50, 100], self.deadline, self).await
    }

    fn resize_along(&self, flow: &mut Flow, bandwidth: u64, hops: [Hop; 3]) -> Outcome {
        block_on(flow.resize(bandwidth, &hops, &[50, 100], self.deadline, self)).unwrap()
    }

    /// Logs a request, and fails it or returns its reply if it has one.
    fn receive(&self, request: String) -> Result<Option<Reply>, BoxError> {
        let reply = self.replies.iter().find(|(to, _)| *to == request).map(|(_, reply)| *reply);
        self.log.lock().unwrap().push(request.clone());
        match reply {
            Some(Reply::Error) => Err(format!("{request} broke").into()),
            other => Ok(other),
        }
    }

    fn take_log(&self) -> String {
        std::mem::take(&mut *self.log.lock().unwrap()).join(", ")
    }

    fn reserved(&self) -> [u64; 4] {
        [1, 2, 3, 4].map(|link| self.inner.reserved(link))
    }

    /// Checks that the library and the network agree that the flow has this, and nothing else.
    fn assert_has(&self, flow: &Flow, bandwidth: u64, path: [u64; 3]) {
        assert_eq!((flow.bandwidth().unwrap(), flow.path().unwrap()), (bandwidth, links(path)));
        let held = [1, 2, 3, 4].map(|link| if path.contains(&link) { bandwidth } else { 0 });
        assert_eq!(self.reserved(), held);
    }
}

impl Signalling for Resizer {
    async fn reserve(
        &self,
        flow: FlowId,
        link: LinkId,
        bandwidth: u64,
    ) -> Result<SignallingReserve, BoxError> {
        let reply = self.receive(format!("reserve {bandwidth} on {}", link.0))?;
        if let Some(Reply::Refuse) = reply {
            return Ok(SignallingReserve::Refused("no".into()));
        }
        let answer = self.inner.reserve(flow, link, bandwidth).await;
        match reply {
            Some(Reply::Hang) => pending().await,
            _ => answer,
        }
    }

    async fn shift(&self, _flow: FlowId, split: Split) -> Result<SignallingShift, BoxError> {
        let reply = self.receive(format!("shift {}/{}", split.old_percent, split.new_percent))?;
        match reply {
            Some(Reply::Hang) => pending().await,
            Some(Reply::Refuse) => Ok(SignallingShift::Refused("no".into())),
            _ => Ok(SignallingShift::Applied),
        }
    }

    fn release(&self, flow: FlowId, link: LinkId) -> Result<(), BoxError> {
        self.receive(format!("release {}", link.0))?;
        self.inner.release(flow, link)
    }

    fn trim(&self, flow: FlowId, link: LinkId, bandwidth: u64) -> Result<(), BoxError> {
        self.receive(format!("trim {} to {bandwidth}", link.0))?;
        self.inner.trim(flow, link, bandwidth)
    }

    fn notify(&self, notice: Notice) -> Result<(), BoxError> {
        self.receive("notice".into())?;
        self.inner.notify(notice)
    }
}

#[test]
fn a_flow_grows_and_its_next_cutover_starts_from_that() {
    let (controller, mut flow) = Resizer::new(&[]);
    let outcome = controller.resize_along(&mut flow, 15, hops([1, 4, 3], [5, 15, 5]));
    assert_eq!(outcome, Outcome::Committed);
    assert_eq!(controller.take_log(), format!("{GROWING}, release 2"));
    controller.assert_has(&flow, 15, [1, 4, 3]);

    let back = hops([1, 2, 3], [0, 15, 0]);
    block_on(flow.cut_over(&back, &[50, 100], controller.deadline, &controller)).unwrap();
    assert_eq!(
        controller.take_log(),
        "reserve 15 on 1, reserve 15 on 2, reserve 15 on 3, shift 50/50, shift 0/100, release 4"
    );
    controller.assert_has(&flow, 15, [1, 2, 3]);
}

#[test]
fn a_shared_link_is_full_if_it_has_no_room_for_the_increase() {
    let (controller, mut flow) = Resizer::new(&[]);
    let outcome = controller.resize_along(&mut flow, 15, hops([1, 4, 3], [5, 15, 4]));
    assert_eq!(outcome, Outcome::RolledBack(Cause::NoRoom { link: LinkId(3), spare: 4 }));
    assert_eq!(controller.take_log(), "");
    controller.assert_has(&flow, 10, [1, 2, 3]);

    let outcome = controller.resize_along(&mut flow, u64::MAX, hops([1, 4, 3], [u64::MAX; 3]));
    assert_eq!(outcome, Outcome::Committed);
    controller.assert_has(&flow, u64::MAX, [1, 4, 3]);
}

#[test]
fn a_flow_shrinks_by_trimming_its_shared_links_last() {
    let (controller, mut flow) = Resizer::new(&[]);
    let outcome = controller.resize_along(&mut flow, 4, hops([1, 4, 3], [0, 4, 0]));
    assert_eq!(outcome, Outcome::Committed);
    assert_eq!(controller.take_log(), format!("{SHRINKING}, release 2, trim 1 to 4, trim 3 to 4"));
    controller.assert_has(&flow, 4, [1, 4, 3]);
}

#[test]
fn a_rollback_from_a_smaller_bandwidth_trims_nothing() {
    let (controller, mut flow) = Resizer::new(&[("shift 0/100", Reply::Refuse)]);
    let outcome = controller.resize_along(&mut flow, 4, hops([1, 4, 3], [0, 4, 0]));
    let cause = Cause::StepFailed { percent: 100, fault: Fault::Refused("no".into()) };
    assert_eq!(outcome, Outcome::RolledBack(cause));
    assert_eq!(controller.take_log(), format!("{SHRINKING}, shift 100/0, release 4"));
    controller.assert_has(&flow, 10, [1, 2, 3]);
}

#[test]
fn a_rollback_doesnt_trim_a_shared_link_that_it_never_asked() {
    let (controller, mut flow) = Resizer::new(&[("reserve 15 on 4", Reply::Refuse)]);
    let cause = Cause::HopFailed { link: LinkId(4), fault: Fault::Refused("no".into()) };
    assert_eq!(block_on(controller.resize(&mut flow, 15)).unwrap(), Outcome::RolledBack(cause));
    assert_eq!(controller.take_log(), "reserve 15 on 1, reserve 15 on 4, release 4, trim 1 to 10");
    controller.assert_has(&flow, 10, [1, 2, 3]);
}

#[test]
fn a_rollback_trims_the_shared_link_that_timed_out() {
    let (mut controller, mut flow) = Resizer::new(&[("reserve 15 on 3", Reply::Hang)]);
    controller.deadline = Micros::from_millis(200);
    let cause = Cause::HopFailed { link: LinkId(3), fault: Fault::TimedOut };
    assert_eq!(block_on(controller.resize(&mut flow, 15)).unwrap(), Outcome::RolledBack(cause));
    assert_eq!(
        controller.take_log(),
        "reserve 15 on 1, reserve 15 on 4, reserve 15 on 3, release 4, trim 1 to 10, trim 3 to 10"
    );
    controller.assert_has(&flow, 10, [1, 2, 3]);
}

#[test]
fn an_unfinished_resize_trims_nothing_until_its_finished() {
    let (mut controller, mut flow) =
        Resizer::new(&[("shift 0/100", Reply::Hang), ("shift 100/0", Reply::Error)]);
    let cutover = Unfinished {
        flow: FlowId(7),
        old_bandwidth: 10,
        old_path: links([1, 2, 3]),
        new_bandwidth: 15,
        new_path: links([1, 4, 3]),
    };
    drop_at_first_wait(controller.resize(&mut flow, 15));
    assert_eq!(controller.take_log(), format!("{GROWING}, notice"));
    assert_eq!(controller.inner.take_notices(), [Notice::Unfinished(cutover.clone())]);
    assert_eq!(flow.bandwidth().unwrap_err().kind, ErrorKind::HandleClosed);

    block_on(Flow::finish(&cutover, controller.deadline, &controller)).unwrap_err();
    assert_eq!(controller.take_log(), "shift 100/0, notice");
    assert_eq!(controller.inner.take_notices(), [Notice::Unfinished(cutover.clone())]);
    assert_eq!(controller.reserved(), [15, 10, 15, 15]);

    controller.replies.clear();
    let flow = block_on(Flow::finish(&cutover, controller.deadline, &controller)).unwrap();
    assert_eq!(controller.take_log(), "shift 100/0, release 4, trim 1 to 10, trim 3 to 10");
    controller.assert_has(&flow, 10, [1, 2, 3]);
}

#[test]
fn a_trim_or_a_release_that_fails_doesnt_stop_the_others() {
    for (failing, reserved) in [("trim 1 to 4", [10, 0, 4, 4]), ("release 2", [4, 10, 4, 4])] {
        let (controller, mut flow) = Resizer::new(&[(failing, Reply::Error)]);
        let error = block_on(controller.resize(&mut flow, 4)).unwrap_err();
        assert_eq!(error.cause.unwrap().to_string(), format!("{failing} broke"));
        assert_eq!(controller.reserved(), reserved);
        assert!(controller.take_log().ends_with(", notice"));
        let notice = Notice::Committed { flow: FlowId(7), bandwidth: 4, path: links([1, 4, 3]) };
        assert_eq!(controller.inner.take_notices(), [notice]);
    }
}

#[test]
fn a_trim_that_fails_while_rolling_back_doesnt_stop_the_others() {
    for reply in [Reply::Refuse, Reply::Error, Reply::Hang] {
        let (controller, mut flow) =
            Resizer::new(&[("reserve 15 on 3", reply), ("trim 1 to 10", Reply::Error)]);
        match reply {
            Reply::Hang => drop_at_first_wait(controller.resize(&mut flow, 15)),
            _ => assert!(block_on(controller.resize(&mut flow, 15)).is_err()),
        }
        assert_eq!(controller.reserved(), [15, 10, 10, 0]);
        assert!(controller.take_log().ends_with(", notice"));
        let notice = Notice::RolledBack { flow: FlowId(7), bandwidth: 10, path: links([1, 2, 3]) };
        assert_eq!(controller.inner.take_notices(), [notice]);
    }
}

#[test]
fn a_drop_in_a_reservation_trims_before_its_notice() {
    let (mut controller, mut flow) = Resizer::new(&[("reserve 15 on 4", Reply::Hang)]);
    drop_at_first_wait(controller.resize(&mut flow, 15));
    assert_eq!(
        controller.take_log(),
        "reserve 15 on 1, reserve 15 on 4, release 4, trim 1 to 10, notice"
    );
    let notice = Notice::RolledBack { flow: FlowId(7), bandwidth: 10, path: links([1, 2, 3]) };
    assert_eq!(controller.inner.take_notices(), [notice]);
    controller.assert_has(&flow, 10, [1, 2, 3]);

    controller.replies.clear();
    assert_eq!(block_on(controller.resize(&mut flow, 15)).unwrap(), Outcome::Committed);
    controller.assert_has(&flow, 15, [1, 4, 3]);
}

#[test]
fn an_error_in_the_first_request_keeps_the_flow() {
    let (controller, mut flow) = Resizer::new(&[("reserve 15 on 1", Reply::Error)]);
    block_on(controller.resize(&mut flow, 15)).unwrap_err();
    controller.assert_has(&flow, 10, [1, 2, 3]);
}

#[test]
fn a_flow_shrinks_to_nothing_where_it_is() {
    let (controller, mut flow) = Resizer::new(&[]);
    assert_eq!(controller.resize_along(&mut flow, 0, hops([1, 2, 3], [0; 3])), Outcome::Committed);
    assert_eq!(
        controller.take_log(),
        "reserve 10 on 1, reserve 10 on 2, reserve 10 on 3, shift 50/50, shift 0/100, \
         trim 1 to 0, trim 2 to 0, trim 3 to 0"
    );
    controller.assert_has(&flow, 0, [1, 2, 3]);
}

#[test]
fn a_resize_rejects_what_a_cutover_does() {
    let (controller, mut flow) = Resizer::new(&[]);
    for (path, last_step, deadline, why) in [
        (&[][..], 100, 1, "no hops"),
        (&[1, 4, 1], 100, 1, "repeats a link"),
        (&[1], 50, 1, "last step"),
        (&[1], 100, 0, "must be positive"),
    ] {
        let hops = controller.inner.hops(path);
        let result = block_on(flow.resize(15, &hops, &[last_step], Micros(deadline), &controller));
        let error = result.unwrap_err();
        assert_eq!(error.kind, ErrorKind::InvalidArgument);
        assert!(error.to_string().contains(why), "{error}");
    }
    assert_eq!(controller.take_log(), "");
}

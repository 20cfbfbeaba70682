// Times each connection. A phone has two minutes to begin its answer to a SEND, or to ask for the
// next piece, and its timer is paused while it waits for the server.
//
// The timers aren't in the store, because a change to that can itself have a long wait.
import uuid { Uuid }

const time_allowed = 2m

// This much of any other request counts, or a phone could keep its share by chatting without a
// break.
const counted_per_request = 1s

pub shared port Patience = Timers { renew, pause, resume, forget, sessions_in_time }
default Patience = Timers {}

// The time from `paused_from` on doesn't count.
data Timer { until: MonotonicTime, paused_from: MonotonicTime? }

fn Timer.left(self, now: MonotonicTime) -> Duration { @until - min(now, @paused_from else now) }

pub type Timers { by_session: Map<Uuid, Timer> = Map() }

// Gives the session all of its time again, starting from the next `resume`.
fn Timers.renew(edit self, session: Uuid, now: MonotonicTime) {
  @by_session[session] = Timer { until: now + time_allowed, paused_from: now }
}

// The server has read a request.
fn Timers.pause(edit self, session: Uuid, now: MonotonicTime) {
  edit timer = @by_session.get(session) else return
  timer.paused_from = now + counted_per_request
}

// The reply is ready.
fn Timers.resume(edit self, session: Uuid, now: MonotonicTime) {
  edit timer = @by_session.get(session) else return
  timer = Timer { until: now + timer.left(now), paused_from: none }
}

fn Timers.forget(edit self, session: Uuid) { @by_session.swap_remove(session) }

fn Timers.sessions_in_time(self, now: MonotonicTime) -> Set<Uuid> {
  Set.of(@by_session.filter((_, timer) => timer.left(now) > 0s).keys())
}

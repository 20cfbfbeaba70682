// Handles one connection. A request that changes anything gets its reply only once that's on disk.
import error
import net
import tasks
import server/config
import server/listener
import ./aims
import ./attempts { Attempt }
import ./deliveries
import ./faults { Faults }
import ./inquiries
import ./phones
import ./pieces
import ./plan
import ./presence { Caller }
import ./protocol
import ./records
import ./rejection { Rejection }
import ./saving { Saving }
import ./sessions { identify, Session }
import ./state { database, State }
import ./storage
import ./turns { Turn }

const max_line_size = 256 << 10
const max_wait_for_work = 30s
const office = "office"  // The one caller who may read the receipts and set the aim.

pub const options: listener.Options = listener.Options {
  // A piece that's cut off still costs its owner, so allow for a poor signal.
  request_read_timeout: 10m,
  shutdown_timeout: 4s,
  files_per_connection: 0,
  memory_per_connection: 1 << 20,
}

pub fn handle_connection(edit connection: listener.Connection, tokens: config.Tokens) {
  converse(edit connection, tokens) catch e {
    match e {
      listener.EndReason(reason) => fail reason
      Rejection(reason) => connection.send("ERR {reason.name}\n")
      error.Error(failure) => {
        Log.line("the store failed: {failure}")
        connection.send("ERR down\n")
      }
    }
  }
}

fn converse(edit connection: listener.Connection, tokens: config.Tokens) {
  // A connection only changes the allowance and the holdings of the phone that signed in on it.
  claim before phones.spare(_, phone, _) { identify returned phone }
  claim before phones.have(_, phone, _) { identify returned phone }
  claim before phones.lack(_, phone, _) { identify returned phone }
  claim before attempts.begin(_, phone) { identify returned phone }
  claim before attempts.cancel(_, payer) {
    any identify(_, _) returned name { name == payer.name }
  }

  claim before attempts.finish(_, sender, _, _) {
    any identify(_, _) returned name { name == sender.name }
  }

  // Only the office is given a record, or sets the aim.
  claim before records.assemble(_, _) { identify returned office }
  claim before aims.set(_, _, _) { identify returned office }

  var session = sessions.sign_in(identify(edit connection, tokens))
  connection.send("OK {session.caller.name} {database.state().piece_size}\n")
  loop {
    // A shutdown hangs up on an idle connection at once, but waits a little for any other.
    if session.attempt is none { connection.mark_idle() }
    line = connection.read_line(max_line_size)
    if line.is_empty() { continue }

    request = protocol.parse(line)
    session.pause_timer()
    reply = respond(edit session, edit connection, request) catch Rejection(reason) {
      if reason.ends_connection(is_piece_owed: session.attempt is not none) { fail reason }
      :text("ERR {reason.name}")
    }

    send_reply(session, edit connection, reply)
    if request is :bye { return }
  }
}

// The reply to one request, without the newline that ends it.
type Reply =
  | text(Text)
  // It may be megabytes long and shared by many callers, so it isn't copied.
  | report(Frozen<Text>)
  | record(List<u8>)

fn respond(
  edit session: Session,
  edit connection: listener.Connection,
  request: protocol.Request,
) -> Reply {
  match request {
    :record(name, size, digests) => {
      record = storage.change(state => records.describe(edit state, name, size, digests))
      :text("OK {pieces.range_text(record.first_piece, record.last_piece())}")
    }
    :have(held) => {
      session.change_if_latest(state => phones.have(edit state, session.caller.name, held))
      :text("OK")
    }
    :lack(lost) => :text(deliveries.lack(edit session, lost))
    :spare(limit) => {
      remaining =
        session.change_if_latest(state => phones.spare(edit state, session.caller.name, limit))
      :text("OK {remaining}")
    }
    :next => :text(ask(edit session, edit connection))
    :piece => :text(deliveries.receive(edit session, edit connection))
    :status => :report(inquiries.answer(:status))
    :missing(from) => :report(inquiries.answer(:missing(from)))
    :outlook(after) => :report(inquiries.answer(:outlook(after)))
    :list(after) => {
      lines = storage.read(state => records.list(state, after, protocol.max_listing_lines))
      :text(protocol.listing(lines))
    }
    :get(name) => {
      if session.caller.name != office { fail Rejection.denied }
      :record(storage.read(state => records.assemble(state, name)))
    }
    :aim => :text("OK {storage.read(aims.text)}")
    :set_aim(aim, names) => {
      if session.caller.name != office { fail Rejection.denied }
      session.change_if_latest(state => aims.set(edit state, aim, names))
      :text("OK")
    }
    :bye => :text("OK")
  }
}

// The time that a caller takes to read a reply is its own, except while it fetches a record.
fn send_reply(session: Session, edit connection: listener.Connection, reply: Reply) {
  match reply {
    :text(text) => {
      session.resume_timer()
      connection.send("{text}\n")
    }
    :report(text) => {
      session.resume_timer()
      for chunk in text.value.bytes.chunks(32 << 10) { connection.send(chunk) }
      connection.send("\n")
    }
    :record(contents) => {
      connection.send("OK {contents.size}\n")
      connection.send(contents)
      session.resume_timer()
      connection.send("\n")
    }
  }

  connection.flush()  // Or it would be held back for as long as the next request takes.
}

fn ask(edit session: Session, edit connection: listener.Connection) -> Text {
  // Nobody is charged for a piece that the server isn't staying to receive.
  claim before attempts.begin(_, _) { listener.is_draining returned false }
  claim before attempts.begin(_, phone) { phone == old session.caller.name }

  // Nor is anyone asked for one, however long their charge had to wait its turn.
  claim if old session.attempt is none and session.attempt is not none {
    after Session.change_if_latest(_, _) returned _ { listener.is_draining returned false }
  }

  if session.attempt is not none { fail Rejection.owed }
  session.renew_timer()
  if database.state().is_complete() { return "DONE" }
  var plans_seen = plan.effort(database.state()).plans_made
  loop {
    if listener.is_draining() { return "AGAIN" }
    if Saving.is_stalled(Clock.monotonic()) { fail Rejection.down }
    match take_turn(session, plans_seen) {
      :again(plans_made) => plans_seen = plans_made
      :rest(plan_time) => {
        rest_end = Faults.join_rest(Clock.monotonic(), plan_time)
        wait_until(edit connection, rest_end, State.is_complete)
        Faults.note_rested(session.caller.name)
      }
      :served(attempt) => {
        session.attempt = attempt
        break
      }
    }
  }

  if session.attempt is some(Attempt { id, piece }) {
    Faults.note_asked(session.caller.name)
    return "SEND {id} {piece.record} {piece.offset} {piece.size}"
  }

  // Holding the reply back saves an idle phone from spending its data on asking. Even if work turns
  // up, it has to ask again, so one that has vanished meanwhile isn't charged.
  deadline = Clock.monotonic() + max_wait_for_work
  wait_until(edit connection, deadline, state => has_news(state, session.caller.name))
  "AGAIN"
}

fn take_turn(session: Session, plans_seen: Int) -> Turn {
  // A charge is only given back here if it was just made, and its SEND is never sent.
  claim before attempts.cancel(_, payer) {
    payer.name == session.caller.name
      and listener.is_draining returned true
      and Session.change_if_latest<Turn> returned :served(some(_))
  }

  claim if succeeds and saving.keep_trying called { result is :served(none) }

  must_rest = Faults.must_rest(session.caller.name)
  turn = session.change_if_latest(
    state => turns.serve(edit state, session.caller.name, plans_seen, must_rest)
  )
  if turn is :served(some(_)) and listener.is_draining() {
    // The shutdown began while the change was waiting or running, and a change can't look for one.
    saving.keep_trying(() => storage.change(state => attempts.cancel(edit state, session.caller)))
    return :served(none)
  }

  turn
}

// Also returns at the deadline, or in a shutdown.
fn wait_until(
  edit connection: listener.Connection,
  deadline: MonotonicTime,
  is_over: pure fn(State) -> Bool,
) {
  while not is_over(database.state()) {
    left = deadline - Clock.monotonic()
    if listener.is_draining() or left <= 0s { return }
    news = database.watch(state => is_over(state))
    if connection.wait_for(news.key, min(left, 1s), () => news.is_due()) is :peer_closed {
      fail listener.EndReason.closed
    }
  }
}

fn has_news(state: State, phone: Str) -> Bool { state.is_complete() or plan.has_work(state, phone) }

pub fn send_goodbye(socket: net.Conn, reason: listener.EndReason) {
  match reason {
    :full => _ = Net.write(socket, "ERR busy\n")
    :too_long => _ = Net.write(socket, "ERR bad\n")
    :draining | :idle | :stopped(_) | :closed | :aborted => {}
  }
}

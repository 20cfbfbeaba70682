// Handles one connection. A request that changes anything gets its reply only once that's on disk.
import bitset { BitSet }
import error
import net
import tasks
import uuid
import server/auth_throttle
import server/config
import server/listener
import server/rules
import server/store
import ./aims
import ./attempts { Attempt }
import ./faults { Faults }
import ./inquiries
import ./patience { Patience }
import ./phones
import ./pieces
import ./plan
import ./presence { Caller }
import ./protocol
import ./records
import ./rejection { Rejection }
import ./saving { Saving }
import ./state { database, State }
import ./turns { Turn }

const max_hello_size = 1 << 10
const max_line_size = 256 << 10
const max_wait_for_work = 30s
const office = "office"  // The one caller who may read the receipts and set the aim.

pub const options: listener.Options = listener.Options {
  // A piece that's cut off still costs its owner, so allow for a poor signal.
  request_read_timeout: 10m,
  shutdown_timeout: 4s,
  files_per_connection: 0,
  memory_per_connection: 1 << 20,
}

// `attempt` is the piece that this connection has been asked for, and hasn't sent yet.
unique type Session { caller: Caller, attempt: Attempt? = none } cleanup sign_out(caller)

fn sign_out(caller: Caller) {
  Patience.forget(caller.session)

  // If this fails, the sweep withdraws the phone, since it has no timer.
  change(state => presence.sign_out(edit state, caller)) catch e {
    Log.line("can't sign {caller.name} out: {e}")
  }
}

pub fn handle_connection(edit connection: listener.Connection, tokens: config.Tokens) {
  converse(edit connection, tokens) catch e {
    match e {
      listener.EndReason(reason) => fail reason
      Rejection(reason) => connection.send("ERR {reason.name}\n")
      error.Error(failure) => {
        Log.line("the store failed: {failure}")
        connection.send("ERR down\n")
      }
    }
  }
}

// Returns the caller's name.
fn identify(edit connection: listener.Connection, tokens: config.Tokens) -> Text {
  claim if succeeds {
    any auth_throttle.verify_token_text(_, _, _) returned verdict {
      verdict is :valid(name) and name == result
    }
  }

  connection.mark_idle()
  line = connection.read_line(max_hello_size)
  token = protocol.parse_hello(line) else fail Rejection.token
  match auth_throttle.verify_token_text(connection.socket, token, tokens) {
    :valid(name) => name
    :invalid => fail Rejection.token
    :try_later => fail Rejection.busy
  }
}

fn converse(edit connection: listener.Connection, tokens: config.Tokens) {
  // A connection only changes the allowance and the holdings of the phone that signed in on it.
  claim before phones.spare(_, phone, _) { identify returned phone }
  claim before phones.have(_, phone, _) { identify returned phone }
  claim before phones.lack(_, phone, _) { identify returned phone }
  claim before attempts.begin(_, phone) { identify returned phone }
  claim before attempts.cancel(_, payer) {
    any identify(_, _) returned name { name == payer.name }
  }

  claim before attempts.finish(_, sender, _, _) {
    any identify(_, _) returned name { name == sender.name }
  }

  // Only the office is given a record, or sets the aim.
  claim before records.assemble(_, _) { identify returned office }
  claim before aims.set(_, _, _) { identify returned office }

  caller = Caller { name: identify(edit connection, tokens), session: uuid.v4(Random.bytes(16)) }
  var session = Session { caller }
  change(state => presence.sign_in(edit state, caller))
  connection.send("OK {caller.name} {database.state().piece_size}\n")
  loop {
    // A shutdown hangs up on an idle connection at once, but waits a little for any other.
    if session.attempt is none { connection.mark_idle() }
    line = connection.read_line(max_line_size)
    if line.is_empty() { continue }

    request = protocol.parse(line)
    Patience.pause(caller.session, Clock.monotonic())
    reply = session.respond(edit connection, request) catch Rejection(reason) {
      if reason.ends_connection(is_piece_owed: session.attempt is not none) { fail reason }
      :text("ERR {reason.name}")
    }

    session.send(edit connection, reply)
    if request is :bye { return }
  }
}

// The reply to one request, without the newline that ends it.
type Reply =
  | text(Text)
  // It may be megabytes long and shared by many callers, so it isn't copied.
  | report(Frozen<Text>)
  | record(List<u8>)

fn Session.respond(
  edit self,
  edit connection: listener.Connection,
  request: protocol.Request,
) -> Reply {
  match request {
    :record(name, size, digests) => {
      record = change(state => records.describe(edit state, name, size, digests))
      :text("OK {pieces.range_text(record.first_piece, record.last_piece())}")
    }
    :have(held) => {
      @change_if_latest(state => phones.have(edit state, @caller.name, held))
      :text("OK")
    }
    :lack(lost) => :text(@lack(lost))
    :spare(limit) => {
      remaining = @change_if_latest(state => phones.spare(edit state, @caller.name, limit))
      :text("OK {remaining}")
    }
    :next => :text(@ask(edit connection))
    :piece => :text(@receive(edit connection))
    :status => :report(inquiries.answer(:status))
    :missing(from) => :report(inquiries.answer(:missing(from)))
    :outlook(after) => :report(inquiries.answer(:outlook(after)))
    :list(after) => {
      lines = read(state => records.list(state, after, protocol.max_listing_lines))
      :text(protocol.listing(lines))
    }
    :get(name) => {
      if @caller.name != office { fail Rejection.denied }
      :record(read(state => records.assemble(state, name)))
    }
    :aim => :text("OK {read(aims.text)}")
    :set_aim(aim, names) => {
      if @caller.name != office { fail Rejection.denied }
      @change_if_latest(state => aims.set(edit state, aim, names))
      :text("OK")
    }
    :bye => :text("OK")
  }
}

// The time that a caller takes to read a reply is its own, except while it fetches a record.
fn Session.send(self, edit connection: listener.Connection, reply: Reply) {
  match reply {
    :text(text) => {
      @resume_timer()
      connection.send("{text}\n")
    }
    :report(text) => {
      @resume_timer()
      for chunk in text.value.bytes.chunks(32 << 10) { connection.send(chunk) }
      connection.send("\n")
    }
    :record(contents) => {
      connection.send("OK {contents.size}\n")
      connection.send(contents)
      @resume_timer()
      connection.send("\n")
    }
  }

  connection.flush()  // Or it would be held back for as long as the next request takes.
}

fn Session.lack(edit self, lost: BitSet) -> Text {
  // A charge is only given back for the piece that's still owed, and then it's no longer owed.
  claim before attempts.cancel(_, payer) {
    payer.name == old @caller.name and old @attempt is some(attempt) and lost.has(attempt.id)
  }

  claim if succeeds and old @attempt is some(attempt) and lost.has(attempt.id) { @attempt is none }

  if @attempt is some(attempt) and lost.has(attempt.id) {
    saving.keep_trying(() => @change_if_latest(state => {
      phones.lack(edit state, @caller.name, lost)
      attempts.cancel(edit state, @caller)
    }))

    @attempt = none
    @renew_timer()
  } else {
    @change_if_latest(state => phones.lack(edit state, @caller.name, lost))
  }

  "OK"
}

fn Session.ask(edit self, edit connection: listener.Connection) -> Text {
  // Nobody is charged for a piece that the server isn't staying to receive.
  claim before attempts.begin(_, _) { listener.is_draining returned false }
  claim before attempts.begin(_, phone) { phone == old @caller.name }

  // Nor is anyone asked for one, however long their charge had to wait its turn.
  claim if old @attempt is none and @attempt is not none {
    after Session.change_if_latest(_, _) returned _ { listener.is_draining returned false }
  }

  if @attempt is not none { fail Rejection.owed }
  @renew_timer()
  if database.state().is_complete() { return "DONE" }
  var plans_seen = plan.effort(database.state()).plans_made
  loop {
    if listener.is_draining() { return "AGAIN" }
    if Saving.is_stalled(Clock.monotonic()) { fail Rejection.down }
    match @take_turn(plans_seen) {
      :again(plans_made) => plans_seen = plans_made
      :rest(plan_time) => {
        rest_end = Faults.join_rest(Clock.monotonic(), plan_time)
        wait_until(edit connection, rest_end, State.is_complete)
        Faults.note_rested(@caller.name)
      }
      :served(attempt) => {
        @attempt = attempt
        break
      }
    }
  }

  if @attempt is some(Attempt { id, piece }) {
    Faults.note_asked(@caller.name)
    return "SEND {id} {piece.record} {piece.offset} {piece.size}"
  }

  // Holding the reply back saves an idle phone from spending its data on asking. Even if work turns
  // up, it has to ask again, so one that has vanished meanwhile isn't charged.
  deadline = Clock.monotonic() + max_wait_for_work
  wait_until(edit connection, deadline, state => has_news(state, @caller.name))
  "AGAIN"
}

fn Session.take_turn(self, plans_seen: Int) -> Turn {
  // A charge is only given back here if it was just made, and its SEND is never sent.
  claim before attempts.cancel(_, payer) {
    payer.name == @caller.name
      and listener.is_draining returned true
      and Session.change_if_latest<Turn> returned :served(some(_))
  }

  claim if succeeds and saving.keep_trying called { result is :served(none) }

  must_rest = Faults.must_rest(@caller.name)
  turn = @change_if_latest(state => turns.serve(edit state, @caller.name, plans_seen, must_rest))
  if turn is :served(some(_)) and listener.is_draining() {
    // The shutdown began while the change was waiting or running, and a change can't look for one.
    saving.keep_trying(() => change(state => attempts.cancel(edit state, @caller)))
    return :served(none)
  }

  turn
}

// Also returns at the deadline, or in a shutdown.
fn wait_until(
  edit connection: listener.Connection,
  deadline: MonotonicTime,
  is_over: pure fn(State) -> Bool,
) {
  while not is_over(database.state()) {
    left = deadline - Clock.monotonic()
    if listener.is_draining() or left <= 0s { return }
    news = database.watch(state => is_over(state))
    if connection.wait_for(news.key, min(left, 1s), () => news.is_due()) is :peer_closed {
      fail listener.EndReason.closed
    }
  }
}

fn has_news(state: State, phone: Str) -> Bool { state.is_complete() or plan.has_work(state, phone) }

fn Session.receive(edit self, edit connection: listener.Connection) -> Text {
  // Once a phone has begun to send a piece, it's no longer owed, so LACK can't get its charge back.
  claim @attempt is none

  attempt = @attempt.take() else fail Rejection.unasked
  @renew_timer()  // From here, only the listener's timeouts limit how long the bytes may take.
  bytes = connection.read_exact(attempt.piece.size)
  verdict =
    saving.keep_trying(() => change(state => attempts.finish(edit state, @caller, attempt, bytes)))
  if verdict is :intact { Faults.note_delivered(@caller.name) }
  remaining = database.state().allowance_of(@caller.name).remaining()
  match verdict {
    :intact => "OK {remaining}"
    :damaged => "DAMAGED {remaining}"
  }
}

fn Session.resume_timer(self) { Patience.resume(@caller.session, Clock.monotonic()) }
fn Session.renew_timer(self) { Patience.renew(@caller.session, Clock.monotonic()) }

fn Session.change_if_latest<T: Copy + Owned, E: Copy + Owned>(
  self,
  apply: fn(edit State) -> T fails E,
) -> T {
  change(state => {
    presence.check_latest(state, @caller)
    apply(edit state)
  })
}

fn read<T: Copy + Owned, E: Copy>(query: fn(State) -> T fails E) -> T {
  store.read_state(database.state(), query)
}

// Runs `apply` on a draft of the State, and waits until its edits are on disk. A shutdown waits for
// it too, since what's paid for may be in line behind a plan that takes seconds.
fn change<T: Copy + Owned, E: Copy + Owned>(apply: fn(edit State) -> T fails E) -> T {
  tasks.uncanceled(forever, () => {
    database.change(rules.no_caller(), (state, _) => apply(edit state))
  })
}

pub fn send_goodbye(socket: net.Conn, reason: listener.EndReason) {
  match reason {
    :full => _ = Net.write(socket, "ERR busy\n")
    :too_long => _ = Net.write(socket, "ERR bad\n")
    :draining | :idle | :stopped(_) | :closed | :aborted => {}
  }
}

// Handles one connection, by passing each of its requests to the module that carries it out. A
// request that changes anything gets its reply only once that's on disk.
import error
import net
import server/config
import server/listener
import ./aims
import ./attempts
import ./deliveries
import ./inquiries
import ./next
import ./phones
import ./pieces
import ./protocol
import ./records
import ./rejection { Rejection }
import ./sessions { identify, Session }
import ./state { database }
import ./storage

const max_line_size = 256 << 10
const office = "office"  // The one caller who may read the receipts and set the aim.

pub const options: listener.Options = listener.Options {
  // A piece that's cut off still costs its owner, so allow for a poor signal.
  request_read_timeout: 10m,
  shutdown_timeout: 4s,
  files_per_connection: 0,
  memory_per_connection: 1 << 20,
}

pub fn handle_connection(edit connection: listener.Connection, tokens: config.Tokens) {
  converse(edit connection, tokens) catch e {
    match e {
      listener.EndReason(reason) => fail reason
      Rejection(reason) => connection.send("ERR {reason.name}\n")
      error.Error(failure) => {
        Log.line("the store failed: {failure}")
        connection.send("ERR down\n")
      }
    }
  }
}

fn converse(edit connection: listener.Connection, tokens: config.Tokens) {
  // A connection only changes the allowance and the holdings of the phone that signed in on it.
  claim before phones.spare(_, phone, _) { identify returned phone }
  claim before phones.have(_, phone, _) { identify returned phone }
  claim before phones.lack(_, phone, _) { identify returned phone }
  claim before attempts.begin(_, phone) { identify returned phone }
  claim before attempts.cancel(_, payer) {
    any identify(_, _) returned name { name == payer.name }
  }

  claim before attempts.finish(_, sender, _, _) {
    any identify(_, _) returned name { name == sender.name }
  }

  // Only the office is given a record, or sets the aim.
  claim before records.assemble(_, _) { identify returned office }
  claim before aims.set(_, _, _) { identify returned office }

  var session = sessions.sign_in(identify(edit connection, tokens))
  connection.send("OK {session.caller.name} {database.state().piece_size}\n")
  loop {
    // A shutdown hangs up on an idle connection at once, but waits a little for any other.
    if session.attempt is none { connection.mark_idle() }
    line = connection.read_line(max_line_size)
    if line.is_empty() { continue }

    request = protocol.parse(line)
    session.pause_timer()
    reply = respond(edit session, edit connection, request) catch Rejection(reason) {
      if reason.ends_connection(is_piece_owed: session.attempt is not none) { fail reason }
      :text("ERR {reason.name}")
    }

    send_reply(session, edit connection, reply)
    if request is :bye { return }
  }
}

// The reply to one request, without the newline that ends it. A report may be megabytes long and
// shared by many callers, so it isn't copied.
type Reply = text(Text) | report(Frozen<Text>) | record(List<u8>)

fn respond(
  edit session: Session,
  edit connection: listener.Connection,
  request: protocol.Request,
) -> Reply {
  match request {
    :record(name, size, digests) => {
      record = storage.change(state => records.describe(edit state, name, size, digests))
      :text("OK {pieces.range_text(record.first_piece, record.last_piece())}")
    }
    :have(held) => {
      session.change_if_latest(state => phones.have(edit state, session.caller.name, held))
      :text("OK")
    }
    :lack(lost) => :text(deliveries.lack(edit session, lost))
    :spare(limit) => {
      remaining =
        session.change_if_latest(state => phones.spare(edit state, session.caller.name, limit))
      :text("OK {remaining}")
    }
    :next => :text(next.answer(edit session, edit connection))
    :piece => :text(deliveries.receive(edit session, edit connection))
    :status => :report(inquiries.answer(:status))
    :missing(from) => :report(inquiries.answer(:missing(from)))
    :outlook(after) => :report(inquiries.answer(:outlook(after)))
    :list(after) => {
      lines = storage.read(state => records.list(state, after, protocol.max_listing_lines))
      :text(protocol.listing(lines))
    }
    :get(name) => {
      if session.caller.name != office { fail Rejection.denied }
      :record(storage.read(state => records.assemble(state, name)))
    }
    :aim => :text("OK {storage.read(aims.text)}")
    :set_aim(aim, names) => {
      if session.caller.name != office { fail Rejection.denied }
      session.change_if_latest(state => aims.set(edit state, aim, names))
      :text("OK")
    }
    :bye => :text("OK")
  }
}

// The time that a caller takes to read a reply is its own, except while it fetches a record.
fn send_reply(session: Session, edit connection: listener.Connection, reply: Reply) {
  match reply {
    :text(text) => {
      session.resume_timer()
      connection.send("{text}\n")
    }
    :report(text) => {
      session.resume_timer()
      for chunk in text.value.bytes.chunks(32 << 10) { connection.send(chunk) }
      connection.send("\n")
    }
    :record(contents) => {
      connection.send("OK {contents.size}\n")
      connection.send(contents)
      session.resume_timer()
      connection.send("\n")
    }
  }

  connection.flush()  // Or it would be held back for as long as the next request takes.
}

pub fn send_goodbye(socket: net.Conn, reason: listener.EndReason) {
  match reason {
    :full => _ = Net.write(socket, "ERR busy\n")
    :too_long => _ = Net.write(socket, "ERR bad\n")
    :draining | :idle | :stopped(_) | :closed | :aborted => {}
  }
}

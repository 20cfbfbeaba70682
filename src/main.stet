// TOKENS=NAME:TOKEN,… upload --listen HOST:PORT [--data DIR] [--piece-size BYTES]
//
// Shares out one upload among the phones that hold its pieces. README.md has the protocol.
import cli
import net
import semaphore
import system
import tasks
import server/config
import server/listener
import server/rules
import server/saved_state
import server/saved_state_disk
import ./allowance
import ./attempts
import ./deliveries
import ./inquiries
import ./next
import ./phones
import ./pieces { PieceSize }
import ./plan
import ./state { database }
import ./sweep
import ./talk

// The claims on these functions cover every refund.
claim never uses allowance.Allowance.refund except [attempts.cancel]
claim never uses attempts.cancel except [deliveries.lack, next.charge_for_piece]

// No report gets past the line that limits their memory.
claim never uses plan.shares except [inquiries.answer_in_turn]

data Options is cli.Cli {
  listen: net.Address,     // where phones connect
  data: cli.File?,         // the folder that holds the upload (data by default)
  piece_size: PieceSize?,  // the bytes in a piece of a new upload (16384 by default)
}

fn set_piece_size(size: PieceSize) {
  if database.state().piece_size == size { return }
  database.change(rules.no_caller(), (state, _) => {
    if state.records.size() > 0 {
      fail config.exit_error(
        2,
        "this upload is already cut into pieces of {state.piece_size} bytes",
      )
    }

    state.piece_size = size
    plan.discard(edit state)
  })
}

fn read_tokens() -> config.Tokens {
  tokens = config.tokens_from_env("TOKENS")
  if not tokens.names().all(name => pieces.is_name(name)) {
    fail config.exit_error(
      2,
      "a name in TOKENS has to be 1 to 100 ASCII characters, with no spaces",
    )
  }

  tokens
}

fn serve(address: net.Address, tokens: config.Tokens) {
  database.change(rules.no_caller(), (state, _) => phones.enroll(edit state, tokens.names()))
  has_listened = listener.serve(
    address.host,
    address.port,
    talk.options,
    port => Console.line("listening on {address.line_with_port(port)}"),
    connection => talk.handle_connection(edit connection, tokens),
    talk.send_goodbye,
    background: sweep.run,
  )
  if not has_listened { tasks.quit(1) }
}

fn main() {
  system.private_file_modes()  // so that this machine's other users can't read the receipts
  options = cli.read<Options>("upload")
  tokens = read_tokens()
  data: Path = options.data?.path() else "data"
  with saved_state.Store = saved_state_disk.open_in(database, data) {
    database.upkeep().run(() => {
      if options.piece_size is some(size) { set_piece_size(size) }
      with inquiries.Line = semaphore.Semaphore.new(1) { serve(options.listen, tokens) }
    })
  }
}

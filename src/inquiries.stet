// A report may need a plan of its own, which takes hundreds of megabytes at the largest size. So
// they're worked out one at a time, and callers who are waiting for the same one share it.
import error
import semaphore
import tasks
import server/listener
import server/store
import ./pieces { PieceId, RecordName }
import ./protocol
import ./rejection { Rejection }
import ./report
import ./state { database, State }

pub type Inquiry = status | missing(from: PieceId) | outlook(after: RecordName?)

fn Inquiry.reply(self, state: State) -> Text {
  match self {
    :status => "OK {report.status(state)}"
    :missing(from) => protocol.listing(report.missing(state, from, protocol.max_listing_lines))
    :outlook(after) => protocol.listing(report.outlook(state, after, protocol.max_listing_lines))
  }
}

pub shared port Line = semaphore.Semaphore  // It has one permit.

pub shared port Answers = Recent { count, begin, keep, find }
default Answers = Recent {}

const max_kept = 8

// Reports are numbered from 1, as they begin.
data Answer { inquiry: Inquiry, number: Int, reply: Frozen<Text> }

pub type Recent { begun: Int = 0, answers: Deque<Answer> = Deque() }

fn Recent.count(self) -> Int { @begun }

fn Recent.begin(edit self) -> Int {
  @begun += 1
  @begun
}

fn Recent.keep(edit self, take answer: Answer) {
  if @answers.size == max_kept { _ = @answers.pop_front() }
  @answers.push_back(answer)
}

fn Recent.find(self, inquiry: Inquiry, after: Int) -> Frozen<Text>? {
  for answer in @answers {
    if answer.inquiry == inquiry and answer.number > after { return answer.reply }
  }

  none
}

// In a shutdown, a slow report gives way to the pieces that are owed.
pub fn answer(inquiry: Inquiry) -> Frozen<Text> {
  tasks.cancel_when(() => answer_in_turn(inquiry), wait_for_shutdown) catch e {
    if e is error.Error(failure) and not listener.is_draining() { fail failure }
    fail Rejection.down
  }
}

fn wait_for_shutdown() {
  while tasks.sleep(250ms) is :woke and not listener.is_draining() {}
}

fn answer_in_turn(inquiry: Inquiry) -> Frozen<Text> {
  // A report that has already begun may lack a change that this caller knows of.
  already_begun = Answers.count()
  semaphore.with_permit(Line, () => {
    if Answers.find(inquiry, after: already_begun) is some(shared_reply) { return shared_reply }
    number = Answers.begin()
    reply = store.read_state(database.state(), state => Frozen.of(inquiry.reply(state)))
    Answers.keep(Answer { inquiry, number, reply })
    reply
  })
}

// A plain model of the whole upload. The tests take random steps in it and in the real State, and
// compare the two. It finds the best plan by trying everything, so it catches a plan that's kept
// for too long.
//
// The file has the steps, then what the model expects, then the checks, and last the tests. To add
// a step, give it a row in `Step` and an arm in `World.take_step`.
import bitset { BitSet }
import random
import sha256
import uuid
import ./aims
import ./attempts { Attempt, Verdict }
import ./phones
import ./pieces
import ./plan
import ./presence { Caller }
import ./records
import ./report
import ./state { Aim, State }

const cost = 2
const names: [Str] = ["ama", "esi", "kofi"]

const max_record_size = 3 * cost
const enough_pieces = 6  // No record is added after this many, since trying everything is slow.

// The weights make it likely that pieces overlap, and that several phones are busy. The steps that
// end in `_late` happen on a connection that has been replaced.
table Step         | weight: F64 | needs_token: Bool {
  describe         | 1           | true
  have             | 6           | true
  lack             | 1           | true
  spare            | 2           | true
  next             | 4           | true
  deliver          | 1           | true
  damage           | 1           | true
  deliver_late     | 1           | true
  damage_late      | 1           | true
  leave_late       | 1           | true
  leave            | 1           | true
  reconnect        | 1           | true
  stall            | 1           | false
  restart          | 1           | false
  restore_tokens   | 0.5         | false
  take_tokens_away | 0.5         | false
  aim_for_pieces   | 0.3         | false
  aim_for_whole    | 0.7         | false
}

type ModelPiece { record: Text, offset: Size, bytes: List<u8>, is_missing: Bool = true }

type ModelPhone {
  has_token: Bool = true,
  held: Set<Int> = Set(),
  damaged: Set<Int> = Set(),
  limit: Int = 0,
  spent: Int = 0,
  is_present: Bool = false,
  attempt: Attempt? = none,
  connections: u8 = 0,
  replaced: List<(Caller, Attempt)> = [],  // The old connections that still owe a piece.
}

type World {
  state: State,
  phones: List<ModelPhone>,
  photos: Map<Text, List<u8>> = Map(),
  pieces: List<ModelPiece> = [],
  is_whole: Bool = false,
  named: List<Text> = [],
  max_limit: Size,  // The most that a random step lets a phone spare.
}

fn World.new(max_limit: Size) -> World {
  var world = World {
    state: State { piece_size: cost },
    phones: List.filled(names.size, ModelPhone {}),
    max_limit,
  }

  world.restart()
  world
}

// A random phone takes the step, and each arm draws whatever else it needs.
fn World.take_step(edit self, step: Step, edit rng: random.Rng) {
  who = rng.below(names.size)
  if step.needs_token and not @phones[who].has_token { return }
  match step {
    :describe => if @pieces.size < enough_pieces { @describe(rng.between(1, max_record_size)) }
    :have => @have(who, rng.below(@pieces.size))
    :lack => @lack(who, rng.below(@pieces.size))
    :spare => @spare(who, rng.between(0, @max_limit))
    :next => @ask(who)
    :deliver => @answer(who, :intact)
    :damage => @answer(who, :damaged)
    :deliver_late => @answer_late(who, :intact)
    :damage_late => @answer_late(who, :damaged)
    :leave_late => @leave_late(who)
    :leave => @leave(who)
    :reconnect => @connect(who)
    :stall => @stall()
    :restart => @restart()
    :restore_tokens => @restart_without([])
    :take_tokens_away => @restart_without(rng.sample(names, rng.between(1, names.size)))
    :aim_for_pieces => @aim(:pieces, [])
    :aim_for_whole => @aim(:whole, rng.sample(@photos.keys(), rng.between(0, @photos.size)))
  }
}

fn World.caller(self, who: Size) -> Caller {
  Caller { name: names[who], session: uuid.v4([@phones[who].connections; 16]) }
}

fn World.connect(edit self, who: Size) {
  earlier = @caller(who)
  edit phone = @phones[who]
  if phone.attempt.take() is some(attempt) { phone.replaced.push((earlier, attempt)) }
  phone.is_present = false
  phone.connections += 1
  presence.sign_in(edit @state, @caller(who))
}

// No two bytes of the upload are the same, and the names don't sort in the order that they came.
fn World.describe(edit self, size: pieces.RecordSize) {
  name = "r{9 - @photos.size}"
  photo = List.filled_by(size, at => u8(@pieces.size * cost + at))
  record = records.describe(edit @state, name, size, photo.chunks(cost).map(sha256.sha256))
  expect record.first_piece == @pieces.size
  for index, bytes in photo.chunks(cost).list() {
    @pieces.push(ModelPiece { record: name, offset: index * cost, bytes })
  }

  @photos[name] = photo
}

fn World.have(edit self, who: Size, id: Int) {
  phones.have(edit @state, names[who], BitSet.of([id]))
  @phones[who].held.add(id)
}

fn World.lack(edit self, who: Size, id: Int) {
  phones.lack(edit @state, names[who], BitSet.of([id]))
  @phones[who].held.swap_remove(id)
  if @phones[who].attempt?.id != id { return }
  attempts.cancel(edit @state, @caller(who))
  @phones[who].attempt = none
  @phones[who].spent -= cost
}

fn World.spare(edit self, who: Size, limit: Int) {
  _ = phones.spare(edit @state, names[who], limit)
  @phones[who].limit = limit
}

fn World.ask(edit self, who: Size) {
  if @phones[who].attempt is not none { return }
  aimed_at = @aimed_at()
  edit phone = @phones[who]
  (phone.is_present, phone.attempt) = (true, attempts.begin(edit @state, names[who]))
  Attempt { id, piece } = phone.attempt else {
    // It's only turned away if the report has nothing for it.
    expect not report.missing(@state, 0, 100).any(line => line.ends_with("planned {names[who]}"))
    return
  }

  phone.spent += cost
  expect aimed_at.has(id) and phone.held.has(id) and phone.spent <= phone.limit
  expect piece.record == @pieces[id].record and piece.offset == @pieces[id].offset
  expect piece.size == @pieces[id].bytes.size
  rest = @state.shares.get(names[who]) else []
  expect rest.all(later => @urgency(id) <= @urgency(later))
}

fn World.answer(edit self, who: Size, verdict: Verdict) {
  attempt = @phones[who].attempt.take() else return
  @send(who, @caller(who), attempt, verdict)
}

fn World.answer_late(edit self, who: Size, verdict: Verdict) {
  (earlier, attempt) = @phones[who].replaced.pop() else return
  @send(who, earlier, attempt, verdict)
}

fn World.send(edit self, who: Size, caller: Caller, attempt: Attempt, verdict: Verdict) {
  var bytes = copy @pieces[attempt.id].bytes
  if verdict is :damaged { bytes[bytes.size - 1] += 1 }
  expect attempts.finish(edit @state, caller, attempt, bytes) == verdict
  match verdict {
    :intact => @pieces[attempt.id].is_missing = false
    :damaged => {
      @phones[who].held.swap_remove(attempt.id)
      @phones[who].damaged.add(attempt.id)
    }
  }
}

fn World.leave(edit self, who: Size) {
  presence.sign_out(edit @state, @caller(who))
  @phones[who].attempt = none
  expect not @state.present.has(names[who])
  @connect(who)
}

fn World.leave_late(edit self, who: Size) {
  (earlier, _) = @phones[who].replaced.pop() else return
  presence.sign_out(edit @state, earlier)
}

// Every phone runs out of time.
fn World.stall(edit self) {
  presence.withdraw_late(edit @state, presence.late_phones(@state, Set()))
  for edit phone in @phones { phone.is_present = false }
}

// Loses the connections and the tables that aren't saved.
fn World.restart(edit self) {
  @state.enrolled.clear()
  @state.sessions.clear()
  @state.present.clear()
  @state.shares.clear()
  phones.enroll(edit @state, @names_where(_ => true).map(name => "{name}"))
  for who in 0..names.size {
    edit phone = @phones[who]
    (phone.is_present, phone.attempt, phone.replaced) = (false, none, [])
    if phone.has_token { @connect(who) }
  }
}

// Every other phone has a token afterward.
fn World.restart_without(edit self, lost: [Str]) {
  for who, edit phone in @phones { phone.has_token = not lost.has(names[who]) }
  @restart()
}

fn World.aim(edit self, aim: Aim, named: [Text]) {
  (@is_whole, @named) = (aim is :whole, named)
  aims.set(edit @state, aim, named.map(name => pieces.RecordName(name)))
}

// A phone sends the pieces in its share in this order.
fn World.urgency(self, id: Int) -> (Int, Int) {
  rank = @named.find(@pieces[id].record) else @named.size
  (rank, @names_where(phone => phone.held.has(id)).size)
}

// The pieces that are missing, and aren't on their way.
fn World.needed(self) -> List<Int> {
  List.filled_by(@pieces.size, id => id).filter(id => {
    @pieces[id].is_missing
      and not @phones.any(phone => phone.is_present and phone.attempt?.id == id)
  })
}

fn World.needed_by(self, name: Str) -> List<Int> {
  @needed().filter(id => @pieces[id].record == name)
}

fn World.chosen_records(self) -> List<Text> {
  others = @photos.keys().filter(name => not @named.has(name))
  var chosen = List<Text>(), covered = List<Int>()
  for name in @named + others.sorted_by(other => @needed_by(other).size) {
    trial = covered + @needed_by(name)
    var budgets = @phones.map(phone => phone.limit - phone.spent)
    if @best_by_trial(trial, edit budgets) < trial.size { continue }
    chosen.push(name)
    covered = trial
  }

  chosen
}

// The pieces that the plan may have.
fn World.aimed_at(self) -> List<Int> {
  if @is_whole { @chosen_records().flat_map(name => @needed_by(name)) } else { @needed() }
}

// The pieces in `only_here` may only go to phones that are present.
fn World.best_by_trial(self, ids: [Int], edit budgets: [Int], only_here: [Int] = []) -> Int {
  if ids.is_empty() { return 0 }
  var best = @best_by_trial(ids[1..], edit budgets, only_here)
  for who, phone in @phones {
    if not phone.has_token or budgets[who] < cost or not phone.held.has(ids[0]) { continue }
    if only_here.has(ids[0]) and not phone.is_present { continue }
    budgets[who] -= cost
    best = max(best, 1 + @best_by_trial(ids[1..], edit budgets, only_here))
    budgets[who] += cost
  }

  best
}

// A phone that has no token is never named.
fn World.names_where(self, applies: fn(ModelPhone) -> Bool) -> List<Str> {
  [0, 1, 2].filter(who => @phones[who].has_token and applies(@phones[who])).map(who => names[who])
}

// Returns the report with a line for each piece, in place of each run.
fn World.report_by_piece(self) -> List<(Int, Text)> {
  var lines = List<(Int, Text)>()
  for line in report.missing(@state, 0, 100) {
    ends = line.cut(' ').0.split('-').map(end => end.to_int() else panic("not a piece"))
    for id in ends[0]..=ends[ends.size - 1] { lines.push((id, line)) }
  }

  lines
}

fn World.check_report(self) {
  lines = @report_by_piece()
  expect lines.map(line => line.0)
    == List.filled_by(@pieces.size, id => id).filter(id => @pieces[id].is_missing)

  aimed_at = @aimed_at()
  var promised = List.filled(names.size, 0), away = 0
  var short_holders = Set<Int>(), here = List<Int>()
  for (id, line) in lines {
    words = line.words().list()
    (standing, named) = (words[2], words[3..])
    holders = @names_where(phone => phone.held.has(id))
    senders = @names_where(phone => phone.is_present and phone.attempt?.id == id)
    expect words[1] == @pieces[id].record and (standing == "sending") == (senders.size > 0)
    match standing {
      "sending" => expect named == senders
      "planned" | "away" => {
        who = names.find(named[0]) else panic("not a phone")
        expect aimed_at.has(id)
        expect holders.has(named[0]) and @phones[who].is_present == (standing == "planned")
        promised[who] += cost
        expect @phones[who].spent + promised[who] <= @phones[who].limit
        if standing == "planned" { here.push(id) } else { away += 1 }
      }
      "deferred" =>
        expect @is_whole and not aimed_at.has(id) and named == holders and holders.size > 0
      "short" => {
        expect not @is_whole and named == holders and holders.size > 0
        for name in named {
          short_holders.add(names.find(name) else panic("not a phone"))
        }
      }
      else => {
        expect holders.is_empty() and named == @names_where(phone => phone.damaged.has(id))
        expect standing == if named.is_empty() { "unheld" } else { "damaged" }
      }
    }
  }

  var budgets = @phones.map(phone => phone.limit - phone.spent)
  expect here.size + away == @best_by_trial(aimed_at, edit budgets)
  budgets = @phones.map(phone => if phone.is_present { phone.limit - phone.spent } else { 0 })
  expect here.size == @best_by_trial(aimed_at, edit budgets)
  for who in short_holders { @check_one_piece_more(who) }
  @check_urgent(aimed_at, here)
}

// No piece of a named record waits for a phone that's away, if a present one could have it without
// holding up a piece that's at least as urgent.
fn World.check_urgent(self, aimed_at: [Int], here: [Int]) {
  for id in aimed_at {
    if here.has(id) or not @named.has(@pieces[id].record) { continue }
    kept = here.filter(other => @urgency(other).0 <= @urgency(id).0)
    var budgets = @phones.map(phone => phone.limit - phone.spent)
    expect @best_by_trial(aimed_at, edit budgets, only_here: kept + [id]) < aimed_at.size
  }
}

fn short_count(state: State) -> Int {
  counts = report.status(state)
  (counts.cut_text("short=").1 else "").cut(' ').0.to_int() else panic("no count in {counts}")
}

// This is what README.md promises of each phone that's named beside a short piece.
fn World.check_one_piece_more(self, who: Size) {
  var state = copy @state
  _ = phones.spare(edit state, names[who], max(@phones[who].limit, @phones[who].spent) + cost)
  expect short_count(state) == short_count(@state) - 1
}

fn World.check_outlook(self) {
  chosen = @chosen_records()
  var lines = List<Text>()
  for name in @photos.keys().sorted() {
    missing = @pieces.count(piece => piece.record == name and piece.is_missing)
    is_held = @needed_by(name).all(id => @names_where(phone => phone.held.has(id)).size > 0)
    verdict = if chosen.has(name) { "chosen" } else if is_held { "short" } else { "unheld" }
    if missing > 0 { lines.push("{name} {missing} {verdict}") }
  }

  expect report.outlook(@state, none, 100) == lines
}

fn World.check_records(self) {
  listing = records.list(@state, none, 100)
  for name, photo in @photos {
    missing = @pieces.count(piece => piece.record == name and piece.is_missing)
    expect listing.has("{name} {photo.size} {missing}")
    if missing == 0 {
      expect records.assemble(@state, name) == photo
    } else {
      expect records.assemble(@state, name) fails :partial
    }
  }
}

test "after any steps, the charges, the plan, the report and the records are right" (seed: u64) {
  var rng = random.new(seed)
  var world = World(max_limit: 13)
  while world.pieces.size < 4 { world.describe(rng.between(1, max_record_size)) }
  weights = Step.all.map(step => step.weight)
  for _ in 0..200 {
    world.take_step(Step.all[rng.weighted(weights) else panic("no step has any weight")], edit rng)
    world.check_report()
    world.check_outlook()
    world.check_records()
    for who, phone in world.phones {
      allowance = world.state.allowance_of(names[who])
      expect allowance.spent == phone.spent and allowance.limit == phone.limit
    }

    if rng.below(2) == 0 { plan.refresh(edit world.state) }
  }
}

// The steps above seldom leave the phones competing for the pieces of several chosen records.
test "urgent pieces follow the present phones, as those come and go and names change" (seed: u64) {
  var rng = random.new(seed)
  var world = World(max_limit: 8)
  for _ in 0..3 { world.describe(rng.between(1, max_record_size)) }
  for who in 0..3 {
    world.spare(who, cost * rng.between(1, 4))
    for id in 0..world.pieces.size {
      if rng.below(4) > 0 { world.have(who, id) }
    }
  }

  world.aim(:whole, rng.sample(world.photos.keys(), rng.between(1, world.photos.size)))
  steps: List<Step> = [:next, :next, :deliver, :leave, :aim_for_whole, :spare]
  for _ in 0..12 {
    world.take_step(steps[rng.below(steps.size)], edit rng)
    world.check_report()
  }
}

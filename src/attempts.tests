// Takes random steps in the real state and in a plain model of the spec, and compares the two. The
// model finds the best plan by trying everything, so this catches a plan that's kept for too long.
import bitset { BitSet }
import random
import uuid
import ./phones
import ./records
import ./report

const cost = 2
const names: [Str] = ["ama", "esi", "kofi"]

type Step = describe | have | lack | spare | next | deliver | damage | leave | reconnect | stall

type ModelPhone {
  held: Set<Int> = Set(),
  damaged: Set<Int> = Set(),
  limit: Int = 0,
  spent: Int = 0,
  is_present: Bool = false,
  attempt: Attempt? = none,
  connections: u8 = 0,
}

type World { state: State, phones: List<ModelPhone>, is_missing: List<Bool> = [] }

fn contents_of(id: Int) -> List<u8> { List.filled(cost, u8(id)) }

fn World.caller(self, who: Size) -> Caller {
  Caller { name: names[who], session: uuid.v4([@phones[who].connections; 16]) }
}

fn World.connect(edit self, who: Size) {
  edit phone = @phones[who]
  (phone.is_present, phone.attempt) = (false, none)
  phone.connections += 1
  presence.sign_in(edit @state, @caller(who))
}

fn World.describe(edit self) {
  id = @is_missing.size
  _ = records.describe(edit @state, "r{id}", cost, [sha256.sha256(contents_of(id))])
  @is_missing.push(true)
}

fn World.take_step(edit self, step: Step, who: Size, number: Size) {
  (caller, id, now) = (@caller(who), number % @is_missing.size, Clock.monotonic())
  match step {
    :describe => if @is_missing.size < 7 { @describe() }
    :have => {
      phones.have(edit @state, caller.name, BitSet.of([id]))
      @phones[who].held.add(id)
    }
    :lack => {
      phones.lack(edit @state, caller.name, BitSet.of([id]))
      @phones[who].held.swap_remove(id)
      if @phones[who].attempt?.id != id { return }
      cancel(edit @state, caller, now)
      @phones[who].attempt = none
      @phones[who].spent -= cost
    }
    :spare => {
      _ = phones.spare(edit @state, caller.name, number)
      @phones[who].limit = number
    }
    :next => {
      edit phone = @phones[who]
      if phone.attempt is not none { return }
      (phone.is_present, phone.attempt) = (true, begin(edit @state, caller.name, now))
      attempt = phone.attempt else return
      phone.spent += cost
      expect @is_missing[attempt.id] and phone.held.has(attempt.id) and phone.spent <= phone.limit
    }
    :deliver => {
      attempt = @phones[who].attempt.take() else return
      expect finish(edit @state, caller, attempt, contents_of(attempt.id), now) is :intact
      @is_missing[attempt.id] = false
    }
    :damage => {
      attempt = @phones[who].attempt.take() else return
      expect finish(edit @state, caller, attempt, contents_of(attempt.id + 1), now) is :damaged
      @phones[who].held.swap_remove(attempt.id)
      @phones[who].damaged.add(attempt.id)
    }
    :leave => {
      presence.sign_out(edit @state, caller)
      @connect(who)
    }
    :reconnect => @connect(who)
    :stall => {
      presence.withdraw_late(edit @state, now + 2m)
      for edit phone in @phones { phone.is_present = false }
    }
  }
}

fn World.best_by_trial(self, wanted: [Int], edit budgets: [Int]) -> Int {
  if wanted.is_empty() { return 0 }
  var best = @best_by_trial(wanted[1..], edit budgets)
  for who, phone in @phones {
    if budgets[who] < cost or not phone.held.has(wanted[0]) { continue }
    budgets[who] -= cost
    best = max(best, 1 + @best_by_trial(wanted[1..], edit budgets))
    budgets[who] += cost
  }

  best
}

fn World.names_where(self, applies: fn(ModelPhone) -> Bool) -> List<Str> {
  [0, 1, 2].filter(who => applies(@phones[who])).map(who => names[who])
}

// Each record is one piece, so the report has a line for each missing one.
fn World.check_report(self) {
  lines = report.missing(@state, 0, 100)
  expect lines.size == @is_missing.count(is_missing => is_missing)

  var wanted = List<Int>(), promised = List.filled(names.size, 0), planned = 0, away = 0
  var short_holders = Set<Int>()
  for line in lines {
    words = line.words().list()
    (id, standing, named) = (words[0].to_int() else panic("not a piece"), words[2], words[3..])
    holders = @names_where(phone => phone.held.has(id))
    senders = @names_where(phone => phone.is_present and phone.attempt?.id == id)
    expect @is_missing[id] and (standing == "sending") == (senders.size > 0)
    if standing != "sending" { wanted.push(id) }
    match standing {
      "sending" => expect named == senders
      "planned" | "away" => {
        who = names.find(named[0]) else panic("not a phone")
        expect holders.has(named[0]) and @phones[who].is_present == (standing == "planned")
        promised[who] += cost
        expect @phones[who].spent + promised[who] <= @phones[who].limit
        if standing == "planned" { planned += 1 } else { away += 1 }
      }
      "short" => {
        expect named == holders and holders.size > 0
        for name in named {
          short_holders.add(names.find(name) else panic("not a phone"))
        }
      }
      else => {
        expect holders.is_empty() and named == @names_where(phone => phone.damaged.has(id))
        expect standing == if named.is_empty() { "unheld" } else { "damaged" }
      }
    }
  }

  var budgets = @phones.map(phone => phone.limit - phone.spent)
  expect planned + away == @best_by_trial(wanted, edit budgets)
  budgets = @phones.map(phone => if phone.is_present { phone.limit - phone.spent } else { 0 })
  expect planned == @best_by_trial(wanted, edit budgets)
  for who in short_holders { @check_one_piece_more(who) }
}

fn short_count(state: State) -> Int {
  counts = report.status(state)
  (counts.cut_text("short=").1 else "").cut(' ').0.to_int() else panic("no count in {counts}")
}

// This is what README.md promises of each phone that's named beside a short piece.
fn World.check_one_piece_more(self, who: Size) {
  var state = copy @state
  _ = phones.spare(edit state, names[who], max(@phones[who].limit, @phones[who].spent) + cost)
  expect short_count(state) == short_count(@state) - 1
}

test "after any steps, the charges are right, the plan is the best and the report is true" (
  seed: u64,
) {
  var rng = random.new(seed)
  var world = World { state: State { piece_size: cost }, phones: List.filled(3, ModelPhone {}) }
  for who in 0..3 { world.connect(who) }
  for _ in 0..4 { world.describe() }

  // The repeats make it likely that pieces overlap, and that several phones are busy.
  repeats: List<Step> = [:have, :have, :have, :have, :next, :next, :spare]
  steps = repeats + Step.all
  for _ in 0..100 {
    world.take_step(steps[rng.below(steps.size)], rng.below(3), rng.below(14))
    world.check_report()
    for who, phone in world.phones {
      expect world.state.allowance_of(names[who]).spent == phone.spent
    }

    if rng.below(2) == 0 { plan.refresh(edit world.state) }
  }
}

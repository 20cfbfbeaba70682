// Explains what's happening to each missing piece, or why it's out of reach.
part outlook, proofs/report

import server/store
import ./pieces { PieceId, Record, RecordName }
import ./plan { Plan }
import ./records
import ./state { Aim, Holdings, State }

type Standing =
  | sending  // A phone has been asked for it.
  | planned  // It's in the share of a phone that's present.
  | away  // It's in the share of a phone that isn't.
  | short  // Each phone that holds it has spent its allowance, or needs the rest for other pieces.
  | damaged  // Nobody offers it now, and a copy of it came damaged.
  | unheld  // Nobody offers it.
  | deferred  // Its record is passed over, since the plan can't finish it.

// `phones` has the piece's sender, or else its holders, or else those whose copies were damaged.
data Reason { standing: Standing, phones: List<Text> }

// Neighboring pieces of one record, which have the same reason.
data Run { first: PieceId, last: PieceId, record: RecordName, reason: Reason }

// This is README.md's table of standings, for a missing piece.
spec fn is_true(state: State, shares: Plan, id: PieceId, reason: Reason) -> Bool {
  opaque
  phones = reason.phones
  match reason.standing {
    :sending => phones.size == 1 and state.is_sending(phones[0], id)
    :planned =>
      phones.size == 1 and plan.share_of(shares, phones[0]).has(id) and state.is_present(phones[0])
    :away => phones.size == 1
      and plan.share_of(shares, phones[0]).has(id)
      and not state.is_present(phones[0])
      and every phone: Text {
        if state.is_present(phone) and state.offers(phone, id) { is_used_up(state, shares, phone) }
      }
    :short | :deferred => state.is_needed(id)
      and (reason.standing is :deferred) == (state.aim is :whole)
      and not plan.gives(state, shares, :everyone, id)
      and phones.size > 0
      and (every phone: Text { phones.has(phone) == state.offers(phone, id) })
      and match state.aim {
        :pieces => every phone in phones { is_used_up(state, shares, phone) }
        :whole => plan.is_out_of_reach(state, shares, id)
      }
    :damaged | :unheld => state.is_needed(id)
      and (phones.size > 0) == (reason.standing is :damaged)
      and every phone: Text {
        not state.offers(phone, id)
          and phones.has(phone) == (state.has_token(phone) and state.has_damaged(phone, id))
      }
  }
}

spec fn is_used_up(state: State, shares: Plan, phone: Str) -> Bool {
  plan.share_of(shares, phone).size == state.room_left(phone)
}

spec fn is_true_run(state: State, shares: Plan, run: Run) -> Bool {
  run.first <= run.last and every id: PieceId {
    if run.first <= id <= run.last {
      state.missing.row(id) is some(piece)
        and piece.record == run.record
        and if plan.is_best(state, shares) { is_true(state, shares, id, run.reason) }
    }
  }
}

spec fn is_listed(runs: [Run], id: PieceId) -> Bool {
  any run in runs { run.first <= id <= run.last }
}

type Survey {
  aim: Aim,
  assigned: Map<PieceId, Reason>,
  holdings: List<(Text, Holdings)>,
  shares: ProofOnly<Plan>,
}

fn Survey.new(state: State) -> Survey {
  claim if plan.is_never_stale(state) { plan.is_best(state, result.shares) }
  claim is_survey_of(state, result)

  shares = plan.shares(state)
  var assigned = Map<PieceId, Reason>()
  for phone, share in shares {
    invariant is_assigned_truly(state, SpecMap.of(shares), assigned)
    invariant every other: Text {
      _rest.has(other) or every id in plan.share_of(SpecMap.of(shares), other) { assigned.has(id) }
    }

    standing: Standing = if state.present.has(phone) { :planned } else { :away }
    spec earlier = assigned
    for at, id in share {
      invariant is_assigned_truly(state, SpecMap.of(shares), assigned)
      invariant every other: PieceId {
        if earlier.has(other) or share[..at].has(other) { assigned.has(other) }
      }

      assigned[id] = Reason { standing, phones: [phone] }
    }
  }

  present = state.present.all().to_list()
  spec planned = assigned
  for at, (phone, presence) in present {
    invariant is_assigned_truly(state, SpecMap.of(shares), assigned)
    invariant every id: PieceId {
      if planned.has(id) { assigned.has(id) }
    }

    invariant every i in 0..at {
      if present[i].1.sending is some(id) { assigned.has(id) }
    }

    prove state.present.row(phone) == presence
    if presence.sending is some(id) {
      assigned[id] = Reason { standing: :sending, phones: [phone] }
    }
  }

  prove every phone: Text {
    if state.is_present(phone) {
      any entry in present { entry.0 == phone }
    }
  }

  Survey {
    aim: state.aim,
    assigned,
    holdings: state.counted_holdings(),
    shares: proof_only(SpecMap.of(shares)),
  }
}

fn Survey.reason_for(self, id: PieceId) -> Reason {
  claim is_read_from(self, id, result)

  if @assigned.get(id) is some(reason) { return reason }
  var holders = List<Text>(), damaged_on = List<Text>()
  for at, (phone, holdings) in @holdings {
    invariant every name: Text {
      holders.has(name) == any i in 0..at { @holdings[i].0 == name and @holdings[i].1.held.has(id) }
    }

    invariant every name: Text {
      damaged_on.has(name)
        == any i in 0..at { @holdings[i].0 == name and @holdings[i].1.damaged.has(id) }
    }

    if holdings.held.has(id) { holders.push(phone) }
    if holdings.damaged.has(id) { damaged_on.push(phone) }
  }

  if not holders.is_empty() {
    return Reason { standing: if @aim is :whole { :deferred } else { :short }, phones: holders }
  }

  Reason { standing: if damaged_on.is_empty() { :unheld } else { :damaged }, phones: damaged_on }
}

// Counts the pieces that have arrived, and those in each standing.
pub fn status(state: State) -> Text {
  claim never uses store.DiskReads  // Anyone may ask, so it mustn't read a photograph.

  survey = Survey(state)
  var counts = List.filled(Standing.all.size, 0)
  for id in state.missing.all().keys() { counts[Int(survey.reason_for(id).standing)] += 1 }

  shown = Standing.all.filter(standing => standing is not :deferred or state.aim is :whole)
  totals = shown.map(standing => "{standing.name}={counts[Int(standing)]}")
  "received={state.piece_count - state.missing.size()} {totals.join(" ")}"
}

// Returns a line for each of the first runs of missing pieces, starting at `from`.
pub fn missing(state: State, from: PieceId, max_lines: Size) -> List<Text> {
  claim never uses store.DiskReads  // Anyone may ask, so it mustn't read a photograph.

  runs_from(state, Survey(state), from, max_lines).map(Run.line)
}

fn runs_from(state: State, survey: Survey, from: PieceId, max_lines: Size) -> List<Run> {
  proved require is_survey_of(state, survey)
  proved require if plan.is_never_stale(state) { plan.is_best(state, survey.shares) }

  // Each piece that's listed is missing from that record, and for that reason.
  claim every run in result { is_true_run(state, survey.shares, run) }

  // The office is never told to look to a phone that can't sign in.
  claim every run in result {
    if plan.is_never_stale(state) and run.reason.standing is not :sending {
      every phone in run.reason.phones { state.has_token(phone) }
    }
  }

  // None is left out, unless the page is full.
  claim result.size == max_lines or every id: PieceId {
    if id >= from and state.missing.row(id) is not none { is_listed(result, id) }
  }

  var runs = List<Run>()
  for row in state.missing.all().from(from) {
    invariant every run in runs { is_true_run(state, survey.shares, run) }
    invariant every id: PieceId {
      if id >= from and state.missing.row(id) is not none {
        _rest.rows_left().has(id) or is_listed(runs, id)
      }
    }

    (id, record) = (row.key(), row.value().record)
    reason = survey.reason_for(id)
    proof reason_is_true(state, survey, id, reason)
    if runs.last() is some(run)
        and run.last + 1 == id
        and run.record == record
        and run.reason == reason {
      spec shorter = runs
      runs[runs.size - 1].last = id
      proof longer_run_lists_more(shorter, runs, id)
      continue
    }

    if runs.size == max_lines { break }
    runs.push(Run { first: id, last: id, record, reason })
  }

  runs
}

fn Run.line(self) -> Text {
  phones = @reason.phones.map(phone => " {phone}").join("")
  "{pieces.range_text(@first, @last)} {@record} {@reason.standing.name}{phones}"
}

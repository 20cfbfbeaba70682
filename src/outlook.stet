// Says which of the unfinished records the aim `whole` would go for, and why not the others.
part of report

type Verdict = chosen | short | unheld

data Prospect { record: RecordName, missing_count: Size, verdict: Verdict }

// This is README.md's account of the verdicts, for a record and a best plan under `whole`.
spec fn is_true_verdict(state: State, shares: Plan, record: Record, verdict: Verdict) -> Bool {
  is_chosen = every id: PieceId {
    if records.has_piece(record, id) and state.is_needed(id) {
      plan.gives(state, shares, :everyone, id)
    }
  }

  is_held = every id: PieceId {
    if records.has_piece(record, id) and state.is_needed(id) {
      any phone: Text { state.offers(phone, id) }
    }
  }

  match verdict {
    :chosen => is_chosen
    :short => is_held and not is_chosen
    :unheld => not is_held
  }
}

// Returns a line for each of the first unfinished records whose names come after `after`.
pub fn outlook(state: State, after: RecordName?, max_lines: Size) -> List<Text> {
  claim never uses store.DiskReads  // Anyone may ask, so it mustn't read a photograph.

  supposed = aiming_for_whole(state)
  prospects_after(supposed, Survey(supposed), after, max_lines)
    .map(prospect => "{prospect.record} {prospect.missing_count} {prospect.verdict.name}")
}

spec fn is_true_prospect(state: State, shares: Plan, prospect: Prospect) -> Bool {
  state.records.row(prospect.record) is some(record)
    and if plan.is_best(state, shares) { is_true_verdict(state, shares, record, prospect.verdict) }
}

// Under `pieces`, this is how a bare `AIM whole` would leave things.
fn aiming_for_whole(state: State) -> State {
  claim identical(result, State { ..state, aim: :whole, shares: result.shares })
  claim if plan.is_never_stale(state) { plan.is_never_stale(result) }

  var supposed = copy state
  if state.aim is :pieces {
    supposed.aim = :whole
    plan.discard(edit supposed)
  }

  supposed
}

fn prospects_after(
  state: State,
  survey: Survey,
  after: RecordName?,
  max_lines: Size,
) -> List<Prospect> {
  proved require is_survey_of(state, survey) and state.aim is :whole
  proved require if plan.is_never_stale(state) { plan.is_best(state, survey.shares) }
  claim every prospect in result { is_true_prospect(state, survey.shares, prospect) }

  var prospects = List<Prospect>()
  for row in state.records.all().after(after) {
    invariant every prospect in prospects { is_true_prospect(state, survey.shares, prospect) }

    if prospects.size == max_lines { break }
    ids = state.missing.all().from(row.value().first_piece).through(row.value().last_piece()).keys()
    if ids.is_empty() { continue }
    verdict = survey.verdict_on(ids)
    proof verdict_is_true(state, survey, row.value(), ids, verdict)
    prospects.push(Prospect { record: row.key(), missing_count: ids.size, verdict })
  }

  prospects
}

// Judges a record by its missing pieces.
fn Survey.verdict_on(self, ids: [PieceId]) -> Verdict {
  claim is_judged_from(self, ids, result)

  standings = ids.map(id => @reason_for(id).standing)
  if standings.has(:unheld) or standings.has(:damaged) { return :unheld }
  if standings.has(:deferred) { :short } else { :chosen }
}

// Says which of the unfinished records the aim `whole` would go for, and why not the others.
part of report

type Verdict = chosen | short | unheld

data Prospect { record: RecordName, missing_count: Size, verdict: Verdict }

// Returns a line for each of the first unfinished records whose names come after `after`.
pub fn outlook(state: State, after: RecordName?, max_lines: Size) -> List<Text> {
  claim never uses store.DiskReads  // Anyone may ask, so it mustn't read a photograph.

  supposed = aiming_for_whole(state)
  prospects_after(supposed, Survey(supposed), after, max_lines)
    .map(prospect => "{prospect.record} {prospect.missing_count} {prospect.verdict.name}")
}

// Under `pieces`, this is how a bare `AIM whole` would leave things.
fn aiming_for_whole(state: State) -> State {
  var supposed = copy state
  if state.aim is :pieces {
    supposed.aim = :whole
    plan.discard(edit supposed)
  }

  supposed
}

fn prospects_after(
  state: State,
  survey: Survey,
  after: RecordName?,
  max_lines: Size,
) -> List<Prospect> {
  var prospects = List<Prospect>()
  for row in state.records.all().after(after) {
    if prospects.size == max_lines { break }
    ids = state.missing.all().from(row.value().first_piece).through(row.value().last_piece()).keys()
    if ids.is_empty() { continue }
    prospects.push(Prospect {
      record: row.key(),
      missing_count: ids.size,
      verdict: survey.verdict_on(ids),
    })
  }

  prospects
}

// Judges a record by its missing pieces.
fn Survey.verdict_on(self, ids: [PieceId]) -> Verdict {
  standings = ids.map(id => @reason_for(id).standing)
  if standings.has(:unheld) or standings.has(:damaged) { return :unheld }
  if standings.has(:deferred) { :short } else { :chosen }
}

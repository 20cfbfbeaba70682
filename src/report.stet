// Explains what's happening to each missing piece, or why it's out of reach.
import ./pieces { PieceId, RecordName }
import ./plan
import ./state { Holdings, State }

type Standing =
  | sending  // A phone has been asked for it.
  | planned  // It's in the share of a phone that's present.
  | away  // It's in the share of a phone that isn't.
  | short  // Each phone that holds it has spent its allowance, or needs the rest for other pieces.
  | damaged  // Nobody offers it now, and a copy of it came damaged.
  | unheld  // Nobody offers it.

// `phones` has the piece's sender, or else its holders, or else those whose copies were damaged.
data Reason { standing: Standing, phones: List<Text> }

// Neighboring pieces of one record, which have the same reason.
data Run { first: PieceId, last: PieceId, record: RecordName, reason: Reason }

type Survey { assigned: Map<PieceId, Reason>, holdings: List<(Text, Holdings)> }

fn Survey.new(state: State) -> Survey {
  var assigned = Map<PieceId, Reason>()
  for phone, share in plan.shares(state) {
    standing: Standing = if state.present.has(phone) { :planned } else { :away }
    for id in share { assigned[id] = Reason { standing, phones: [phone] } }
  }

  for (phone, presence) in state.present.all().to_list() {
    if presence.sending is some(id) {
      assigned[id] = Reason { standing: :sending, phones: [phone] }
    }
  }

  Survey { assigned, holdings: state.holdings.all().to_list() }
}

fn Survey.reason_for(self, id: PieceId) -> Reason {
  if @assigned.get(id) is some(reason) { return reason }
  var holders = List<Text>(), damaged_on = List<Text>()
  for (phone, holdings) in @holdings {
    if holdings.held.has(id) { holders.push(phone) }
    if holdings.damaged.has(id) { damaged_on.push(phone) }
  }

  if not holders.is_empty() { return Reason { standing: :short, phones: holders } }
  Reason { standing: if damaged_on.is_empty() { :unheld } else { :damaged }, phones: damaged_on }
}

// Counts the pieces that have arrived, and those in each standing.
pub fn status(state: State) -> Text {
  survey = Survey(state)
  var counts = List.filled(Standing.all.size, 0)
  for id in state.missing.all().keys() { counts[Int(survey.reason_for(id).standing)] += 1 }

  totals = Standing.all.map(standing => "{standing.name}={counts[Int(standing)]}")
  "received={state.piece_count - state.missing.size()} {totals.join(" ")}"
}

// Returns a line for each of the first runs of missing pieces, starting at `from`.
pub fn missing(state: State, from: PieceId, max_lines: Size) -> List<Text> {
  survey = Survey(state)
  var runs = List<Run>()
  for row in state.missing.all().from(from) {
    (id, record) = (row.key(), row.value().record)
    reason = survey.reason_for(id)
    if runs.last() is some(run)
        and run.last + 1 == id
        and run.record == record
        and run.reason == reason {
      runs[runs.size - 1].last = id
      continue
    }

    if runs.size == max_lines { break }
    runs.push(Run { first: id, last: id, record, reason })
  }

  runs.map(Run.line)
}

fn Run.line(self) -> Text {
  phones = @reason.phones.map(phone => " {phone}").join("")
  "{pieces.range_text(@first, @last)} {@record} {@reason.standing.name}{phones}"
}

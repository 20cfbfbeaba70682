// What becomes of a NEXT when its turn at the store comes. Changes run one at a time, and a plan
// can take seconds, so a line of NEXTs that each made one would hold up every piece behind them.
import ./attempts { Attempt }
import ./plan
import ./presence
import ./state { State }

// A plan that's quicker than this holds nobody up.
const quick_plan = 1ms

// Unless it's served, the NEXT goes to the back of the line, either at once or after a rest.
pub type Turn = served(Attempt?) | again(plans_seen: Int) | rest(plan_time: Duration)

// Only makes a plan if none has been made since the NEXT joined the line, when there had been
// `plans_seen`. The phone is present either way, so those that arrive together share one plan.
pub fn serve(edit state: State, phone: Str, plans_seen: Int, must_rest: Bool = false) -> Turn {
  claim state.has_charged(
    old state,
    phone,
    if result is :served(some(_)) { old state.piece_size } else { 0 },
  )
  claim if plan.is_never_stale(old state) { plan.is_never_stale(state) }

  if not state.present.has(phone) { presence.mark(edit state, phone, none) }
  plans_made = plan.effort(state).plans_made
  if not plan.is_current(state) and plans_made > plans_seen { return :again(plans_made) }
  if must_rest {
    // The plan comes first, or making it could take up the whole rest.
    plan.refresh(edit state)
    plan_time = plan.effort(state).latest_time
    if plan_time > quick_plan { return :rest(plan_time) }
  }

  :served(attempts.begin(edit state, phone))
}

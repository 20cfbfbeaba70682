// Why the reasons are true: a survey has every piece that's planned or on its way, and a best plan
// only leaves a piece out if its holders have no room.
part of report

spec fn is_assigned_truly(state: State, shares: Plan, assigned: Map<PieceId, Reason>) -> Bool {
  every id: PieceId {
    if assigned.get(id) is some(reason) {
      reason.phones.size == 1 and match reason.standing {
        :sending => state.is_sending(reason.phones[0], id)
        :planned | :away => plan.share_of(shares, reason.phones[0]).has(id)
          and state.is_present(reason.phones[0]) == (reason.standing is :planned)
        else => false
      }
    }
  }
}

spec fn is_survey_of(state: State, survey: Survey) -> Bool {
  survey.aim == state.aim
    and (every phone: Text {
      every id: PieceId {
        lists_holder(survey.holdings, phone, id) == state.offers(phone, id)
          and lists_damage(survey.holdings, phone, id)
            == (state.has_token(phone) and state.has_damaged(phone, id))
      }
    })
    and is_assigned_truly(state, survey.shares, survey.assigned)
    and every phone: Text {
      every id: PieceId {
        if state.is_sending(phone, id) or plan.share_of(survey.shares, phone).has(id) {
          survey.assigned.has(id)
        }
      }
    }
}

spec fn lists_holder(holdings: [(Text, Holdings)], phone: Str, id: PieceId) -> Bool {
  any entry in holdings { entry.0 == phone and entry.1.held.has(id) }
}

spec fn lists_damage(holdings: [(Text, Holdings)], phone: Str, id: PieceId) -> Bool {
  any entry in holdings { entry.0 == phone and entry.1.damaged.has(id) }
}

spec fn is_read_from(survey: Survey, id: PieceId, reason: Reason) -> Bool {
  if survey.assigned.get(id) is some(assigned) { return reason == assigned }
  match reason.standing {
    :short | :deferred => reason.phones.size > 0
      and (reason.standing is :deferred) == (survey.aim is :whole)
      and every phone: Text {
        reason.phones.has(phone) == lists_holder(survey.holdings, phone, id)
      }
    :damaged | :unheld => (reason.phones.size > 0) == (reason.standing is :damaged)
      and every phone: Text {
        not lists_holder(survey.holdings, phone, id)
          and reason.phones.has(phone) == lists_damage(survey.holdings, phone, id)
      }
    else => false
  }
}

proof fn reason_is_true(state: State, survey: Survey, id: PieceId, reason: Reason) {
  require is_survey_of(state, survey),
    is_read_from(survey, id, reason),
    state.missing.row(id) is not none
  claim if plan.is_best(state, survey.shares) { is_true(state, survey.shares, id, reason) }

  shares: Plan = survey.shares
  if plan.is_best(state, shares) {
    prove every phone: Text {
      lists_holder(survey.holdings, phone, id) == state.offers(phone, id)
    }

    if reason.standing is :short {
      prove state.is_needed(id) and not plan.gives(state, shares, :everyone, id)
      prove every phone in reason.phones { is_used_up(state, shares, phone) } by {
        plan.leaves_no_room(state, shares, :everyone, phone, id)
      }
    }

    if reason.standing is :away {
      prove every phone: Text {
        if state.is_present(phone) and state.offers(phone, id) { is_used_up(state, shares, phone) }
      } by {
        plan.leaves_no_room(state, shares, :those_present, phone, id)
      }
    }
  }
}

proof fn longer_run_lists_more(shorter: [Run], runs: [Run], id: PieceId) {
  require runs.size == shorter.size and runs.size > 0
  require every at, run in runs {
    run.first == shorter[at].first and run.last >= shorter[at].last
  }

  require runs[runs.size - 1].first <= id <= runs[runs.size - 1].last
  claim is_listed(runs, id) and every other: PieceId {
    if is_listed(shorter, other) { is_listed(runs, other) }
  }
}

spec fn is_unoffered(survey: Survey, id: PieceId) -> Bool {
  not survey.assigned.has(id) and every phone: Text { not lists_holder(survey.holdings, phone, id) }
}

spec fn has_only_senders(survey: Survey) -> Bool {
  every id: PieceId {
    if survey.assigned.get(id) is some(reason) { reason.standing is :sending | :planned | :away }
  }
}

spec fn is_judged_from(survey: Survey, ids: [PieceId], verdict: Verdict) -> Bool {
  if survey.aim is :whole and has_only_senders(survey) {
    (verdict is :unheld) == (any id in ids { is_unoffered(survey, id) })
      and (verdict is :chosen) == every id in ids { survey.assigned.has(id) }
  }
}

proof fn verdict_is_true(
  state: State,
  survey: Survey,
  record: Record,
  ids: [PieceId],
  verdict: Verdict,
) {
  require is_survey_of(state, survey), state.aim is :whole, is_judged_from(survey, ids, verdict)
  require every id: PieceId {
    ids.has(id) == (records.has_piece(record, id) and state.missing.row(id) is not none)
  }

  claim if plan.is_best(state, survey.shares) {
    is_true_verdict(state, survey.shares, record, verdict)
  }

  shares: Plan = survey.shares
  if plan.is_best(state, shares) {
    prove plan.fits(state, shares) and has_only_senders(survey)
    prove every id in ids {
      survey.assigned.has(id)
        == (not state.is_needed(id) or plan.gives(state, shares, :everyone, id))
    }

    prove every id in ids {
      is_unoffered(survey, id)
        == (state.is_needed(id) and every phone: Text { not state.offers(phone, id) })
    }
  }
}

// The rules on an owner's answer, and on the history that records it.
part of state

fn answer_rules(before: State, after: State, edit tx: Tx) {
  State { wells, history, .. } = after

  had_agreed = wells.all_changes(before.wells, (_, was, now) => {
    now?.consent != :withdrawn or was?.consent is some(:agreed | :withdrawn)
  })

  kept_withdrawals = tx.keeps_rule("only an owner who has agreed can withdraw", had_agreed)
  proved require kept_withdrawals

  // The rule on pairs goes by a well's saved answer, so nothing else may make one up.
  were_asked = wells.all_changes(before.wells, (code, was, now) => {
    well = now else return true
    previous = was else return well.consent is :undecided
    is_as_before = well.consent == previous.consent
      and well.consent_since == previous.consent_since
      and well.consent_days_late == previous.consent_days_late
    is_as_before
      or (well.visit_count > previous.visit_count
        and history.count_under(code) > before.history.count_under(code))
  })

  kept_answers = tx.keeps_rule("an answer and its date only change at a visit", were_asked)
  proved require kept_answers

  // A visit that's saved on its own day is the latest, even if the clock has been put back.
  noes_stand = wells.all_changes(before.wells, (_, was, now) => {
    (some(previous), some(well)) = (was, now) else return true
    previous.consent is :agreed | :undecided
      or well.consent is :refused | :withdrawn
      or well.consent_days_late == 0
      or well.consent_day() >= previous.consent_day()
  })

  kept_noes = tx.keeps_rule("a no isn't undone by a visit of an earlier day", noes_stand)
  proved require kept_noes

  // A history only goes along with its well.
  history_lasts = history.all_changes(before.history, (key, was, now) => {
    was is none or (now is none and not wells.has(key.0))
  })

  kept_history = tx.keeps_rule("nobody rewrites an owner's history", history_lasts)
  proved require kept_history
}

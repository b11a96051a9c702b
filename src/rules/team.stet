// The rules on the team's names and invitations, and on who plans the study.
part of state

fn team_rules(before: State, after: State, edit tx: Tx) {
  State { names, neighborhoods, inviters, .. } = after

  only_own_name = names.all_changes(before.names, (id, _, _) => id == tx.user_id)
  kept_names =
    tx.keeps_rule("only the lead can set someone else's name", is_lead(tx) or only_own_name)
  proved require kept_names

  // Not proved. It isn't an invariant, since an older release may have saved a name twice.
  are_distinct = names.all_new_values(before.names, name => name, name => after.bearers(name) == 1)
  tx.guard_rule("nobody is given a colleague's name", are_distinct)

  // Not proved. The sender's account isn't a row of the State, so this has to read the whole team.
  are_backed = inviters.all().to_list().all(((id, inviter_id)) => {
    tx.members.get(id)?.invited != true or is_acting_lead(tx, inviter_id)
  })

  tx.guard_rule("an invitation is only open while its sender is a lead", are_backed)

  same_plans = neighborhoods.all_changes(before.neighborhoods, (_, _, _) => false)
  kept_plans = tx.keeps_rule("only the lead plans neighborhoods", is_lead(tx) or same_plans)
  proved require kept_plans
}

fn is_acting_lead(tx: Tx, id: Str) -> Bool {
  tx.members.get(id) is some(member) and member.role >= roles.rank(:lead) and not member.disabled
}

// The rules about people, and about who changes the fleet.
part of state

fn check_people(before: State, after: State, edit tx: saved_state.Tx) {
  State { names, postings, revisions, invitations, ships, parts, .. } = after
  is_superintendent = roles.is_superintendent(tx.role)

  only_own_name = names.all_changes(before.names, (member_id, _, _) => member_id == tx.user_id)
  kept_names = tx.keeps_rule(
    "only a superintendent sets someone else's name",
    is_superintendent or only_own_name,
  )
  proved require kept_names

  same_fleet = ships.all_changes(before.ships, (_, _, _) => false)
    and parts.all_changes(before.parts, (_, _, _) => false)
    and postings.all_changes(before.postings, (_, _, _) => false)
    and revisions.all_changes(before.revisions, (_, _, _) => false)
    and invitations.all_changes(before.invitations, (_, _, _) => false)
  kept_fleet =
    tx.keeps_rule("only a superintendent changes the fleet", is_superintendent or same_fleet)
  proved require kept_fleet

  // Not proved. Accounts are the sign-in's, so a rule can't tell which have changed, and a proof
  // can't follow them. Only a superintendent's change can disable or demote a sender.
  every_sender_may_invite = not is_superintendent or invitations.all().values().all(invitation => {
    tx.members.get(invitation.sender_id) is some(sender)
      and roles.is_superintendent(sender.role)
      and not sender.disabled
  })

  // An invitation whose row had gone would escape that test, so the row stays while it's open.
  forgets_no_open_invitation = invitations.all_changes(before.invitations, (id, _, invitation) => {
    invitation is not none or tx.members.get(id)?.invited != true
  })

  tx.guard_rule(
    "no invitation outlasts its sender's right to send it",
    every_sender_may_invite and forgets_no_open_invitation,
  )
}

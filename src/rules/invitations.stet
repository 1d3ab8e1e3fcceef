// An invitation is only good while its sender keeps their standing.
part of state

fn check_invitations(change: Change, edit tx: Tx) {
  tx.guard_rule("nobody invites in another's name", invites_as_self(change))
  tx.guard_rule(
    "only a moderator revokes invitations, and that's never undone",
    revocations_add_up(change),
  )
  tx.guard_rule(
    "no invitation is accepted once its sender has been disabled or demoted",
    inviters_stand(change, tx.members),
    message: "That invitation has been withdrawn.",
  )
}

fn invites_as_self(change: Change) -> Bool {
  Change { before, after, user_id, .. } = change
  after.inviters.all_changes(
    before.inviters,
    (_, _, now) => now is none or now == after.as_inviter(user_id),
  )
}

fn revocations_add_up(change: Change) -> Bool {
  Change { before, after, is_moderator, .. } = change
  after.revocations.all_changes(
    before.revocations,
    (_, was, now) => is_moderator and (now else 0) > (was else 0),
  )
}

// An invitation's row goes when it's accepted, or else with its member when it's withdrawn. So a
// row that goes while its member stays has been accepted.
fn inviters_stand(change: Change, accounts: Members) -> Bool {
  Change { before, after, .. } = change
  after.inviters.all_changes(before.inviters, (member_id, was, now) => {
    (some(inviter), none) = (was, now) else return true
    accounts.get(member_id) is none or inviter == after.as_inviter(inviter.id)
  })
}

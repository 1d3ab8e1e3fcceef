// Who may set a pen name, and to what.
part of state

fn check_pen_names(change: Change, edit tx: Tx) {
  tx.guard_rule("only a moderator can set someone else's name", may_set_names(change))

  kept_names = tx.keeps_rule("a new pen name is legible", new_names_show(change))
  proved require kept_names
}

fn may_set_names(change: Change) -> Bool {
  Change { before, after, user_id, is_moderator, .. } = change
  is_moderator or after.names.all_changes(before.names, (member_id, _, _) => member_id == user_id)
}

// A name that was saved earlier may show nothing, so this isn't a rule for all the rows.
fn new_names_show(change: Change) -> Bool {
  Change { before, after, .. } = change
  after.names.all_new_values(before.names, name => name, name => legible.is_line(name))
}

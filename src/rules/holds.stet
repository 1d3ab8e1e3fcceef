// How a hold begins and ends, and how long it lasts.
part of state

fn check_holds(change: Change, edit tx: Tx) {
  kept_own_holds = tx.keeps_rule("a writer claims only for themselves", holds_are_own(change))
  proved require kept_own_holds

  kept_holds = tx.keeps_rule(
    "a story is only taken over when its time is up, or freed by a moderator",
    holds_last(change),
  )
  proved require kept_holds

  kept_deadlines =
    tx.keeps_rule("a writer gets one turn's time for a passage", deadlines_stay(change))
  proved require kept_deadlines
}

fn holds_are_own(change: Change) -> Bool {
  Change { before, after, user_id, .. } = change
  after.stories.all_new_values(
    before.stories,
    story => story.hold,
    hold => hold is none or hold?.writer_id == user_id,
  )
}

// A moderator may free a story, but has no more right than anyone else to take it over.
fn holds_last(change: Change) -> Bool {
  Change { user_id, is_moderator, time, .. } = change
  change.all_edits((was, now) => {
    held = was.hold else return true
    now.hold == was.hold
      or held.writer_id == user_id
      or (held.until <= time and now.hold?.writer_id == user_id)
      or (is_moderator and now.hold is none)
  })
}

// A deadline is set when the story changes hands, and stays put while that writer holds it. Only
// their first claim on a passage gives them any time.
fn deadlines_stay(change: Change) -> Bool {
  Change { before, after, user_id, time, .. } = change
  after.stories.all_changes(before.stories, (id, was, now) => {
    story = now else return true
    held = story.hold else return true
    if was?.hold?.writer_id == held.writer_id { return was?.hold?.until == held.until }
    has_claimed = before.passages_claimed(id, user_id).has(story.turns.size + 1)
    held.until == if has_claimed { time } else { time + story.pace.duration }
  })
}

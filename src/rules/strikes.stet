// Striking a passage, and taking back those at a story's end.
part of state

fn check_strikes(change: Change, edit tx: Tx) {
  kept_strikes = tx.keeps_rule(
    "a strike is a moderator's decision on another's reported passage",
    strikes_are_reported(change),
  )
  proved require kept_strikes

  kept_clean = tx.keeps_rule(
    "a take-back ends any hold, and never reopens a tale",
    change.all_edits(takes_back_cleanly),
  )
  proved require kept_clean
}

fn strikes_are_reported(change: Change) -> Bool {
  Change { before, after, user_id, is_moderator, .. } = change
  after.stories.all_changes(before.stories, (id, old_story, new_story) => {
    (some(was), some(now)) = (old_story, new_story) else return true
    newly_struck(was, now).all(number => {
      is_moderator
        and was.author_of(number) != user_id
        and before.cases.has((id, number))
        and not after.cases.has((id, number))
    })
  })
}

// To take back a turn that wasn't struck is to strike it.
fn newly_struck(was: Story, now: Story) -> List<Int> {
  claim every number: Int {
    result.has(number)
      == (was.turn(number)?.is_struck == false and now.turn(number)?.is_struck != false)
  }

  var numbers = List<Int>()
  for index, turn in was.turns {
    if not turn.is_struck and now.turns.get(index)?.is_struck != false { numbers.push(index + 1) }
  }

  numbers
}

fn takes_back_cleanly(was: Story, now: Story) -> Bool {
  now.turns.size >= was.turns.size or (was.turns.size < was.length and now.hold is none)
}

// Adding a passage, and keeping its words.
part of state

fn check_passages(change: Change, edit tx: Tx) {
  kept_turns = tx.keeps_rule(
    "only its holder adds to a story",
    change.all_edits((was, now) => only_holder_adds(was, now, change.user_id)),
  )
  proved require kept_turns

  kept_oldest = tx.keeps_rule(
    "near the end, the oldest thread is resolved",
    change.all_edits(resolves_oldest_in_time),
  )
  proved require kept_oldest

  kept_words =
    tx.keeps_rule("a passage is never changed, and only goes with its turn", words_stay(change))
  proved require kept_words

  // This is only proved, so that the rules need no way to look inside a passage.
  if not tx.skips_proof {
    proved require has_legible_new_words(change.before, change.after)
  }
}

// The rules on strikes say who may strike a turn or take one back.
fn only_holder_adds(was: Story, now: Story, user_id: Str) -> Bool {
  if now.turns.size <= was.turns.size {
    return every i in 0..now.turns.size {
      now.turns[i] == was.turns[i] or now.turns[i] == Turn { ..was.turns[i], is_struck: true }
    }
  }

  now.turns.size == was.turns.size + 1
    and now.turns[..was.turns.size] == was.turns
    and was.hold?.writer_id == user_id
    and now.turns.last()?.author_id == user_id
    and now.turns.last()?.is_struck == false
}

fn resolves_oldest_in_time(was: Story, now: Story) -> Bool {
  is_compulsory = was.open_threads.size == was.length - was.turns.size
  added = now.turns.get(was.turns.size) else return true
  not is_compulsory or added.resolves == was.open_threads.first()
}

fn words_stay(change: Change) -> Bool {
  Change { before, after, .. } = change
  after.passages.all_changes(before.passages, (key, was, now) => {
    was is none or (now is none and after.stories.get(key.0)?.turn(key.1) is none)
  })
}

spec fn has_legible_new_words(before: State, after: State) -> Bool {
  every key: (Text, Int) {
    if before.passages.row(key) is none and after.passages.row(key) is some(stored) {
      words_in(stored) is some(words)
        and legible.is_prose(words.text)
        and (if words.thread is some(name) { legible.is_line(name) })
    }
  }
}

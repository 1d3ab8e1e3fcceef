// Who may claim a story, and the records that decide it: their claims, their lettings-in, and
// whether they were shown a reported passage.
part of state

fn check_claims(change: Change, edit tx: Tx) {
  kept_looks =
    tx.keeps_rule("nobody gets a story that they've seen too much of", looks_are_few(change))
  proved require kept_looks

  kept_notes = tx.keeps_rule("each claim is recorded", claims_are_noted(change))
  proved require kept_notes

  kept_out = tx.keeps_rule(
    "whoever was shown a story's words never holds it",
    holders_never_peeked(change) and peeks_stay(change),
  )
  proved require kept_out

  kept_claims = tx.keeps_rule(
    "a writer's claims are their own, and only go with the story or a strike",
    claims_stay(change),
  )
  proved require kept_claims

  kept_others = tx.keeps_rule(
    "only another moderator lets a writer back in, and nobody undoes it",
    others_forgive(change),
  )
  proved require kept_others

  kept_chance =
    tx.keeps_rule("a letting-in gives a shut-out writer one more chance", gives_one_chance(change))
  proved require kept_chance
}

// ## A new holder

// Tests each story that the change has given a new holder, with its id.
fn Change.all_newly_held(self, rule: fn(Str, Story) -> Bool) -> Bool {
  @after.stories.all_changes(@before.stories, (id, was, now) => {
    story = now else return true
    has_new_holder = story.hold is some(held) and was?.hold?.writer_id != held.writer_id
    not has_new_holder or rule(id, story)
  })
}

fn looks_are_few(change: Change) -> Bool {
  Change { before, user_id, .. } = change
  change.all_newly_held((id, story) => not story.shuts_out(user_id, before.history(id, user_id)))
}

fn claims_are_noted(change: Change) -> Bool {
  Change { after, user_id, .. } = change
  change.all_newly_held(
    (id, story) => after.passages_claimed(id, user_id).has(story.turns.size + 1)
  )
}

fn holders_never_peeked(change: Change) -> Bool {
  Change { after, user_id, .. } = change
  change.all_newly_held((id, _) => not after.peeked.has((id, user_id)))
}

// ## The records

fn peeks_stay(change: Change) -> Bool {
  Change { before, after, user_id, .. } = change
  after.peeked.all_changes(before.peeked, (key, _, now) => {
    if now is none { return not after.stories.has(key.0) }
    key.1 == user_id and after.stories.get(key.0)?.hold?.writer_id != user_id
  })
}

fn claims_stay(change: Change) -> Bool {
  Change { before, after, user_id, .. } = change
  after.claimed.all_changes(before.claimed, (key, was, now) => {
    numbers = now else return not after.stories.has(key.0)
    if was is some(earlier) and next_after_take_back(before, after, key.0) is some(next) {
      return numbers == earlier.filter(number => number <= next)
    }

    key.1 == user_id and (was else []).all(number => numbers.has(number))
  })
}

// Returns none unless the change took back some of the story's passages.
fn next_after_take_back(before: State, after: State, id: Str) -> Int? {
  (was, now) = (try before.stories.get(id), try after.stories.get(id))
  if now.turns.size < was.turns.size { now.turns.size + 1 } else { none }
}

fn others_forgive(change: Change) -> Bool {
  Change { before, after, user_id, is_moderator, .. } = change
  after.forgiven.all_changes(before.forgiven, (key, _, now) => {
    if now is none { not after.stories.has(key.0) } else { is_moderator and key.1 != user_id }
  })
}

// Only the turns that were already missed are forgiven, so chances can't be saved up.
fn gives_one_chance(change: Change) -> Bool {
  Change { before, after, .. } = change
  after.forgiven.all_changes(before.forgiven, (key, _, now) => {
    count = now else return true
    story = after.stories.get(key.0) else return false
    history = before.history(key.0, key.1)
    story.turns.size < story.length
      and story.shuts_out(key.1, history)
      and count == story.missed_turns(key.1, history)
  })
}

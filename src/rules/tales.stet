// Opening a finished tale, and applauding its passages.
part of state

fn check_tales(change: Change, edit tx: Tx) {
  kept_opened = tx.keeps_rule("nobody marks a tale as opened for someone else", opens_own(change))
  proved require kept_opened

  kept_applause = tx.keeps_rule("nobody applauds in another's name", applause_is_own(change))
  proved require kept_applause
}

fn opens_own(change: Change) -> Bool {
  Change { before, after, user_id, .. } = change
  after.opened.all_changes(before.opened, (key, _, _) => key.0 == user_id)
}

fn applause_is_own(change: Change) -> Bool {
  Change { before, after, user_id, .. } = change
  after.applause.all_changes(before.applause, (key, _, now) => {
    key.2 == user_id or (now is none and after.stories.get(key.0)?.turn(key.1)?.is_struck != false)
  })
}

// ## For all the rows

fn check_applause_rows(before: State, after: State, edit checks: Checks) {
  kept_applause = checks.keeps_rule(
    "a finished tale's authors applaud only each other",
    authors_applaud(before, after),
  )
  proved require kept_applause

  checks.guard_rule(
    "a struck passage has no applause",
    applause_is_unstruck(before, after) and struck_lose_applause(before, after),
  )
}

// A finished tale's authors never change, so only new applause can break this.
fn authors_applaud(before: State, after: State) -> Bool {
  after.applause.all_changes(before.applause, (key, _, given_at) => {
    given_at is none
      or (after.stories.get(key.0) is some(tale) and is_fellow_author(tale, key.1, key.2))
  })
}

// Whether this writer shares a finished tale with the author of one of its passages.
pub fn is_fellow_author(tale: Story, number: Int, writer_id: Str) -> Bool {
  tale.turns.size == tale.length
    and 1 <= number <= tale.turns.size
    and tale.turns[number - 1].author_id != writer_id
    and tale.turns.any(turn => turn.author_id == writer_id)
}

fn applause_is_unstruck(before: State, after: State) -> Bool {
  after.applause.all_changes(before.applause, (key, _, given_at) => {
    given_at is none or after.stories.get(key.0)?.is_struck(key.1) == false
  })
}

fn struck_lose_applause(before: State, after: State) -> Bool {
  after.stories.all_changes(before.stories, (id, _, now) => {
    story = now else return true
    every number in 1..=story.turns.size {
      not story.is_struck(number) or after.applause.count_under((id, number)) == 0
    }
  })
}

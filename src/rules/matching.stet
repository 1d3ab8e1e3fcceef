// Each turn has a saved passage and each passage a turn. These rules are for all the rows.
part of state

fn check_matching_rows(before: State, after: State, edit checks: Checks) {
  checks.guard_rule("a story has a passage for each turn", turns_have_words(before, after))
  checks.guard_rule("a passage belongs to the author of its turn", words_have_turns(before, after))
  checks.guard_rule(
    "a passage names a thread just if its turn opens one",
    threads_have_words(before, after),
  )

  // `before` is empty when the server starts. A proof can't get from the first rule's count to each
  // turn's passage, so the stored rows are then also tested one by one.
  checks.guard_rule(
    "the stored turns and passages match",
    before.stories.size() > 0 or after.has_matching_rows(),
  )
}

fn turns_have_words(before: State, after: State) -> Bool {
  after.stories.all_changes(
    before.stories,
    (id, _, story) => after.passages.count_under(id) == (story?.turns.size else 0),
  )
}

fn words_have_turns(before: State, after: State) -> Bool {
  after.passages.all_changes(before.passages, (key, _, passage) => {
    passage is none or after.stories.get(key.0)?.author_of(key.1) == passage?.owner
  })
}

fn threads_have_words(before: State, after: State) -> Bool {
  after.passages.all_changes(before.passages, (key, _, passage) => {
    stored = passage else return true
    after.stories.get(key.0)?.turn(key.1)?.opens == access.has_thread(stored)
  })
}

fn State.has_matching_rows(self) -> Bool {
  claim result == @is_valid()

  @passages.keys_in(:all)
      .all(key => go_together(@stories.get(key.0)?.turn(key.1), @passages.get(key)))
    and @stories.keys_in(:all).all(id => @has_passages(id))
}

fn State.has_passages(self, id: Str) -> Bool {
  claim result == every number: Int {
    if @stories.row(id)?.turn(number) is not none { @passages.row((id, number)) is not none }
  }

  count = @stories.get(id)?.turns.size else 0
  every number in 1..=count { @passages.has((id, number)) }
}

// ## What the proofs count on

// The server only starts on a valid State, and every change keeps it valid. So the queries' proofs
// can count on finding each turn's words.
pub spec fn State.is_valid(self) -> Bool {
  every id: Text {
    every number: Int {
      go_together(@stories.row(id)?.turn(number), @passages.row((id, number)))
    }
  }
}

// A turn and its passage are saved together. They have the same author, and the passage names a
// thread just if the turn opens one.
fn go_together(saved_turn: Turn?, passage: Private<Passage>?) -> Bool {
  match (saved_turn, passage) {
    (some(turn), some(stored)) =>
      stored.owner == turn.author_id and access.has_thread(stored) == turn.opens
    (none, none) => true
    else => false
  }
}

// Proves that no query's reply or refusal depends on words that its caller may not read. Nothing
// calls this code, and main.stet imports it so that it's proved.
import server/backend { Now, Staff, User }
import server/members { Members }
import server/private_rows { Private }
import ./access { passage_text, thread_text }
import ./judging
import ./moderation
import ./new_text { SearchText }
import ./phrase { Phrase }
import ./search
import ./secrets { may_read_passage, may_read_reported, may_read_thread, saved_words }
import ./state { Passage, State }
import ./stories
import ./story { Story }
import ./tales
import ./turns

// Other words for one of the saved passages.
pub data Rewrite { id: Text, number: Int, words: Passage }

// A holder may read an old passage's thread but not its text, so each is judged by itself.
spec fn Rewrite.is_hidden_from(self, db: State, writer_id: Str) -> Bool {
  saved_words(db, @id, @number) is some(saved)
    and (if may_read_passage(db, writer_id, @id, @number) { @words.text == saved.text })
    and (if may_read_thread(db, writer_id, @id, @number) { @words.thread == saved.thread })
}

fn Rewrite.apply(self, edit db: State) {
  stored = db.passages.get((@id, @number)) else return
  db.passages.put((@id, @number), Private(stored.owner, @words))
}

fn Rewrite.apply_unseen(self, edit db: State, user: User) {
  proved require @is_hidden_from(db, user.id)
  claim identical(db, State { ..old db, passages: db.passages })

  // These are a writer's only ways to the words, and neither notices the rewrite.
  claim every id: Text {
    every number: Int {
      identical(passage_text(db, user, id, number), passage_text(old db, user, id, number))
        and identical(thread_text(db, user, id, number), thread_text(old db, user, id, number))
    }
  }

  @apply(edit db)
}

type Outcome<T, E> = replied(T) | refused(E)

fn outcome<T: Owned, E>(ask: fn() -> T fails E) -> Outcome<T, E> {
  :replied(ask() catch refusal { return :refused(refusal) })
}

// Asks, rewrites the hidden words, and asks again.
inline fn has_same_outcome<T: Owned, E>(
  edit db: State,
  user: User,
  rewrite: Rewrite,
  ask: fn(State) -> T fails E,
) -> ProofOnly<Bool> fails nothing {
  proved require rewrite.is_hidden_from(db, user.id)

  before = outcome(() => ask(db))
  rewrite.apply_unseen(edit db, user)
  after = outcome(() => ask(db))
  proof_only(identical(before, after))
}

// ## The queries
// Add a function here for each new query about stories.

pub fn desk_keeps_secrets(edit db: State, user: User, id: Text, rewrite: Rewrite) -> ProofOnly<Bool>
    fails nothing {
  proved require rewrite.is_hidden_from(db, user.id)
  claim result

  has_same_outcome(edit db, user, rewrite, state => turns.desk(user, state, id))
}

pub fn progress_keeps_secrets(
  edit db: State,
  user: User,
  now: Now,
  id: Text,
  rewrite: Rewrite,
) -> ProofOnly<Bool> fails nothing {
  proved require rewrite.is_hidden_from(db, user.id)
  claim result

  has_same_outcome(edit db, user, rewrite, state => stories.progress(user, state, now, id))
}

pub fn lobby_keeps_secrets(
  edit db: State,
  user: User,
  now: Now,
  rewrite: Rewrite,
) -> ProofOnly<Bool> fails nothing {
  proved require rewrite.is_hidden_from(db, user.id)
  claim result

  has_same_outcome(edit db, user, rewrite, state => stories.lobby(user, state, now))
}

pub fn shelf_keeps_secrets(edit db: State, user: User, rewrite: Rewrite) -> ProofOnly<Bool>
    fails nothing {
  proved require rewrite.is_hidden_from(db, user.id)
  claim result

  has_same_outcome(edit db, user, rewrite, state => tales.shelf(user, state))
}

pub fn tale_keeps_secrets(edit db: State, user: User, id: Text, rewrite: Rewrite) -> ProofOnly<Bool>
    fails nothing {
  proved require rewrite.is_hidden_from(db, user.id)
  claim result

  has_same_outcome(edit db, user, rewrite, state => tales.read(user, state, id))
}

pub fn search_keeps_secrets(
  edit db: State,
  user: User,
  text: SearchText,
  rewrite: Rewrite,
) -> ProofOnly<Bool> fails nothing {
  proved require rewrite.is_hidden_from(db, user.id)
  claim result

  before = outcome(() => search.find(user, db, text))
  rewrite.apply_unseen(edit db, user)
  prove every id: Text {
    every story: Story {
      identical(
        search.match_story(db, user, id, story, Phrase(text)),
        search.match_story(old db, user, id, story, Phrase(text)),
      )
    }
  }

  after = outcome(() => search.find(user, db, text))
  proof_only(identical(before, after))
}

// The moderators' table depends on no words at all.
pub fn moderation_keeps_secrets(
  edit db: State,
  staff: Staff,
  accounts: Members,
  rewrite: Rewrite,
) -> ProofOnly<Bool> fails nothing {
  claim result

  before = moderation.listings(staff, db, accounts)
  rewrite.apply(edit db)
  after = moderation.listings(staff, db, accounts)
  proof_only(identical(before, after))
}

// Nor does their list of reports.
pub fn cases_keep_secrets(
  edit db: State,
  staff: Staff,
  accounts: Members,
  rewrite: Rewrite,
) -> ProofOnly<Bool> fails nothing {
  claim result

  before = judging.listed_cases(staff, db, accounts)
  rewrite.apply(edit db)
  after = judging.listed_cases(staff, db, accounts)
  proof_only(identical(before, after))
}

pub fn words_keep_secrets(
  edit db: State,
  staff: Staff,
  id: Text,
  number: Int,
  rewrite: Rewrite,
) -> ProofOnly<Bool> fails nothing {
  proved require not may_read_reported(db, staff.id, rewrite.id, rewrite.number)
  claim result

  before = outcome(() => judging.words(staff, db, id, number))
  rewrite.apply(edit db)
  after = outcome(() => judging.words(staff, db, id, number))
  proof_only(identical(before, after))
}

// Who may see and do what. Queries and mutations get their rows from these functions, and don't
// test the user themselves.
import calls
import server/backend { Staff, User }
import server/private_rows { Private }
import ./refusal { Refusal }
import ./secrets {
  may_read_passage, may_read_reported, may_read_tale, may_read_thread, saved_words, words_in,
}
import ./state { Case, Passage, State }
import ./story { Story }

// ## Stories
// A Story has none of the passages' words, so every writer may see each one.

// The one that has waited longest comes first.
pub fn unfinished_stories(db: State, _user: User) -> List<(Text, Story)> {
  db.stories.all_by(it => it.unfinished).to_list()
}

pub fn all_stories(db: State, _staff: Staff) -> List<(Text, Story)> {
  db.stories.all().reversed().to_list()
}

// The one that was written in or started most recently comes first. Later ids win a tie.
pub fn newest_stories(db: State, _user: User) -> List<(Text, Story)> {
  claim every listed in result { identical(db.stories.row(listed.0), some(listed.1)) }
  claim every id: Text {
    if db.stories.row(id) is not none {
      any listed in result { listed.0 == id }
    }
  }

  db.stories.all().to_list().sorted_by(((_, saved)) => saved.last_written_at()).reversed()
}

pub fn story(db: State, id: Str) -> Story {
  db.stories.get(id)
    else fail calls.not_found("There's no such story. A moderator may have deleted it.")
}

// Returns why `user` can't claim the story, or none if they can. The lobby asks this too, so it
// offers only what the server would allow.
pub fn claim_refusal(db: State, user: User, id: Str, wanted: Story, now: Moment) -> Refusal? {
  history = db.history(id, user.id)
  if wanted.claim_refusal(user.id, history, now) is some(reason) { return reason }
  if db.stories.count_by(it => it.holder, user.id) > 0 { :holds_another } else { none }
}

// Returns the story if `user` holds it for this passage. Without the number, a tab that was left
// open could act on one of their later turns.
pub fn held_story(db: State, user: User, id: Str, number: Int) -> Story {
  if story_if_held(db, user, id) is some(held) and held.next_number() == number { return held }
  fail Refusal.not_holder.for_page()
}

pub fn story_if_held(db: State, user: User, id: Str) -> Story? {
  saved = story(db, id)
  if saved.is_held_by(user.id) { saved } else { none }
}

// A holder's desk has the words of the last passage, and the names of the open threads.
fn is_passage_on_desk(user: User, saved: Story, number: Int) -> Bool {
  saved.is_held_by(user.id) and number == saved.turns.size
}

fn is_thread_on_desk(user: User, saved: Story, number: Int) -> Bool {
  saved.is_held_by(user.id) and saved.open_threads.has(number)
}

// Nobody lets themselves back in. A moderator who could would be able to follow a whole story, by
// claiming each passage and handing it back.
pub fn may_let_back_in(moderator_id: Str, writer_id: Str) -> Bool { moderator_id != writer_id }

// ## Finished tales

// A writer's shelf has each finished tale of which they're an author.
pub fn is_on_shelf(user: User, saved: Story) -> Bool {
  saved.is_finished() and saved.has_author(user.id)
}

pub fn own_tales(db: State, user: User) -> List<(Text, Story)> {
  claim every tale in result { may_read_tale(db, user.id, tale.0) }
  claim every id: Text {
    if may_read_tale(db, user.id, id) {
      any tale in result { tale.0 == id }
    }
  }

  db.stories.all_with_key(it => it.tale_author, user.id).to_list()
}

pub fn own_tale(db: State, user: User, id: Str) -> Story {
  claim succeeds == may_read_tale(db, user.id, id)

  saved = story(db, id)
  if is_on_shelf(user, saved) { return saved }
  if saved.is_finished() { fail calls.forbidden("Only its authors can read that tale.") }
  fail calls.forbidden("No peeking! That tale isn't finished yet.")
}

pub fn may_applaud(user: User, tale: Story, number: Int) -> Bool {
  tale.turn(number) is some(turn) and turn.author_id != user.id and not turn.is_struck
}

// ## Reports

// This leaves out whether they've already reported it.
pub fn may_report(user: User, saved: Story, number: Int) -> Bool {
  turn = saved.turn(number) else return false
  if turn.author_id == user.id or turn.is_struck { return false }
  is_on_shelf(user, saved)
    or is_passage_on_desk(user, saved, number)
    or is_thread_on_desk(user, saved, number)
}

pub fn may_judge(db: State, moderator_id: Str, id: Str, number: Int) -> Bool {
  db.stories.get(id)?.author_of(number) != moderator_id
}

// A story's holder isn't shown reported words, since they'd go on to write with that knowledge.
pub fn may_peek(db: State, moderator_id: Str, id: Str) -> Bool {
  db.stories.get(id)?.hold?.writer_id != moderator_id
}

pub fn cases_to_judge(db: State, staff: Staff) -> List<((Text, Int), Case)> {
  claim every found in result { db.stories.row(found.0.0)?.author_of(found.0.1) != staff.id }

  db.cases.all().to_list().filter(((key, _)) => may_judge(db, staff.id, key.0, key.1))
}

// ## Words
// The next four are the only functions that can look inside a saved passage, as main.stet claims.

// Returns none unless `user` may read the passage.
pub fn passage_text(db: State, user: User, id: Str, number: Int) -> Text? {
  claim result
    == if may_read_passage(db, user.id, id, number) {
      saved_words(db, id, number)?.text
    } else {
      none
    }

  saved = try db.stories.get(id)
  if saved.is_struck(number) { return none }
  if not (is_passage_on_desk(user, saved, number) or may_read_as_author(user, saved, number)) {
    return none
  }

  stored = try db.passages.get((id, number))
  stored.read(private_rows.read_as(stored.owner))?.text
}

// Returns none unless the passage opened a thread, and `user` may know what it is.
pub fn thread_text(db: State, user: User, id: Str, number: Int) -> Text? {
  claim result
    == if may_read_thread(db, user.id, id, number) {
      saved_words(db, id, number)?.thread
    } else {
      none
    }

  saved = try db.stories.get(id)
  if saved.is_struck(number) { return none }
  if not (is_thread_on_desk(user, saved, number) or may_read_as_author(user, saved, number)) {
    return none
  }

  stored = try db.passages.get((id, number))
  try stored.read(private_rows.read_as(stored.owner))?.thread
}

// Returns none unless the passage has an open report, and `staff` has asked to be shown it.
pub fn reported_words(db: State, staff: Staff, id: Str, number: Int) -> Passage? {
  claim result
    == if may_read_reported(db, staff.id, id, number) { saved_words(db, id, number) } else { none }

  saved = try db.stories.get(id)
  if saved.is_struck(number) { return none }
  case = try db.cases.get((id, number))
  if not case.shown_to.has(staff.id) { return none }
  stored = try db.passages.get((id, number))
  stored.read(private_rows.read_as(stored.owner))
}

// This gives nothing away, since a turn's `opens` tells everyone the same.
pub fn has_thread(stored: Private<Passage>) -> Bool {
  claim result == (words_in(stored)?.thread is not none)

  stored.read(private_rows.read_as(stored.owner))?.thread is not none
}

fn may_read_as_author(user: User, saved: Story, number: Int) -> Bool {
  is_on_shelf(user, saved) or saved.author_of(number) == user.id
}

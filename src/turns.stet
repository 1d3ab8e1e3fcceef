// A writer's turn, from claiming a story to passing it on.
import server/backend { Tx, User }
import server/private_rows { Private }
import ../share/legible
import ../share/threads { Room }
import ./access
import ./account { name_of }
import ./new_text { NewPassage, NewThread }
import ./reports { mark_for, ReportMark }
import ./secrets { saved_words }
import ./state { Passage, State }
import ./story { is_fair, resolves_as_meant, Turn }

pub data OpenThread { key id: Text, opened_in: Int, text: Text, mark: ReportMark }

// All that a story's holder gets to write from. The first writer has no `last_passage`.
// `is_last_chance` says that missing this turn would shut them out.
pub data Desk {
  number: Int,
  last_passage: Text?,
  last_mark: ReportMark,
  threads: List<OpenThread>,
  room: Room,
  is_last_chance: Bool,
}

// A passage as it's sent. This is also the desk's draft, since a form has to send the very draft
// that it keeps on the writer's device. So a renamed field would be lost from saved drafts.
pub data Submission {
  text: NewPassage,
  opens: NewThread? = none,

  // The thread to resolve, by its number. Its id is optional, and has the passage refused if the
  // number now belongs to another thread. The desk fills in both just as it sends.
  resolves: Int? = none,
  resolves_id: Text? = none,

  // This is only for the draft, and the server ignores it. It's the thread that the writer last
  // picked, which may have been struck or overruled since (site/src/thread_fields.stet).
  picked_id: Text? = none,
}

// Returns none unless the user holds the story.
export query desk(user: User, db: State, id: Text) -> Desk? {
  claim succeeds == (db.stories.row(id) is not none)
  claim if succeeds {
    (result is not none) == (db.stories.row(id)?.hold?.writer_id == user.id)
  }

  claim if succeeds and result is some(shown) and db.stories.row(id) is some(told) {
    shown.number == told.turns.size + 1
      and shown.room.open_threads == told.open_threads.size
      and shown.room.passages_left == told.length - told.turns.size
      and shown.last_passage == saved_words(db, id, told.turns.size)?.text
      and shown.threads.map(thread => thread.opened_in) == told.open_threads
      and every thread in shown.threads {
        thread.text == saved_words(db, id, thread.opened_in)?.thread
          and thread.id == told.thread_id(thread.opened_in)
      }
  }

  story = try access.story_if_held(db, user, id)
  Desk {
    number: story.next_number(),
    last_passage: access.passage_text(db, user, id, story.turns.size),
    last_mark: mark_for(db, user, id, story, story.turns.size),
    threads: story.open_threads.map(opened_in => OpenThread {
      id: story.thread_id(opened_in),
      opened_in,
      text: access.thread_text(db, user, id, opened_in)
        else panic("a holder sees each open thread"),
      mark: mark_for(db, user, id, story, opened_in),
    }),
    room: story.room(),
    is_last_chance: story.is_last_chance(user.id, db.history(id, user.id)),
  }
}

export mutation claim_story(user: User, edit db: State, edit tx: Tx, id: Text) {
  spec holds_none = every other: Text { (old db.stories).row(other)?.hold?.writer_id != user.id }
  spec is_waiting = (old db.stories).row(id) is some(was)
    and was.turns.size < was.length
    and was.turns.last()?.author_id != user.id
    and not was.shuts_out(user.id, (old db).history(id, user.id))
    and (old db.peeked).row((id, user.id)) is none
    and (if was.hold is some(held) { held.until <= old tx.now })
  claim succeeds == (holds_none and is_waiting)
  claim if succeeds { db.stories.row(id)?.hold?.writer_id == user.id }

  var story = access.story(db, id)
  if access.claim_refusal(db, user, id, story, tx.now) is some(reason) { fail reason.for_page() }
  story.give_to(user.id, db.history(id, user.id), tx.now) catch reason { fail reason.for_page() }
  var claimed = db.passages_claimed(id, user.id)
  if not claimed.has(story.next_number()) { claimed.push(story.next_number()) }
  db.claimed.put((id, user.id), claimed)
  db.stories.put(id, story)
}

export mutation hand_back(user: User, edit db: State, id: Text, number: Int) {
  claim succeeds == has_turn(old db, user.id, id, number)
  claim if succeeds { db.stories.row(id) is some(now) and now.hold is none }

  var story = access.held_story(db, user, id, number)
  story.free()
  db.stories.put(id, story)
}

export mutation write(
  user: User,
  edit db: State,
  edit tx: Tx,
  id: Text,
  number: Int,
  submission: Submission,
) {
  spec asked = Turn {
    author_id: user.id,
    written_at: old tx.now,
    opens: submission.opens is not none,
    resolves: submission.resolves,
  }

  claim succeeds
    == (has_turn(old db, user.id, id, number)
      and (old db.stories).row(id) is some(was)
      and is_fair(was, asked)
      and resolves_as_meant(was, asked, submission.resolves_id))

  claim if succeeds {
    db.stories.row(id)?.turns.last() == asked
      and saved_words(db, id, number)?.text == submission.text.trim()
      and saved_words(db, id, number)?.thread == submission.opens
  }

  // The words aren't copied to a table that everyone can read.
  claim identical(db, State { ..old db, stories: db.stories, passages: db.passages })
  claim db.stories.differs_only_at(old db.stories, id)

  Submission { text, opens, resolves, resolves_id, .. } = submission
  var story = access.held_story(db, user, id, number)
  turn = Turn { author_id: user.id, written_at: tx.now, opens: opens is not none, resolves }
  story.add(turn, resolves_id) catch reason { fail reason.for_page() }
  db.stories.put(id, story)
  proof legible.trimmed_prose_is_prose(text)
  db.passages.insert((id, number), Private(user.id, Passage { text: text.trim(), thread: opens }))
}

spec fn has_turn(db: State, writer_id: Str, id: Str, number: Int) -> Bool {
  db.stories.row(id) is some(told)
    and told.hold?.writer_id == writer_id
    and number == told.turns.size + 1
}

// An open thread's words are never missing. Nothing calls this, since it's only here to be proved.
pub fn finds_every_thread(user: User, db: State, id: Text) {
  proved require db.is_valid()
  claim never panics

  _ = desk(user, db, id)
}

// What moderators do to stories. A function whose name ends in `_as` is the body of the mutation
// above it. fair_play.tests calls those, since a test can't make a Staff.
import calls { Seen }
import server/backend { Staff, Tx }
import server/members { Members }
import ./access
import ./account { name_of }
import ./new_text { NewTitle }
import ./refusal { Refusal }
import ./state { database, State }
import ./stories { Holder }
import ./story { History, Length, Pace, Story }

// What a moderator goes by. The page passes it back with a decision, which is refused if the story
// has moved on since.
pub data Status {
  key id: Text,
  title: Text,
  length: Int,
  written: Int,
  last_written_at: Moment,
  holder: Holder?,
}

fn status_of(db: State, id: Str, story: Story) -> Status {
  Status {
    id,
    title: story.title,
    length: story.length,
    written: story.turns.size,
    last_written_at: story.last_written_at(),
    holder: stories.holder_of(db, story),
  }
}

// Pen names needn't be unique, so a moderator gets the address too.
pub data Account { id: Text, name: Text, email: Text }

pub data ShutOut { writer: Account, may_let_back_in: Bool }
pub data Listing { status: Status, holder: Account?, shut_out: List<ShutOut> }

// A query that takes `db` can't read the accounts.
export query list(staff: Staff) -> List<Listing> {
  // privacy.stet's proof only reaches `listings`.
  claim never uses access.passage_text
  claim never uses access.thread_text
  claim never uses access.reported_words

  listings(staff, database.state(), database.members())
}

// The newest comes first.
pub fn listings(staff: Staff, db: State, accounts: Members) -> List<Listing> {
  access.all_stories(db, staff).map(((id, story)) => Listing {
    status: status_of(db, id, story),
    holder: story.hold.map(hold => account_of(db, accounts, hold.writer_id)),
    shut_out: shut_out_of(db, id, story).map(writer_id => ShutOut {
      writer: account_of(db, accounts, writer_id),
      may_let_back_in: access.may_let_back_in(staff.id, writer_id),
    }),
  })
}

fn shut_out_of(db: State, id: Str, story: Story) -> List<Text> {
  if story.is_finished() { return [] }
  claimants = db.claimed.keys_in(:under(id)).map(key => key.1)
  claimants.filter(writer_id => story.shuts_out(writer_id, db.history(id, writer_id)))
}

pub fn account_of(db: State, accounts: Members, id: Str) -> Account {
  email = accounts.get(id)?.name else panic("only an account that was never used is removed")
  Account { id, name: name_of(db, id), email }
}

export mutation start(
  _: Staff,
  edit db: State,
  edit tx: Tx,
  title: NewTitle,
  length: Length,
  pace: Pace = :steady,
) -> Text {
  id = tx.new_id()
  db.stories.insert(id, Story(title, length, pace, tx.now))
  id
}

// Takes a story from its holder, so that another writer can claim it.
export mutation free(_: Staff, edit db: State, seen: Seen<Status>) {
  claim if succeeds {
    db.stories.row(seen.value.id) is some(now) and now.hold is none
  }

  claim db.stories.differs_only_at(old db.stories, seen.value.id)

  var story = unchanged_story(db, seen)
  story.free()
  db.stories.put(seen.value.id, story)
}

// This takes no Status, since it's still wanted if the story has moved on.
export mutation let_back_in(_: Staff, edit db: State, edit tx: Tx, id: Text, writer_id: Text) {
  spec is_shut_out = (old db.stories).row(id) is some(was)
    and was.turns.size < was.length
    and was.shuts_out(writer_id, (old db).history(id, writer_id))
  claim succeeds == (is_shut_out and writer_id != old tx.user_id)
  claim if succeeds {
    db.stories.row(id) is some(now) and not now.shuts_out(writer_id, db.history(id, writer_id))
  } else {
    identical(db, old db)
  }

  // However the story goes on, and whatever they claim, their next missed turn shuts them out.
  claim if succeeds and db.stories.row(id) is some(now) {
    history = db.history(id, writer_id)
    every later: Story {
      every claimed: List<Int> {
        then = History { ..history, claimed }
        later.shuts_out(writer_id, then)
          == (later.missed_turns(writer_id, then) > now.missed_turns(writer_id, history))
      }
    }
  }

  claim identical(db, State { ..old db, forgiven: db.forgiven })
  claim db.forgiven.differs_only_at(old db.forgiven, (id, writer_id))

  let_back_in_as(edit db, tx.user_id, id, writer_id)
}

pub fn let_back_in_as(edit db: State, moderator_id: Str, id: Str, writer_id: Str) {
  if not access.may_let_back_in(moderator_id, writer_id) {
    fail calls.forbidden("Another moderator has to let you back in.")
  }

  (story, history) = (access.story(db, id), db.history(id, writer_id))
  if story.is_finished() { fail Refusal.finished.for_page() }
  if not story.shuts_out(writer_id, history) { fail Refusal.not_shut_out.for_page() }
  db.forgiven.put((id, writer_id), story.missed_turns(writer_id, history))
}

export mutation delete(_: Staff, edit db: State, seen: Seen<Status>) {
  claim if succeeds { db.stories.row(seen.value.id) is none }
  claim db.stories.differs_only_at(old db.stories, seen.value.id)

  id = seen.value.id
  if unchanged_story(db, seen).is_finished() {
    fail calls.forbidden("A finished tale belongs to its authors, and can't be deleted.")
  }

  _ = db.passages.remove_range(:under(id))
  _ = db.claimed.remove_range(:under(id))
  _ = db.forgiven.remove_range(:under(id))
  _ = db.cases.remove_range(:under(id))
  _ = db.reported.remove_range(:under(id))
  _ = db.peeked.remove_range(:under(id))
  db.stories.remove(id)
}

fn unchanged_story(db: State, seen: Seen<Status>) -> Story {
  story = access.story(db, seen.value.id)
  seen.check_unchanged(status_of(db, seen.value.id, story))
  story
}

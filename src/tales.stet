// Finished tales, as their authors read them.
import calls
import unicode
import server/backend { Tx, User }
import ./access
import ./account { name_of }
import ./reports { mark_for, ReportMark }
import ./secrets { may_read_tale, saved_words }
import ./state { State }
import ./story { Story, Turn }

// `is_new` lasts until the user has opened the tale. There's no `opening` if the first passage is
// struck.
pub data Cover {
  key id: Text,
  title: Text,
  authors: List<Text>,
  opening: Text?,
  finished_at: Moment,
  is_new: Bool,
}

pub data Applause { count: Int, is_given: Bool, may_give: Bool }

pub data TalePassage {
  key number: Int,
  author: Text,
  text: Text?,  // It's none if the passage is struck.
  applause: Applause,
  mark: ReportMark,
}

pub data Thread { key opened_in: Int, resolved_in: Int, text: Text }

// The oldest thread comes first.
pub data Tale { cover: Cover, passages: List<TalePassage>, threads: List<Thread> }

const opening_size = 150

// The newest comes first.
export query shelf(user: User, db: State) -> List<Cover> {
  claim succeeds and every cover in result { may_read_tale(db, user.id, cover.id) }
  claim succeeds and every id: Text {
    if may_read_tale(db, user.id, id) {
      any cover in result { cover.id == id }
    }
  }

  covers = access.own_tales(db, user).map(((id, story)) => cover_of(db, user, id, story))
  covers.sorted_by(cover => cover.finished_at).reversed()
}

export query read(user: User, db: State, id: Text) -> Tale {
  claim succeeds == may_read_tale(db, user.id, id)
  claim if succeeds {
    result.passages.size == db.stories.row(id)?.length and every i, passage in result.passages {
      is_struck = db.stories.row(id)?.turns.get(i)?.is_struck == true
      passage.number == i + 1
        and passage.text == if is_struck { none } else { saved_words(db, id, i + 1)?.text }
    }
  }

  claim if succeeds and db.stories.row(id) is some(told) {
    result.threads.size == told.turns.count(turn => ties_up_thread(told, turn))
      and every thread in result.threads {
        told.turns.get(thread.resolved_in - 1)?.resolves == thread.opened_in
          and thread.text == saved_words(db, id, thread.opened_in)?.thread
      }
  }

  // The count above would let one thread be listed twice, in another's place.
  claim if succeeds and db.stories.row(id) is some(told) {
    every i in 0..told.turns.size {
      if ties_up_thread(told, told.turns[i]) {
        any thread in result.threads { thread.resolved_in == i + 1 }
      }
    }
  }

  story = access.own_tale(db, user, id)
  passages = List.filled_by(story.turns.size, index => TalePassage {
    number: index + 1,
    author: name_of(db, story.turns[index].author_id),
    text: access.passage_text(db, user, id, index + 1),
    applause: applause_for(db, user, id, story, index + 1),
    mark: mark_for(db, user, id, story, index + 1),
  })

  threads = thread_ends(story).map(((opened_in, resolved_in)) => Thread {
    opened_in,
    resolved_in,
    text: access.thread_text(db, user, id, opened_in) else panic("an author sees each thread"),
  })

  Tale { cover: cover_of(db, user, id, story), passages, threads }
}

// Whether the turn resolves a thread that isn't gone.
spec fn ties_up_thread(told: Story, turn: Turn) -> Bool {
  turn.resolves is some(opened_in) and told.turns.get(opened_in - 1)?.is_struck != true
}

// Where each thread that isn't gone was opened and resolved, oldest first.
fn thread_ends(story: Story) -> List<(Int, Int)> {
  spec turns = story.turns
  claim result.size == turns.count(turn => ties_up_thread(story, turn))
  claim every ends in result {
    turns.get(ends.1 - 1)?.resolves == ends.0 and not story.is_struck(ends.0)
  }

  claim every i in 0..turns.size {
    if ties_up_thread(story, turns[i]) {
      any ends in result { ends.1 == i + 1 }
    }
  }

  var found = List<(Int, Int)>()
  for index, turn in story.turns {
    if turn.resolves is some(opened_in) and not story.is_struck(opened_in) {
      found.push((opened_in, index + 1))
    }
  }

  found.sort_by(ends => ends.0)
  found
}

export mutation mark_opened(user: User, edit db: State, edit tx: Tx, id: Text) {
  _ = access.own_tale(db, user, id)
  if not db.opened.has((user.id, id)) { db.opened.insert((user.id, id), tx.now) }
}

export mutation set_applause(
  user: User,
  edit db: State,
  edit tx: Tx,
  id: Text,
  number: Int,
  is_given: Bool,
) {
  spec is_fellow_author =
    (old db.stories).row(id) is some(tale) and state.is_fellow_author(tale, number, user.id)
  spec is_struck = (old db.stories).row(id)?.turn(number)?.is_struck == true
  claim succeeds == (is_fellow_author and not is_struck)
  claim if succeeds { db.applause.has((id, number, user.id)) == is_given }
  claim db.applause.differs_only_at(old db.applause, (id, number, user.id))

  if not access.may_applaud(user, access.own_tale(db, user, id), number) {
    fail calls.forbidden(
      "You can only applaud a passage that someone else wrote, and that isn't struck."
    )
  }

  key = (id, number, user.id)
  if is_given { db.applause.put(key, tx.now) } else { db.applause.remove(key) }
}

fn applause_for(db: State, user: User, id: Str, story: Story, number: Int) -> Applause {
  Applause {
    count: db.applause.count_under((id, number)),
    is_given: db.applause.has((id, number, user.id)),
    may_give: access.may_applaud(user, story, number),
  }
}

// This is inline so that the proof of `finds_every_word` can see into it.
inline fn cover_of(db: State, user: User, id: Str, story: Story) -> Cover {
  Cover {
    id,
    title: story.title,
    authors: story.author_ids().map(author_id => name_of(db, author_id)),
    opening: access.passage_text(db, user, id, 1).map(text => opening_of(text)),
    finished_at: story.last_written_at(),
    is_new: not db.opened.has((user.id, id)),
  }
}

fn opening_of(passage: Str) -> Text {
  unicode.truncate(passage.words().list().join(" "), opening_size)
}

// A tale lacks only struck words. Nothing calls this, since it's only here to be proved.
pub fn finds_every_word(user: User, db: State, id: Text) -> Tale {
  proved require db.is_valid()
  claim never panics
  claim if succeeds and db.stories.row(id) is some(told) {
    every i, passage in result.passages { (passage.text is none) == told.turns.get(i)?.is_struck }
  }

  read(user, db, id)
}

// Finished tales, as their authors read them.
import calls
import unicode
import server/backend { Tx, User }
import ./access
import ./account { name_of }
import ./reports { mark_for, ReportMark }
import ./rules
import ./secrets { may_read_tale, saved_words }
import ./state { State }
import ./story { Story, Turn }

// `is_new` lasts until the user has opened the tale.
pub data Cover {
  key id: Text,
  title: Text,
  authors: List<Text>,
  opening: Text,
  finished_at: Moment,
  is_new: Bool,
}

pub data Applause { count: Int, is_given: Bool, may_give: Bool }

pub data TalePassage {
  key number: Int,
  author: Text,
  text: Text,
  applause: Applause,
  mark: ReportMark,
}

pub data Thread { key opened_in: Int, resolved_in: Int, text: Text }

// The oldest thread comes first.
pub data Tale { cover: Cover, passages: List<TalePassage>, threads: List<Thread> }

const opening_size = 150

// The newest comes first.
export query shelf(user: User, db: State) -> List<Cover> {
  claim succeeds and every cover in result { may_read_tale(db, user.id, cover.id) }
  claim succeeds and every id: Text {
    if may_read_tale(db, user.id, id) {
      any cover in result { cover.id == id }
    }
  }

  covers = access.own_tales(db, user).map(((id, story)) => cover_of(db, user, id, story))
  covers.sorted_by(cover => cover.finished_at).reversed()
}

export query read(user: User, db: State, id: Text) -> Tale {
  claim succeeds == may_read_tale(db, user.id, id)
  claim if succeeds {
    result.passages.size == db.stories.row(id)?.length and every i, passage in result.passages {
      passage.number == i + 1 and passage.text == saved_words(db, id, i + 1)?.text
    }
  }

  claim if succeeds and db.stories.row(id) is some(told) {
    result.threads.size == told.turns.count(turn => turn.resolves is not none)
      and every thread in result.threads {
        told.turns.get(thread.resolved_in - 1)?.resolves == thread.opened_in
          and thread.text == saved_words(db, id, thread.opened_in)?.thread
      }
  }

  // The count above would let one thread be listed twice, in another's place.
  claim if succeeds and db.stories.row(id) is some(told) {
    every i in 0..told.turns.size {
      if told.turns[i].resolves is not none {
        any thread in result.threads { thread.resolved_in == i + 1 }
      }
    }
  }

  story = access.own_tale(db, user, id)
  passages = List.filled_by(story.turns.size, index => TalePassage {
    number: index + 1,
    author: name_of(db, story.turns[index].author_id),
    text: text_of(db, user, id, index + 1),
    applause: applause_for(db, user, id, story, index + 1),
    mark: mark_for(db, user, id, story, index + 1),
  })

  threads = thread_ends(story.turns).map(((opened_in, resolved_in)) => Thread {
    opened_in,
    resolved_in,
    text: access.thread_text(db, user, id, opened_in) else panic("an author sees each thread"),
  })

  Tale { cover: cover_of(db, user, id, story), passages, threads }
}

// Where each resolved thread was opened and resolved, oldest first.
fn thread_ends(turns: [Turn]) -> List<(Int, Int)> {
  claim result.size == turns.count(turn => turn.resolves is not none)
  claim every ends in result { turns.get(ends.1 - 1)?.resolves == ends.0 }
  claim every i in 0..turns.size {
    if turns[i].resolves is not none {
      any ends in result { ends.1 == i + 1 }
    }
  }

  var found = List<(Int, Int)>()
  for index, turn in turns {
    if turn.resolves is some(opened_in) { found.push((opened_in, index + 1)) }
  }

  found.sort_by(ends => ends.0)
  found
}

export mutation mark_opened(user: User, edit db: State, edit tx: Tx, id: Text) {
  _ = access.own_tale(db, user, id)
  if not db.opened.has((user.id, id)) { db.opened.insert((user.id, id), tx.now) }
}

export mutation set_applause(
  user: User,
  edit db: State,
  edit tx: Tx,
  id: Text,
  number: Int,
  is_given: Bool,
) {
  spec is_fellow_author =
    (old db.stories).row(id) is some(tale) and rules.is_fellow_author(tale, number, user.id)
  claim succeeds == is_fellow_author
  claim if succeeds { db.applause.has((id, number, user.id)) == is_given }
  claim db.applause.differs_only_at(old db.applause, (id, number, user.id))

  if not access.may_applaud(user, access.own_tale(db, user, id), number) {
    fail calls.forbidden("You can only applaud a passage that someone else wrote.")
  }

  key = (id, number, user.id)
  if is_given { db.applause.put(key, tx.now) } else { db.applause.remove(key) }
}

fn applause_for(db: State, user: User, id: Str, story: Story, number: Int) -> Applause {
  Applause {
    count: db.applause.count_under((id, number)),
    is_given: db.applause.has((id, number, user.id)),
    may_give: access.may_applaud(user, story, number),
  }
}

// This and `text_of` are inline so that the proof of `finds_every_word` can see into them.
inline fn cover_of(db: State, user: User, id: Str, story: Story) -> Cover {
  Cover {
    id,
    title: story.title,
    authors: story.author_ids().map(author_id => name_of(db, author_id)),
    opening: opening_of(text_of(db, user, id, 1)),
    finished_at: story.last_written_at(),
    is_new: not db.opened.has((user.id, id)),
  }
}

fn opening_of(passage: Str) -> Text {
  unicode.truncate(passage.words().list().join(" "), opening_size)
}

inline fn text_of(db: State, user: User, id: Str, number: Int) -> Text {
  access.passage_text(db, user, id, number) else panic("an author sees each passage")
}

// A tale's words are never missing. Nothing calls this, since it's only here to be proved.
pub fn finds_every_word(user: User, db: State, id: Text) {
  proved require db.is_valid()
  claim never panics

  _ = read(user, db, id)
}

// What every writer may know about the stories.
import server/backend { Now, User }
import ./access
import ./account { name_of }
import ./refusal { Refusal }
import ./secrets { may_read_passage, saved_words }
import ./state { State }
import ./story { Pace, Story }

pub data Holder { name: Text, until: Moment }

pub data Summary {
  key id: Text,
  title: Text,
  length: Int,
  pace: Pace,
  written: Int,
  open_threads: Int,
  last_author: Text?,
  last_written_at: Moment,
  holder: Holder?,
  claim_refusal: Refusal?,  // It's none if the user may claim the story.
}

// One writer's leg of the relay. It has `text` only if the user may read that.
pub data Leg { key number: Int, author: Text, written_at: Moment, text: Text?, is_struck: Bool }

pub data Progress { summary: Summary, legs: List<Leg>, is_author: Bool }

pub fn holder_of(db: State, story: Story) -> Holder? {
  story.hold.map(hold => Holder { name: name_of(db, hold.writer_id), until: hold.until })
}

fn summarize(db: State, user: User, id: Str, story: Story, now: Moment) -> Summary {
  Summary {
    id,
    title: story.title,
    length: story.length,
    pace: story.pace,
    written: story.turns.size,
    open_threads: story.open_threads.size,
    last_author: story.turns.last().map(turn => name_of(db, turn.author_id)),
    last_written_at: story.last_written_at(),
    holder: holder_of(db, story),
    claim_refusal: access.claim_refusal(db, user, id, story, now),
  }
}

export query lobby(user: User, db: State, now: Now) -> List<Summary> {
  // A story that dropped out of the lobby would never be finished.
  claim succeeds and every id: Text {
    if db.stories.row(id) is some(told) and told.turns.size < told.length {
      any listed in result { listed.id == id }
    }
  }

  access.unfinished_stories(db, user).map(((id, story)) => summarize(db, user, id, story, now))
}

export query progress(user: User, db: State, now: Now, id: Text) -> Progress {
  claim succeeds == (db.stories.row(id) is not none)
  claim if succeeds {
    result.legs.size == db.stories.row(id)?.turns.size and every i, leg in result.legs {
      leg.number == i + 1
        and leg.text
          == if may_read_passage(db, user.id, id, i + 1) {
            saved_words(db, id, i + 1)?.text
          } else {
            none
          }
    }
  }

  story = access.story(db, id)
  legs = List.filled_by(story.turns.size, index => Leg {
    number: index + 1,
    author: name_of(db, story.turns[index].author_id),
    written_at: story.turns[index].written_at,
    text: access.passage_text(db, user, id, index + 1),
    is_struck: story.turns[index].is_struck,
  })

  Progress {
    summary: summarize(db, user, id, story, now),
    legs,
    is_author: story.has_author(user.id),
  }
}

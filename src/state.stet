// What the server saves. Rows are held in memory, and each change is synced to a log on disk before
// the reply is sent. rules.stet says which changes are allowed.
import server/private_rows { Private }
import server/saved_state { Checks, Tx }
import server/store
import ../share/limits { max_passage_size }
import ./story { History, Story, Turn }

part rules, rules/pen_names, rules/invitations, rules/stories, rules/passages, rules/strikes
part rules/reports, rules/holds, rules/claims, rules/tales, rules/matching

// A form shows the message that follows each `where`.
pub type UserName = Text
  where not it.is_blank() and it.char_count() <= 100, "Enter a name of up to 100 characters."

pub type PassageText = Text
  where not it.is_blank() and it.char_count() <= max_passage_size,
    "Write a passage of up to 2,000 characters."

pub type ThreadText = Text
  where not it.is_blank() and it.char_count() <= 80, "Name the thread in up to 80 characters."

// `thread` is the one that this passage opens.
pub data Passage { text: PassageText, thread: ThreadText? }

pub table Reason | label: Str {
  spam           | "Spam"
  abuse          | "Abuse"
  nonsense       | "Nonsense"
}

pub data Report { reporter_id: Text, reason: Reason }

// One passage's open reports, which are decided together. The id tells them from any later ones, on
// that passage or on one that has taken its place. `shown_to` has the moderators who have asked for
// the words.
pub data Case { id: Text, opened_at: Moment, reports: List<Report> = [], shown_to: List<Text> = [] }

pub data StoryIndexes {
  unfinished: store.Index<Moment>,
  holder: store.Index<Text>,
  tale_author: store.Index<Text>,
}

pub StoryIndexes is store.Indexes<Text, Story> {
  fn add_keys(edit self, _id: Text, story: Story) {
    claim every writer_id: Text {
      @tale_author.has(writer_id)
        == ((old @tale_author).has(writer_id)
          or (story.is_finished() and story.has_author(writer_id)))
    }

    claim every writer_id: Text {
      @holder.has(writer_id) == ((old @holder).has(writer_id) or story.is_held_by(writer_id))
    }

    claim if story.turns.size < story.length { @unfinished.has(story.last_written_at()) }

    if story.is_finished() {
      for author_id in story.author_ids() { @tale_author.add(author_id) }
    } else {
      @unfinished.add(story.last_written_at())
    }

    // This key is unique, so nobody can hoard stories.
    if story.hold is some(hold) { @holder.add_unique(hold.writer_id) }
  }
}

// Who last sent an invitation, and their count in `State.revocations` at the time. Its link works
// only while that's still their count.
pub data Inviter { id: Text, revocations: Int }

pub Inviter is store.Row { revocations as "demotions" }

pub data InviterIndexes { inviter: store.Index<Text> }

pub InviterIndexes is store.Indexes<Text, Inviter> {
  fn add_keys(edit self, _member_id: Text, inviter: Inviter) { @inviter.add(inviter.id) }
}

pub type State {
  // By user id. Show these to others, and not email addresses.
  pub names: store.Table<Text, UserName> = store.Table(),
  pub stories: store.Table<Text, Story, store.InMemory, StoryIndexes> = store.Table(),  // by id

  // By story and number. Each belongs to its author, and only access.stet can look inside one.
  pub passages: store.Table<(Text, Int), Private<Passage>> = store.Table(),

  // The numbers of the passages that each writer has claimed, by story and user.
  pub claimed: store.Table<(Text, Text), List<Int>> = store.Table(),

  // How many turns each writer had missed when they were last let back in, by story and user.
  pub forgiven: store.Table<(Text, Text), Int> = store.Table(),

  // When each author first opened a finished tale, by user and story.
  pub opened: store.Table<(Text, Text), Moment> = store.Table(),

  // When someone applauded a passage, by story, number and user.
  pub applause: store.Table<(Text, Int, Text), Moment> = store.Table(),

  // By story and number. A decision removes the row.
  pub cases: store.Table<(Text, Int), Case> = store.Table(),

  // When someone reported a passage, by story, number and user. This outlasts a dismissal.
  pub reported: store.Table<(Text, Int, Text), Moment> = store.Table(),

  // When a moderator was last shown a reported passage, by story and user.
  pub peeked: store.Table<(Text, Text), Moment> = store.Table(),

  // By the invited user's id, until they accept. An earlier release's invitations have no row.
  pub inviters: store.Table<Text, Inviter, store.InMemory, InviterIndexes> = store.Table(),

  // How many times someone's invitations have been revoked, by user id. That happens whenever
  // they're disabled or have their role lowered.
  pub revocations: store.Table<Text, Int> = store.Table(),
}

pub State is store.Tables { revocations as "demotions" }

pub fn State.passages_claimed(self, id: Str, writer_id: Str) -> List<Int> {
  @claimed.get((id, writer_id)) else []
}

pub fn State.history(self, id: Str, writer_id: Str) -> History {
  History {
    claimed: @passages_claimed(id, writer_id),
    forgiven: @forgiven.get((id, writer_id)) else 0,
    has_peeked: @peeked.has((id, writer_id)),
  }
}

pub fn State.as_inviter(self, id: Str) -> Inviter {
  Inviter { id, revocations: @revocations.get(id) else 0 }
}

pub const database = saved_state.Database<State>.new()

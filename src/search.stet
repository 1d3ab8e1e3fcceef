// Finding a story by a few of its words. A search looks only in what its writer may read, since
// even a count would let them test guesses at the rest.
import server/backend { User }
import ./access
import ./new_text { SearchText }
import ./phrase { Phrase }
import ./secrets { may_read_passage, may_read_tale, may_read_thread, saved_words }
import ./state { State }
import ./story { Story }

pub type Shown = words(Text) | thread(Text)

pub data FoundPassage { number: Int, shown: Shown }

// There's no `passage` if only the title matches.
pub data FoundStory { key id: Text, title: Text, passage: FoundPassage?, is_on_shelf: Bool }

// `total` includes the stories that aren't listed.
pub data Results { listed: List<FoundStory>, total: Int }

const max_listed = 20

// The story that was written in or started most recently comes first.
export query find(user: User, db: State, text: SearchText) -> Results {
  claim succeeds and result.listed.size == min(result.total, 20)
  claim succeeds and every found in result.listed { is_right(db, user.id, found, Phrase(text)) }
  claim succeeds and every id: Text {
    if result.total <= 20 and story_has(db, user.id, id, Phrase(text)) {
      any found in result.listed { found.id == id }
    }
  }

  wanted = Phrase(text)
  outcomes =
    access.newest_stories(db, user).map(((id, story)) => match_story(db, user, id, story, wanted))
  found = outcomes.filter_map(outcome => outcome)
  Results { listed: found.first_items(max_listed), total: found.size }
}

// This is public for privacy.stet's proof.
pub fn match_story(db: State, user: User, id: Str, story: Story, wanted: Phrase) -> FoundStory? {
  spec is_saved = identical(db.stories.row(id), some(story))
  claim if is_saved { (result is not none) == story_has(db, user.id, id, wanted) }
  claim if is_saved and result is some(found) {
    found.id == id and is_right(db, user.id, found, wanted)
  }

  passage = earliest_match(readable_words(db, user, id, story), wanted)
  if passage is none and not wanted.is_in(story.title) { return none }
  FoundStory { id, title: story.title, passage, is_on_shelf: access.is_on_shelf(user, story) }
}

// What the writer may read of one passage.
data Readable { text: Text?, thread: Text? }

// These are fetched first, since privacy.stet's proof can't follow a loop that reads them.
fn readable_words(db: State, user: User, id: Str, story: Story) -> List<Readable> {
  claim if identical(db.stories.row(id), some(story)) {
    result.size <= story.turns.size and every number in 1..=story.turns.size {
      (saved, got) = (saved_words(db, id, number), result.get(number - 1))
      got?.text == (if may_read_passage(db, user.id, id, number) { saved?.text } else { none })
        and got?.thread
          == (if may_read_thread(db, user.id, id, number) { saved?.thread } else { none })
    }
  }

  // This only saves time. The calls below would give any other writer nothing, as the claim shows.
  is_involved = story.has_author(user.id) or story.is_held_by(user.id)
  count = if is_involved { story.turns.size } else { 0 }
  List.filled_by(count, index => Readable {
    text: access.passage_text(db, user, id, index + 1),
    thread: access.thread_text(db, user, id, index + 1),
  })
}

fn earliest_match(passages: [Readable], wanted: Phrase) -> FoundPassage? {
  claim if result is some(found) {
    1 <= found.number <= passages.size
      and passages[found.number - 1].has(wanted)
      and passages[found.number - 1].shown_for(wanted) == found.shown
  }

  claim every number in 1..(result?.number else passages.size + 1) {
    not passages[number - 1].has(wanted)
  }

  index = try passages.find_where(passage => passage.has(wanted))
  FoundPassage { number: index + 1, shown: passages[index].shown_for(wanted) }
}

fn Readable.has(self, wanted: Phrase) -> Bool {
  (@text is some(text) and wanted.is_in(text)) or (@thread is some(name) and wanted.is_in(name))
}

fn Readable.shown_for(self, wanted: Phrase) -> Shown {
  if @text is some(text) and wanted.excerpt_from(text) is some(excerpt) { return :words(excerpt) }
  :thread(@thread else panic("if its words don't match, its thread does"))
}

// ## What the claims mean

spec fn words_have(db: State, writer_id: Str, id: Str, number: Int, wanted: Phrase) -> Bool {
  may_read_passage(db, writer_id, id, number)
    and saved_words(db, id, number) is some(saved)
    and wanted.is_in(saved.text)
}

spec fn thread_has(db: State, writer_id: Str, id: Str, number: Int, wanted: Phrase) -> Bool {
  may_read_thread(db, writer_id, id, number)
    and saved_words(db, id, number)?.thread is some(name)
    and wanted.is_in(name)
}

spec fn passage_has(db: State, writer_id: Str, id: Str, number: Int, wanted: Phrase) -> Bool {
  words_have(db, writer_id, id, number, wanted) or thread_has(db, writer_id, id, number, wanted)
}

spec fn story_has(db: State, writer_id: Str, id: Str, wanted: Phrase) -> Bool {
  db.stories.row(id) is some(told)
    and (wanted.is_in(told.title)
      or any number in 1..=told.turns.size { passage_has(db, writer_id, id, number, wanted) })
}

spec fn is_shown_right(
  db: State,
  writer_id: Str,
  id: Str,
  number: Int,
  shown: Shown,
  wanted: Phrase,
) -> Bool {
  saved = saved_words(db, id, number) else return false
  if words_have(db, writer_id, id, number, wanted) {
    shown is :words(excerpt) and wanted.excerpt_from(saved.text) == excerpt
  } else {
    thread_has(db, writer_id, id, number, wanted)
      and shown is :thread(name)
      and saved.thread == name
  }
}

spec fn is_right(db: State, writer_id: Str, found: FoundStory, wanted: Phrase) -> Bool {
  told = db.stories.row(found.id) else return false
  story_has(db, writer_id, found.id, wanted)
    and found.title == told.title
    and found.is_on_shelf == may_read_tale(db, writer_id, found.id)
    and (if found.passage is some(first) {
      is_shown_right(db, writer_id, found.id, first.number, first.shown, wanted)
    })
    and every number in 1..(found.passage?.number else told.turns.size + 1) {
      not passage_has(db, writer_id, found.id, number, wanted)
    }
}

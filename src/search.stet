// Finding a story by a few of its words. A search looks only in what its writer may read, since
// even a count would let them test guesses at the rest.
import server/backend { User }
import ./access
import ./new_text { SearchText }
import ./phrase { Phrase }
import ./state { State }
import ./story { Story }

pub type Shown = words(Text) | thread(Text)

pub data FoundPassage { number: Int, shown: Shown }

// There's no `passage` if only the title matches.
pub data FoundStory { key id: Text, title: Text, passage: FoundPassage?, is_on_shelf: Bool }

// `total` includes the stories that aren't listed.
pub data Results { listed: List<FoundStory>, total: Int }

const max_listed = 20

// The story that was written in or started most recently comes first.
export query find(user: User, db: State, text: SearchText) -> Results {
  wanted = Phrase(text)
  found = access.newest_stories(db, user)
    .filter_map(((id, story)) => match_story(db, user, id, story, wanted))
  Results { listed: found.first_items(max_listed), total: found.size }
}

fn match_story(db: State, user: User, id: Str, story: Story, wanted: Phrase) -> FoundStory? {
  passage = earliest_match(db, user, id, story, wanted)
  if passage is none and not wanted.is_in(story.title) { return none }
  FoundStory { id, title: story.title, passage, is_on_shelf: access.is_on_shelf(user, story) }
}

fn earliest_match(db: State, user: User, id: Str, story: Story, wanted: Phrase) -> FoundPassage? {
  if not access.may_read_some_of(user, story) { return none }
  for number in 1..=story.turns.size {
    if match_passage(db, user, id, number, wanted) is some(shown) {
      return FoundPassage { number, shown }
    }
  }

  none
}

fn match_passage(db: State, user: User, id: Str, number: Int, wanted: Phrase) -> Shown? {
  if access.passage_text(db, user, id, number) is some(text)
      and wanted.excerpt_from(text) is some(excerpt) {
    return :words(excerpt)
  }

  name = try access.thread_text(db, user, id, number)
  if wanted.is_in(name) { :thread(name) } else { none }
}

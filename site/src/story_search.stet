// The lobby's search box, and what it finds.
import ../../share/legible { is_all_space }
import ../../share/limits { max_search_size }
import ../../src/search { FoundStory, Results }

// `children` is drawn while the box is blank.
pub view StorySearch(edit text: Text, children: view()) {
  live is_blank = is_all_space(@text)
  live is_refused = not @is_blank and @text.char_count() > max_search_size

  <div class="search" role="search">
    <input
      type="search"
      aria-label="Find a story"
      placeholder="Find a story by a few of its words"
      aria-invalid={@is_refused}
      aria-describedby="search-note"
      value={edit @text}
    />
    <div id="search-note" aria-live="polite">
      if @is_refused {
        <small class="field-error">"Search for up to {max_search_size} characters."</small>
      } else if not @is_blank {
        <small class="muted">
          "This looks in every title, and in the words that you may read."
        </small>
      }
    </div>
  </div>
  if @is_blank { children() } else if not @is_refused { <Matches text={@text}/> }
}

// The last results aren't kept while the next load, since they may not have the new text.
view Matches(text: Text) {
  live results = Server.search.find(text)

  <section id="results">
    <p role="status">
      if @results is some(found) {
        {count_of(found)}
      } else {
        {@results.failure?.message else "Searching…"}
      }
    </p>
    if @results is some(found) {
      <ul class="cards">
        for story in found.listed { <MatchCard story={story}/> }
      </ul>
    }
  </section>
}

fn count_of(found: Results) -> Text {
  if found.total == 0 { return "No story matches." }
  count = found.total.with_noun("story matches.", "stories match.")
  if found.listed.size < found.total {
    "{count} Here are the latest {found.listed.size}."
  } else {
    count
  }
}

view MatchCard(story: FoundStory) {
  <li class="card">
    <h2>
      if story.is_on_shelf {
        <a href="/tales/{story.id}">{story.title}</a>
      } else {
        <a href="/stories/{story.id}">{story.title}</a>
      }
    </h2>
    if story.passage is some(passage) {
      match passage.shown {
        :words(excerpt) => {
          <p class="eyebrow">"Passage {passage.number}"</p>
          <p class="excerpt">{excerpt}</p>
        }
        :thread(name) => {
          <p class="eyebrow">"Passage {passage.number} opened the thread"</p>
          <p class="excerpt">{name}</p>
        }
      }
    }
  </li>
}

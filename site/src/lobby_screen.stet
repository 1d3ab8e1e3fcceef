// The first screen, with every story that's still being written.
import drafts
import ../../src/account
import ../../src/stories { Summary }
import ../../src/tales { Cover }
import ./shell { Shell }
import ./start_story { StartStory }
import ./story_parts { ClaimButton, Facts, Standing, Stitches }
import ./story_search { StorySearch }
import ./welcome { HowToPlay }

view LobbyScreen(edit search: Text = "") at "/" in Shell {
  live unfinished = await Server.stories.lobby()
  live is_moderator = await Server.account.is_moderator()
  live shelf = await Server.tales.shelf()
  live held = @unfinished.first_where(story => story.claim_refusal is some(:already_yours))
  live waiting = @unfinished.filter(story => story.claim_refusal is none | some(:holds_another))
  live elsewhere = @unfinished.filter(
    story => story.claim_refusal is some(:held)
      | some(:wrote_last)
      | some(:seen_too_much)
      | some(:has_peeked)
  )

  <header>
    <hgroup>
      <h1>"Pick up a story"</h1>
      <p>"You'll see its last passage and its open threads, and nothing else."</p>
    </hgroup>
    if @is_moderator { <StartStory/> }
  </header>
  <StorySearch text={edit @search}>
    if @held is some(story) { <YourTurn story={story}/> }
    if @shelf.first_where(cover => cover.is_new) is some(cover) { <JustFinished cover={cover}/> }
    <UnsentWords unfinished={@unfinished} held_id={@held?.id}/>

    <section id="waiting">
      <h2>"Waiting for a writer"</h2>
      if @waiting.is_empty() {
        <p class="empty">
          "No story needs you just now. One will appear here as soon as it's started or passed on."
        </p>
      } else {
        if @held is not none {
          <p class="muted">"You can claim another once you've passed yours on."</p>
        }
        <StoryCards listed={@waiting}/>
      }
    </section>
    if not @elsewhere.is_empty() {
      <section id="elsewhere"><h2>"In other hands"</h2><StoryCards listed={@elsewhere}/></section>
    }
    if @shelf.is_empty() { <HowToPlay/> }
  </StorySearch>
}

view YourTurn(story: Summary) {
  <div class="banner" id="your-turn">
    <div>
      <p class="eyebrow">"Your turn · passage {story.written + 1} of {story.length}"</p>
      <h2>{story.title}</h2>
    </div>
    <a class="button primary" href="/stories/{story.id}">"Keep writing"</a>
  </div>
}

view JustFinished(cover: Cover) {
  <div class="banner" id="just-finished">
    <div><p class="eyebrow">"A tale of yours is finished"</p><h2>{cover.title}</h2></div>
    <a class="button primary" href="/tales/{cover.id}">"See how it turned out"</a>
  </div>
}

// Only a story's own screen shows what was typed for it, and once the story has been finished or
// deleted, nothing else leads there.
view UnsentWords(unfinished: List<Summary>, held_id: Text?) {
  live ids = stories_with_drafts().filter(id => id != held_id)

  if not @ids.is_empty() {
    <div class="banner" id="unsent">
      <div>
        <p class="eyebrow">"Words that you didn't send"</p>
        for id in @ids {
          title = unfinished.first_where(story => story.id == id)?.title
          <p>
            <a href="/stories/{id}">{title else "A story that has been finished or deleted"}</a>
          </p>
        }
      </div>
    </div>
  }
}

fn stories_with_drafts() -> List<Text> {
  var ids = List<Text>()
  for draft in drafts.on_other_screens() {
    if draft.path.strip_prefix("/stories/") is some(id) and not ids.has(id) { ids.push(id) }
  }

  ids
}

view StoryCards(listed: List<Summary>) {
  <ul class="cards">
    for story in listed {
      <li class="card story-card">
        <h3><a href="/stories/{story.id}">{story.title}</a></h3>
        <Stitches story={story}/>
        <Facts story={story}/>
        <footer><Standing story={story}/><ClaimButton story={story}/></footer>
      </li>
    }
  </ul>
}

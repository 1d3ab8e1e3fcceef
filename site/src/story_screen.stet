// One story. Its holder gets the writing desk, and everyone else sees how far the relay has come.
import avatar { Avatar }
import widgets/relative_time { RelativeTime }
import ../../src/stories { Leg, Summary }
import ../../src/turns
import ./shell { Shell }
import ./story_parts { ClaimButton, Facts, Standing, Stitches, struck_notice }
import ./writing_desk { WritingDesk }

view StoryScreen(id: Text) at "/stories/{id}" in Shell {
  live progress = await Server.stories.progress(id)
  live desk = await Server.turns.desk(id)
  live story = @progress.summary

  <title>{@story.title}</title>
  <div class="heading">
    <h1>{@story.title}</h1>
    <Stitches story={@story}/>
    <Facts story={@story}/>
  </div>
  if @desk is some(desk) {
    <WritingDesk story={@story} desk={desk}/>
  } else if @story.written == @story.length {
    <Finished id={id} is_author={@progress.is_author}/>
  } else {
    <NextMove story={@story}/>
    <ol class="legs">
      for leg in @progress.legs { <LegRow leg={leg}/> }
    </ol>
  }
}

view NextMove(story: Summary) {
  <div class="banner" role="status">
    <Standing story={story}/>
    <ClaimButton story={story} is_primary={true}/>
    if story.claim_refusal is some(:holds_another) { <a href="/">"You hold another story"</a> }
  </div>
}

view Finished(id: Str, is_author: Bool) {
  <div class="banner" role="status">
    if is_author {
      <p>"The tale is finished, with every thread tied up."</p>
      <a class="button primary" href="/tales/{id}">"Unfold the whole tale"</a>
    } else {
      <p>"This tale is finished. Only its authors can read it."</p>
    }
  </div>
}

view LegRow(leg: Leg) {
  <li>
    <Avatar name={leg.author}/>
    <div>
      <p>
        <strong>"{leg.number}. {leg.author}"</strong>
        <small class="muted">" · " <RelativeTime at={leg.written_at} is_past={true}/></small>
      </p>
      if leg.text is some(text) {
        <p class="prose">{text}</p>
      } else if leg.is_struck {
        <p class="prose struck">{struck_notice}</p>
      } else {
        <p class="prose folded">"Folded away"</p>
      }
    </div>
  </li>
}

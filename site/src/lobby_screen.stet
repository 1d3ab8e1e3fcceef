// The first screen, with every story that's still being written.
import ../../src/account
import ../../src/stories
import ./shell { Shell }
import ./start_story { StartStory }

view LobbyScreen() at "/" in Shell {
  live unfinished = await Server.stories.lobby()
  live is_moderator = await Server.account.is_moderator()

  <header>
    <h1>"Pick up a story"</h1>
    if @is_moderator { <StartStory/> }
  </header>
  <ul>
    for story in @unfinished { <li class="card story-card"><h3>{story.title}</h3></li> }
  </ul>
}

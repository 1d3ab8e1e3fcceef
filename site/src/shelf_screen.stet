// The finished tales that the user helped to write.
import locale
import ../../share/legible
import ../../src/tales { Cover }
import ./shell { Shell }
import ./story_parts { struck_notice }

view ShelfScreen() at "/tales" in Shell {
  live covers = await Server.tales.shelf()

  <title>"Your tales"</title>
  <header>
    <hgroup>
      <h1>"Your tales"</h1>
      <p>"Every thread tied up. Only you and your fellow authors can read these."</p>
    </hgroup>
  </header>
  if @covers.is_empty() {
    <div class="empty">
      <p>"Write a passage, and the whole tale will appear here when it's finished."</p>
      <a class="button" href="/">"Pick up a story"</a>
    </div>
  }
  <ul class="cards">
    for cover in @covers { <TaleCard cover={cover}/> }
  </ul>
}

view TaleCard(cover: Cover) {
  <li class="card">
    <h2><a href="/tales/{cover.id}">{cover.title}</a></h2>
    <p class="byline muted">"By {locale.list(cover.authors)}"</p>
    <p class="opening" class.struck={cover.opening is none}>{cover.opening else struck_notice}</p>
    <footer>
      <small class="muted">"Finished {locale.moment_date(cover.finished_at)}"</small>
      if cover.is_new { <span class="badge primary">"New"</span> }

      // A title from before they had to show may leave nothing to click.
      if not legible.shows(cover.title) { <a href="/tales/{cover.id}">"Read it"</a> }
    </footer>
  </li>
}

// A finished tale, with its authors and its threads in the margin.
import browser
import icons { Icon }
import locale
import ../../src/tales { Tale, TalePassage }
import ./report_menu { ReportMenu }
import ./shell { Shell }
import ./story_parts { struck_notice, thread_color }
import ./weave { Weave }

view TaleScreen(id: Text) at "/tales/{id}" in Shell {
  live tale = await Server.tales.read(id)
  live cover = @tale.cover

  task mark_opened {
    if @cover.is_new { await Server.tales.mark_opened(id) }
  }

  <title>{@cover.title}</title>
  <article class="card tale">
    <div class="title-page">
      <p class="eyebrow">"Finished {locale.moment_date(@cover.finished_at, :long)}"</p>
      <h1>{@cover.title}</h1>
      <p class="byline">"By {locale.list(@cover.authors)}"</p>
    </div>
    for passage in @tale.passages { <PassageRow tale={@tale} passage={passage}/> }
    <p class="the-end">"The End"</p>
    if not @tale.threads.is_empty() {
      <Weave length={@tale.passages.size} threads={@tale.threads}/>
    }
  </article>
  <div class="row keepsakes">
    <button class="ghost" on.click={Window.print()}><Icon name={icons.printer}/>"Print"</button>
    <button
      class="ghost"
      on.click={Files.download(File([plain_text(@tale)], "{@cover.title}.txt"))}
    >
      <Icon name={icons.download}/>"Download"
    </button>
  </div>
}

view PassageRow(tale: Tale, passage: TalePassage) {
  <div class="passage" id="passage-{passage.number}">
    <p class="prose" class.struck={passage.text is none}>{passage.text else struck_notice}</p>
    <div class="margin">
      <div class="row credit">
        <p><strong>"{passage.number}. {passage.author}"</strong></p>
        <ApplauseButton id={tale.cover.id} passage={passage}/>
        <ReportMenu
          id={tale.cover.id}
          number={passage.number}
          mark={passage.mark}
          subject="passage {passage.number}"
        />
      </div>
      for thread in tale.threads {
        color = thread_color(thread.opened_in)
        if thread.resolved_in == passage.number {
          <p class="note {color}">"Resolves: {thread.text}"</p>
        }
        if thread.opened_in == passage.number {
          <p class="note opens {color}">"Opens: {thread.text}"</p>
        }
      }
    </div>
  </div>
}

// On a writer's own passage, this only shows the count.
view ApplauseButton(id: Str, passage: TalePassage) {
  live applause = passage.applause

  if @applause.may_give or @applause.count > 0 {
    <button
      class="ghost small applause"
      aria-label="Applaud passage {passage.number}, {@applause.count} so far"
      aria-pressed={@applause.is_given}
      disabled={not @applause.may_give}
      on.click={await Server.tales.set_applause(id, passage.number, not @applause.is_given)}
    >
      <Icon name={icons.heart}/>
      if @applause.count > 0 { "{@applause.count}" }
    </button>
  }
}

fn plain_text(tale: Tale) -> Text {
  body = tale.passages.map(passage => passage.text else struck_notice).join("\n\n")
  "{tale.cover.title}\nBy {locale.list(tale.cover.authors)}\n\n{body}\n"
}

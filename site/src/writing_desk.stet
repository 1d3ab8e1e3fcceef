// Where a story's holder writes its next passage.
import drafts
import editing { Draft }
import icons { Icon }
import router
import widgets/dialog
import widgets/toasts
import ../../share/limits { max_passage_size }
import ../../src/stories { Summary }
import ../../src/turns { Desk, Submission }
import ./countdown { Countdown }
import ./report_menu { ReportMenu }
import ./thread_fields { NewThreadField, ResolveChoice, fill_in_threads }

const last_chance =
  "Missing this turn would shut you out of this story, until a moderator lets you back in."

pub view WritingDesk(story: Summary, desk: Desk) {
  live is_ending = desk.number == story.length
  var draft = Draft<Submission>.blank()

  // A passage can't be taken back, so only its button sends it. Enter in a field submits the form,
  // which therefore does nothing, and would press the button too if that were a submit button.
  <form class="desk" edits={edit @draft} key={desk.number} on.submit={} novalidate>
    <LastPassage id={story.id} desk={desk} author={story.last_author else ""}/>

    // On a phone too, the writer has to see the threads before they begin.
    <aside class="stack">
      if story.holder is some(holder) { <Countdown until={holder.until}/> }
      if desk.is_last_chance { <p class="alert warning">{last_chance}</p> }
      <ResolveChoice id={story.id} desk={desk} draft={edit @draft}/>
    </aside>
    <div class="card stack">
      <PassageField
        label={if @is_ending { "Your ending" } else { "Your passage" }}
        draft={edit @draft}
      />
      <NewThreadField desk={desk} draft={edit @draft}/>
      <div class="row">
        <button
          type="button"
          class="primary"
          on.click={
            fill_in_threads(desk, edit @draft)
            await Server.turns.write(story.id, desk.number, form)
            toasts.show("Your passage is in.", kind: :success)
            if @is_ending { router.push("/tales/{story.id}") }
          }
        >
          <Icon name={icons.send}/>
          if @is_ending { "Finish the tale" } else { "Pass it on" }
        </button>
        <HandBackButton id={story.id} desk={desk}/>
      </div>
      if desk.last_passage is not none and not desk.is_last_chance {
        <small class="muted">
          "If you leave two of your turns in this story to other writers, you can't claim it again until a moderator lets you back in."
        </small>
      }
      <drafts.Autosave name="passage {desk.number}"/>
    </div>
  </form>
}

view LastPassage(id: Str, desk: Desk, author: Str) {
  <div class="card last-passage">
    if desk.last_passage is some(words) {
      <div class="row">
        <p class="eyebrow">"Where {author} left off"</p>
        <ReportMenu
          id={id}
          number={desk.number - 1}
          mark={desk.last_mark}
          subject="the last passage"
        />
      </div>
      <p class="prose">{words}</p>
    } else {
      <p class="eyebrow">"A blank page"</p>
      <p class="prose muted">"You're first, with only the title to go on."</p>
    }
  </div>
}

view PassageField(label: Str, edit draft: Draft<Submission>) {
  live size = @draft.text.text().char_count()

  <div>
    <label>
      <span class="eyebrow">{label}</span>
      <textarea class="prose" value={edit @draft.text} required></textarea>
    </label>
    <small class="size muted" class.danger={@size > max_passage_size}>
      "{@size.with_commas()} of {max_passage_size.with_commas()} characters"
    </small>
  </div>
}

view HandBackButton(id: Str, desk: Desk) {
  <button
    type="button"
    class="ghost"
    on.click={
      var detail = "Nothing that you've typed will be added, and you give up the rest of your time."
      if desk.is_last_chance { detail += " {last_chance}" }
      if await dialog.confirm("Hand this story back?", detail, accept: "Yes, hand it back") {
        await Server.turns.hand_back(id, desk.number)
        router.push("/")
      }
    }
  >
    "Hand it back"
  </button>
}

// The part of the writing desk where threads are resolved and opened.
import editing { Draft }
import ../../src/turns { Desk, Submission }
import ./report_menu { ReportMenu }
import ./story_parts { thread_color }

pub view ResolveChoice(id: Str, desk: Desk, edit draft: Draft<Submission>) {
  live is_compulsory = desk.room.must_resolve_oldest()
  live choices = desk.threads.map(thread => "{thread.opened_in}")
  live is_choice_gone =
    not @draft.resolves.text().is_empty() and not @choices.has(@draft.resolves.text())

  // A strike can take away the thread that a draft has chosen, and the control for changing that.
  task drop_struck_choice {
    run while @is_choice_gone

    @draft.resolves.set(if @is_compulsory { desk.threads.first()?.opened_in } else { none })
  }

  <fieldset>
    <legend class="eyebrow">"Resolve a thread"</legend>
    if @is_compulsory {
      <p class="alert warning">
        "The ending is near, so your passage has to resolve the oldest thread."
      </p>
    }
    for index, thread in desk.threads {
      <div class="thread-row">
        <label class="choice thread {thread_color(thread.opened_in)}">
          <input
            type="radio"
            value={thread.opened_in}
            checked={edit @draft.resolves}
            disabled={@is_compulsory and index > 0}
            aria-label={thread.text}
          />
          <span>
            <strong>{thread.text}</strong><small>"Open since passage {thread.opened_in}"</small>
          </span>
        </label>
        <ReportMenu
          id={id}
          number={thread.opened_in}
          mark={thread.mark}
          subject="the thread {thread.text}"
        />
      </div>
    }
    if desk.threads.is_empty() {
      <p class="muted">"No thread is open."</p>
    } else if not @is_compulsory {
      if @draft.resolves.text().is_empty() {
        <p class="muted">"If your passage settles one, choose it."</p>
      } else {
        <p>
          <button type="button" class="link" on.click={@draft.resolves.set(none)}>
            "Not this time"
          </button>
        </p>
      }
    }
  </fieldset>
}

pub view NewThreadField(desk: Desk, edit draft: Draft<Submission>) {
  <div>
    if desk.room.may_open(also_resolves: not desk.threads.is_empty()) {
      <label>
        <span class="eyebrow">"Open a thread"</span>
        <input
          value={edit @draft.opens}
          aria-label="Open a thread"
          placeholder="Such as “Who sent the letter?”"
          autocomplete="off"
        />
        <small>
          if desk.room.may_open(also_resolves: false) {
            "If you like, name something that a later writer has to explain."
          } else {
            "There's only room for a new thread if you resolve one too."
          }
        </small>
      </label>
    } else {
      <p class="muted">"It's too late to open a new thread."</p>
    }
  </div>
}
